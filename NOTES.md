# Notes

## Open questions
- **Should an entity that's unloaded with a call in its mailbox still go first for a place?** Today it
  does, since calls go first, so it takes its own place back. That's cheap while callers' turns end and
  they can make room. But if they're all pinned or in long jobs, and every entity that could leave
  always has a call waiting, one message can cost as many loads as the limit. Sending such an entity
  to the back of the line would end that, but its callers would wait there too.

## Rules that must always hold
1. An entity never has two live instances.
2. An entity is never unloaded with unsaved changes, even to make room.
3. An entity is never saved or unloaded in the middle of a turn, or while it waits on a call.
4. Every accepted message is delivered or handed back exactly once, even if it arrives while its
   entity is being saved, or its entity is unloaded to make room.
5. An entity runs one turn at a time, and only the chain that it's waiting on may reenter it.
6. Nothing waits forever: if the caller carries out its orders, all mail is dealt with and every
   idle entity that isn't pinned leaves memory. No order is put off without end by those that come
   after it. So long as turns end and the store answers and saves, no mail waits for a place forever,
   whatever other mail comes, and whenever addresses are pinned and unpinned. That outranks a pin.
7. A ticket is good for one report, so a late or repeated one never runs a message twice.
8. No series of calls makes the package panic, which would lose its mail and unsaved changes.
9. There are never more instances and loads under way, taken together, than `loaded_limit`.
10. A pin never puts off a save that's due.
11. While nothing has been pinned, pins have no effect on any order.
12. With pins, as without them, a run's computing time grows about in step with its messages, pins and
    unpins, however large the limit is.

## Other rules
- An entity's mail runs in the order that it arrived, even if it's unloaded in between. Entities
  that are ready take turns, and mail that's to be handed back waits in the same line.
- A failed load hands back all the mail that was waiting for it, and isn't retried until more comes.
- An entity that no turn has changed is unloaded without a save.
- A save that never succeeds is retried without end, and its entity stays loaded and serves its mail.
  That holds up a shutdown, which waits out `retry_after` too.
- While a store is down, at least one waiting message runs between two attempts to save.
- A save goes ahead of waiting mail only to make room, or once a turn has ended at or after its
  time. It's then ready at once, whatever time `next_order` is given.
- A turn has one call open at most. It can send any number of one-way messages.
- A turn that panics is reported like any other, and its instance stays.
- A call that loops back runs ahead of the entity's other mail. A one-way message never reenters.
- A call that would close a circle of waiting chains is handed back as a deadlock.
- A call that can't be delivered is handed back before its turn is resumed.
- If a call could be handed back for several reasons, deadlock comes first, then a full mailbox, and
  then no room.
- A shutdown still delivers mail, so entities that never stop sending keep it from ending.

### With a `loaded_limit`
- An entity holds a place from its load order until its unload order, or until its load fails.
- A free place goes to the entity that's first when the load is ordered. Those that a call is waiting
  for go first, by when the calling chain began to run, and the others by when they began to wait.
- Once as many places in a row as the limit have gone to calls while others waited, the next goes to
  one of the others.
- While more entities wait than there are places free or being freed, one is retired early. It's the
  idle one whose last turn was reported finished first, whatever times those reports gave.
- An entity is idle even while an ordinary save is under way, and that save then counts as its last.
- An entity is chosen as soon as the need comes up, so mail that comes before its order is taken
  doesn't keep it in.
- If several are being saved to make room, and fewer places are needed now, those whose saves end
  last stay.
- If none is idle, it's one that's between turns and has run all the mail that it had when its load
  was reported. It keeps its later mail, and begins to wait for a place when it's unloaded.
- An entity that's unloaded with mail, none of it a call, *lends* its place. Loans end as needed, so
  that they never outnumber the places that are short, or the waiting entities that no call is waiting
  for. So a call never waits on account of one.
- An entity that's loaded while there's a loan is a *borrower*, until it has finished the mail that it
  was loaded for, or a later load finds no loan.
- When an entity with mail would be chosen, pinned or not, each loan counts as a place being freed, so
  long as there's a borrower or a free place for each. Idle entities make room regardless.
- When an entity is unloaded with a call in its mailbox, each that has yet to be chosen stays until it
  has run the calls that it has by then, as if it had been loaded for them.
- An entity whose save has failed, whatever it was for, isn't retired early until a retry succeeds.
- An entity is only unloaded early while more are waiting than there are free places.
- A call is handed back for no room exactly when every place is held by an entity with an open turn,
  and accepting it would leave no chain able to go on. A call that loops back needs no place.

### With pins
- A pinned entity that goes idle is still saved then, if that's sooner than `save_after`.
- Pinning an entity that's being retired keeps it in, unless its unload has been ordered or the pin is
  too late (README.md). A save under way goes on, and if it was making room, another is chosen. A save
  to make room that has yet to be ordered is called off, so the changes are saved at their usual time.
- An entity whose pin is too late counts as unpinned in the rules on making room and giving way. It
  still isn't retired for being idle.
- Pinned entities that go ahead of the others (README.md) do so in the order that they came to be both
  pinned and waiting. An unpinned one is back where it stood among the others.
- An unpinned entity's idle time, and its rank for making room, go by its last turn.
- A pinned entity gives way only while an entity is waiting, no place is free, and each is held by a
  pinned entity or by a turn whose call can't end until a sleeping entity gets a place.
  For that, an entity that was pinned while it waited on a call counts as unpinned until it next runs,
  unless every place is pinned.
- One then gives way at a time. It's chosen among the pinned ones by the rules above, stays after all
  if the need passes before its unload is ordered, and keeps its pin.
