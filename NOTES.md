# Notes

## Open question
- **Should an entity stay for a call that it had while it was making room?** The last rule under "Who
  makes room" says so, once that's called off. Today it doesn't, if another entity was unloaded with a
  call while it was still chosen. That can cost it one more load. tests/model.tests follows the rule,
  and no random run has reached the difference.

## Rules that must always hold
1. An entity never has two live instances.
2. An entity is never unloaded with unsaved changes, even to make room. It's never saved or unloaded in
   the middle of a turn, or while it waits on a call.
3. Every accepted message is delivered or handed back exactly once, even if it arrives while its
   entity is being saved, or its entity is unloaded to make room.
4. An entity runs one turn at a time, and only the chain that it's waiting on may reenter it.
5. Nothing waits forever: if the caller carries out its orders, all mail is dealt with and every
   idle entity that isn't pinned leaves memory. No order is put off without end by those that come
   after it. So long as turns end and the store answers and saves, no mail waits for a place forever,
   whatever other mail comes, and whenever addresses are pinned and unpinned. That outranks a pin.
6. A ticket is good for one report, so a late or repeated one changes nothing.
7. No series of calls makes the package panic, which would lose its mail and unsaved changes.
8. There are never more instances and loads under way, taken together, than `loaded_limit`.
9. A pin never puts off a save that's due.
10. A run's computing time grows about in step with its messages, pins and unpins, however large the
    limit is.

## Other rules
### Mail and calls
- An entity's mail runs in the order that it arrived, even if it's unloaded in between, except that a
  call that loops back goes first. Entities that are ready take turns, and mail that's to be handed
  back waits in the same line.
- A failed load hands back all the mail that was waiting for it, and isn't retried until more comes.
- A call that would close a circle of waiting chains is handed back as a deadlock. If there are several
  reasons to hand it back, that one comes first, then a full mailbox, and then no room.
- A turn that panics leaves its instance loaded, like any other.

### Saves and shutdowns
- A save goes ahead of waiting mail only to make room, or once a turn has ended at or after its
  time. It's then ready at once, whatever time `next_order` is given.
- A save that fails, whatever it was for, is retried without end. Until a retry succeeds, its entity
  serves its mail and stays loaded, even if room is needed.
- A shutdown still delivers mail, and waits out `retry_after`. So it doesn't end while entities keep
  sending, or a save keeps failing.

### Who gets a place
- A free place goes to the entity that's first when the load is ordered. Those that a call is waiting
  for go first, by when the calling chain began to run, even one that has just been unloaded. The
  others go by when they began to wait.
- Once as many places in a row as the limit have gone to calls while others waited, the next goes to
  one of the others.
- Among the others, pinned entities go ahead, in the order that they came to be both pinned and
  waiting. But one can't go ahead for the place that it has just given up, and after one has gone
  ahead, the entity that has waited longest is next. One that's unpinned is back where it stood.

### Who makes room
- While more entities wait than there are places free or being freed, one is chosen to make room. It's
  the idle one whose last turn was reported finished first, whatever times those reports gave. An entity
  is idle even while an ordinary save is under way, and that save then counts as its last.
- If none is idle, it's one that's between turns and has run all the mail that it had when its load
  was reported. It keeps its later mail, and begins to wait for a place when it's unloaded.
- An entity is chosen as soon as the need comes up, so mail that comes before its order is taken
  doesn't keep it in. But it's only unloaded while places are short. So if several are being saved, and
  fewer places are needed now, those whose saves end last stay.
- An entity that's unloaded with mail, none of it a call, *lends* its place. Loans end as needed, so
  that they never outnumber the places that are short, or the waiting entities that no call is waiting
  for. So a call never waits on account of one.
- An entity that's loaded while there's a loan is a *borrower*, until it has finished the mail that it
  was loaded for, or a later load finds no loan. When an entity with mail would be chosen, pinned or
  not, each loan counts as a place being freed, so long as there's a borrower or a free place for each.
  Idle entities make room regardless.
- When an entity is unloaded with a call in its mailbox, each that has yet to be chosen stays until it
  has run the calls that it has by then, as if it had been loaded for them.

### Pins
- A pinned entity that goes idle is still saved then, if that's sooner than `save_after`. Once it's
  unpinned, its idle time and its rank for making room go by its last turn.
- If an entity is unpinned while it holds a place and places are short, it's *too late* to pin it again
  until they no longer are, or it has been unloaded. An entity with a late pin isn't retired for being
  idle, but counts as unpinned in the rules on making room and giving way. Any other pin *holds*.
- A pin that holds calls off its entity's retirement, unless the unload has been ordered, and if it was
  making room, another is chosen. A save under way goes on. A save to make room that has yet to be
  ordered is called off, so the changes are saved at their usual time.
- A pinned entity *gives way* only while an entity is waiting, no place is free, and each is held by a
  pinned entity or by a turn whose call can't end until a sleeping entity gets a place.
  For that, an entity that was pinned while it waited on a call counts as unpinned until it next runs,
  unless every place is pinned.
- One gives way at a time. It's chosen among the pinned ones as if to make room, and stays after all
  if the need passes before its unload is ordered.
