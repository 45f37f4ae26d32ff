# Notes

## Open questions
SPEC.md is silent on these. Each has the answer that the package gives today.

- **What if two call chains wait for each other?** Neither is looping back, so neither may reenter,
  and their mail would wait forever. The call that would close the circle is handed back.
- **May a turn have several calls open at once?** No. A chain is a line and not a tree, so a turn
  makes its calls one after another. It can send any number of one-way messages.
- **What if an entity's save never succeeds?** It stays loaded and keeps serving mail, and the save
  is retried without end. That holds up a shutdown too, since giving up would lose its changes.
- **Is "mid-shutdown" about one entity or the whole server?** Mail is kept in both. A directory
  that's shutting down still delivers it, so entities that never stop sending keep it from emptying.
- **What if a load, a turn or a save never ends?** The package waits. Only the caller can stop that
  work, and going on without it could make a second instance or let an old save land on a new one.
- **What if a turn panics with its entity half changed?** It can only be reported as `:changed` or
  `:unchanged`, and the instance stays. An outcome that dropped it would lose earlier unsaved changes.
- **Should a save that's due stop a new turn from starting?** It doesn't, if mail gets there before
  the save is ordered. That one turn runs first, and the save waits as long as it takes.
- **Should a failed load be followed by a pause?** It isn't, so while a store is down each new
  message asks it again. A pause would mean remembering entities that are asleep.
- **Should a shutdown retry a failed save at once?** It waits out `retry_after`, however long that is.
- **Should a refused `call` give its message back?** It drops it, as it was never accepted. Returning
  it would add the message's type to `StaleTicket`.
- **Should a directory refuse to be copied, and know another's tickets?** It does neither, so a copy
  loads its entities a second time. That would take a `unique` type, and an id from the caller.

## Rules that must always hold
1. An entity never has two live instances.
2. An entity is never unloaded with unsaved changes.
3. An entity is never saved or unloaded in the middle of a turn, or while it waits on a call.
4. Every accepted message is delivered or handed back exactly once, even if it arrives while its
   entity is being saved.
5. An entity runs one turn at a time, and only the chain that it's waiting on may reenter it.
6. Nothing waits forever: if the caller carries out its orders, all mail is dealt with and every
   idle entity leaves memory. No order is put off without end by those that come after it.
7. A ticket is good for one report, so a late or repeated one never runs a message twice.
8. No series of calls makes the package panic, which would lose its mail and unsaved changes.

## Other rules
- An entity's mail runs in the order that it arrived. Entities that are ready take turns, and mail
  that's to be handed back waits in the same line.
- A failed load hands back all the mail that was waiting for it, and isn't retried until more comes.
- An entity that no turn has changed is unloaded without a save.
- While a store is down, at least one waiting message runs between two attempts to save.
- A save goes ahead of waiting mail only once a turn has ended at or after its time. It's then
  ready at once, whatever time `next_order` is given.
- A call that loops back runs ahead of the entity's other mail. A one-way message never reenters.
- A call that can't be delivered is handed back before its turn is resumed.
- A call that would both deadlock and overfill a mailbox is handed back as a deadlock.
