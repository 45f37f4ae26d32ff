# sleepers
This Stet package is for servers that stand for millions of carts, rooms or devices, and keep only the
busy ones in memory. Each of those is an *entity*, which has an address. A `Directory` wakes an entity
when mail comes for it, lets it handle one message at a time, and saves and unloads it once it's idle.

The directory does no I/O, reads no clock and holds no instances. You give it messages, results and the
time, and it gives you orders to carry out.

## Start here
Add the package to your project with `stet add path/to/sleepers my/sleepers`. This program counts visits
to pages. Put it in src/main.stet, and run it with `stet run`.

```stet
import my/sleepers { Directory }

fn main() {
  var directory = Directory<Text, Int>.new()
  var instances = Map<Text, Int>(), storage = Map<Text, Int>()

  directory.send("home", 2)
  directory.send("home", 3)
  directory.shut_down()  // Or else the page would stay loaded for five minutes.

  while directory.next_order(Clock.monotonic()) is some(order) {
    match order {
      :load(load) => {
        instances[load.address] = storage.get(load.address) else 0
        directory.loaded(load)
      }
      :run(turn, visits) => {
        instances[turn.address] += visits
        directory.finish(turn, :changed, Clock.monotonic())
      }
      :resume(_, _) => panic("no turn here makes a call")
      :save(save) => {
        storage[save.address] = instances[save.address]
        directory.saved(save)
      }
      :unload(address) => instances.swap_remove(address)
      :hand_back(mail) => Log.line("lost {mail.message} visits: {mail.reason}")
    }
  }

  Console.print("{storage["home"]} visits")  // Prints "5 visits".
}
```

demo/main.stet goes further, with a call that loops back, a reply, and mail that lands during a save.

## Using it
An address is any Map key. A message is any value that you own and may drop, so it can be of a
`unique type`, but can't be or hold one that's `must finish`.

The handling of one message is a *turn*. A turn can send messages, which nobody waits for, or *call*
another entity and wait for the answer. A sent message starts a *chain*, which is its turn and all the
calls that it leads to. While an entity waits on a call, only that chain can reenter it.

These are the directory's methods.

| Method | What it does |
|-|-|
| `send(to, message)` | Accepts a message, from outside or from a turn. Nobody waits for it. |
| `call(turn, to, message)` | Accepts a message from a running turn, which waits until it's resumed. |
| `next_order(now)` | Returns the next thing to do. After any change, take orders until it's none. |
| `wait_time(now)` | Says how long you can then sleep, unless a message or a result comes. |
| `pin(address)`, `unpin(address)` | Keeps an entity in memory once it's loaded, or stops doing so. |
| `shut_down()` | Retires each entity, pinned or not, as soon as its mail is done. Go on until `is_empty()`. |
| `size()` | Counts the entities that are loaded or have mail. |
| `places_held()` | Counts those that are loaded or being loaded. |
| `waiting_for_place()` | Counts those that have mail, and whose load has yet to be ordered. |

An order for work that takes time comes with a *ticket*, which you pass back to report how it ended.

| Order | What you do | What you report |
|-|-|-|
| `:load(load)` | Build the instance. | `loaded(load)` or `load_failed(load)` |
| `:run(turn, message)` | Handle the message. | `finish(turn, :changed, now)`, the same with `:unchanged`, or `call` |
| `:resume(turn, end)` | Go on after the turn's call, which is `:answered` or `:undelivered(reason)`. | The same, with this new ticket |
| `:save(save)` | Store the instance's state. | `saved(save)` or `save_failed(save, now)` |
| `:unload(address)` | Drop the instance, before you take another order. | Nothing |
| `:hand_back(mail)` | Deal with a message that met `:load_failed`, `:deadlock`, `:mailbox_full` or `:no_room`. | Nothing |

Loads, turns and saves may take as long as they like, and end in any order. A ticket is good for one
report, so a turn gets a new one when it's resumed. Keep a waiting turn's state under `turn.id`, a
`TurnId` that stays the same. If a call started a turn, `finish` returns its `Caller`, so that you can
leave a reply under its `id`.

To change a default, make the directory with options, as in `Directory.new(Options { idle_after: 30s })`.

| Option | Default | Meaning |
|-|-|-|
| `idle_after` | 5m | How long after its last turn an entity is *retired*: saved if it has changed, and unloaded. |
| `save_after` | 1m | How long after its first unsaved change an entity is saved, even if it's busy. An open turn ends first. |
| `retry_after` | 5s | How long after a failed save it's tried again. |
| `mailbox_limit` | none | The most messages that may wait for one entity. |
| `loaded_limit` | none | The most entities that may be loaded or being loaded. |

### Your part
- **Report on every ticket,** even if the work timed out or panicked, since its entity waits till then.
  A late second report fails with `StaleTicket`, and changes nothing.
- **Stop the work before you report that it failed.** Drop an instance that arrives after
  `load_failed`, and make sure that an abandoned write can't land on top of a later one.
- **Say `:changed` if any part of the turn changed the entity,** or that change may never be saved.
- **Don't retry a hand-back at once.** A mailbox stays full until its entity gets on, a failed load
  is ordered again with no delay, and a deadlock or a lack of room lasts until your chain lets go of
  an entity. A loop that resends would spin meanwhile.
- **Keep the time moving.** Saves and unloads fall due only by the times that you pass, so in a long
  run of orders, read the clock again.
- **Give an address to one directory only,** and don't copy a directory. Tickets and `TurnId`s are
  numbered by each directory, so one can pass for another directory's. Keep them apart.
- **Don't count on waiting mail.** It lives in memory, and doesn't survive a crash. A `call` that
  fails with `StaleTicket` drops its message.

## Limiting what's loaded
With `Options { loaded_limit: 1000 }` there are 1,000 *places*. An entity holds one from its load order
until it's unloaded or the load fails. When all are held, mail for a sleeping entity is still accepted,
and the entity waits. Places are *short* while more entities wait than there are free ones. The entity
that has been idle longest then *makes room* by being retired early. If none is idle, a busy one makes
room between turns, and waits with the rest of its mail.

A turn that's waiting on a call keeps its place. So if open turns hold every place, and a call would
leave no chain able to go on, it's handed back with `:no_room`. A sent message never is.

To pick a limit, start from how many instances fit in memory. Then check it against the *depth* of your
calls, which is the most entities that one chain needs at once. A cart that calls a stock room that
calls a supplier has a depth of 3. A call that loops back adds nothing.

| Limit | What happens to calls |
|-|-|
| Less than `depth` | The deepest chains always get `:no_room`. |
| At least `chains * (depth - 1) + 1`, with at most `chains` under way at once | None gets `:no_room`. For 100 chains of depth 3, that's 201. |
| In between | Some get `:no_room` when many chains run together. |

Any sent message can start a chain, so a burst of them can fill any limit. Either bound how many
messages that lead to calls you have under way, or be ready for `:no_room`. If more entities are busy
than there are places, they take turns, at the cost of a save and a load each time.

## Pinning
Pin the few entities that must answer quickly. Once it's loaded, a pinned entity isn't retired for being
idle or chosen to make room, and it's still saved at the usual times. If most of your entities need a
pin, raise `loaded_limit` or `idle_after` instead.

- **Send it a message before the rush,** since pinning loads nothing. If it has to wait for a place, it
  usually goes ahead of the entities that no call is waiting for.
- **Add a place to your limit for each pin,** on top of what the table above gives. No mail may wait
  forever, so if nothing else could free a place, a pinned entity *gives way*: it's unloaded, and keeps
  its pin. That never happens with `pins + chains * (depth - 1) + 1` places, if the pins stay put.
- **Leave a pin on for as long as you need it.** If you unpin an entity while places are short, pinning
  it again comes *too late* to stop it from making room in that shortage.

A pin belongs to the address, and lasts until one `unpin` or a shutdown. Until then, a loaded entity
keeps the directory from being empty.

NOTES.md has the exact rules on who gets a place, who makes room, and pins.

## Known limits
- An entity that can't be saved holds up all mail for sleeping ones, if pins hold the other places.
- A slow save to make room holds up the entity that's waiting, even if another could have left at once.
- A shutdown saves and unloads a called entity between the calls of a long job, which can make that job
  far slower.
- At exactly the limit in the table above, an older chain's long job can hold up a younger chain's call
  until the job ends.
- One message can cost as many loads as the limit, if calls are always waiting at every entity that
  could leave and their callers can't make room.
- The limit doesn't bound waiting mail, which takes memory of its own. A sleeping entity with no mail
  and no pin takes none, but a directory keeps the memory that it needed at its busiest.

## What's proved
These hold for any series of method calls, with any times and any stale reports (proved.stet).

**Instances and turns**
- An entity is never loaded while it has an instance, or while another load is under way.
- Instances and loads under way never add up to more than `loaded_limit`, and `places_held()` is
  their number.
- An entity is never unloaded with a reported change that hasn't been saved, and never saved or
  unloaded while it has a running turn, an open call or a save under way.
- It runs one turn at a time, and none while it's loading or being saved. While a turn waits on a
  call, only turns of the same chain run there.
- A called turn is in its caller's chain, and a sent message starts a new one. `finish` returns the
  turn that made the call.
- A report is refused exactly when its ticket isn't for the work that's under way, and no ticket is
  accepted twice. A refused report leaves all mail, turns, loads and saves as they were.

**Pins**
- With no limit, a pinned entity is never unloaded. Under a limit, it's only unloaded while another
  needs a place, and either every place is held by an entity that's pinned or is waiting on a call,
  or its pin came too late: it was unpinned while it held its place, and places have been short since.
- An address is pinned from a `pin` until the next `unpin`, whatever happens to its entity. None is
  pinned once a shutdown has begun.
- Pinning or unpinning an entity doesn't change when its save or retry is due, or that save's position
  in line. That leaves out an early save to make room, which a pin can call off.

**Mail**
- A message is never delivered or handed back more often than it was accepted. When the directory
  is empty, each has come out exactly once, under the address that it was sent to, and no instance
  is left. All mail has come out, too, when only pinned entities with nothing to do remain.
- A message is only handed back for a true reason: its entity's load failed, the mailbox was at its
  limit, or it's a call that would have closed a circle of waiting chains or found no room.
- A call that loops back is always let in. Any other, unless it meets a deadlock or a full mailbox,
  finds no room exactly when every place is held by an entity with an open turn, and none but the
  caller can go on.

**Progress**
- Once `next_order` returns none, mail is waiting only at entities that are loading, being saved or
  in the middle of a turn, or that are asleep while every place is held. So an entity whose mail
  lands during a save gets an order when the save ends.
- Later mail can't put off an entity that has mail, unless it's waiting for a place, a load, a save or
  the end of a turn. If n orders are in line, counting hand-backs, it gets one of the next 2n. That
  order may be a save, or an unload to make room.
- While an entity has mail, a message runs between any two of its saves, even if they keep failing.
- `wait_time` is never none while an idle entity is loaded, unless that one is pinned and has nothing
  to save, and an order comes when it says.
- The directory is never stuck: until it's empty, or has only pinned entities with nothing to do, an
  order is coming or you owe it a report. In particular, chains never wait for each other in a circle,
  and waiting turns and pinned entities with nothing to do never jam every place.
- An entity is loaded only for mail, and saved only with a change. It's only unloaded with mail
  waiting if more entities need a place than there are free ones.
- No method panics or runs forever, short of running out of memory or of a counter's 2^63 numbers.

The proofs show that the directory keeps moving, but not that a given entity ever gets a place. That
busy entities can't keep it waiting forever, however pins come and go, is only tested.

The laws are checked with Int addresses and messages. The code is the same for other types, which
are only tested. The proofs know nothing of your instances and storage, so they rest on "Your part".

## What's only tested
- Saves, retries and unloads come at the times that the options and `shut_down` set. The proofs say that
  an order is coming, but not how soon.
- An entity's mail runs in order, and endless mail doesn't put off a save, an unload, a hand-back or the
  next step of a call chain forever.
- Places are given, and room is made, by the rules in NOTES.md. So an idle entity isn't unloaded early
  for nothing, endless mail can't keep a place from others, and a pinned entity soon gets a place. A
  newcomer costs only a few loads, apart from the known limit above.
- A pinned entity gives way exactly when NOTES.md says. So pins hold while an unpinned entity's call can
  still end, and busy pinned entities can't keep a place from others.
- The table for picking a limit is right, and so is the rule for adding pins to it.
- A resumed turn is told rightly whether its call was answered, and only after any hand-back.
- `size()` and `waiting_for_place()` give the right counts.
- With pins or without, computing time grows about in step with the work.

Examples cover these, and random runs compare every order with a plain model, amid failures, pins
and repeated reports. The model says who gets a place and who makes room. Otherwise it doesn't say which
of several entities goes first, but each order has to come within a limit that later mail can't move.

The scripts in test/ run the package at its real size, and `stet test --scripts -v` prints their times.
With Int addresses, a run with a million loaded entities takes a few seconds. It needs about 500 MB, or
about 1 GB under a limit.
