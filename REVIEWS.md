# Reviews

## 2027-01-07, at commit 5fbb058
I found one bug, which is about speed. I saw no lost mail, lost change, wrong order or panic.

### Bug: with pins, a full directory can take minutes over a second's work
The orders are right, but the time spent inside the package grows with the square of `loaded_limit`.
The right answer is about the time that the same run takes with no pins, as README.md's figures for a
million entities lead one to expect. Neither README.md nor NOTES.md warns of it. All three inputs use
Int addresses and `stet build`, and their loads and saves succeed.

**1. Two pinned rooms and a burst of carts.** The clock is simulated. Each millisecond, take every
order, and then report the loads, saves and steps of turns that are under way.
- Set the limit to N. Pin S and R, and run one message at each.
- Send one message each to 1.5 N carts. The first N / 2 call S, and the rest call R.
- A turn of S takes 20 ms. A turn of R works for 4 ms, and then calls a new sleeping entity, which
  answers. Every turn finishes `:changed`.

| N | Orders | Without the pins | With them |
|-|-|-|-|
| 10,000 | 120,000 | 0.07 s | 1.5 s |
| 20,000 | 244,000 | 0.15 s | 7.5 s |
| 100,000 | 1,300,000 | 0.8 s | 271 s |

**2. README.md's pinned entities that give way, while one call is open.** Set the limit to N + 2. Pin
P and Q, have P call Q, and leave Q's turn running. Then for each of 2 N other addresses, pin it, send
to it and carry out every order. With N = 100,000 that took 117 s. If P and Q are just running, with
no call between them, it takes 0.3 s for as many orders.

**3. Unpinning an address that's asleep.** Set the limit to N + 1. Pin P and leave its turn running.
Start a turn at each of N carts. The first calls P, and each of the others calls a sleeping entity of
its own. Then pin and unpin each of N addresses that have never had mail. With N = 20,000 that took
45 s, and gave no order. Without the unpins it takes 0.03 s.

### For the owner to decide
Each of these follows README.md or NOTES.md, but could hurt a user. I saw each happen.

1. **The ticket's own problem comes back if the carts make calls.** With a limit of 100, ten pinned
   rooms that get mail every 10 ms, and steps of 1 ms, I sent to 10,000 carts that each call a sleeping
   entity. One room was unloaded and went to the back of the line, so its mail waited 1,069 ms. That's
   no better than the 968 ms with no pins. If the carts make no calls, it waits 2 ms. A limit of 1,000
   still lost a room, and README.md's rule asks for 10,011. This is NOTES.md's first open question.
   Should a pinned entity that has given way at least get the next place?
2. **One entity that can't be saved can stop all mail for sleeping ones.** With a limit of 3, two idle
   pinned entities, and an unpinned one whose saves all fail, mail for a fourth was still waiting after
   an hour. Nothing was handed back, and no pin gave way.
3. **One slow save holds up mail that another entity could make room for.** With a limit of 2, A
   finishes changed, and then B unchanged. Mail for C orders A's save. While that went unreported, C
   waited five minutes, until B's idle time was up, though B could have been unloaded at once.
4. **Another directory's ticket is accepted.** Two new directories each ran a message at "A", and the
   second accepted `finish` with the first one's ticket. Its entity then counts as free in mid-turn.

### What else I tried
- README.md's first program, through `stet add` in a new project, and the tests and scripts. All pass.
- 6,000 random runs of a caller that keeps its own instances and storage, with calls, pins, failed
  loads and saves, a shutdown, and delays from none to the longest. Messages were of a `unique type`.
  Each run gave the same orders with addresses that were Ints, optional Ints, Texts, records and lists.
  No message starved. Half ran at exactly `pins + chains * (depth - 1) + 1` places, and there no pin
  gave way and no call got `:no_room`.
- At 100,000 and 400,000: a line of chains whose head keeps calling or meeting deadlocks, addresses
  that differ only in their high bits, and four full mailboxes sharing one to three places. None took
  a second.
- Each rule that README.md calls proved, against its claims. One said too much: that pins never jam
  every place is only proved for when the pinned entities have nothing to do.

## 2027-01-07, a second review, at commit e38948d
I looked at traffic that never stops, with a moving clock and a store that takes time. I found one more
bug, in which mail is never delivered. The code hasn't changed since the review above.

### Bug: if pins come and go, mail can wait for a place forever
The caller pins an entity while it has a request to answer, and unpins it afterwards. The ticket allows
both "at any time". In these inputs no turn makes a call, every turn finishes `:changed`, every load and
save succeeds, and all orders are taken after each step.

**1. The smallest case, with one pin at a time.** Set the limit to 2. A and then B run a message. Send
to C, which orders A's save. Then every 10 ms, take A and B by turns, starting with A:
1. Pin it, and send it a message.
2. Report its save, and finish the turn that follows.
3. Unpin it.

C should be loaded and run. NOTES.md's rule 6 says that so long as turns end and the store saves, no
mail waits for a place forever, "whatever other mail comes and whatever is pinned". Its first open
question puts that rule above a pin, and README.md says "No mail may wait forever".

After a million rounds, C hadn't been loaded or handed back, nothing had been unloaded, and each round
had ordered a save. Without the pins, C is loaded in the first round.

**2. Devices that report once a second.** There are as many devices as places, with their reports spread
evenly over the second. Each is pinned when a report is sent, and unpinned once it has run all its
reports. Loads and turns take 1 ms. After 5 s, send one message to a new address.

| Devices | A save takes | Time between reports | Run for | That message's wait, with no pins | With pins | Saves, with no pins | With pins |
|-|-|-|-|-|-|-|-|
| 100 | 20 ms | 1 s | 1 hour | 21 ms | never ran | 5,901 | 359,500 |
| 1,000 | 50 ms | 1 s ± 10 ms, at random | 10 minutes | 51 ms | never ran | 9,023 | 151,174 |
| 1,000 | 50 ms | 1 s ± 50 ms, at random | 10 minutes | 51 ms | 56 s | 9,023 | 15,351 |

In the first row, only about two of the 100 were pinned at once.

### For the owner to decide
Each of these follows NOTES.md or README.md, and needs no pins. I saw each happen. Steps take 1 ms
unless it says otherwise.

1. **One message can unload and reload the whole directory.** With a limit of 1,000, each of 1,000
   loaded rooms has 200 messages waiting, whose turns finish `:unchanged`. Loads and saves take 20 ms.
   One message to a sleeping entity then led to 1,001 unloads and 1,001 loads, where two of each would
   do. If the rooms' turns finish `:changed`, it's four of each.
2. **A shutdown can make work that's under way 25 times slower.** With no limit, one turn makes 10,000
   calls to a ledger, which each change it. Loads and saves take 50 ms. That takes 20 s and two saves.
   If `shut_down` comes just after the send, it takes 510 s and 10,001 saves. A server that's killed
   when its grace period ends would lose the waiting mail.
3. **A long job can hold up another chain's call until the job ends.** With a limit of 3, which is what
   README.md gives for two chains of depth 2, one turn calls 10,000 sleeping entities in a row, with no
   work in between. A later turn's single call to a sleeping entity waited 30 s, for the whole job. A
   `send` to that entity waits 2 ms, and so does the call if the limit is 4.

### What else I tried
- 100,000 random runs of steady traffic with calls, pins that stay put, limits of 1 to 6, full mailboxes,
  and in half of them a store that fails 30% of saves. In each, a newcomer's turn ended, and a shutdown
  then emptied the directory. The slowest newcomer took 163 simulated seconds, amid heavy overload.
- At 50,000 and 200,000: an entity that calls itself that deep, that many callers of one sleeping entity,
  a line of chains that others join anywhere as it drains, a shutdown while the store is down, and
  repeated shutdowns. Time grew about in step with size. Limits near powers of two were no slower.
- 200,000 addresses each of pairs, byte arrays, variants and Texts with a long shared prefix. All gave as
  many orders as Ints do, in three seconds at most.
- 21 million orders through 100 places, with moving pins, failed loads and hand-backs. Memory stayed at
  14 MB.
- README.md says that a message is any value that you own, but the compiler refuses a `must finish` type.
