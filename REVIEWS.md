# Reviews

## 2027-01-07, at commit 5fbb058
I found one bug, which is about speed. I saw no lost mail, lost change, wrong order or panic.

### Bug: with pins, a full directory can take minutes over a second's work
The orders are right, but the time spent inside the package grows with the square of `loaded_limit`.
The right answer is about the time that the same run takes with no pins, as README.md's figures for a
million entities lead one to expect. Neither README.md nor NOTES.md warns of it. All three inputs use
Int addresses and `stet build`, and their loads and saves succeed.

**1. Two pinned rooms and a burst of carts.** The clock is simulated. Each millisecond, take every
order, and then report the loads, saves and steps of turns that are under way.
- Set the limit to N. Pin S and R, and run one message at each.
- Send one message each to 1.5 N carts. The first N / 2 call S, and the rest call R.
- A turn of S takes 20 ms. A turn of R works for 4 ms, and then calls a new sleeping entity, which
  answers. Every turn finishes `:changed`.

| N | Orders | Without the pins | With them |
|-|-|-|-|
| 10,000 | 120,000 | 0.07 s | 1.5 s |
| 20,000 | 244,000 | 0.15 s | 7.5 s |
| 100,000 | 1,300,000 | 0.8 s | 271 s |

**2. README.md's pinned entities that give way, while one call is open.** Set the limit to N + 2. Pin
P and Q, have P call Q, and leave Q's turn running. Then for each of 2 N other addresses, pin it, send
to it and carry out every order. With N = 100,000 that took 117 s. If P and Q are just running, with
no call between them, it takes 0.3 s for as many orders.

**3. Unpinning an address that's asleep.** Set the limit to N + 1. Pin P and leave its turn running.
Start a turn at each of N carts. The first calls P, and each of the others calls a sleeping entity of
its own. Then pin and unpin each of N addresses that have never had mail. With N = 20,000 that took
45 s, and gave no order. Without the unpins it takes 0.03 s.

### For the owner to decide
Each of these follows README.md or NOTES.md, but could hurt a user. I saw each happen.

1. **The ticket's own problem comes back if the carts make calls.** With a limit of 100, ten pinned
   rooms that get mail every 10 ms, and steps of 1 ms, I sent to 10,000 carts that each call a sleeping
   entity. One room was unloaded and went to the back of the line, so its mail waited 1,069 ms. That's
   no better than the 968 ms with no pins. If the carts make no calls, it waits 2 ms. A limit of 1,000
   still lost a room, and README.md's rule asks for 10,011. This is NOTES.md's first open question.
   Should a pinned entity that has given way at least get the next place?
2. **One entity that can't be saved can stop all mail for sleeping ones.** With a limit of 3, two idle
   pinned entities, and an unpinned one whose saves all fail, mail for a fourth was still waiting after
   an hour. Nothing was handed back, and no pin gave way.
3. **One slow save holds up mail that another entity could make room for.** With a limit of 2, A
   finishes changed, and then B unchanged. Mail for C orders A's save. While that went unreported, C
   waited five minutes, until B's idle time was up, though B could have been unloaded at once.
4. **Another directory's ticket is accepted.** Two new directories each ran a message at "A", and the
   second accepted `finish` with the first one's ticket. Its entity then counts as free in mid-turn.

### What else I tried
- README.md's first program, through `stet add` in a new project, and the tests and scripts. All pass.
- 6,000 random runs of a caller that keeps its own instances and storage, with calls, pins, failed
  loads and saves, a shutdown, and delays from none to the longest. Messages were of a `unique type`.
  Each run gave the same orders with addresses that were Ints, optional Ints, Texts, records and lists.
  No message starved. Half ran at exactly `pins + chains * (depth - 1) + 1` places, and there no pin
  gave way and no call got `:no_room`.
- At 100,000 and 400,000: a line of chains whose head keeps calling or meeting deadlocks, addresses
  that differ only in their high bits, and four full mailboxes sharing one to three places. None took
  a second.
- Each rule that README.md calls proved, against its claims. One said too much: that pins never jam
  every place is only proved for when the pinned entities have nothing to do.
