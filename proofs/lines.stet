// Why the lines never close into a circle, and why a shortcut never leads out of its line.
part of lines

// For each queued chain, the queued chains that are ahead of it, nearest first.
spec type Ahead { lists: SpecMap<Chain, ProofOnly<Line>> }
spec type Line { chains: List<Chain> }

spec fn Ahead.of(self, chain: Chain) -> [Chain] {
  opaque
  if @lists.get(chain) is some(line) { line.chains } else { [] }
}

// The queued chain that's furthest along in this one's line.
spec fn Ahead.front(self, chain: Chain) -> Chain { @of(chain).last() else chain }

spec fn Ahead.nobody() -> Ahead {
  claim every chain: Chain { result.of(chain).is_empty() }

  Ahead { lists: SpecMap<Chain, ProofOnly<Line>>() }
}

spec fn Ahead.for_each(chains: [Chain], list_for: fn(Chain) -> [Chain]) -> Ahead {
  opaque

  claim every chain: Chain {
    result.of(chain) == if chains.has(chain) { list_for(chain) } else { [] }
  }

  last = chains.last() else return Ahead.nobody()
  Ahead {
    lists: Ahead.for_each(chains[..chains.size - 1], list_for).lists
      .with_entry(last, Line { chains: list_for(last) }),
  }
}

// The lines that ended at the chain now go on into the one that it joins.
spec fn Lines.ahead_after_join(self, chain: Chain, to: Address) -> Ahead {
  joined = @line_from(@holder(to))
  Ahead.for_each(@calls.keys() + [chain], each => if each == chain {
    joined
  } else if @head_from(each) == chain {
    @ahead.of(each) + [chain] + joined
  } else {
    @ahead.of(each)
  })
}

spec fn Lines.ahead_after_leave(self, chain: Chain) -> Ahead {
  Ahead.for_each(@calls.keys(), each => @ahead.of(each).filter(other => other != chain))
}

// A shortcut to a call that's still queued leads further along the same line.
spec fn Lines.has_sound_call(self, chain: Chain) -> Bool {
  call = @calls.get(chain) else return true
  shortcut = call.shortcut else return call.number <= @calls_queued
  call.number <= @calls_queued
    and shortcut.number <= @calls_queued
    and (@calls.get(shortcut.chain)?.number != shortcut.number
      or @ahead.of(chain).has(shortcut.chain))
}

// Whether a shortcut could lead from the first to the second.
spec fn Lines.is_behind(self, behind: Chain?, chain: Chain) -> Bool {
  from = behind else return true
  @calls.has(from) and (not @calls.has(chain) or @ahead.of(from).has(chain))
}

// Each chain that's ahead has the rest of the line ahead of it.
proof fn line_goes_on<Address: Key + Owned>(lines: Lines<Address>, chain: Chain) {
  decreases lines.ahead.of(chain).size
  claim every further in lines.ahead.of(chain) {
    lines.calls.has(further)
      and lines.ahead.front(further) == lines.ahead.front(chain)
      and lines.ahead.of(further).size < lines.ahead.of(chain).size
      and every each in lines.ahead.of(further) { lines.ahead.of(chain).has(each) }
  }

  if lines.blocker(chain) is some(next) and lines.calls.has(next) { line_goes_on(lines, next) }
}

proof fn line_has_no_repeats<Address: Key + Owned>(lines: Lines<Address>, chain: Chain) {
  decreases lines.ahead.of(chain).size
  claim lines.line_from(chain).all_distinct(each => each)

  line_goes_on(lines, chain)
  if lines.blocker(chain) is some(next) and lines.calls.has(next) {
    line_has_no_repeats(lines, next)
  }
}

proof fn line_fits<Address: Key + Owned>(lines: Lines<Address>, chain: Chain) {
  claim lines.line_from(chain).size <= lines.calls.size

  line_goes_on(lines, chain)
  line_has_no_repeats(lines, chain)
  pigeonhole(lines.line_from(chain), each => each, lines.calls.keys())
}
