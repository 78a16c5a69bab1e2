// The totals that a search has gone through, and that may still be the threshold.
//
// A total is dropped once it's surely exceeded with more than the chance, along with all before it.
// Three things can show that: its `at_most`, the probability of a later total, and its rough tail.
part of threshold

// The `rows` run from `first` to the recursion's total, and `above` is the rough tail of the last.
type Candidates { first: Int, rows: List<Row>, above: Bounds }

// Says whether these end at the recursion's total, and no total before them is the threshold.
spec fn Candidates.are_at(self, recursion: Recursion, chance: Bounds) -> Bool {
  recursion.has_all_claims()
    and recursion.has_given(@rows, @first)
    and holds_tail(@above, recursion.rates, recursion.total)
    and may_skip(recursion.rates, chance, @first)
}

// Takes the recursion to the first total that its `at_most` doesn't rule out.
fn Candidates.new(edit recursion: Recursion, chance: Bounds) -> Candidates {
  proved require recursion.has_all_claims() and recursion.total == 0
  spec rates = old recursion.rates
  claim identical(recursion.rates, rates) and result.are_at(recursion, chance)

  needed = chance.complement().low
  while recursion.row.at_most.high < needed {
    invariant recursion.is_at(rates, recursion.total) and may_skip(rates, chance, recursion.total)

    proof skips_a_total(recursion, chance, needed)
    recursion.advance()
  }

  above = tail.rough_chance_above(recursion)
  Candidates { first: recursion.total, rows: [recursion.row], above }
}

// Adds the next stride of totals, and drops those that it rules out.
fn Candidates.extend(edit self, edit recursion: Recursion, chance: Bounds) {
  proved require @are_at(recursion, chance)
  spec rates = old recursion.rates
  claim identical(recursion.rates, rates) and @are_at(recursion, chance)

  for _ in 0..tail.stride(recursion) {
    invariant recursion.is_at(rates, recursion.total) and recursion.has_given(@rows, @first)
    invariant may_skip(rates, chance, @first)

    recursion.advance()

    // `at_most` is too coarse for a tiny chance. But each earlier total is exceeded at least as
    // often as this one happens.
    if recursion.row.probability.low > chance.high {
      proof skips_earlier_totals(recursion, chance)
      @restart_at(recursion)
    } else {
      @rows.push(recursion.row)
    }
  }

  // The tails that are worked out at the end can be wider than this one, and bring back candidates
  // that it has ruled out.
  @above = tail.rough_chance_above(recursion)
  if @above.low > chance.high {
    proof skips_a_likely_tail(recursion.rates, chance, @above, recursion.total)
    @restart_at(recursion)
  }
}

// Drops every total before the recursion's.
fn Candidates.restart_at(edit self, recursion: Recursion) {
  @first = recursion.total
  @rows.clear()
  @rows.push(recursion.row)
}
