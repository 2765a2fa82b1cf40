fn percent(numerator: Int) -> Fraction { Fraction { numerator, denominator: 100 } }

const unseen = Tally { made: 0, seen: 0 }

test "a habit takes twice the typical rate, and five more items than that rate would give" {
  unclear = Norm { typical: percent(25), pair_rate: percent(25), is_team_wide: true }
  unexplained = Norm { typical: percent(25), pair_rate: percent(25), is_team_wide: false }
  clear = Norm { typical: zero, pair_rate: zero, is_team_wide: false }
  expect cause_of(Tally { made: 50, seen: 100 }, unseen, unclear, () => true) == :habit
  expect cause_of(Tally { made: 49, seen: 100 }, unseen, unclear, () => true) == :guidance
  expect cause_of(Tally { made: 49, seen: 100 }, unseen, unexplained, () => true) == :open
  expect cause_of(Tally { made: 7, seen: 8 }, unseen, unexplained, () => true) == :habit
  expect cause_of(Tally { made: 6, seen: 8 }, unseen, unexplained, () => true) == :open
  expect cause_of(Tally { made: 4, seen: 5 }, unseen, clear, () => true) == :slip
  expect cause_of(Tally { made: 9, seen: 100 }, unseen, clear, () => true) == :slip
  expect cause_of(Tally { made: 10, seen: 100 }, unseen, clear, () => true) == :habit
  expect cause_of(Tally { made: 8, seen: 73 }, unseen, clear, () => true) == :open
}

test "exactly five more items are enough, whichever rates the norm is made of" {
  (typical, reverse_count) = (each(0..=15), each(0..=16))
  other_way = Tally { made: reverse_count, seen: 20 }
  pair_rate = percent(typical).plus(percent(15 - typical + 5 * reverse_count))
  norm = Norm { typical: percent(typical), pair_rate, is_team_wide: true }
  expect cause_of(Tally { made: 8, seen: 20 }, other_way, norm, () => true) == :habit
  expect cause_of(Tally { made: 7, seen: 20 }, other_way, norm, () => true) == :guidance
}
