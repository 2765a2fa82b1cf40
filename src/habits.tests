import ./dawid_skene { Case, Vote }
import ./tallies { BothWays }

fn percent(numerator: Int) -> Fraction { Fraction { numerator, denominator: 100 } }

// The team's rates, as they bear on one mixup.
fn typical_of(one_way: Fraction, pair_rate: Fraction) -> TypicalRates {
  TypicalRates { one_way, other_way: none, pair_rate }
}

const unseen = Tally { made: 0, seen: 0 }

// Gives the cause for a reviewer with this tally, where the plain counts leave no doubt: on twenty
// items that an expert answered, they were always wrong and a colleague was always right.
fn cause_for(
  made: Size,
  seen: Size,
  typical: TypicalRates,
  is_listed: Bool = false,
  other_way: Tally = unseen,
) -> Cause {
  votes: List<Vote> = [Vote { reviewer: 0, category: 1 }, Vote { reviewer: 1, category: 0 }]
  cases = List.filled(20, Case { votes, known: 0 })
  plain = PlainCounts {
    duels: Duels.of(cases, dawid_skene.fit(cases, 2, 2).estimates, 2, 2),
    luck: Luck.of(cases, 2, 2),
  }

  own = BothWays { one_way: Tally { made, seen }, other_way }
  colleagues = BothWays { one_way: Tally { made: 0, seen: 20 }, other_way: unseen }
  pair = Pair { mixup: Mixup { truth: 0, chosen: 1 }, tallies: [own, colleagues], typical }
  cause_of(pair, 0, is_listed, plain)
}

test "a habit takes twice the norm, and five more items than the norm would give" {
  (common, rare) = (typical_of(percent(25), percent(25)), typical_of(zero, zero))
  expect cause_for(made: 50, seen: 100, common, is_listed: true) == :habit
  expect cause_for(made: 49, seen: 100, common, is_listed: true) == :guidance
  expect cause_for(made: 49, seen: 100, common) == :open
  expect cause_for(made: 7, seen: 8, common) == :habit
  expect cause_for(made: 6, seen: 8, common) == :open
  expect cause_for(made: 4, seen: 5, rare) == :slip
  expect cause_for(made: 9, seen: 100, rare) == :slip
  expect cause_for(made: 10, seen: 100, rare) == :habit
  expect cause_for(made: 8, seen: 73, rare) == :open
}

test "exactly five more items are enough, whichever rates the norm is made of" {
  (this_way, reverse_count) = (each(0..=15), each(0..=16))
  other_way = Tally { made: reverse_count, seen: 20 }
  pair_rate = percent(this_way).plus(percent(15 - this_way + 5 * reverse_count))
  typical = typical_of(percent(this_way), pair_rate)
  expect cause_for(made: 8, seen: 20, typical, is_listed: true, other_way) == :habit
  expect cause_for(made: 7, seen: 20, typical, is_listed: true, other_way) == :guidance
}
