// How a team fares on one pair of categories, by the model's estimates. Reviewers are numbered as
// in the model.
import ./fraction { Fraction, zero }
import ./tallies { BothWays, Mixup, Tally, TallySheet }

const min_prone_rate = Fraction { numerator: 10, denominator: 100 }

// A pair of categories, with each reviewer's tallies. Its `one_way` is `mixup`.
pub data Pair { mixup: Mixup, tallies: List<BothWays>, typical: TypicalRates }

pub fn Pair.of(sheet: TallySheet, mixup: Mixup) -> Pair {
  tallies = sheet.both_ways(mixup)
  Pair { mixup, typical: TypicalRates.of(tallies), tallies }
}

// The same pair, with its two directions swapped.
pub fn Pair.reversed(self) -> Pair {
  Pair {
    mixup: @mixup.reversed(),
    tallies: @tallies.map(both => BothWays { one_way: both.other_way, other_way: both.one_way }),
    typical: TypicalRates { ..@typical, one_way: @typical.other_way, other_way: @typical.one_way },
  }
}

// ## What's typical

// The team's rate in each direction, and in both together.
pub data TypicalRates { one_way: Fraction?, other_way: Fraction?, pair_rate: Fraction }

fn TypicalRates.of(tallies: [BothWays]) -> TypicalRates {
  one_way = typical_rate(tallies.map(both => both.one_way))
  other_way = typical_rate(tallies.map(both => both.other_way))
  sum = (one_way else zero).plus(other_way else zero)
  TypicalRates { one_way, other_way, pair_rate: sum.at_least(typical_total(tallies)) }
}

// This is the median, so that neither a busy reviewer nor a wild one counts for more than the rest.
// One reviewer alone says nothing about what's typical.
fn typical_rate(tallies: [Tally]) -> Fraction? {
  rates = tallies.filter_map(tally => tally.telling_rate())
  if rates.size >= 2 { median(rates) } else { none }
}

// The median of each reviewer's rates in the two directions added up. If half the team leans each
// way, this is high, though the typical rate in each direction is low.
fn typical_total(tallies: [BothWays]) -> Fraction {
  totals = tallies.filter(both => both.is_telling()).map(both => both.total_rate())
  if totals.is_empty() { zero } else { median(totals) }
}

// Of two middle rates, this is the lower.
fn median(take rates: List<Fraction>) -> Fraction {
  rates.sort_with((one, other) => one.is_under(other))
  rates[(rates.size - 1) / 2]
}

// ## Who is prone to mix the two up

// How many reviewers have seen enough to be compared, and which of them are prone.
pub data Comparison { compared: Size, prone: List<Size> }

pub fn compare(tallies: [BothWays]) -> Comparison {
  claim result.compared == tallies.count(it => it.one_way.seen >= 5 or it.other_way.seen >= 5)

  // Each reviewer counts once at most, and only if they've seen enough and mixed the two up.
  claim result.prone.size
    <= tallies.count(it => it.one_way.shows_a_mixup() or it.other_way.shows_a_mixup())

  var prone = List<Size>()
  for reviewer, both in tallies {
    if is_prone(both) { prone.push(reviewer) }
  }

  Comparison { compared: tallies.count(both => both.is_telling()), prone }
}

fn is_prone(both: BothWays) -> Bool {
  claim if result {
    both.one_way.shows_a_mixup() or both.other_way.shows_a_mixup()
  }

  not both.total_rate().is_under(min_prone_rate)
}

pub fn Comparison.team(self) -> TeamRecord {
  claim result.compared == @compared and result.prone == @prone.size

  TeamRecord { compared: @compared, prone: @prone.size }
}

// How many reviewers were compared on a pair, and how many of those are prone.
pub data TeamRecord { compared: Size, prone: Size }

pub fn TeamRecord.is_mostly_prone(self) -> Bool { @prone >= 2 and 2 * @prone > @compared }

pub spec fn TeamRecord.is_a_majority(self) -> Bool { @prone >= 2 and @prone > @compared - @prone }
