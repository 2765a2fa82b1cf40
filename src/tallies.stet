// The model's estimates of each reviewer's errors, in whole items.
import ./dawid_skene { Counts }
import ./fraction { Fraction, zero }

// Fewer items than this can't show a pattern.
pub const min_items = 5

// An error, which is choosing one category where another is right.
pub data Mixup { truth: Size, chosen: Size }

pub fn Mixup.reversed(self) -> Mixup { Mixup { truth: @chosen, chosen: @truth } }

// One reviewer's record of one mixup: of `seen` items in the right category, they made it on
// `made`. Both are estimates, rounded to whole items.
pub data Tally { made: Size, seen: Size }

pub fn Tally.rate(self) -> F64 { F64(@made) / F64(@seen) }

fn Tally.is_telling(self) -> Bool { @seen >= min_items }

pub fn Tally.is_frequent(self) -> Bool { @made >= min_items and 10 * @made >= @seen }

pub fn Tally.telling_rate(self) -> Fraction? {
  if @is_telling() { Fraction { numerator: @made, denominator: @seen } } else { none }
}

pub spec fn Tally.shows_a_mixup(self) -> Bool { @seen >= 5 and @made > 0 }

// One reviewer's tallies of a mixup and of its reverse.
pub data BothWays { one_way: Tally, other_way: Tally }

pub fn BothWays.is_telling(self) -> Bool { @one_way.is_telling() or @other_way.is_telling() }

// The rates are added because two verdicts on each item can't show which way a confusion runs, and
// the model may then put half of it in each direction.
pub fn BothWays.total_rate(self) -> Fraction {
  (@one_way.telling_rate() else zero).plus(@other_way.telling_rate() else zero)
}

// Makes tallies from a fit's counts. There are too many to keep, so it only keeps how many items of
// each category each reviewer has seen, which is slow to add up.
pub type TallySheet { pub readonly counts: read Counts, seen: List<List<Size>> }
  claim every reviewer, by_truth in @seen {
    every truth, items in by_truth { is_rounded(items, @counts.row_total(reviewer, truth)) }
  }

pub fn TallySheet.of(counts: Counts, reviewer_count: Size, category_count: Size) -> TallySheet {
  seen = List.filled_by(reviewer_count, reviewer => {
    List.filled_by(category_count, truth => whole(counts.seen(reviewer, truth)))
  })

  TallySheet { counts, seen }
}

// Returns each reviewer's tallies, in the order of their numbers.
pub fn TallySheet.both_ways(self, mixup: Mixup) -> List<BothWays> {
  claim result.size == @seen.size
  claim every reviewer, both in result {
    both.one_way.is_from(@counts, reviewer, mixup)
      and both.other_way.is_from(@counts, reviewer, mixup.reversed())
  }

  List.filled_by(@seen.size, reviewer => {
    BothWays { one_way: @tally(reviewer, mixup), other_way: @tally(reviewer, mixup.reversed()) }
  })
}

fn TallySheet.tally(self, reviewer: Size, mixup: Mixup) -> Tally {
  claim result.is_from(@counts, reviewer, mixup)

  Tally {
    made: whole(@counts.votes(reviewer, mixup.truth, mixup.chosen)),
    seen: @seen[reviewer][mixup.truth],
  }
}

pub fn whole(count: F64) -> Size {
  claim is_rounded(result, count)

  count.round().to_int(0, Size.largest()) else panic("a count is a sum of probabilities")
}

pub spec fn Tally.is_from(self, counts: Counts, reviewer: Size, mixup: Mixup) -> Bool {
  is_rounded(@made, counts.cell(reviewer, mixup.truth, mixup.chosen))
    and is_rounded(@seen, counts.row_total(reviewer, mixup.truth))
}

pub spec fn is_rounded(items: Int, count: F64) -> Bool {
  count.round().to_int(0, Size.largest()) == items
}
