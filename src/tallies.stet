// The model's estimates of each reviewer's errors, in whole items.
import ./dawid_skene { Counts }
import ./fraction { Fraction }

// Fewer items than this can't show a pattern.
pub const min_items = 5

// An error, which is choosing one category where another is right.
pub data Mixup { truth: Size, chosen: Size }

pub fn Mixup.reversed(self) -> Mixup { Mixup { truth: @chosen, chosen: @truth } }

// One reviewer's record of one mixup: of `seen` items in the right category, they made it on
// `made`. Both are estimates, rounded to whole items.
pub data Tally { made: Size, seen: Size }

pub fn Tally.rate(self) -> F64 { F64(@made) / F64(@seen) }

pub fn Tally.is_telling(self) -> Bool { @seen >= min_items }

pub fn Tally.is_frequent(self) -> Bool { @made >= min_items and 10 * @made >= @seen }

pub fn Tally.telling_rate(self) -> Fraction? {
  if @is_telling() { Fraction { numerator: @made, denominator: @seen } } else { none }
}

pub spec fn Tally.shows_a_mixup(self) -> Bool { @seen >= 5 and @made > 0 }

pub fn whole(count: F64) -> Size {
  claim is_rounded(result, count)

  count.round().to_int(0, Size.largest()) else panic("a count is a sum of probabilities")
}

pub spec fn Tally.is_from(self, counts: Counts, reviewer: Size, mixup: Mixup) -> Bool {
  is_rounded(@made, counts.cell(reviewer, mixup.truth, mixup.chosen))
    and is_rounded(@seen, counts.row_total(reviewer, mixup.truth))
}

pub spec fn is_rounded(items: Int, count: F64) -> Bool {
  count.round().to_int(0, Size.largest()) == items
}
