// What's found of each reviewer: their accuracy, and the mixups that they make.
import ./dawid_skene { Counts }
import ./habits { Cause, PlainCounts }
import ./pairs { Pair }
import ./tallies { is_rounded, Mixup, Tally, whole }

pub data Tendency { mixup: Mixup, tally: Tally, typical: F64?, cause: Cause }

// The tendencies are the mixups that the reviewer has made at least once.
pub data Rating { rated: Size, accuracy: F64, tendencies: List<Tendency> = [] }

// Returns a rating that has no tendencies yet.
pub fn Rating.of(counts: Counts, reviewer: Size, category_count: Size) -> Rating {
  claim result.is_from(counts, reviewer, category_count)

  var seen = 0.0, right = 0.0
  for truth in 0..category_count {
    seen += counts.seen(reviewer, truth)
    right += counts.votes(reviewer, truth, truth)
  }

  Rating { rated: whole(seen), accuracy: right / seen }
}

// Gives a tendency to each reviewer who has made the pair's mixup.
pub fn add_tendencies(edit ratings: [Rating], pair: Pair, is_listed: Bool, plain: PlainCounts) {
  claim every reviewer, rating in ratings {
    rating.adds_only((old ratings)[reviewer], pair.mixup, pair.tallies.get(reviewer)?.one_way)
  }

  typical = pair.typical.one_way?.to_float()
  for reviewer, both in pair.tallies {
    tally = both.one_way
    if tally.made == 0 { continue }
    cause = habits.cause_of(pair, reviewer, is_listed, plain)
    ratings[reviewer].tendencies.push(Tendency { mixup: pair.mixup, tally, typical, cause })
  }
}

// ## Whose counts a rating is made from

pub spec fn are_from(ratings: [Rating], counts: Counts, category_count: Size) -> Bool {
  every reviewer, rating in ratings { rating.is_from(counts, reviewer, category_count) }
}

// Whether the rating's number of items, its accuracy and its tallies are this reviewer's.
pub spec fn Rating.is_from(self, counts: Counts, reviewer: Size, category_count: Size) -> Bool {
  seen = seen_below(counts, reviewer, category_count)
  is_rounded(@rated, seen)
    and identical(@accuracy, right_below(counts, reviewer, category_count) / seen)
    and every tendency in @tendencies { tendency.tally.is_from(counts, reviewer, tendency.mixup) }
}

spec fn Rating.adds_only(self, before: Rating, mixup: Mixup, tally: Tally?) -> Bool {
  @rated == before.rated
    and identical(@accuracy, before.accuracy)
    and every tendency in @tendencies {
      (tendency.mixup == mixup and tally == tendency.tally)
        or any earlier in before.tendencies { identical(earlier, tendency) }
    }
}

// How many items the reviewer has seen of the categories below `end`.
spec fn seen_below(counts: Counts, reviewer: Size, end: Size) -> F64 {
  if end == 0 { return 0.0 }
  seen_below(counts, reviewer, end - 1) + counts.row_total(reviewer, end - 1)
}

// How many of those they got right.
spec fn right_below(counts: Counts, reviewer: Size, end: Size) -> F64 {
  if end == 0 { return 0.0 }
  right_below(counts, reviewer, end - 1) + counts.cell(reviewer, end - 1, end - 1)
}
