// Goes through the pairs of categories, to tell those that confuse the whole team from one person's
// mistakes.
import ./confusions { Confusion, listed_by_estimates, listed_by_misses }
import ./dawid_skene { Case, Fit }
import ./duels { Duels }
import ./evidence { Evidence }
import ./habits { Cause, PlainCounts }
import ./luck { Luck }
import ./misses { Misses }
import ./names { Name }
import ./pairs { Pair }
import ./ratings { add_tendencies, are_from, Rating }
import ./tallies { Mixup, TallySheet }

// The confusions, and each rating's tendencies, have the most frequent first.
pub data Findings { confusions: List<Confusion>, ratings: Map<Name, Rating> }

// `fit` is the fit of `cases`, and `reviewers` has the names of those in them, in order.
pub fn study(
  evidence: Evidence,
  cases: [Case],
  fit: Fit,
  reviewers: [Name],
  misses: Misses,
) -> Findings {
  proved require evidence.has_one_verdict_each()
  claim every pair in result.confusions { pair.is_widespread(evidence) }

  // Those reviewers are rated and nobody else is, each from the counts under their own number.
  claim every name: Name { result.ratings.has(name) == reviewers.has(name) }
  claim every name, rating in result.ratings {
    any reviewer, listed in reviewers {
      listed == name and rating.is_from(fit.counts, reviewer, evidence.policy.categories.size)
    }
  }

  counts = fit.counts
  category_count = evidence.policy.categories.size
  var ratings =
    List.filled_by(reviewers.size, reviewer => Rating.of(counts, reviewer, category_count))
  sheet = TallySheet.of(counts, reviewers.size, category_count)
  plain = PlainCounts {
    duels: Duels.of(cases, fit.estimates, reviewers.size, category_count),
    luck: Luck.of(cases, reviewers.size, category_count),
  }

  var confusions = List<Confusion>()
  for mixup in one_way_of_each_pair(category_count) {
    pair = Pair.of(sheet, mixup)
    listed = listed_by_estimates(pair, evidence, reviewers, cases, plain.duels)
      else listed_by_misses(pair, evidence, misses)
    if listed is some(confusion) { confusions.push(confusion) }

    add_tendencies(edit ratings, pair, listed is not none, plain)
    add_tendencies(edit ratings, pair.reversed(), listed is not none, plain)
  }

  confusions.sort_by(confusion => -confusion.ranking_rate)
  for edit rating in ratings {
    invariant are_from(ratings, counts, category_count)

    rating.tendencies.sort_by(tendency => -tendency.tally.made)
  }

  Findings { confusions, ratings: by_name(reviewers, ratings) }
}

// The sorts are stable, so pairs and tendencies that tie are reported in this order.
fn one_way_of_each_pair(category_count: Size) -> List<Mixup> {
  var mixups = List<Mixup>()
  for truth in 0..category_count {
    for chosen in truth + 1..category_count { mixups.push(Mixup { truth, chosen }) }
  }

  mixups
}

fn by_name(reviewers: [Name], ratings: [Rating]) -> Map<Name, Rating> {
  require reviewers.size == ratings.size
  claim every name: Name { result.has(name) == reviewers.has(name) }
  claim every name, rating in result {
    any reviewer, listed in reviewers { listed == name and identical(rating, ratings[reviewer]) }
  }

  var named = Map<Name, Rating>()
  for reviewer, name in reviewers { named[name] = ratings[reviewer] }
  named
}

// Why the reviewer would make this mixup.
pub fn Findings.cause(self, reviewer: Name, mixup: Mixup) -> Cause {
  rating = @ratings.get(reviewer) else panic("everyone who judged a shared item is rated")
  if rating.tendencies.first_where(it => it.mixup == mixup) is some(tendency) {
    return tendency.cause
  }

  pair = (min(mixup.truth, mixup.chosen), max(mixup.truth, mixup.chosen))
  if @confusions.any(confusion => (confusion.a, confusion.b) == pair) { :guidance } else { :slip }
}
