// Tells the categories that confuse the whole team from one person's mistakes. README.md gives
// these rules in a team lead's words.
import ./dawid_skene { Case, Counts, Fit }
import ./duels { Duels }
import ./evidence { Evidence }
import ./fraction { Fraction, zero }
import ./luck { Luck }
import ./misses { Misses }
import ./names { Name }
import ./pairs { Pair, TeamRecord }
import ./second_fit
import ./splits { outlasts_any_one }
import ./tallies { BothWays, is_rounded, min_items, Mixup, Tally, TallySheet, whole }

// Everyone slips, so nobody is measured against a lower rate than this.
const min_norm = Fraction { numerator: 5, denominator: 100 }

// Whether it's made at least twice as often as the norm, and on at least five more items.
fn stands_out(tally: Tally, norm: Fraction) -> Bool {
  claim if result and tally.telling_rate() is some(own) { own.exceeds(norm) }

  expected = norm.numerator * tally.seen
  tally.made * norm.denominator >= max(2 * expected, expected + min_items * norm.denominator)
}

// A pair of categories that needs clearer guidance, with the typical rate in each direction and in
// both together. If only its misses list it, `team` and one direction's rate come from those.
pub data Confusion {
  a: Size,
  b: Size,
  team: TeamRecord,
  a_as_b: F64?,
  b_as_a: F64?,
  pair_rate: F64,
}

// Why a reviewer makes a mixup.
pub type Cause =
  | habit     // They make it far more often than their colleagues do.
  | guidance  // It confuses the whole team.
  | open      // It happens often, but the evidence can't say whose fault that is.
  | slip      // It's occasional.

pub data Tendency { mixup: Mixup, tally: Tally, typical: F64?, cause: Cause }

// The tendencies are the mixups that the reviewer has made at least once.
pub data Rating { rated: Size, accuracy: F64, tendencies: List<Tendency> = [] }

// The confusions, and each rating's tendencies, have the most frequent first.
pub data Findings { confusions: List<Confusion>, ratings: Map<Name, Rating> }

// `fit` is the fit of `cases`, and `reviewers` has the names of those in them, in order.
pub fn study(
  evidence: Evidence,
  cases: [Case],
  fit: Fit,
  reviewers: [Name],
  misses: Misses,
) -> Findings {
  proved require evidence.has_one_verdict_each()
  claim every pair in result.confusions { pair.is_widespread(evidence) }

  // Those reviewers are rated and nobody else is, each from the counts under their own number.
  claim every name: Name { result.ratings.has(name) == reviewers.has(name) }
  claim every name, rating in result.ratings {
    any reviewer, listed in reviewers {
      listed == name and rating.is_from(fit.counts, reviewer, evidence.policy.categories.size)
    }
  }

  counts = fit.counts
  category_count = evidence.policy.categories.size
  var ratings = List.filled_by(reviewers.size, reviewer => rate(counts, reviewer, category_count))
  sheet = TallySheet.of(counts, reviewers.size, category_count)
  duels = Duels.of(cases, fit.estimates, reviewers.size, category_count)
  luck = Luck.of(cases, reviewers.size, category_count)
  var confusions = List<Confusion>()
  for a in 0..category_count {
    invariant every confusion in confusions { confusion.is_widespread(evidence) }

    for b in a + 1..category_count {
      pair = Pair.of(sheet, Mixup { truth: a, chosen: b })
      listed = listed_by_estimates(pair, evidence, reviewers, cases, duels)
        else listed_by_misses(pair, evidence, misses)
      if listed is some(confusion) { confusions.push(confusion) }

      add_tendencies(edit ratings, pair, listed is not none, duels, luck)
      add_tendencies(edit ratings, pair.reversed(), listed is not none, duels, luck)
    }
  }

  confusions.sort_by(confusion => -confusion.pair_rate)
  for edit rating in ratings {
    invariant are_from(ratings, counts, category_count)

    rating.tendencies.sort_by(tendency => -tendency.tally.made)
  }

  Findings { confusions, ratings: by_name(reviewers, ratings) }
}

fn by_name(reviewers: [Name], ratings: [Rating]) -> Map<Name, Rating> {
  require reviewers.size == ratings.size
  claim every name: Name { result.has(name) == reviewers.has(name) }
  claim every name, rating in result {
    any reviewer, listed in reviewers { listed == name and identical(rating, ratings[reviewer]) }
  }

  var named = Map<Name, Rating>()
  for reviewer, name in reviewers { named[name] = ratings[reviewer] }
  named
}

// Why the reviewer would make this mixup.
pub fn Findings.cause(self, reviewer: Name, mixup: Mixup) -> Cause {
  rating = @ratings.get(reviewer) else panic("everyone who judged a shared item is rated")
  if rating.tendencies.first_where(it => it.mixup == mixup) is some(tendency) {
    return tendency.cause
  }

  pair = (min(mixup.truth, mixup.chosen), max(mixup.truth, mixup.chosen))
  if @confusions.any(confusion => (confusion.a, confusion.b) == pair) { :guidance } else { :slip }
}

// ## One reviewer

// What a reviewer is measured against. `pair_rate` is the typical rate in both directions together.
data Norm { typical: Fraction?, pair_rate: Fraction, is_team_wide: Bool }

// Takes the reviewer's own record in the other direction. Where everyone guesses, each leans their
// own way, so they're allowed whatever part of the pair's rate they haven't used up there.
fn Norm.rate_for(self, other_way: Tally) -> Fraction {
  unused = @pair_rate.minus(other_way.telling_rate() else zero)
  unused.at_least(@typical else zero).at_least(min_norm)
}

fn add_tendencies(edit ratings: [Rating], pair: Pair, is_listed: Bool, duels: Duels, luck: Luck) {
  claim every reviewer, rating in ratings {
    rating.adds_only((old ratings)[reviewer], pair.mixup, pair.tallies.get(reviewer)?.one_way)
  }

  mixup = pair.mixup
  norm = Norm {
    typical: pair.typical.one_way,
    pair_rate: pair.typical.pair_rate,
    is_team_wide: is_listed,
  }

  typical = norm.typical?.to_float()
  for reviewer, both in pair.tallies {
    tally = both.one_way
    if tally.made == 0 { continue }
    cause = cause_of(tally, both.other_way, norm, () => {
      is_beyond_luck(luck, reviewer, mixup, pair.tallies, norm.rate_for(both.other_way))
        and is_borne_out(duels, reviewer, mixup)
    })

    ratings[reviewer].tendencies.push(Tendency { mixup, tally, typical, cause })
  }
}

spec fn Rating.adds_only(self, before: Rating, mixup: Mixup, tally: Tally?) -> Bool {
  @rated == before.rated
    and identical(@accuracy, before.accuracy)
    and every tendency in @tendencies {
      (tendency.mixup == mixup and tally == tendency.tally)
        or any earlier in before.tendencies { identical(earlier, tendency) }
    }
}

fn rate(counts: Counts, reviewer: Size, category_count: Size) -> Rating {
  claim result.is_from(counts, reviewer, category_count)

  var seen = 0.0, right = 0.0
  for truth in 0..category_count {
    seen += counts.seen(reviewer, truth)
    right += counts.votes(reviewer, truth, truth)
  }

  Rating { rated: whole(seen), accuracy: right / seen }
}

// Colleagues who stand out too are left out of the comparison, or a busy one's habit would hide
// this reviewer's.
fn is_beyond_luck(
  luck: Luck,
  reviewer: Size,
  mixup: Mixup,
  tallies: [BothWays],
  norm: Fraction,
) -> Bool {
  not luck.could_explain(reviewer, mixup.truth, mixup.chosen, other => {
    not stands_out(tallies[other].one_way, norm)
  })
}

// The model shares out the blame for a duel by guesswork. So a habit also has to show in the plain
// counts, either of the reviewer's other items or of their duels.
fn is_borne_out(duels: Duels, reviewer: Size, mixup: Mixup) -> Bool {
  choices = duels.choices_elsewhere(reviewer, mixup.truth)
  Tally { made: choices.count(choice => choice == mixup.chosen), seen: choices.size }.is_frequent()
    or duels.single_out(reviewer, mixup.truth, mixup.chosen)
}

// `is_confirmed` may be slow, so it's only asked about what looks like a habit.
fn cause_of(tally: Tally, other_way: Tally, norm: Norm, is_confirmed: fn() -> Bool) -> Cause {
  // Nobody is said to have a habit for a few mistakes, or for a rare one.
  claim if result is :habit { tally.made >= 5 and 10 * tally.made >= tally.seen }

  // Nor is anyone who has no colleague to be compared with.
  claim if result is :habit { norm.typical is not none }

  // Nor is anyone who mixes the pair up no more than the team does, in its two directions together.
  claim if result is :habit and tally.telling_rate() is some(own) {
    own.exceeds(norm.pair_rate.minus(other_way.telling_rate() else zero))
  }

  // What confuses the whole team is never put down to a slip, and nothing else to the guidance.
  claim if norm.is_team_wide { result is :habit | :guidance } else { result is not :guidance }

  is_excessive = stands_out(tally, norm.rate_for(other_way))
  if tally.is_frequent() and is_excessive and norm.typical is not none and is_confirmed() {
    return :habit
  }

  if norm.is_team_wide { return :guidance }
  if tally.is_frequent() { :open } else { :slip }
}

// ## The team

// The first way of listing a pair, which goes by the estimates.
fn listed_by_estimates(
  pair: Pair,
  evidence: Evidence,
  reviewers: [Name],
  cases: [Case],
  duels: Duels,
) -> Confusion? {
  proved require evidence.has_one_verdict_each()

  // It never takes just one person, or a minority, however many items they judge.
  claim if result is some(listed) { listed.team.is_a_majority() }
  claim if result is some(listed) { outlasts_any_one(evidence, listed.a, listed.b) }

  comparison = pairs.compare(pair.tallies)
  if not comparison.team().is_mostly_prone() { return none }

  prone_names = Set.of(comparison.prone.map(reviewer => reviewers[reviewer]))
  if splits.count_without_any_one(evidence, pair.mixup, prone_names) < min_items { return none }
  if not second_fit.outlasts_hub(pair, comparison.prone, cases, duels) { return none }
  Confusion.of(pair, comparison.team())
}

fn Confusion.of(pair: Pair, team: TeamRecord) -> Confusion {
  Confusion {
    a: pair.mixup.truth,
    b: pair.mixup.chosen,
    team,
    a_as_b: pair.typical.one_way?.to_float(),
    b_as_a: pair.typical.other_way?.to_float(),
    pair_rate: pair.typical.pair_rate.to_float(),
  }
}

spec fn Confusion.is_widespread(self, evidence: Evidence) -> Bool {
  @team.is_a_majority() and outlasts_any_one(evidence, @a, @b)
}

// ## A rare category

// The estimates compare everyone who has seen five items of either category, so they can overlook a
// rare one. This lists the pair by the misses in one direction, if either has enough.
fn listed_by_misses(pair: Pair, evidence: Evidence, misses: Misses) -> Confusion? {
  proved require evidence.has_one_verdict_each()
  claim if result is some(listed) { listed.is_widespread(evidence) }

  one_way = common_miss(evidence, misses, pair.mixup)
  other_way = common_miss(evidence, misses, pair.mixup.reversed())
  shown = if other_way is some(miss) and miss.rate > (one_way?.rate else 0.0) {
    Confusion { ..Confusion.of(pair, miss.team), b_as_a: miss.rate }
  } else {
    miss = try one_way
    Confusion { ..Confusion.of(pair, miss.team), a_as_b: miss.rate }
  }

  Confusion { ..shown, pair_rate: (shown.a_as_b else 0.0) + (shown.b_as_a else 0.0) }
}

data CommonMiss { team: TeamRecord, rate: F64 }

// Returns none unless the misses in this direction confuse the team.
fn common_miss(evidence: Evidence, misses: Misses, mixup: Mixup) -> CommonMiss? {
  proved require evidence.has_one_verdict_each()
  claim if result is some(miss) {
    miss.team.is_a_majority() and outlasts_any_one(evidence, mixup.truth, mixup.chosen)
  }

  record = try misses.record(evidence, mixup.truth, mixup.chosen)
  team = TeamRecord { compared: record.compared, prone: record.prone.size }
  if not team.is_mostly_prone() { return none }

  missed = misses.positions(mixup.truth, mixup.chosen)
  split_count = splits.count_among(evidence, missed, mixup, verdict => {
    verdict.category == mixup.chosen and record.prone.has(verdict.judge)
  })

  if split_count >= min_items { CommonMiss { team, rate: record.rate } } else { none }
}

// ## Whose counts a rating is made from

spec fn are_from(ratings: [Rating], counts: Counts, category_count: Size) -> Bool {
  every reviewer, rating in ratings { rating.is_from(counts, reviewer, category_count) }
}

// Whether the rating's number of items, its accuracy and its tallies are this reviewer's.
pub spec fn Rating.is_from(self, counts: Counts, reviewer: Size, category_count: Size) -> Bool {
  seen = seen_below(counts, reviewer, category_count)
  is_rounded(@rated, seen)
    and identical(@accuracy, right_below(counts, reviewer, category_count) / seen)
    and every tendency in @tendencies { tendency.tally.is_from(counts, reviewer, tendency.mixup) }
}

// How many items the reviewer has seen of the categories below `end`.
spec fn seen_below(counts: Counts, reviewer: Size, end: Size) -> F64 {
  if end == 0 { return 0.0 }
  seen_below(counts, reviewer, end - 1) + counts.row_total(reviewer, end - 1)
}

// How many of those they got right.
spec fn right_below(counts: Counts, reviewer: Size, end: Size) -> F64 {
  if end == 0 { return 0.0 }
  right_below(counts, reviewer, end - 1) + counts.cell(reviewer, end - 1, end - 1)
}
