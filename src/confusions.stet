// Tells the categories that confuse the whole team from one person's mistakes. README.md gives
// these rules in a team lead's words.
import ./dawid_skene { Case, Counts, Fit, Vote }
import ./duels { Duels }
import ./evidence { Evidence }
import ./fraction { Fraction, zero }
import ./luck { Luck }
import ./misses { Misses }
import ./names { Name }
import ./splits { outlasts_any_one }
import ./tallies { is_rounded, min_items, Mixup, Tally, whole }

// Everyone slips, so nobody is measured against a lower rate than this.
const min_norm = Fraction { numerator: 5, denominator: 100 }

// Whether it's made at least twice as often as the norm, and on at least five more items.
fn stands_out(tally: Tally, norm: Fraction) -> Bool {
  claim if result and tally.telling_rate() is some(own) { own.exceeds(norm) }

  expected = norm.numerator * tally.seen
  tally.made * norm.denominator >= max(2 * expected, expected + min_items * norm.denominator)
}

// How the reviewers fare on one pair of categories: how many have seen enough to be compared, and
// how many of those are prone to mix the two up.
pub data TeamRecord { compared: Size, prone: Size }

// A pair of categories that needs clearer guidance, with the typical rate in each direction and in
// both together. If only its misses list it, `team` and one direction's rate come from those.
pub data Confusion {
  a: Size,
  b: Size,
  team: TeamRecord,
  a_as_b: F64?,
  b_as_a: F64?,
  pair_rate: F64,
}

// Why a reviewer makes a mixup.
pub type Cause =
  | habit     // They make it far more often than their colleagues do.
  | guidance  // It confuses the whole team.
  | open      // It happens often, but the evidence can't say whose fault that is.
  | slip      // It's occasional.

pub data Tendency { mixup: Mixup, tally: Tally, typical: F64?, cause: Cause }

// The tendencies are the mixups that the reviewer has made at least once.
pub data Rating { rated: Size, accuracy: F64, tendencies: List<Tendency> = [] }

// The confusions, and each rating's tendencies, have the most frequent first.
pub data Findings { confusions: List<Confusion>, ratings: Map<Name, Rating> }

// `fit` is the fit of `cases`, and `reviewers` has the names of those in them, in order.
pub fn study(
  evidence: Evidence,
  cases: [Case],
  fit: Fit,
  reviewers: [Name],
  misses: Misses,
) -> Findings {
  proved require evidence.has_one_verdict_each()
  claim every pair in result.confusions { pair.is_widespread(evidence) }

  // Those reviewers are rated and nobody else is, each from the counts under their own number.
  claim every name: Name { result.ratings.has(name) == reviewers.has(name) }
  claim every name, rating in result.ratings {
    any reviewer, listed in reviewers {
      listed == name and rating.is_from(fit.counts, reviewer, evidence.policy.categories.size)
    }
  }

  counts = fit.counts
  category_count = evidence.policy.categories.size
  var ratings = List.filled_by(reviewers.size, reviewer => rate(counts, reviewer, category_count))
  seen = List.filled_by(category_count, truth => {
    List.filled_by(reviewers.size, reviewer => whole(counts.seen(reviewer, truth)))
  })

  duels = Duels.of(cases, fit.estimates, reviewers.size, category_count)
  luck = Luck.of(cases, reviewers.size, category_count)
  var confusions = List<Confusion>()
  for a in 0..category_count {
    invariant every pair in confusions { pair.is_widespread(evidence) }

    for b in a + 1..category_count {
      mixup = Mixup { truth: a, chosen: b }
      one_way = tallies_of(counts, mixup, seen[a])
      other_way = tallies_of(counts, mixup.reversed(), seen[b])
      both_ways = List.filled_by(reviewers.size, i => (one_way[i], other_way[i]))
      team = team_record(both_ways)
      (a_as_b, b_as_a) = (typical_rate(one_way), typical_rate(other_way))
      pair_rate = (a_as_b else zero).plus(b_as_a else zero).at_least(typical_total(both_ways))
      prone = prone_reviewers(reviewers, one_way, other_way)
      estimated = Confusion {
        a,
        b,
        team,
        a_as_b: a_as_b?.to_float(),
        b_as_a: b_as_a?.to_float(),
        pair_rate: pair_rate.to_float(),
      }

      shows_in_estimates =
        confuses_team(evidence, mixup, team, prone) and outlasts_hub(cases, duels, mixup, both_ways)
      listed: Confusion? = if shows_in_estimates {
        estimated
      } else {
        listed_by_misses(evidence, misses, estimated)
      }

      if listed is some(confusion) { confusions.push(confusion) }

      // However the pair is listed, a habit is measured against its estimated rate.
      norm = Norm { typical: a_as_b, pair_rate, is_team_wide: listed is not none }
      add_tendencies(edit ratings, mixup, one_way, other_way, norm, duels, luck)
      add_tendencies(
        edit ratings,
        mixup.reversed(),
        other_way,
        one_way,
        Norm { ..norm, typical: b_as_a },
        duels,
        luck,
      )
    }
  }

  confusions.sort_by(confusion => -confusion.pair_rate)
  for edit rating in ratings {
    invariant are_from(ratings, counts, category_count)

    rating.tendencies.sort_by(tendency => -tendency.tally.made)
  }

  Findings { confusions, ratings: by_name(reviewers, ratings) }
}

fn by_name(reviewers: [Name], ratings: [Rating]) -> Map<Name, Rating> {
  require reviewers.size == ratings.size
  claim every name: Name { result.has(name) == reviewers.has(name) }
  claim every name, rating in result {
    any reviewer, listed in reviewers { listed == name and identical(rating, ratings[reviewer]) }
  }

  var named = Map<Name, Rating>()
  for reviewer, name in reviewers { named[name] = ratings[reviewer] }
  named
}

// Why the reviewer would make this mixup.
pub fn Findings.cause(self, reviewer: Name, mixup: Mixup) -> Cause {
  rating = @ratings.get(reviewer) else panic("everyone who judged a shared item is rated")
  if rating.tendencies.first_where(it => it.mixup == mixup) is some(tendency) {
    return tendency.cause
  }

  pair = (min(mixup.truth, mixup.chosen), max(mixup.truth, mixup.chosen))
  if @confusions.any(confusion => (confusion.a, confusion.b) == pair) { :guidance } else { :slip }
}

// Returns a tally for each reviewer, given how many items of the right category each has seen.
fn tallies_of(counts: Counts, mixup: Mixup, seen: [Size]) -> List<Tally> {
  proved require every reviewer, items in seen {
    is_rounded(items, counts.row_total(reviewer, mixup.truth))
  }

  claim result.size == seen.size
  claim every reviewer, tally in result { tally.is_from(counts, reviewer, mixup) }

  List.filled_by(seen.size, reviewer => {
    Tally { made: whole(counts.votes(reviewer, mixup.truth, mixup.chosen)), seen: seen[reviewer] }
  })
}

// ## One reviewer

// What a reviewer is measured against. `pair_rate` is the typical rate in both directions together.
data Norm { typical: Fraction?, pair_rate: Fraction, is_team_wide: Bool }

// Takes the reviewer's own record in the other direction. Where everyone guesses, each leans their
// own way, so they're allowed whatever part of the pair's rate they haven't used up there.
fn Norm.rate_for(self, other_way: Tally) -> Fraction {
  unused = @pair_rate.minus(other_way.telling_rate() else zero)
  unused.at_least(@typical else zero).at_least(min_norm)
}

fn add_tendencies(
  edit ratings: [Rating],
  mixup: Mixup,
  tallies: [Tally],
  other_way: [Tally],
  norm: Norm,
  duels: Duels,
  luck: Luck,
) {
  claim every reviewer, rating in ratings {
    rating.adds_only((old ratings)[reviewer], mixup, tallies.get(reviewer))
  }

  typical = norm.typical?.to_float()
  for reviewer, tally in tallies {
    if tally.made == 0 { continue }
    cause = cause_of(tally, other_way[reviewer], norm, () => {
      own_norm = norm.rate_for(other_way[reviewer])
      is_beyond_luck(luck, reviewer, mixup, tallies, own_norm)
        and is_borne_out(duels, reviewer, mixup)
    })

    ratings[reviewer].tendencies.push(Tendency { mixup, tally, typical, cause })
  }
}

spec fn Rating.adds_only(self, before: Rating, mixup: Mixup, tally: Tally?) -> Bool {
  @rated == before.rated
    and identical(@accuracy, before.accuracy)
    and every tendency in @tendencies {
      (tendency.mixup == mixup and tally == tendency.tally)
        or any earlier in before.tendencies { identical(earlier, tendency) }
    }
}

fn rate(counts: Counts, reviewer: Size, category_count: Size) -> Rating {
  claim result.is_from(counts, reviewer, category_count)

  var seen = 0.0, right = 0.0
  for truth in 0..category_count {
    seen += counts.seen(reviewer, truth)
    right += counts.votes(reviewer, truth, truth)
  }

  Rating { rated: whole(seen), accuracy: right / seen }
}

// Colleagues who stand out too are left out of the comparison, or a busy one's habit would hide
// this reviewer's.
fn is_beyond_luck(
  luck: Luck,
  reviewer: Size,
  mixup: Mixup,
  tallies: [Tally],
  norm: Fraction,
) -> Bool {
  not luck.could_explain(reviewer, mixup.truth, mixup.chosen, other => {
    not stands_out(tallies[other], norm)
  })
}

// The model shares out the blame for a duel by guesswork. So a habit also has to show in the plain
// counts, either of the reviewer's other items or of their duels.
fn is_borne_out(duels: Duels, reviewer: Size, mixup: Mixup) -> Bool {
  choices = duels.choices_elsewhere(reviewer, mixup.truth)
  Tally { made: choices.count(choice => choice == mixup.chosen), seen: choices.size }.is_frequent()
    or duels.single_out(reviewer, mixup.truth, mixup.chosen)
}

// `is_confirmed` may be slow, so it's only asked about what looks like a habit.
fn cause_of(tally: Tally, other_way: Tally, norm: Norm, is_confirmed: fn() -> Bool) -> Cause {
  // Nobody is said to have a habit for a few mistakes, or for a rare one.
  claim if result is :habit { tally.made >= 5 and 10 * tally.made >= tally.seen }

  // Nor is anyone who has no colleague to be compared with.
  claim if result is :habit { norm.typical is not none }

  // Nor is anyone who mixes the pair up no more than the team does, in its two directions together.
  claim if result is :habit and tally.telling_rate() is some(own) {
    own.exceeds(norm.pair_rate.minus(other_way.telling_rate() else zero))
  }

  // What confuses the whole team is never put down to a slip, and nothing else to the guidance.
  claim if norm.is_team_wide { result is :habit | :guidance } else { result is not :guidance }

  is_excessive = stands_out(tally, norm.rate_for(other_way))
  if tally.is_frequent() and is_excessive and norm.typical is not none and is_confirmed() {
    return :habit
  }

  if norm.is_team_wide { return :guidance }
  if tally.is_frequent() { :open } else { :slip }
}

// ## The team

// This is the median, so that neither a busy reviewer nor a wild one counts for more than the rest.
// One reviewer alone says nothing about what's typical.
fn typical_rate(tallies: [Tally]) -> Fraction? {
  rates = tallies.filter_map(tally => tally.telling_rate())
  if rates.size >= 2 { median(rates) } else { none }
}

// The median of each reviewer's rates in the two directions added up. If half the team leans each
// way, this is high, though the typical rate in each direction is low.
fn typical_total(tallies: [(Tally, Tally)]) -> Fraction {
  totals = tallies
    .filter(both => both.0.is_telling() or both.1.is_telling())
    .map(both => (both.0.telling_rate() else zero).plus(both.1.telling_rate() else zero))
  if totals.is_empty() { zero } else { median(totals) }
}

// Of two middle rates, this is the lower.
fn median(take rates: List<Fraction>) -> Fraction {
  rates.sort_with((one, other) => one.is_under(other))
  rates[(rates.size - 1) / 2]
}

// Takes each reviewer's tallies for the two directions of a pair.
fn team_record(tallies: [(Tally, Tally)]) -> TeamRecord {
  claim result.compared == tallies.count(both => both.0.seen >= 5 or both.1.seen >= 5)

  // Each reviewer counts once at most, and only if they've seen enough and mixed the two up.
  claim result.prone <= tallies.count(both => both.0.shows_a_mixup() or both.1.shows_a_mixup())

  TeamRecord {
    compared: tallies.count(both => both.0.is_telling() or both.1.is_telling()),
    prone: tallies.count(both => is_prone(both.0, both.1)),
  }
}

// Whether the telling rates add up to a tenth. They're added because two verdicts on each item
// can't show which way a confusion runs, and the model may then put half of it in each direction.
fn is_prone(one_way: Tally, other_way: Tally) -> Bool {
  claim if result { one_way.shows_a_mixup() or other_way.shows_a_mixup() }

  never_made = Tally { made: 0, seen: 1 }
  x = if one_way.is_telling() { one_way } else { never_made }
  y = if other_way.is_telling() { other_way } else { never_made }
  10 * (x.made * y.seen + y.made * x.seen) >= x.seen * y.seen
}

fn prone_reviewers(reviewers: [Name], one_way: [Tally], other_way: [Tally]) -> Set<Name> {
  var prone = Set<Name>()
  for i, name in reviewers {
    if is_prone(one_way[i], other_way[i]) { prone.add(name) }
  }

  prone
}

fn confuses_team(evidence: Evidence, mixup: Mixup, team: TeamRecord, prone: Set<Name>) -> Bool {
  proved require evidence.has_one_verdict_each()

  // It never takes just one person, or a minority, however many items they judge.
  claim if result { team.is_a_majority() }
  claim if result { outlasts_any_one(evidence, mixup.truth, mixup.chosen) }

  team.is_mostly_prone() and splits.count_without_any_one(evidence, mixup, prone) >= min_items
}

fn TeamRecord.is_mostly_prone(self) -> Bool { @prone >= 2 and 2 * @prone > @compared }

spec fn Confusion.is_widespread(self, evidence: Evidence) -> Bool {
  @team.is_a_majority() and outlasts_any_one(evidence, @a, @b)
}

pub spec fn TeamRecord.is_a_majority(self) -> Bool { @prone >= 2 and @prone > @compared - @prone }

// ## A rare category

// The estimates compare everyone who has seen five items of either category, so they can overlook a
// rare one. This lists the pair by the misses in one direction, if either has enough.
fn listed_by_misses(evidence: Evidence, misses: Misses, estimated: Confusion) -> Confusion? {
  proved require evidence.has_one_verdict_each()
  claim if result is some(pair) { pair.is_widespread(evidence) }

  mixup = Mixup { truth: estimated.a, chosen: estimated.b }
  one_way = common_miss(evidence, misses, mixup)
  other_way = common_miss(evidence, misses, mixup.reversed())
  pair = if other_way is some(miss) and miss.rate > (one_way?.rate else 0.0) {
    Confusion { ..estimated, team: miss.team, b_as_a: miss.rate }
  } else {
    miss = try one_way
    Confusion { ..estimated, team: miss.team, a_as_b: miss.rate }
  }

  Confusion { ..pair, pair_rate: (pair.a_as_b else 0.0) + (pair.b_as_a else 0.0) }
}

data CommonMiss { team: TeamRecord, rate: F64 }

// Returns none unless the misses in this direction confuse the team.
fn common_miss(evidence: Evidence, misses: Misses, mixup: Mixup) -> CommonMiss? {
  proved require evidence.has_one_verdict_each()
  claim if result is some(miss) {
    miss.team.is_a_majority() and outlasts_any_one(evidence, mixup.truth, mixup.chosen)
  }

  record = try misses.record(evidence, mixup.truth, mixup.chosen)
  team = TeamRecord { compared: record.compared, prone: record.prone.size }
  if not team.is_mostly_prone() { return none }

  missed = misses.positions(mixup.truth, mixup.chosen)
  split_count = splits.count_among(evidence, missed, mixup, verdict => {
    verdict.category == mixup.chosen and record.prone.has(verdict.judge)
  })

  if split_count >= min_items { CommonMiss { team, rate: record.rate } } else { none }
}

// ## A second fit

// If one erratic reviewer, a hub, gives all the second opinions, the model can't tell who is wrong,
// and spreads the blame over everyone. So it's fitted again without them, and has to find that most
// of those who are left still mix the pair up. `tallies` are from the first fit.
fn outlasts_hub(cases: [Case], duels: Duels, mixup: Mixup, tallies: [(Tally, Tally)]) -> Bool {
  everyone = List.filled_by(tallies.size, reviewer => Size(reviewer))
  prone = everyone.filter(reviewer => is_prone(tallies[reviewer].0, tallies[reviewer].1))
  hub = duels.hub(prone, mixup.truth, mixup.chosen) else return true
  left = cases.filter_map(case => on_pair_without(case, mixup, hub))
  counts = dawid_skene.fit(left, tallies.size, 2).counts
  team = team_record(
    everyone.map(reviewer => (errors_on(counts, reviewer, 0), errors_on(counts, reviewer, 1)))
  )
  team.is_mostly_prone()
}

// Returns the case as if the mixup's categories were the only ones, numbered 0 and 1, which makes a
// fit cheap. Returns none if that leaves nothing to compare.
fn on_pair_without(case: Case, mixup: Mixup, absent: Size) -> Case? {
  pair = [mixup.truth, mixup.chosen]
  known: Size? = if case.known is some(truth) { try pair.find(truth) } else { none }
  var votes = List<Vote>()
  for vote in case.votes {
    if vote.reviewer != absent and pair.find(vote.category) is some(category) {
      votes.push(Vote { ..vote, category })
    }
  }

  if votes.size + Int(known is not none) >= 2 { Case { votes, known } } else { none }
}

// The counts are of just two categories.
fn errors_on(counts: Counts, reviewer: Size, truth: Size) -> Tally {
  Tally {
    made: whole(counts.votes(reviewer, truth, 1 - truth)),
    seen: whole(counts.seen(reviewer, truth)),
  }
}

// ## Whose counts a rating is made from

spec fn are_from(ratings: [Rating], counts: Counts, category_count: Size) -> Bool {
  every reviewer, rating in ratings { rating.is_from(counts, reviewer, category_count) }
}

// Whether the rating's number of items, its accuracy and its tallies are this reviewer's.
pub spec fn Rating.is_from(self, counts: Counts, reviewer: Size, category_count: Size) -> Bool {
  seen = seen_below(counts, reviewer, category_count)
  is_rounded(@rated, seen)
    and identical(@accuracy, right_below(counts, reviewer, category_count) / seen)
    and every tendency in @tendencies { tendency.tally.is_from(counts, reviewer, tendency.mixup) }
}

// How many items the reviewer has seen of the categories below `end`.
spec fn seen_below(counts: Counts, reviewer: Size, end: Size) -> F64 {
  if end == 0 { return 0.0 }
  seen_below(counts, reviewer, end - 1) + counts.row_total(reviewer, end - 1)
}

// How many of those they got right.
spec fn right_below(counts: Counts, reviewer: Size, end: Size) -> F64 {
  if end == 0 { return 0.0 }
  right_below(counts, reviewer, end - 1) + counts.cell(reviewer, end - 1, end - 1)
}
