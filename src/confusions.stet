// Tells the categories that confuse the whole team from one person's mistakes. README.md gives
// these rules in a team lead's words.
import ./dawid_skene { Counts }
import ./evidence { Evidence }
import ./names { Name }

// Fewer items than this can't show a pattern.
const min_items = 5

// An error, which is choosing one category where another is right.
pub data Mixup { truth: Size, chosen: Size }

// One reviewer's record of one mixup: of `seen` items in the right category, they made it on
// `made`. Both are estimates, rounded to whole items.
pub data Tally { made: Size, seen: Size }

pub fn Tally.rate(self) -> F64 { F64(@made) / F64(@seen) }

fn Tally.is_telling(self) -> Bool { @seen >= min_items }

fn Tally.is_prone(self) -> Bool { @is_telling() and 10 * @made >= @seen }

// How the reviewers with a telling tally fare on one mixup. The typical rate is the median, so
// that neither a busy reviewer nor a wild one counts for more than the rest.
pub data TeamRecord { compared: Size, prone: Size, typical_rate: F64 }

// A mixup that needs clearer guidance.
pub data Confusion { mixup: Mixup, team: TeamRecord }

// Why a reviewer makes a mixup.
pub type Cause =
  | habit     // They make it far more often than their colleagues do.
  | guidance  // It confuses the whole team.
  | open      // It happens often, but the evidence can't say whose fault that is.
  | slip      // It's occasional.

pub data Tendency { mixup: Mixup, tally: Tally, typical_rate: F64, cause: Cause }

// The tendencies are the mixups that the reviewer has made at least once.
pub data Rating { rated: Size, accuracy: F64, tendencies: List<Tendency> = [] }

// The confusions, and each rating's tendencies, have the most frequent first.
pub data Findings { confusions: List<Confusion>, ratings: Map<Name, Rating> }

// `reviewers` has the names of those in `counts`, in order.
pub fn study(evidence: Evidence, counts: Counts, reviewers: [Name]) -> Findings {
  category_count = evidence.policy.categories.size
  var ratings = List.filled_by(reviewers.size, reviewer => rate(counts, reviewer, category_count))
  var confusions = List<Confusion>()
  for truth in 0..category_count {
    seen = List.filled_by(reviewers.size, reviewer => whole(counts.seen(reviewer, truth)))
    for chosen in 0..category_count {
      if chosen == truth { continue }
      mixup = Mixup { truth, chosen }
      tallies = List.filled_by(reviewers.size, reviewer => {
        Tally { made: whole(counts.votes(reviewer, truth, chosen)), seen: seen[reviewer] }
      })

      team = team_record(tallies)
      is_team_wide = confuses_team(evidence, mixup, team)
      if is_team_wide { confusions.push(Confusion { mixup, team }) }
      for reviewer, tally in tallies {
        if tally.made == 0 { continue }
        cause = cause_of(tally, team.typical_rate, is_team_wide)
        tendency = Tendency { mixup, tally, typical_rate: team.typical_rate, cause }
        ratings[reviewer].tendencies.push(tendency)
      }
    }
  }

  confusions.sort_by(confusion => -confusion.team.typical_rate)
  var by_name = Map<Name, Rating>()
  for reviewer, name in reviewers {
    var rating = copy ratings[reviewer]
    rating.tendencies.sort_by(tendency => -tendency.tally.made)
    by_name[name] = rating
  }

  Findings { confusions, ratings: by_name }
}

// Why the reviewer would make this mixup.
pub fn Findings.cause(self, reviewer: Name, mixup: Mixup) -> Cause {
  rating = @ratings.get(reviewer) else panic("everyone who judged a shared item is rated")
  if rating.tendencies.first_where(it => it.mixup == mixup) is some(tendency) {
    return tendency.cause
  }

  if @confusions.any(confusion => confusion.mixup == mixup) { :guidance } else { :slip }
}

fn rate(counts: Counts, reviewer: Size, category_count: Size) -> Rating {
  var seen = 0.0, right = 0.0
  for truth in 0..category_count {
    seen += counts.seen(reviewer, truth)
    right += counts.votes(reviewer, truth, truth)
  }

  Rating { rated: whole(seen), accuracy: right / seen }
}

fn cause_of(tally: Tally, typical_rate: F64, is_team_wide: Bool) -> Cause {
  // Nobody is said to have a habit for a few mistakes, or for a rare one.
  claim if result is :habit { tally.made >= 5 and 10 * tally.made >= tally.seen }

  // What confuses the whole team is never put down to a slip, and nothing else to the guidance.
  claim if is_team_wide { result is :habit | :guidance } else { result is not :guidance }

  is_frequent = tally.is_prone() and tally.made >= min_items
  expected = typical_rate * F64(tally.seen)
  stands_out = F64(tally.made) >= max(2.0 * expected, expected + F64(min_items))
  if is_frequent and stands_out { return :habit }
  if is_team_wide { return :guidance }
  if is_frequent { :open } else { :slip }
}

fn whole(count: F64) -> Size {
  count.round().to_int(0, Size.largest()) else panic("a count is a sum of probabilities")
}

fn team_record(tallies: [Tally]) -> TeamRecord {
  claim result.compared == tallies.count(tally => tally.seen >= 5)
  claim result.prone == tallies.count(tally => tally.seen >= 5 and 10 * tally.made >= tally.seen)

  var rates = tallies.filter(tally => tally.is_telling()).map(tally => tally.rate())
  rates.sort_by(rate => rate)
  TeamRecord {
    compared: rates.size,
    prone: tallies.count(tally => tally.is_prone()),
    // One reviewer alone says nothing about what's typical.
    typical_rate: if rates.size >= 2 { rates[(rates.size - 1) / 2] } else { 0.0 },
  }
}

fn confuses_team(evidence: Evidence, mixup: Mixup, team: TeamRecord) -> Bool {
  // It never takes just one person, or a minority, however many items they judge.
  claim if result { team.prone >= 2 and team.prone > team.compared - team.prone }

  team.prone >= 2
    and 2 * team.prone > team.compared
    and splits_without_any_one(evidence, mixup) >= min_items
}

// Counts the shared items on which the mixup's two categories were both chosen, without the
// verdicts of whichever reviewer matters most to that count.
//
// This check doesn't rely on the estimates. If one erratic reviewer gives all the second opinions,
// the model can't tell who is wrong, and spreads the blame over everyone.
fn splits_without_any_one(evidence: Evidence, mixup: Mixup) -> Int {
  var splits = 0, made_by = Map<Name, Int>()
  for _, item in evidence.items {
    for_truth = item.backing(mixup.truth)
    for_chosen = item.backing(mixup.chosen)
    if for_truth == 0 or for_chosen == 0 or not item.is_shared() { continue }

    splits += 1
    for verdict in item.verdicts {
      stands_alone = (verdict.category == mixup.truth and for_truth == 1)
        or (verdict.category == mixup.chosen and for_chosen == 1)
      if stands_alone { made_by.increment(verdict.judge) }
    }
  }

  splits - (made_by.values().max() else 0)
}
