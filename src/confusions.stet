// The two ways in which a pair of categories is listed as confusing the whole team. README.md gives
// these rules in a team lead's words.
import ./dawid_skene { Case }
import ./duels { Duels }
import ./evidence { Evidence }
import ./misses { Misses }
import ./names { Name }
import ./pairs { Pair, TeamRecord }
import ./second_fit
import ./splits { outlasts_any_one }
import ./tallies { min_items, Mixup }

// A pair of categories that needs clearer guidance, with the typical rate in each direction. If
// only its misses list it, `team` and one direction's rate come from those.
//
// `ranking_rate` only sets its place in the list. Habits are always measured against the estimates'
// `pair_rate`, which may differ from it.
pub data Confusion {
  a: Size,
  b: Size,
  team: TeamRecord,
  a_as_b: F64?,
  b_as_a: F64?,
  ranking_rate: F64,
}

fn Confusion.of(pair: Pair, team: TeamRecord) -> Confusion {
  Confusion {
    a: pair.mixup.truth,
    b: pair.mixup.chosen,
    team,
    a_as_b: pair.typical.one_way?.to_float(),
    b_as_a: pair.typical.other_way?.to_float(),
    ranking_rate: pair.typical.pair_rate.to_float(),
  }
}

pub spec fn Confusion.is_widespread(self, evidence: Evidence) -> Bool {
  @team.is_a_majority() and outlasts_any_one(evidence, @a, @b)
}

// ## The first way, by the estimates

pub fn listed_by_estimates(
  pair: Pair,
  evidence: Evidence,
  reviewers: [Name],
  cases: [Case],
  duels: Duels,
) -> Confusion? {
  proved require evidence.has_one_verdict_each()

  // It never takes just one person, or a minority, however many items they judge.
  claim if result is some(listed) { listed.team.is_a_majority() }
  claim if result is some(listed) { outlasts_any_one(evidence, listed.a, listed.b) }

  comparison = pairs.compare(pair.tallies)
  if not comparison.team().is_mostly_prone() { return none }

  prone_names = Set.of(comparison.prone.map(reviewer => reviewers[reviewer]))
  if splits.count_without_any_one(evidence, pair.mixup, prone_names) < min_items { return none }
  if not second_fit.outlasts_hub(pair, comparison.prone, cases, duels) { return none }
  Confusion.of(pair, comparison.team())
}

// ## The second way, by the misses

// The estimates compare everyone who has seen five items of either category, so they can overlook a
// rare one. This lists the pair by the misses in one direction, if either has enough.
pub fn listed_by_misses(pair: Pair, evidence: Evidence, misses: Misses) -> Confusion? {
  proved require evidence.has_one_verdict_each()
  claim if result is some(listed) { listed.is_widespread(evidence) }

  one_way = common_miss(evidence, misses, pair.mixup)
  other_way = common_miss(evidence, misses, pair.mixup.reversed())
  shown = if other_way is some(miss) and miss.rate > (one_way?.rate else 0.0) {
    Confusion { ..Confusion.of(pair, miss.team), b_as_a: miss.rate }
  } else {
    miss = try one_way
    Confusion { ..Confusion.of(pair, miss.team), a_as_b: miss.rate }
  }

  Confusion { ..shown, ranking_rate: (shown.a_as_b else 0.0) + (shown.b_as_a else 0.0) }
}

data CommonMiss { team: TeamRecord, rate: F64 }

// Returns none unless the misses in this direction confuse the team.
fn common_miss(evidence: Evidence, misses: Misses, mixup: Mixup) -> CommonMiss? {
  proved require evidence.has_one_verdict_each()
  claim if result is some(miss) {
    miss.team.is_a_majority() and outlasts_any_one(evidence, mixup.truth, mixup.chosen)
  }

  record = try misses.record(evidence, mixup.truth, mixup.chosen)
  team = TeamRecord { compared: record.compared, prone: record.prone.size }
  if not team.is_mostly_prone() { return none }

  missed = misses.positions(mixup.truth, mixup.chosen)
  split_count = splits.count_among(evidence, missed, mixup, verdict => {
    verdict.category == mixup.chosen and record.prone.has(verdict.judge)
  })

  if split_count >= min_items { CommonMiss { team, rate: record.rate } } else { none }
}
