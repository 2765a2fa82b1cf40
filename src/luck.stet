// Among equally good reviewers, someone still has the worst record. This module says whether a
// record is too bad for that. Reviewers and categories are numbered as in the model.
//
// It counts verdicts against each item's leading categories, and not against its estimate. The
// model sides with whoever it has come to trust, so its counts differ by more than luck would.
import ./dawid_skene { Case }
import ./duels { is_duel }
import ./tallies { Mixup }

// The chance that we allow for luck to single out anyone in a whole team. README.md promises one in
// twenty, and this leaves a margin, since verdicts on one item aren't quite independent.
const max_team_chance = 0.02

// The first view has every item. If some are duels, the second leaves those out, since a split duel
// counts against both of its reviewers, and many would drown what an expert has shown.
pub type Luck { views: List<Records> }

type Records {
  seen: List<List<u32>>,        // for each category and reviewer, their items on which it leads
  made: List<List<List<u32>>>,  // the same for each other category that they chose on those
  flawed_count: Size,           // how many of the numbers in `made` aren't zero
}

pub fn Luck.of(cases: [Case], reviewer_count: Size, category_count: Size) -> Luck {
  var views: List<Records> = [Records.of(cases, reviewer_count, category_count, _ => true)]
  if cases.any(case => is_duel(case)) {
    views.push(Records.of(cases, reviewer_count, category_count, case => not is_duel(case)))
  }

  Luck { views }
}

// Whether the reviewer makes the mixup so much more often than their colleagues do that it can't be
// luck. Each flawed record in the team was a chance to be unlucky.
pub fn Luck.is_ruled_out(
  self,
  reviewer: Size,
  mixup: Mixup,
  is_left_out: fn(Size) -> Bool,
) -> Bool {
  flawed_count = @views.sum(records => records.flawed_count)
  flawed_count > 0 and @views.any(records => {
    made = records.made[mixup.truth][mixup.chosen]
    seen = records.seen[mixup.truth]
    var all_made = 0, all_seen = 0
    for other in 0..seen.size {
      if other != reviewer and is_left_out(other) { continue }
      all_made += made[other]
      all_seen += seen[other]
    }

    chance = chance_of_at_least(made[reviewer], seen[reviewer], all_made, all_seen)
    chance <= max_team_chance / F64(flawed_count)
  })
}

fn Records.of(
  cases: [Case],
  reviewer_count: Size,
  category_count: Size,
  is_counted: fn(Case) -> Bool,
) -> Records {
  var seen = List.filled(category_count, List.filled(reviewer_count, u32(0)))
  var made = List.filled(category_count, seen), flawed_count = 0
  var marks = List.filled(category_count, 0.0)
  for case in cases {
    if not is_counted(case) { continue }
    case.mark_leaders(edit marks)
    for leader, mark in marks {
      if mark == 0.0 { continue }
      for vote in case.votes {
        seen[leader][vote.reviewer] += 1
        if vote.category == leader { continue }

        edit count = made[leader][vote.category][vote.reviewer]
        flawed_count += Int(count == 0)
        count += 1
      }
    }
  }

  Records { seen, made, flawed_count }
}

// If `all_made` of `all_seen` verdicts are mistakes, this is the chance that `seen` of them, drawn
// at random, have at least `made` mistakes. That's Fisher's exact test.
fn chance_of_at_least(made: Int, seen: Int, all_made: Int, all_seen: Int) -> F64 {
  var chance = 0.0
  for drawn in made..=min(seen, all_made) {
    ways = log_choices(all_made, drawn) + log_choices(all_seen - all_made, seen - drawn)
    chance += (ways - log_choices(all_seen, seen)).exp()
  }

  chance
}

// The logarithm of the number of ways to choose k of n things.
fn log_choices(n: Int, k: Int) -> F64 {
  require 0 <= k <= n

  F64(n + 1).ln_gamma() - F64(k + 1).ln_gamma() - F64(n - k + 1).ln_gamma()
}
