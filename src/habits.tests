import random
import ./dawid_skene { Case, Vote }
import ./evidence { Item }
import ./names { Name }
import ./policy { Category }
import ./tallies { BothWays }
import ./teams {
  Audit, audited, audited_team, fine, habits_on, harsh, hate, insult, simulated, spam,
  two_verdicts_each,
}

fn percent(numerator: Int) -> Fraction { Fraction { numerator, denominator: 100 } }

// The team's rates, as they bear on one mixup.
fn typical_of(one_way: Fraction, pair_rate: Fraction) -> TypicalRates {
  TypicalRates { one_way, other_way: none, pair_rate }
}

const unseen = Tally { made: 0, seen: 0 }

// Gives the cause for a reviewer with this tally, where the plain counts leave no doubt: on twenty
// items that an expert answered, they were always wrong and a colleague was always right.
fn cause_for(
  made: Size,
  seen: Size,
  typical: TypicalRates,
  is_listed: Bool = false,
  other_way: Tally = unseen,
) -> Cause {
  votes: List<Vote> = [Vote { reviewer: 0, category: 1 }, Vote { reviewer: 1, category: 0 }]
  cases = List.filled(20, Case { votes, known: 0 })
  plain = PlainCounts {
    duels: Duels.of(cases, dawid_skene.fit(cases, 2, 2).estimates, 2, 2),
    luck: Luck.of(cases, 2, 2),
  }

  own = BothWays { one_way: Tally { made, seen }, other_way }
  colleagues = BothWays { one_way: Tally { made: 0, seen: 20 }, other_way: unseen }
  pair = Pair { mixup: Mixup { truth: 0, chosen: 1 }, tallies: [own, colleagues], typical }
  cause_of(pair, 0, is_listed, plain)
}

test "a habit takes twice the norm, and five more items than the norm would give" {
  (common, rare) = (typical_of(percent(25), percent(25)), typical_of(zero, zero))
  expect cause_for(made: 50, seen: 100, common, is_listed: true) == :habit
  expect cause_for(made: 49, seen: 100, common, is_listed: true) == :guidance
  expect cause_for(made: 49, seen: 100, common) == :open
  expect cause_for(made: 7, seen: 8, common) == :habit
  expect cause_for(made: 6, seen: 8, common) == :open
  expect cause_for(made: 4, seen: 5, rare) == :slip
  expect cause_for(made: 9, seen: 100, rare) == :slip
  expect cause_for(made: 10, seen: 100, rare) == :habit
  expect cause_for(made: 8, seen: 73, rare) == :open
}

test "exactly five more items are enough, whichever rates the norm is made of" {
  (this_way, reverse_count) = (each(0..=15), each(0..=16))
  other_way = Tally { made: reverse_count, seen: 20 }
  pair_rate = percent(this_way).plus(percent(15 - this_way + 5 * reverse_count))
  typical = typical_of(percent(this_way), pair_rate)
  expect cause_for(made: 8, seen: 20, typical, is_listed: true, other_way) == :habit
  expect cause_for(made: 7, seen: 20, typical, is_listed: true, other_way) == :guidance
}

// ## Teams whose items an expert has answered

fn Audit.seen(self) -> Int { @right + @wrong }

test "a pair is never the personal habit of most of the team" (team: [(Audit, Audit)]) {
  blamed = Set.of(habits_on(audited_team(team)).map(habit => habit.0))
  expect 2 * blamed.size <= team.size
}

test "whoever has a habit has a colleague who saw five such items and made it half as often" (
  team: [(Audit, Audit)],
) {
  for (name, truth, _) in habits_on(audited_team(team)) {
    audits = team.map(both => if truth == hate { both.0 } else { both.1 })
    own = audits[name[1..].to_int() else panic("reviewer i is called ri")]
    expect audits.any(other => {
      other.seen() >= 5 and 2 * other.wrong * own.seen() <= own.wrong * other.seen()
    })
  }
}

// A record on 400 items, which leaves no room for luck, or on four, which is too few to count. The
// rates are whole tenths, so they often land exactly on twice the norm.
fn drawn_record(edit rng: random.Rng) -> Tally {
  if rng.below(8) == 0 { return Tally { made: rng.below(5), seen: 4 } }
  Tally { made: 40 * rng.below(1 + rng.below(11)), seen: 400 }
}

fn percent_in(record: Tally) -> Int? {
  if record.seen >= 5 { 100 * record.made / record.seen } else { none }
}

fn lower_middle(percents: [Int]) -> Int { percents.sorted()[(percents.size - 1) / 2] }

// README.md's norm in whole percents, for someone in the team and one of the two directions.
fn modeled_norm(team: [[Tally; 2]], own: [Tally; 2], way: Int) -> Int? {
  typical = [0, 1].map(direction => {
    percents = team.filter_map(both => percent_in(both[direction]))
    if percents.size >= 2 { some(lower_middle(percents)) } else { none }
  })

  this_way = try typical[way]
  totals = team.map(both => both.filter_map(it => percent_in(it))).filter(it => not it.is_empty())
  pair_rate = max(this_way + (typical[1 - way] else 0), lower_middle(totals.map(it => it.sum())))
  [pair_rate - (percent_in(own[1 - way]) else 0), this_way, 5].max()
}

test "on ample evidence, just those at twice the norm have a habit, and never most of a team" (
  seed: u32,
) {
  var rng = random.new(seed), items = List<Item>(), expected = List<(Name, Size, Size)>()
  team = List.filled_by(2 + rng.below(5), _ => [drawn_record(edit rng), drawn_record(edit rng)])
  for i, own in team {
    for way, (truth, chosen) in [(hate, insult), (insult, hate)] {
      items += audited("r{i}", truth, chosen, own[way].seen - own[way].made, own[way].made)
      if modeled_norm(team, own, way) is some(norm) and (percent_in(own[way]) else 0) >= 2 * norm {
        expected.push(("r{i}", truth, chosen))
      }
    }
  }

  found = habits_on(items)
  expect found == expected
  expect 2 * Set.of(found.map(habit => habit.0)).size <= team.size
}

// ## Simulated teams

test "one reviewer's habit is put down to them alone" {
  items = simulated(each(0..5), 8, 2_000, (i, truth, roll) => {
    if i == 4 { harsh(truth, roll, 0.4) } else { truth }
  })

  expect habits_on(items) == [("r4", 2, 1)]
}

test "faultless reviewers get no habit from an erratic second opinion" {
  other_team = simulated(1, 8, 2_000, (_, truth, _) => truth)
  blamed = habits_on(other_team + teams.checked_by_hub(1, 5, 4_000, 0.33))
  expect blamed.filter(((name, _, _)) => name != "hub") == []
}

const mostly_fine: List<Category> = List.filled(30, fine) + [hate, insult, spam]

test "equally good reviewers get no habit when most items are fine, and have two verdicts" {
  expect habits_on(two_verdicts_each(simulated(1, 8, 5_000, (_, truth, _) => truth, mostly_fine)))
    == []
}

test "hardly any team of careful reviewers has one blamed, however their items are shared out" {
  set_time_limit(120s)
  mix: List<Category> = each([fine, hate, insult, spam], [hate, insult], mostly_fine)
  (has_third_verdicts, checked_count) = (each(false, true), each(0, 1_000))
  blaming = List.filled_by(20, seed => seed).count(seed => {
    team = simulated(seed, 8, 4_000, (_, truth, _) => truth, mix)
    items = (if has_third_verdicts { team } else { two_verdicts_each(team) })
      + teams.checked_by_hub(seed, 5, checked_count, 0.33)
    habits_on(items).any(((name, _, _)) => name != "hub")
  })

  expect blaming <= 1
}

test "two verdicts on each item still show a real habit of missing a rare category" {
  items = simulated(each(0..5), 8, 10_000, (i, truth, roll) => {
    if i == 0 and truth == hate and roll < 0.6 { fine } else { truth }
  }, mostly_fine)

  expect habits_on(two_verdicts_each(items)) == [("r0", 1, 0)]
}

test "between two reviewers who only check each other, it takes an expert to say who errs" {
  items = teams.checked_by_hub(1, 1, 1_000, 0.5)
  var audit = List<Item>()
  for (truth, other) in [(hate, insult), (insult, hate)] {
    audit += audited("hub", truth, other, right: 10, wrong: 10)
    audit += audited("first0", truth, other, right: 20, wrong: 0)
  }

  expect habits_on(items) == [] and habits_on(items + audit) == [("hub", 1, 2), ("hub", 2, 1)]
}
