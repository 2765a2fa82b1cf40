import random
import ./analysis
import ./evidence { Item, Opinion }
import ./habits { Cause }
import ./policy { Category }
import ./tallies { Tally }
import ./teams {
  audited, evidence_of, fine, hate, insult, judged, opinion, simulated, spam, two_verdicts_each,
}

fn confused(items: [Item]) -> List<(Size, Size)> {
  found = analysis.analyze(evidence_of(items)).findings.confusions
  found.map(confusion => (confusion.a, confusion.b)).sorted()
}

// Calls this share of the insults hate.
fn harsh(truth: Category, roll: F64, share: F64) -> Category {
  if truth == insult and roll < share { hate } else { truth }
}

test "random slips confuse nobody" {
  expect confused(simulated(each(0..10), 6, each(30, 100, 1_000), (_, truth, _) => truth)) == []
}

test "a pair that everyone mixes up is found, in the direction that they do" {
  items = simulated(each(0..5), each(3, 8, 40), 2_000, (_, truth, roll) => harsh(truth, roll, 0.3))
  found = analysis.analyze(evidence_of(items)).findings.confusions
  expect found.map(confusion => (confusion.a, confusion.b)) == [(1, 2)]
  expect found[0].a_as_b is some(rare) and rare < 0.1
  expect found[0].b_as_a is some(common) and 0.2 < common < 0.4
}

test "a pair that's mixed up both ways is found both ways" {
  items = simulated(each(0..5), 8, 2_000, (_, truth, roll) => {
    if truth == hate and roll < 0.25 { insult } else { harsh(truth, roll, 0.25) }
  })

  [found] = analysis.analyze(evidence_of(items)).findings.confusions else panic("not one pair")
  expect (found.a, found.b) == (1, 2)
  expect [found.a_as_b, found.b_as_a].all(typical => typical is some(known) and known > 0.15)
}

test "a pair that everyone guesses between is found, and nobody is blamed" {
  items = simulated(each(0..20), 8, 2_000, (_, truth, roll) => {
    harsh(if truth == hate { insult } else { truth }, roll, 0.5)
  })

  expect confused(items) == [(1, 2)] and habits(items) == []
}

test "two verdicts on each item are enough to find a pair, though not its direction" {
  items = simulated(each(0..10), 10, 1_500, (_, truth, roll) => harsh(truth, roll, 0.25))
  expect confused(two_verdicts_each(items)) == [(1, 2)]
}

test "two verdicts on each item are enough to tell one reviewer's habit from the team's" {
  items = two_verdicts_each(simulated(each(0..5), each(3, 10), 3_000, (i, truth, roll) => {
    if i == 0 { harsh(truth, roll, 0.5) } else { truth }
  }))

  expect confused(items) == [] and habits(items) == [("r0", 2, 1)]
}

// Returns each reviewer who has a habit, with the habit.
fn habits(items: [Item]) -> List<(Name, Size, Size)> { habits_in(evidence_of(items)) }

fn habits_in(gathered: Frozen<Evidence>) -> List<(Name, Size, Size)> {
  var found = List<(Name, Size, Size)>()
  for name, rating in analysis.analyze(gathered).findings.ratings {
    for tendency in rating.tendencies {
      if tendency.cause is :habit {
        found.push((name, tendency.mixup.truth, tendency.mixup.chosen))
      }
    }
  }

  found.sorted()
}

test "one reviewer's habit is put down to them alone" {
  items = simulated(each(0..5), 8, 2_000, (i, truth, roll) => {
    if i == 4 { harsh(truth, roll, 0.4) } else { truth }
  })

  expect habits(items) == [("r4", 2, 1)]
}

test "on a pair that confuses everyone, only someone who's far worse has a habit" {
  items = simulated(each(0..5), 8, 4_000, (i, truth, roll) => {
    harsh(truth, roll, if i == 4 { 0.8 } else { 0.2 })
  })

  expect confused(items) == [(1, 2)] and habits(items) == [("r4", 2, 1)]
}

test "a minority's habit isn't the team's, however strong it is" {
  (reviewer_count, harsh_count) = each((3, 1), (8, 1), (8, 3))
  share = each(0.5, 1.0)
  items = simulated(each(0..3), reviewer_count, 2_000, (i, truth, roll) => {
    if i < harsh_count { harsh(truth, roll, share) } else { truth }
  })

  expect confused(items) == []
}

test "one erratic reviewer who gives every second opinion doesn't make a pair look unclear" {
  items = List.filled_by(8_000, i => {
    truth = if i % 2 == 0 { hate } else { insult }
    second = if i % 3 == 0 { hate } else { truth }
    first = opinion("r{i % 5}", truth)
    Item { verdicts: [first, opinion("hub", second)] }
  })

  expect confused(items) == []
  expect habits(items).all(((name, _, _)) => name == "hub")
}

test "another team's ordinary slips don't help one erratic reviewer to get a pair listed" {
  checked_by_hub = List.filled_by(8_000, i => {
    (truth, other) = if i % 2 == 0 { (hate, insult) } else { (insult, hate) }
    second = opinion("hub", if i % 3 == 0 { other } else { truth })
    Item { verdicts: [opinion("first{i % 5}", truth), second] }
  })

  other_team = simulated(1, 3, each(300, 1_000), (_, truth, _) => truth)
  expect confused(other_team) == [] and confused(checked_by_hub + other_team) == []
}

test "experts can show a mixup that the reviewers all agree on" {
  overruled = Item { ..judged([fine, fine]), expert: opinion("eve", hate) }
  expect confused(List.filled(4, overruled)) == []
  expect confused(List.filled(5, overruled)) == [(0, 1)]
}

test "one reviewer can't make a pair look unclear by joining items that nobody else shares" {
  alone = List.filled_by(10, i => {
    judge: Name = if i < 5 { "ann" } else { "bob" }
    Item { verdicts: [opinion(judge, fine)], expert: opinion(judge, hate) }
  })

  with_cy = joined_by(alone, opinion("cy", each(fine, hate, insult)))
  expect confused(alone) == [] and confused(with_cy) == []
  expect confused(joined_by(with_cy, opinion("di", fine))) == [(0, 1)]
}

fn joined_by(items: [Item], verdict: Opinion) -> List<Item> {
  items.map(item => Item { ..item, verdicts: item.verdicts + [verdict] })
}

test "if half the team is too harsh and half too lenient, it's the worst pair and nobody's habit" {
  var items = List<Item>()
  for i in 0..8 {
    (hard, easy) = if i % 2 == 0 { (hate, insult) } else { (insult, hate) }
    items += audited("r{i}", hard, easy, right: 12, wrong: 8)
    items += audited("r{i}", easy, hard, right: 20, wrong: 0)
    items += audited("r{i}", spam, fine, right: 17, wrong: 3)
  }

  expect habits(items) == []
  found = analysis.analyze(evidence_of(items)).findings.confusions
  expect found.map(confusion => (confusion.a, confusion.b)) == [(1, 2), (0, 3)]
}

// How many items of one category a reviewer got right, and how many wrong.
type ItemCount = Int where 0 <= it <= 12
data Audit { right: ItemCount, wrong: ItemCount }

fn Audit.seen(self) -> Int { @right + @wrong }

// Takes each reviewer's record on hate and on insults, which they only mistake for each other.
fn audited_team(team: [(Audit, Audit)]) -> List<Item> {
  var items = List<Item>()
  for i, (on_hate, on_insults) in team {
    items += audited("r{i}", hate, insult, on_hate.right, on_hate.wrong)
    items += audited("r{i}", insult, hate, on_insults.right, on_insults.wrong)
  }

  items
}

test "a pair is never the personal habit of most of the team" (team: [(Audit, Audit)]) {
  blamed = Set.of(habits(audited_team(team)).map(habit => habit.0))
  expect 2 * blamed.size <= team.size
}

test "whoever has a habit has a colleague who saw five such items and made it half as often" (
  team: [(Audit, Audit)],
) {
  for (name, truth, _) in habits(audited_team(team)) {
    audits = team.map(both => if truth == hate { both.0 } else { both.1 })
    own = audits[name[1..].to_int() else panic("reviewer i is called ri")]
    expect audits.any(other => {
      other.seen() >= 5 and 2 * other.wrong * own.seen() <= own.wrong * other.seen()
    })
  }
}

// A record on 400 items, which leaves no room for luck, or on four, which is too few to count. The
// rates are whole tenths, so they often land exactly on twice the norm.
fn drawn_record(edit rng: random.Rng) -> Tally {
  if rng.below(8) == 0 { return Tally { made: rng.below(5), seen: 4 } }
  Tally { made: 40 * rng.below(1 + rng.below(11)), seen: 400 }
}

fn percent_in(record: Tally) -> Int? {
  if record.seen >= 5 { 100 * record.made / record.seen } else { none }
}

fn lower_middle(percents: [Int]) -> Int { percents.sorted()[(percents.size - 1) / 2] }

// README.md's norm in whole percents, for someone in the team and one of the two directions.
fn modeled_norm(team: [[Tally; 2]], own: [Tally; 2], way: Int) -> Int? {
  typical = [0, 1].map(direction => {
    percents = team.filter_map(both => percent_in(both[direction]))
    if percents.size >= 2 { some(lower_middle(percents)) } else { none }
  })

  this_way = try typical[way]
  totals = team.map(both => both.filter_map(it => percent_in(it))).filter(it => not it.is_empty())
  pair_rate = max(this_way + (typical[1 - way] else 0), lower_middle(totals.map(it => it.sum())))
  [pair_rate - (percent_in(own[1 - way]) else 0), this_way, 5].max()
}

test "on ample evidence, just those at twice the norm have a habit, and never most of a team" (
  seed: u32,
) {
  var rng = random.new(seed), items = List<Item>(), expected = List<(Name, Size, Size)>()
  team = List.filled_by(2 + rng.below(5), _ => [drawn_record(edit rng), drawn_record(edit rng)])
  for i, own in team {
    for way, (truth, chosen) in [(hate, insult), (insult, hate)] {
      items += audited("r{i}", truth, chosen, own[way].seen - own[way].made, own[way].made)
      if modeled_norm(team, own, way) is some(norm) and (percent_in(own[way]) else 0) >= 2 * norm {
        expected.push(("r{i}", truth, chosen))
      }
    }
  }

  found = habits(items)
  expect found == expected
  expect 2 * Set.of(found.map(habit => habit.0)).size <= team.size
}

test "someone else's habit doesn't help one erratic reviewer to get a pair listed" {
  team =
    simulated(1, 3, 1_000, (i, truth, roll) => harsh(truth, roll, if i == 0 { 0.4 } else { 0.0 }))
  expect confused(team) == [] and confused(team + teams.checked_by_hub(1, 5, 1_000, 0.33)) == []
}

type TeamSize = Int where 3 <= it <= 9
type Percent = Int where 0 <= it <= 100

test "whatever second opinions one reviewer gives, a pair that most get right isn't listed" (
  seed: u8,
  team_size: TeamSize,
  habit: Percent,
  checked_count: TeamSize,
  erratic: Percent,
) {
  team = simulated(seed, team_size, 1_000, (i, truth, roll) => {
    if i == 0 { harsh(truth, roll, F64(habit) / 100.0) } else { truth }
  })

  expect confused(team + teams.checked_by_hub(seed, checked_count, 400, F64(erratic) / 100.0)) == []
}

test "a pair is still listed if the team mixes it up without the erratic reviewer too" {
  three_each = simulated(each(0..3), 5, 600, (_, truth, roll) => harsh(truth, roll, 0.3))
  team = each(
    three_each,
    two_verdicts_each(three_each),
    audited_team(List.filled(2, (Audit { right: 8, wrong: 0 }, Audit { right: 8, wrong: 5 }))),
  )

  expect confused(team + teams.checked_by_hub(1, 5, 1_000, 0.33)) == [(1, 2)]
}

test "faultless reviewers get no habit from an erratic second opinion" {
  other_team = simulated(1, 8, 2_000, (_, truth, _) => truth)
  blamed = habits(other_team + teams.checked_by_hub(1, 5, 4_000, 0.33))
  expect blamed.filter(((name, _, _)) => name != "hub") == []
}

const mostly_fine: List<Category> = List.filled(30, fine) + [hate, insult, spam]

test "equally good reviewers get no habit when most items are fine, and have two verdicts" {
  expect habits(two_verdicts_each(simulated(1, 8, 5_000, (_, truth, _) => truth, mostly_fine)))
    == []
}

test "hardly any team of careful reviewers has one blamed, however their items are shared out" {
  set_time_limit(120s)
  mix: List<Category> = each([fine, hate, insult, spam], [hate, insult], mostly_fine)
  (has_third_verdicts, checked_count) = (each(false, true), each(0, 1_000))
  blaming = List.filled_by(20, seed => seed).count(seed => {
    team = simulated(seed, 8, 4_000, (_, truth, _) => truth, mix)
    items = (if has_third_verdicts { team } else { two_verdicts_each(team) })
      + teams.checked_by_hub(seed, 5, checked_count, 0.33)
    habits(items).any(((name, _, _)) => name != "hub")
  })

  expect blaming <= 1
}

test "two verdicts on each item still show a real habit of missing a rare category" {
  items = simulated(each(0..5), 8, 10_000, (i, truth, roll) => {
    if i == 0 and truth == hate and roll < 0.6 { fine } else { truth }
  }, mostly_fine)

  expect habits(two_verdicts_each(items)) == [("r0", 1, 0)]
}

test "between two reviewers who only check each other, it takes an expert to say who errs" {
  items = teams.checked_by_hub(1, 1, 1_000, 0.5)
  var audit = List<Item>()
  for (truth, other) in [(hate, insult), (insult, hate)] {
    audit += audited("hub", truth, other, right: 10, wrong: 10)
    audit += audited("first0", truth, other, right: 20, wrong: 0)
  }

  expect habits(items) == [] and habits(items + audit) == [("hub", 1, 2), ("hub", 2, 1)]
}

test "a category that's 1% of the posts is listed if forty reviewers all pass half of it as fine" {
  seed = each(0..3)
  hateful = simulated(seed, 40, 50, (_, _, roll) => if roll < 0.5 { fine } else { hate }, [hate])
  answered = hateful.map(item => Item { ..item, expert: opinion("eve", hate) })
  expect confused(simulated(seed, 40, 4_950, (_, truth, _) => truth, [fine]) + answered) == [(0, 1)]
}

// ## Luck

// A kind of team whose reviewers all pass the same share of posts unread, unless r0 is given a
// share of their own for spam. The categories other than fine are equally common.
data TeamKind {
  reviewer_count: Size = 8,
  item_count: Size = 4_000,
  verdicts_each: Size = 3,
  category_count: Size = 5,
  fine_share: F64 = 0.8,
  unread_share: F64 = 0.1,
  expert_share: F64 = 0.0,
  unread_spam_of_r0: F64? = none,
}

fn TeamKind.drawn_habits(self, seed: Int) -> List<(Name, Size, Size)> {
  var rng = random.new(seed), names = List.filled_by(@reviewer_count, i => Name("r{i}"))
  items = List.filled_by(@item_count, _ => {
    truth: Category = if rng.float() < @fine_share {
      fine
    } else {
      1 + rng.below(@category_count - 1)
    }

    rng.shuffle(edit names)
    verdicts = names[..@verdicts_each].map(name => {
      own_share = if name == "r0" and truth == spam { @unread_spam_of_r0 } else { none }
      opinion(name, if rng.float() < (own_share else @unread_share) { fine } else { truth })
    })

    Item {
      verdicts,
      expert: if rng.float() < @expert_share { opinion("eve", truth) } else { none },
    }
  })

  habits_in(evidence_of(items, List.filled_by(@category_count, i => Name("c{i.zero_pad(2)}"))))
}

test "someone's bad luck is called a habit in at most one team of eight in twenty" {
  set_time_limit(120s)
  kind = each(TeamKind {}, TeamKind { unread_share: 0.06 }, TeamKind { expert_share: 1.0 })
  expect List.filled_by(100, seed => kind.drawn_habits(seed)).count(it => it != []) <= 5
}

test "passing four times as much spam as colleagues do is a habit in at least nine teams in ten" {
  set_time_limit(120s)
  found = List.filled_by(100, seed => TeamKind { unread_spam_of_r0: 0.4 }.drawn_habits(seed))
  expect found.count(it => it.has(("r0", spam, fine))) >= 90
}

test "among equally good reviewers, at most one team in twenty has a habit, whatever its kind" {
  set_time_limit(120s)
  reviewer_count = each(3, 8, 30)
  var rng = random.new(reviewer_count)
  found = List.filled_by(100, seed => {
    kind = TeamKind {
      reviewer_count,
      item_count: 200 + rng.below(3_000),
      verdicts_each: min(2 + rng.below(4), reviewer_count),
      category_count: 2 + rng.below(9),
      fine_share: 0.9 * rng.float(),
      unread_share: 0.3 * rng.float(),
      expert_share: [0.0, 0.1, 1.0][rng.below(3)],
    }

    kind.drawn_habits(seed)
  })

  expect found.count(it => it != []) <= 5
}

test "a record that luck could explain is open, until colleagues have shown that they do better" {
  (seen, cause) = each((5, Cause.open), (20, Cause.habit))
  items = audited("ann", spam, fine, right: 14, wrong: 6)
    + audited("bob", spam, fine, right: seen, wrong: 0)
    + audited("cy", spam, fine, right: seen, wrong: 0)
  found = analysis.analyze(evidence_of(items)).findings
  expect found.cause("ann", Mixup { truth: spam, chosen: fine }) == cause
}

test "a busy colleague's habit doesn't hide the same habit in someone else" {
  var items = audited("ann", spam, fine, right: 60, wrong: 40)
    + audited("dan", spam, fine, right: 100, wrong: 900)
  for i in 0..3 { items += audited("r{i}", spam, fine, right: 100, wrong: 0) }
  expect habits(items) == [("ann", spam, fine), ("dan", spam, fine)]
}
