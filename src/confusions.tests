import ./analysis
import ./evidence { Item, Opinion }
import ./teams {
  Audit, audited, audited_team, evidence_of, fine, habits_on, harsh, hate, insult, judged, opinion,
  simulated, spam, two_verdicts_each,
}

fn confused(items: [Item]) -> List<(Size, Size)> {
  found = analysis.analyze(evidence_of(items)).findings.confusions
  found.map(confusion => (confusion.a, confusion.b)).sorted()
}

test "random slips confuse nobody" {
  expect confused(simulated(each(0..10), 6, each(30, 100, 1_000), (_, truth, _) => truth)) == []
}

test "a pair that everyone mixes up is found, in the direction that they do" {
  items = simulated(each(0..5), each(3, 8, 40), 2_000, (_, truth, roll) => harsh(truth, roll, 0.3))
  found = analysis.analyze(evidence_of(items)).findings.confusions
  expect found.map(confusion => (confusion.a, confusion.b)) == [(1, 2)]
  expect found[0].a_as_b is some(rare) and rare < 0.1
  expect found[0].b_as_a is some(common) and 0.2 < common < 0.4
}

test "a pair that's mixed up both ways is found both ways" {
  items = simulated(each(0..5), 8, 2_000, (_, truth, roll) => {
    if truth == hate and roll < 0.25 { insult } else { harsh(truth, roll, 0.25) }
  })

  [found] = analysis.analyze(evidence_of(items)).findings.confusions else panic("not one pair")
  expect (found.a, found.b) == (1, 2)
  expect [found.a_as_b, found.b_as_a].all(typical => typical is some(known) and known > 0.15)
}

test "a pair that everyone guesses between is found, and nobody is blamed" {
  items = simulated(each(0..20), 8, 2_000, (_, truth, roll) => {
    harsh(if truth == hate { insult } else { truth }, roll, 0.5)
  })

  expect confused(items) == [(1, 2)] and habits_on(items) == []
}

test "two verdicts on each item are enough to find a pair, though not its direction" {
  items = simulated(each(0..10), 10, 1_500, (_, truth, roll) => harsh(truth, roll, 0.25))
  expect confused(two_verdicts_each(items)) == [(1, 2)]
}

test "two verdicts on each item are enough to tell one reviewer's habit from the team's" {
  items = two_verdicts_each(simulated(each(0..5), each(3, 10), 3_000, (i, truth, roll) => {
    if i == 0 { harsh(truth, roll, 0.5) } else { truth }
  }))

  expect confused(items) == [] and habits_on(items) == [("r0", 2, 1)]
}

test "on a pair that confuses everyone, only someone who's far worse has a habit" {
  items = simulated(each(0..5), 8, 4_000, (i, truth, roll) => {
    harsh(truth, roll, if i == 4 { 0.8 } else { 0.2 })
  })

  expect confused(items) == [(1, 2)] and habits_on(items) == [("r4", 2, 1)]
}

test "a minority's habit isn't the team's, however strong it is" {
  (reviewer_count, harsh_count) = each((3, 1), (8, 1), (8, 3))
  share = each(0.5, 1.0)
  items = simulated(each(0..3), reviewer_count, 2_000, (i, truth, roll) => {
    if i < harsh_count { harsh(truth, roll, share) } else { truth }
  })

  expect confused(items) == []
}

test "one erratic reviewer who gives every second opinion doesn't make a pair look unclear" {
  items = List.filled_by(8_000, i => {
    truth = if i % 2 == 0 { hate } else { insult }
    second = if i % 3 == 0 { hate } else { truth }
    first = opinion("r{i % 5}", truth)
    Item { verdicts: [first, opinion("hub", second)] }
  })

  expect confused(items) == []
  expect habits_on(items).all(((name, _, _)) => name == "hub")
}

test "another team's ordinary slips don't help one erratic reviewer to get a pair listed" {
  checked_by_hub = List.filled_by(8_000, i => {
    (truth, other) = if i % 2 == 0 { (hate, insult) } else { (insult, hate) }
    second = opinion("hub", if i % 3 == 0 { other } else { truth })
    Item { verdicts: [opinion("first{i % 5}", truth), second] }
  })

  other_team = simulated(1, 3, each(300, 1_000), (_, truth, _) => truth)
  expect confused(other_team) == [] and confused(checked_by_hub + other_team) == []
}

test "experts can show a mixup that the reviewers all agree on" {
  overruled = Item { ..judged([fine, fine]), expert: opinion("eve", hate) }
  expect confused(List.filled(4, overruled)) == []
  expect confused(List.filled(5, overruled)) == [(0, 1)]
}

test "one reviewer can't make a pair look unclear by joining items that nobody else shares" {
  alone = List.filled_by(10, i => {
    judge: Name = if i < 5 { "ann" } else { "bob" }
    Item { verdicts: [opinion(judge, fine)], expert: opinion(judge, hate) }
  })

  with_cy = joined_by(alone, opinion("cy", each(fine, hate, insult)))
  expect confused(alone) == [] and confused(with_cy) == []
  expect confused(joined_by(with_cy, opinion("di", fine))) == [(0, 1)]
}

fn joined_by(items: [Item], verdict: Opinion) -> List<Item> {
  items.map(item => Item { ..item, verdicts: item.verdicts + [verdict] })
}

test "if half the team is too harsh and half too lenient, it's the worst pair and nobody's habit" {
  var items = List<Item>()
  for i in 0..8 {
    (hard, easy) = if i % 2 == 0 { (hate, insult) } else { (insult, hate) }
    items += audited("r{i}", hard, easy, right: 12, wrong: 8)
    items += audited("r{i}", easy, hard, right: 20, wrong: 0)
    items += audited("r{i}", spam, fine, right: 17, wrong: 3)
  }

  expect habits_on(items) == []
  found = analysis.analyze(evidence_of(items)).findings.confusions
  expect found.map(confusion => (confusion.a, confusion.b)) == [(1, 2), (0, 3)]
}

test "someone else's habit doesn't help one erratic reviewer to get a pair listed" {
  team =
    simulated(1, 3, 1_000, (i, truth, roll) => harsh(truth, roll, if i == 0 { 0.4 } else { 0.0 }))
  expect confused(team) == [] and confused(team + teams.checked_by_hub(1, 5, 1_000, 0.33)) == []
}

type TeamSize = Int where 3 <= it <= 9
type Percent = Int where 0 <= it <= 100

test "whatever second opinions one reviewer gives, a pair that most get right isn't listed" (
  seed: u8,
  team_size: TeamSize,
  habit: Percent,
  checked_count: TeamSize,
  erratic: Percent,
) {
  team = simulated(seed, team_size, 1_000, (i, truth, roll) => {
    if i == 0 { harsh(truth, roll, F64(habit) / 100.0) } else { truth }
  })

  expect confused(team + teams.checked_by_hub(seed, checked_count, 400, F64(erratic) / 100.0)) == []
}

test "a pair is still listed if the team mixes it up without the erratic reviewer too" {
  three_each = simulated(each(0..3), 5, 600, (_, truth, roll) => harsh(truth, roll, 0.3))
  team = each(
    three_each,
    two_verdicts_each(three_each),
    audited_team(List.filled(2, (Audit { right: 8, wrong: 0 }, Audit { right: 8, wrong: 5 }))),
  )

  expect confused(team + teams.checked_by_hub(1, 5, 1_000, 0.33)) == [(1, 2)]
}

test "a category that's 1% of the posts is listed if forty reviewers all pass half of it as fine" {
  seed = each(0..3)
  hateful = simulated(seed, 40, 50, (_, _, roll) => if roll < 0.5 { fine } else { hate }, [hate])
  answered = hateful.map(item => Item { ..item, expert: opinion("eve", hate) })
  expect confused(simulated(seed, 40, 4_950, (_, truth, _) => truth, [fine]) + answered) == [(0, 1)]
}
