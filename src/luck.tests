import random
import ./analysis
import ./evidence { Item }
import ./habits { Cause }
import ./names { Name }
import ./policy { Category }
import ./teams { audited, evidence_of, fine, habits_in, habits_on, opinion, spam }

test "the chance is the share of all possible draws that have that many mistakes" {
  (all_made, seen) = (each(0..=8), each(0..=8))

  // Each bit is one of eight verdicts, and the lowest are the mistakes.
  draws = List.filled_by(256, bits => u8(bits)).filter(draw => draw.count_ones() == seen)
  counts = draws.map(draw => (Int(draw) % (1 << all_made)).count_ones())
  for made in Set.of(counts) {
    share = F64(counts.count(it => it >= made)) / F64(counts.size)
    expect (chance_of_at_least(made, seen, all_made, 8) - share).abs() < 1e-9
  }
}

test "a million verdicts neither overflow nor underflow" {
  expect 0.5 < chance_of_at_least(250_000, 500_000, 500_000, 1_000_000) < 0.502
  expect chance_of_at_least(5, 500_000, 400_000, 1_000_000) > 0.999
}

// ## Whole teams

// A kind of team whose reviewers all pass the same share of posts unread, unless r0 is given a
// share of their own for spam. The categories other than fine are equally common.
data TeamKind {
  reviewer_count: Size = 8,
  item_count: Size = 4_000,
  verdicts_each: Size = 3,
  category_count: Size = 5,
  fine_share: F64 = 0.8,
  unread_share: F64 = 0.1,
  expert_share: F64 = 0.0,
  unread_spam_of_r0: F64? = none,
}

fn TeamKind.drawn_habits(self, seed: Int) -> List<(Name, Size, Size)> {
  var rng = random.new(seed), names = List.filled_by(@reviewer_count, i => Name("r{i}"))
  items = List.filled_by(@item_count, _ => {
    truth: Category = if rng.float() < @fine_share {
      fine
    } else {
      1 + rng.below(@category_count - 1)
    }

    rng.shuffle(edit names)
    verdicts = names[..@verdicts_each].map(name => {
      own_share = if name == "r0" and truth == spam { @unread_spam_of_r0 } else { none }
      opinion(name, if rng.float() < (own_share else @unread_share) { fine } else { truth })
    })

    Item {
      verdicts,
      expert: if rng.float() < @expert_share { opinion("eve", truth) } else { none },
    }
  })

  habits_in(evidence_of(items, List.filled_by(@category_count, i => Name("c{i.zero_pad(2)}"))))
}

test "someone's bad luck is called a habit in at most one team of eight in twenty" {
  set_time_limit(120s)
  kind = each(TeamKind {}, TeamKind { unread_share: 0.06 }, TeamKind { expert_share: 1.0 })
  expect List.filled_by(100, seed => kind.drawn_habits(seed)).count(it => it != []) <= 5
}

test "passing four times as much spam as colleagues do is a habit in at least nine teams in ten" {
  set_time_limit(120s)
  found = List.filled_by(100, seed => TeamKind { unread_spam_of_r0: 0.4 }.drawn_habits(seed))
  expect found.count(it => it.has(("r0", spam, fine))) >= 90
}

test "among equally good reviewers, at most one team in twenty has a habit, whatever its kind" {
  set_time_limit(120s)
  reviewer_count = each(3, 8, 30)
  var rng = random.new(reviewer_count)
  found = List.filled_by(100, seed => {
    kind = TeamKind {
      reviewer_count,
      item_count: 200 + rng.below(3_000),
      verdicts_each: min(2 + rng.below(4), reviewer_count),
      category_count: 2 + rng.below(9),
      fine_share: 0.9 * rng.float(),
      unread_share: 0.3 * rng.float(),
      expert_share: [0.0, 0.1, 1.0][rng.below(3)],
    }

    kind.drawn_habits(seed)
  })

  expect found.count(it => it != []) <= 5
}

test "a record that luck could explain is open, until colleagues have shown that they do better" {
  (seen, cause) = each((5, Cause.open), (20, Cause.habit))
  items = audited("ann", spam, fine, right: 14, wrong: 6)
    + audited("bob", spam, fine, right: seen, wrong: 0)
    + audited("cy", spam, fine, right: seen, wrong: 0)
  found = analysis.analyze(evidence_of(items)).findings
  expect found.cause("ann", Mixup { truth: spam, chosen: fine }) == cause
}

test "a busy colleague's habit doesn't hide the same habit in someone else" {
  var items = audited("ann", spam, fine, right: 60, wrong: 40)
    + audited("dan", spam, fine, right: 100, wrong: 900)
  for i in 0..3 { items += audited("r{i}", spam, fine, right: 100, wrong: 0) }
  expect habits_on(items) == [("ann", spam, fine), ("dan", spam, fine)]
}
