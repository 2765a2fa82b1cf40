// These tests check the second way of listing a pair against a slow model of README.md's words.
import random
import ./analysis { Analysis }
import ./confusions { Confusion }
import ./dawid_skene { Case, Vote }
import ./evidence { Opinion }
import ./findings { Findings, study }
import ./policy { Category }
import ./reports
import ./teams { AnyCategory, audited, evidence_of, fine, hate, insult, opinion, spam }

// A shared item, as a lead reads it in ITEM and DOUBTS.
data Reported { item: Item, answer: Size, is_duel_or_doubt: Bool }

fn opinions_on(item: Item) -> List<Opinion> {
  if item.expert is some(expert) { item.verdicts + [expert] } else { item.verdicts }
}

fn has_two_judges(item: Item) -> Bool { Set.of(opinions_on(item).map(it => it.judge)).size >= 2 }

fn reported_items(found: Analysis) -> List<Reported> {
  found.evidence.items.filter((_, item) => has_two_judges(item)).map((number, item) => {
    answer: Size = match found.answer(number) {
      some(:expert(expert)) => expert.category
      some(:estimated(estimate)) => estimate.best
      else => panic("a shared item is answered or estimated")
    }

    is_duel = item.verdicts.size == 2 and item.expert is none
    Reported {
      item,
      answer,
      is_duel_or_doubt: is_duel or found.doubts.any(it => it.item == number),
    }
  })
}

fn Reported.is_missed_by(self, name: Name, chosen: Category) -> Bool {
  not @is_duel_or_doubt and @item.verdicts.has(opinion(name, chosen))
}

data Modeled { prone: Size, compared: Size, rate: F64 }

// Returns none unless the misses list the pair in this direction.
fn modeled(found: Analysis, right: Category, chosen: Category) -> Modeled? {
  items = reported_items(found).filter(it => it.answer == right)
  compared = Set.of(items.flat_map(it => it.item.verdicts.map(verdict => verdict.judge)))
  var prone = List<Name>(), all_misses = 0, all_items = 0
  for name in compared {
    own = items.filter(it => it.item.verdicts.any(verdict => verdict.judge == name))
    missed = own.count(it => it.is_missed_by(name, chosen))
    if 100 * missed >= 10 * own.size { prone.push(name) }
    all_misses += missed
    all_items += own.size
  }

  if prone.size < 2 or prone.size <= compared.size - prone.size { return none }
  for absent in compared {
    splits = items.count(whole => {
      var left = copy whole
      left.item.verdicts.retain(verdict => verdict.judge != absent)
      has_two_judges(left.item)
        and opinions_on(left.item).any(it => it.category == right)
        and prone.any(name => left.is_missed_by(name, chosen))
    })

    if splits < 5 { return none }
  }

  Modeled { prone: prone.size, compared: compared.size, rate: F64(all_misses) / F64(all_items) }
}

// Eight reviewers get fine posts right, and a few of them also share a small queue of hard ones.
// It has unshared items, duels, doubts, and expert answers from eve and from a reviewer.
fn drawn_team(seed: Int) -> List<Item> {
  var rng = random.new(seed), items = List<Item>()
  for i in 0..8 { items += audited("r{i}", fine, fine, right: 5, wrong: 0) }

  var queue = List.filled_by(2 + rng.below(5), i => Name("r{i}"))
  (error_share, expert_share) = (0.6 * rng.float(), rng.float())
  mix = [fine, hate, hate, insult]
  for _ in 0..10 + rng.below(70) {
    truth = mix[rng.below(4)]
    rng.shuffle(edit queue)
    verdicts = queue.first_items(1 + rng.below(4)).map(judge => {
      guess = [fine, fine, hate, spam][rng.below(4)]
      opinion(judge, if rng.float() < error_share { guess } else { truth })
    })

    expert = opinion(if rng.below(4) == 0 { "r0" } else { "eve" }, truth)
    items.push(Item { verdicts, expert: if rng.float() < expert_share { expert } else { none } })
  }

  items
}

// What the first way finds by itself, since it's shown no misses.
fn without_misses(found: Analysis) -> Findings {
  reviewers = analysis.number_reviewers(found.evidence)
  cases = reported_items(found).map(it => {
    votes = it.item.verdicts.map(verdict => Vote {
      reviewer: reviewers[verdict.judge],
      category: verdict.category,
    })

    Case { votes: votes.sorted_by(vote => vote.reviewer), known: it.item.expert?.category }
  })

  fit = dawid_skene.fit(cases, reviewers.size, 4)
  no_misses = Misses.of(found.evidence, Map(), Set())
  study(found.evidence, cases, fit, reviewers.keys(), no_misses)
}

fn line_for(findings: Findings, one: Size, other: Size) -> Confusion? {
  findings.confusions.first_where(it => (it.a, it.b) == (min(one, other), max(one, other)))
}

test "the first way's pairs keep their lines, and just the model's are added" (seed: u32) {
  found = analysis.analyze(evidence_of(drawn_team(seed)))
  first_way = without_misses(found)
  for (a, b) in [(0, 1), (0, 2), (0, 3), (1, 2), (1, 3), (2, 3)] {
    line = line_for(found.findings, a, b)
    (a_as_b, b_as_a) = (modeled(found, a, b), modeled(found, b, a))
    if line_for(first_way, a, b) is some(kept) {
      expect line == kept
    } else if line is some(added) {
      is_a_as_b = a_as_b is some(one) and not (b_as_a is some(other) and other.rate > one.rate)
      (wanted, shown) = if is_a_as_b { (a_as_b, added.a_as_b) } else { (b_as_a, added.b_as_a) }
      expect shown is some(rate)
        and wanted == Modeled { prone: added.team.prone, compared: added.team.compared, rate }
      expect added.ranking_rate == (added.a_as_b else 0.0) + (added.b_as_a else 0.0)
    } else {
      expect a_as_b is none and b_as_a is none
    }
  }

  expect found.findings.confusions.map(it => -it.ranking_rate).is_sorted()
}

test "misses change no rating, except that a listed pair's slips and open mixups become guidance" (
  seed: u32,
) {
  found = analysis.analyze(evidence_of(drawn_team(seed)))
  var ratings = without_misses(found).ratings
  for name in ratings.keys() {
    for edit tendency in ratings[name].tendencies {
      is_listed = line_for(found.findings, tendency.mixup.truth, tendency.mixup.chosen) is not none
      if is_listed and tendency.cause is not :habit { tendency.cause = :guidance }
    }
  }

  expect found.findings.ratings == ratings
}

type UpToNine = Int where 1 <= it <= 9
type UpToFifty = Int where 0 <= it <= 50

test "a mistake that six reviewers often make is listed, however many never get such a post" (
  rare: AnyCategory,
  records: [(UpToNine, UpToNine); 6],
  bystander_count: UpToFifty,
  common_count: UpToFifty,
) {
  common: Category = (rare + each(1..4)) % 4
  var items = List<Item>()
  for i, (right, wrong) in records { items += audited("r{i}", rare, common, right, wrong) }
  for i in 0..6 + bystander_count {
    items += audited("r{i}", common, rare, common_count, wrong: 0)
  }

  findings = analysis.analyze(evidence_of(items)).findings
  expect findings.confusions.map(it => (it.a, it.b)) == [(min(rare, common), max(rare, common))]
  expect findings.ratings.all((_, rating) => {
    rating.tendencies.all(tendency => tendency.cause is :guidance | :habit)
  })
}

test "no pair is listed on one reviewer's errors, even if colleagues make four of them too" (
  seed: u32,
) {
  var items = drawn_team(seed), errors_left = 4
  for i, edit item in items {
    expert = item.expert else opinion("eve", i % 2)
    item.expert = expert
    for edit verdict in item.verdicts {
      if verdict.judge == "r1" or verdict.category == expert.category { continue }
      if errors_left > 0 { errors_left -= 1 } else { verdict.category = expert.category }
    }
  }

  expect analysis.analyze(evidence_of(items)).findings.confusions == []
}

// Two reviewers each make this mixup on `wrong` of 20 items.
fn both_miss(truth: Category, chosen: Category, wrong: Size) -> List<Item> {
  audited("ann{truth}", truth, chosen, 20 - wrong, wrong)
    + audited("bob{truth}", truth, chosen, 20 - wrong, wrong)
}

// Adds eight reviewers who only get fine posts, and so outvote the others in the first way.
fn among_bystanders(items: [Item]) -> Analysis {
  bystanders = List.filled(5, teams.judged(List.filled(8, fine)))
  analysis.analyze(evidence_of(items + bystanders))
}

test "a pair that misses list is ranked among the others by the rates that it shows" {
  items = both_miss(hate, fine, 6)
    + both_miss(insult, spam, 8)
    + both_miss(spam, fine, 10)
    + audited("cy", insult, spam, right: 0, wrong: 20)
  expect reports.write(among_bystanders(items), :pairs) == """
    OK 3
    a=fine b=spam reviewers=2/2 a_as_b=0.0% b_as_a=50.0%
    a=insult b=spam reviewers=3/5 a_as_b=40.0% b_as_a=0.0%
    a=fine b=hate reviewers=2/2 a_as_b=0.0% b_as_a=30.0%
    """
}

test "a habit is measured against the medians, however high a rate the misses show" {
  found =
    among_bystanders(both_miss(hate, fine, 5) + audited("cy", hate, fine, right: 20, wrong: 40))
  expect reports.write(found, :pairs)
    == "OK 1\na=fine b=hate reviewers=3/3 a_as_b=0.0% b_as_a=50.0%"
  expect reports.write(found, :reviewer("cy")).ends_with("rate=66.7% typical=25.0% cause=habit")
}

test "of two directions that pass, just the one with the higher rate is used, or a_as_b on a tie" {
  (wrong, shown) = each(
    (1, "reviewers=7/7 a_as_b=unknown b_as_a=50.0%"),
    (2, "reviewers=6/6 a_as_b=50.0% b_as_a=unknown"),
    (3, "reviewers=6/6 a_as_b=75.0% b_as_a=unknown"),
  )

  var items = List<Item>()
  for i in 0..6 { items += audited("r{i}", hate, insult, 4 - wrong, wrong) }
  for i in 0..7 { items += audited("r{i}", insult, hate, right: 2, wrong: 2) }
  expect reports.write(analysis.analyze(evidence_of(items)), :pairs)
    == "OK 1\na=hate b=insult {shown}"
}
