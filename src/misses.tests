// These tests check the second way of listing a pair against a slow model of README.md's words.
import random
import ./analysis { Analysis }
import ./evidence { Item, Opinion }
import ./names { Name }
import ./policy { Category }
import ./teams { audited, evidence_of, fine, hate, insult, spam }

// A shared item, as a lead reads it in ITEM and DOUBTS.
data Reported { item: Item, answer: Size, is_duel_or_doubt: Bool }

fn opinions_on(item: Item) -> List<Opinion> {
  if item.expert is some(expert) { item.verdicts + [expert] } else { item.verdicts }
}

fn has_two_judges(item: Item) -> Bool { Set.of(opinions_on(item).map(it => it.judge)).size >= 2 }

fn reported_items(found: Analysis) -> List<Reported> {
  found.evidence.items.filter((_, item) => has_two_judges(item)).map((number, item) => {
    answer: Size = match found.answer(number) {
      some(:expert(expert)) => expert.category
      some(:estimated(estimate)) => estimate.best
      else => panic("a shared item is answered or estimated")
    }

    is_duel = item.verdicts.size == 2 and item.expert is none
    Reported {
      item,
      answer,
      is_duel_or_doubt: is_duel or found.doubts.any(it => it.item == number),
    }
  })
}

fn Reported.is_missed_by(self, name: Name, chosen: Category) -> Bool {
  not @is_duel_or_doubt and @item.verdicts.has(Opinion { judge: name, category: chosen })
}

data Modeled { prone: Size, compared: Size, rate: F64 }

// Returns none unless the misses list the pair in this direction.
fn modeled(found: Analysis, right: Category, chosen: Category) -> Modeled? {
  items = reported_items(found).filter(it => it.answer == right)
  compared = Set.of(items.flat_map(it => it.item.verdicts.map(verdict => verdict.judge)))
  var prone = List<Name>(), all_misses = 0, all_items = 0
  for name in compared {
    own = items.filter(it => it.item.verdicts.any(verdict => verdict.judge == name))
    missed = own.count(it => it.is_missed_by(name, chosen))
    if 100 * missed >= 10 * own.size { prone.push(name) }
    all_misses += missed
    all_items += own.size
  }

  if prone.size < 2 or prone.size <= compared.size - prone.size { return none }
  for absent in compared {
    splits = items.count(whole => {
      var left = copy whole
      left.item.verdicts.retain(verdict => verdict.judge != absent)
      has_two_judges(left.item)
        and opinions_on(left.item).any(it => it.category == right)
        and prone.any(name => left.is_missed_by(name, chosen))
    })

    if splits < 5 { return none }
  }

  Modeled { prone: prone.size, compared: compared.size, rate: F64(all_misses) / F64(all_items) }
}

// Eight reviewers get fine posts right, and a few of them also share a small queue of hard ones.
// It has unshared items, duels, doubts, and expert answers from eve and from a reviewer.
fn drawn_team(seed: Int) -> List<Item> {
  var rng = random.new(seed), items = List<Item>()
  for i in 0..8 { items += audited("r{i}", fine, fine, right: 5, wrong: 0) }

  var queue = List.filled_by(2 + rng.below(5), i => Name("r{i}"))
  (error_share, expert_share) = (0.6 * rng.float(), rng.float())
  mix = [fine, hate, hate, insult]
  for _ in 0..10 + rng.below(70) {
    truth = mix[rng.below(4)]
    rng.shuffle(edit queue)
    verdicts = queue.first_items(1 + rng.below(4)).map(judge => {
      guess = [fine, fine, hate, spam][rng.below(4)]
      Opinion { judge, category: if rng.float() < error_share { guess } else { truth } }
    })

    expert = Opinion { judge: if rng.below(4) == 0 { "r0" } else { "eve" }, category: truth }
    items.push(Item { verdicts, expert: if rng.float() < expert_share { expert } else { none } })
  }

  items
}

test "each pair that the model lists is listed" (seed: u32) {
  found = analysis.analyze(evidence_of(drawn_team(seed)))
  for right in 0..4 {
    for chosen in 0..4 {
      if right == chosen or modeled(found, right, chosen) is none { continue }
      pair = (min(right, chosen), max(right, chosen))
      expect found.findings.confusions.any(it => (it.a, it.b) == pair)
    }
  }
}

type AnyCategory = Int where 0 <= it < 4
type UpToNine = Int where 1 <= it <= 9
type UpToFifty = Int where 0 <= it <= 50

test "a mistake that six reviewers often make is listed, however many never get such a post" (
  rare: AnyCategory,
  records: [(UpToNine, UpToNine); 6],
  bystander_count: UpToFifty,
  common_count: UpToFifty,
) {
  common: Category = (rare + each(1..4)) % 4
  var items = List<Item>()
  for i, (right, wrong) in records { items += audited("r{i}", rare, common, right, wrong) }
  for i in 0..6 + bystander_count {
    items += audited("r{i}", common, rare, common_count, wrong: 0)
  }

  findings = analysis.analyze(evidence_of(items)).findings
  expect findings.confusions.map(it => (it.a, it.b)) == [(min(rare, common), max(rare, common))]
  expect findings.ratings.all((_, rating) => {
    rating.tendencies.all(tendency => tendency.cause is :guidance | :habit)
  })
}
