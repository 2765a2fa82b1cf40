import random
import ./policy { Category }
import ./teams { AnyCategory, evidence_of, fine, hate, insult, judged, opinion, spam }

test "an expert outranks any number of reviewers" {
  expert = opinion("eve", hate)
  analysis = analyze(evidence_of([Item { ..judged(List.filled(50, fine)), expert }]))
  expect analysis.answer(0) == :expert(expert)
  expect analysis.estimates.get(0) is some(Estimate { best: 1, .. })
  expect analysis.doubts.is_empty()
}

test "an item that one person judged isn't estimated, even if they answered as an expert too" {
  own_answer = opinion("r0", hate)
  analysis = analyze(evidence_of([
    judged([spam]),
    Item { ..judged([spam]), expert: own_answer },
    Item { expert: own_answer },
  ]))

  expect analysis.shared_item_count() == 0
  expect analysis.answer(0) == :unchecked(opinion("r0", spam))
  expect analysis.answer(each(1, 2)) == :expert(own_answer)
  expect analysis.answer(3) is none
}

test "one verdict and someone else's expert answer make an item shared" {
  item = Item { ..judged([spam]), expert: opinion("eve", hate) }
  expect analyze(evidence_of([item])).shared_item_count() == 1
}

test "an even split is doubted, and agreement or a lone slip isn't" {
  var items: List<Item> = [
    judged([spam, spam, spam]),
    judged([spam, fine, spam]),
    judged([spam, fine]),
  ]
  items.append(teams.simulated(1, 3, 400, (_, truth, _) => truth))
  doubts = analyze(evidence_of(items)).doubts
  expect doubts.filter(doubt => doubt.item < 3).map(doubt => (doubt.item, doubt.reason))
    == [(2, :uncertain)]
  expect doubts.map(doubt => doubt.estimate.confidence).is_sorted()
}

test "a sure estimate is doubted if it goes against the majority" {
  var items: List<Item> = [judged([fine, fine, hate])]
  for _ in 0..40 {
    items.push(Item { ..judged([fine, fine, hate]), expert: opinion("eve", hate) })

    items.push(judged([fine, fine, fine]))
  }

  doubts = analyze(evidence_of(items)).doubts
  expect doubts.map(doubt => (doubt.item, doubt.estimate.best, doubt.reason))
    == [(0, 1, :contested)]
}

// Returns the items of one queue, whose six reviewers only make slips. The first `floaters` of them
// work in every queue.
fn queue(number: Int, mix: List<Category>, item_count: Size, floaters: Size = 0) -> List<Item> {
  var items = teams.simulated(number, 6, item_count, (_, truth, _) => truth, mix)
  for edit item in items {
    for edit verdict in item.verdicts {
      if verdict.judge >= "r{floaters}" { verdict.judge = "{verdict.judge}@queue{number}" }
    }
  }

  items
}

// Counts the items whose answer isn't the category that all of their reviewers chose.
fn overruled_count(items: [Item], found: Analysis) -> Size {
  found.estimates.count((number, estimate) => {
    item = items[Int(number)]
    first = item.verdicts[0].category
    item.votes_for(first) == item.verdicts.size and estimate.best != first
  })
}

test "a team that only gets abusive posts isn't overruled because another's are mostly fine" {
  items = queue(0, [hate, insult], 1_000) + queue(1, [fine, fine, fine, fine, spam], 4_000)
  found = analyze(evidence_of(items))
  expect overruled_count(items, found) == 0
  expect found.findings.ratings.all((_, rating) => rating.accuracy > 0.95)
  expect found.findings.confusions.is_empty() and found.doubts.size < 50
}

type QueueSize = Int where 300 <= it <= 1_500
type FloaterCount = Int where 0 <= it <= 6

test "careful reviewers are rated as such, and their agreement stands, whichever posts they get" (
  queues: [([AnyCategory; 3], QueueSize); 2],
  floaters: FloaterCount,
  has_third_verdicts: Bool,
) {
  var items = List<Item>()
  for number, (mix, size) in queues {
    items += queue(number, mix.map(category => Category(category)), size, floaters)
  }

  if not has_third_verdicts { items = teams.two_verdicts_each(items) }

  found = analyze(evidence_of(items))
  expect found.findings.ratings.all((_, rating) => rating.accuracy > 0.85)

  // Now and then, all of an item's reviewers do make the same slip.
  expect overruled_count(items, found) < 5
}

// Each of up to three queues has faultless reviewers of its own, and most or all of its posts are
// in one category. Two of them judge each item, and then zed does, who often gives one stock
// verdict.
fn queues_with_zed(seed: Int) -> List<Item> {
  var rng = random.new(seed), items = List<Item>()
  (stock_verdict, unread_share) = ([fine, fine, spam][rng.below(3)], rng.float())
  expert_share = [0.0, 0.0, 0.03][rng.below(3)]
  for number in 0..1 + rng.below(3) {
    var team = List.filled_by(2 + rng.below(3), i => Name("r{i}@queue{number}"))
    var categories = [fine, hate, spam]
    rng.shuffle(edit categories)
    item_count = [200, 1_000, 3_000][rng.below(3)]
    rare_count = [0, 10, 20, 50, 100][rng.below(5)]
    for i in 0..item_count {
      truth = categories[Int(i < rare_count)]
      rng.shuffle(edit team)
      zeds = opinion("zed", if rng.float() < unread_share { stock_verdict } else { truth })
      items.push(Item {
        verdicts: [opinion(team[0], truth), opinion(team[1], truth), zeds],
        expert: if rng.float() < expert_share { opinion("eve", truth) } else { none },
      })
    }
  }

  items
}

test "whatever the queues, only a careless reviewer who is always outvoted is blamed" (seed: u32) {
  items = queues_with_zed(seed)
  found = analyze(evidence_of(items))
  for number, item in items {
    expect found.estimates[ItemNumber(number)].best == item.verdicts[0].category
  }

  zeds_right_count = items.count(item => item.verdicts[2].category == item.verdicts[0].category)
  for name, rating in found.findings.ratings {
    if name == "zed" {
      expect (rating.accuracy - F64(zeds_right_count) / F64(items.size)).abs() < 0.01
    } else {
      expect rating.accuracy > 0.99 and rating.tendencies.all(it => it.cause is :slip)
    }
  }

  expect found.findings.confusions.is_empty()
}
