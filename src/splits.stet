// An item is split between two categories if it's shared, and both were chosen on it. This module
// counts the splits that are left whichever one reviewer's verdicts are taken out, so that no pair
// is listed on the strength of one person.
import ./evidence { Evidence, Item, Opinion }
import ./misses { is_rising }
import ./names { Name }
import ./tallies { Mixup }

// Counts the shared items on which the mixup's two categories were both chosen, one of them by a
// prone reviewer, without the verdicts of whichever reviewer matters most to that count.
//
// The slips of people whom the model doesn't blame are no evidence.
pub fn count_without_any_one(evidence: Evidence, mixup: Mixup, prone: Set<Name>) -> Int {
  proved require evidence.has_one_verdict_each()
  claim every absent: Name {
    result <= splits_without(evidence, absent, mixup.truth, mixup.chosen)
  }

  everywhere = List.filled_by(evidence.items.size, position => Size(position))
  count_among(evidence, everywhere, mixup, verdict => is_prone_choice(verdict, mixup, prone))
}

// Counts in the same way among the items at these positions. A split needs a verdict that passes
// `is_witness`.
pub fn count_among(
  evidence: Evidence,
  positions: [Size],
  mixup: Mixup,
  is_witness: fn(Opinion) -> Bool,
) -> Int {
  proved require evidence.has_one_verdict_each() and is_rising(positions)
  claim every absent: Name {
    result <= splits_without(evidence, absent, mixup.truth, mixup.chosen)
  }

  var splits = 0, made_by = Map<Name, Size>()
  spec var done = 0
  spec entries = evidence.items.entry_list()
  for i, position in positions {
    invariant done == (if i == 0 { 0 } else { positions[i - 1] + 1 }) and done <= entries.size
    invariant every absent: Name {
      splits - (made_by.get(absent) else 0) <= entries[..done].count(
        entry => is_split_without(entry.value, absent, mixup.truth, mixup.chosen)
      )
    }

    item = evidence.items.value_at(position)
    spec done = position + 1
    if count_split(item, mixup, is_witness, edit made_by) { splits += 1 }
  }

  most = made_by.values().max() else 0
  splits - most
}

// Returns whether the item is such a split. If so, it adds one to the count of each reviewer
// without whose verdict it wouldn't be.
fn count_split(
  item: Item,
  mixup: Mixup,
  is_witness: fn(Opinion) -> Bool,
  edit made_by: Map<Name, Size>,
) -> Bool {
  proved require item.has_one_verdict_each()
  claim every absent: Name {
    Int(result) - (made_by.get(absent) else 0)
      <= Int(is_split_without(item, absent, mixup.truth, mixup.chosen))
        - ((old made_by).get(absent) else 0)
  }

  for_truth = item.backing(mixup.truth)
  for_chosen = item.backing(mixup.chosen)
  if for_truth == 0 or for_chosen == 0 or not item.is_shared() { return false }
  witness_count = item.verdicts.count(is_witness)
  if witness_count == 0 { return false }

  for at, verdict in item.verdicts {
    invariant every absent: Name {
      (made_by.get(absent) else 0) >= ((old made_by).get(absent) else 0)
    }

    invariant every earlier in item.verdicts[..at] {
      is_split_without(item, earlier.judge, mixup.truth, mixup.chosen)
        or (made_by.get(earlier.judge) else 0) > ((old made_by).get(earlier.judge) else 0)
    }

    stands_alone = (verdict.category == mixup.truth and for_truth == 1)
      or (verdict.category == mixup.chosen and for_chosen == 1)
      or (witness_count == 1 and is_witness(verdict))
    proof another_backer(item, at, mixup.truth)
    proof another_backer(item, at, mixup.chosen)
    if stands_alone or not item.is_shared_without(verdict.judge) {
      made_by.get_or_insert(verdict.judge, 0) += 1
    }
  }

  true
}

fn is_prone_choice(verdict: Opinion, mixup: Mixup, prone: Set<Name>) -> Bool {
  (verdict.category == mixup.truth or verdict.category == mixup.chosen) and prone.has(verdict.judge)
}

// A category that has more backing than one verdict gives it is backed by someone else.
proof fn another_backer(item: Item, at: Size, category: Size) {
  require item.has_one_verdict_each(), at < item.verdicts.size
  claim if item.backing(category) > Int(item.verdicts[at].category == category) {
    item.is_backed_without(item.verdicts[at].judge, category)
  }
}

// ## What the count promises

// Whoever's verdicts are left out, five shared items are still split between the two categories.
pub spec fn outlasts_any_one(evidence: Evidence, a: Size, b: Size) -> Bool {
  every absent: Name { splits_without(evidence, absent, a, b) >= 5 }
}

spec fn splits_without(evidence: Evidence, absent: Name, a: Size, b: Size) -> Int {
  evidence.items.entry_list().count(entry => is_split_without(entry.value, absent, a, b))
}

spec fn is_split_without(item: Item, absent: Name, a: Size, b: Size) -> Bool {
  item.has_two_judges_without(absent)
    and item.is_backed_without(absent, a)
    and item.is_backed_without(absent, b)
}
