// A miss is a verdict against the answer of a shared item that's neither a duel nor a doubt. Plain
// counts of them can show that a category confuses those who get it, however rare it is.
import ./dawid_skene { Estimate }
import ./decision { ItemNumber }
import ./evidence { Evidence, Item }
import ./names { Name }

// Items are kept by their positions in the evidence, so that each of thousands of mixups only has
// to look at its own.
pub type Misses {
  seen: List<Map<Name, Int>>,      // for each answer, how many shared items each reviewer judged
  missed: List<List<List<Size>>>,  // for each answer and each choice, the items with such a miss
}
  claim every by_choice in @missed {
    every positions in by_choice { is_rising(positions) }
  }

// So no item is there twice.
pub spec fn is_rising(positions: [Size]) -> Bool {
  every i in 1..positions.size { positions[i - 1] < positions[i] }
}

// `estimates` has just the shared items. Where an expert has answered, it has their answer.
pub fn Misses.of(
  evidence: Evidence,
  estimates: Map<ItemNumber, Estimate>,
  doubts: Set<ItemNumber>,
) -> Misses {
  category_count = evidence.policy.categories.size
  var seen = List.filled(category_count, Map<Name, Int>())
  var missed = List.filled(category_count, List.filled(category_count, List<Size>()))
  for position in 0..evidence.items.size {
    number = evidence.items.key_at(position)
    item = evidence.items.value_at(position)
    answer = estimates.get(number)?.best else continue
    for verdict in item.verdicts { seen[answer].increment(verdict.judge) }

    // This leaves out the duels too, since one that has a verdict against its answer is a doubt.
    if doubts.has(number) { continue }

    for verdict in item.verdicts {
      invariant rise_below(missed, position + 1)

      edit positions = missed[answer][verdict.category]
      if verdict.category != answer and positions.last() != position { positions.push(position) }
    }
  }

  Misses { seen, missed }
}

spec fn rise_below(missed: [List<List<Size>>], end: Int) -> Bool {
  every by_choice in missed {
    every positions in by_choice {
      is_rising(positions) and (positions.size == 0 or positions[positions.size - 1] < end)
    }
  }
}

// The items of the category `truth` that someone missed by calling them `chosen`.
pub fn Misses.positions(self, truth: Size, chosen: Size) -> [Size] {
  claim is_rising(result)

  @missed[truth][chosen]
}

// How many reviewers have judged an item of one category, which of them make one kind of miss on a
// tenth of theirs, and the rate of that miss over all of their items.
pub data MissRecord { compared: Size, prone: Set<Name>, rate: F64 }

// Returns none if nobody has made this miss.
pub fn Misses.record(self, evidence: Evidence, truth: Size, chosen: Size) -> MissRecord? {
  var made = Map<Name, Int>()
  for position in @positions(truth, chosen) {
    for verdict in evidence.items.value_at(position).verdicts {
      if verdict.category == chosen { made.increment(verdict.judge) }
    }
  }

  if made.is_empty() { return none }
  seen = @seen[truth]
  MissRecord {
    compared: seen.size,
    prone: Set.of(made.filter((name, count) => 10 * count >= seen[name]).keys()),
    rate: F64(made.values().sum()) / F64(seen.values().sum()),
  }
}
