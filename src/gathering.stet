// Gathers one policy version's evidence from the store: each person's latest verdict on each item,
// and the expert answers, all under current names.
import ./decision { ItemNumber }
import ./evidence { Evidence, Item, Opinion }
import ./names { Name }
import ./state { ExpertAnswer, State }

pub fn gather(state: State, version: Name) -> Evidence {
  claim fails == (state.policies.row(version) is none)
  claim if succeeds { state.policies.row(version) == result.policy }
  claim if succeeds {
    result.version == version and result.revision == state.revision_of(version)
  }

  // It has just each person's latest verdicts and the expert answers that are stored under this
  // version, each once and under its judge's current name.
  claim if succeeds { has_latest_verdicts(result.items, state, version) }
  claim if succeeds { has_current_answers(result.items, state, version) }
  claim if succeeds {
    every _, item in result.items { item.has_one_verdict_each() and is_judged(item) }
  }

  // No report can show an earlier name.
  claim if succeeds and state.is_valid() {
    every _, item in result.items {
      every verdict in item.verdicts { not state.is_earlier_name(version, verdict.judge) }
        and not (item.expert is some(expert) and state.is_earlier_name(version, expert.judge))
    }
  }

  policy = state.policy(version)
  var items = gather_verdicts(state, version)
  add_answers(edit items, state, version)
  use_current_names(edit items, state, version)
  Evidence { version, revision: state.revision(version), policy, items }
}

// Each verdict in `items` is stored under a name of its judge's, and each that's stored is there
// or has given way to a later one of that person's.
spec fn has_latest_verdicts(items: Map<ItemNumber, Item>, state: State, version: Name) -> Bool {
  every number, item in items {
    every verdict in item.verdicts {
      any name: Name {
        state.person_called(version, name) == verdict.judge
          and is_stored(Opinion { ..verdict, judge: name }, state, version, number)
      }
    }
  }
    and every key: (Name, ItemNumber, Name) {
      if key.0 == version and state.verdicts.row(key) is some(stored) {
        items.get(key.1) is some(item)
          and has_verdict_since(
            item,
            state.person_called(version, key.2),
            stored.at,
            stored.arrival,
          )
      }
    }
}

spec fn has_verdict_since(item: Item, person: Name, at: Moment, arrival: Int) -> Bool {
  any verdict in item.verdicts { verdict.judge == person and is_since(verdict, at, arrival) }
}

spec fn has_current_answers(items: Map<ItemNumber, Item>, state: State, version: Name) -> Bool {
  every number: ItemNumber {
    if state.answers.row((version, number)) is some(answer) {
      expert = state.person_called(version, answer.expert)
      items.get(number) is some(item) and is_answered_by(item, ExpertAnswer { ..answer, expert })
    } else {
      items.get(number)?.expert is none
    }
  }
}

// Each verdict in `items` is the one that's stored under the version, and none is left out.
spec fn has_stored_verdicts(items: Map<ItemNumber, Item>, state: State, version: Name) -> Bool {
  every number, item in items {
    every verdict in item.verdicts { is_stored(verdict, state, version, number) }
  }
    and every key: (Name, ItemNumber, Name) {
      if key.0 == version and state.verdicts.row(key) is not none {
        items.get(key.1) is some(item) and item.has_verdict_by(key.2)
      }
    }
}

// The same goes for the expert answers.
spec fn has_stored_answers(items: Map<ItemNumber, Item>, state: State, version: Name) -> Bool {
  every number: ItemNumber {
    if state.answers.row((version, number)) is some(answer) {
      items.get(number) is some(item) and is_answered_by(item, answer)
    } else {
      items.get(number)?.expert is none
    }
  }
}

spec fn is_stored(verdict: Opinion, state: State, version: Name, number: ItemNumber) -> Bool {
  state.verdicts.row((version, number, verdict.judge)) is some(stored)
    and stored.category == verdict.category
    and stored.at == verdict.at
    and stored.arrival == verdict.arrival
}

spec fn is_answered_by(item: Item, answer: ExpertAnswer) -> Bool {
  item.expert is some(expert)
    and expert.judge == answer.expert
    and expert.category == answer.category
}

spec fn is_judged(item: Item) -> Bool { item.verdicts.size > 0 or item.expert is not none }

fn gather_verdicts(state: State, version: Name) -> Map<ItemNumber, Item> {
  claim has_stored_verdicts(result, state, version)
  claim every _, item in result {
    item.has_one_verdict_each() and is_judged(item) and item.expert is none
  }

  var items = Map<ItemNumber, Item>()
  for row in state.verdicts.all().under(version) {
    invariant every _, item in items {
      item.has_one_verdict_each() and is_judged(item) and item.expert is none
    }

    invariant every number, item in items {
      every verdict in item.verdicts {
        is_stored(verdict, state, version, number)
          and not _rest.rows_left().has((version, number, verdict.judge))
      }
    }

    invariant every key: (Name, ItemNumber, Name) {
      if key.0 == version
          and state.verdicts.row(key) is not none
          and not _rest.rows_left().has(key) {
        items.get(key.1) is some(item) and item.has_verdict_by(key.2)
      }
    }

    (_, number, judge) = row.key()
    stored = row.value()
    edit item = items.get_or_insert(number, Item {})
    item.verdicts.push(Opinion {
      judge,
      category: stored.category,
      at: stored.at,
      arrival: stored.arrival,
    })
  }

  items
}

fn add_answers(edit items: Map<ItemNumber, Item>, state: State, version: Name) {
  proved require has_stored_verdicts(items, state, version)
  proved require every _, item in items {
    item.has_one_verdict_each() and is_judged(item) and item.expert is none
  }

  claim has_stored_verdicts(items, state, version)
  claim has_stored_answers(items, state, version)
  claim every _, item in items { item.has_one_verdict_each() and is_judged(item) }

  for row in state.answers.all().under(version) {
    invariant every number: ItemNumber {
      if state.answers.row((version, number)) is some(answer)
          and not _rest.rows_left().has((version, number)) {
        items.get(number) is some(item) and is_answered_by(item, answer)
      } else {
        items.get(number)?.expert is none
      }
    }

    answer = row.value()
    edit item = items.get_or_insert(row.key().1, Item {})
    item.expert = Opinion { judge: answer.expert, category: answer.category, at: answer.at }
  }
}

fn use_current_names(edit items: Map<ItemNumber, Item>, state: State, version: Name) {
  proved require has_stored_verdicts(items, state, version)
  proved require has_stored_answers(items, state, version)
  proved require every _, item in items { item.has_one_verdict_each() and is_judged(item) }

  claim has_latest_verdicts(items, state, version)
  claim has_current_answers(items, state, version)
  claim every _, item in items { item.has_one_verdict_each() and is_judged(item) }

  if state.earlier_names.count_under(version) == 0 {
    prove every name: Name { state.person_called(version, name) == name }
    return
  }

  for _, edit item in items { item = under_current_names(item, state, version) }
  prove every number: ItemNumber {
    if (old items).get(number) is some(stored) {
      items.get(number) is some(item) and is_renamed_item(item, stored, state, version)
    } else {
      items.get(number) is none
    }
  }
}

// Returns the item as it would be if everyone had always used their current name: with each
// person's latest verdict, in the order of their names. Only verdicts that were saved with no
// arrival can tie, and then the first stays, which is the one whose stored name sorts first.
fn under_current_names(item: Item, state: State, version: Name) -> Item {
  claim is_renamed_item(result, item, state, version)

  var latest = Map<Name, Opinion>()
  for done, stored in item.verdicts {
    invariant every name, verdict in latest {
      verdict.judge == name
        and any source in item.verdicts { is_renamed_from(verdict, source, state, version) }
    }

    invariant every i in 0..done {
      latest.get(state.person_called(version, item.verdicts[i].judge)) is some(kept)
        and is_since(kept, item.verdicts[i].at, item.verdicts[i].arrival)
    }

    verdict = under_current_name(stored, state, version)
    if latest.get(verdict.judge) is some(kept) and not verdict.is_later_than(kept) { continue }
    latest[verdict.judge] = verdict
  }

  verdicts = latest.values().sorted_by(verdict => verdict.judge[..])
  prove latest.values().all_distinct(verdict => verdict.judge)
  proof permutation_distinct(latest.values(), verdicts, verdict => verdict.judge)
  prove every _, verdict in latest { verdicts.has(verdict) }
  Item { verdicts, expert: item.expert.map(answer => under_current_name(answer, state, version)) }
}

spec fn is_renamed_item(item: Item, stored: Item, state: State, version: Name) -> Bool {
  item.has_one_verdict_each()
    and every verdict in item.verdicts {
      any source in stored.verdicts { is_renamed_from(verdict, source, state, version) }
    }
    and every source in stored.verdicts {
      has_verdict_since(item, state.person_called(version, source.judge), source.at, source.arrival)
    }
    and if stored.expert is some(source) {
      item.expert is some(expert) and is_renamed_from(expert, source, state, version)
    } else {
      item.expert is none
    }
}

spec fn is_renamed_from(opinion: Opinion, stored: Opinion, state: State, version: Name) -> Bool {
  opinion == Opinion { ..stored, judge: state.person_called(version, stored.judge) }
}

spec fn is_since(verdict: Opinion, at: Moment, arrival: Int) -> Bool {
  verdict.at > at or (verdict.at == at and verdict.arrival >= arrival)
}

fn under_current_name(opinion: Opinion, state: State, version: Name) -> Opinion {
  Opinion { ..opinion, judge: state.current_name(version, opinion.judge) }
}
