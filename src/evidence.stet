// What's been decided under one policy version, item by item. Reports see nothing else.
import ./decision { ItemNumber }
import ./names { Name }
import ./policy { Category, Policy }
import ./state { ExpertAnswer, State }

pub data Opinion { judge: Name, category: Category, at: Moment, arrival: Int = 0 }
pub data Item { verdicts: List<Opinion> = [], expert: Opinion? = none }

// `revision` is the version's revision when this was gathered.
pub data Evidence { version: Name, revision: Int, policy: Policy, items: Map<ItemNumber, Item> }

// Whether a reviewer's verdict on this item can be compared with another person's decision.
pub fn Item.is_shared(self) -> Bool {
  claim result == any verdict in @verdicts { @has_judge_besides(verdict.judge) }
  claim if result {
    every verdict in @verdicts { @has_judge_besides(verdict.judge) }
  }

  first = @verdicts.first() else return false
  @verdicts.any(verdict => verdict.judge != first.judge)
    or (@expert is some(expert) and expert.judge != first.judge)
}

// Whether the item would still be shared if this reviewer had given no verdict on it.
pub fn Item.is_shared_without(self, absent: Name) -> Bool {
  proved require @has_one_verdict_each()
  claim result == @has_two_judges_without(absent)

  if @verdicts.size > 2 { return true }  // Each is from a different reviewer, so two are left.

  first = @verdicts.first_where(verdict => verdict.judge != absent) else return false
  @verdicts.any(verdict => verdict.judge != absent and verdict.judge != first.judge)
    or (@expert is some(expert) and expert.judge != first.judge)
}

pub spec fn Item.has_judge_besides(self, person: Name) -> Bool {
  (@expert is some(expert) and expert.judge != person)
    or any verdict in @verdicts { verdict.judge != person }
}

pub spec fn Item.has_two_judges_without(self, absent: Name) -> Bool {
  any one in @verdicts {
    one.judge != absent
      and ((@expert is some(expert) and expert.judge != one.judge)
        or any other in @verdicts { other.judge != absent and other.judge != one.judge })
  }
}

pub spec fn Item.is_backed_without(self, absent: Name, category: Size) -> Bool {
  (@expert is some(expert) and expert.category == category)
    or any verdict in @verdicts { verdict.judge != absent and verdict.category == category }
}

pub spec fn Evidence.has_one_verdict_each(self) -> Bool {
  every _, item in @items { item.has_one_verdict_each() }
}

pub spec fn Item.has_one_verdict_each(self) -> Bool {
  every j in 0..@verdicts.size {
    every i in 0..j { @verdicts[i].judge != @verdicts[j].judge }
  }
}

pub spec fn Item.has_verdict_by(self, person: Name) -> Bool {
  any verdict in @verdicts { verdict.judge == person }
}

pub fn Item.votes_for(self, category: Size) -> Size {
  @verdicts.count(verdict => verdict.category == category)
}

// The votes for a category, with an expert's answer as one more.
pub fn Item.backing(self, category: Size) -> Int {
  @votes_for(category) + Int(@expert is some(expert) and expert.category == category)
}

pub fn gather(state: State, version: Name) -> Evidence {
  claim fails == (state.policies.row(version) is none)
  claim if succeeds { state.policies.row(version) == result.policy }
  claim if succeeds {
    result.version == version and result.revision == state.revision_of(version)
  }

  // It has just each person's latest verdicts and the expert answers that are stored under this
  // version, each once and under its judge's current name.
  claim if succeeds { has_latest_verdicts(result.items, state, version) }
  claim if succeeds { has_current_answers(result.items, state, version) }
  claim if succeeds {
    every _, item in result.items { item.has_one_verdict_each() and item.is_judged() }
  }

  // No report can show an earlier name.
  claim if succeeds and state.is_valid() {
    every _, item in result.items {
      every verdict in item.verdicts { not state.is_earlier_name(version, verdict.judge) }
        and not (item.expert is some(expert) and state.is_earlier_name(version, expert.judge))
    }
  }

  policy = state.policy(version)
  var items = gather_verdicts(state, version)
  add_answers(edit items, state, version)
  use_current_names(edit items, state, version)
  Evidence { version, revision: state.revision(version), policy, items }
}

// Each verdict in `items` is stored under a name of its judge's, and each that's stored is there
// or has given way to a later one of that person's.
spec fn has_latest_verdicts(items: Map<ItemNumber, Item>, state: State, version: Name) -> Bool {
  every number, item in items {
    every verdict in item.verdicts {
      any name: Name {
        state.person_called(version, name) == verdict.judge
          and is_stored(Opinion { ..verdict, judge: name }, state, version, number)
      }
    }
  }
    and every key: (Name, ItemNumber, Name) {
      if key.0 == version and state.verdicts.row(key) is some(stored) {
        items.get(key.1) is some(item)
          and item.has_verdict_since(state.person_called(version, key.2), stored.at, stored.arrival)
      }
    }
}

spec fn Item.has_verdict_since(self, person: Name, at: Moment, arrival: Int) -> Bool {
  any verdict in @verdicts { verdict.judge == person and verdict.is_since(at, arrival) }
}

spec fn has_current_answers(items: Map<ItemNumber, Item>, state: State, version: Name) -> Bool {
  every number: ItemNumber {
    if state.answers.row((version, number)) is some(answer) {
      expert = state.person_called(version, answer.expert)
      items.get(number) is some(item) and item.is_answered_by(ExpertAnswer { ..answer, expert })
    } else {
      items.get(number)?.expert is none
    }
  }
}

// Each verdict in `items` is the one that's stored under the version, and none is left out.
spec fn has_stored_verdicts(items: Map<ItemNumber, Item>, state: State, version: Name) -> Bool {
  every number, item in items {
    every verdict in item.verdicts { is_stored(verdict, state, version, number) }
  }
    and every key: (Name, ItemNumber, Name) {
      if key.0 == version and state.verdicts.row(key) is not none {
        items.get(key.1) is some(item) and item.has_verdict_by(key.2)
      }
    }
}

// The same goes for the expert answers.
spec fn has_stored_answers(items: Map<ItemNumber, Item>, state: State, version: Name) -> Bool {
  every number: ItemNumber {
    if state.answers.row((version, number)) is some(answer) {
      items.get(number) is some(item) and item.is_answered_by(answer)
    } else {
      items.get(number)?.expert is none
    }
  }
}

spec fn is_stored(verdict: Opinion, state: State, version: Name, number: ItemNumber) -> Bool {
  state.verdicts.row((version, number, verdict.judge)) is some(stored)
    and stored.category == verdict.category
    and stored.at == verdict.at
    and stored.arrival == verdict.arrival
}

spec fn Item.is_answered_by(self, answer: ExpertAnswer) -> Bool {
  @expert is some(expert) and expert.judge == answer.expert and expert.category == answer.category
}

spec fn Item.is_judged(self) -> Bool { @verdicts.size > 0 or @expert is not none }

fn gather_verdicts(state: State, version: Name) -> Map<ItemNumber, Item> {
  claim has_stored_verdicts(result, state, version)
  claim every _, item in result {
    item.has_one_verdict_each() and item.is_judged() and item.expert is none
  }

  var items = Map<ItemNumber, Item>()
  for row in state.verdicts.all().under(version) {
    invariant every _, item in items {
      item.has_one_verdict_each() and item.is_judged() and item.expert is none
    }

    invariant every number, item in items {
      every verdict in item.verdicts {
        is_stored(verdict, state, version, number)
          and not _rest.rows_left().has((version, number, verdict.judge))
      }
    }

    invariant every key: (Name, ItemNumber, Name) {
      if key.0 == version
          and state.verdicts.row(key) is not none
          and not _rest.rows_left().has(key) {
        items.get(key.1) is some(item) and item.has_verdict_by(key.2)
      }
    }

    (_, number, judge) = row.key()
    stored = row.value()
    edit item = items.get_or_insert(number, Item {})
    item.verdicts.push(Opinion {
      judge,
      category: stored.category,
      at: stored.at,
      arrival: stored.arrival,
    })
  }

  items
}

fn add_answers(edit items: Map<ItemNumber, Item>, state: State, version: Name) {
  proved require has_stored_verdicts(items, state, version)
  proved require every _, item in items {
    item.has_one_verdict_each() and item.is_judged() and item.expert is none
  }

  claim has_stored_verdicts(items, state, version)
  claim has_stored_answers(items, state, version)
  claim every _, item in items { item.has_one_verdict_each() and item.is_judged() }

  for row in state.answers.all().under(version) {
    invariant every number: ItemNumber {
      if state.answers.row((version, number)) is some(answer)
          and not _rest.rows_left().has((version, number)) {
        items.get(number) is some(item) and item.is_answered_by(answer)
      } else {
        items.get(number)?.expert is none
      }
    }

    answer = row.value()
    edit item = items.get_or_insert(row.key().1, Item {})
    item.expert = Opinion { judge: answer.expert, category: answer.category, at: answer.at }
  }
}

fn use_current_names(edit items: Map<ItemNumber, Item>, state: State, version: Name) {
  proved require has_stored_verdicts(items, state, version)
  proved require has_stored_answers(items, state, version)
  proved require every _, item in items { item.has_one_verdict_each() and item.is_judged() }

  claim has_latest_verdicts(items, state, version)
  claim has_current_answers(items, state, version)
  claim every _, item in items { item.has_one_verdict_each() and item.is_judged() }

  if state.earlier_names.count_under(version) == 0 {
    prove every name: Name { state.person_called(version, name) == name }
    return
  }

  for _, edit item in items { item = item.under_current_names(state, version) }
  prove every number: ItemNumber {
    if (old items).get(number) is some(stored) {
      items.get(number) is some(item) and item.is_renamed_from(stored, state, version)
    } else {
      items.get(number) is none
    }
  }
}

// Returns the item as it would be if everyone had always used their current name: with each
// person's latest verdict, in the order of their names.
fn Item.under_current_names(self, state: State, version: Name) -> Item {
  claim result.is_renamed_from(self, state, version)

  var latest = Map<Name, Opinion>()
  for done, stored in @verdicts {
    invariant every name, verdict in latest {
      verdict.judge == name
        and any source in @verdicts { verdict.is_renamed_from(source, state, version) }
    }

    invariant every i in 0..done {
      latest.get(state.person_called(version, @verdicts[i].judge)) is some(kept)
        and kept.is_since(@verdicts[i].at, @verdicts[i].arrival)
    }

    verdict = stored.under_current_name(state, version)
    if latest.get(verdict.judge) is some(kept) and not verdict.is_later_than(kept) { continue }
    latest[verdict.judge] = verdict
  }

  verdicts = latest.values().sorted_by(verdict => verdict.judge[..])
  prove latest.values().all_distinct(verdict => verdict.judge)
  proof permutation_distinct(latest.values(), verdicts, verdict => verdict.judge)
  prove every _, verdict in latest { verdicts.has(verdict) }
  Item { verdicts, expert: @expert.map(answer => answer.under_current_name(state, version)) }
}

spec fn Item.is_renamed_from(self, stored: Item, state: State, version: Name) -> Bool {
  @has_one_verdict_each()
    and every verdict in @verdicts {
      any source in stored.verdicts { verdict.is_renamed_from(source, state, version) }
    }
    and every source in stored.verdicts {
      @has_verdict_since(state.person_called(version, source.judge), source.at, source.arrival)
    }
    and if stored.expert is some(source) {
      @expert is some(expert) and expert.is_renamed_from(source, state, version)
    } else {
      @expert is none
    }
}

spec fn Opinion.is_renamed_from(self, stored: Opinion, state: State, version: Name) -> Bool {
  self == Opinion { ..stored, judge: state.person_called(version, stored.judge) }
}

spec fn Opinion.is_since(self, at: Moment, arrival: Int) -> Bool {
  @at > at or (@at == at and @arrival >= arrival)
}

fn Opinion.under_current_name(self, state: State, version: Name) -> Opinion {
  Opinion { ..self, judge: state.current_name(version, @judge) }
}

fn Opinion.is_later_than(self, other: Opinion) -> Bool {
  (@at, @arrival) > (other.at, other.arrival)
}
