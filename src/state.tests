import ./gathering

const now = Moment.epoch() + 1h

fn new_state() -> State {
  var state = State.new()
  state.declare("v1", Policy(["fine", "hate", "spam"]))
  state.declare("v2", Policy(["fine", "spam"]))
  state
}

fn verdict(judge: Name, category: Name, minute: Int) -> Decision {
  Decision {
    kind: :verdict,
    version: "v1",
    item: 7,
    judge,
    category,
    at: Moment.epoch() + 1m * minute,
  }
}

fn answer(judge: Name, category: Name, minute: Int) -> Decision {
  Decision { ..verdict(judge, category, minute), kind: :expert_answer }
}

fn kept_verdict(state: State, version: Name, judge: Name) -> Name? {
  kept = try state.verdicts.get((version, 7, judge))
  (try state.policies.get(version)).categories[kept.category]
}

test "the latest verdict counts, whichever arrives first" {
  var state = new_state()
  expect state.record(verdict("ann", "fine", 1), now) == :recorded
  expect state.record(verdict("ann", "spam", 3), now) == :recorded
  expect state.record(verdict("ann", "hate", 2), now) == :outdated
  expect kept_verdict(state, "v1", "ann") == "spam" and state.verdicts.size() == 1
}

test "of two verdicts with the same time, the later arrival counts" {
  var state = new_state()
  expect state.record(verdict("ann", "fine", 1), now) == :recorded
  expect state.record(verdict("ann", "spam", 1), now) == :recorded
  expect kept_verdict(state, "v1", "ann") == "spam"
}

test "the latest expert answer counts, whoever gave it, and no verdict displaces it" {
  var state = new_state()
  expect state.record(answer("eve", "fine", 1), now) == :recorded
  expect state.record(answer("max", "spam", 3), now) == :recorded
  expect state.record(answer("eve", "hate", 2), now) == :outdated
  expect state.record(verdict("max", "hate", 4), now) == :recorded
  expect state.answers.get(("v1", 7)) is some(ExpertAnswer { expert: "max", category: 2, .. })
}

test "each policy version keeps its own verdict" {
  var state = new_state()
  expect state.record(verdict("ann", "hate", 2), now) == :recorded
  expect state.record(Decision { ..verdict("ann", "spam", 1), version: "v2" }, now) == :recorded
  expect kept_verdict(state, "v1", "ann") == "hate" and kept_verdict(state, "v2", "ann") == "spam"
}

test "a verdict needs a declared version, one of its categories and a believable time" {
  var state = new_state()
  hateful = verdict("ann", "hate", 1)
  expect state.record(Decision { ..hateful, version: "v3" }, now) fails :no_policy
  expect state.record(Decision { ..hateful, version: "v2" }, now) fails :no_category
  expect state.record(Decision { ..hateful, at: now + 61s }, now) fails :future_time
  expect state.record(Decision { ..hateful, at: now + 60s }, now) == :recorded
}

test "a version with no room for another reviewer still takes verdicts from those it has" {
  var state = new_state()
  for i in 0..2_000 { _ = state.record(verdict("r{i}", "fine", 1), now) }
  expect state.record(verdict("ann", "fine", 1), now) fails :full
  expect state.record(Decision { ..verdict("r0", "fine", 1), item: 8 }, now) == :recorded
  expect state.record(Decision { ..verdict("ann", "fine", 1), version: "v2" }, now) == :recorded
}

test "there's room for 1,000 policy versions" {
  var state = State.new()
  for i in 0..1_000 { state.declare("v{i}", Policy(["a", "b"])) }
  expect state.declare("another", Policy(["a", "b"])) fails :full
}

// Each of these names has a verdict on item 7, at minute 5.
fn state_with_verdicts_by(names: [Name]) -> State {
  var state = new_state()
  for name in names {
    expect state.record(verdict(name, "fine", 5), now) == :recorded
  }

  state
}

fn current_names(state: State, names: [Name]) -> List<Name> {
  names.map(name => state.current_name("v1", name))
}

test "a person's earlier names follow them, in that version alone, and can be taken back" {
  var state = state_with_verdicts_by(["anne", "bob"])
  state.rename("v1", "anne", "ann")
  state.rename("v1", "ann", "zoe")
  expect current_names(state, ["anne", "ann", "zoe", "bob"]) == ["zoe", "zoe", "zoe", "bob"]
  expect state.current_name("v2", "anne") == "anne"

  state.rename("v1", "zoe", "anne")
  expect current_names(state, ["anne", "ann", "zoe"]) == ["anne", "anne", "anne"]
  expect state.reviewers.all().keys() == [("v1", "anne"), ("v1", "bob")]
}

test "a verdict under any of a person's names corrects their latest one, or is outdated by it" {
  var state = state_with_verdicts_by(["ann", "anne"])
  expect state.record(verdict(each("ann", "anne"), "hate", 7), now) == :recorded
  state.rename("v1", "anne", "ann")
  state.rename("v1", "ann", "zoe")

  name: Name = each("anne", "ann", "zoe")
  expect state.record(verdict(name, "spam", 6), now) == :outdated
  expect state.record(verdict(name, "spam", 7), now) == :recorded
  expect state.verdicts.all().values().map(kept => kept.category).sorted() == [0, 2]
}

// Returns each verdict that a report on item 7 would go by.
fn counted_verdicts(state: State) -> List<Text> {
  found = gathering.gather(state, "v1")
  found.items[7].verdicts.map(it => "{it.judge} {found.policy.categories[it.category]}")
}

test "of joined records' verdicts on an item, the latest counts, or on a tie the later arrival" {
  (first, second): (Name, Name) = each(("ann", "anne"), ("anne", "ann"))
  (minute, winner) = each((4, "hate"), (5, "spam"), (6, "spam"))
  var state = state_with_verdicts_by(["bob"])
  _ = state.record(verdict(first, "hate", 5), now)
  _ = state.record(verdict(second, "spam", minute), now)
  state.rename("v1", "anne", "ann")
  expect counted_verdicts(state) == ["ann {winner}", "bob fine"]
  state.rename("v1", "ann", "zoe")
  expect counted_verdicts(state) == ["bob fine", "zoe {winner}"]

  expect state.record(verdict(each(first, second), "fine", max(minute, 5)), now) == :recorded
  expect counted_verdicts(state) == ["bob fine", "zoe fine"]
}

test "a tie between verdicts that were saved with no arrival goes the same way under any name" {
  var state = state_with_verdicts_by(["ann", "anne"])
  state.verdicts.put(("v1", 7, "ann"), Verdict { category: 1, at: now })
  state.verdicts.put(("v1", 7, "anne"), Verdict { category: 2, at: now })
  state.rename("v1", "anne", "ann")
  expect counted_verdicts(state) == ["ann hate"]
  state.rename("v1", "ann", "anne")
  expect counted_verdicts(state) == ["anne hate"]

  expect state.record(Decision { ..verdict("anne", "fine", 0), at: now }, now) == :recorded
  expect counted_verdicts(state) == ["anne fine"]
}

test "an item isn't shared once everyone who judged it turns out to be one person" {
  var state = state_with_verdicts_by(["ann"])
  _ = state.record(each(verdict("anne", "spam", 1), answer("anne", "spam", 1)), now)
  expect gathering.gather(state, "v1").items[7].is_shared()
  state.rename("v1", "anne", "ann")
  expect not gathering.gather(state, "v1").items[7].is_shared()
}

test "a verdict that gives way in a join frees its room, and does so once" {
  var state = state_with_verdicts_by(["a", "b", "c", "d"])
  state.superseded.put("v1", 4 - 1_000_000)  // This stands for the rest of a million verdicts.
  for (old_name, new_name, freed) in [("a", "b", 1), ("b", "a", 0), ("c", "d", 1), ("a", "d", 1)] {
    state.rename("v1", old_name, new_name)
    for _ in 0..freed {
      item = ItemNumber(100 + state.verdicts.size())
      expect state.record(Decision { ..verdict("by{item}", "fine", 5), item }, now) == :recorded
    }

    expect state.record(Decision { ..verdict("a", "fine", 5), item: 8 }, now) fails :full
    expect state.record(verdict(old_name, "spam", 5), now) == :recorded
  }
}

test "an expert can be renamed while an answer of theirs stands, and takes no reviewer's place" {
  var state = new_state()
  _ = state.record(answer("eve", "fine", 1), now)
  expect state.rename("v2", "eve", "eva") fails :no_person
  state.rename("v1", "eve", "eva")
  state.rename("v1", "eva", "evi")
  expect state.reviewers.size() == 0

  _ = state.record(answer("max", "fine", 2), now)
  expect state.rename("v1", "evi", "eve") fails :no_person
  expect state.rename("v1", "max", "eve") fails :name_taken
  state.rename("v1", "eve", "evi")  // This has been done already.
}

// Returns whether the stored rules allow this edit, which no command makes.
fn is_allowed(make_edit: fn(edit State)) -> Bool {
  var before = new_state()
  _ = before.record(verdict("ann", "fine", 5), now)
  _ = before.record(answer("eve", "fine", 5), now)

  var after = copy before, tx = saved_state.fake_tx("", now)
  make_edit(edit after)
  saved_state.run_rules(before, after, edit tx)
  tx.broken_rule is none
}

// The same, for an edit that also moves v1's revision on.
fn is_allowed_as_revision(make_edit: fn(edit State)) -> Bool {
  is_allowed(state => {
    make_edit(edit state)
    state.revisions.put("v1", 3)
  })
}

const anns: (Name, ItemNumber, Name) = ("v1", 7, "ann")

test "the stored rules refuse a change that would lose something" {
  expect is_allowed_as_revision(state => state.verdicts.put(anns, Verdict { category: 1, at: now }))
  expect not is_allowed_as_revision(state => state.verdicts.put(anns, Verdict {
    category: 1,
    at: now - 1h,
  }))

  expect not is_allowed_as_revision(state => state.verdicts.remove(anns))
  expect not is_allowed_as_revision(state => state.answers.remove(("v1", 7)))
  expect not is_allowed_as_revision(state => state.policies.put("v1", Policy {
    categories: ["a", "b"],
  }))
}

test "the stored rules refuse a change that a cached analysis would miss" {
  later = ExpertAnswer { expert: "eve", category: 1, at: now }
  expect is_allowed_as_revision(state => state.answers.put(("v1", 7), later))
  expect not is_allowed(state => state.answers.put(("v1", 7), later))
  expect not is_allowed_as_revision(state => state.answers.put(("v2", 7), later))
  expect not is_allowed(state => state.verdicts.put(anns, Verdict { category: 1, at: now }))
  expect not is_allowed(state => state.revisions.put("v1", 1))

  renamed = EarlierName { current: "zoe" }
  expect is_allowed_as_revision(state => state.earlier_names.put(("v1", "ann"), renamed))
  expect not is_allowed(state => state.earlier_names.put(("v1", "ann"), renamed))
}
