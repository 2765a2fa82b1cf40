// The stored data, and the rules that every change to it has to follow.
import server/saved_state
import server/store
import ./decision { Decision, ItemNumber, Receipt }
import ./names { Name }
import ./policy { Category, Policy }
import ./refusal { Refusal }

const max_policies = 1_000

// These are for each policy version. They bound the time and memory that one report takes.
const max_reviewers = 2_000
const max_verdicts = 1_000_000
const max_answers = 100_000

// A decision that's dated further ahead than this would block its own correction.
const max_clock_skew = 1m

// `arrival` is the revision that the verdict made, which settles a tie if two records are joined.
// It's 0 in those that were saved before there were renames.
pub data Verdict { category: Category, at: Moment, arrival: Int = 0 }
pub data ExpertAnswer { expert: Name, category: Category, at: Moment }
pub data Reviewer {}

pub type EarlierNames = store.Table<(Name, Name), EarlierName, store.InMemory, EarlierNameIndexes>
pub data EarlierName { current: Name }
pub data EarlierNameIndexes { person: store.Index<(Name, Name)> }

pub EarlierNameIndexes is store.Indexes<(Name, Name), EarlierName> {
  fn add_keys(edit self, key: (Name, Name), earlier: EarlierName) {
    @person.add((key.0, earlier.current))
  }
}

// Every key begins with a policy version. A verdict's key goes on with its item and a name of its
// reviewer's.
//
// One person may have a million verdicts, which is more than one change can rewrite. So a rename
// leaves each decision under the name that it was stored with, and `current_name` says whose it is.
// Only `reviewers` goes by current names.
pub type State {
  pub readonly policies: store.Table<Name, Policy> = store.Table(),
  pub readonly reviewers: store.Table<(Name, Name), Reviewer> = store.Table(),
  pub readonly verdicts: store.Table<(Name, ItemNumber, Name), Verdict> = store.Table(),
  pub readonly answers: store.Table<(Name, ItemNumber), ExpertAnswer> = store.Table(),
  pub readonly earlier_names: EarlierNames = store.Table(),
  // How many of a version's stored verdicts gave way to another when two records were joined.
  pub readonly superseded: store.Table<Name, Int> = store.Table(),
  revisions: store.Table<Name, Int> = store.Table(),
}

pub State is store.Tables

pub const database = saved_state.Database<State>.new()

pub fn State.new() -> State { State {} }

pub State is saved_state.Stored {
  // This runs after every change, and nothing is saved if a rule is broken.
  fn rules(before: State, after: State, edit tx: saved_state.Tx) {
    policies_are_fixed = after.policies.all_old_rows(before.policies, _ => false)
    kept_policies = tx.keeps_rule("a policy version's categories never change", policies_are_fixed)
    proved require kept_policies

    verdicts_advance = after.verdicts.all_changes(before.verdicts, (_, was, now) => {
      now is some(newer) and (was?.at else newer.at) <= newer.at
    })

    kept_verdicts = tx.keeps_rule("a verdict only gives way to a later one", verdicts_advance)
    proved require kept_verdicts

    answers_advance = after.answers.all_changes(before.answers, (_, was, now) => {
      now is some(newer) and (was?.at else newer.at) <= newer.at
    })

    kept_answers = tx.keeps_rule("an expert answer only gives way to a later one", answers_advance)
    proved require kept_answers

    // So an analysis of a version's current revision has missed nothing.
    revisions_tell = after.revisions.all_changes(
      before.revisions,
      (_, was, now) => (was else 0) <= (now else 0),
    )
      and after.verdicts.all_changes(
        before.verdicts,
        (key, _, _) => after.has_revised(before, key.0),
      )
      and after.answers.all_changes(before.answers, (key, _, _) => after.has_revised(before, key.0))
      and after.earlier_names.all_changes(
        before.earlier_names,
        (key, _, _) => after.has_revised(before, key.0),
      )

    kept_revisions = tx.keeps_rule(
      "a version's revision goes up whenever its decisions or names change",
      revisions_tell,
    )
    proved require kept_revisions

    if not tx.skips_proof {
      proved require if before.is_valid() { after.is_valid() }
    }
  }
}

// Every change keeps this true.
pub spec fn State.is_valid(self) -> Bool { @has_no_chain_of_names() and @has_past_arrivals() }

// Whether nobody's current name is also an earlier name.
spec fn State.has_no_chain_of_names(self) -> Bool {
  every version: Name {
    every name: Name { not @is_earlier_name(version, @person_called(version, name)) }
  }
}

spec fn State.has_past_arrivals(self) -> Bool {
  every key: (Name, ItemNumber, Name) {
    if @verdicts.row(key) is some(verdict) { verdict.arrival <= @revision_of(key.0) }
  }
}

pub proof fn new_state_is_valid() { claim State {}.is_valid() }

fn State.has_revised(self, before: State, version: Name) -> Bool {
  claim result == (@revision_of(version) > before.revision_of(version))

  (@revisions.get(version) else 0) > (before.revisions.get(version) else 0)
}

// Declaring the same categories again does nothing, so that a client can safely retry.
pub fn State.declare(edit self, version: Name, policy: Policy) fails Refusal {
  if @policies.get(version) is some(existing) {
    if existing != policy { fail Refusal.policy_exists }
    return
  }

  if @policies.size() >= max_policies { fail Refusal.full }
  @policies.insert(version, policy)
}

pub fn State.policy(self, version: Name) -> Policy fails Refusal {
  @policies.get(version) else fail Refusal.no_policy
}

// How many decisions and renames a version has had, including those that were later replaced.
pub fn State.revision(self, version: Name) -> Int fails Refusal {
  claim if succeeds { result == @revision_of(version) }

  if not @policies.has(version) { fail Refusal.no_policy }
  @revisions.get(version) else 0
}

pub spec fn State.revision_of(self, version: Name) -> Int { @revisions.row(version) else 0 }

// A decision that's refused changes nothing, so the rest of its batch still counts.
pub fn State.record_all(edit self, batch: [Decision], now: Moment) -> List<Receipt> {
  // Each decision that's confirmed is stored, unless it has given way to one that's no earlier.
  claim result.size == batch.size
  claim every i, decision in batch { result[i] is :refused(_) or @has_caught_up_with(decision) }

  claim @follows(old self) and identical(@earlier_names, old @earlier_names)
  claim if (old self).is_valid() { @is_valid() }
  claim @marks_changes(old self)
  claim (old self).one_by_one(batch, now) is some(run)
    and identical(run.state, self)
    and run.receipts == result

  var receipts = List<Receipt>()
  for done, decision in batch {
    invariant (old self).one_by_one(batch[..done], now) is some(run)
      and identical(run.state, self)
      and run.receipts == receipts

    invariant receipts.size == done
    invariant @follows(old self) and identical(@earlier_names, old @earlier_names)
    invariant @marks_changes(old self)
    invariant if (old self).is_valid() { @is_valid() }
    invariant every i in 0..done { receipts[i] is :refused(_) or @has_caught_up_with(batch[i]) }

    spec before = self
    receipts.push(@record(decision, now) catch reason { Receipt.refused(reason) })
    prove every i in 0..done {
      if before.has_caught_up_with(batch[i]) { @has_caught_up_with(batch[i]) }
    } by {
      stays_caught_up(before, self, batch[i])
    }
  }

  receipts
}

spec fn State.has_caught_up_with(self, decision: Decision) -> Bool {
  Decision { version, item, at, .. } = decision
  match decision.kind {
    :verdict => any name: Name { @rival_of(decision, name) is some(kept) and kept.at >= at }
    :expert_answer => @answers.row((version, item)) is some(kept) and kept.at >= at
  }
}

proof fn stays_caught_up(before: State, after: State, decision: Decision) {
  require after.follows(before), identical(after.earlier_names, before.earlier_names)
  claim if before.has_caught_up_with(decision) { after.has_caught_up_with(decision) }
}

pub spec data Run { state: State, receipts: List<Receipt> }

// What comes of recording each decision in turn. It's none only if `record` would panic.
pub spec fn State.one_by_one(self, batch: [Decision], now: Moment) -> Run? {
  last = batch.last() else return Run { state: self, receipts: [] }
  earlier = try @one_by_one(batch[..batch.size - 1], now)
  (state, receipt) = try earlier.state.after_recording(last, now)
  Run { state, receipts: earlier.receipts + [receipt] }
}

// `record` in a form that claims can call.
pub fn State.after_recording(self, decision: Decision, now: Moment) -> (State, Receipt)? {
  var state = copy self
  receipt = state.record(decision, now) catch reason { Receipt.refused(reason) }
  (state, receipt)
}

// Whether each decision in `before` is still here, or has given way to one that's no earlier.
spec fn State.follows(self, before: State) -> Bool {
  every key: (Name, ItemNumber, Name) {
    if before.verdicts.row(key) is some(was) {
      @verdicts.row(key) is some(now) and was.at <= now.at
    }
  }
    and every key: (Name, ItemNumber) {
      if before.answers.row(key) is some(was) {
        @answers.row(key) is some(now) and was.at <= now.at
      }
    }
}

// Whether no revision has gone down, and each version whose decisions changed has a higher one.
spec fn State.marks_changes(self, before: State) -> Bool {
  every version: Name { @revision_of(version) >= before.revision_of(version) }
    and every key: (Name, ItemNumber, Name) {
      @verdicts.row(key) == before.verdicts.row(key)
        or @revision_of(key.0) > before.revision_of(key.0)
    }
    and every key: (Name, ItemNumber) {
      @answers.row(key) == before.answers.row(key)
        or @revision_of(key.0) > before.revision_of(key.0)
    }
}

pub fn State.record(edit self, decision: Decision, now: Moment) -> Receipt fails Refusal {
  claim if fails or result is :outdated { identical(self, old self) }

  // Whatever order a reviewer's verdicts on an item arrive in, and under whichever of their names,
  // the latest is the one that's kept.
  claim if succeeds and decision.kind is :verdict {
    if (old self).has_verdict_after(decision) {
      result is :outdated
    } else {
      result is :recorded and any name: Name {
        @rival_of(decision, name) is some(kept)
          and kept.at == decision.at
          and kept.arrival == @revision_of(decision.version)
          and @is_category_of(decision, kept.category)
          and @verdicts.differs_only_at(old @verdicts, (decision.version, decision.item, name))
      }
    }
  }

  // Whichever of their stored verdicts it replaces, it outranks them all, by time or by arrival.
  claim if succeeds
      and decision.kind is :verdict
      and result is :recorded
      and (old self).is_valid() {
    every name: Name {
      if (old self).rival_of(decision, name) is some(earlier) {
        (earlier.at, earlier.arrival) < (decision.at, @revision_of(decision.version))
      }
    }
  }

  // The latest of the expert answers on an item is kept in the same way.
  spec answer_key = (decision.version, decision.item)
  claim if succeeds and decision.kind is :expert_answer {
    if old @answers.row(answer_key) is some(earlier) and earlier.at > decision.at {
      result is :outdated
    } else {
      result is :recorded
        and @answers.row(answer_key) is some(kept)
        and kept.at == decision.at
        and kept.expert == decision.judge
        and @is_category_of(decision, kept.category)
    }
  }

  // Nobody else's verdict is touched, and nor is another item or another policy version. However
  // late a verdict is, it never displaces an expert's answer.
  claim every key: (Name, ItemNumber, Name) {
    @verdicts.row(key) == old @verdicts.row(key)
      or (key.0 == decision.version
        and key.1 == decision.item
        and @rival_of(decision, key.2) is not none)
  }

  claim @answers.differs_only_at(old @answers, answer_key)
  claim if decision.kind is :verdict { identical(@answers, old @answers) }
  claim if decision.kind is :expert_answer { identical(@verdicts, old @verdicts) }
  claim identical(@earlier_names, old @earlier_names)
  claim @follows(old self) and @marks_changes(old self)
  claim if succeeds { @has_caught_up_with(decision) }
  claim if (old self).is_valid() { @is_valid() }

  // Any change makes the version's earlier analyses out of date.
  claim if succeeds and result is not :outdated {
    @revisions.row(decision.version) == (old @revisions.row(decision.version) else 0) + 1
  }

  // No decision is dated so far ahead that it can't be corrected.
  claim if succeeds { decision.at <= now + 1m }

  // A sound decision is never refused while there's room, and a correction needs no room.
  claim succeeds == (@is_sound(decision, now) and (old self).has_room_for(decision))
  claim if succeeds { result is :recorded | :outdated }

  policy = @policy(decision.version)
  category = policy.category_named(decision.category) else fail Refusal.no_category
  if decision.at > now + max_clock_skew { fail Refusal.future_time }
  revision = @revision(decision.version)
  receipt = match decision.kind {
    :verdict => @record_verdict(decision, category, revision + 1)
    :expert_answer => @record_answer(decision, category)
  }

  if receipt is :recorded { @revisions.put(decision.version, revision + 1) }
  receipt
}

spec fn State.is_sound(self, decision: Decision, now: Moment) -> Bool {
  @policies.row(decision.version) is some(policy)
    and policy.categories.has(decision.category)
    and decision.at <= now + 1m
}

spec fn State.has_room_for(self, decision: Decision) -> Bool {
  Decision { version, item, judge, .. } = decision
  if decision.kind is :expert_answer {
    return @answers.row((version, item)) is not none or @answers.count_in(:under(version)) < 100_000
  }

  has_place = @reviewers.row((version, @person_called(version, judge))) is not none
    or @reviewers.count_in(:under(version)) < 2_000
  counted = @verdicts.count_in(:under(version)) - (@superseded.row(version) else 0)
  (has_place and counted < 1_000_000) or any name: Name { @rival_of(decision, name) is not none }
}

// The verdict on the decision's item that's stored under this name, if it's one of the judge's.
spec fn State.rival_of(self, decision: Decision, name: Name) -> Verdict? {
  Decision { version, item, judge, .. } = decision
  @verdict_as(version, item, @person_called(version, judge), name)
}

spec fn State.verdict_as(
  self,
  version: Name,
  item: ItemNumber,
  person: Name,
  name: Name,
) -> Verdict? {
  if @is_name_of(version, name, person) { @verdicts.row((version, item, name)) } else { none }
}

spec fn State.has_verdict_after(self, decision: Decision) -> Bool {
  any name: Name {
    @rival_of(decision, name) is some(stored) and stored.at > decision.at
  }
}

// Whether `category` is the one that the decision chose.
spec fn State.is_category_of(self, decision: Decision, category: Category) -> Bool {
  @policies.row(decision.version) is some(policy)
    and policy.categories.get(category) == some(decision.category)
}

fn State.record_verdict(edit self, decision: Decision, category: Category, arrival: Int) -> Receipt
    fails Refusal {
  Decision { version, item, at, .. } = decision
  person = @current_name(version, decision.judge)
  key = (version, item, @name_with_latest_time(version, item, person) else person)
  if @verdicts.get(key) is some(kept) {
    if kept.at > at { return :outdated }
  } else {
    if @verdict_count(version) >= max_verdicts { fail Refusal.full }
    @enroll(version, person)
  }

  @verdicts.put(key, Verdict { category, at, arrival })
  :recorded
}

// How many verdicts count, which is one for each reviewer on each of their items.
pub fn State.verdict_count(self, version: Name) -> Int {
  @verdicts.count_under(version) - (@superseded.get(version) else 0)
}

// Returns a name under which the person's verdict on the item has the latest time, or none if they
// have no verdict on it. Their next verdict is compared with that time, and stored in that place.
//
// This doesn't say which verdict counts, which is `Opinion.is_later_than`'s job. If joined records
// tie on time, any of them will do here, since the next verdict arrives after them all, and so
// outranks whichever are left. It takes the last name, so that the choice rests on times and names
// alone, which is what privacy.stet needs.
pub fn State.name_with_latest_time(self, version: Name, item: ItemNumber, person: Name) -> Name? {
  claim every other: Name {
    if @verdict_as(version, item, person, other) is some(rival) {
      result is some(name)
        and @verdicts.row((version, item, name)) is some(kept)
        and (rival.at, other) <= (kept.at, name)
    }
  }

  claim if result is some(name) { @verdict_as(version, item, person, name) is not none }

  var latest: (Moment, Name)? = none
  candidates = @names_to_try(version, item, person)
  for done, name in candidates {
    invariant if latest is some(found) {
      @verdict_as(version, item, person, found.1)?.at == found.0
    }

    invariant every i in 0..done {
      if @verdicts.row((version, item, candidates[i])) is some(rival) {
        latest is some(found) and (rival.at, candidates[i]) <= found
      }
    }

    verdict = @verdicts.get((version, item, name)) else continue
    if latest is some(found) and found >= (verdict.at, name) { continue }
    latest = (verdict.at, name)
  }

  (try latest).1
}

// Returns some of a person's names, among which is each that has a verdict on the item. A person
// may have thousands of names, and an item thousands of verdicts, so this goes through the fewer.
fn State.names_to_try(self, version: Name, item: ItemNumber, person: Name) -> List<Name> {
  claim every name in result { @is_name_of(version, name, person) }
  claim every name: Name {
    if @verdict_as(version, item, person, name) is not none { result.has(name) }
  }

  earlier_count = @earlier_names.count_by(it => it.person, (version, person))
  if earlier_count == 0 { return [person] }
  if earlier_count < @verdicts.count_under((version, item)) { return @names_of(version, person) }

  keys = @verdicts.all().under((version, item)).keys()
  on_item = keys.map(key => key.2)
  prove every name: Name {
    if @verdicts.row((version, item, name)) is not none {
      keys.has((version, item, name)) and on_item.has(name)
    }
  }

  on_item.filter(name => name == person or @current_name(version, name) == person)
}

fn State.record_answer(edit self, decision: Decision, category: Category) -> Receipt fails Refusal {
  key = (decision.version, decision.item)
  if @answers.get(key) is some(kept) {
    if kept.at > decision.at { return :outdated }
  } else if @answers.count_under(decision.version) >= max_answers {
    fail Refusal.full
  }

  @answers.put(key, ExpertAnswer { expert: decision.judge, category, at: decision.at })
  :recorded
}

fn State.enroll(edit self, version: Name, reviewer: Name) fails Refusal {
  if @reviewers.has((version, reviewer)) { return }
  if @reviewers.count_under(version) >= max_reviewers { fail Refusal.full }
  @reviewers.insert((version, reviewer), Reviewer {})
}

// ## Renaming

pub fn State.current_name(self, version: Name, name: Name) -> Name {
  claim result == @person_called(version, name)

  @earlier_names.get((version, name))?.current else name
}

pub spec fn State.person_called(self, version: Name, name: Name) -> Name {
  if @earlier_names.row((version, name)) is some(earlier) { earlier.current } else { name }
}

pub spec fn State.is_earlier_name(self, version: Name, name: Name) -> Bool {
  @earlier_names.row((version, name)) is not none
}

spec fn State.is_name_of(self, version: Name, name: Name, person: Name) -> Bool {
  name == person or @person_called(version, name) == person
}

// Returns a person's earlier names and their current one.
fn State.names_of(self, version: Name, person: Name) -> List<Name> {
  claim every name: Name { result.has(name) == @is_name_of(version, name, person) }

  earlier = @earlier_names.all_with_key(it => it.person, (version, person)).keys()
  earlier.map(key => key.1) + [person]
}

// Repeating a rename does nothing, so that a client can safely retry.
pub fn State.rename(edit self, version: Name, old_name: Name, new_name: Name) fails Refusal {
  claim if fails { identical(self, old self) }
  claim if (old self).person_called(version, old_name) == new_name { identical(self, old self) }
  claim match (old self).reason_not_to_rename(version, old_name, new_name) {
    some(reason) => fails reason
    none => succeeds
  }

  // All of the person's names now lead to the new one, and every other name is left as it was.
  claim if succeeds and (old self).is_valid() {
    @person_called(version, old_name) == new_name and every key: (Name, Name) {
      was = (old self).person_called(key.0, key.1)
      @person_called(key.0, key.1)
        == if key.0 == version and was == old_name { new_name } else { was }
    }
  }

  claim if (old self).is_valid() { @is_valid() }

  // No decision is lost or altered, and the version's earlier analyses are out of date.
  claim identical(@verdicts, old @verdicts) and identical(@answers, old @answers)
  claim identical(self, old self) or @revision_of(version) > (old self).revision_of(version)
  claim @revisions.differs_only_at(old @revisions, version)
  claim every key: (Name, Name) {
    key.0 == version or @earlier_names.row(key) == old @earlier_names.row(key)
  }

  revision = @revision(version)
  if @current_name(version, old_name) == new_name { return }
  if not @has_decision_by(version, old_name) { fail Refusal.no_person }
  if @earlier_names.get((version, new_name)) is some(taken) and taken.current != old_name {
    fail Refusal.name_taken
  }

  // This comes first, since it has to tell the two people's verdicts apart.
  if @reviewers.has((version, old_name)) { @move_reviewer(version, old_name, new_name) }
  @move_names(version, old_name, new_name)
  @revisions.put(version, revision + 1)
}

fn State.move_names(edit self, version: Name, old_name: Name, new_name: Name) {
  claim identical(self, State { ..old self, earlier_names: @earlier_names })
  claim every key: (Name, Name) {
    if key == (version, new_name) {
      @earlier_names.row(key) is none
    } else if key.0 == version and (old self).is_name_of(version, key.1, old_name) {
      @earlier_names.row(key)?.current == new_name
    } else {
      @earlier_names.row(key) == old @earlier_names.row(key)
    }
  }

  moved = @names_of(version, old_name)
  for done, name in moved {
    invariant every key: (Name, Name) {
      if key.0 == version and moved[..done].has(key.1) {
        @earlier_names.row(key)?.current == new_name
      } else {
        @earlier_names.row(key) == old @earlier_names.row(key)
      }
    }

    @earlier_names.put((version, name), EarlierName { current: new_name })
  }

  @earlier_names.remove((version, new_name))  // It's there if they're taking a name back.
}

// It says nothing of room, since a rename needs none.
spec fn State.reason_not_to_rename(
  self,
  version: Name,
  old_name: Name,
  new_name: Name,
) -> Refusal? {
  if @policies.row(version) is none { return :no_policy }
  if @person_called(version, old_name) == new_name { return none }
  if not @has_judged(version, old_name) { return :no_person }
  is_taken = @is_earlier_name(version, new_name) and @person_called(version, new_name) != old_name
  if is_taken { :name_taken } else { none }
}

spec fn State.has_judged(self, version: Name, person: Name) -> Bool {
  not @is_earlier_name(version, person)
    and (@reviewers.row((version, person)) is not none or any item: ItemNumber {
      @answers.row((version, item)) is some(answer)
        and @person_called(version, answer.expert) == person
    })
}

fn State.has_decision_by(self, version: Name, person: Name) -> Bool {
  claim result == @has_judged(version, person)

  if @earlier_names.has((version, person)) { return false }
  if @reviewers.has((version, person)) { return true }

  for row in @answers.all().under(version) {
    invariant every item: ItemNumber {
      if @answers.row((version, item)) is some(answer)
          and not _rest.rows_left().has((version, item)) {
        @person_called(version, answer.expert) != person
      }
    }

    prove @answers.row((version, row.key().1)) == row.value()
    if @current_name(version, row.value().expert) == person { return true }
  }

  false
}

fn State.move_reviewer(edit self, version: Name, old_name: Name, new_name: Name) {
  if @reviewers.has((version, new_name)) {
    overlap = @items_judged_by_both(version, old_name, new_name).size
    @superseded.put(version, (@superseded.get(version) else 0) + overlap)
  } else {
    @reviewers.insert((version, new_name), Reviewer {})
  }

  @reviewers.remove((version, old_name))
}

pub fn State.items_judged_by_both(self, version: Name, one: Name, other: Name) -> Set<ItemNumber> {
  claim every item: ItemNumber {
    result.has(item)
      == (@has_verdict_on(version, item, one) and @has_verdict_on(version, item, other))
  }

  (ones_names, others_names) = (Set.of(@names_of(version, one)), Set.of(@names_of(version, other)))
  var ones_items = Set<ItemNumber>(), others_items = Set<ItemNumber>()
  for row in @verdicts.all().under(version) {
    invariant every item in ones_items { @has_verdict_on(version, item, one) }
    invariant every item in others_items { @has_verdict_on(version, item, other) }
    invariant every key: (Name, ItemNumber, Name) {
      if key.0 == version and @verdicts.row(key) is not none and not _rest.rows_left().has(key) {
        (ones_items.has(key.1) or not @is_name_of(version, key.2, one))
          and (others_items.has(key.1) or not @is_name_of(version, key.2, other))
      }
    }

    (_, item, name) = row.key()
    prove @verdicts.row((version, item, name)) is not none
    if ones_names.has(name) { ones_items.add(item) }
    if others_names.has(name) { others_items.add(item) }
  }

  ones_items.intersection(others_items)
}

spec fn State.has_verdict_on(self, version: Name, item: ItemNumber, person: Name) -> Bool {
  any name: Name { @verdict_as(version, item, person, name) is not none }
}
