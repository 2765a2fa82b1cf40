// Proves that what a tool is told doesn't depend on the categories that anyone chose, and so not on
// the ratings either. Nothing calls this code.
//
// It compares two servers that start alike and get the same requests, apart from the categories
// chosen. Each function takes one kind of request, and shows that both give the same reply and stay
// alike.
import ./decision { Decision, ItemNumber, Receipt }
import ./names { Name }
import ./policy { Policy }
import ./refusal { Refusal }
import ./reports
import ./state { State }

// Whether they have the same policy versions, reviewers and earlier names, and decisions at the
// same times. The categories chosen may differ, and so may which expert gave an answer.
pub spec fn are_alike(one: State, other: State) -> Bool {
  identical(one.policies, other.policies)
    and every key: (Name, Name) { one.reviewers.row(key) == other.reviewers.row(key) }
    and every key: (Name, Name) { one.earlier_names.row(key) == other.earlier_names.row(key) }
    and every key: (Name, ItemNumber, Name) {
      one.verdicts.row(key)?.at == other.verdicts.row(key)?.at
    }
    and every key: (Name, ItemNumber) { one.answers.row(key)?.at == other.answers.row(key)?.at }
    and every version: Name {
      one.reviewers.count_in(:under(version)) == other.reviewers.count_in(:under(version))
        and one.verdicts.count_in(:under(version)) == other.verdicts.count_in(:under(version))
        and one.answers.count_in(:under(version)) == other.answers.count_in(:under(version))
        and one.superseded.row(version) == other.superseded.row(version)
    }
}

// Who gave the expert answers can decide whether a rename is refused.
pub spec fn have_same_experts(one: State, other: State) -> Bool {
  every key: (Name, ItemNumber) {
    one.answers.row(key)?.expert == other.answers.row(key)?.expert
  }
}

// Whether they differ only in which of their version's categories they name.
pub spec fn differ_only_in_choice(one: Decision, other: Decision, state: State) -> Bool {
  one == other
    or (one == Decision { ..other, category: one.category }
      and state.policies.row(one.version) is some(policy)
      and policy.categories.has(one.category)
      and policy.categories.has(other.category))
}

pub spec fn differ_only_in_choices(batch: [Decision], other: [Decision], state: State) -> Bool {
  batch.size == other.size
    and every i, sent in batch { differ_only_in_choice(sent, other[i], state) }
}

pub proof fn listing_hides_choices(one: State, other: State) {
  require are_alike(one, other)
  claim reports.policies(one) == reports.policies(other)
}

pub fn receipts_hide_choices(
  edit one: State,
  edit other: State,
  batch: [Decision],
  other_batch: [Decision],
  now: Moment,
) -> ProofOnly<Bool> fails nothing {
  proved require are_alike(one, other) and differ_only_in_choices(batch, other_batch, one)
  claim result

  proof runs_agree(one, other, batch, other_batch, now)
  receipts = one.record_all(batch, now)
  other_receipts = other.record_all(other_batch, now)
  proof_only(
    receipts == other_receipts
      and are_alike(one, other)
      and (have_same_experts(one, other) or not have_same_experts(old one, old other))
  )
}

proof fn runs_agree(
  one: State,
  other: State,
  batch: [Decision],
  other_batch: [Decision],
  now: Moment,
) {
  require are_alike(one, other), differ_only_in_choices(batch, other_batch, one)
  claim if one.one_by_one(batch, now) is some(run)
      and other.one_by_one(other_batch, now) is some(other_run) {
    run.receipts == other_run.receipts
      and are_alike(run.state, other_run.state)
      and identical(run.state.policies, one.policies)
      and (have_same_experts(run.state, other_run.state) or not have_same_experts(one, other))
  }

  if batch.size > 0 {
    last = batch.size - 1
    runs_agree(one, other, batch[..last], other_batch[..last], now)
    if one.one_by_one(batch[..last], now) is some(run)
        and other.one_by_one(other_batch[..last], now) is some(other_run) {
      steps_agree(run.state, other_run.state, batch[last], other_batch[last], now)
    }
  }
}

proof fn steps_agree(one: State, other: State, sent: Decision, other_sent: Decision, now: Moment) {
  require are_alike(one, other), differ_only_in_choice(sent, other_sent, one)
  claim if one.after_recording(sent, now) is some((state, receipt))
      and other.after_recording(other_sent, now) is some((other_state, other_receipt)) {
    receipt == other_receipt
      and are_alike(state, other_state)
      and identical(state.policies, one.policies)
      and (have_same_experts(state, other_state) or not have_same_experts(one, other))
  }

  person = one.person_called(sent.version, sent.judge)
  prove person == other.person_called(sent.version, sent.judge)
  lookups_agree(one, other, sent.version, sent.item, person)
}

proof fn lookups_agree(one: State, other: State, version: Name, item: ItemNumber, person: Name) {
  require are_alike(one, other)
  claim if one.name_with_latest_time(version, item, person) returns found {
    if other.name_with_latest_time(version, item, person) returns other_found {
      found == other_found
    }
  }
}

pub fn declaring_hides_choices(
  edit one: State,
  edit other: State,
  version: Name,
  policy: Policy,
) -> ProofOnly<Bool> fails nothing {
  proved require are_alike(one, other)
  claim result

  refusal = try_declare(edit one, version, policy)
  other_refusal = try_declare(edit other, version, policy)
  proof_only(
    refusal == other_refusal
      and are_alike(one, other)
      and (have_same_experts(one, other) or not have_same_experts(old one, old other))
  )
}

fn try_declare(edit state: State, version: Name, policy: Policy) -> Refusal? {
  state.declare(version, policy) catch reason { return reason }
  none
}

pub fn renaming_hides_choices(
  edit one: State,
  edit other: State,
  version: Name,
  old_name: Name,
  new_name: Name,
) -> ProofOnly<Bool> fails nothing {
  proved require are_alike(one, other) and have_same_experts(one, other)
  claim result

  proof overlaps_agree(one, other, version, old_name, new_name)
  refusal = try_rename(edit one, version, old_name, new_name)
  other_refusal = try_rename(edit other, version, old_name, new_name)
  proof_only(refusal == other_refusal and are_alike(one, other) and have_same_experts(one, other))
}

proof fn overlaps_agree(one: State, other: State, version: Name, old_name: Name, new_name: Name) {
  require are_alike(one, other)
  claim if one.items_judged_by_both(version, old_name, new_name) returns items {
    if other.items_judged_by_both(version, old_name, new_name) returns other_items {
      items.size == other_items.size
    }
  }

  if one.items_judged_by_both(version, old_name, new_name) returns items {
    if other.items_judged_by_both(version, old_name, new_name) returns other_items {
      prove every item: ItemNumber { items.has(item) == other_items.has(item) }
      pigeonhole(items.keys(), item => item, other_items.keys())
      pigeonhole(other_items.keys(), item => item, items.keys())
    }
  }
}

fn try_rename(edit state: State, version: Name, old_name: Name, new_name: Name) -> Refusal? {
  state.rename(version, old_name, new_name) catch reason { return reason }
  none
}
