// The stored data, and the rules that every change to it has to follow.
import server/saved_state
import server/store
import ./names { Name }
import ./policy { Policy }
import ./refusal { Refusal }

const max_policies = 1_000

pub type State { pub readonly policies: store.Table<Name, Policy> = store.Table() }

pub State is store.Tables

pub const database = saved_state.Database<State>.new()

pub fn State.new() -> State { State {} }

pub State is saved_state.Stored {
  // This runs after every change, and nothing is saved if a rule is broken.
  fn rules(before: State, after: State, edit tx: saved_state.Tx) {
    policies_are_fixed = after.policies.all_old_rows(before.policies, _ => false)
    kept_policies = tx.keeps_rule("a policy version's categories never change", policies_are_fixed)
    proved require kept_policies
  }
}

// Declaring the same categories again does nothing, so that a client can safely retry.
pub fn State.declare(edit self, version: Name, policy: Policy) fails Refusal {
  if @policies.get(version) is some(existing) {
    if existing != policy { fail Refusal.policy_exists }
    return
  }

  if @policies.size() >= max_policies { fail Refusal.full }
  @policies.insert(version, policy)
}
