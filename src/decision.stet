// A decision, as a moderation tool reports it.
import ./names { Name }
import ./refusal { Refusal }

pub type ItemNumber = u64

pub type Kind = verdict | expert_answer

pub data Decision {
  kind: Kind,
  version: Name,
  item: ItemNumber,
  judge: Name,
  category: Name,
  at: Moment,  // when the judge decided, which can be long before the decision arrives
}

// A decision is outdated if a later one had already taken its place.
pub type Receipt = recorded | outdated | refused(Refusal)
