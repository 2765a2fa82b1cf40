// What's been decided under one policy version, item by item. Reports see nothing else.
import ./decision { ItemNumber }
import ./names { Name }
import ./policy { Category, Policy }
import ./state { State }

pub data Opinion { judge: Name, category: Category }
pub data Item { verdicts: List<Opinion> = [], expert: Opinion? = none }
pub data Evidence { policy: Policy, items: Map<ItemNumber, Item> }

// Whether a reviewer's verdict on this item can be compared with another person's decision.
pub fn Item.is_shared(self) -> Bool {
  claim result == any verdict in @verdicts { @has_judge_besides(verdict.judge) }
  claim if result {
    every verdict in @verdicts { @has_judge_besides(verdict.judge) }
  }

  first = @verdicts.first() else return false
  @verdicts.any(verdict => verdict.judge != first.judge)
    or (@expert is some(expert) and expert.judge != first.judge)
}

// Whether the item would still be shared if this reviewer had given no verdict on it.
pub fn Item.is_shared_without(self, absent: Name) -> Bool {
  first = @verdicts.first_where(verdict => verdict.judge != absent) else return false
  @verdicts.any(verdict => verdict.judge != absent and verdict.judge != first.judge)
    or (@expert is some(expert) and expert.judge != first.judge)
}

pub spec fn Item.has_judge_besides(self, person: Name) -> Bool {
  (@expert is some(expert) and expert.judge != person)
    or any verdict in @verdicts { verdict.judge != person }
}

pub fn Item.votes_for(self, category: Size) -> Size {
  @verdicts.count(verdict => verdict.category == category)
}

// The votes for a category, with an expert's answer as one more.
pub fn Item.backing(self, category: Size) -> Int {
  @votes_for(category) + Int(@expert is some(expert) and expert.category == category)
}

pub fn gather(state: State, version: Name) -> Evidence {
  // Every verdict and expert answer here is the one that's stored under this policy version.
  claim if succeeds {
    every number, item in result.items {
      every verdict in item.verdicts {
        state.verdicts.row((version, number, verdict.judge))?.category == verdict.category
      }
    }
  }

  claim if succeeds {
    every number, item in result.items {
      if item.expert is some(expert) {
        state.answers.row((version, number)) is some(answer)
          and answer.expert == expert.judge
          and answer.category == expert.category
      }
    }
  }

  // No expert answer is left out.
  claim if succeeds {
    every number: ItemNumber {
      if state.answers.row((version, number)) is not none {
        result.items.get(number) is some(item) and item.expert is not none
      }
    }
  }

  policy = state.policy(version)
  var items = Map<ItemNumber, Item>()
  for row in state.verdicts.all().under(version) {
    (_, number, judge) = row.key()
    edit item = items.get_or_insert(number, Item {})
    item.verdicts.push(Opinion { judge, category: row.value().category })
  }

  for row in state.answers.all().under(version) {
    answer = row.value()
    edit item = items.get_or_insert(row.key().1, Item {})
    item.expert = Opinion { judge: answer.expert, category: answer.category }
  }

  Evidence { policy, items }
}
