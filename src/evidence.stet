// What's been decided under one policy version, item by item. Reports see nothing else.
import ./decision { ItemNumber }
import ./names { Name }
import ./policy { Category, Policy }

// A verdict or an expert answer. `arrival` is a verdict's, as it's stored.
pub data Opinion { judge: Name, category: Category, at: Moment, arrival: Int = 0 }

// This alone decides which of a joined person's verdicts on an item counts.
pub fn Opinion.is_later_than(self, other: Opinion) -> Bool {
  (@at, @arrival) > (other.at, other.arrival)
}

pub data Item { verdicts: List<Opinion> = [], expert: Opinion? = none }

// `revision` is the version's revision when this was gathered.
pub data Evidence { version: Name, revision: Int, policy: Policy, items: Map<ItemNumber, Item> }

// Whether a reviewer's verdict on this item can be compared with another person's decision.
pub fn Item.is_shared(self) -> Bool {
  claim result == any verdict in @verdicts { @has_judge_besides(verdict.judge) }
  claim if result {
    every verdict in @verdicts { @has_judge_besides(verdict.judge) }
  }

  first = @verdicts.first() else return false
  @verdicts.any(verdict => verdict.judge != first.judge)
    or (@expert is some(expert) and expert.judge != first.judge)
}

// Whether the item would still be shared if this reviewer had given no verdict on it.
pub fn Item.is_shared_without(self, absent: Name) -> Bool {
  proved require @has_one_verdict_each()
  claim result == @has_two_judges_without(absent)

  if @verdicts.size > 2 { return true }  // Each is from a different reviewer, so two are left.

  first = @verdicts.first_where(verdict => verdict.judge != absent) else return false
  @verdicts.any(verdict => verdict.judge != absent and verdict.judge != first.judge)
    or (@expert is some(expert) and expert.judge != first.judge)
}

pub spec fn Item.has_judge_besides(self, person: Name) -> Bool {
  (@expert is some(expert) and expert.judge != person)
    or any verdict in @verdicts { verdict.judge != person }
}

pub spec fn Item.has_two_judges_without(self, absent: Name) -> Bool {
  any one in @verdicts {
    one.judge != absent
      and ((@expert is some(expert) and expert.judge != one.judge)
        or any other in @verdicts { other.judge != absent and other.judge != one.judge })
  }
}

pub spec fn Item.is_backed_without(self, absent: Name, category: Size) -> Bool {
  (@expert is some(expert) and expert.category == category)
    or any verdict in @verdicts { verdict.judge != absent and verdict.category == category }
}

pub spec fn Evidence.has_one_verdict_each(self) -> Bool {
  every _, item in @items { item.has_one_verdict_each() }
}

pub spec fn Item.has_one_verdict_each(self) -> Bool {
  every j in 0..@verdicts.size {
    every i in 0..j { @verdicts[i].judge != @verdicts[j].judge }
  }
}

pub spec fn Item.has_verdict_by(self, person: Name) -> Bool {
  any verdict in @verdicts { verdict.judge == person }
}

pub fn Item.votes_for(self, category: Size) -> Size {
  @verdicts.count(verdict => verdict.category == category)
}

// The votes for a category, with an expert's answer as one more.
pub fn Item.backing(self, category: Size) -> Int {
  @votes_for(category) + Int(@expert is some(expert) and expert.category == category)
}
