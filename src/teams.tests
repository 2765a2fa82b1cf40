// Made-up teams, for tests of the analysis.
import random
import ./analysis
import ./decision { ItemNumber }
import ./evidence { Evidence, Item, Opinion }
import ./names { Name }
import ./policy { Category, Policy }

pub const fine: Category = 0
pub const hate: Category = 1
pub const insult: Category = 2
pub const spam: Category = 3

// These are for generated inputs.
pub type AnyCategory = Int where 0 <= it < 4
pub type OneOfThree = Int where 0 <= it < 3

pub fn evidence_of(
  items: [Item],
  categories: List<Name> = ["fine", "hate", "insult", "spam"],
) -> Frozen<Evidence> {
  Frozen.of(Evidence {
    version: "v1",
    revision: 0,
    policy: Policy { categories },
    items: Map.of_pairs(List.filled_by(items.size, i => (ItemNumber(i), items[i]))),
  })
}

// No estimate depends on when a decision was made.
pub fn opinion(judge: Name, category: Category) -> Opinion {
  Opinion { judge, category, at: Moment.epoch() }
}

// Reviewer ri chose `choices[i]`.
pub fn judged(choices: [Category]) -> Item {
  Item { verdicts: List.filled_by(choices.size, i => opinion("r{i}", choices[i])) }
}

// Returns items that three of the reviewers each judged. Everyone makes a random slip on 3% of
// them. Apart from that, reviewer ri chooses `choose(i, truth, roll)`, where roll is from 0 to 1.
// Each item's right answer is drawn from `mix`.
pub fn simulated(
  seed: Int,
  reviewer_count: Size,
  item_count: Size,
  choose: fn(Int, Category, F64) -> Category,
  mix: List<Category> = [fine, hate, insult, spam],
) -> List<Item> {
  var rng = random.new(seed), reviewers = List.filled_by(reviewer_count, i => i)
  List.filled_by(item_count, _ => {
    truth = mix[rng.below(mix.size)]
    rng.shuffle(edit reviewers)
    verdicts = reviewers[..3].map(i => {
      slip: Category = (truth + 1 + rng.below(3)) % 4
      category = if rng.float() < 0.03 { slip } else { choose(i, truth, rng.float()) }
      opinion("r{i}", category)
    })

    Item { verdicts }
  })
}

pub fn two_verdicts_each(items: [Item]) -> List<Item> {
  items.map(item => Item { verdicts: item.verdicts[..2] })
}

// Returns items of the category `truth`, which an expert answered and one reviewer judged. The
// reviewer got `right` of them right, and gave the other `wrong` the category `chosen`.
pub fn audited(
  judge: Name,
  truth: Category,
  chosen: Category,
  right: Size,
  wrong: Size,
) -> List<Item> {
  List.filled_by(right + wrong, i => Item {
    verdicts: [opinion(judge, if i < right { truth } else { chosen })],
    expert: opinion("eve", truth),
  })
}

// Returns items that one of some faultless reviewers judged, and then "hub" did. On this share of
// them, hub takes hate and insults for each other.
pub fn checked_by_hub(seed: Int, reviewer_count: Size, item_count: Size, share: F64) -> List<Item> {
  var rng = random.new(seed)
  List.filled_by(item_count, _ => {
    (truth, other) = if rng.below(2) == 0 { (hate, insult) } else { (insult, hate) }
    first = opinion("first{rng.below(reviewer_count)}", truth)
    second = opinion("hub", if rng.float() < share { other } else { truth })
    Item { verdicts: [first, second] }
  })
}

// Calls this share of the insults hate.
pub fn harsh(truth: Category, roll: F64, share: F64) -> Category {
  if truth == insult and roll < share { hate } else { truth }
}

// How many items of one category a reviewer got right, and how many wrong.
pub type ItemCount = Int where 0 <= it <= 12
pub data Audit { right: ItemCount, wrong: ItemCount }

// Takes each reviewer's record on hate and on insults, which they only mistake for each other.
pub fn audited_team(team: [(Audit, Audit)]) -> List<Item> {
  var items = List<Item>()
  for i, (on_hate, on_insults) in team {
    items += audited("r{i}", hate, insult, on_hate.right, on_hate.wrong)
    items += audited("r{i}", insult, hate, on_insults.right, on_insults.wrong)
  }

  items
}

// ## What's found

// Returns each reviewer who has a habit, with the habit.
pub fn habits_on(items: [Item]) -> List<(Name, Size, Size)> { habits_in(evidence_of(items)) }

pub fn habits_in(gathered: Frozen<Evidence>) -> List<(Name, Size, Size)> {
  var found = List<(Name, Size, Size)>()
  for name, rating in analysis.analyze(gathered).findings.ratings {
    for tendency in rating.tendencies {
      if tendency.cause is :habit {
        found.push((name, tendency.mixup.truth, tendency.mixup.chosen))
      }
    }
  }

  found.sorted()
}
