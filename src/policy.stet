// One version of the moderation policy.
import ./names { Name }
import ./refusal { Refusal }

const max_categories = 64

// A position in a policy version's list of categories.
pub type Category = Int where 0 <= it < max_categories

// The categories are in alphabetical order, so the order in which they're declared doesn't matter.
pub data Policy { categories: List<Name> } where 2 <= categories.size <= max_categories

pub fn Policy.new(categories: [Name]) -> Policy fails Refusal {
  has_repeats = Set.of(categories).size < categories.size
  if has_repeats or not 2 <= categories.size <= max_categories { fail Refusal.bad_categories }
  Policy { categories: categories.sorted() }
}

pub fn Policy.category_named(self, name: Name) -> Category? {
  claim (result is not none) == @categories.has(name)
  claim if result is some(category) { @categories[category] == name }

  try @categories.find(name)
}
