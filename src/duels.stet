// A duel is an item that has just two verdicts and no expert answer. If the two differ, nothing on
// the item says who is wrong, so the model may blame the wrong one. This module has the plain facts
// that its findings are checked against. Reviewers and categories are numbered as in the model.
import ./dawid_skene { Case, Vote }

// For each reviewer and category, their partners' votes on the duels in which they chose it.
pub type Duels { replies: List<List<List<Vote>>> }

pub fn Duels.of(cases: [Case], reviewer_count: Size, category_count: Size) -> Duels {
  var replies = List.filled(reviewer_count, List.filled(category_count, List<Vote>()))
  for case in cases {
    if case.known is none and case.votes is [one, other] {
      replies[one.reviewer][one.category].push(other)
      replies[other.reviewer][other.category].push(one)
    }
  }

  Duels { replies }
}

// Returns whoever is the main partner of the most of these reviewers, if any of them has one.
pub fn Duels.hub(self, reviewers: [Size], a: Size, b: Size) -> Size? {
  partners = reviewers.filter_map(reviewer => @main_partner(reviewer, a, b))
  (try commonest(partners)).0
}

// Returns the partner in over three quarters of the reviewer's duels that are split between a and
// b.
fn Duels.main_partner(self, reviewer: Size, a: Size, b: Size) -> Size? {
  splits = @replies[reviewer][a].filter(reply => reply.category == b)
    + @replies[reviewer][b].filter(reply => reply.category == a)
  (partner, count) = try commonest(splits.map(reply => reply.reviewer))
  if 4 * count > 3 * splits.size { partner } else { none }
}

// Returns the reviewer who is listed most often, and how often that is.
fn commonest(reviewers: [Size]) -> (Size, Int)? {
  var counts = Map<Size, Int>()
  for reviewer in reviewers { counts.increment(reviewer) }
  counts.entry_list().max_by(entry => entry.value).map(entry => (entry.key, entry.value))
}
