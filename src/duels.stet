// A duel is an item that has just two verdicts and no expert answer. If the two differ, nothing on
// the item says who is wrong, so the model may blame the wrong one. This module has the plain facts
// that its findings are checked against. Reviewers and categories are numbered as in the model.
import ./dawid_skene { Case, Estimate, Vote }

// A smaller excess than this many standard deviations may be luck, since a team has many reviewers
// and many mixups.
const min_deviations = 3.5

pub fn is_duel(case: Case) -> Bool { case.known is none and case.votes.size == 2 }

// Both have a list for each reviewer and category.
pub type Duels {
  replies: List<List<List<Vote>>>,    // their partners' votes on the duels in which they chose it
  elsewhere: List<List<List<Size>>>,  // their own choices on the other items whose answer it is
}

pub fn Duels.of(
  cases: [Case],
  estimates: [Estimate],
  reviewer_count: Size,
  category_count: Size,
) -> Duels {
  var replies = List.filled(reviewer_count, List.filled(category_count, List<Vote>()))
  var elsewhere = List.filled(reviewer_count, List.filled(category_count, List<Size>()))
  for i, case in cases {
    if is_duel(case) {
      (one, other) = (case.votes[0], case.votes[1])
      replies[one.reviewer][one.category].push(other)
      replies[other.reviewer][other.category].push(one)
    } else {
      for vote in case.votes {
        elsewhere[vote.reviewer][estimates[i].best].push(vote.category)
      }
    }
  }

  Duels { replies, elsewhere }
}

// What the reviewer chose on the items that have this answer, and aren't duels.
pub fn Duels.choices_elsewhere(self, reviewer: Size, answer: Size) -> [Size] {
  @elsewhere[reviewer][answer]
}

// Whether the reviewer replies to `truth` with `chosen` clearly more often than others do who have
// the same partners. This is the Mantel-Haenszel test, with a stratum for each partner.
pub fn Duels.single_out(self, reviewer: Size, truth: Size, chosen: Size) -> Bool {
  partners = Set.of(@replies[reviewer].flat_map(votes => votes.map(vote => vote.reviewer)))
  var excess = 0.0, variance = 0.0
  for partner in partners {
    replies = @replies[partner][truth]
    own = replies.filter(reply => reply.reviewer == reviewer)
    if own.is_empty() or own.size == replies.size { continue }

    rate = F64(replies.count(reply => reply.category == chosen)) / F64(replies.size)
    expected = rate * F64(own.size)
    excess += F64(own.count(reply => reply.category == chosen)) - expected
    variance += expected * (1.0 - rate) * F64(replies.size - own.size) / F64(replies.size - 1)
  }

  excess > min_deviations * variance.sqrt()
}

// Returns whoever is the main partner of the most of these reviewers, if any of them has one.
pub fn Duels.hub(self, reviewers: [Size], a: Size, b: Size) -> Size? {
  partners = reviewers.filter_map(reviewer => @main_partner(reviewer, a, b))
  (try commonest(partners)).0
}

// Returns the partner in over three quarters of the reviewer's duels between a and b.
fn Duels.main_partner(self, reviewer: Size, a: Size, b: Size) -> Size? {
  splits = @replies[reviewer][a].filter(reply => reply.category == b)
    + @replies[reviewer][b].filter(reply => reply.category == a)
  (partner, count) = try commonest(splits.map(reply => reply.reviewer))
  if 4 * count > 3 * splits.size { partner } else { none }
}

// Returns the reviewer who is listed most often, and how often that is.
fn commonest(reviewers: [Size]) -> (Size, Int)? {
  var counts = Map<Size, Int>()
  for reviewer in reviewers { counts.increment(reviewer) }
  counts.entry_list().max_by(entry => entry.value).map(entry => (entry.key, entry.value))
}
