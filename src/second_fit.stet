// If one erratic reviewer, a hub, gives all the second opinions, the model can't tell who is wrong,
// and spreads the blame over everyone. So it's fitted again without them, and has to find that most
// of those who are left still mix the pair up.
import ./dawid_skene { Case, Vote }
import ./duels { Duels }
import ./pairs { Pair }
import ./tallies { Mixup, TallySheet }

// `prone` has those whom the first fit found prone. If none of them has a hub, the pair stands.
pub fn outlasts_hub(pair: Pair, prone: [Size], cases: [Case], duels: Duels) -> Bool {
  hub = duels.hub(prone, pair.mixup.truth, pair.mixup.chosen) else return true
  reviewer_count = pair.tallies.size
  left = cases.filter_map(case => on_pair_without(case, pair.mixup, hub))
  counts = dawid_skene.fit(left, reviewer_count, 2).counts
  tallies = TallySheet.of(counts, reviewer_count, 2).both_ways(Mixup { truth: 0, chosen: 1 })
  pairs.compare(tallies).team().is_mostly_prone()
}

// Returns the case as if the mixup's categories were the only ones, numbered 0 and 1, which makes a
// fit cheap. Returns none if that leaves nothing to compare.
fn on_pair_without(case: Case, mixup: Mixup, absent: Size) -> Case? {
  pair = [mixup.truth, mixup.chosen]
  known: Size? = if case.known is some(truth) { try pair.find(truth) } else { none }
  var votes = List<Vote>()
  for vote in case.votes {
    if vote.reviewer != absent and pair.find(vote.category) is some(category) {
      votes.push(Vote { ..vote, category })
    }
  }

  if votes.size + Int(known is not none) >= 2 { Case { votes, known } } else { none }
}
