// Weighs the evidence for one policy version, to find each item's answer and the doubtful ones.
import ./dawid_skene { Case, Counts, Estimate, Vote }
import ./decision { ItemNumber }
import ./evidence { Evidence, Item, Opinion }
import ./findings { Findings }
import ./habits { Cause }
import ./misses { Misses }
import ./names { Name }
import ./splits
import ./tallies { Mixup }

const sure_enough = 0.9

// An item is unchecked if only one person has judged it.
pub type Answer = expert(Opinion) | estimated(Estimate) | unchecked(Opinion)

pub fn Answer.category(self) -> Size {
  match self {
    :expert(opinion) | :unchecked(opinion) => opinion.category
    :estimated(estimate) => estimate.best
  }
}

// An estimate is contested if it's sure enough, but another category got at least as many votes.
pub type DoubtReason = uncertain | contested
pub data Doubt { item: ItemNumber, estimate: Estimate, reason: DoubtReason }

pub type Analysis {
  pub readonly evidence: Frozen<Evidence>,
  estimates: Map<ItemNumber, Estimate>,
  pub readonly doubts: List<Doubt>,  // the least certain first
  doubt_counts: Map<Name, Int>,
  pub readonly findings: Findings,
  pub readonly rounds: Int,
  pub readonly has_settled: Bool,
  sample: ProofOnly<Sample>,
  counts: ProofOnly<Counts>,
}
  claim @evidence.has_one_verdict_each()

  // Nobody is asked to look again at what an expert has answered.
  claim every doubt in @doubts {
    @evidence.items.get(doubt.item) is some(item) and item.expert is none
  }

  claim every name: Name {
    (@doubt_counts.get(name) else 0) == judged_by(@evidence, @doubts, name)
  }

  // No pair is said to confuse the team on the strength of one reviewer, or of a minority.
  claim every pair in @findings.confusions {
    pair.team.is_a_majority() and splits.outlasts_any_one(@evidence, pair.a, pair.b)
  }

  // A person is rated just if they gave a verdict on an item that someone else judged too.
  claim every name: Name {
    @findings.ratings.has(name) == has_shared_verdict(@evidence, name)
  }

  // Their rating comes from those verdicts. The estimator is shown each under that person's number,
  // it adds up the votes under each number, and the person's rating is made from those counts.
  claim @sample.is_of(@evidence)
  claim @counts.are_of(@sample.cases, @sample.reviewers.size, @evidence.policy.categories.size)
  claim every name, rating in @findings.ratings {
    @sample.reviewers.get(name) is some(reviewer)
      and rating.is_from(@counts, reviewer, @evidence.policy.categories.size)
  }

  // Where an expert has answered, the verdicts are counted against that answer.
  claim @counts.go_by_known_answers(@sample.cases)

spec fn has_shared_verdict(evidence: Evidence, name: Name) -> Bool {
  any _, item in evidence.items { item.has_verdict_by(name) and item.has_judge_besides(name) }
}

// How many of the doubts this person gave a verdict on.
spec fn judged_by(evidence: Evidence, doubts: [Doubt], name: Name) -> Int {
  doubts.count(doubt => evidence.items.get(doubt.item) is some(item) and item.has_verdict_by(name))
}

pub fn analyze(take evidence: Frozen<Evidence>) -> Analysis {
  proved require evidence.has_one_verdict_each()
  claim identical(result.evidence, old evidence)

  sample = Sample.of(evidence)
  fit = dawid_skene.fit(sample.cases, sample.reviewers.size, evidence.policy.categories.size)
  var estimates = Map<ItemNumber, Estimate>()
  for i, number in sample.numbers { estimates[number] = fit.estimates[i] }

  doubts = find_doubts(evidence, estimates)
  misses = Misses.of(evidence, estimates, Set.of(doubts.map(doubt => doubt.item)))
  Analysis {
    doubt_counts: count_doubts(evidence, doubts),
    doubts,
    findings: findings.study(evidence, sample.cases, fit, sample.reviewers.keys(), misses),
    evidence,
    estimates,
    rounds: fit.rounds,
    has_settled: fit.has_settled,
    sample: proof_only(sample),
    counts: proof_only(fit.counts),
  }
}

pub fn Analysis.shared_item_count(self) -> Size { @estimates.size }

pub fn Analysis.doubt_count(self, reviewer: Name) -> Int {
  claim result == judged_by(@evidence, @doubts, reviewer)

  @doubt_counts.get(reviewer) else 0
}

// Returns none if nobody has judged the item.
pub fn Analysis.answer(self, number: ItemNumber) -> Answer? {
  // An expert's answer outranks the estimate, whatever that is.
  claim if @evidence.items.get(number) is some(item) and item.expert is some(expert) {
    result is some(:expert(given)) and given == expert
  }

  item = try @evidence.items.get(number)
  if item.expert is some(expert) { return :expert(expert) }
  if @estimates.get(number) is some(estimate) { return :estimated(estimate) }
  :unchecked(item.verdicts.first() else panic("an item has a verdict or an expert answer"))
}

// Explains a verdict on an item. Returns none if it matches the answer, or if the item isn't
// shared.
pub fn Analysis.cause_of_dissent(self, number: ItemNumber, verdict: Opinion) -> Cause? {
  estimate = try @estimates.get(number)  // Where an expert has answered, this is their answer.
  if verdict.category == estimate.best { return none }
  cause = @findings.cause(verdict.judge, Mixup { truth: estimate.best, chosen: verdict.category })

  // If the answer is uncertain, the dissenter may well be right.
  if estimate.confidence < sure_enough and cause is not :guidance { :open } else { cause }
}

// All that the estimator is shown. No number or order in its cases depends on how a name is
// spelled, since even the order of a sum could break a tie.
type Sample {
  numbers: List<ItemNumber> = [],
  cases: List<Case> = [],
  reviewers: Map<Name, Size> = Map(),
}

fn Sample.of(evidence: Evidence) -> Sample {
  claim result.is_of(evidence)
  claim every name: Name {
    result.reviewers.has(name) == has_shared_verdict(evidence, name)
  }

  reviewers = number_reviewers(evidence)
  var sample = Sample { reviewers }
  for number, item in evidence.items {
    invariant every other: ItemNumber {
      sample.numbers.count_of(other) == Int(
        not _rest.has(other) and evidence.items.get(other) is some(earlier) and earlier.is_shared()
      )
    }

    if item.is_shared() { sample.add(number, item) }
  }

  sample
}

// Numbers the reviewers of shared items in the order of their records. Two who have the same record
// can swap numbers without changing any case.
pub fn number_reviewers(evidence: Evidence) -> Map<Name, Size> {
  claim is_numbered(result)
  claim every name: Name { result.has(name) == has_shared_verdict(evidence, name) }

  records = shared_records(evidence)
  var reviewers = Map<Name, Size>()
  for name in records.keys().sorted_by(name => records[name][..]) {
    _ = reviewers.get_or_insert(name, reviewers.size)
  }

  reviewers
}

// What each reviewer chose on each of their shared items.
fn shared_records(evidence: Evidence) -> Map<Name, List<(ItemNumber, Size)>> {
  claim every name: Name { result.has(name) == has_shared_verdict(evidence, name) }

  var records = Map<Name, List<(ItemNumber, Size)>>()
  for number, item in evidence.items {
    invariant every name, _ in records { has_shared_verdict(evidence, name) }
    invariant every done, earlier in evidence.items {
      if not _rest.has(done) and earlier.is_shared() {
        every verdict in earlier.verdicts { records.has(verdict.judge) }
      }
    }

    if not item.is_shared() { continue }

    spec before = records
    for at, verdict in item.verdicts {
      invariant every name: Name {
        records.has(name) == (before.has(name) or any i in 0..at { item.verdicts[i].judge == name })
      }

      records.get_or_insert(verdict.judge, []).push((number, verdict.category))
    }
  }

  records
}

// Whether it has each shared item once, and no other.
spec fn Sample.is_of(self, evidence: Evidence) -> Bool {
  is_numbered(@reviewers) and @shows(evidence) and every number: ItemNumber {
    @numbers.count_of(number) == Int(evidence.items.get(number) is some(item) and item.is_shared())
  }
}

spec fn Sample.shows(self, evidence: Evidence) -> Bool {
  @cases.size == @numbers.size and every i, number in @numbers {
    evidence.items.get(number) is some(item) and is_case_of(@cases[i], item, @reviewers)
  }
}

// Each reviewer's number is their position, so no two have the same one.
spec fn is_numbered(reviewers: Map<Name, Size>) -> Bool {
  every i, entry in reviewers.entry_list() { entry.value == i }
}

spec fn is_case_of(case: Case, item: Item, reviewers: Map<Name, Size>) -> Bool {
  case.known == item.expert?.category and are_votes_of(case.votes, item.verdicts, reviewers)
}

spec fn are_votes_of(votes: [Vote], verdicts: [Opinion], reviewers: Map<Name, Size>) -> Bool {
  every verdict in verdicts { reviewers.has(verdict.judge) }
    and is_permutation(votes, verdicts.map(verdict => {
      Vote { reviewer: reviewers.get(verdict.judge) else 0, category: verdict.category }
    }))
}

fn Sample.add(edit self, number: ItemNumber, item: Item) {
  // Nobody is rated on an item that no one else judged.
  proved require every verdict in item.verdicts { item.has_judge_besides(verdict.judge) }

  proved require every verdict in item.verdicts { @reviewers.has(verdict.judge) }
  claim @numbers == old @numbers + [number]
  claim @cases.last() is some(case)
    and @cases == old @cases + [case]
    and is_case_of(case, item, @reviewers)

  var votes = item.verdicts.map(verdict => {
    Vote { reviewer: @reviewers[verdict.judge], category: verdict.category }
  })

  votes.sort_by(vote => vote.reviewer)
  @numbers.push(number)
  @cases.push(Case { votes, known: item.expert?.category })
}

fn find_doubts(evidence: Evidence, estimates: Map<ItemNumber, Estimate>) -> List<Doubt> {
  claim every doubt in result {
    evidence.items.get(doubt.item) is some(item) and item.expert is none
  }

  var doubts = List<Doubt>()
  for number, estimate in estimates {
    item = evidence.items.get(number) else panic("only known items are estimated")
    if reason_to_doubt(item, estimate) is some(reason) {
      doubts.push(Doubt { item: number, estimate, reason })
    }
  }

  doubts.sort_by(doubt => (doubt.estimate.confidence, doubt.item))
  doubts
}

fn count_doubts(evidence: Evidence, doubts: [Doubt]) -> Map<Name, Int> {
  proved require evidence.has_one_verdict_each()
  claim every name: Name {
    (result.get(name) else 0) == judged_by(evidence, doubts, name)
  }

  var counts = Map<Name, Int>()
  for done, doubt in doubts {
    invariant every name: Name {
      (counts.get(name) else 0) == judged_by(evidence, doubts[..done], name)
    }

    spec before = counts
    verdicts = evidence.items[doubt.item].verdicts
    for at, verdict in verdicts {
      invariant every name: Name {
        (counts.get(name) else 0)
          == (before.get(name) else 0) + Int(any i in 0..at { verdicts[i].judge == name })
      }

      counts.increment(verdict.judge)
    }
  }

  counts
}

fn reason_to_doubt(item: Item, estimate: Estimate) -> DoubtReason? {
  // A duel is a doubt unless both of its verdicts are for the answer, so no miss is ever on one.
  claim if item.expert is none and item.verdicts.size == 2 and result is none {
    every verdict in item.verdicts { verdict.category == estimate.best }
  }

  if item.expert is not none { return none }
  if estimate.confidence < sure_enough { return :uncertain }

  support = item.votes_for(estimate.best)
  chosen = Set.of(item.verdicts.map(verdict => verdict.category))
  is_contested = chosen.any(rival => rival != estimate.best and item.votes_for(rival) >= support)

  if is_contested { :contested } else { none }
}
