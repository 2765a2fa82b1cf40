// The Dawid-Skene method. It alternates between two estimates, each made from the other: how likely
// each category is to be an item's right answer, and how often each reviewer chooses each category
// when a given one is right. Reviewers and categories are numbered from 0 here.
//
// The usual form assumes that all reviewers get the same mix of categories. Where they don't, it
// relabels one team's items until they do. So here each reviewer has a mix of their own.

pub const max_rounds = 200

// The estimates have settled once a round changes no rate by more than about this fraction of it.
const tolerance = 0.001

// Each reviewer starts with a few imaginary verdicts: this many for each possible error, and four
// right ones for each of those. So an error that we haven't seen is never impossible, and a handful
// of verdicts can't make anyone look perfect or hopeless.
const imaginary_errors = 0.5
const imaginary_odds = 4.0

// Each reviewer's mix starts with this many imaginary items for each category that there is. They
// have the mix of all the items, except that no category gets more than a few. Otherwise a large
// queue's usual category would draw a small queue's answers to it.
const imaginary_items = 5.0
const max_imaginary_items = 1.5

// The product of this many rates can't underflow, since none is under one in ten million.
const max_factors = 24

pub data Vote { reviewer: Size, category: Size }

// One item. If its right answer is `known`, that's used in place of an estimate.
pub data Case { votes: List<Vote>, known: Size? = none } where votes.size > 0

// Marks each leading category with 1, and the others with 0. The known answer leads, or else each
// category that no other has more votes than.
pub fn Case.mark_leaders(self, edit marks: [F64]) {
  claim goes_by_known_answer(self, marks)

  marks.fill(0.0)
  if @known is some(truth) {
    marks[truth] = 1.0
  } else {
    for vote in @votes { marks[vote.category] += 1.0 }
    most = marks.max() else panic("there are at least two categories")
    for edit mark in marks {
      mark = if mark == most { 1.0 } else { 0.0 }
    }
  }
}

// An item's two likeliest categories. `confidence` is the probability of the first.
pub data Estimate { best: Size, confidence: F64, runner_up: Size }

pub data Fit {
  estimates: List<Estimate>,  // one for each case
  counts: Counts,
  rounds: Int,
  has_settled: Bool,
}

// The expected number of items with each right answer, and a cell for the expected number of votes
// with each reviewer, chosen category and right answer. An item that may be in either of two
// categories counts partly for each.
type Sums { by_truth: List<F64>, cells: List<F64> }

// Sums, along with the guesses that they add up, which only the proofs look at.
pub type Counts { sums: Sums, guesses: ProofOnly<List<Guess>> }

// A case's votes, and the probability that it was given for each category.
spec data Guess { votes: List<Vote>, chances: List<F64> }

type Model {
  rates: List<F64>,  // for each of the sums' cells, the chance of that vote on such an item
  mixes: List<Mix>,
  shares: List<F64>,  // each category's share of all the items
}

// A reviewer's rarity for a category is n if one in n of their items belongs to it. Items are
// predicted from the `adjusted` rarities.
type Mix { rarities: List<F64>, adjusted: List<F64> }

pub fn fit(cases: [Case], reviewer_count: Size, category_count: Size) -> Fit {
  require category_count >= 2

  // A category that was out of range would be counted for the next reviewer.
  require cases.all(case => case.votes.all(vote => vote.category < category_count))

  claim result.counts.are_of(cases, reviewer_count, category_count)
  claim result.counts.go_by_known_answers(cases)

  var model = tally(cases, reviewer_count, category_count, (case, edit chances) => {
    follow_majority(case, edit chances)
  }).model()

  var priors = List.filled(category_count, 0.0)
  var rounds = 0, has_settled = false
  while rounds < max_rounds and not has_settled {
    var predicted = List.filled(reviewer_count, List.filled(category_count, 0.0))
    var next = tally(cases, reviewer_count, category_count, (case, edit chances) => {
      model.predict(case.votes, edit priors)
      for vote in case.votes { add_to(edit predicted[vote.reviewer], priors) }
      model.weigh_votes(case, priors, edit chances)
    }).model()

    for reviewer, edit mix in next.mixes {
      mix.adjust(model.mixes[reviewer], predicted[reviewer], next.shares)
    }

    has_settled = next.distance_from(model) < tolerance
    model = next
    rounds += 1
  }

  var estimates = List<Estimate>()
  counts = tally(cases, reviewer_count, category_count, (case, edit chances) => {
    model.predict(case.votes, edit priors)
    model.weigh_votes(case, priors, edit chances)
    estimates.push(likeliest(chances))
  })

  Fit { estimates, counts, rounds, has_settled }
}

// How many items of the category `truth` the reviewer is expected to have called `chosen`.
pub fn Counts.votes(self, reviewer: Size, truth: Size, chosen: Size) -> F64 {
  claim identical(result, @cell(reviewer, truth, chosen))

  @sums.cells[start_of(Vote { reviewer, category: chosen }, @sums.by_truth.size) + truth]
}

// How many items of the category `truth` the reviewer is expected to have judged.
pub fn Counts.seen(self, reviewer: Size, truth: Size) -> F64 {
  claim identical(result, @row_total(reviewer, truth))

  var total = 0.0
  for chosen in 0..@sums.by_truth.size { total += @votes(reviewer, truth, chosen) }
  total
}

// A vote's cells are side by side, one for each right answer, since the hot loops go along them.
fn start_of(vote: Vote, category_count: Size) -> Int {
  (vote.reviewer * category_count + vote.category) * category_count
}

// ## From the reviewers' rates to the right answers
// `chances` is set to the probability of each category.

// The first guess, before anything is known about the reviewers. An outvoted category gets no
// share, since one careless reviewer's shares could outnumber all the real items of a rare one.
fn follow_majority(case: Case, edit chances: [F64]) {
  claim goes_by_known_answer(case, chances)

  case.mark_leaders(edit chances)
  if case.known is none { normalize(edit chances) }
}

fn Model.weigh_votes(self, case: Case, priors: [F64], edit chances: [F64]) {
  claim goes_by_known_answer(case, chances)

  if case.known is not none { return case.mark_leaders(edit chances) }

  if case.votes.size <= max_factors {
    @multiply_rates(case.votes, edit chances)
  } else {
    @multiply_many_rates(case.votes, edit chances)
  }

  multiply_by(edit chances, priors)
  normalize(edit chances)
}

fn Model.multiply_rates(self, votes: [Vote], edit products: [F64]) {
  products.fill(1.0)
  for vote in votes {
    start = start_of(vote, products.size)
    multiply_by(edit products, @rates[start..start + products.size])
  }
}

// This goes by way of logarithms, which are slow, and scales the highest product to 1.
fn Model.multiply_many_rates(self, votes: [Vote], edit products: [F64]) {
  var logs = List.filled(products.size, 0.0)
  for part in votes.chunks(max_factors) {
    @multiply_rates(part, edit products)
    add_to(edit logs, products.map(product => product.ln()))
  }

  highest = logs.max() else panic("there are at least two categories")
  for category, log in logs { products[category] = (log - highest).exp() }
}

// Goes by who judged the item, and not by what they chose. A category gets the harmonic mean of its
// shares in their mixes. The item went to all of them, so it's unlikely to be in a category that
// even one of them hardly ever gets.
fn Model.predict(self, votes: [Vote], edit chances: [F64]) {
  chances.fill(0.0)
  for vote in votes { add_to(edit chances, @mixes[vote.reviewer].adjusted) }
  for edit chance in chances { chance = 1.0 / chance }
  normalize(edit chances)
}

fn normalize(edit chances: [F64]) {
  total = chances.sum()
  for edit chance in chances { chance /= total }
}

// A tie goes to the category with the lower number.
fn likeliest(chances: [F64]) -> Estimate {
  var best = 0, runner_up = 1
  for category in 1..chances.size {
    if chances[category] > chances[best] {
      (best, runner_up) = (category, best)
    } else if chances[category] > chances[runner_up] {
      runner_up = category
    }
  }

  Estimate { best, confidence: chances[best], runner_up }
}

// ## From the right answers to the reviewers' rates

// Calls `guess` once for each case, in order, and adds up the results.
fn tally(
  cases: [Case],
  reviewer_count: Size,
  category_count: Size,
  guess: fn(Case, edit [F64]),
) -> Counts {
  proved require every case in cases {
    every vote in case.votes { vote.category < category_count }
  }

  claim result.are_of(cases, reviewer_count, category_count)

  var chances = List.filled(category_count, 0.0)
  var sums = Sums {
    by_truth: List.filled(category_count, 0.0),
    cells: List.filled(reviewer_count * category_count * category_count, 0.0),
  }

  spec var guesses: List<Guess> = []
  for done, case in cases {
    invariant guesses.size == done and every i in 0..done { guesses[i].votes == cases[i].votes }

    // The sums have each vote of the cases so far, once.
    invariant sums.adds_up(guesses, reviewer_count)

    guess(case, edit chances)
    add_to(edit sums.by_truth, chances)
    sums.add_votes(case.votes, chances)
    spec guesses = guesses + [Guess { votes: case.votes, chances }]
  }

  Counts { sums, guesses: proof_only(guesses) }
}

fn Sums.add_votes(edit self, votes: [Vote], chances: [F64]) {
  proved require chances.size == @by_truth.size
  proved require every vote in votes { vote.category < chances.size }
  claim @by_truth.size == chances.size
  claim every other: Vote {
    every truth in 0..chances.size {
      if other.category < chances.size {
        identical(
          @cell(other, truth),
          plus_each((old self).cell(other, truth), votes, other, chances[truth]),
        )
      }
    }
  }

  for vote in votes { @add_vote(vote, chances) }
}

fn Sums.add_vote(edit self, vote: Vote, chances: [F64]) {
  proved require chances.size == @by_truth.size and vote.category < chances.size
  claim @by_truth.size == chances.size
  claim every other: Vote {
    every truth in 0..chances.size {
      if other.category < chances.size {
        identical(
          @cell(other, truth),
          if other == vote {
            (old self).cell(other, truth) + chances[truth]
          } else {
            (old self).cell(other, truth)
          },
        )
      }
    }
  }

  start = start_of(vote, @by_truth.size)
  add_to(edit @cells[start..start + chances.size], chances)
}

fn Counts.model(take self) -> Model {
  by_truth = take @sums.by_truth
  size = by_truth.size

  // Each category starts with one imaginary item, so none is ever ruled out.
  item_count = by_truth.sum() + F64(size)
  shares = by_truth.map(count => (count + 1.0) / item_count)

  // There may be millions of cells, so they're turned into rates where they are, in one pass.
  var cells = take @sums.cells, mixes = List<Mix>()
  for start in 0..cells.size by size * size {
    rarities = rarities_in(cells[start..start + size * size], shares)
    mixes.push(Mix { rarities, adjusted: rarities })
    to_rates(edit cells[start..start + size * size], size)
  }

  Model { rates: cells, mixes, shares }
}

// Takes one reviewer's counts, and each category's share of all the items.
fn rarities_in(cells: [F64], shares: [F64]) -> List<F64> {
  var seen = shares.map(share => imaginary_weight(share, shares.size) * share)
  for by_truth in cells.chunks(shares.size) { add_to(edit seen, by_truth) }
  total = seen.sum()
  seen.map(count => total / count)
}

// A category that has this share of all the items gets that share of this many imaginary ones.
fn imaginary_weight(share: F64, category_count: Size) -> F64 {
  min(imaginary_items * F64(category_count), max_imaginary_items / share)
}

// Someone who works in two queues has the mix of neither, and so would predict items in each that
// aren't there. The model would find those among their errors, and blame whoever outvoted them. So
// each round makes a category rarer if the `earlier` model `predicted` more items of it than this
// reviewer had, and commoner if it predicted fewer.
fn Mix.adjust(edit self, earlier: Mix, predicted: [F64], shares: [F64]) {
  for category, rarity in earlier.adjusted {
    imagined = imaginary_weight(shares[category], shares.size) / rarity
    excess = (predicted[category] + imagined) * @rarities[category]
    @adjusted[category] = rarity * excess
  }

  total_share = @adjusted.map(rarity => 1.0 / rarity).sum()
  for edit rarity in @adjusted { rarity *= total_share }
}

// Turns one reviewer's counts into their rates.
fn to_rates(edit cells: [F64], size: Size) {
  imaginary_right = imaginary_odds * imaginary_errors * F64(size - 1)
  for truth in 0..size {
    var total = 0.0
    for chosen in 0..size {
      edit cell = cells[chosen * size + truth]
      cell += if chosen == truth { imaginary_right } else { imaginary_errors }
      total += cell
    }

    for chosen in 0..size { cells[chosen * size + truth] /= total }
  }
}

fn Model.distance_from(self, other: Model) -> F64 {
  max(largest_gap(@rarities(), other.rarities()), largest_gap(@rates, other.rates))
}

fn Model.rarities(self) -> List<F64> { @mixes.flat_map(mix => mix.rarities) }

// Each gap is a fraction of the value in `those`.
fn largest_gap(these: [F64], those: [F64]) -> F64 {
  require these.size == those.size

  var largest = 0.0
  for i, value in these { largest = max(largest, (value / those[i] - 1.0).abs()) }
  largest
}

simd fn add_to(edit totals: [F64], amounts: [F64]) {
  require totals.size == amounts.size
  claim every i in 0..totals.size { identical(totals[i], (old totals)[i] + amounts[i]) }

  for i in 0..totals.size { totals[i] += amounts[i] }
}

simd fn multiply_by(edit products: [F64], factors: [F64]) {
  require products.size == factors.size

  for i in 0..products.size { products[i] *= factors[i] }
}

// ## What the counts add up

// Whether each reviewer's counts add up their own votes in these cases, each once, and no others.
pub spec fn Counts.are_of(self, cases: [Case], reviewer_count: Size, category_count: Size) -> Bool {
  @guesses.size == cases.size
    and every i, case in cases { @guesses[i].votes == case.votes }
    and @sums.by_truth.size == category_count
    and @sums.adds_up(@guesses, reviewer_count)
}

pub spec fn Counts.go_by_known_answers(self, cases: [Case]) -> Bool {
  every i, case in cases {
    @guesses.get(i) is some(guess) and goes_by_known_answer(case, guess.chances)
  }
}

// A known answer is certain, whatever the votes are.
spec fn goes_by_known_answer(case: Case, chances: [F64]) -> Bool {
  if case.known is some(known) {
    every truth, chance in chances {
      identical(chance, if truth == known { 1.0 } else { 0.0 })
    }
  } else {
    true
  }
}

spec fn Sums.adds_up(self, guesses: [Guess], reviewer_count: Size) -> Bool {
  every vote: Vote {
    every truth in 0..@by_truth.size {
      if vote.reviewer < reviewer_count and vote.category < @by_truth.size {
        identical(@cell(vote, truth), weight(guesses, vote, truth))
      }
    }
  }
}

// The probability of `truth`, added up over the cases that have this vote.
spec fn weight(guesses: [Guess], vote: Vote, truth: Int) -> F64 {
  last = guesses.last() else return 0.0
  earlier = weight(guesses[..guesses.size - 1], vote, truth)
  plus_each(earlier, last.votes, vote, last.chances.get(truth) else 0.0)
}

// Adds `chance` to `total` for each time that `votes` has this vote.
spec fn plus_each(total: F64, votes: [Vote], vote: Vote, chance: F64) -> F64 {
  last = votes.last() else return total
  earlier = plus_each(total, votes[..votes.size - 1], vote, chance)
  if last == vote { earlier + chance } else { earlier }
}

pub spec fn Counts.cell(self, reviewer: Size, truth: Size, chosen: Size) -> F64 {
  @sums.cell(Vote { reviewer, category: chosen }, truth)
}

// The reviewer's cells for one right answer, added up over all that they might have chosen.
pub spec fn Counts.row_total(self, reviewer: Size, truth: Size) -> F64 {
  @total_below(reviewer, truth, @sums.by_truth.size)
}

spec fn Counts.total_below(self, reviewer: Size, truth: Size, end: Size) -> F64 {
  if end == 0 { return 0.0 }
  @total_below(reviewer, truth, end - 1) + @cell(reviewer, truth, end - 1)
}

spec fn Sums.cell(self, vote: Vote, truth: Int) -> F64 {
  @cells.get(first_cell(vote, @by_truth.size) + truth) else 0.0
}

spec fn first_cell(vote: Vote, size: Int) -> Int { (vote.reviewer * size + vote.category) * size }
