// The Dawid-Skene method. It alternates between two estimates, each made from the other: how likely
// each category is to be an item's right answer, and how often each reviewer chooses each category
// when a given one is right. Reviewers and categories are numbered from 0 here.

pub const max_rounds = 200

// The estimates have settled once a round changes no rate by more than about this fraction of it.
const tolerance = 0.001

// Each reviewer starts with a few imaginary verdicts: this many for each possible error, and four
// right ones for each of those. So an error that we haven't seen is never impossible, and a handful
// of verdicts can't make anyone look perfect or hopeless.
const imaginary_errors = 0.5
const imaginary_odds = 4.0

pub data Vote { reviewer: Size, category: Size }

// One item. If its right answer is `known`, that's used in place of an estimate.
pub data Case { votes: List<Vote>, known: Size? = none } where votes.size > 0

// An item's two likeliest categories. `confidence` is the probability of the first.
pub data Estimate { best: Size, confidence: F64, runner_up: Size }

pub data Fit {
  estimates: List<Estimate>,  // one for each case
  counts: Counts,
  rounds: Int,
  has_settled: Bool,
}

// A number for each right answer, and one for each reviewer, chosen category and right answer.
type Grid { by_truth: List<F64>, cells: List<F64> }

// The expected numbers of items and of votes. An item that may be in either of two categories
// counts partly for each.
pub type Counts { grid: Grid }

// The logarithms of each category's share of the items, and of each reviewer's rates. Multiplying
// the rates themselves would underflow on an item that has many votes.
type Model { logs: Grid }

pub fn fit(cases: [Case], reviewer_count: Size, category_count: Size) -> Fit {
  require category_count >= 2

  var model = tally(cases, reviewer_count, category_count, (case, edit chances) => {
    share_votes(case, edit chances)
  }).model()

  var rounds = 0, has_settled = false
  while rounds < max_rounds and not has_settled {
    next = tally(cases, reviewer_count, category_count, (case, edit chances) => {
      model.weigh_votes(case, edit chances)
    }).model()

    has_settled = next.distance_from(model) < tolerance
    model = next
    rounds += 1
  }

  var estimates = List<Estimate>()
  counts = tally(cases, reviewer_count, category_count, (case, edit chances) => {
    model.weigh_votes(case, edit chances)
    estimates.push(likeliest(chances))
  })

  Fit { estimates, counts, rounds, has_settled }
}

// How many items of the category `truth` the reviewer is expected to have called `chosen`.
pub fn Counts.votes(self, reviewer: Size, truth: Size, chosen: Size) -> F64 {
  @grid.cells[@grid.start_of(Vote { reviewer, category: chosen }) + truth]
}

// How many items of the category `truth` the reviewer is expected to have judged.
pub fn Counts.seen(self, reviewer: Size, truth: Size) -> F64 {
  var total = 0.0
  for chosen in 0..@grid.by_truth.size { total += @votes(reviewer, truth, chosen) }
  total
}

// A vote's cells are side by side, one for each right answer, since the hot loops go along them.
fn Grid.start_of(self, vote: Vote) -> Int {
  (vote.reviewer * @by_truth.size + vote.category) * @by_truth.size
}

// ## From the reviewers' rates to the right answers
// Each of these sets `chances` to the probability of each category.

// The first guess, before anything is known about the reviewers.
fn share_votes(case: Case, edit chances: [F64]) {
  chances.fill(0.0)
  if case.known is some(truth) {
    chances[truth] = 1.0
  } else {
    for vote in case.votes { chances[vote.category] += 1.0 / F64(case.votes.size) }
  }
}

fn Model.weigh_votes(self, case: Case, edit chances: [F64]) {
  if case.known is not none { return share_votes(case, edit chances) }

  chances.copy_from(@logs.by_truth)
  for vote in case.votes {
    start = @logs.start_of(vote)
    add_to(edit chances, @logs.cells[start..start + chances.size])
  }

  highest = chances.max() else panic("there are at least two categories")
  for edit chance in chances { chance = (chance - highest).exp() }
  total = chances.sum()
  for edit chance in chances { chance /= total }
}

// A tie goes to the category with the lower number.
fn likeliest(chances: [F64]) -> Estimate {
  var best = 0, runner_up = 1
  for category in 1..chances.size {
    if chances[category] > chances[best] {
      (best, runner_up) = (category, best)
    } else if chances[category] > chances[runner_up] {
      runner_up = category
    }
  }

  Estimate { best, confidence: chances[best], runner_up }
}

// ## From the right answers to the reviewers' rates

// Calls `guess` once for each case, in order, and adds up the results.
fn tally(
  cases: [Case],
  reviewer_count: Size,
  category_count: Size,
  guess: fn(Case, edit [F64]),
) -> Counts {
  var chances = List.filled(category_count, 0.0)
  var grid = Grid {
    by_truth: List.filled(category_count, 0.0),
    cells: List.filled(reviewer_count * category_count * category_count, 0.0),
  }

  for case in cases {
    guess(case, edit chances)
    add_to(edit grid.by_truth, chances)
    for vote in case.votes {
      start = grid.start_of(vote)
      add_to(edit grid.cells[start..start + category_count], chances)
    }
  }

  Counts { grid }
}

fn Counts.model(take self) -> Model {
  var grid = take @grid
  size = grid.by_truth.size

  // Each category starts with one imaginary item, so none is ever ruled out.
  item_count = grid.by_truth.sum() + F64(size)
  for edit count in grid.by_truth { count = ((count + 1.0) / item_count).ln() }

  for start in 0..grid.cells.size by size * size {
    to_log_rates(edit grid.cells[start..start + size * size], size)
  }

  Model { logs: grid }
}

// Turns one reviewer's counts into the logarithms of their rates.
fn to_log_rates(edit cells: [F64], size: Size) {
  imaginary_right = imaginary_odds * imaginary_errors * F64(size - 1)
  for truth in 0..size {
    var total = 0.0
    for chosen in 0..size {
      edit cell = cells[chosen * size + truth]
      cell += if chosen == truth { imaginary_right } else { imaginary_errors }
      total += cell
    }

    for chosen in 0..size {
      edit cell = cells[chosen * size + truth]
      cell = (cell / total).ln()
    }
  }
}

fn Model.distance_from(self, other: Model) -> F64 {
  max(largest_gap(@logs.by_truth, other.logs.by_truth), largest_gap(@logs.cells, other.logs.cells))
}

fn largest_gap(these: [F64], those: [F64]) -> F64 {
  require these.size == those.size

  var largest = 0.0
  for i, value in these { largest = max(largest, (value - those[i]).abs()) }
  largest
}

simd fn add_to(edit totals: [F64], amounts: [F64]) {
  require totals.size == amounts.size

  for i in 0..totals.size { totals[i] += amounts[i] }
}
