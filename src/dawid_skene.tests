import random
import ./teams { OneOfThree }

// Reviewer i chose `choices[i]`.
fn case_of(choices: [Int]) -> Case {
  Case { votes: List.filled_by(choices.size, i => Vote { reviewer: i, category: choices[i] }) }
}

// A slow model of the fit, with our own first guess and adjusted mixes. It multiplies the rates
// plainly, and shares no code with the fit. Returns the probability of each category for each case.
fn slow_model(cases: [Case], reviewers: Size, categories: Size, rounds: Int) -> List<List<F64>> {
  var chances = cases.map(case => List.filled_by(categories, truth => {
    if case.known is some(known) { return F64(Int(truth == known)) }
    support = List.filled_by(categories, it => case.votes.count(vote => vote.category == it))
    F64(Int(support[truth] == support.max())) / F64(support.count(it => it == support.max()))
  }))

  var adjusted = List.filled(reviewers, scaled_to_one(List.filled(categories, 1.0)))
  for round in 0..rounds {
    var counts = List.filled(reviewers, List.filled_by(categories, truth => {
      List.filled_by(categories, chosen => if chosen == truth {
        2.0 * F64(categories - 1)
      } else {
        0.5
      })
    }))

    for i, case in cases {
      for vote in case.votes {
        for truth in 0..categories {
          counts[vote.reviewer][truth][vote.category] += chances[i][truth]
        }
      }
    }

    shares =
      scaled_to_one(List.filled_by(categories, it => 1.0 + chances.map(row => row[it]).sum()))
    imaginary = shares.map(share => min(5.0 * F64(categories) * share, 1.5))
    priors = cases.map(case => harmonic_mean(case, adjusted))
    for reviewer, edit mix in adjusted {
      var seen = copy imaginary
      var predicted = List.filled_by(categories, it => imaginary[it] * mix[it] / shares[it])
      for i, case in cases {
        if not case.votes.any(vote => vote.reviewer == reviewer) { continue }
        for truth in 0..categories {
          seen[truth] += chances[i][truth]
          predicted[truth] += priors[i][truth]
        }
      }

      corrected = List.filled_by(categories, it => mix[it] * seen[it] / predicted[it])
      mix = scaled_to_one(if round == 0 { seen } else { corrected })
    }

    for i, case in cases {
      if case.known is not none { continue }
      var weights = harmonic_mean(case, adjusted)
      for vote in case.votes {
        for truth, row in counts[vote.reviewer] { weights[truth] *= row[vote.category] / row.sum() }
      }

      chances[i] = scaled_to_one(weights)
    }
  }

  chances
}

fn harmonic_mean(case: Case, mixes: [List<F64>]) -> List<F64> {
  scaled_to_one(List.filled_by(mixes[0].size, truth => {
    1.0 / case.votes.map(vote => 1.0 / mixes[vote.reviewer][truth]).sum()
  }))
}

fn scaled_to_one(weights: [F64]) -> List<F64> { weights.map(weight => weight / weights.sum()) }

test "the fit is the slow model's" (drawn: [(OneOfThree, OneOfThree?, OneOfThree?, OneOfThree?)]) {
  cases = drawn.map(((first, second, third, known)) => {
    var case = Case { ..case_of([first]), known: known.map(truth => Size(truth)) }
    if second is some(category) { case.votes.push(Vote { reviewer: 1, category }) }
    if third is some(category) { case.votes.push(Vote { reviewer: 2, category }) }
    case
  })

  found = fit(cases, 3, 3)
  expected = slow_model(cases, 3, 3, found.rounds + 1)
  expect found.estimates.size == cases.size
  for i, estimate in found.estimates {
    ranked = expected[i].sorted_by(chance => -chance)
    expect estimate.best != estimate.runner_up
    expect (estimate.confidence - ranked[0]).abs() < 1e-6
    expect (expected[i][estimate.best] - ranked[0]).abs() < 1e-6
    expect (expected[i][estimate.runner_up] - ranked[1]).abs() < 1e-6
  }

  var ones_called_two = 0.0
  for i, (first, _, _, _) in drawn {
    if first == 2 { ones_called_two += expected[i][1] }
  }

  expect (found.counts.votes(0, truth: 1, chosen: 2) - ones_called_two).abs() < 1e-6
}

test "the fit is the slow model's however many votes an item has" {
  reviewer_count = each(max_factors, max_factors + 1, 3 * max_factors)
  var rng = random.new(1)
  cases = List.filled_by(6, _ => case_of(List.filled_by(reviewer_count, _ => rng.below(3))))
  found = fit(cases, reviewer_count, 3)
  expected = slow_model(cases, reviewer_count, 3, found.rounds + 1)
  for truth in 0..3 {
    for chosen in 0..3 {
      own = [0, 1, 2, 3, 4, 5].filter(i => cases[i].votes[0].category == chosen)
      count = own.map(i => expected[i][truth]).sum()
      expect (found.counts.votes(0, truth, chosen) - count).abs() <= 1e-6 * count
    }
  }
}

test "it learns who is careful, and so beats a majority vote" {
  accuracies = [0.95, 0.95, 0.45, 0.45, 0.45]
  var rng = random.new(1)
  truths = List.filled_by(2_000, _ => rng.below(3))
  cases = truths.map(truth => case_of(accuracies.map(accuracy => {
    if rng.float() < accuracy { truth } else { (truth + 1 + rng.below(2)) % 3 }
  })))

  found = fit(cases, 5, 3)
  var right = 0, majority_right = 0
  for i, case in cases {
    majority = [0, 1, 2].max_by(category => case.votes.count(vote => vote.category == category))
    right += Int(found.estimates[i].best == truths[i])
    majority_right += Int(majority == truths[i])
  }

  expect found.has_settled
  expect right > 1_880 and majority_right < 1_820
  for reviewer, accuracy in accuracies {
    agreed = [0, 1, 2].map(truth => found.counts.votes(reviewer, truth, truth)).sum()
    expect (agreed / 2_000.0 - accuracy).abs() < 0.03
  }
}

test "known answers teach it to trust one reviewer over two" {
  var cases = List<Case>()
  for _ in 0..30 {
    cases.push(Case { ..case_of([0, 0, 1]), known: 1 })
    cases.push(Case { ..case_of([0, 0, 0]), known: 0 })
  }

  cases.push(case_of([0, 0, 1]))
  estimates = fit(cases, 3, 2).estimates
  expect estimates[0].best == 1 and estimates[0].confidence == 1.0
  expect estimates[60].best == 1 and estimates[60].confidence > 0.9
}

test "an even split between strangers is a toss-up, however many categories there are" {
  estimate = fit([case_of([1, 0])], 2, each(2, 5, 64)).estimates[0]
  expect [estimate.best, estimate.runner_up].sorted() == [0, 1]
  expect 0.3 < estimate.confidence < 0.501
}

test "two thousand votes on one item don't underflow" {
  estimate = fit([case_of(List.filled_by(2_000, i => Int(i >= 900)))], 2_000, 2).estimates[0]
  expect estimate.best == 1 and 0.99 < estimate.confidence <= 1.0
}

expect fit([], 0, 2).estimates.is_empty()
