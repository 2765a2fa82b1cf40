// Tells a reviewer's own habit from the other causes of a mixup.
import ./duels { Duels }
import ./fraction { Fraction, zero }
import ./luck { Luck }
import ./tallies { BothWays, min_items, Mixup, Tally }

// Everyone slips, so nobody is measured against a lower rate than this.
const min_norm = Fraction { numerator: 5, denominator: 100 }

// Why a reviewer makes a mixup.
pub type Cause =
  | habit     // They make it far more often than their colleagues do.
  | guidance  // It confuses the whole team.
  | open      // It happens often, but the evidence can't say whose fault that is.
  | slip      // It's occasional.

// What a reviewer is measured against. `pair_rate` is the typical rate in both directions together.
pub data Norm { typical: Fraction?, pair_rate: Fraction, is_team_wide: Bool }

// Takes the reviewer's own record in the other direction. Where everyone guesses, each leans their
// own way, so they're allowed whatever part of the pair's rate they haven't used up there.
pub fn Norm.rate_for(self, other_way: Tally) -> Fraction {
  unused = @pair_rate.minus(other_way.telling_rate() else zero)
  unused.at_least(@typical else zero).at_least(min_norm)
}

// Whether it's made at least twice as often as the norm, and on at least five more items.
fn stands_out(tally: Tally, norm: Fraction) -> Bool {
  claim if result and tally.telling_rate() is some(own) { own.exceeds(norm) }

  expected = norm.numerator * tally.seen
  tally.made * norm.denominator >= max(2 * expected, expected + min_items * norm.denominator)
}

// Colleagues who stand out too are left out of the comparison, or a busy one's habit would hide
// this reviewer's.
pub fn is_beyond_luck(
  luck: Luck,
  reviewer: Size,
  mixup: Mixup,
  tallies: [BothWays],
  norm: Fraction,
) -> Bool {
  not luck.could_explain(reviewer, mixup.truth, mixup.chosen, other => {
    not stands_out(tallies[other].one_way, norm)
  })
}

// The model shares out the blame for a duel by guesswork. So a habit also has to show in the plain
// counts, either of the reviewer's other items or of their duels.
pub fn is_borne_out(duels: Duels, reviewer: Size, mixup: Mixup) -> Bool {
  choices = duels.choices_elsewhere(reviewer, mixup.truth)
  Tally { made: choices.count(choice => choice == mixup.chosen), seen: choices.size }.is_frequent()
    or duels.single_out(reviewer, mixup.truth, mixup.chosen)
}

// `is_confirmed` may be slow, so it's only asked about what looks like a habit.
pub fn cause_of(tally: Tally, other_way: Tally, norm: Norm, is_confirmed: fn() -> Bool) -> Cause {
  // Nobody is said to have a habit for a few mistakes, or for a rare one.
  claim if result is :habit { tally.made >= 5 and 10 * tally.made >= tally.seen }

  // Nor is anyone who has no colleague to be compared with.
  claim if result is :habit { norm.typical is not none }

  // Nor is anyone who mixes the pair up no more than the team does, in its two directions together.
  claim if result is :habit and tally.telling_rate() is some(own) {
    own.exceeds(norm.pair_rate.minus(other_way.telling_rate() else zero))
  }

  // What confuses the whole team is never put down to a slip, and nothing else to the guidance.
  claim if norm.is_team_wide { result is :habit | :guidance } else { result is not :guidance }

  is_excessive = stands_out(tally, norm.rate_for(other_way))
  if tally.is_frequent() and is_excessive and norm.typical is not none and is_confirmed() {
    return :habit
  }

  if norm.is_team_wide { return :guidance }
  if tally.is_frequent() { :open } else { :slip }
}
