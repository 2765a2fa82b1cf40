// Tells a reviewer's own habit from the other causes of a mixup. README.md gives these rules in a
// team lead's words.
import ./duels { Duels }
import ./fraction { Fraction, zero }
import ./luck { Luck }
import ./pairs { Pair, TypicalRates }
import ./tallies { min_items, Mixup, Tally }

// Everyone slips, so nobody is measured against a lower rate than this.
const min_norm = Fraction { numerator: 5, denominator: 100 }

// Why a reviewer makes a mixup.
pub type Cause =
  | habit     // They make it far more often than their colleagues do.
  | guidance  // It confuses the whole team.
  | open      // It happens often, but the evidence can't say whose fault that is.
  | slip      // It's occasional.

// Counts of the verdicts themselves, which have to bear out what the estimates say.
pub data PlainCounts { duels: Duels, luck: Luck }

// Why the reviewer makes the pair's mixup. `is_listed` is whether the pair confuses the whole team.
pub fn cause_of(pair: Pair, reviewer: Size, is_listed: Bool, plain: PlainCounts) -> Cause {
  require reviewer < pair.tallies.size
  spec own = pair.tallies[reviewer]

  // Nobody is said to have a habit for a few mistakes, or for a rare one.
  claim if result is :habit {
    own.one_way.made >= 5 and 10 * own.one_way.made >= own.one_way.seen
  }

  // Nor is anyone who has no colleague to be compared with.
  claim if result is :habit { pair.typical.one_way is not none }

  // Nor is anyone who mixes the pair up no more than the team does, in its two directions together.
  claim if result is :habit and own.one_way.telling_rate() is some(rate) {
    rate.exceeds(pair.typical.pair_rate.minus(own.other_way.telling_rate() else zero))
  }

  // What confuses the whole team is never put down to a slip, and nothing else to the guidance.
  claim if is_listed { result is :habit | :guidance } else { result is not :guidance }

  if is_habit(pair, reviewer, plain) { return :habit }
  if is_listed { return :guidance }
  if pair.tallies[reviewer].one_way.is_frequent() { :open } else { :slip }
}

// This is the whole rule for a habit. The slow tests come last.
fn is_habit(pair: Pair, reviewer: Size, plain: PlainCounts) -> Bool {
  own = pair.tallies[reviewer]
  norm = norm_for(own.other_way, pair.typical) else return false
  own.one_way.is_frequent()
    and stands_out(own.one_way, norm)
    and is_beyond_luck(pair, reviewer, norm, plain.luck)
    and is_borne_out(pair.mixup, reviewer, plain.duels)
}

// The rate that a reviewer is measured against, given their own record in the other direction.
// Where everyone guesses, each leans their own way, so they're allowed whatever part of the pair's
// rate they haven't used up there. Returns none if the typical rate is unknown.
fn norm_for(other_way: Tally, typical: TypicalRates) -> Fraction? {
  unused = typical.pair_rate.minus(other_way.telling_rate() else zero)
  unused.at_least(try typical.one_way).at_least(min_norm)
}

// Whether it's made at least twice as often as the norm, and on at least five more items.
fn stands_out(tally: Tally, norm: Fraction) -> Bool {
  claim if result and tally.telling_rate() is some(own) { own.exceeds(norm) }

  expected = norm.numerator * tally.seen
  tally.made * norm.denominator >= max(2 * expected, expected + min_items * norm.denominator)
}

// Colleagues who stand out too are left out of the comparison, or a busy one's habit would hide
// this reviewer's.
fn is_beyond_luck(pair: Pair, reviewer: Size, norm: Fraction, luck: Luck) -> Bool {
  luck.is_ruled_out(reviewer, pair.mixup, other => stands_out(pair.tallies[other].one_way, norm))
}

// The model shares out the blame for a duel by guesswork. So a habit also has to show in the plain
// counts, either of the reviewer's other items or of their duels.
fn is_borne_out(mixup: Mixup, reviewer: Size, duels: Duels) -> Bool {
  choices = duels.choices_elsewhere(reviewer, mixup.truth)
  Tally { made: choices.count(choice => choice == mixup.chosen), seen: choices.size }.is_frequent()
    or duels.single_out(reviewer, mixup.truth, mixup.chosen)
}
