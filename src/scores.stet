// Learns what each option is worth to one member.
//
// To her, a lunch's value is the sum of its options' worths less its price, and she picks the lunch
// with more value, give or take some noise. So worths are in money. What we believe about them is a
// normal distribution, which each answer moves and narrows (Bayesian probit regression, by assumed
// density filtering).
import math
import random { Rng }
import ./design { Design, Lunch }

// In the same unit as a price.
pub type Money = Decimal(2)

// `would_buy` is about the chosen lunch, and is none in a study that doesn't ask.
pub data Answer { chosen: Lunch, rejected: Lunch, would_buy: Bool? = none }

pub fn Answer.is_about(self, a: Lunch, b: Lunch) -> Bool {
  (@chosen == a and @rejected == b) or (@chosen == b and @rejected == a)
}

// By feature and then by option. Each is relative to the average option of its feature.
pub data Scores { worths: List<List<Money>> }

pub fn neutral(design: Design) -> Scores {
  Scores {
    worths: design.features.map(feature => List.filled(feature.options.size, Money.units(0))),
  }
}

pub fn Scores.value_of(self, lunch: Lunch) -> Money {
  var value = Money.units(-100 * lunch.price)
  for feature, option in lunch.options { value += @worths[feature][option] }
  value
}

// These two are standard deviations, as fractions of the study's highest price. The first is of an
// option's worth before she has answered, and the second is of the noise in one comparison.
const prior_spread = 0.2
const noise_spread = 0.1

// How often she taps the wrong lunch. This keeps one surprising answer from wrecking her scores.
const slip_rate = 0.02

// Every option has a slot in `means`, and a row and a column in `covariance`.
pub type Beliefs {
  first_slots: List<Int>,  // by feature, and then one past the last
  means: List<F64>,
  covariance: List<List<F64>>,
  pub readonly noise: F64,
}

// What we expect of a member before she answers. `variance` is that of each worth.
pub data Prior { typical: Scores, variance: F64 }

pub fn first_guess(design: Design) -> Prior {
  Prior { typical: neutral(design), variance: (prior_spread * top_price(design)).powi(2) }
}

pub fn top_price(design: Design) -> F64 {
  F64(design.prices.max() else panic("a design has a price"))
}

// What these answers say about her, with the earliest first.
pub fn learn(design: Design, answers: [Answer]) -> Beliefs {
  learn_from(first_guess(design), design, answers)
}

pub fn learn_from(prior: Prior, design: Design, answers: [Answer]) -> Beliefs {
  var beliefs = before_answers(prior, design)
  for answer in answers { beliefs.update(answer) }
  beliefs
}

fn Scores.by_slot(self) -> List<F64> {
  @worths.flat_map(row => row.map(worth => F64(worth.units) / 100.0))
}

fn before_answers(prior: Prior, design: Design) -> Beliefs {
  var first_slots: List<Int> = [0], size = 0
  for feature in design.features {
    size += feature.options.size
    first_slots.push(size)
  }

  var covariance = List.filled(size, List.filled(size, 0.0))
  for slot in 0..size { covariance[slot][slot] = prior.variance }
  Beliefs {
    first_slots,
    means: prior.typical.by_slot(),
    covariance,
    noise: noise_spread * top_price(design),
  }
}

// The sum of `amounts` over the slots of `a`'s options, less the same for `b`.
fn Beliefs.difference(self, amounts: [F64], a: Lunch, b: Lunch) -> F64 {
  var total = 0.0
  for feature, option in a.options {
    first = @first_slots[feature]
    total += amounts[first + option] - amounts[first + b.options[feature]]
  }

  total
}

// How much more value `a` is expected to have for her than `b`.
pub fn Beliefs.lead(self, a: Lunch, b: Lunch) -> F64 {
  @difference(@means, a, b) - F64(a.price - b.price)
}

// The variance of that lead. The larger it is, the more her answer would teach us.
pub fn Beliefs.doubt(self, a: Lunch, b: Lunch) -> F64 {
  var total = 0.0
  for feature, option in a.options {
    first = @first_slots[feature]
    total += @difference(@covariance[first + option], a, b)
    total -= @difference(@covariance[first + b.options[feature]], a, b)
  }

  total
}

fn Beliefs.update(edit self, answer: Answer) {
  Answer { chosen, rejected, .. } = answer
  spread = (@doubt(chosen, rejected) + @noise.powi(2)).sqrt()
  z = @lead(chosen, rejected) / spread
  likelihood = slip_rate + (1.0 - 2.0 * slip_rate) * normal_below(z)
  surprise = (1.0 - 2.0 * slip_rate) * normal_density(z) / likelihood
  narrowing = surprise * (surprise + z)

  pulls = @covariance.map(row => @difference(row, chosen, rejected) / spread)
  for slot, pull in pulls {
    @means[slot] += surprise * pull
    for other, other_pull in pulls { @covariance[slot][other] -= narrowing * pull * other_pull }
  }
}

fn normal_density(z: F64) -> F64 { (-z * z / 2.0).exp() / math.tau.sqrt() }
fn normal_below(z: F64) -> F64 { (-z / F64(2).sqrt()).erfc() / 2.0 }

pub fn Beliefs.scores(self) -> Scores { @scores_from(@means) }

fn Beliefs.scores_from(self, by_slot: [F64]) -> Scores {
  worths = List.filled_by(@first_slots.size - 1, feature => {
    by_slot[@first_slots[feature]..@first_slots[feature + 1]].map(worth => {
      Money.from_float(worth, :half_even) else panic("an answer moves a worth by a bounded amount")
    })
  })

  Scores { worths }
}

// How far her answers moved her worths from the prior's, as a sum of squares.
pub fn Beliefs.movement_from(self, prior: Prior) -> F64 {
  math.sum_of_pairs(@means, prior.typical.by_slot(), (mean, typical) => (mean - typical).powi(2))
}

// How many worths her answers have settled, where one whose variance has halved counts as a half.
// Contradictory answers can add doubt, and then they've settled none.
pub fn Beliefs.settled_from(self, prior: Prior) -> F64 {
  var settled = 0.0
  for slot, row in @covariance { settled += 1.0 - row[slot] / prior.variance }
  max(settled, 0.0)
}

// Returns scores that she might really have, each as likely as we believe it to be.
pub fn Beliefs.draw(self, count: Size, edit rng: Rng) -> List<Scores> {
  claim result.size == count

  factor = cholesky(@covariance)
  List.filled_by(count, _ => {
    normals = List.filled_by(@means.size, _ => rng.normal())
    @scores_from(
      List.filled_by(
        @means.size,
        slot => @means[slot] + math.dot(factor[slot], normals[..slot + 1]),
      )
    )
  })
}

// Returns the rows of the lower triangle that gives `matrix` when multiplied by its transpose.
fn cholesky(matrix: [List<F64>]) -> List<List<F64>> {
  var rows = List<List<F64>>()
  for at, entries in matrix {
    var row = List<F64>()
    for column, earlier in rows {
      row.push((entries[column] - math.dot(row, earlier[..column])) / earlier[column])
    }

    row.push((entries[at] - math.dot(row, row)).sqrt())
    rows.push(row)
  }

  rows
}
