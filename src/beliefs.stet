// Learns a member's scores from her answers.
//
// She picks the lunch with more value to her, and says that she'd buy one whose surplus is above
// zero, each give or take some noise. What we believe about her scores is a normal distribution,
// which each answer moves and narrows (Bayesian probit regression, by assumed density filtering).
import math
import random { Rng }
import ./design { Lunch }
import ./margins { Margin, buying_margin }
import ./matrix
import ./priors { Errors, Prior }
import ./scores { Answer, Scores, to_money }
import ./signs { Sign }
import ./slots { Layout }
import ./study { Study }

// Each slot has a number in `means`, and a row and a column in `covariance`.
pub type Beliefs {
  layout: Layout,
  means: List<F64>,
  covariance: List<List<F64>>,
  pub readonly errors: Errors,
}

fn Beliefs.new(prior: Prior) -> Beliefs {
  Prior { layout, means, spreads, errors } = prior
  var covariance = List.filled(means.size, List.filled(means.size, 0.0))
  for slot, spread in spreads { covariance[slot][slot] = spread.powi(2) }
  Beliefs { layout, means, covariance, errors }
}

// What these answers say about her, with the earliest first.
pub fn learn(study: Study, answers: [Answer]) -> Beliefs {
  learn_from(priors.first_guess(study), answers)
}

pub fn learn_from(prior: Prior, answers: [Answer]) -> Beliefs {
  var beliefs = Beliefs(prior)
  for answer in answers { beliefs.update(answer) }
  beliefs
}

// The sum of `amounts` over the slots of `a`'s options, less the same for `b`.
fn Beliefs.difference(self, amounts: [F64], a: Lunch, b: Lunch) -> F64 {
  var total = 0.0
  for feature, option in a.options {
    total += amounts[@layout.slot_of(feature, option)]
      - amounts[@layout.slot_of(feature, b.options[feature])]
  }

  total
}

// How much more value `a` is expected to have for her than `b`.
pub fn Beliefs.lead(self, a: Lunch, b: Lunch) -> F64 {
  @difference(@means, a, b) - F64(a.price - b.price)
}

// The variance of that lead. The larger it is, the more her answer would teach us.
pub fn Beliefs.doubt(self, a: Lunch, b: Lunch) -> F64 {
  var total = 0.0
  for feature, option in a.options {
    total += @difference(@covariance[@layout.slot_of(feature, option)], a, b)
    total -= @difference(@covariance[@layout.slot_of(feature, b.options[feature])], a, b)
  }

  total
}

fn Beliefs.update(edit self, answer: Answer) {
  Answer { chosen, rejected, would_buy } = answer
  links = @covariance.map(row => @difference(row, chosen, rejected))
  (mean, doubt) = (@lead(chosen, rejected), @doubt(chosen, rejected))
  @observe_positive(mean, doubt, links, @errors.noise, @errors.slip_rate)
  if would_buy is some(buys) { @observe_buying(chosen, buys) }
}

fn Beliefs.observe_buying(edit self, lunch: Lunch, buys: Bool) {
  Margin { weights, cost, .. } = buying_margin(@layout, lunch, buys)
  links = @covariance.map(row => math.dot(row, weights))
  (mean, doubt) = (math.dot(@means, weights) - cost, math.dot(links, weights))
  @observe_positive(mean, doubt, links, @errors.buy_noise, @errors.buy_slip_rate)
}

// Takes in that some amount was above zero, give or take the noise. We believed it to have this
// mean and variance, and `links` has its covariance with each slot. `slip_rate` is how often such
// an answer is a slip.
fn Beliefs.observe_positive(
  edit self,
  mean: F64,
  variance: F64,
  take links: List<F64>,
  noise: F64,
  slip_rate: F64,
) {
  spread = (variance + noise.powi(2)).sqrt()
  Sign { surprise, narrowing, .. } = Sign(mean / spread, slip_rate)

  var pulls = links
  for edit pull in pulls { pull /= spread }
  for slot, pull in pulls {
    @means[slot] += surprise * pull
    for other, other_pull in pulls { @covariance[slot][other] -= narrowing * pull * other_pull }
  }
}

pub fn Beliefs.scores(self) -> Scores { @scores_from(@means) }

fn Beliefs.scores_from(self, by_slot: [F64]) -> Scores {
  would_pay = @layout.pay_slot().map(slot => to_money(by_slot[slot]))
  worths = List.filled_by(@layout.feature_count(), feature => {
    (start, end) = @layout.span_of(feature)
    amounts = by_slot[start..end]

    // A draw can shift all of a feature's worths. That changes no choice, but would change a
    // surplus.
    shift = if would_pay is none { 0.0 } else { math.sum(amounts) / F64(amounts.size) }
    amounts.map(amount => to_money(amount - shift))
  })

  Scores { worths, would_pay }
}

// Returns scores that she might really have, each as likely as we believe it to be.
pub fn Beliefs.draw(self, count: Size, edit rng: Rng) -> List<Scores> {
  claim result.size == count

  factor = matrix.cholesky(@covariance)
  List.filled_by(count, _ => {
    normals = List.filled_by(@means.size, _ => rng.normal())
    @scores_from(
      List.filled_by(
        @means.size,
        slot => @means[slot] + math.dot(factor[slot], normals[..slot + 1]),
      )
    )
  })
}
