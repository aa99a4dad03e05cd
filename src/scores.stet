// Learns what each option is worth to one member.
//
// To her, a lunch's value is the sum of its options' worths less its price, and she picks the lunch
// with more value, give or take some noise. So worths are in money. What we believe about them is a
// normal distribution, which each answer moves and narrows (Bayesian probit regression, by assumed
// density filtering).
//
// If a study asks, she says that she'd buy a lunch when its surplus is above zero, again with some
// noise. That's its value plus what she would pay for an average lunch, which is learned with the
// rest.
import math
import random { Rng }
import ./design { Design, Lunch }
import ./matrix
import ./signs { Sign }
import ./slots { Layout }
import ./study { Study }

// In the same unit as a price.
pub type Money = Decimal(2)

// `would_buy` is about the chosen lunch, and is none in a study that doesn't ask.
pub data Answer { chosen: Lunch, rejected: Lunch, would_buy: Bool? = none }

pub fn Answer.is_about(self, a: Lunch, b: Lunch) -> Bool {
  (@chosen == a and @rejected == b) or (@chosen == b and @rejected == a)
}

// `worths` go by feature and then by option, and each is relative to the average option of its
// feature. `would_pay` is for a lunch of average options, and is none in a study that doesn't ask.
pub data Scores { worths: List<List<Money>>, would_pay: Money? = none }

pub fn neutral(study: Study) -> Scores {
  Scores {
    worths: study.design.features.map(feature => List.filled(feature.options.size, Money.units(0))),
    would_pay: if study.ask_to_buy { average_price(study.design) } else { none },
  }
}

fn average_price(design: Design) -> Money {
  Money.units(100 * design.prices.sum() / design.prices.size)
}

// The sum of these options' worths, in hundredths.
pub spec fn Scores.worth_of(self, options: [u8]) -> Int {
  range_list(0, options.size).sum(at => @worths.get(at)?.get(options[at])?.units else 0)
}

pub fn Scores.value_of(self, lunch: Lunch) -> Money {
  claim result.units == @worth_of(lunch.options) - 100 * lunch.price

  var value = Money.units(-100 * lunch.price)
  for feature, option in lunch.options { value += @worths[feature][option] }
  value
}

pub fn Scores.known_would_pay(self) -> Money {
  @would_pay else panic("the study asks about buying")
}

// She's predicted to buy the lunch if this is above zero.
pub fn Scores.surplus_of(self, lunch: Lunch) -> Money { @known_would_pay() + @value_of(lunch) }

// These are standard deviations, as fractions of the study's highest price: of an option's worth
// and of what she would pay, before she has answered, and of the noise in one answer.
const prior_spread = 0.2
const prior_pay_spread = 0.3
const noise_spread = 0.1

// How often she taps the wrong lunch, and the wrong answer about buying. This keeps one surprising
// answer from wrecking her scores.
const first_slip_rate = 0.02
const first_buy_slip_rate = 0.01

// Each slot has a number in `means`, and a row and a column in `covariance`.
pub type Beliefs {
  layout: Layout,
  means: List<F64>,
  covariance: List<List<F64>>,
  pub readonly noise: F64,
  buy_noise: F64,
  slip_rate: F64,
  buy_slip_rate: F64,
}

// What we expect of a member before she answers. `means` and `spreads` go by slot, and spreads and
// noises are standard deviations.
pub data Prior {
  layout: Layout,
  means: List<F64>,
  spreads: List<F64>,
  noise: F64,
  buy_noise: F64,
  slip_rate: F64,
  buy_slip_rate: F64,
}

pub fn first_guess(study: Study) -> Prior {
  top_price = F64(study.design.prices.max() else panic("a design has a price"))
  layout = Layout(study)
  Prior {
    layout,
    means: layout.by_slot(_ => 0.0, for_pay: to_float(average_price(study.design))),
    spreads: layout.by_slot(_ => prior_spread * top_price, for_pay: prior_pay_spread * top_price),
    noise: noise_spread * top_price,
    buy_noise: noise_spread * top_price,
    slip_rate: first_slip_rate,
    buy_slip_rate: first_buy_slip_rate,
  }
}

// What these answers say about her, with the earliest first.
pub fn learn(study: Study, answers: [Answer]) -> Beliefs { learn_from(first_guess(study), answers) }

pub fn learn_from(prior: Prior, answers: [Answer]) -> Beliefs {
  var beliefs = before_answers(prior)
  for answer in answers { beliefs.update(answer) }
  beliefs
}

fn to_float(amount: Money) -> F64 { F64(amount.units) / 100.0 }

fn to_money(amount: F64) -> Money {
  Money.from_float(amount, :half_even) else panic("an answer moves a score by a bounded amount")
}

fn before_answers(prior: Prior) -> Beliefs {
  Prior { layout, means, spreads, noise, buy_noise, slip_rate, buy_slip_rate } = prior
  var covariance = List.filled(means.size, List.filled(means.size, 0.0))
  for slot, spread in spreads { covariance[slot][slot] = spread.powi(2) }
  Beliefs { layout, means, covariance, noise, buy_noise, slip_rate, buy_slip_rate }
}

// The sum of `amounts` over the slots of `a`'s options, less the same for `b`.
fn Beliefs.difference(self, amounts: [F64], a: Lunch, b: Lunch) -> F64 {
  var total = 0.0
  for feature, option in a.options {
    total += amounts[@layout.slot_of(feature, option)]
      - amounts[@layout.slot_of(feature, b.options[feature])]
  }

  total
}

// How much more value `a` is expected to have for her than `b`.
pub fn Beliefs.lead(self, a: Lunch, b: Lunch) -> F64 {
  @difference(@means, a, b) - F64(a.price - b.price)
}

// The variance of that lead. The larger it is, the more her answer would teach us.
pub fn Beliefs.doubt(self, a: Lunch, b: Lunch) -> F64 {
  var total = 0.0
  for feature, option in a.options {
    total += @difference(@covariance[@layout.slot_of(feature, option)], a, b)
    total -= @difference(@covariance[@layout.slot_of(feature, b.options[feature])], a, b)
  }

  total
}

fn Beliefs.update(edit self, answer: Answer) {
  Answer { chosen, rejected, would_buy } = answer
  links = @covariance.map(row => @difference(row, chosen, rejected))
  @observe_positive(@lead(chosen, rejected), @doubt(chosen, rejected), links, @noise, @slip_rate)
  if would_buy is some(buys) { @observe_buying(chosen, buys) }
}

fn Beliefs.observe_buying(edit self, lunch: Lunch, buys: Bool) {
  Margin { weights, cost, .. } = buying_margin(@layout, lunch, buys)
  links = @covariance.map(row => math.dot(row, weights))
  (mean, doubt) = (math.dot(@means, weights) - cost, math.dot(links, weights))
  @observe_positive(mean, doubt, links, @buy_noise, @buy_slip_rate)
}

// An amount that she said was above zero. It's the sum of her slots times `weights`, less `cost`.
pub data Margin { weights: List<F64>, cost: F64, is_about_buying: Bool }

// All that these answers say, in the order that she said it.
pub fn margins(layout: Layout, answers: [Answer]) -> List<Margin> {
  var found = List<Margin>()
  for Answer { chosen, rejected, would_buy } in answers {
    var weights = List.filled(layout.size(), 0.0)
    for feature, option in chosen.options {
      weights[layout.slot_of(feature, option)] += 1.0
      weights[layout.slot_of(feature, rejected.options[feature])] -= 1.0
    }

    found.push(Margin { weights, cost: F64(chosen.price - rejected.price), is_about_buying: false })
    if would_buy is some(buys) { found.push(buying_margin(layout, chosen, buys)) }
  }

  found
}

// The lunch's surplus, or the opposite if she wouldn't buy it. An option only counts for its lead
// over its feature's average, so that buying everything raises what she would pay, and not all her
// worths.
fn buying_margin(layout: Layout, lunch: Lunch, buys: Bool) -> Margin {
  sign = if buys { 1.0 } else { -1.0 }
  var weights = List.filled(layout.size(), sign)
  for feature, option in lunch.options {
    (start, end) = layout.span_of(feature)
    weights[start..end].fill(-sign / F64(end - start))
    weights[layout.slot_of(feature, option)] += sign
  }

  Margin { weights, cost: sign * F64(lunch.price), is_about_buying: true }
}

// Takes in that some amount was above zero, give or take the noise. We believed it to have this
// mean and variance, and `links` has its covariance with each slot. `slip_rate` is how often such
// an answer is a slip.
fn Beliefs.observe_positive(
  edit self,
  mean: F64,
  variance: F64,
  take links: List<F64>,
  noise: F64,
  slip_rate: F64,
) {
  spread = (variance + noise.powi(2)).sqrt()
  Sign { surprise, narrowing, .. } = Sign(mean / spread, slip_rate)

  var pulls = links
  for edit pull in pulls { pull /= spread }
  for slot, pull in pulls {
    @means[slot] += surprise * pull
    for other, other_pull in pulls { @covariance[slot][other] -= narrowing * pull * other_pull }
  }
}

pub fn Beliefs.scores(self) -> Scores { @scores_from(@means) }

fn Beliefs.scores_from(self, by_slot: [F64]) -> Scores {
  would_pay = @layout.pay_slot().map(slot => to_money(by_slot[slot]))
  worths = List.filled_by(@layout.feature_count(), feature => {
    (start, end) = @layout.span_of(feature)
    amounts = by_slot[start..end]

    // A draw can shift all of a feature's worths. That changes no choice, but would change a
    // surplus.
    shift = if would_pay is none { 0.0 } else { math.sum(amounts) / F64(amounts.size) }
    amounts.map(amount => to_money(amount - shift))
  })

  Scores { worths, would_pay }
}

// Returns scores that she might really have, each as likely as we believe it to be.
pub fn Beliefs.draw(self, count: Size, edit rng: Rng) -> List<Scores> {
  claim result.size == count

  factor = matrix.cholesky(@covariance)
  List.filled_by(count, _ => {
    normals = List.filled_by(@means.size, _ => rng.normal())
    @scores_from(
      List.filled_by(
        @means.size,
        slot => @means[slot] + math.dot(factor[slot], normals[..slot + 1]),
      )
    )
  })
}
