// How likely it is that normal amounts are said to be above zero, by someone who sometimes slips.
import math
import ./matrix

// What it tells us that an amount was said to be above zero, when we expected it to be `z` standard
// deviations above. Its mean rises by `surprise` of those, and its variance falls by the fraction
// `narrowing`.
pub data Sign { z: F64, slip_rate: F64, chance: F64, surprise: F64, narrowing: F64 }

pub fn Sign.new(z: F64, slip_rate: F64) -> Sign {
  chance = slip_rate + (1.0 - 2.0 * slip_rate) * normal_below(z)
  surprise = (1.0 - 2.0 * slip_rate) * normal_density(z) / chance
  Sign { z, slip_rate, chance, surprise, narrowing: surprise * (surprise + z) }
}

fn normal_density(z: F64) -> F64 { (-z * z / 2.0).exp() / math.tau.sqrt() }
pub fn normal_below(z: F64) -> F64 { (-z / F64(2).sqrt()).erfc() / 2.0 }

// The log of a chance, and its slope by each number that it was worked out from.
pub data Chance {
  log: F64,
  by_mean: List<F64>,
  by_covariance: List<List<F64>>,
  by_slip_rate: List<F64>,
}

// `pulls` has the amount's covariance with each later one, divided by `spread`.
data Step { sign: Sign, spread: F64, pulls: List<F64> }

// The chance that all of the amounts are said to be above zero. The rows of `covariance` stop at
// the diagonal.
//
// It takes them in order, and treats the rest as still normal after each (Mendell and Elston's
// approximation). Where each question was picked by the earlier answers, any other order than
// theirs biases a fit badly.
pub fn all_positive(
  take means: List<F64>,
  take covariance: List<List<F64>>,
  slip_rates: [F64],
) -> Chance {
  var means_now = means, covariance_now = covariance, steps = List<Step>()
  for at, slip_rate in slip_rates {
    (spread, next) = (covariance_now[at][at].sqrt(), at + 1)
    sign = Sign(means_now[at] / spread, slip_rate)
    pulls = covariance_now[next..].map(row => row[at] / spread)
    matrix.add_times(edit means_now[next..], sign.surprise, pulls)
    for later, edit row in covariance_now[next..] {
      matrix.add_times(edit row[next..], -sign.narrowing * pulls[later], pulls[..later + 1])
    }

    steps.push(Step { sign, spread, pulls })
  }

  var chance = Chance {
    log: math.sum_of(steps, step => step.sign.chance.ln()),
    by_mean: List.filled(steps.size, 0.0),
    by_covariance: List.filled_by(steps.size, row => List.filled(row + 1, 0.0)),
    by_slip_rate: List.filled(steps.size, 0.0),
  }

  for at, step in reverse steps { chance.trace_back(at, step) }
  chance
}

// Finds the slopes for one amount from those for the later ones, by the chain rule.
fn Chance.trace_back(edit self, at: Size, step: Step) {
  Step { sign: Sign { z, slip_rate, chance, surprise, narrowing }, spread, pulls } = step
  next = at + 1

  // The slope by each pull of all that the later covariances lose, for each unit of narrowing.
  var losses = List.filled(pulls.size, 0.0)
  for later, row in @by_covariance[next..] {
    losses[later] += math.dot(row[next..], pulls[..later + 1])
    matrix.add_times(edit losses[..later + 1], pulls[later], row[next..])
  }

  by_narrowing = -math.dot(losses, pulls) / 2.0
  by_surprise = math.dot(@by_mean[next..], pulls) + by_narrowing * (2.0 * surprise + z)
  by_z = surprise + by_narrowing * surprise - by_surprise * narrowing

  // z and the pulls were all divided by the spread.
  var by_log_spread = -by_z * z
  for later, pull in pulls {
    by_pull = surprise * @by_mean[next + later] - narrowing * losses[later]
    @by_covariance[next + later][at] = by_pull / spread
    by_log_spread -= by_pull * pull
  }

  @by_mean[at] = by_z / spread
  @by_covariance[at][at] = by_log_spread / (2.0 * spread.powi(2))
  @by_slip_rate[at] =
    (1.0 - 2.0 * chance - by_surprise * surprise) / ((1.0 - 2.0 * slip_rate) * chance)
}
