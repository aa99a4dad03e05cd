// How likely one respondent's lessons are under a prior, and how that changes with the prior.
import math
import ./margins { margins_in }
import ./matrix
import ./priors { Prior }
import ./scores { Answer }
import ./signs

// The log of the likelihood, and its slope by each of the prior's numbers. The lists go by slot.
pub data Likelihood {
  log: F64,
  by_mean: List<F64>,
  by_spread: List<F64>,
  by_noise: F64 = 0.0,
  by_buy_noise: F64 = 0.0,
  by_slip_rate: F64 = 0.0,
  by_buy_slip_rate: F64 = 0.0,
}

pub fn of(prior: Prior, lessons: [Answer]) -> Likelihood {
  (slots, errors) = (prior.layout.size(), prior.errors)
  margins = margins_in(prior.layout, lessons)
  noises = margins.map(it => if it.is_about_buying { errors.buy_noise } else { errors.noise })

  // How much each margin varies with each slot. Two margins are linked by the slots that they
  // share.
  loadings = margins.map(it => List.filled_by(slots, at => it.weights[at] * prior.spreads[at]))
  var covariance = List.filled_by(margins.size, row => {
    loadings[..row + 1].map(other => math.dot(loadings[row], other))
  })

  for at, noise in noises { covariance[at][at] += noise.powi(2) }
  chance = signs.all_positive(
    margins.map(it => math.dot(it.weights, prior.means) - it.cost),
    covariance,
    margins.map(it => if it.is_about_buying { errors.buy_slip_rate } else { errors.slip_rate }),
  )

  zeros = List.filled(slots, 0.0)
  var found = Likelihood { log: chance.log, by_mean: zeros, by_spread: zeros }
  for at, margin in margins {
    matrix.add_times(edit found.by_mean, chance.by_mean[at], margin.weights)
    var links = copy zeros
    for other, slope in chance.by_covariance[at] {
      matrix.add_times(edit links, slope, loadings[other])
    }

    for slot, weight in margin.weights { found.by_spread[slot] += 2.0 * weight * links[slot] }
    by_noise = 2.0 * noises[at] * chance.by_covariance[at][at]
    if margin.is_about_buying {
      found.by_buy_noise += by_noise
      found.by_buy_slip_rate += chance.by_slip_rate[at]
    } else {
      found.by_noise += by_noise
      found.by_slip_rate += chance.by_slip_rate[at]
    }
  }

  found
}
