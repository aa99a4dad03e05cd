import random { Rng }

// Each amount is its mean, plus its loadings times three normal numbers, plus a noise of 1.
data Amounts { means: List<F64>, loadings: List<List<F64>>, slip_rates: List<F64> }

fn random_amounts(count: Size, edit rng: Rng) -> Amounts {
  Amounts {
    means: List.filled_by(count, _ => rng.normal()),
    loadings: List.filled_by(count, _ => List.filled_by(3, _ => rng.normal())),
    slip_rates: List.filled_by(count, _ => 0.01 + 0.1 * rng.float()),
  }
}

fn Amounts.covariance(self) -> List<List<F64>> {
  List.filled_by(@means.size, row => List.filled_by(row + 1, column => {
    math.dot(@loadings[row], @loadings[column]) + if row == column { 1.0 } else { 0.0 }
  }))
}

test "the chance is close to how often drawn amounts are all said to be above zero" {
  var rng = random.new(each(1..=8)), hits = 0
  amounts = random_amounts(4, edit rng)
  for _ in 0..40_000 {
    shared = List.filled_by(3, _ => rng.normal())
    said = List.filled_by(4, at => {
      amount = amounts.means[at] + math.dot(amounts.loadings[at], shared) + rng.normal()
      (amount > 0.0) != rng.chance(amounts.slip_rates[at])
    })

    if not said.has(false) { hits += 1 }
  }

  chance = all_positive(amounts.means, amounts.covariance(), amounts.slip_rates).log.exp()
  expect (chance - F64(hits) / 40_000.0).abs() < 0.005
}

test "each slope is what a small nudge does to the chance" (seed: u32) {
  var rng = random.new(seed)
  amounts = random_amounts(rng.between(1, 8), edit rng)
  var means = copy amounts.means
  var covariance = amounts.covariance()
  var slip_rates = copy amounts.slip_rates
  before = all_positive(means, covariance, slip_rates)
  row = rng.below(means.size)
  (column, nudge, kind) = (rng.below(row + 1), 1e-8, rng.below(3))
  match kind {
    0 => means[row] += nudge
    1 => covariance[row][column] += nudge
    else => slip_rates[row] += nudge
  }

  slope = [before.by_mean[row], before.by_covariance[row][column], before.by_slip_rate[row]][kind]
  found = (all_positive(means, covariance, slip_rates).log - before.log) / nudge
  expect (found - slope).abs() < 1e-4 * (1.0 + slope.abs())
}
