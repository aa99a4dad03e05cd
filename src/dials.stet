// Describes a prior by the settings of a row of dials, which crowd.stet turns to fit it.
import ./likelihood { Likelihood }
import ./priors { Errors, Prior }
import ./study { Study }

// These come first. Then there's one for each slot's mean, one for each feature's spread, and one
// for the spread of what they would pay.
pub const scale_dial = 0  // for the noise and all worths together, so for how little price matters
const buy_noise_dial = 1
const slip_dial = 2
const buy_slip_dial = 3
const common_dials = 4

// `least_variance` is as low as its variance can be turned, as a fraction of where that starts.
data Slot { mean_dial: Size, spread_dial: Size, is_worth: Bool, least_variance: F64 }

// With every dial at zero, the prior is `start`.
pub type Dials { start: Prior, slots: List<Slot> }

// They start from the first guess, with its noise and its worths' spreads shrunk to this fraction.
pub fn Dials.new(study: Study, shrink_to: F64) -> Dials {
  var start = priors.first_guess(study)
  (features, options) = (start.layout.feature_count(), start.layout.option_count())
  for edit spread in start.spreads[..options] { spread *= shrink_to }
  start.errors.noise *= shrink_to
  start.errors.buy_noise *= shrink_to

  // The slots of one feature share a dial for their spread.
  groups = start.layout.by_slot(feature => feature, for_pay: features)
  least_variance = least_worth_variance(study, start)
  slots = List.filled_by(groups.size, at => Slot {
    mean_dial: common_dials + at,
    spread_dial: common_dials + groups.size + groups[at],
    is_worth: at < options,
    least_variance: if at < options { least_variance } else { 0.0 },
  })

  Dials { start, slots }
}

// The least spread of a worth, as a fraction of the noise, with one answer for each option. At 0,
// ten more among 5,000 simulated members moved a near tie by over half a point, and at this, by a
// quarter of one. A higher value is steadier still, but makes the near tie come out more even.
const least_spread_at_one_answer = 0.25

// A worth's spread starts at twice the noise. Its least has to stay well under that, however few
// answers there are, or its dial couldn't turn it down.
const highest_least_spread = 0.5

// The fewer answers there are for each option, the less they can tell a small spread from none, and
// the more a near tie would swing with each newcomer if it were none.
fn least_worth_variance(study: Study, start: Prior) -> F64 {
  answers = study.learning_pairs * if study.ask_to_buy { 2 } else { 1 }
  scarcity = (F64(start.layout.option_count()) / F64(answers)).sqrt()
  of_noise = min(least_spread_at_one_answer * scarcity, highest_least_spread)
  (of_noise * start.errors.noise / start.spreads[0]).powi(2)
}

pub fn Dials.count(self) -> Size { @slots[@slots.size - 1].spread_dial + 1 }

// How far one turn of its dial moves this slot's mean. `scale` is the scale dial's factor.
fn Dials.unit(self, at: Size, scale: F64) -> F64 {
  @start.spreads[at] * if @slots[at].is_worth { scale } else { 1.0 }
}

pub fn Dials.prior_at(self, settings: [F64]) -> Prior {
  scale = settings[scale_dial].exp()
  Prior {
    layout: @start.layout,
    means: List.filled_by(@slots.size, at => {
      @start.means[at] + @unit(at, scale) * settings[@slots[at].mean_dial]
    }),
    spreads: List.filled_by(@slots.size, at => {
      Slot { spread_dial, least_variance, .. } = @slots[at]
      variance = least_variance + (1.0 - least_variance) * (2.0 * settings[spread_dial]).exp()
      @unit(at, scale) * variance.sqrt()
    }),
    errors: Errors {
      noise: @start.errors.noise * scale,
      buy_noise: @start.errors.buy_noise * scale * settings[buy_noise_dial].exp(),
      slip_rate: turned_rate(@start.errors.slip_rate, settings[slip_dial]),
      buy_slip_rate: turned_rate(@start.errors.buy_slip_rate, settings[buy_slip_dial]),
    },
  }
}

// Turns slopes by each of the prior's numbers into slopes by each dial.
pub fn Dials.slopes(self, prior: Prior, hers: Likelihood) -> List<F64> {
  var slopes = List.filled(@count(), 0.0)
  slopes[buy_noise_dial] = hers.by_buy_noise * prior.errors.buy_noise
  slopes[scale_dial] = hers.by_noise * prior.errors.noise + slopes[buy_noise_dial]
  slopes[slip_dial] = hers.by_slip_rate * rate_slope(prior.errors.slip_rate)
  slopes[buy_slip_dial] = hers.by_buy_slip_rate * rate_slope(prior.errors.buy_slip_rate)
  for at, slot in @slots {
    by_spread = hers.by_spread[at] * prior.spreads[at]
    unit = @unit(at, prior.errors.noise / @start.errors.noise)
    slopes[slot.mean_dial] = hers.by_mean[at] * unit
    above_least = 1.0 - slot.least_variance * (unit / prior.spreads[at]).powi(2)
    slopes[slot.spread_dial] += by_spread * above_least
    if slot.is_worth {
      slopes[scale_dial] += hers.by_mean[at] * prior.means[at] + by_spread
    }
  }

  slopes
}

// Past a half, a crowd that only buys dear lunches would have each "yes" taken for a "no".
const highest_slip_rate = 0.25

// A logistic curve through `start`, from zero to the highest rate.
fn turned_rate(start: F64, setting: F64) -> F64 {
  growth = (2.0 * setting).exp()
  start * growth / (1.0 + (growth - 1.0) * start / highest_slip_rate)
}

fn rate_slope(rate: F64) -> F64 { 2.0 * rate * (1.0 - rate / highest_slip_rate) }
