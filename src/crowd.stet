// Finds what a study's respondents have in common, for estimating shares.
//
// A dozen answers leave a member's worths well short of the truth, since they start from zero,
// while prices count in full. Added up, that underrates a dearer lunch that most people like. So
// for shares, each respondent starts from the prior that makes all of their answers most likely.
//
// Every part of that prior is fitted, since one that's fixed at the wrong value distorts the rest.
// With too much noise, a steady liking is taken for a strong one that outweighs any price. With one
// spread for all features, those that they agree about look as divisive as the others. And where
// nearly all would buy, a fixed rate of slips mistakes real refusals for slips, or the reverse.
import math
import ./climb { Ground }
import ./likelihood { Likelihood }
import ./matrix
import ./priors { Errors, Prior }
import ./scores { Answer }
import ./study { Study }

// The fit reads its sample at every step, so a larger crowd is cut down to this many.
pub const sample_size = 20_000

// It first reads just this many respondents, which gets it close. An ordinary crowd needs about
// half of these steps at most, and the limits bound the time for any other.
const warm_up_size = 2_000
const warm_up_steps = 60
const last_steps = 12

// As a fraction of the first guess. Below this, worths would be lost in rounding to hundredths.
const lowest_start: F64 = 0.01

// `sample` has the lessons of each respondent, and never her tests. It's in a random order, so that
// those at the front are a fair sample too.
pub fn fit_prior(study: Study, sample: [Frozen<List<Answer>>]) -> Prior {
  few = sample.first_items(warm_up_size)
  var dials = Dials(study, 1.0), settings = List.filled(dials.count(), 0.0)
  settings = climb.to_top(settings, warm_up_steps, it => dials.ground_at(it, few))

  // If a crowd never pays more for anything, its answers only put a ceiling on its worths. A fit
  // that was pushed down to that ceiling has them nearly outweigh a price, so it starts again as
  // far below the ceiling as that is below the first guess.
  (thrift, log_ceiling) = (thrift_of(sample), settings[scale_dial])
  if thrift > 0.0 and log_ceiling < 0.0 {
    log_scale = max(2.0 * thrift * log_ceiling, lowest_start.ln())
    dials = Dials(study, log_scale.exp())
    settings[scale_dial] = min(log_ceiling - log_scale, 0.0)
    settings = climb.to_top(settings, warm_up_steps, it => dials.ground_at(it, few))
  }

  if sample.size > few.size {
    settings = climb.to_top(settings, last_steps, it => dials.ground_at(it, sample))
  }

  dials.prior_at(settings)
}

// This is 1 if they never chose the dearer lunch. It falls to 0 if they did so a tenth of the time,
// and does so smoothly, so that ten more respondents can't tip it.
fn thrift_of(sample: [Frozen<List<Answer>>]) -> F64 {
  dearer = sample.sum(lessons => lessons.count(it => it.chosen.price > it.rejected.price))
  cheaper = sample.sum(lessons => lessons.count(it => it.chosen.price < it.rejected.price))
  if 9 * dearer >= cheaper { return 0.0 }
  1.0 - 10.0 * F64(dearer) / F64(dearer + cheaper)
}

// The fit turns a row of dials, and with all of them at zero, the prior is `start`. These come
// first. Then there's one for each slot's mean, one for each feature's spread, and one for the
// spread of what they would pay.
const scale_dial = 0  // for the noise and all worths together, so for how little a price matters
const buy_noise_dial = 1
const slip_dial = 2
const buy_slip_dial = 3
const first_mean_dial = 4

// `least` is the smallest that its variance can be turned to, as a fraction of where it starts.
data Slot { mean_dial: Size, spread_dial: Size, is_worth: Bool, least: F64 }
data Dials { start: Prior, slots: List<Slot> }

fn Dials.new(study: Study, scale: F64) -> Dials {
  var start = priors.first_guess(study)
  (features, options) = (start.layout.feature_count(), start.layout.option_count())
  for edit spread in start.spreads[..options] { spread *= scale }
  start.errors.noise *= scale
  start.errors.buy_noise *= scale

  least = (least_spread(study, options) * start.errors.noise / start.spreads[0]).powi(2)
  groups = start.layout.by_slot(feature => feature, for_pay: features)
  slots = List.filled_by(groups.size, at => Slot {
    mean_dial: first_mean_dial + at,
    spread_dial: first_mean_dial + groups.size + groups[at],
    is_worth: groups[at] < features,
    least: if groups[at] < features { least } else { 0.0 },
  })

  Dials { start, slots }
}

// As a fraction of the noise. The fewer answers there are for each option, the less they can tell a
// small spread from none, and the more a near tie would swing with each newcomer if it were none.
fn least_spread(study: Study, options: Size) -> F64 {
  answers = study.learning_pairs * if study.ask_to_buy { 2 } else { 1 }
  min(0.25 * (F64(options) / F64(answers)).sqrt(), 0.5)
}

fn Dials.count(self) -> Size { @slots[@slots.size - 1].spread_dial + 1 }

// How far one turn of its dial moves this slot's mean.
fn Dials.unit(self, at: Size, scale: F64) -> F64 {
  @start.spreads[at] * if @slots[at].is_worth { scale } else { 1.0 }
}

fn Dials.prior_at(self, settings: [F64]) -> Prior {
  scale = settings[scale_dial].exp()
  Prior {
    layout: @start.layout,
    means: List.filled_by(@slots.size, at => {
      @start.means[at] + @unit(at, scale) * settings[@slots[at].mean_dial]
    }),
    spreads: List.filled_by(@slots.size, at => {
      Slot { spread_dial, least, .. } = @slots[at]
      @unit(at, scale) * (least + (1.0 - least) * (2.0 * settings[spread_dial]).exp()).sqrt()
    }),
    errors: Errors {
      noise: @start.errors.noise * scale,
      buy_noise: @start.errors.buy_noise * scale * settings[buy_noise_dial].exp(),
      slip_rate: turned_rate(@start.errors.slip_rate, settings[slip_dial]),
      buy_slip_rate: turned_rate(@start.errors.buy_slip_rate, settings[buy_slip_dial]),
    },
  }
}

// Turns slopes by each of the prior's numbers into slopes by each dial.
fn Dials.slopes(self, prior: Prior, hers: Likelihood) -> List<F64> {
  var slopes = List.filled(@count(), 0.0)
  slopes[buy_noise_dial] = hers.by_buy_noise * prior.errors.buy_noise
  slopes[scale_dial] = hers.by_noise * prior.errors.noise + slopes[buy_noise_dial]
  slopes[slip_dial] = hers.by_slip_rate * rate_slope(prior.errors.slip_rate)
  slopes[buy_slip_dial] = hers.by_buy_slip_rate * rate_slope(prior.errors.buy_slip_rate)
  for at, slot in @slots {
    by_spread = hers.by_spread[at] * prior.spreads[at]
    unit = @unit(at, prior.errors.noise / @start.errors.noise)
    slopes[slot.mean_dial] = hers.by_mean[at] * unit
    slopes[slot.spread_dial] += by_spread * (1.0 - slot.least * (unit / prior.spreads[at]).powi(2))
    if slot.is_worth {
      slopes[scale_dial] += hers.by_mean[at] * prior.means[at] + by_spread
    }
  }

  slopes
}

// Past a half, a crowd that only buys dear lunches would have each "yes" taken for a "no".
const highest_slip_rate = 0.25

// A logistic curve through `start`, from zero to the highest rate.
fn turned_rate(start: F64, setting: F64) -> F64 {
  growth = (2.0 * setting).exp()
  start * growth / (1.0 + (growth - 1.0) * start / highest_slip_rate)
}

fn rate_slope(rate: F64) -> F64 { 2.0 * rate * (1.0 - rate / highest_slip_rate) }

// The curvature is estimated from how the respondents' slopes vary (Berndt, Hall, Hall and
// Hausman).
fn Dials.ground_at(self, settings: [F64], sample: [Frozen<List<Answer>>]) -> Ground {
  prior = @prior_at(settings)
  var ground = springs(settings, sample.size)
  for lessons in sample {
    hers = likelihood.of(prior, lessons)
    slopes = @slopes(prior, hers)
    ground.height += hers.log
    matrix.add_times(edit ground.slopes, 1.0, slopes)
    matrix.add_square(edit ground.curvature, 1.0, slopes)
  }

  ground
}

// Answers hardly tell noise from small differences in taste, and the likelihood's approximation
// finds too little noise. So the scale is held by a steady force, mostly against turning it down,
// until the answers push harder. The force is for each respondent, up to `full_force_at` of them,
// and fades out within `slack` of zero.
const force_below = 0.02
const force_above = 0.0025
const full_force_at = 2_000
const slack = 0.02

// Each dial is drawn back to zero, so that a few respondents can't run away with the fit.
fn springs(settings: [F64], respondents: Size) -> Ground {
  var ground = Ground {
    height: -math.dot(settings, settings) / 2.0,
    slopes: settings.map(setting => -setting),
    curvature: List.filled_by(settings.size, row => List.filled(row, 0.0) + [1.0]),
  }

  setting = settings[scale_dial]
  force = F64(min(respondents, full_force_at))
    * if setting < 0.0 { force_below } else { force_above }
  distance = setting.hypot(slack)
  ground.height -= force * (distance - slack)
  ground.slopes[scale_dial] -= force * setting / distance
  ground.curvature[scale_dial][scale_dial] += force * slack.powi(2) / distance.powi(3)
  ground
}
