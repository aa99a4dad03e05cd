// Finds what a study's respondents have in common, for estimating shares.
//
// A dozen answers leave a member's worths well short of the truth, since they start from zero,
// while prices count in full. Added up, that underrates a dearer lunch that most people like. So
// for shares, each respondent starts from the prior that makes all of their answers most likely.
//
// Every part of that prior is fitted, since one that's fixed at the wrong value distorts the rest.
// With too much noise, a steady liking is taken for a strong one that outweighs any price. With one
// spread for all features, those that they agree about look as divisive as the others. And where
// nearly all would buy, a fixed rate of slips mistakes real refusals for slips, or the reverse.
import math
import ./climb { Ground }
import ./dials { Dials, scale_dial }
import ./likelihood
import ./matrix
import ./priors { Prior }
import ./scores { Answer }
import ./study { Study }

// The fit reads its sample at every step, so a larger crowd is cut down to this many.
pub const sample_size = 20_000

// It first reads just this many respondents, which gets it close. An ordinary crowd needs about
// half of these steps at most, and the limits bound the time for any other.
const warm_up_size = 2_000
const warm_up_steps = 60
const last_steps = 12

// `sample` has the lessons of each respondent, and never her tests. It's in a random order, so that
// those at the front are a fair sample too.
pub fn fit_prior(study: Study, sample: [Frozen<List<Answer>>]) -> Prior {
  few = sample.first_items(warm_up_size)
  var fit = Fit(study)
  fit.climb(few, warm_up_steps)
  if thrifty_restart(study, fit, thrift_of(sample)) is some(restart) {
    fit = restart
    fit.climb(few, warm_up_steps)
  }

  if sample.size > few.size { fit.climb(sample, last_steps) }
  fit.dials.prior_at(fit.settings)
}

// A fit in progress, with a setting for each dial.
data Fit { dials: Dials, settings: List<F64> }

fn Fit.new(study: Study) -> Fit {
  dials = Dials(study, shrink_to: 1.0)
  Fit { dials, settings: List.filled(dials.count(), 0.0) }
}

fn Fit.climb(edit self, sample: [Frozen<List<Answer>>], steps: Size) {
  @settings = climb.to_top(@settings, steps, settings => ground_at(@dials, settings, sample))
}

// Below this fraction of the first guess, worths would be lost in rounding to hundredths.
const most_shrunk: F64 = 0.01

// If a crowd never pays more for anything, its answers only put a ceiling on its worths. A fit that
// was pushed down to that ceiling has them nearly outweigh a price, so it starts again as far below
// the ceiling as that is below the first guess. Returns none for any other fit.
fn thrifty_restart(study: Study, fit: Fit, thrift: F64) -> Fit? {
  log_ceiling = fit.settings[scale_dial]
  if not (thrift > 0.0 and log_ceiling < 0.0) { return none }

  log_start = max(2.0 * thrift * log_ceiling, most_shrunk.ln())
  var settings = copy fit.settings
  settings[scale_dial] = min(log_ceiling - log_start, 0.0)
  Fit { dials: Dials(study, shrink_to: log_start.exp()), settings }
}

// A crowd is thrifty if it took the dearer lunch in under one in this many pairs that had one.
const thrifty_one_in = 10

// This is 1 if they never took the dearer lunch, and 0 if they aren't thrifty. It falls smoothly
// between the two, so that ten more respondents can't tip it.
fn thrift_of(sample: [Frozen<List<Answer>>]) -> F64 {
  dearer = sample.sum(lessons => lessons.count(it => it.chosen.price > it.rejected.price))
  priced = sample.sum(lessons => lessons.count(it => it.chosen.price != it.rejected.price))
  if thrifty_one_in * dearer >= priced { return 0.0 }
  1.0 - F64(thrifty_one_in) * F64(dearer) / F64(priced)
}

// The curvature is estimated from how the respondents' slopes vary (Berndt, Hall, Hall and
// Hausman).
fn ground_at(dials: Dials, settings: [F64], sample: [Frozen<List<Answer>>]) -> Ground {
  prior = dials.prior_at(settings)
  var ground = springs(settings, sample.size)
  for lessons in sample {
    hers = likelihood.of(prior, lessons)
    slopes = dials.slopes(prior, hers)
    ground.height += hers.log
    matrix.add_times(edit ground.slopes, 1.0, slopes)
    matrix.add_square(edit ground.curvature, 1.0, slopes)
  }

  ground
}

// Answers hardly tell noise from small differences in taste, and the likelihood's approximation
// finds too little noise. So the scale is held by a steady force, mostly against turning it down,
// until the answers push harder. The force is for each respondent, up to `full_force_at` of them,
// and fades out within `slack` of zero.
const force_below = 0.02
const force_above = 0.0025
const full_force_at = 2_000
const slack = 0.02

// Each dial is drawn back to zero, so that a few respondents can't run away with the fit.
fn springs(settings: [F64], respondents: Size) -> Ground {
  var ground = Ground {
    height: -math.dot(settings, settings) / 2.0,
    slopes: settings.map(setting => -setting),
    curvature: List.filled_by(settings.size, row => List.filled(row, 0.0) + [1.0]),
  }

  setting = settings[scale_dial]
  force = F64(min(respondents, full_force_at))
    * if setting < 0.0 { force_below } else { force_above }
  distance = setting.hypot(slack)
  ground.height -= force * (distance - slack)
  ground.slopes[scale_dial] -= force * setting / distance
  ground.curvature[scale_dial][scale_dial] += force * slack.powi(2) / distance.powi(3)
  ground
}
