import random
import ./beliefs
import ./samples { asking_study, bento_study, every_bento }
import ./simulated { Crowd, Member }

expect fit_prior(bento_study(), []) == priors.first_guess(bento_study())

test "what everyone likes is valued in full, though each gave few answers" {
  // To each of them, wagyu is worth about 200 more than any other filling.
  wagyu_lovers = Crowd {
    means: [[0.0, 0.0, 200.0, 0.0], [0.0, 0.0], [0.0, 0.0, 0.0]],
    spreads: [100.0, 0.0, 0.0],
    noise: 70.7,
  }

  var rng = random.new(1)
  lunches = every_bento()
  sample = List.filled_by(400, _ => Member(wagyu_lovers, edit rng).quick_lessons(lunches, edit rng))

  // That's 150 more than the average filling. Their own scores find under half of it.
  alone = sample.sum(lessons => beliefs.learn(bento_study(), lessons).scores().worths[0][2])
  expect alone.div(sample.size, :half_even) < 75
  prior = fit_prior(bento_study(), sample.map(lessons => Frozen.of(lessons)))
  expect 125 <= beliefs.learn_from(prior, []).scores().worths[0][2] <= 175
}

test "each dial's slope is what a small turn does to the height" (seed: u32) {
  var rng = random.new(seed)
  study = if rng.chance(0.5) { asking_study() } else { bento_study() }
  sample = List.filled_by(2, _ => Frozen.of(List.filled_by(5, _ => {
    two = rng.sample(every_bento(), 2)
    would_buy: Bool? = if study.ask_to_buy { rng.chance(0.5) } else { none }
    Answer { chosen: two[0], rejected: two[1], would_buy }
  })))

  dials = Dials(study, shrink_to: 0.1 + rng.float())
  settings = List.filled_by(dials.count(), _ => 0.5 * rng.normal())
  before = ground_at(dials, settings, sample)
  for dial, slope in before.slopes {
    var turned = copy settings
    turned[dial] += 1e-7
    found = (ground_at(dials, turned, sample).height - before.height) / 1e-7
    expect (found - slope).abs() < 1e-3 * (1.0 + slope.abs())
  }
}
