import ./design { Design, Price }
import ./samples { asking_study, bento_design, bento_study, every_bento, study_of }
import ./scores { Money, to_float }

const salmon = Lunch { options: [0, 0, 0], price: 498 }
const tofu = Lunch { options: [3, 0, 0], price: 498 }

fn scores_after(answers: [Answer]) -> Scores { learn(bento_study(), answers).scores() }

test "before any answer, only the price counts" { expect scores_after([]).value_of(salmon) == -498 }

// The posterior's exact mean is 71.29, by numerical integration outside this program.
test "a choice moves the worths of the options that differed, and no others" {
  expect scores_after([Answer { chosen: salmon, rejected: tofu }]).worths
    == [[71.29, 0, 0, -71.29], [0, 0], [0, 0, 0]]
}

test "paying more for an option says more than getting it cheaply" {
  dear = scores_after([Answer { chosen: Lunch { ..salmon, price: 698 }, rejected: tofu }])
  cheap = scores_after([Answer { chosen: Lunch { ..salmon, price: 398 }, rejected: tofu }])
  expect dear.worths[0][0] > cheap.worths[0][0] > 0
}

test "one slip doesn't overturn a steady preference" {
  steady = List.filled(5, Answer { chosen: salmon, rejected: tofu })
  scores = scores_after(steady + [Answer { chosen: tofu, rejected: salmon }])
  expect scores.value_of(salmon) > scores.value_of(tofu)
}

test "an answer never counts against the lunch that she chose" (picks: List<(u8, u8)>) {
  lunches = every_bento()
  var beliefs = learn(bento_study(), [])
  for (first, second) in picks {
    (chosen, rejected) = (lunches[first % lunches.size], lunches[second % lunches.size])
    lead = beliefs.lead(chosen, rejected)
    beliefs.update(Answer { chosen, rejected })
    expect beliefs.lead(chosen, rejected) >= lead - 1e-9
    expect beliefs.doubt(chosen, rejected) >= 0.0
  }
}

test "contrary answers at the extremes of price leave sane scores" {
  design = Design { ..bento_design(), prices: [1, 1_000_000] }
  (dear, cheap) = (Lunch { ..salmon, price: 1_000_000 }, Lunch { ..tofu, price: 1 })
  period = each(1, 2, 7, 40)
  answers = List.filled_by(40, at => {
    if at / period % 2 == 0 {
      Answer { chosen: dear, rejected: cheap }
    } else {
      Answer { chosen: cheap, rejected: dear }
    }
  })

  expect learn(study_of(design), answers).scores().worths[0].all(worth => worth.abs() < 2_000_000)
}

test "drawn scores have the lead and the doubt that we believe" {
  feast = Lunch { options: [3, 1, 1], price: 598 }
  beliefs = learn(bento_study(), [
    Answer { chosen: salmon, rejected: tofu },
    Answer { chosen: feast, rejected: salmon },
  ])
  var rng = random.new(1)
  leads = beliefs.draw(10_000, edit rng)
    .map(drawn => F64((drawn.value_of(feast) - drawn.value_of(salmon)).units) / 100.0)
  mean = math.sum(leads) / 10_000.0
  variance = math.sum_of(leads, lead => (lead - mean).powi(2)) / 10_000.0
  expect (mean - beliefs.lead(feast, salmon)).abs() < 6.0
  expect 0.95 < variance / beliefs.doubt(feast, salmon) < 1.05
}

// She chose salmon over tofu, with both at this price.
fn saying(would_buy: Bool, price: Price) -> Beliefs {
  (chosen, rejected) = (Lunch { ..salmon, price }, Lunch { ..tofu, price })
  learn(asking_study(), [Answer { chosen, rejected, would_buy }])
}

fn Beliefs.would_pay(self) -> Money { @scores().known_would_pay() }

expect scores_after([Answer { chosen: salmon, rejected: tofu }]).would_pay is none

test "buying at a higher price, or refusing at a lower one, says more about what she would pay" {
  before = learn(asking_study(), []).would_pay()
  expect before == 548
  expect saying(true, 698).would_pay() > saying(true, 398).would_pay() > before
  expect saying(false, 398).would_pay() < saying(false, 698).would_pay() < before
}

test "what she would pay can be negative" {
  study = Study { ..asking_study(), design: Design { ..bento_design(), prices: [1, 100] } }
  (chosen, rejected) = (Lunch { ..salmon, price: 1 }, Lunch { ..tofu, price: 1 })
  expect learn(study, List.filled(12, Answer { chosen, rejected, would_buy: false })).would_pay()
    < 0
}

test "learned or drawn, each feature's worths add up to zero" (picks: List<(u8, u8, Bool)>) {
  lunches = every_bento()
  beliefs = learn(
    asking_study(),
    picks.first_items(40).map(((first, second, would_buy)) => {
      (chosen, rejected) = (lunches[first % lunches.size], lunches[second % lunches.size])
      Answer { chosen, rejected, would_buy }
    }),
  )

  var rng = random.new(1)
  for hers in [beliefs.scores()] + beliefs.draw(1, edit rng) {
    // Each is rounded by up to half a unit.
    for row in hers.worths { expect 2 * row.sum(worth => worth.units).abs() <= row.size }
  }
}

// This weighs draws from the prior by how likely they make her answer, and shares none of the
// algebra.
test "one answer about buying moves her scores to the posterior's mean" {
  buys = each(false, true)
  var beliefs = learn(asking_study(), []), rng = random.new(1)
  var total = 0.0, pay = 0.0, worth = 0.0
  for drawn in beliefs.draw(40_000, edit rng) {
    would_pay = to_float(drawn.known_would_pay())
    says_yes =
      0.02 + 0.96 * signs.normal_below((would_pay + to_float(drawn.value_of(salmon))) / 69.8)
    weight = if buys { says_yes } else { 1.0 - says_yes }
    total += weight
    pay += weight * would_pay
    worth += weight * to_float(drawn.worths[0][0])
  }

  beliefs.observe_buying(salmon, buys)
  expect (to_float(beliefs.would_pay()) - pay / total).abs() < 4.0
  expect (to_float(beliefs.scores().worths[0][0]) - worth / total).abs() < 3.0
}
