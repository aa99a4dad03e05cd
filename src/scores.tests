import ./samples { bento_design, every_bento }

const salmon = Lunch { options: [0, 0, 0], price: 498 }
const tofu = Lunch { options: [3, 0, 0], price: 498 }

fn scores_after(answers: [Answer]) -> Scores { learn(bento_design(), answers).scores() }

test "before any answer, only the price counts" { expect scores_after([]).value_of(salmon) == -498 }

// The posterior's exact mean is 71.29, by numerical integration outside this program.
test "a choice moves the worths of the options that differed, and no others" {
  expect scores_after([Answer { chosen: salmon, rejected: tofu }]).worths
    == [[71.29, 0, 0, -71.29], [0, 0], [0, 0, 0]]
}

test "paying more for an option says more than getting it cheaply" {
  dear = scores_after([Answer { chosen: Lunch { ..salmon, price: 698 }, rejected: tofu }])
  cheap = scores_after([Answer { chosen: Lunch { ..salmon, price: 398 }, rejected: tofu }])
  expect dear.worths[0][0] > cheap.worths[0][0] > 0
}

test "one slip doesn't overturn a steady preference" {
  steady = List.filled(5, Answer { chosen: salmon, rejected: tofu })
  scores = scores_after(steady + [Answer { chosen: tofu, rejected: salmon }])
  expect scores.value_of(salmon) > scores.value_of(tofu)
}

test "an answer never counts against the lunch that she chose" (picks: List<(u8, u8)>) {
  lunches = every_bento()
  var beliefs = learn(bento_design(), [])
  for (first, second) in picks {
    (chosen, rejected) = (lunches[first % lunches.size], lunches[second % lunches.size])
    lead = beliefs.lead(chosen, rejected)
    beliefs.update(Answer { chosen, rejected })
    expect beliefs.lead(chosen, rejected) >= lead - 1e-9
    expect beliefs.doubt(chosen, rejected) >= 0.0
  }
}

test "contrary answers at the extremes of price leave sane scores" {
  design = Design { ..bento_design(), prices: [1, 1_000_000] }
  (dear, cheap) = (Lunch { ..salmon, price: 1_000_000 }, Lunch { ..tofu, price: 1 })
  period = each(1, 2, 7, 40)
  answers = List.filled_by(40, at => {
    if at / period % 2 == 0 {
      Answer { chosen: dear, rejected: cheap }
    } else {
      Answer { chosen: cheap, rejected: dear }
    }
  })

  expect learn(design, answers).scores().worths[0].all(worth => worth.abs() < 2_000_000)
}

test "drawn scores have the lead and the doubt that we believe" {
  feast = Lunch { options: [3, 1, 1], price: 598 }
  beliefs = learn(bento_design(), [
    Answer { chosen: salmon, rejected: tofu },
    Answer { chosen: feast, rejected: salmon },
  ])
  var rng = random.new(1)
  leads = beliefs.draw(10_000, edit rng)
    .map(drawn => F64((drawn.value_of(feast) - drawn.value_of(salmon)).units) / 100.0)
  mean = math.sum(leads) / 10_000.0
  variance = math.sum_of(leads, lead => (lead - mean).powi(2)) / 10_000.0
  expect (mean - beliefs.lead(feast, salmon)).abs() < 6.0
  expect 0.95 < variance / beliefs.doubt(feast, salmon) < 1.05
}
