import ./design { Combination, Design, Feature, Option, Pick }
import ./menu
import ./samples { asking_study, bento_study, every_bento }
import ./simulated {
  Crowd, Member, bargain_in, four_prices, plain_study, start_survey, survey_bargain_hunter,
}

// For `bento_study`. No option is a common favorite.
const varied_crowd = Crowd {
  means: [[0.0, 0.0, 0.0, 0.0], [0.0, 0.0], [0.0, 0.0, 0.0]],
  spreads: [100.0, 100.0, 100.0],
  would_pay: 450.0,
  pay_spread: 150.0,
  noise: 50.0,
}

test "over many members, the contests get closer and the scores come to predict their tastes" {
  set_time_limit(120s)
  (study, lunches, members) = (bento_study(), every_bento(), 60)
  var rng = random.new(7), gaps = List.filled(study.pair_count(), 0.0), hits = 0
  for _ in 0..members {
    member = Member(varied_crowd, edit rng)
    var survey = start_survey(study, edit rng)
    while survey.stage is :asking(pair) {
      gaps[survey.answer_count()] += member.lead(pair.a, pair.b).abs()
      member.answer(edit survey, study, edit rng)
    }

    for _ in 0..100 {
      two = rng.sample(lunches, 2)
      is_predicted = survey.scores.value_of(two[0]) > survey.scores.value_of(two[1])
      if is_predicted == (member.lead(two[0], two[1]) > 0.0) { hits += 1 }
    }
  }

  // By her true taste, the last learning pair is less than half as lopsided as the first.
  expect gaps[11] < gaps[0] / 2.0
  expect hits >= 88 * members
}

test "however she answers the tests, her scores are those of her other answers" (seed: u32) {
  study = Study { ..bento_study(), learning_pairs: 4 }
  var rng = random.new(seed), survey = start_survey(study, edit rng)
  for _ in 0..4 {
    survey.answer(study, if rng.chance(0.5) { :a } else { :b }, edit rng)
  }

  lessons = copy survey.lessons
  for _ in 0..3 {
    survey.answer(study, if rng.chance(0.5) { :a } else { :b }, edit rng)
  }

  expect survey.is_complete() and survey.tests.size == 3
  expect survey.scores == beliefs.learn(study, lessons).scores()
  for tested in survey.tests {
    expect (lessons.value + survey.tests).count(
      answer => answer.is_about(tested.chosen, tested.rejected)
    ) == 1
  }
}

test "what she says about buying in a test is kept, and never feeds her scores" (said: [Bool; 7]) {
  study = Study { ..asking_study(), learning_pairs: 4 }
  var rng = random.new(1), survey = start_survey(study, edit rng)
  for would_buy in said[..4] { survey.answer(study, :a, edit rng, would_buy) }
  learned = copy survey.scores

  // Nor does a change of exclusions lose any of it.
  for at, would_buy in said[4..] {
    excluded = Set.of([pantry[at]])
    survey.exclude(study, excluded, menu.draw_menu(study.design, excluded, edit rng), edit rng)
    survey.answer(study, :a, edit rng, would_buy)
  }

  expect survey.is_complete() and survey.scores == learned
  expect (survey.lessons.value + survey.tests).map(answer => answer.would_buy)
    == said.map(would_buy => some(would_buy))
}

test "over many members, what each would pay is learned" {
  set_time_limit(120s)
  (study, members) = (asking_study(), 1_000)
  var rng = random.new(7), errors = 0.0
  for _ in 0..members {
    member = Member(varied_crowd, edit rng)
    learned = member.complete(study, edit rng).scores.known_would_pay()
    errors += (F64(learned.units) / 100.0 - member.would_pay).abs()
  }

  // Guessing the average price for everyone would be off by about 145.
  expect errors / F64(members) < 60.0
}

const pantry: List<Text> = ["egg", "soy", "beef", "wheat"]

// Up to three features of up to three options, with ingredients and combinations at random.
fn random_design(edit rng: Rng) -> Design {
  features = List.filled_by(rng.between(1, 3), feature => Feature {
    name: "{feature}",
    options: List.filled_by(rng.between(1, 3), option => Option {
      name: "{option}",
      ingredients: rng.sample(pantry, rng.below(2)).map(name => design.Name(name)),
    }),
  })

  impossible = List.filled_by(rng.below(4), _ => {
    picks = List.filled_by(features.size, feature => {
      Pick { feature: u8(feature), option: u8(rng.below(features[feature].options.size)) }
    })

    price_below: design.Price? = if rng.chance(0.5) { 500 } else { none }
    Combination { picks: rng.sample(picks, rng.between(1, 2)), price_below }
  })

  Design { features, prices: [400, 500], impossible }
}

// This shares no code with what it checks.
fn may_be_shown(design: Design, excluded: Set<Text>, lunch: Lunch) -> Bool {
  for combination in design.impossible {
    matches = combination.picks.count(pick => lunch.options[pick.feature] == pick.option)
    if matches == combination.picks.size and lunch.price < (combination.price_below else 9999) {
      return false
    }
  }

  for at, option in lunch.options {
    for ingredient in design.features[at].options[option].ingredients {
      if excluded.has(ingredient) { return false }
    }
  }

  true
}

test "in any design, and as her exclusions change, she's only shown what she may be" (seed: u32) {
  var rng = random.new(seed)
  study = Study { ..bento_study(), design: random_design(edit rng), learning_pairs: 5 }
  var survey = start_survey(study, edit rng), excluded = Set<Text>()
  for _ in 0..45 {
    if survey.stage is :asking(Pair { a, b }) {
      expect a != b
        and may_be_shown(study.design, excluded, a)
        and may_be_shown(study.design, excluded, b)
    }

    if survey.is_complete() { break }
    if survey.stage is :asking(_) and survey.undoable is not none and rng.chance(0.3) {
      survey.undo(study, edit rng)
    } else if survey.stage is :asking(_) and rng.chance(0.7) {
      survey.answer(study, if rng.chance(0.5) { :a } else { :b }, edit rng)
    } else {
      excluded = Set.of(rng.sample(pantry, rng.below(3)))
      survey.exclude(study, excluded, menu.draw_menu(study.design, excluded, edit rng), edit rng)
    }
  }
}

test "with any answers taken back on the way, she ends with the same survey" (
  slips: [Bool; 6],
  seed: u32,
) {
  study = Study { ..asking_study(), learning_pairs: 4 }
  var rng = random.new(seed), careful = start_survey(study, edit rng), clumsy = copy careful
  for slipped in slips[..] + [false] {
    if slipped {
      clumsy.answer(study, if rng.chance(0.5) { :a } else { :b }, edit rng, rng.chance(0.5))
      clumsy.undo(study, edit rng)
      expect clumsy.undoable is none
    }

    expect clumsy.stage == careful.stage and clumsy.scores == careful.scores
    (side, would_buy) = (if rng.chance(0.5) { Side.a } else { Side.b }, rng.chance(0.5))
    var same_rng = copy rng
    careful.answer(study, side, edit rng, would_buy)
    clumsy.answer(study, side, edit same_rng, would_buy)
  }

  expect clumsy.is_complete()
  expect clumsy == Survey { ..careful, pair_number: 7 + 2 * slips.count(slipped => slipped) }
}

test "a pair is asked again unless she has since excluded something in either lunch" {
  (earlier, excluded) = (each(0, 1), each("salmon", "soy", "beef"))
  study = Study { ..bento_study(), learning_pairs: 1 }
  pair = Pair {
    a: Lunch { options: [0, 0, 0], price: 398 },
    b: Lunch { options: [3, 1, 0], price: 498 },
  }

  var rng = random.new(1), survey = Survey(study)
  survey.exclude(study, Set(), [pair.a, pair.b], edit rng)
  for _ in 0..=earlier { survey.answer(study, :b, edit rng) }

  // Her new menu has neither lunch.
  tempura = every_bento().filter(lunch => lunch.options[0] == 1)
  survey.exclude(study, Set.of([Text(excluded)]), tempura, edit rng)
  survey.undo(study, edit rng)
  expect survey.answer_count() == earlier and survey.pair_number == earlier + 4
  expect survey.stage is :asking(asked)
    and if excluded == "beef" {
      asked == pair
    } else {
      tempura.has(asked.a) and tempura.has(asked.b)
    }
}

// This shares no code with what it checks.
fn differ_in_both(a: Lunch, b: Lunch) -> Bool { a.options != b.options and a.price != b.price }

fn trades_in(lessons: [Answer]) -> Int {
  lessons.count(lesson => differ_in_both(lesson.chosen, lesson.rejected))
}

test "a bargain hunter is asked to trade options for money in a third of her learning pairs" {
  set_time_limit(120s)
  (study, least) = each(
    (plain_study([20], four_prices), 4),
    (plain_study([20], four_prices, ask_to_buy: true), 4),
    (plain_study([6, 3, 3, 4], four_prices, learning_pairs: 4), 2),
    (plain_study([6, 3, 3, 4], four_prices, learning_pairs: 3), 1),
    (plain_study([6, 3, 3, 4], four_prices, learning_pairs: 1), 1),
  )

  var rng = random.new(1)
  for _ in 0..100 {
    expect trades_in(survey_bargain_hunter(study, edit rng).lessons) >= least
  }
}

test "so is a member who takes back each answer, and gives the other" (seed: u32) {
  study = plain_study([20], four_prices)
  var rng = random.new(seed), survey = start_survey(study, edit rng)
  while survey.stage is :asking(pair) and survey.lessons.size < 12 {
    slip = bargain_in(pair)
    survey.answer(study, slip, edit rng)
    survey.undo(study, edit rng)
    survey.answer(study, if slip == :a { :b } else { :a }, edit rng)
  }

  expect trades_in(survey.lessons) >= 4
}

// Some have so many options that she never runs out of pairs at one price. In some, just a few
// lunches can be made at the lowest price, and in some there are only a few at all.
fn random_study(edit rng: Rng) -> Study {
  sizes: List<Size> = List.filled_by(rng.between(1, 2), _ => [1, 2, 3, 20][rng.below(4)])
  var study = plain_study(sizes, four_prices.first_items(rng.between(1, 4)), rng.between(1, 13))
  for at, edit feature in study.design.features {
    is_scarce = rng.chance(0.5)
    for option in 1..feature.options.size {
      feature.options[option].ingredients = ["egg"]
      pick = Pick { feature: u8(at), option: u8(option) }
      if is_scarce {
        study.design.impossible.push(Combination { picks: [pick], price_below: 498 })
      }
    }
  }

  study
}

fn count_possible_trades(design: Design) -> Int {
  var lunches = design.prices.map(price => Lunch { options: [], price })
  for feature in design.features {
    lunches = lunches.flat_map(lunch => {
      List.filled_by(feature.options.size, at => Lunch {
        ..lunch,
        options: lunch.options + [u8(at)],
      })
    })
  }

  lunches.retain(lunch => may_be_shown(design, Set(), lunch))
  lunches.sum(a => lunches.count(b => differ_in_both(a, b))) / 2
}

// Goes on until this many answers stand, and takes some back on the way.
fn answer_at_random(edit survey: Survey, study: Study, count: Int, edit rng: Rng) {
  while survey.stage is :asking(_) and survey.lessons.size < count {
    survey.answer(study, if rng.chance(0.5) { :a } else { :b }, edit rng)
    if rng.chance(0.2) { survey.undo(study, edit rng) }
  }
}

// She may start by excluding egg, which leaves her one lunch at each price, and so no trade.
test "in any study, she trades in a third of her learning pairs if her lunches allow it" (
  seed: u32,
) {
  set_time_limit(120s)
  var rng = random.new(seed)
  study = random_study(edit rng)
  (no_egg, earlier) = (Set<Text>.of(["egg"]), rng.below(2) * rng.below(study.learning_pairs))
  var survey = Survey(study)
  survey.exclude(study, no_egg, menu.draw_menu(study.design, no_egg, edit rng), edit rng)
  answer_at_random(edit survey, study, earlier, edit rng)
  survey.exclude(study, Set(), menu.draw_menu(study.design, Set(), edit rng), edit rng)
  answer_at_random(edit survey, study, study.learning_pairs, edit rng)

  possible = min(count_possible_trades(study.design), study.learning_pairs - earlier)
  expect trades_in(survey.lessons) >= min(study.learning_pairs.ceil_div(3), possible)
}
