// Imaginary members, whose true tastes are known.
import math
import random { Rng }
import ./design { Combination, Design, Feature, Lunch, Option, Pick, Prices }
import ./menu
import ./pairs { Pair }
import ./samples { bento_study }
import ./shares { Range, Respondent }
import ./study { LearningPairs, Study }
import ./survey { Side, Survey }

pub fn whole_value(tastes: [List<F64>], lunch: Lunch) -> F64 {
  var value = -F64(lunch.price)
  for feature, option in lunch.options { value += tastes[feature][option] }
  value
}

// What the options of four features are worth to a typical member.
const usual_tastes: List<List<F64>> = [
  [0.0, 60.0, -40.0, 20.0, 90.0, -70.0],
  [-60.0, 0.0, 70.0],
  [0.0, 50.0, -30.0],
  [0.0, -50.0, 30.0, 80.0],
]

pub fn four_features() -> Design {
  features = usual_tastes.map(row => Feature {
    name: "{row}",
    options: row.map(worth => Option { name: "{worth}", ingredients: [] }),
  })

  Design { features, prices: [398, 458, 518, 578, 638, 698] }
}

pub const three_lunches: Range = [
  Lunch { options: [0, 0, 0, 0], price: 398 },
  Lunch { options: [0, 2, 0, 3], price: 578 },
  Lunch { options: [4, 1, 1, 1], price: 518 },
]

pub fn four_feature_study(ask_to_buy: Bool) -> Study {
  Study { ..bento_study(), design: four_features(), test_pairs: 1, ask_to_buy }
}

fn random_tastes(edit rng: Rng) -> List<List<F64>> {
  usual_tastes.map(row => row.map(worth => worth + 80.0 * rng.normal()))
}

// `would_buy` is given each lunch that she chooses.
fn take_survey(
  study: Study,
  tastes: [List<F64>],
  edit rng: Rng,
  would_buy: fn(Lunch, edit Rng) -> Bool?,
) -> Respondent {
  var survey = start_survey(study, edit rng)
  while survey.stage is :asking(Pair { a, b }) {
    lead = whole_value(tastes, a) - whole_value(tastes, b) + 69.8 * rng.normal()
    takes_a = (lead > 0.0) != rng.chance(0.02)
    said = would_buy(if takes_a { a } else { b }, edit rng)
    survey.answer(study, if takes_a { :a } else { :b }, edit rng, said)
  }

  Respondent { excluded: survey.excluded, lessons: survey.lessons }
}

// Surveys one member, and returns what she said and her true tastes.
pub fn survey_someone(edit rng: Rng) -> (Respondent, List<List<F64>>) {
  tastes = random_tastes(edit rng)
  (take_survey(four_feature_study(ask_to_buy: false), tastes, edit rng, (_, _) => none), tastes)
}

pub data Buyer { tastes: List<List<F64>>, would_pay: F64 }

pub fn Buyer.surplus_of(self, lunch: Lunch) -> F64 {
  average = math.sum_of(@tastes, row => math.sum(row) / F64(row.size))
  @would_pay + whole_value(@tastes, lunch) - average
}

// Surveys members who'd pay `mean` on average, and returns what they said and who they really are.
// `slip_rate` is how often they say the opposite of what they mean about buying.
pub fn survey_buyers(
  count: Size,
  mean: F64,
  seed: u32,
  slip_rate: F64 = 0.0,
) -> (List<Respondent>, List<Buyer>) {
  study = four_feature_study(ask_to_buy: true)
  var rng = random.new(seed)
  buyers = List.filled_by(count, _ => {
    Buyer { tastes: random_tastes(edit rng), would_pay: mean + 100.0 * rng.normal() }
  })

  respondents = buyers.map(buyer => take_survey(study, buyer.tastes, edit rng, (lunch, noise) => {
    (buyer.surplus_of(lunch) + 70.0 * noise.normal() > 0.0) != noise.chance(slip_rate)
  }))

  (respondents, buyers)
}

pub const four_prices: Prices = [398, 498, 598, 698]

// `sizes` says how many options each feature has.
pub fn plain_study(
  sizes: [Size],
  prices: Prices,
  learning_pairs: LearningPairs = 12,
  ask_to_buy: Bool = false,
) -> Study {
  features = List.filled_by(sizes.size, feature => Feature {
    name: "{feature}",
    options: List.filled_by(sizes[feature], at => Option { name: "{at}", ingredients: [] }),
  })

  Study {
    ..bento_study(),
    design: Design { features, prices },
    learning_pairs,
    test_pairs: 1,
    ask_to_buy,
  }
}

pub fn start_survey(study: Study, edit rng: Rng) -> Survey {
  var survey = Survey(study)
  survey.exclude(study, Set(), menu.draw_menu(study.design, Set(), edit rng), edit rng)
  survey
}

// A bargain hunter takes the cheaper lunch, or at one price, the one whose options come earlier.
pub fn bargain_in(pair: Pair) -> Side {
  [a, b] = [pair.a, pair.b].map(lunch => (lunch.price, lunch.options.sum(at => Int(at))))
    else panic("there are two")
  if a < b { :a } else { :b }
}

// If asked, she would only buy at 398.
pub fn survey_bargain_hunter(study: Study, edit rng: Rng) -> Respondent {
  var survey = start_survey(study, edit rng)
  while survey.stage is :asking(pair) {
    would_buy: Bool? = if study.ask_to_buy { min(pair.a.price, pair.b.price) == 398 } else { none }
    survey.answer(study, bargain_in(pair), edit rng, would_buy)
  }

  Respondent { excluded: survey.excluded, lessons: survey.lessons }
}

// README.md's example. The fillings are salmon, tempura and wagyu, and the portions small and
// large.
pub fn spring_bento_study(ask_to_buy: Bool) -> Study {
  var study = plain_study([3, 2], four_prices, ask_to_buy: ask_to_buy)
  study.design.impossible = [
    Combination { picks: [Pick { feature: 0, option: 1 }, Pick { feature: 1, option: 0 }] },
    Combination { picks: [Pick { feature: 0, option: 2 }], price_below: 598 },
  ]

  study
}

// Worths are normal, with a mean for each option and a standard deviation for each feature.
pub data Crowd { means: List<List<F64>>, spreads: List<F64>, noise: F64 = 70.0 }

// Surveys members who never slip and would pay 550 on average. Returns what they said and who they
// really are.
pub fn survey_crowd(
  study: Study,
  crowd: Crowd,
  edit rng: Rng,
  count: Size = 2_000,
) -> (List<Respondent>, List<Buyer>) {
  buyers = List.filled_by(count, _ => {
    tastes = List.filled_by(crowd.means.size, feature => {
      crowd.means[feature].map(mean => mean + crowd.spreads[feature] * rng.normal())
    })

    Buyer { tastes, would_pay: 550.0 + 100.0 * rng.normal() }
  })

  respondents = buyers.map(buyer => {
    var survey = start_survey(study, edit rng)
    while survey.stage is :asking(Pair { a, b }) {
      takes_a = buyer.surplus_of(a) - buyer.surplus_of(b) + crowd.noise * rng.normal() > 0.0
      buys = buyer.surplus_of(if takes_a { a } else { b }) + crowd.noise * rng.normal() > 0.0
      survey.answer(
        study,
        if takes_a { :a } else { :b },
        edit rng,
        if study.ask_to_buy { buys } else { none },
      )
    }

    Respondent { excluded: survey.excluded, lessons: survey.lessons }
  })

  (respondents, buyers)
}
