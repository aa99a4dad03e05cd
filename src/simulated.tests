// Imaginary members, whose true tastes are known, and the studies that they take. How a member
// decides shares no code with the model that learns from her.
import math
import random { Rng }
import ./design { Combination, Design, Feature, Lunch, Option, Pick, Prices }
import ./menu
import ./pairs { Pair }
import ./samples { bento_study }
import ./scores { Answer }
import ./shares { Range, Respondent }
import ./study { LearningPairs, Study }
import ./survey { Side, Survey }

// Worths are normal, with a mean for each option and a standard deviation for each feature. So is
// what they'd pay. Nobody slips unless a rate is given here.
pub data Crowd {
  means: List<List<F64>>,
  spreads: List<F64>,
  would_pay: F64 = 550.0,
  pay_spread: F64 = 100.0,
  noise: F64 = 70.0,         // the standard deviation of the noise in each answer
  slip_rate: F64 = 0.0,      // how often they tap the other lunch
  buy_slip_rate: F64 = 0.0,  // how often they say the opposite of what they mean about buying
}

// `worths` go by feature and then by option.
pub data Member { crowd: Crowd, worths: List<List<F64>>, would_pay: F64 }

pub fn Member.new(crowd: Crowd, edit rng: Rng) -> Member {
  worths = List.filled_by(crowd.means.size, feature => {
    crowd.means[feature].map(mean => mean + crowd.spreads[feature] * rng.normal())
  })

  Member { crowd, worths, would_pay: crowd.would_pay + crowd.pay_spread * rng.normal() }
}

// Each worth counts for its lead over its feature's average.
pub fn Member.surplus_of(self, lunch: Lunch) -> F64 {
  var surplus = @would_pay - F64(lunch.price)
  for feature, row in @worths {
    surplus += row[lunch.options[feature]] - math.sum(row) / F64(row.size)
  }

  surplus
}

pub fn Member.lead(self, a: Lunch, b: Lunch) -> F64 { @surplus_of(a) - @surplus_of(b) }

// Whether she says that this amount is above zero.
fn Member.says_yes(self, amount: F64, slip_rate: F64, edit rng: Rng) -> Bool {
  means_yes = amount + @crowd.noise * rng.normal() > 0.0
  slips = slip_rate > 0.0 and rng.chance(slip_rate)
  means_yes != slips
}

fn Member.takes_first(self, a: Lunch, b: Lunch, edit rng: Rng) -> Bool {
  @says_yes(@lead(a, b), @crowd.slip_rate, edit rng)
}

// Answers the pair that she's being asked about.
pub fn Member.answer(self, edit survey: Survey, study: Study, edit rng: Rng) {
  :asking(Pair { a, b }) = survey.stage else panic("she's being asked a pair")
  takes_a = @takes_first(a, b, edit rng)
  buys = @says_yes(@surplus_of(if takes_a { a } else { b }), @crowd.buy_slip_rate, edit rng)
  would_buy: Bool? = if study.ask_to_buy { buys } else { none }
  survey.answer(study, if takes_a { :a } else { :b }, edit rng, would_buy)
}

pub fn Member.complete(self, study: Study, edit rng: Rng) -> Survey {
  var survey = start_survey(study, edit rng)
  while survey.stage is :asking(_) { @answer(edit survey, study, edit rng) }
  survey
}

// Her choices in four random pairs of these lunches, which are quicker to get than a survey.
pub fn Member.quick_lessons(self, lunches: [Lunch], edit rng: Rng) -> List<Answer> {
  List.filled_by(4, _ => {
    two = rng.sample(lunches, 2)
    best = if @takes_first(two[0], two[1], edit rng) { 0 } else { 1 }
    Answer { chosen: two[best], rejected: two[1 - best] }
  })
}

pub fn start_survey(study: Study, edit rng: Rng) -> Survey {
  var survey = Survey(study)
  survey.exclude(study, Set(), menu.draw_menu(study.design, Set(), edit rng), edit rng)
  survey
}

fn respondent_of(survey: Survey) -> Respondent {
  Respondent { excluded: survey.excluded, lessons: survey.lessons }
}

// Returns what they said, and who they really are.
pub fn survey_crowd(
  study: Study,
  crowd: Crowd,
  count: Size,
  edit rng: Rng,
) -> (List<Respondent>, List<Member>) {
  members = List.filled_by(count, _ => Member(crowd, edit rng))
  (members.map(member => respondent_of(member.complete(study, edit rng))), members)
}

// A bargain hunter takes the cheaper lunch, or at one price, the one whose options come earlier.
pub fn bargain_in(pair: Pair) -> Side {
  [a, b] = [pair.a, pair.b].map(lunch => (lunch.price, lunch.options.sum(at => Int(at))))
    else panic("there are two")
  if a < b { :a } else { :b }
}

// If asked, she would only buy at 398.
pub fn survey_bargain_hunter(study: Study, edit rng: Rng) -> Respondent {
  var survey = start_survey(study, edit rng)
  while survey.stage is :asking(pair) {
    would_buy: Bool? = if study.ask_to_buy { min(pair.a.price, pair.b.price) == 398 } else { none }
    survey.answer(study, bargain_in(pair), edit rng, would_buy)
  }

  respondent_of(survey)
}

pub const four_prices: Prices = [398, 498, 598, 698]

// `sizes` says how many options each feature has.
pub fn plain_study(
  sizes: [Size],
  prices: Prices,
  learning_pairs: LearningPairs = 12,
  ask_to_buy: Bool = false,
) -> Study {
  features = List.filled_by(sizes.size, feature => Feature {
    name: "{feature}",
    options: List.filled_by(sizes[feature], at => Option { name: "{at}", ingredients: [] }),
  })

  Study {
    ..bento_study(),
    design: Design { features, prices },
    learning_pairs,
    test_pairs: 1,
    ask_to_buy,
  }
}

// README.md's example. The fillings are salmon, tempura and wagyu, and the portions small and
// large.
pub fn spring_bento_study(ask_to_buy: Bool) -> Study {
  var study = plain_study([3, 2], four_prices, ask_to_buy: ask_to_buy)
  study.design.impossible = [
    Combination { picks: [Pick { feature: 0, option: 1 }, Pick { feature: 1, option: 0 }] },
    Combination { picks: [Pick { feature: 0, option: 2 }], price_below: 598 },
  ]

  study
}

// What the options of four features are worth to a typical member.
const usual_tastes: List<List<F64>> = [
  [0.0, 60.0, -40.0, 20.0, 90.0, -70.0],
  [-60.0, 0.0, 70.0],
  [0.0, 50.0, -30.0],
  [0.0, -50.0, 30.0, 80.0],
]

fn four_features() -> Design {
  features = usual_tastes.map(row => Feature {
    name: "{row}",
    options: row.map(worth => Option { name: "{worth}", ingredients: [] }),
  })

  Design { features, prices: [398, 458, 518, 578, 638, 698] }
}

pub const three_lunches: Range = [
  Lunch { options: [0, 0, 0, 0], price: 398 },
  Lunch { options: [0, 2, 0, 3], price: 578 },
  Lunch { options: [4, 1, 1, 1], price: 518 },
]

pub fn four_feature_study(ask_to_buy: Bool) -> Study {
  Study { ..bento_study(), design: four_features(), test_pairs: 1, ask_to_buy }
}

// For `four_features`. They have the noise and the slips in choosing that the model first assumes.
pub const usual_crowd = Crowd {
  means: usual_tastes,
  spreads: [80.0, 80.0, 80.0, 80.0],
  noise: 69.8,
  slip_rate: 0.02,
}
