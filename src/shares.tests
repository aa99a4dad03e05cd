import random { Rng }
import ./design { Combination, Feature, Option, Pick, Price }
import ./menu
import ./pairs { Pair }
import ./samples { asking_study, bento_design, bento_study, every_bento, study_of }
import ./simulated {
  Crowd, Member, four_feature_study, four_prices, plain_study, spring_bento_study,
  survey_bargain_hunter, survey_crowd, three_lunches, usual_crowd,
}
import ./study { LearningPairs }
import ./survey { Survey }

const salmon = Lunch { options: [0, 0, 0], price: 498 }
const tempura = Lunch { options: [1, 0, 0], price: 498 }
const tofu = Lunch { options: [3, 0, 0], price: 498 }

// Divides someone who likes salmon and dislikes tofu.
fn divided(range: Range, excluded: [Text] = []) -> Division {
  worths: List<List<Money>> = [[71.29, 0, 0, -71.29], [0, 0], [0, 0, 0]]
  divide(bento_study(), range, Set.of(excluded), Scores { worths })
}

test "she takes her favorite until it costs more than it's worth" {
  expect divided([tofu, Lunch { ..salmon, price: 640 }]).by_lunch == [0, whole]
  expect divided([tofu, Lunch { ..salmon, price: 641 }]).by_lunch == [whole, 0]
}

test "she never takes a lunch that she excluded, however well it scores" {
  expect divided([tofu, salmon], ["salmon"]).by_lunch == [whole, 0]
  expect divided([tofu, salmon], ["salmon", "soy"])
    == Division { by_lunch: [0, 0], unserved: whole }
}

test "lunches that tie share her equally" {
  ties = each(1..20)
  division = divided(List.filled(ties, salmon) + [tempura])
  expect division.by_lunch == List.filled(ties, whole / ties) + [0]
  expect division.by_lunch.sum() == whole
}

// The same, for someone who would pay up to 500 for salmon, and 428.71 for tempura.
fn divided_if_asked(range: Range, excluded: [Text] = []) -> Division {
  worths: List<List<Money>> = [[71.29, 0, 0, -71.29], [0, 0], [0, 0, 0]]
  divide(asking_study(), range, Set.of(excluded), Scores { worths, would_pay: 428.71 })
}

test "she only buys a lunch whose surplus is above zero" {
  expect divided_if_asked([tempura, Lunch { ..salmon, price: 499 }]).by_lunch == [0, whole]
  expect divided_if_asked([tempura, Lunch { ..salmon, price: 500 }])
    == Division { by_lunch: [0, 0], no_purchase: whole }
  expect divided_if_asked([salmon, tempura, salmon]).by_lunch == [whole / 2, 0, whole / 2]
}

test "she's only unserved if she excluded something in every lunch" {
  expect divided_if_asked([tofu, salmon], ["salmon"])
    == Division { by_lunch: [0, 0], no_purchase: whole }
  expect divided_if_asked([tofu], ["soy"]) == Division { by_lunch: [0], unserved: whole }
}

fn excluding(ingredients: [Text]) -> Respondent {
  Respondent { excluded: Frozen.of(Set.of(ingredients)), lessons: Frozen.of([]) }
}

fn answering(lessons: List<Answer>) -> Respondent {
  Respondent { excluded: Frozen.of(Set()), lessons: Frozen.of(lessons) }
}

test "each respondent has the same weight" {
  respondents = [
    excluding(["salmon"]),
    excluding(["soy"]),
    excluding(["soy"]),
    excluding(["salmon", "soy"]),
  ]
  each_has = whole * least_draws / 4
  expect estimate(bento_study(), [salmon, tofu], respondents)
    == Division { by_lunch: [2 * each_has, each_has], unserved: each_has }
}

test "contrary answers at the extremes of price still give an estimate" {
  design = Design { ..bento_design(), prices: [1, 1_000_000] }
  (dear, cheap) = (Lunch { ..salmon, price: 1_000_000 }, Lunch { ..tofu, price: 1 })
  period = each(1, 7, 40)
  lessons = List.filled_by(40, at => {
    if at / period % 2 == 0 {
      Answer { chosen: dear, rejected: cheap }
    } else {
      Answer { chosen: cheap, rejected: dear }
    }
  })

  division = estimate(study_of(design), [dear, cheap], List.filled(5, answering(lessons)))
  expect division.by_lunch.sum() == whole * least_draws
}

test "any answers at all give an estimate" (picks: List<(u8, u8)>) {
  (design, lunches) = (bento_design(), every_bento())
  lessons = picks.first_items(40).map(((chosen, rejected)) => {
    Answer { chosen: lunches[chosen % lunches.size], rejected: lunches[rejected % lunches.size] }
  })

  var rng = random.new(1)
  prior = crowd.fit_prior(study_of(design), [Frozen.of(lessons), Frozen.of(lessons.reversed())])
  expect beliefs.learn_from(prior, lessons).draw(1, edit rng).size == 1
}

// Each lunch's share, and then the fraction who would buy none.
fn sales_of(study: Study, range: Range, respondents: [Respondent]) -> List<F64> {
  division = estimate(study, range, respondents)
  parts = division.by_lunch + [division.no_purchase]
  parts.map(part => F64(part) / F64(parts.sum() + division.unserved))
}

// The same figures, from their true tastes.
fn true_sales(study: Study, range: Range, members: [Member]) -> List<F64> {
  var counts = List.filled(range.size + 1, 0)
  for member in members {
    best = range.find_max_by(lunch => member.surplus_of(lunch)) else panic("a range has a lunch")
    buys = not study.ask_to_buy or member.surplus_of(range[best]) > 0.0
    counts[if buys { best } else { range.size }] += 1
  }

  counts.map(count => F64(count) / F64(members.size))
}

fn expect_within_five_points(
  study: Study,
  tastes: Crowd,
  ranges: [Range],
  edit rng: Rng,
  count: Size = 2_000,
) {
  (respondents, members) = survey_crowd(study, tastes, count, edit rng)
  for range in ranges {
    truth = true_sales(study, range, members)
    for at, share in sales_of(study, range, respondents) { expect (share - truth[at]).abs() < 0.05 }
  }
}

// Starts with the first `from` respondents, and adds the rest ten at a time.
fn expect_steady(study: Study, range: Range, respondents: [Respondent], from: Size) {
  var before = sales_of(study, range, respondents[..from])
  for count in from + 10..=respondents.size by 10 {
    after = sales_of(study, range, respondents[..count])
    for at, share in after { expect (share - before[at]).abs() <= 0.005 }
    before = after
  }
}

// `bento_study`, where only small lunches with no extra can be made.
fn plain_bento_study(learning_pairs: LearningPairs) -> Study {
  var study = Study { ..bento_study(), learning_pairs, test_pairs: 1 }
  for (feature, option) in [(u8(1), u8(1)), (2, 1), (2, 2)] {
    study.design.impossible.push(Combination { picks: [Pick { feature, option }] })
  }

  study
}

// Most of them prefer the dearest of these.
const rising_prices: Range = [salmon, Lunch { ..tempura, price: 548 }, Lunch { ..tofu, price: 598 }]

const tofu_lovers = Crowd {
  means: [[0.0, 70.0, 0.0, 160.0], [0.0, 0.0], [0.0, 0.0, 0.0]],
  spreads: [80.0, 0.0, 0.0],
}

test "when only the filling varies, the estimate is within five points of the true division" {
  set_time_limit(120s)

  // The model assumes a noise of 69.8 here. With so few worths to learn, twelve answers make up
  // for a different one.
  (pairs, noise, slip_rate) =
    each((4, 69.8, 0.02), (12, 69.8, 0.02), (12, 50.0, 0.0), (12, 120.0, 0.02))
  tastes = Crowd { ..tofu_lovers, noise, slip_rate }
  var rng = random.new(1)
  expect_within_five_points(plain_bento_study(pairs), tastes, [rising_prices], edit rng, count: 400)
}

// This is one crowd and one range, and README.md says how far off others have been. It takes this
// many members: with 400, chance alone puts about one crowd in three over five points.
test "with four features and the assumed noise, one estimate is within five points" {
  set_time_limit(5m)
  study = four_feature_study(ask_to_buy: false)
  var rng = random.new(1)
  expect_within_five_points(study, usual_crowd, [three_lunches], edit rng)
}

test "from 5,000 respondents to 5,100, no ten move a share by over half a point" {
  set_time_limit(10m)
  study = four_feature_study(ask_to_buy: false)
  range: Range = three_lunches + [Lunch { options: [1, 2, 1, 2], price: 638 }]
  var rng = random.new(2)
  (respondents, _) = survey_crowd(study, usual_crowd, 5_100, edit rng)
  expect_steady(study, range, respondents, from: 5_000)
}

// Those who'd pay 800 seldom say no, so their shares depend on telling a refusal from a slip.
test "among 2,000, each share and no_purchase is within five points of the truth" {
  set_time_limit(10m)
  (would_pay, buy_slip_rate) = each((400.0, 0.0), (550.0, 0.0), (800.0, 0.0), (800.0, 0.02))
  tastes = Crowd { ..usual_crowd, would_pay, buy_slip_rate }
  ranges: List<Range> = [
    three_lunches,
    [three_lunches[0]],
    [Lunch { ..three_lunches[0], price: 698 }],
  ]

  var rng = random.new(1)
  expect_within_five_points(four_feature_study(ask_to_buy: true), tastes, ranges, edit rng)
}

test "shares are within five points when members agree about portions and differ about fillings" {
  set_time_limit(5m)
  tastes = Crowd { means: [[0.0, 0.0, 0.0], [-30.0, 30.0]], spreads: [120.0, 20.0] }
  small = Lunch { options: [0, 0], price: 398 }
  ranges: List<Range> = [
    [small, Lunch { options: [0, 1], price: 398 }],
    [small, Lunch { options: [0, 1], price: 498 }],
  ]

  var rng = random.new(1)
  expect_within_five_points(spring_bento_study(each(true, false)), tastes, ranges, edit rng)
}

// Each range is two lunches that differ in one feature, so it hangs on that feature's spread. A
// crowd's tastes and noise may all be much weaker than the model first guesses.
test "in drawn crowds of 2,000, whatever they agree about, shares are within five points" {
  set_time_limit(5m)
  var rng = random.new(each(1..=6))
  sizes: List<Size> = [rng.between(2, 4), rng.between(2, 3)]
  study = plain_study(sizes, four_prices, ask_to_buy: rng.chance(0.5))
  strength = 0.3 + 0.7 * rng.float()
  tastes = Crowd {
    means: sizes.map(size => List.filled_by(size, _ => strength * 40.0 * rng.normal())),
    spreads: rng.sample([30.0, 80.0, 150.0], 2).map(spread => strength * spread),
    noise: strength * 70.0,
  }

  var ranges = List<Range>()
  for options in [[u8(0), 1], [1, 0]] {
    for price in [398, 448, 498] {
      ranges.push([Lunch { options: [0, 0], price: 398 }, Lunch { options, price }])
    }
  }

  expect_within_five_points(study, tastes, ranges, edit rng)
}

// Hardly any of them would pay 300 more for a filling, and yet many would pay 50.
test "a crowd isn't taken for bargain hunters because its study's prices are far apart" {
  set_time_limit(5m)
  tastes = Crowd { means: [[0.0, 30.0, -30.0]], spreads: [50.0] }
  range: Range = [Lunch { options: [0], price: 500 }, Lunch { options: [1], price: 550 }]
  var rng = random.new(1)
  expect_within_five_points(plain_study([3], [398, 698]), tastes, [range], edit rng)
}

// Their answers hardly show how small the second feature's spread is, and these shares hang on it.
test "ten more among 5,000 move no near tie by over half a point, though they nearly all agree" {
  set_time_limit(10m)
  study = plain_study([6, 3, 3, 4], four_prices)
  tastes = Crowd {
    means: [6, 3, 3, 4].map(size => List.filled(size, 0.0)),
    spreads: [120.0, 5.0, 80.0, 80.0],
  }

  var rng = random.new(2)
  (respondents, _) = survey_crowd(study, tastes, 5_100, edit rng)
  range: Range = List.filled_by(3, at => Lunch { options: [0, u8(at), 0, 0], price: 500 + 5 * at })
  expect_steady(study, range, respondents, from: 5_000)
}

// Every feature's first option at the highest price, and every last option at the lowest.
fn dear_and_cheap(design: Design) -> Range {
  [
    Lunch {
      options: design.features.map(_ => u8(0)),
      price: design.prices.max() else panic("it has one"),
    },
    Lunch {
      options: design.features.map(it => u8(it.options.size - 1)),
      price: design.prices.min() else panic("it has one"),
    },
  ]
}

test "2,000 bargain hunters give the cheap lunch at least 90%" {
  set_time_limit(10m)
  ask_to_buy = each(true, false)
  study = each(
    plain_study([6, 3, 3, 4], [398, 698]),
    plain_study([6, 3, 3, 4], four_prices),
    plain_study([6, 3, 3, 4], four_prices, learning_pairs: 4),
    plain_study([20], four_prices),
  )

  var rng = random.new(1)
  asked = Study { ..study, ask_to_buy }
  respondents = List.filled_by(2_000, _ => survey_bargain_hunter(asked, edit rng))
  expect sales_of(asked, dear_and_cheap(study.design), respondents)[1] >= 0.9
}

// They all like the options in their listed order, and never waver. A step down a list is worth so
// little that price always wins, or so much that it never does.
test "in any study, a crowd that's of one mind is given the lunch that it would take" (seed: u32) {
  set_time_limit(5m)
  var rng = random.new(seed)
  sizes: List<Size> = List.filled_by(rng.between(1, 4), _ => rng.between(2, 5))
  prices = rng.sample(four_prices, rng.between(2, 4))
  study = plain_study(sizes, prices, rng.between(4, 12), ask_to_buy: rng.chance(0.5))
  step = [0.1, 1.0, 5.0, 1_000.0][rng.below(4)]
  tastes = Crowd {
    means: sizes.map(size => List.filled_by(size, at => -step * F64(at))),
    spreads: sizes.map(_ => 0.0),
    noise: 0.0,
  }

  (respondents, members) = survey_crowd(study, tastes, 200, edit rng)
  range = dear_and_cheap(study.design)
  truth = true_sales(study, range, members)
  for at, share in sales_of(study, range, respondents) { expect (share - truth[at]).abs() < 0.1 }
}

test "from 5,000 who were asked about buying to 5,100, no ten move a share by over half a point" {
  set_time_limit(20m)
  study = four_feature_study(ask_to_buy: true)
  var rng = random.new(2)
  (respondents, _) = survey_crowd(study, Crowd { ..usual_crowd, would_pay: 400.0 }, 5_100, edit rng)
  expect_steady(study, three_lunches, respondents, from: 5_000)
}

// For `only_fillings`. With so few lunches and answers, some say just the same.
fn quick_crowd(count: Size, edit rng: Rng) -> List<Respondent> {
  lunches = menu.draw_menu(only_fillings(), Set(), edit rng)
  typical = List.filled_by(4, _ => 50.0 * rng.normal())
  tastes = Crowd { means: [typical], spreads: [80.0], noise: 60.0 }
  List.filled_by(count, _ => {
    lessons = Member(tastes, edit rng).quick_lessons(lunches, edit rng)
    Respondent {
      ..answering(lessons),
      excluded: Frozen.of(Set.of(rng.sample(["soy", "beef"], rng.below(2)))),
    }
  })
}

fn only_fillings() -> Design {
  Design { features: [bento_design().features[0]], prices: [450, 600] }
}

const four_fillings: Range =
  List.filled_by(4, filling => Lunch { options: [u8(filling)], price: 500 })

fn expect_quick_crowd_steady(count: Size, seed: u32) {
  var rng = random.new(seed)
  everyone = quick_crowd(count + 10, edit rng)
  expect_steady(study_of(only_fillings()), four_fillings, everyone, from: count)
}

test "in any crowd of 5,000, ten more move no share by over half a point" (seed: u32) {
  set_time_limit(10m)
  expect_quick_crowd_steady(5_000, seed)
}

// These are where an estimate might take fewer draws of each respondent, or leave some out.
test "shares stay steady as a crowd grows larger" {
  set_time_limit(10m)
  expect_quick_crowd_steady(each(6_660, 9_990, 19_990, 20_000, 40_000), seed: 1)
}

// Four answers can't tell steady members from strong tastes, so the leader's share is too high.
test "a very short survey of steadier members still ranks the range rightly" {
  set_time_limit(120s)
  study = plain_bento_study(learning_pairs: 4)
  var rng = random.new(1)
  (respondents, members) = survey_crowd(study, Crowd { ..tofu_lovers, noise: 50.0 }, 400, edit rng)
  estimated = sales_of(study, rising_prices, respondents)
  truth = true_sales(study, rising_prices, members)
  expect [0, 1, 2].sorted_by(at => estimated[at]) == [0, 1, 2].sorted_by(at => truth[at])
}

// The server lists them by member id, so a difference would give away who said what.
test "the order of respondents, and of their exclusions, makes no difference" (seed: u32) {
  set_time_limit(120s)
  var rng = random.new(seed)
  everyone = List.filled(3, quick_crowd(rng.between(1, 20), edit rng)).join([])
    + [excluding([]), excluding(["salmon", "soy"]), excluding(["beef", "salmon"])]
  reordered = rng.sample(everyone, everyone.size).map(respondent => {
    Respondent { ..respondent, excluded: Frozen.of(Set.of(respondent.excluded.keys().reversed())) }
  })

  expect estimate(study_of(only_fillings()), four_fillings, reordered)
    == estimate(study_of(only_fillings()), four_fillings, everyone)
}

// Each says at random whether she would buy, so some differ in nothing else.
fn with_buying(respondents: [Respondent], edit rng: Rng) -> List<Respondent> {
  respondents.map(respondent => {
    lessons = respondent.lessons.map(lesson => Answer { ..lesson, would_buy: rng.chance(0.5) })
    Respondent { ..respondent, lessons: Frozen.of(lessons) }
  })
}

test "nor does their order, if they only differ in what they would buy" (seed: u32) {
  set_time_limit(120s)
  var rng = random.new(seed)
  study = Study { ..asking_study(), design: only_fillings() }
  alike = List.filled(3, quick_crowd(rng.between(1, 20), edit rng)).join([])
  everyone = with_buying(alike, edit rng)
  expect estimate(study, four_fillings, rng.sample(everyone, everyone.size))
    == estimate(study, four_fillings, everyone)
}

// One answer in ten goes against the crowd, whatever the price, and yet none is a slip.
test "a few who always or never would buy are counted, though all the rest are the opposite" {
  set_time_limit(120s)
  (count, is_few_buying) = (each(10, 500), each(true, false))
  var rng = random.new(1)
  study = Study { ..asking_study(), design: only_fillings() }
  crowd_of_them = quick_crowd(count, edit rng)
  everyone = List.filled_by(count, at => {
    would_buy = (at % 10 == 0) == is_few_buying
    answering(crowd_of_them[at].lessons.map(lesson => Answer { ..lesson, would_buy }))
  })

  no_purchase = sales_of(study, four_fillings, everyone)[4]
  expect (no_purchase - if is_few_buying { 0.9 } else { 0.1 }).abs() < 0.05
}

test "thousands who said the same don't share one error" {
  sales = sales_of(study_of(only_fillings()), four_fillings, List.filled(5_000, excluding([])))
  expect sales[..4].all(share => (share - 0.25).abs() < 0.01)
}

test "in a crowd that's too large to fit the prior to, ten more replace ten at most" {
  set_time_limit(120s)
  var rng = random.new(1)
  everyone = quick_crowd(30_010, edit rng)
  var unmatched = Map<List<Answer>, Int>()
  for (crowd_then, sign) in [(everyone[10..], 1), (everyone[..], -1)] {
    for lessons in steady_sample(crowd_then, seeds_for(crowd_then)) {
      unmatched.get_or_insert(lessons.value, 0) += sign
    }
  }

  expect unmatched.values().sum(count => count.abs()) <= 20
}

// Nothing proves that the arithmetic stays finite, and a panic there would cost her the points.
test "in any design, any way of answering completes the survey and gives an estimate" (seed: u32) {
  set_time_limit(120s)
  ask_to_buy = each(false, true)
  var rng = random.new(seed)
  features = List.filled_by(rng.between(1, 4), feature => Feature {
    name: "{feature}",
    options: List.filled_by(rng.between(2, 5), at => Option { name: "{at}", ingredients: [] }),
  })

  extremes: List<Price> = [1, 2, 500, 999_999, 1_000_000]
  design = Design { features, prices: rng.sample(extremes, rng.between(1, 5)) }
  study = Study { ..bento_study(), design, learning_pairs: 40, ask_to_buy }
  lunches = menu.draw_menu(design, Set(), edit rng)
  (habit, buying_habit) = (rng.below(5), rng.below(6))
  respondents = List.filled_by(rng.between(1, 3), _ => {
    var survey = Survey(study)
    survey.exclude(study, Set(), lunches.first_items(rng.between(2, 8)), edit rng)
    while survey.stage is :asking(Pair { a, b }) {
      is_favored = survey.scores.value_of(a) > survey.scores.value_of(b)
      takes_a = match habit {
        0 => a.price > b.price
        1 => a.options > b.options
        2 => not is_favored
        3 => is_favored == (survey.answer_count() < 20)
        else => rng.chance(0.5)
      }

      chosen = if takes_a { a } else { b }
      would_buy: Bool? = match buying_habit {
        _ if not ask_to_buy => none
        0 => true
        1 => false
        2 => chosen.price > 500
        3 => survey.scores.surplus_of(chosen) < 0
        4 => survey.answer_count() < 20
        else => rng.chance(0.5)
      }

      survey.answer(study, if takes_a { :a } else { :b }, edit rng, would_buy)
    }

    expect survey.is_complete()
    answering(survey.lessons)
  })

  // A large crowd that's all alike pulls the prior furthest.
  crowd_of_them = List.filled(rng.between(1, 20), respondents).join([])
  division = estimate(study, lunches.first_items(2), crowd_of_them)
  expect division.unserved == 0
    and division.by_lunch.sum() + division.no_purchase
      == whole * least_draws.round_up(crowd_of_them.size)
}
