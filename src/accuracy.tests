import random
import ./samples { asking_study, bento_study }
import ./study { Study }

const salmon = Lunch { options: [0, 0, 0], price: 498 }
const tempura = Lunch { options: [1, 0, 0], price: 498 }
const tofu = Lunch { options: [3, 0, 0], price: 498 }

// She chooses salmon over tofu, and then gives these answers to her tests.
fn accuracy_after(tests: [Answer]) -> Accuracy {
  study = Study { ..bento_study(), learning_pairs: 1, test_pairs: tests.size }
  var survey = Survey(study), rng = random.new(1), accuracy = Accuracy {}
  for answer in [Answer { chosen: salmon, rejected: tofu }] + tests {
    survey.exclude(study, Set(), [answer.chosen, answer.rejected], edit rng)
    survey.answer(study, :a, edit rng)
  }

  accuracy.add(survey)
  accuracy
}

fn accuracy_when(chosen: Lunch, rejected: Lunch) -> Accuracy {
  accuracy_after([Answer { chosen, rejected }])
}

test "a test is right if her scores favored the lunch that she chose" {
  expect accuracy_when(tempura, tofu) == Accuracy { right: 1 }
  expect accuracy_when(tempura, salmon) == Accuracy { wrong: 1 }
  expect accuracy_when(tempura, Lunch { ..salmon, price: 598 }) == Accuracy { right: 1 }
  expect accuracy_when(tempura, Lunch { ..tempura, options: [1, 1, 0] }) == Accuracy { tied: 1 }
}

test "a pair that she was taught, or that differs only in price, isn't counted" {
  expect accuracy_when(salmon, tofu) == Accuracy { skipped: 1 }
  expect accuracy_when(tofu, salmon) == Accuracy { skipped: 1 }
  expect accuracy_when(salmon, Lunch { ..salmon, price: 598 }) == Accuracy { skipped: 1 }
}

type Position = Int where 0 <= it <= 4
type Choices = List<(Position, Position)> where 1 <= it.size <= 10

test "each comparison is judged once, by her first answer to it" (choices: Choices) {
  lunches = [
    salmon,
    tempura,
    tofu,
    Lunch { ..salmon, price: 598 },
    Lunch { ..tempura, options: [1, 1, 0] },
  ]
  var compared = Set<(Int, Int)>(), tests = List<Answer>(), expected = Accuracy {}
  for (chosen, rejected) in choices {
    tests.push(Answer { chosen: lunches[chosen], rejected: lunches[rejected] })
    comparison = (min(chosen, rejected), max(chosen, rejected))
    alone = if compared.has(comparison) {
      Accuracy { skipped: 1 }
    } else {
      accuracy_when(lunches[chosen], lunches[rejected])
    }

    compared.add(comparison)
    expected = Accuracy {
      right: expected.right + alone.right,
      wrong: expected.wrong + alone.wrong,
      tied: expected.tied + alone.tied,
      skipped: expected.skipped + alone.skipped,
    }
  }

  expect accuracy_after(tests) == expected
}

// Completes a survey in which the first of these is her lesson, and the rest are her tests.
fn asked_to_buy(answers: [Answer]) -> Survey {
  study = Study { ..asking_study(), learning_pairs: 1, test_pairs: answers.size - 1 }
  var survey = Survey(study), rng = random.new(1)
  for answer in answers {
    survey.exclude(study, Set(), [answer.chosen, answer.rejected], edit rng)
    survey.answer(study, :a, edit rng, answer.would_buy)
  }

  survey
}

fn buying_accuracy(survey: Survey) -> Accuracy {
  var accuracy = Accuracy {}
  accuracy.add_buying(survey)
  accuracy
}

test "buying is predicted just when the surplus is above zero, and zero is a tie" {
  // Some lesson at these prices leaves tempura worth a whole price to her.
  var ties = 0
  for price in 398..=698 {
    lesson = Answer { chosen: Lunch { ..salmon, price }, rejected: tofu, would_buy: true }
    hers = asked_to_buy([lesson, lesson]).scores
    cents = hers.known_would_pay().units
      + hers.worths[0][1].units
      + hers.worths[1][0].units
      + hers.worths[2][0].units
    if cents % 100 != 0 { continue }
    ties += 1
    for (extra, would_buy, expected) in [
      (-1, true, Accuracy { right: 1 }),
      (-1, false, Accuracy { wrong: 1 }),
      (0, true, Accuracy { tied: 1 }),
      (0, false, Accuracy { tied: 1 }),
      (1, true, Accuracy { wrong: 1 }),
      (1, false, Accuracy { right: 1 }),
    ] {
      tested = Answer {
        chosen: Lunch { ..tempura, price: cents / 100 + extra },
        rejected: tofu,
        would_buy,
      }

      expect buying_accuracy(asked_to_buy([lesson, tested])) == expected
    }
  }

  expect ties > 0
}

type Purchases = List<(Position, Position, Bool)> where 2 <= it.size <= 11

test "buying is judged the first time that she chooses a lunch at a price" (said: Purchases) {
  lunches = [salmon, tempura, tofu, Lunch { ..salmon, price: 698 }, Lunch { ..tofu, price: 398 }]
  survey = asked_to_buy(said.map(((chosen, rejected, would_buy)) => {
    Answer { chosen: lunches[chosen], rejected: lunches[rejected], would_buy }
  }))

  var seen = Set.of([said[0].0]), expected = Accuracy {}
  for (chosen, _, would_buy) in said[1..] {
    var surplus = survey.scores.known_would_pay().units
    for feature, option in lunches[chosen].options {
      surplus += survey.scores.worths[feature][option].units
    }

    match (seen.has(chosen), (surplus - 100 * lunches[chosen].price).sign(), would_buy) {
      (true, _, _) => expected.skipped += 1
      (false, 0, _) => expected.tied += 1
      (false, 1, true) | (false, -1, false) => expected.right += 1
      else => expected.wrong += 1
    }

    seen.add(chosen)
  }

  expect buying_accuracy(survey) == expected
}

expect Accuracy { right: 6, wrong: 1, tied: 1, skipped: 9 }.hit_rate() == 0.8125
expect Accuracy { skipped: 1 }.hit_rate() is none
