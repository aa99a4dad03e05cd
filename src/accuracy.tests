import random
import ./design { Lunch }
import ./samples { bento_study }
import ./study { Study }

const salmon = Lunch { options: [0, 0, 0], price: 498 }
const tempura = Lunch { options: [1, 0, 0], price: 498 }
const tofu = Lunch { options: [3, 0, 0], price: 498 }

// She chooses salmon over tofu, and then gives these answers to her tests.
fn accuracy_after(tests: [Answer]) -> Accuracy {
  study = Study { ..bento_study(), learning_pairs: 1, test_pairs: tests.size }
  var survey = Survey(study), rng = random.new(1), accuracy = Accuracy {}
  for answer in [Answer { chosen: salmon, rejected: tofu }] + tests {
    survey.exclude(study, Set(), [answer.chosen, answer.rejected], edit rng)
    survey.answer(study, :a, edit rng)
  }

  accuracy.add(survey)
  accuracy
}

fn accuracy_when(chosen: Lunch, rejected: Lunch) -> Accuracy {
  accuracy_after([Answer { chosen, rejected }])
}

test "a test is right if her scores favored the lunch that she chose" {
  expect accuracy_when(tempura, tofu) == Accuracy { right: 1 }
  expect accuracy_when(tempura, salmon) == Accuracy { wrong: 1 }
  expect accuracy_when(tempura, Lunch { ..salmon, price: 598 }) == Accuracy { right: 1 }
  expect accuracy_when(tempura, Lunch { ..tempura, options: [1, 1, 0] }) == Accuracy { tied: 1 }
}

test "a pair that she was taught, or that differs only in price, isn't counted" {
  expect accuracy_when(salmon, tofu) == Accuracy { skipped: 1 }
  expect accuracy_when(tofu, salmon) == Accuracy { skipped: 1 }
  expect accuracy_when(salmon, Lunch { ..salmon, price: 598 }) == Accuracy { skipped: 1 }
}

type Position = Int where 0 <= it <= 4
type Choices = List<(Position, Position)> where 1 <= it.size <= 10

test "each comparison is judged once, by her first answer to it" (choices: Choices) {
  lunches = [
    salmon,
    tempura,
    tofu,
    Lunch { ..salmon, price: 598 },
    Lunch { ..tempura, options: [1, 1, 0] },
  ]
  var compared = Set<(Int, Int)>(), tests = List<Answer>(), expected = Accuracy {}
  for (chosen, rejected) in choices {
    tests.push(Answer { chosen: lunches[chosen], rejected: lunches[rejected] })
    comparison = (min(chosen, rejected), max(chosen, rejected))
    alone = if compared.has(comparison) {
      Accuracy { skipped: 1 }
    } else {
      accuracy_when(lunches[chosen], lunches[rejected])
    }

    compared.add(comparison)
    expected = Accuracy {
      right: expected.right + alone.right,
      wrong: expected.wrong + alone.wrong,
      tied: expected.tied + alone.tied,
      skipped: expected.skipped + alone.skipped,
    }
  }

  expect accuracy_after(tests) == expected
}

expect Accuracy { right: 6, wrong: 1, tied: 1, skipped: 9 }.hit_rate() == 0.8125
expect Accuracy { skipped: 1 }.hit_rate() is none
