import random
import ./design { Lunch }
import ./samples { bento_study }
import ./study { Study }

const salmon = Lunch { options: [0, 0, 0], price: 498 }
const tempura = Lunch { options: [1, 0, 0], price: 498 }
const tofu = Lunch { options: [3, 0, 0], price: 498 }

// She chooses salmon over tofu, and then is tested on these two.
fn accuracy_when(chosen: Lunch, rejected: Lunch) -> Accuracy {
  study = Study { ..bento_study(), learning_pairs: 1, test_pairs: 1 }
  var survey = Survey(study), rng = random.new(1), accuracy = Accuracy {}
  for menu in [[salmon, tofu], [chosen, rejected]] {
    survey.exclude(study, Set(), menu, edit rng)
    survey.answer(study, :a, edit rng)
  }

  accuracy.add(survey)
  accuracy
}

test "a test is right if her scores favored the lunch that she chose" {
  expect accuracy_when(tempura, tofu) == Accuracy { right: 1 }
  expect accuracy_when(tempura, salmon) == Accuracy { wrong: 1 }
  expect accuracy_when(tempura, Lunch { ..salmon, price: 598 }) == Accuracy { right: 1 }
  expect accuracy_when(tempura, Lunch { ..tempura, options: [1, 1, 0] }) == Accuracy { tied: 1 }
}

test "a pair that she was taught, or that differs only in price, isn't counted" {
  expect accuracy_when(salmon, tofu) == Accuracy { skipped: 1 }
  expect accuracy_when(tofu, salmon) == Accuracy { skipped: 1 }
  expect accuracy_when(salmon, Lunch { ..salmon, price: 598 }) == Accuracy { skipped: 1 }
}

expect Accuracy { right: 6, wrong: 1, tied: 1, skipped: 9 }.hit_rate() == 0.8125
expect Accuracy { skipped: 1 }.hit_rate() is none
