// How well members' scores predicted the answers that were withheld from them.
import ./design { Lunch }
import ./scores { Answer }
import ./survey { Survey }

pub type Fraction = Decimal(4)

pub data Accuracy { right: Int = 0, wrong: Int = 0, tied: Int = 0, skipped: Int = 0 }

pub fn Accuracy.add(edit self, survey: Survey) {
  for at, answer in survey.tests {
    chosen = survey.scores.value_of(answer.chosen)
    rejected = survey.scores.value_of(answer.rejected)
    if not is_fair_test(answer, survey.lessons, survey.tests[..at]) {
      @skipped += 1
    } else if chosen > rejected {
      @right += 1
    } else if chosen < rejected {
      @wrong += 1
    } else {
      @tied += 1
    }
  }
}

// A short menu can force a pair that her scores were learned from, or one lunch at two prices.
// Counting those would flatter the scores. It can also repeat a test, which only counts once.
fn is_fair_test(answer: Answer, lessons: [Answer], earlier_tests: [Answer]) -> Bool {
  answer.chosen.options != answer.rejected.options
    and not lessons.any(lesson => lesson.is_about(answer.chosen, answer.rejected))
    and not earlier_tests.any(earlier => earlier.is_about(answer.chosen, answer.rejected))
}

// Judges what she said about buying in each test, in a study that asks.
pub fn Accuracy.add_buying(edit self, survey: Survey) {
  // Each test adds one.
  claim @right + @wrong + @tied + @skipped
    == old @right + old @wrong + old @tied + old @skipped + survey.tests.size

  for at, answer in survey.tests {
    would_buy = answer.would_buy else panic("the study asks about buying")
    surplus = survey.scores.surplus_of(answer.chosen)
    if is_chosen_in(survey.lessons, answer.chosen)
        or is_chosen_in(survey.tests[..at], answer.chosen) {
      @skipped += 1
    } else if surplus == 0 {
      @tied += 1
    } else if (surplus > 0) == would_buy {
      @right += 1
    } else {
      @wrong += 1
    }
  }
}

// She has then already said whether she would buy it.
fn is_chosen_in(answers: [Answer], lunch: Lunch) -> Bool {
  answers.any(answer => answer.chosen == lunch)
}

// A tie counts as half right, so that guessing scores 0.5. Returns none if nothing was tested.
pub fn Accuracy.hit_rate(self) -> Fraction? {
  tested = @right + @wrong + @tied
  if tested == 0 { return none }
  Fraction.from_ratio(2 * @right + @tied, 2 * tested, :half_even) else panic("it's from 0 to 1")
}
