// How well members' scores predicted the comparisons that were withheld from them.
import ./scores { Answer }
import ./survey { Survey }

pub type Fraction = Decimal(4)

pub data Accuracy { right: Int = 0, wrong: Int = 0, tied: Int = 0, skipped: Int = 0 }

pub fn Accuracy.add(edit self, survey: Survey) {
  for at, answer in survey.tests {
    chosen = survey.scores.value_of(answer.chosen)
    rejected = survey.scores.value_of(answer.rejected)
    if not is_fair_test(answer, survey.lessons, survey.tests[..at]) {
      @skipped += 1
    } else if chosen > rejected {
      @right += 1
    } else if chosen < rejected {
      @wrong += 1
    } else {
      @tied += 1
    }
  }
}

// A short menu can force a pair that her scores were learned from, or one lunch at two prices.
// Counting those would flatter the scores. It can also repeat a test, which only counts once.
fn is_fair_test(answer: Answer, lessons: [Answer], earlier_tests: [Answer]) -> Bool {
  answer.chosen.options != answer.rejected.options
    and not lessons.any(lesson => lesson.is_about(answer.chosen, answer.rejected))
    and not earlier_tests.any(earlier => earlier.is_about(answer.chosen, answer.rejected))
}

// A tie counts as half right, so that guessing scores 0.5. Returns none if nothing was tested.
pub fn Accuracy.hit_rate(self) -> Fraction? {
  tested = @right + @wrong + @tied
  if tested == 0 { return none }
  Fraction.from_ratio(2 * @right + @tied, 2 * tested, :half_even) else panic("it's from 0 to 1")
}
