// What we expect of a member before she answers.
import ./scores { average_price, to_float }
import ./slots { Layout }
import ./study { Study }

// How far her answers stray from what she really thinks, as she chooses and about buying. A noise
// is a standard deviation, in money. A slip is a tap on the wrong answer, and allowing for those
// keeps one surprising answer from wrecking her scores.
pub data Errors { noise: F64, buy_noise: F64, slip_rate: F64, buy_slip_rate: F64 }

// `means` and `spreads` go by slot, and a spread is a standard deviation.
pub data Prior { layout: Layout, means: List<F64>, spreads: List<F64>, errors: Errors }

// As fractions of the study's highest price.
const guessed_worth_spread = 0.2
const guessed_pay_spread = 0.3
const guessed_noise = 0.1

const guessed_slip_rate = 0.02
const guessed_buy_slip_rate = 0.01

// Her own scores are learned from this. For shares, crowd.stet fits a better one.
pub fn first_guess(study: Study) -> Prior {
  top_price = F64(study.design.prices.max() else panic("a design has a price"))
  (worth_spread, pay_spread) = (guessed_worth_spread * top_price, guessed_pay_spread * top_price)
  layout = Layout(study)
  Prior {
    layout,
    means: layout.by_slot(_ => 0.0, for_pay: to_float(average_price(study.design))),
    spreads: layout.by_slot(_ => worth_spread, for_pay: pay_spread),
    errors: Errors {
      noise: guessed_noise * top_price,
      buy_noise: guessed_noise * top_price,
      slip_rate: guessed_slip_rate,
      buy_slip_rate: guessed_buy_slip_rate,
    },
  }
}
