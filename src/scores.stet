// What a member said, and what each option is worth to her. A survey saves both.
//
// To her, a lunch's value is the sum of its options' worths less its price, so worths are in money.
// Its surplus is that value plus what she would pay for an average lunch.
import ./design { Design, Lunch }
import ./study { Study }

// In the same unit as a price.
pub type Money = Decimal(2)

pub fn to_float(amount: Money) -> F64 { F64(amount.units) / 100.0 }

pub fn to_money(amount: F64) -> Money {
  Money.from_float(amount, :half_even) else panic("an answer moves a score by a bounded amount")
}

// `would_buy` is about the chosen lunch, and is none in a study that doesn't ask.
pub data Answer { chosen: Lunch, rejected: Lunch, would_buy: Bool? = none }

pub fn Answer.is_about(self, a: Lunch, b: Lunch) -> Bool {
  (@chosen == a and @rejected == b) or (@chosen == b and @rejected == a)
}

// `worths` go by feature and then by option, and each is relative to the average option of its
// feature. `would_pay` is for a lunch of average options, and is none in a study that doesn't ask.
pub data Scores { worths: List<List<Money>>, would_pay: Money? = none }

pub fn neutral(study: Study) -> Scores {
  Scores {
    worths: study.design.features.map(feature => List.filled(feature.options.size, Money.units(0))),
    would_pay: if study.ask_to_buy { average_price(study.design) } else { none },
  }
}

pub fn average_price(design: Design) -> Money {
  Money.units(100 * design.prices.sum() / design.prices.size)
}

// The sum of these options' worths, in hundredths.
pub spec fn Scores.worth_of(self, options: [u8]) -> Int {
  range_list(0, options.size).sum(at => @worths.get(at)?.get(options[at])?.units else 0)
}

pub fn Scores.value_of(self, lunch: Lunch) -> Money {
  claim result.units == @worth_of(lunch.options) - 100 * lunch.price

  var value = Money.units(-100 * lunch.price)
  for feature, option in lunch.options { value += @worths[feature][option] }
  value
}

pub fn Scores.known_would_pay(self) -> Money {
  @would_pay else panic("the study asks about buying")
}

// She's predicted to buy the lunch if this is above zero.
pub fn Scores.surplus_of(self, lunch: Lunch) -> Money { @known_would_pay() + @value_of(lunch) }
