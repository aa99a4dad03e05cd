// Restates a member's answers as amounts that she said were above zero.
import ./design { Lunch }
import ./scores { Answer }
import ./slots { Layout }

// The amount is the sum of her slots times `weights`, less `cost`.
pub data Margin { weights: List<F64>, cost: F64, is_about_buying: Bool }

// All that these answers say, in the order that she said it.
pub fn margins_in(layout: Layout, answers: [Answer]) -> List<Margin> {
  var found = List<Margin>()
  for Answer { chosen, rejected, would_buy } in answers {
    var weights = List.filled(layout.size(), 0.0)
    for feature, option in chosen.options {
      weights[layout.slot_of(feature, option)] += 1.0
      weights[layout.slot_of(feature, rejected.options[feature])] -= 1.0
    }

    found.push(Margin { weights, cost: F64(chosen.price - rejected.price), is_about_buying: false })
    if would_buy is some(buys) { found.push(buying_margin(layout, chosen, buys)) }
  }

  found
}

// The lunch's surplus, or the opposite if she wouldn't buy it. An option only counts for its lead
// over its feature's average, so that buying everything raises what she would pay, and not all her
// worths.
pub fn buying_margin(layout: Layout, lunch: Lunch, buys: Bool) -> Margin {
  sign = if buys { 1.0 } else { -1.0 }
  var weights = List.filled(layout.size(), sign)
  for feature, option in lunch.options {
    (start, end) = layout.span_of(feature)
    weights[start..end].fill(-sign / F64(end - start))
    weights[layout.slot_of(feature, option)] += sign
  }

  Margin { weights, cost: sign * F64(lunch.price), is_about_buying: true }
}
