// Invents lunches. A menu is a random sample of those that a member may be shown.
import random { Rng }
import ./design { Design, Lunch }

// This many lunches make about 2,000 pairs, which is plenty to find a close one among.
pub const menu_size = 64

// Every lunch is equally likely to be drawn. The menu is only short if it has them all.
pub fn draw_menu(design: Design, edit rng: Rng) -> List<Lunch> {
  claim every lunch in result {
    design.is_whole(lunch) and design.prices.has(lunch.price) and not design.is_impossible(lunch)
  }

  var count = design.prices.size
  for feature in design.features { count *= feature.options.size }

  // This shuffles the lunches' numbers only as far as it reads them.
  var numbers = List.filled_by(count, number => number), menu = List<Lunch>()
  for drawn in 0..count {
    numbers.swap(drawn, rng.between(drawn, count - 1))
    lunch = lunch_numbered(design, numbers[drawn])
    if design.can_make(lunch) { menu.push(lunch) }
    if menu.size == menu_size { break }
  }

  menu
}

// Reads the number as a digit for each feature, and then one for the price.
fn lunch_numbered(design: Design, number: Size) -> Lunch {
  claim design.is_whole(result) and design.prices.has(result.price)

  var options = List<u8>(), rest = number
  for feature in design.features {
    options.push(u8(rest % feature.options.size))
    rest /= feature.options.size
  }

  Lunch { options, price: design.prices[rest] }
}
