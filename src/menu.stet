// Invents lunches. A menu is a random sample of those that a member may be shown.
import random { Rng }
import ./design { Design, Feature, Lunch, Price }

// This many lunches make about 2,000 pairs, which is plenty to find a close one among.
pub const menu_size = 64

// A menu that remembers what it was drawn for, so that it can be drawn ahead of a change.
pub type Menu { design: Design, excluded: Set<Text>, lunches: List<Lunch> }
  claim every lunch in @lunches { @design.may_show(lunch, @excluded) }

pub fn Menu.new(design: Design, excluded: Set<Text>, edit rng: Rng) -> Menu {
  Menu { design, excluded, lunches: draw_menu(design, excluded, edit rng) }
}

// Drawing ahead only saves time. If this was drawn for anything else, it draws again.
pub fn Menu.lunches_for(self, design: Design, excluded: Set<Text>, edit rng: Rng) -> List<Lunch> {
  claim every lunch in result { design.may_show(lunch, excluded) }

  if @design == design and @excluded == excluded { return @lunches }
  draw_menu(design, excluded, edit rng)
}

// Every lunch is equally likely to be drawn, except that a menu gets a second price if there is
// one, so that she can be asked to trade. The menu is only short if it has them all.
pub fn draw_menu(design: Design, excluded: Set<Text>, edit rng: Rng) -> List<Lunch> {
  claim every lunch in result { design.is_whole(lunch) and design.prices.has(lunch.price) }
  claim every lunch in result { not design.is_impossible(lunch) }
  claim every lunch in result { not design.has_excluded(lunch, excluded) }

  allowed = design.features.map(feature => allowed_options(feature, excluded))
  var count = design.prices.size
  for options in allowed { count *= options.size }

  // This shuffles the lunches' numbers only as far as it reads them.
  var numbers = List.filled_by(count, number => number), menu = List<Lunch>()
  for drawn in 0..count {
    numbers.swap(drawn, rng.between(drawn, count - 1))
    lunch = lunch_numbered(allowed, design.prices, numbers[drawn])
    if menu.size < menu_size {
      if design.can_make(lunch) { menu.push(lunch) }
      if menu.size < menu_size { continue }
      if design.prices.size == 1 or menu.any(other => other.price != lunch.price) { break }
    } else if lunch.price != menu[0].price and design.can_make(lunch) {
      menu[rng.below(menu_size)] = lunch
      break
    }
  }

  menu
}

fn allowed_options(feature: Feature, excluded: Set<Text>) -> List<u8> {
  claim every at in result {
    at < feature.options.size and feature.options[at].is_free_of(excluded)
  }

  var allowed = List<u8>()
  for at, option in feature.options {
    if option.is_free_of(excluded) { allowed.push(u8(at)) }
  }

  allowed
}

// Reads the number as a digit for each feature, and then one for the price.
fn lunch_numbered(allowed: [List<u8>], prices: [Price], number: Size) -> Lunch {
  claim result.options.size == allowed.size and prices.has(result.price)
  claim every at in 0..allowed.size { allowed[at].has(result.options[at]) }

  var options = List<u8>(), rest = number
  for choices in allowed {
    options.push(choices[rest % choices.size])
    rest /= choices.size
  }

  Lunch { options, price: prices[rest] }
}
