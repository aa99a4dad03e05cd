// Invents lunches. A menu is a random sample of those that a member may be shown.
import random { Rng }
import ./design { Design, Feature, Lunch, Price }

// This many lunches make about 2,000 pairs, which is plenty to find a close one among.
pub const menu_size = 64

// A menu that remembers what it was drawn for, so that it can be drawn ahead of a change.
pub type Menu { design: Design, excluded: Set<Text>, lunches: List<Lunch> }
  claim every lunch in @lunches { @design.may_show(lunch, @excluded) }

pub fn Menu.new(design: Design, excluded: Set<Text>, edit rng: Rng) -> Menu {
  Menu { design, excluded, lunches: draw_menu(design, excluded, edit rng) }
}

// Drawing ahead only saves time. If this was drawn for anything else, it draws again.
pub fn Menu.lunches_for(self, design: Design, excluded: Set<Text>, edit rng: Rng) -> List<Lunch> {
  claim every lunch in result { design.may_show(lunch, excluded) }

  if @design == design and @excluded == excluded { return @lunches }
  draw_menu(design, excluded, edit rng)
}

// Every lunch is equally likely to be drawn, except that a menu gets a second price if there is
// one, so that she can be asked to trade. The menu is only short if it has them all.
pub fn draw_menu(design: Design, excluded: Set<Text>, edit rng: Rng) -> List<Lunch> {
  claim every lunch in result { design.is_whole(lunch) and design.prices.has(lunch.price) }
  claim every lunch in result { not design.is_impossible(lunch) }
  claim every lunch in result { not design.has_excluded(lunch, excluded) }

  var deck = Deck(design, excluded), menu = List<Lunch>()
  while menu.size < menu_size {
    menu.push(deck.draw_where(edit rng, lunch => design.can_make(lunch)) else return menu)
  }

  if draw_second_price(design, menu, edit deck, edit rng) is some(lunch) {
    menu[rng.below(menu_size)] = lunch
  }

  menu
}

// If the whole menu has one price, returns a lunch at another, unless none can be made.
fn draw_second_price(design: Design, menu: [Lunch], edit deck: Deck, edit rng: Rng) -> Lunch? {
  claim if result is some(lunch) { (old deck).has(lunch) and not design.is_impossible(lunch) }

  price = menu[0].price
  if design.prices.size == 1 or menu.any(lunch => lunch.price != price) { return none }
  deck.draw_where(edit rng, lunch => lunch.price != price and design.can_make(lunch))
}

// Every lunch that has nothing she excluded, whether or not it can be made. Each has a number, and
// the numbers are only shuffled as far as they've been drawn.
type Deck { allowed: List<List<u8>>, prices: List<Price>, numbers: List<Size>, drawn: Size = 0 }

spec fn Deck.has(self, lunch: Lunch) -> Bool {
  @prices.has(lunch.price)
    and lunch.options.size == @allowed.size
    and every at, choices in @allowed { choices.has(lunch.options[at]) }
}

fn Deck.new(design: Design, excluded: Set<Text>) -> Deck {
  claim result.prices == design.prices
  claim result.allowed == design.features.map(feature => allowed_options(feature, excluded))

  allowed = design.features.map(feature => allowed_options(feature, excluded))
  var count = design.prices.size
  for options in allowed { count *= options.size }
  Deck { allowed, prices: design.prices, numbers: List.filled_by(count, number => number) }
}

// Draws until a lunch passes the test, or none is left. No lunch is drawn twice.
fn Deck.draw_where(edit self, edit rng: Rng, test: fn(Lunch) -> Bool) -> Lunch? {
  claim @allowed == old @allowed and @prices == old @prices
  claim if result is some(lunch) { @has(lunch) and test(lunch) }

  while @drawn < @numbers.size {
    @numbers.swap(@drawn, rng.between(@drawn, @numbers.size - 1))
    lunch = lunch_numbered(@allowed, @prices, @numbers[@drawn])
    @drawn += 1
    if test(lunch) { return lunch }
  }

  none
}

fn allowed_options(feature: Feature, excluded: Set<Text>) -> List<u8> {
  claim every at in result {
    at < feature.options.size and feature.options[at].is_free_of(excluded)
  }

  var allowed = List<u8>()
  for at, option in feature.options {
    if option.is_free_of(excluded) { allowed.push(u8(at)) }
  }

  allowed
}

// Reads the number as a digit for each feature, and then one for the price.
fn lunch_numbered(allowed: [List<u8>], prices: [Price], number: Size) -> Lunch {
  claim result.options.size == allowed.size and prices.has(result.price)
  claim every at in 0..allowed.size { allowed[at].has(result.options[at]) }

  var options = List<u8>(), rest = number
  for choices in allowed {
    options.push(choices[rest % choices.size])
    rest /= choices.size
  }

  Lunch { options, price: prices[rest] }
}
