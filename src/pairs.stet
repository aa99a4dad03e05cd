// Chooses which two lunches of a member's menu to ask about.
import random { Rng }
import ./design { Lunch }

pub data Pair { a: Lunch, b: Lunch }

pub spec fn Pair.is_from(self, menu: [Lunch]) -> Bool { menu.has(@a) and menu.has(@b) }

// Returns none if the menu has fewer than two lunches.
pub fn any_pair(menu: [Lunch], edit rng: Rng) -> Pair? {
  claim if result is some(pair) { pair.is_from(menu) }

  rng.choice(all_pairs(menu))
}

// A menu is in a random order, so neither side is favored.
fn all_pairs(menu: [Lunch]) -> List<Pair> {
  claim every pair in result { pair.is_from(menu) }

  var pairs = List<Pair>()
  for at, a in menu {
    for b in menu[at + 1..] { pairs.push(Pair { a, b }) }
  }

  pairs
}
