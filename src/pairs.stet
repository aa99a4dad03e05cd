// Chooses which two lunches of a member's menu to ask about.
import random { Rng }
import ./beliefs { Beliefs }
import ./design { Lunch }
import ./scores { Answer }

pub data Pair { a: Lunch, b: Lunch }

pub spec fn Pair.is_from(self, menu: [Lunch]) -> Bool { menu.has(@a) and menu.has(@b) }

// She has to weigh one lunch's options against the other's price.
fn is_trade(a: Lunch, b: Lunch) -> Bool { a.options != b.options and a.price != b.price }

spec fn is_new_trade(a: Lunch, b: Lunch, asked: [Answer]) -> Bool {
  is_trade(a, b) and not asked.any(answer => answer.is_about(a, b))
}

// A lead of up to this fraction of the noise counts as a tie. With simulated members, a wider
// margin made the contests less close, and hardly improved the predictions.
const tie_margin = 0.03

// Returns the closest contest by her scores so far. Among near ties, it's the one that we're least
// sure of, since a tie that we're sure of teaches nothing. Ties at one price say nothing about
// money and may never run out, so a third of her pairs so far have to be trades.
pub fn closest_pair(menu: [Lunch], asked: [Answer], beliefs: Beliefs) -> Pair? {
  claim (result is none) == (menu.size < 2)
  claim if result is some(pair) { pair.is_from(menu) }

  // If any other pair would leave under a third of them trades, it's a new trade, unless her menu
  // has none.
  claim if 3 * asked.count(answer => is_trade(answer.chosen, answer.rejected)) < asked.size + 1 {
    every a in menu {
      every b in menu {
        if is_new_trade(a, b, asked) {
          result is some(pair) and is_new_trade(pair.a, pair.b, asked)
        }
      }
    }
  }

  trades = asked.count(answer => is_trade(answer.chosen, answer.rejected))
  is_due = 3 * trades <= asked.size
  pairs = prefer(candidates(menu, asked), pair => not is_due or is_trade(pair.a, pair.b))
  gap = try pairs.map(pair => beliefs.lead(pair.a, pair.b).abs()).min()
  margin = max(gap, tie_margin * beliefs.errors.noise)
  prefer(pairs, pair => beliefs.lead(pair.a, pair.b).abs() <= margin)
    .max_by(pair => beliefs.doubt(pair.a, pair.b))
}

// Returns a pair to test her scores with. It isn't given them, so it can't flatter them.
pub fn random_pair(menu: [Lunch], asked: [Answer], edit rng: Rng) -> Pair? {
  claim (result is none) == (menu.size < 2)
  claim if result is some(pair) { pair.is_from(menu) }

  rng.choice(candidates(menu, asked))
}

// The pairs that are most worth asking about. A short menu may leave only a repeat, or at worst one
// lunch at two prices, and she still gets to complete her survey.
fn candidates(menu: [Lunch], asked: [Answer]) -> List<Pair> {
  claim result.is_empty() == (menu.size < 2)
  claim every pair in result { pair.is_from(menu) }
  claim every a in menu {
    every b in menu {
      if is_new_trade(a, b, asked) {
        result.any(pair => is_trade(pair.a, pair.b))
          and every pair in result { not asked.any(answer => answer.is_about(pair.a, pair.b)) }
      }
    }
  }

  all = all_pairs(menu)
  different = prefer(all, pair => pair.a.options != pair.b.options)
  prefer(different, pair => not asked.any(answer => answer.is_about(pair.a, pair.b)))
}

// Returns the pairs that pass the test, or all of them if none does.
fn prefer(take pairs: List<Pair>, test: fn(Pair) -> Bool) -> List<Pair> {
  claim result == if pairs.any(test) { pairs.filter(test) } else { pairs }

  var passed = pairs
  if passed.any(test) { passed.retain(test) }
  passed
}

// A menu is in a random order, so neither side is favored.
fn all_pairs(menu: [Lunch]) -> List<Pair> {
  claim result.is_empty() == (menu.size < 2)
  claim every pair in result { pair.is_from(menu) }
  claim every i in 0..menu.size {
    every j in i + 1..menu.size { result.has(Pair { a: menu[i], b: menu[j] }) }
  }

  var pairs = List<Pair>()
  for at, a in menu { pairs.append(menu[at + 1..].map(b => Pair { a, b })) }

  pairs
}
