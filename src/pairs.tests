import ./samples { bento_study }

const salmon = Lunch { options: [0, 0, 0], price: 498 }
const tofu = Lunch { options: [3, 0, 0], price: 498 }
const dear_salmon = Lunch { ..salmon, price: 698 }

// This is about other options than the tests' menus have.
const traded = Answer {
  chosen: Lunch { options: [1, 0, 0], price: 598 },
  rejected: Lunch { options: [2, 0, 0], price: 698 },
}

fn next_after(menu: [Lunch], asked: [Answer]) -> Pair? {
  closest_pair(menu, asked, beliefs.learn(bento_study(), asked))
}

test "the lunch that she chose comes back at a price that evens the contest" {
  menu = [salmon, Lunch { ..salmon, price: 398 }, dear_salmon, tofu]
  expect next_after(menu, [traded]) == Pair { a: salmon, b: tofu }
  expect next_after(menu, [Answer { chosen: salmon, rejected: tofu }])
    == Pair { a: dear_salmon, b: tofu }
  expect next_after(menu, [Answer { chosen: tofu, rejected: salmon }])
    == Pair { a: menu[1], b: tofu }
}

test "of two ties, the one that would teach more is asked" {
  feast = Lunch { options: [3, 1, 1], price: 498 }
  expect next_after([salmon, tofu, feast], []) == Pair { a: salmon, b: feast }
}

test "a pair is only repeated, or differs only in price, when there's no other" {
  first = Answer { chosen: tofu, rejected: salmon }
  expect next_after([salmon, tofu, dear_salmon], [first]) == Pair { a: tofu, b: dear_salmon }
  expect next_after([salmon, tofu], [first]) == Pair { a: salmon, b: tofu }
  expect next_after([salmon, dear_salmon], []) == Pair { a: salmon, b: dear_salmon }
  expect next_after([salmon], []) is none
}

test "when a trade is due, it's the closest one" {
  cheap_salmon = Lunch { ..salmon, price: 398 }
  menu = [salmon, dear_salmon, cheap_salmon, tofu]
  expect next_after(menu, []) == Pair { a: cheap_salmon, b: tofu }
  expect next_after(menu, [traded, traded, traded]) == Pair { a: salmon, b: tofu }
}
