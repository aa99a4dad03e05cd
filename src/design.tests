// Which spellings are one ingredient. The proofs take that for granted, so this checks it without
// the Unicode library.
import random { Rng }
import ./wording

// Some differ by just a letter, an accent or a voicing mark.
const foods: List<Text> = [
  "egg",
  "eggplant",
  "soy",
  "soy sauce",
  "p\u{e2}t\u{e9}",
  "pate",
  "red no. 2",
  "red no. 3",
  "エビ",
  "エヒ",
  "パン コ",
  "バン コ",
  "小麦",
]

const spaces: List<Text> = [" ", "  ", "\t", "\n", "\u{a0}", "\u{2009}", "\u{202f}", "\u{3000}"]

// What pasting can bring along: a soft hyphen, zero-width characters, direction marks, variation
// selectors and a byte order mark.
const unseen: List<Text> = [
  "\u{ad}",
  "\u{200b}",
  "\u{200d}",
  "\u{200e}",
  "\u{202c}",
  "\u{2060}",
  "\u{fe0f}",
  "\u{e0100}",
  "\u{feff}",
]

table other_forms(letter: Char) -> List<Text> {
  ' '      => spaces
  '\u{e2}' => ["\u{c2}", "a\u{302}", "Ａ\u{302}"]
  '\u{e9}' => ["\u{c9}", "E\u{301}", "e\u{200b}\u{301}"]
  'エ'     => ["ｴ"]
  'ヒ'     => ["ﾋ"]
  'ビ'     => ["ﾋﾞ", "ヒ\u{3099}"]
  'パ'     => ["ﾊﾟ", "ハ\u{309a}"]
  'バ'     => ["ﾊﾞ"]
  'ン'     => ["ﾝ"]
  'コ'     => ["ｺ"]
  else     => []
}

fn forms_of(letter: Char) -> List<Text> {
  plain: List<Text> = ["{letter}", "{letter}".upper_ascii()]
  if letter is not '!'..='~' { return plain + other_forms(letter) }
  plain
    + plain.map(text => "{Char.of(u32(text[0]) + 0xfee0) else panic("it has a full-width form")}")
}

fn one_of(texts: [Text], edit rng: Rng) -> Text { texts[rng.below(texts.size)] }

// The same food, as someone else might type or paste it.
fn retyped(food: Str, edit rng: Rng) -> Text {
  var text = ""
  if rng.chance(0.2) { text.add(one_of(spaces + unseen, edit rng)) }
  for letter in food.chars {
    text.add(if rng.chance(0.3) { one_of(forms_of(letter), edit rng) } else { "{letter}" })
    if rng.chance(0.1) { text.add(one_of(unseen, edit rng)) }
  }

  if rng.chance(0.2) { text.add(one_of(spaces, edit rng)) }
  text
}

test "however the planner and the member type a food, she excludes it and no other" (seed: u32) {
  var rng = random.new(seed)
  listed = List.filled_by(20, _ => one_of(foods, edit rng))
  options = List.filled_by(20, at => {
    Option { name: "{at}", ingredients: [retyped(listed[at], edit rng)] }
  })

  design = wording.read_design([Feature { name: "filling", options }], [500], [])
  expect design.ingredients().size == Set.of(listed).size
  for food in listed {
    excluded = wording.read_ingredients(design, [retyped(food, edit rng)])
    expect design.features[0].options.map(option => option.is_free_of(excluded))
      == listed.map(other => other != food)
  }
}
