// Which spellings are one ingredient. The proofs take that for granted, so this checks it without
// the Unicode library.
import random { Rng }
import ./wording

// Some differ by just a letter, an accent or a voicing mark.
const foods: List<Text> = [
  "egg",
  "eggplant",
  "soy",
  "soy sauce",
  "p\u{e2}t\u{e9}",
  "pate",
  "red no. 2",
  "red no. 3",
  "エビ",
  "エヒ",
  "パン コ",
  "バン コ",
  "小麦",
  "ごま油",
  "fig",
  "f\u{ed}g",
  "cow's milk",
  "cows milk",
]

fn characters(codes: [Int]) -> List<Text> {
  codes.map(code => "{Char.of(u32(code)) else panic("it's a character")}")
}

// All that Unicode has, of each kind.
const spaces: List<Text> = characters(
  [0x20, 0xa0, 0x1680, 0x2028, 0x2029, 0x202f, 0x205f, 0x3000] + List.filled_by(11, n => 0x2000 + n)
)

const controls: List<Text> =
  characters(List.filled_by(32, n => n) + List.filled_by(33, n => 0x7f + n))

// What pasting can bring along: a soft hyphen, zero-width characters, direction marks, variation
// selectors, a byte order mark and the start of an annotation.
const unseen: List<Text> = [
  "\u{ad}",
  "\u{200b}",
  "\u{200d}",
  "\u{200e}",
  "\u{202c}",
  "\u{2060}",
  "\u{fe0f}",
  "\u{e0100}",
  "\u{feff}",
  "\u{fff9}",
]

table other_forms(letter: Char) -> List<Text> {
  ' '      => spaces + [""]
  'i'      => ["ı", "İ", "I\u{307}", "i\u{307}"]
  '\''     => ["’"]
  '\u{ed}' => ["\u{cd}", "ı\u{301}", "İ\u{301}"]
  'ご'     => ["こ\u{3099}", "こ゛"]
  '\u{e2}' => ["\u{c2}", "a\u{302}", "Ａ\u{302}"]
  '\u{e9}' => ["\u{c9}", "E\u{301}", "e\u{200b}\u{301}"]
  'エ'     => ["ｴ"]
  'ヒ'     => ["ﾋ"]
  'ビ'     => ["ﾋﾞ", "ヒ\u{3099}"]
  'パ'     => ["ﾊﾟ", "ハ\u{309a}"]
  'バ'     => ["ﾊﾞ"]
  'ン'     => ["ﾝ"]
  'コ'     => ["ｺ"]
  else     => []
}

fn forms_of(letter: Char) -> List<Text> {
  plain: List<Text> = ["{letter}", "{letter}".upper_ascii()]
  if letter is not '!'..='~' { return plain + other_forms(letter) }
  plain + other_forms(letter) + characters(plain.map(text => Int(text[0]) + 0xfee0))
}

fn one_of(texts: [Text], edit rng: Rng) -> Text { texts[rng.below(texts.size)] }

// Something that adds no letter to a name.
fn gap(edit rng: Rng) -> Text { one_of([spaces, controls, unseen][rng.below(3)], edit rng) }

// The same food, as someone else might type or paste it. A gap may even part a letter from its
// accent.
fn retyped(food: Str, edit rng: Rng) -> Text {
  var text = ""
  while rng.chance(0.2) { text.add(gap(edit rng)) }
  for letter in food.chars {
    form = if rng.chance(0.3) { one_of(forms_of(letter), edit rng) } else { "{letter}" }
    for piece in form.chars {
      text.push_char(piece)
      while rng.chance(0.2) { text.add(gap(edit rng)) }
    }
  }

  text
}

test "however the planner and the member type a food, she excludes it and no other" (seed: u32) {
  var rng = random.new(seed)
  listed = List.filled_by(20, _ => one_of(foods, edit rng))
  options = List.filled_by(20, at => {
    Option { name: "{at}", ingredients: [retyped(listed[at], edit rng)] }
  })

  design = wording.read_design([Feature { name: "filling", options }], [500], [])
  expect design.ingredients().size == Set.of(listed).size
  for food in listed {
    excluded = wording.read_ingredients(design, [retyped(food, edit rng)])
    expect design.features[0].options.map(option => option.is_free_of(excluded))
      == listed.map(other => other != food)
  }
}

test "no space or control character matters, wherever it is" {
  for food in foods {
    for at in 0..=food.char_count() {
      (before, after) = (food.char_list()[..at], food.char_list()[at..])
      for between in spaces + controls + unseen {
        pieces = before.map(letter => "{letter}") + [between] + after.map(letter => "{letter}")
        expect ingredient_key(pieces.join("")) == ingredient_key(food)
      }
    }
  }
}
