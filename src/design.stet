// The lunches that a study is about, and which of them can be made.
import json { Json }
import unicode

pub type Name = Text
  where not unicode.trim(it).is_empty() and it.char_count() <= 80, "must have 1 to 80 characters"

// Two names with the same key are one ingredient. It ignores case, spaces, characters that can't
// be seen, and forms such as the half-width ｴﾋﾞ for エビ. Turkish pairs I with ı and İ with i, so
// those four are one letter.
pub fn ingredient_key(name: Name) -> Text {
  // A plain form can be a capital, as for ℍ, or have a space, as for ゛. So both are dropped again.
  plain = visible(unicode.name_key(unicode.nfkc(visible(unicode.name_key(name)))))
  var key = "", is_on_i = false
  for piece in unicode.nfd(plain).chars {
    if unicode.category(piece) is not :nonspacing_mark { is_on_i = piece is 'i' | 'ı' }
    match piece {
      'ı' => key.push('i')
      '\u{307}' if is_on_i => {}  // the dot of İ
      '’' => key.push('\'')
      else => key.push_char(piece)
    }
  }

  key
}

fn visible(text: Str) -> Text {
  var kept = ""
  for letter in text.chars {
    is_blank = letter.is_space()
      or unicode.is_default_ignorable(letter)
      or unicode.category(letter) is :control | :format
    if not is_blank { kept.push_char(letter) }
  }

  kept
}

// In the currency's smallest unit, such as yen or cents.
pub type Price = Int where 1 <= it <= 1_000_000

pub type Prices = List<Price> where 1 <= it.size <= 20
pub type Ingredients = List<Name> where it.size <= 30
pub type Options = List<Option> where 1 <= it.size <= 20
pub type Features = List<Feature> where 1 <= it.size <= 10

// `ingredients` has no default, so that a planner can't leave them out by accident.
pub data Option is Json { name: Name, ingredients: Ingredients }
pub data Feature is Json { name: Name, options: Options }

// `options` has the position of one option for each feature, in the design's order.
pub data Lunch { options: List<u8>, price: Price }

// The position of a feature, and of one of its options.
pub data Pick { feature: u8, option: u8 }

// Options that can't be made together, either at all or for less than `price_below`.
pub data Combination { picks: List<Pick>, price_below: Price? = none }

pub data Design { features: Features, prices: Prices, impossible: List<Combination> = [] }

pub spec fn Design.is_whole(self, lunch: Lunch) -> Bool {
  lunch.options.size == @features.size
    and every at in 0..@features.size { lunch.options[at] < @features[at].options.size }
}

pub spec fn Design.is_impossible(self, lunch: Lunch) -> Bool {
  any combination in @impossible {
    (every pick in combination.picks { lunch.options.get(pick.feature) == pick.option })
      and not (combination.price_below is some(enough) and lunch.price >= enough)
  }
}

// The lunch has to have one option for each feature.
pub fn Design.can_make(self, lunch: Lunch) -> Bool {
  claim result == not @is_impossible(lunch)

  not @impossible.any(combination => combination.rules_out(lunch))
}

fn Combination.rules_out(self, lunch: Lunch) -> Bool {
  if @price_below is some(limit) and lunch.price >= limit { return false }
  @picks.all(pick => lunch.options[pick.feature] == pick.option)
}

// An ingredient has one spelling throughout a design, which is the one that `excluded` uses.
pub spec fn Design.has_excluded(self, lunch: Lunch, excluded: Set<Text>) -> Bool {
  any at in 0..@features.size {
    lunch.options.get(at) is some(position)
      and @features[at].options.get(position) is some(option)
      and any ingredient in option.ingredients { excluded.has(ingredient) }
  }
}

pub spec fn Design.may_show(self, lunch: Lunch, excluded: Set<Text>) -> Bool {
  @is_whole(lunch) and not @is_impossible(lunch) and not @has_excluded(lunch, excluded)
}

pub fn Option.is_free_of(self, excluded: Set<Text>) -> Bool {
  not @ingredients.any(ingredient => excluded.has(ingredient))
}

pub fn Design.suits(self, lunch: Lunch, excluded: Set<Text>) -> Bool {
  claim result == not @has_excluded(lunch, excluded)

  for at, feature in @features {
    if not feature.options[lunch.options[at]].is_free_of(excluded) { return false }
  }

  true
}

pub fn Design.ingredients_in(self, lunch: Lunch) -> Set<Text> {
  var found = Set<Text>()
  for at, feature in @features {
    for ingredient in feature.options[lunch.options[at]].ingredients { found.add(ingredient) }
  }

  found
}

pub fn Design.ingredients(self) -> Set<Name> {
  claim every feature in @features {
    every option in feature.options {
      every name in option.ingredients { result.has(name) }
    }
  }

  var found = Set<Name>()
  for feature in @features {
    for option in feature.options {
      for ingredient in option.ingredients { found.add(ingredient) }
    }
  }

  found
}
