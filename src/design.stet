// The lunches that a study is about. A lunch has one option for each feature, and a price.
import error
import json { Json }
import unicode

pub type Name = Text
  where not unicode.trim(it).is_empty() and it.char_count() <= 80, "must have 1 to 80 characters"

// In the currency's smallest unit, such as yen or cents.
pub type Price = Int where 1 <= it <= 1_000_000

pub type Prices = List<Price> where 1 <= it.size <= 20
pub type Ingredients = List<Name> where it.size <= 30
pub type Options = List<Option> where 1 <= it.size <= 20
pub type Features = List<Feature> where 1 <= it.size <= 10

// `ingredients` has no default, so that a planner can't leave them out by accident.
pub data Option is Json { name: Name, ingredients: Ingredients }
pub data Feature is Json { name: Name, options: Options }

pub data Design { features: Features, prices: Prices }

// Fails with 400 if a name or a price is listed twice.
pub fn Design.new(take features: Features, take prices: Prices) -> Design {
  error.check(are_distinct(features.map(feature => feature.name)), "two features have one name")
  for feature in features {
    names = feature.options.map(option => option.name)
    error.check(are_distinct(names), "two options of a feature have one name")
  }

  error.check(Set.of(prices).size == prices.size, "a price is listed twice")
  Design { features, prices }
}

fn are_distinct(names: [Name]) -> Bool {
  Set.of(names.map(name => unicode.name_key(name))).size == names.size
}
