// Converts between the names that people send and the positions that a Design uses. Whatever is
// wrong with a name fails with 400.
import error
import json { Json }
import unicode
import server/http
import ./design {
  Combination, Design, Feature, Features, Lunch, Name, Option, Pick, Price, Prices, ingredient_key,
}

// `options` has an option's name under its feature's, as in {"filling": "wagyu"}.
pub data NamedCombination is Json { options: Map<Text, Text>, price_below: Price? = none }
pub type NamedCombinations = List<NamedCombination> where it.size <= 200

pub data NamedLunch is Json { options: Map<Text, Text>, price: Price }

// For routes whose bodies may name everything in a study. Matching the most ingredients that a
// study can have may take longer than the usual 250 ms.
pub const many_names = http.Options { max_body: 4_000_000, cpu: 2s }

// Drawing a menu may have to look at every lunch, so this bounds its time.
const max_lunches = 1_000_000

pub spec fn has_distinct_names(features: [Feature]) -> Bool {
  features.all_distinct(feature => feature.name)
    and every feature in features { feature.options.all_distinct(option => option.name) }
}

spec fn is_respelled_option(option: Option, sent: Option) -> Bool {
  option.name == sent.name
    and option.ingredients.size == sent.ingredients.size
    and every at, name in option.ingredients {
      ingredient_key(name) == ingredient_key(sent.ingredients[at])
    }
}

// The features are those that were sent, except for how an ingredient is spelled.
pub spec fn is_respelled(features: [Feature], sent: [Feature]) -> Bool {
  features.size == sent.size and every at, feature in features {
    feature.name == sent[at].name
      and feature.options.size == sent[at].options.size
      and every position, option in feature.options {
        is_respelled_option(option, sent[at].options[position])
      }
  }
}

spec fn is_named(features: [Feature], pick: Pick, feature_name: Str, option_name: Str) -> Bool {
  features.get(pick.feature) is some(feature)
    and feature.name == feature_name
    and feature.options.get(pick.option)?.name == option_name
}

// The combination asks for nothing that the named one doesn't, so it rules out at least as much.
pub spec fn means(features: [Feature], combination: Combination, named: NamedCombination) -> Bool {
  combination.price_below == named.price_below and every pick in combination.picks {
    any feature, option in named.options { is_named(features, pick, feature, option) }
  }
}

pub fn read_design(features: Features, prices: Prices, impossible: [NamedCombination]) -> Design {
  claim if succeeds {
    result.prices == prices and is_respelled(result.features, features)
  }

  claim if succeeds { has_distinct_names(features) }
  claim if succeeds {
    result.impossible.size == impossible.size
      and every at, named in impossible { means(features, result.impossible[at], named) }
  }

  error.check(are_distinct(features.map(feature => feature.name)), "two features have one name")
  error.check(Set.of(prices).size == prices.size, "a price is listed twice")
  var lunch_count = prices.size
  for feature in features {
    names = feature.options.map(option => option.name)
    error.check(are_distinct(names), "two options of a feature have one name")
    lunch_count *= names.size
  }

  error.check(lunch_count <= max_lunches, "the options and prices make over {max_lunches} lunches")
  Design {
    features: with_one_spelling(features),
    prices,
    impossible: impossible.map(named => read_combination(features, named)),
  }
}

// Gives each ingredient the spelling that it first has, so that "Egg" and "egg" are listed once.
fn with_one_spelling(features: Features) -> Features {
  claim is_respelled(result, features)

  var spellings = Map<Text, Name>(), respelled = copy features
  for edit feature in respelled {
    invariant every key, name in spellings { ingredient_key(name) == key }

    for edit option in feature.options {
      invariant is_respelled(respelled, features)

      respell(edit option, edit spellings)
    }
  }

  respelled
}

fn respell(edit option: Option, edit spellings: Map<Text, Name>) {
  proved require every key, name in spellings { ingredient_key(name) == key }
  claim every key, name in spellings { ingredient_key(name) == key }
  claim is_respelled_option(option, old option)

  for edit name in option.ingredients { name = spellings.get_or_insert(ingredient_key(name), name) }
}

fn are_distinct(names: [Name]) -> Bool {
  claim if result { names.all_distinct(name => name) }

  Set.of(names.map(name => unicode.name_key(name))).size == names.size
}

fn read_combination(features: [Feature], named: NamedCombination) -> Combination {
  claim if succeeds { means(features, result, named) }

  error.check(not named.options.is_empty(), "an impossible combination needs an option")
  Combination { picks: read_picks(features, named.options), price_below: named.price_below }
}

pub spec fn is_read_from(design: Design, lunch: Lunch, named: NamedLunch) -> Bool {
  lunch.price == named.price and design.is_whole(lunch) and every at, feature in design.features {
    named.options.get(feature.name) == feature.options[lunch.options[at]].name
  }
}

// The price may be any between the study's lowest and highest, since the scores were learned there.
pub fn read_lunch(design: Design, named: NamedLunch) -> Lunch {
  claim if succeeds { is_read_from(design, result, named) }

  picks = read_picks(design.features, named.options)
  options = List.filled_by(design.features.size, at => {
    picks.first_where(pick => pick.feature == at)?.option
      else fail error.bad_request("a lunch needs an option for every feature")
  })

  is_studied = design.prices.any(price => price <= named.price)
    and design.prices.any(price => price >= named.price)
  error.check(is_studied, "a price is outside the study's range")

  lunch = Lunch { options, price: named.price }
  error.check(design.can_make(lunch), "one of the lunches can't be made", code: "impossible")
  lunch
}

fn read_picks(features: [Feature], options: Map<Text, Text>) -> List<Pick> {
  claim if succeeds {
    every pick in result {
      any feature, option in options { is_named(features, pick, feature, option) }
    }
  }

  options.map((feature, option) => read_pick(features, feature, option))
}

fn read_pick(features: [Feature], feature_name: Str, option_name: Str) -> Pick {
  claim if succeeds { is_named(features, result, feature_name, option_name) }

  feature = features.find_where(each => each.name == feature_name)
    else fail unknown("feature", feature_name)
  option = features[feature].options.find_where(each => each.name == option_name)
    else fail unknown("option", option_name)
  Pick { feature: u8(feature), option: u8(option) }
}

// `excluded` has every spelling that the design has for any of these names.
pub spec fn covers(design: Design, excluded: Set<Text>, names: [Name]) -> Bool {
  every feature in design.features {
    every option in feature.options {
      every listed in option.ingredients {
        excluded.has(listed)
          or every name in names { ingredient_key(name) != ingredient_key(listed) }
      }
    }
  }
}

// The spellings of each ingredient, by its key.
pub fn by_ingredient(names: Set<Name>) -> Map<Text, List<Name>> {
  names.keys().group_by(name => ingredient_key(name))
}

// Returns the design's spellings. A name that it doesn't have is refused, since the member may have
// meant one that it does.
pub fn read_ingredients(design: Design, names: [Name]) -> Set<Text> {
  claim if succeeds { covers(design, result, names) }

  listed = design.ingredients()
  spellings = by_ingredient(listed)
  var found = Set<Text>()
  for done, name in names {
    invariant every earlier in names[..done] {
      every spelling in listed {
        if ingredient_key(spelling) == ingredient_key(earlier) { found.has(spelling) }
      }
    }

    found.extend(spellings.get(ingredient_key(name)) else fail unknown("ingredient", name))
  }

  found
}

// The name goes back to the caller as the reply's "field", and isn't logged.
fn unknown(kind: Literal, name: Str) -> error.Error {
  error.with_field(error.bad_request("the study has no such {kind}", code: "unknown_name"), name)
}

pub fn name_combination(features: [Feature], combination: Combination) -> NamedCombination {
  options = Map.of(combination.picks, pick => {
    feature = features[pick.feature]
    (Text(feature.name), Text(feature.options[pick.option].name))
  })

  NamedCombination { options, price_below: combination.price_below }
}

pub fn name_options(design: Design, lunch: Lunch) -> Map<Text, Text> {
  claim if has_distinct_names(design.features) {
    every at, feature in design.features {
      result.get(feature.name) == feature.options[lunch.options[at]].name
    }
  }

  var names = Map<Text, Text>()
  for at, feature in design.features {
    names[feature.name] = feature.options[lunch.options[at]].name
  }

  names
}
