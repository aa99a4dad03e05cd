// Proves that a pair is safe in the terms that people use: the names that the planner and the
// member sent, and those that she reads. Nothing calls this.
part of survey_routes

spec fn LunchView.has_an_option_for(self, feature: Feature) -> Bool {
  any option in feature.options { @options.get(feature.name) == option.name }
}

spec fn LunchView.is_ruled_out_by(self, named: NamedCombination) -> Bool {
  (every feature, option in named.options { @options.get(feature) == option })
    and not (named.price_below is some(enough) and @price >= enough)
}

// Whether the planner listed this ingredient, in any spelling, for one of the lunch's options.
spec fn LunchView.contains(self, features: [Feature], name: Name) -> Bool {
  any feature in features {
    any option in feature.options {
      @options.get(feature.name) == option.name
        and any listed in option.ingredients { ingredient_key(listed) == ingredient_key(name) }
    }
  }
}

pub proof fn pair_is_safe_by_name(
  features: Features,
  prices: Prices,
  impossible: [NamedCombination],
  exclude: [Name],
  study: Study,
  survey: Survey,
) {
  require wording.read_design(features, prices, impossible) returns design
    and design == study.design

  // `start` proves the first of what it saves, and `State.rules` the second of every saved survey.
  require wording.covers(study.design, survey.excluded, exclude)
  require survey.is_valid_for(study)

  claim if view_of(study, survey) returns view and view.pair is some(pair) {
    every shown in [pair.a, pair.b] {
      (every feature in features { shown.has_an_option_for(feature) })
        and (every named in impossible { not shown.is_ruled_out_by(named) })
        and (every name in exclude { not shown.contains(features, name) })
    }
  }

  if view_of(study, survey) returns view
      and view.pair is some(pair)
      and survey.stage is :asking(asked) {
    is_safe_by_name(features, impossible, exclude, study.design, survey.excluded, asked.a, pair.a)
    is_safe_by_name(features, impossible, exclude, study.design, survey.excluded, asked.b, pair.b)
  }
}

proof fn is_safe_by_name(
  features: [Feature],
  impossible: [NamedCombination],
  exclude: [Name],
  design: Design,
  excluded: Set<Text>,
  lunch: Lunch,
  shown: LunchView,
) {
  require wording.has_distinct_names(features), wording.is_respelled(design.features, features)
  require design.impossible.size == impossible.size
  require every at, named in impossible { wording.means(features, design.impossible[at], named) }
  require wording.covers(design, excluded, exclude)
  require design.may_show(lunch, excluded), shown.shows(features, lunch)
  claim every named in impossible { not shown.is_ruled_out_by(named) }
  claim every name in exclude { not shown.contains(features, name) }
}

spec fn LunchView.shows(self, features: [Feature], lunch: Lunch) -> Bool {
  @price == lunch.price and lunch.options.size == features.size and every at, feature in features {
    feature.options.get(lunch.options[at]) is some(option)
      and @options.get(feature.name) == option.name
  }
}
