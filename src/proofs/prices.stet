// Proves that raising a lunch's price never raises its parts of an estimate, or lowers
// `no_purchase`. Only claims use this.
part of shares

// The parts of the lunch in this position, or with none, how far `no_purchase` is below zero. A
// higher price mustn't raise either.
spec fn Division.sold(self, lunch: Int?) -> Int {
  if lunch is some(at) { @by_lunch.get(at) else 0 } else { -@no_purchase }
}

// The scores that `estimate` draws for one respondent. It is optional so that a proof can take a
// call that panics for none.
fn drawn_for(study: Study, respondents: [Respondent], at: Int) -> List<Scores>? {
  seeds = seeds_for(respondents)
  prior = crowd.fit_prior(study, steady_sample(respondents, seeds))
  draw_scores(prior, respondents[at], seeds[at], draws_each(respondents.size))
}

spec fn divides(study: Study, range: Range, excluded: Set<Text>, drawn: [Scores]) -> Bool {
  every hers in drawn { divide(study, range, excluded, hers) returns _ }
}

spec fn all_divide(study: Study, range: Range, respondents: [Respondent], count: Int) -> Bool {
  every who in 0..min(count, respondents.size) {
    divides(study, range, respondents[who].excluded, drawn_for(study, respondents, who) else [])
  }
}

spec fn sold_once(
  study: Study,
  range: Range,
  excluded: Set<Text>,
  hers: Scores,
  lunch: Int?,
) -> Int {
  divide(study, range, excluded, hers).sold(lunch)
}

spec fn sold_to(
  study: Study,
  range: Range,
  excluded: Set<Text>,
  drawn: [Scores],
  lunch: Int?,
) -> Int {
  drawn.sum(hers => sold_once(study, range, excluded, hers, lunch))
}

spec fn sold_among(
  study: Study,
  range: Range,
  respondents: [Respondent],
  count: Int,
  lunch: Int?,
) -> Int {
  range_list(0, min(count, respondents.size)).sum(at => {
    sold_to(
      study,
      range,
      respondents[at].excluded,
      drawn_for(study, respondents, at) else [],
      lunch,
    )
  })
}

pub spec fn is_raised(range: Range, dearer: Range, at: Int) -> Bool {
  dearer.size == range.size
    and 0 <= at < range.size
    and dearer[at].options == range[at].options
    and dearer[at].price > range[at].price
    and every other in 0..range.size { other == at or dearer[other] == range[other] }
}

proof fn one_draw_buys_no_more(
  study: Study,
  range: Range,
  dearer: Range,
  at: Int,
  excluded: Set<Text>,
  hers: Scores,
) {
  require is_raised(range, dearer, at)
  claim if divide(study, range, excluded, hers) returns before
      and divide(study, dearer, excluded, hers) returns after {
    after.by_lunch[at] <= before.by_lunch[at] and after.no_purchase >= before.no_purchase
  }

  if divide(study, range, excluded, hers) returns before
      and divide(study, dearer, excluded, hers) returns after {
    prove every other in 0..range.size {
      study.design.has_excluded(dearer[other], excluded)
        == study.design.has_excluded(range[other], excluded)
    }

    // If she still takes it at the higher price, it had no rival at the lower one.
    if after.by_lunch[at] > 0 {
      prove every other in 0..range.size { other == at or before.by_lunch[other] == 0 }
    }
  }
}

proof fn one_respondent_buys_no_more(
  study: Study,
  range: Range,
  dearer: Range,
  at: Int,
  excluded: Set<Text>,
  drawn: [Scores],
  lunch: Int?,
) {
  require is_raised(range, dearer, at), lunch is none or lunch == at
  require divides(study, range, excluded, drawn), divides(study, dearer, excluded, drawn)
  claim sold_to(study, dearer, excluded, drawn, lunch)
    <= sold_to(study, range, excluded, drawn, lunch)

  prove every hers in drawn {
    sold_once(study, dearer, excluded, hers, lunch)
      <= sold_once(study, range, excluded, hers, lunch)
  } by {
    one_draw_buys_no_more(study, range, dearer, at, excluded, hers)
  }
}

pub proof fn dearer_never_sells_more(
  study: Study,
  range: Range,
  dearer: Range,
  at: Int,
  respondents: [Respondent],
) {
  require is_raised(range, dearer, at), not respondents.is_empty()
  claim if estimate(study, range, respondents) returns before
      and estimate(study, dearer, respondents) returns after {
    after.by_lunch[at] <= before.by_lunch[at] and after.no_purchase >= before.no_purchase
  }

  if estimate(study, range, respondents) returns before
      and estimate(study, dearer, respondents) returns after {
    all_buy_no_more(study, range, dearer, at, respondents, none)
    all_buy_no_more(study, range, dearer, at, respondents, at)
    prove after.sold(none) <= before.sold(none) and after.sold(at) <= before.sold(at)
  }
}

proof fn all_buy_no_more(
  study: Study,
  range: Range,
  dearer: Range,
  at: Int,
  respondents: [Respondent],
  lunch: Int?,
) {
  require is_raised(range, dearer, at), lunch is none or lunch == at
  require all_divide(study, range, respondents, respondents.size)
  require all_divide(study, dearer, respondents, respondents.size)

  claim sold_among(study, dearer, respondents, respondents.size, lunch)
    <= sold_among(study, range, respondents, respondents.size, lunch)

  prove every who in 0..respondents.size {
    sold_to(
      study,
      dearer,
      respondents[who].excluded,
      drawn_for(study, respondents, who) else [],
      lunch,
    )
      <= sold_to(
        study,
        range,
        respondents[who].excluded,
        drawn_for(study, respondents, who) else [],
        lunch,
      )
  } by {
    one_respondent_buys_no_more(
      study,
      range,
      dearer,
      at,
      respondents[who].excluded,
      drawn_for(study, respondents, who) else [],
      lunch,
    )
  }
}
