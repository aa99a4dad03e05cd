// Carries the rule that prices.stet proves through to the figures that an analyst is sent. Only
// claims use this.
part of analysis_routes

spec fn Shares.is_rounded_from(self, division: Division) -> Bool {
  total = division.by_lunch.sum() + division.unserved + division.no_purchase
  total > 0
    and is_near(@no_purchase else 0, division.no_purchase, total)
    and @lunches.size == division.by_lunch.size
    and every at, lunch in @lunches { is_near(lunch.share, division.by_lunch[at], total) }
}

spec fn is_near(fraction: Fraction, count: Int, out_of: Int) -> Bool {
  is_at_most(fraction, count, out_of) and is_at_least(fraction, count, out_of)
}

// Raising a lunch's price never raises its share, or lowers `no_purchase`, by more than 0.0001.
pub proof fn raising_a_price_sells_no_more(
  respondents: [Respondent],
  study: Study,
  first: Proposal,
  second: Proposal,
  at: Int,
) {
  require read_range(study.design, first) returns range
    and read_range(study.design, second) returns dearer
    and shares.is_raised(range, dearer, at)
  claim if shares_among(respondents, study, first) returns before
      and shares_among(respondents, study, second) returns after {
    after.lunches[at].share.units <= before.lunches[at].share.units + 1
      and (after.no_purchase?.units else 0) >= (before.no_purchase?.units else 0) - 1
  }

  if shares_among(respondents, study, first) returns before
      and shares_among(respondents, study, second) returns after {
    (cheap, dear) = (read_range(study.design, first), read_range(study.design, second))
    shares.dearer_never_sells_more(study, cheap, dear, at, respondents)
    (was, now) =
      (shares.estimate(study, cheap, respondents), shares.estimate(study, dear, respondents))
    total = was.by_lunch.sum() + was.unserved + was.no_purchase
    rounding_keeps_order(
      after.lunches[at].share,
      now.by_lunch[at],
      before.lunches[at].share,
      was.by_lunch[at],
      total,
    )
    rounding_keeps_order(
      before.no_purchase else 0,
      was.no_purchase,
      after.no_purchase else 0,
      now.no_purchase,
      total,
    )
  }
}

proof fn rounding_keeps_order(low: Fraction, fewer: Int, high: Fraction, more: Int, total: Int) {
  require total > 0, fewer <= more, is_near(low, fewer, total), is_near(high, more, total)
  claim low.units <= high.units + 1
}
