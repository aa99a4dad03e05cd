// What analysts can learn from a study. They only get totals.
part proofs/rounding

import error
import json { Json }
import server/http { Request }
import server/verbs { Verbs }
import ./accuracy { Accuracy, Fraction }
import ./design { Design, Price }
import ./roles { Analyst }
import ./shares { Division, Range, Respondent }
import ./state { database, State }
import ./study { Study }
import ./wording { NamedLunch }

pub fn add_routes(edit router: http.Router<Text>) {
  router.read("GET /studies/:id/results", results)

  // An estimate takes longer with each respondent, and the usual 30 s would end a large one.
  router.with(http.Options { ..wording.many_names, time_limit: 30m }, group => {
    group.read("POST /studies/:id/shares", estimate_shares)
  })
}

data Results {
  started: Int,
  completed: Int,
  counted: Int,
  tests: Accuracy,
  hit_rate: Fraction?,

  // These are left out unless the study asks. A `T?` would be written as null.
  buy_tests: Accuracy??,
  buy_hit_rate: Fraction??,
}

Results is Json { writes_null = true }

fn results(analyst: Analyst, request: Request, id: Str) -> Results {
  database.read(request, state => {
    asks = state.study(id).ask_to_buy
    var counted = 0, tests = Accuracy {}, buy_tests = Accuracy {}
    state.visit_counted(analyst, id, survey => {
      counted += 1
      tests.add(survey)
      if asks { buy_tests.add_buying(survey) }
    })

    Results {
      started: state.count_started(analyst, id),
      completed: state.count_completed(analyst, id),
      counted,
      tests,
      hit_rate: tests.hit_rate(),
      buy_tests: if asks { some(some(buy_tests)) } else { none },
      buy_hit_rate: if asks { some(buy_tests.hit_rate()) } else { none },
    }
  })
}

type NamedRange = List<NamedLunch> where 1 <= it.size <= 20
data Proposal is Json { lunches: NamedRange }

data LunchShare { options: Map<Text, Text>, price: Price, share: Fraction }

data Shares is Json {
  respondents: Int,
  lunches: List<LunchShare>,
  unserved: Fraction,
  no_purchase: Fraction?,  // left out unless the study asks
}

fn estimate_shares(analyst: Analyst, request: Request, id: Str, proposal: Proposal) -> Shares {
  database.read(request, state => shares_reply(state, analyst, id, proposal))
}

fn shares_reply(state: State, analyst: Analyst, id: Str, proposal: Proposal) -> Shares {
  // Nothing else about a survey, such as its tests, can make a difference.
  claim if succeeds {
    result == shares_among(state.respondents(analyst, id), state.study(id), proposal)
  }

  shares_among(state.respondents(analyst, id), state.study(id), proposal)
}

fn shares_among(respondents: [Respondent], study: Study, proposal: Proposal) -> Shares {
  claim if succeeds {
    result.respondents == respondents.size
      and result.lunches.map(lunch => NamedLunch { options: lunch.options, price: lunch.price })
        == proposal.lunches
  }

  claim if succeeds {
    no_purchase = result.no_purchase?.units else 0
    (result.no_purchase is not none) == study.ask_to_buy
      and no_purchase >= 0
      and result.lunches.sum(lunch => lunch.share.units) + result.unserved.units + no_purchase
        == 10_000
  }

  // Apart from rounding, no lunch gets more than the fraction who could eat it, and `unserved` is
  // the fraction who could eat none.
  claim if succeeds {
    range = read_range(study.design, proposal)
    every at, lunch in result.lunches {
      lunch.share >= 0
        and is_at_most(
          lunch.share,
          shares.count_served_by(study.design, range[at], respondents),
          respondents.size,
        )
    }
  }

  claim if succeeds {
    count = shares.count_unserved(study.design, read_range(study.design, proposal), respondents)
    is_at_most(result.unserved, count, respondents.size)
      and is_at_least(result.unserved, count, respondents.size)
  }

  // Each figure is the estimate's, rounded.
  claim if succeeds {
    result.is_rounded_from(shares.estimate(study, read_range(study.design, proposal), respondents))
  }

  range = read_range(study.design, proposal)
  if respondents.is_empty() {
    fail error.conflict("fewer than ten surveys have been completed", code: "no_respondents")
  }

  division = shares.estimate(study, range, respondents)
  everyone: Fraction = 1
  spec total = division.by_lunch.sum() + division.unserved + division.no_purchase
  parts = division.by_lunch + [division.unserved, division.no_purchase]
  prove parts.sum() == total
  fractions = everyone.split_by_weights(parts) else panic("each respondent adds some parts")
  prove fractions == fractions[..range.size] + [fractions[range.size], fractions[range.size + 1]]
  prove fractions[..range.size].sum(share => share.units)
      + fractions[range.size].units
      + fractions[range.size + 1].units
    == 10_000
  lunches = List.filled_by(range.size, at => {
    NamedLunch { options, price } = proposal.lunches[at]
    LunchShare { options, price, share: fractions[at] }
  })

  prove lunches.sum(lunch => lunch.share.units) == fractions[..range.size].sum(share => share.units)
  Shares {
    respondents: respondents.size,
    lunches,
    unserved: fractions[range.size],
    no_purchase: if study.ask_to_buy { fractions[range.size + 1] } else { none },
  }
}

fn read_range(design: Design, proposal: Proposal) -> Range {
  // The claims above call this too, so it needs its own: each lunch is the one named in its place.
  claim if succeeds {
    result.size == proposal.lunches.size
      and every at, named in proposal.lunches { wording.is_read_from(design, result[at], named) }
  }

  proposal.lunches.map(named => wording.read_lunch(design, named))
}

// These two allow for rounding, by less than 0.0001.
spec fn is_at_most(fraction: Fraction, count: Int, out_of: Int) -> Bool {
  (fraction.units - 1) * out_of < 10_000 * count
}

spec fn is_at_least(fraction: Fraction, count: Int, out_of: Int) -> Bool {
  (fraction.units + 1) * out_of > 10_000 * count
}
