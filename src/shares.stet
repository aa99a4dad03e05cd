// Estimates how respondents would divide among a proposed range. Each takes the lunch with the most
// value to her, among those that have nothing she excluded. In a study that asks about buying,
// she takes none unless its surplus is above zero.
part proofs/prices

import random
import splitmix
import xxh
import ./beliefs
import ./crowd
import ./design { Design, Lunch }
import ./priors { Prior }
import ./scores { Answer, Money, Scores }
import ./study { Study }

pub type Range = List<Lunch> where 1 <= it.size <= 20

// All that an estimate is told about a completed survey. It has none of her tests.
pub data Respondent { excluded: Frozen<Set<Text>>, lessons: Frozen<List<Answer>> }

// A hash of what she said, whatever the order of her exclusions.
fn Respondent.fingerprint(self) -> u64 {
  var hash: u64 = 0
  for ingredient in @excluded { hash = hash +% xxh.xxh64(ingredient) }
  for Answer { chosen, rejected, would_buy } in @lessons {
    hash = xxh.xxh64(chosen.options, seed: hash +% u64(chosen.price))
    hash = xxh.xxh64(rejected.options, seed: hash +% u64(rejected.price))
    if would_buy is some(buys) {
      hash = xxh.xxh64(if buys { "yes" } else { "no" }, seed: hash)
    }
  }

  hash
}

// Treating scores as exact would exaggerate the leader, so an estimate draws each respondent's from
// what we believe about her. This many draws in all leave an error of under half a percent.
const least_draws = 20_000

// In a large crowd each gets this many, so that the error shrinks as the crowd grows, and nobody
// loses a draw to a newcomer.
const least_draws_each = 8

fn draws_each(respondents: Size) -> Size {
  max(least_draws.ceil_div(respondents), least_draws_each)
}

// A respondent counts as this many parts, which any number from 1 to 20 divides. So she can be
// split exactly among lunches that tie, and their order doesn't matter.
const whole = 232_792_560

// In parts. `unserved` is for those who excluded something in every lunch, and `no_purchase` for
// the others who would buy none.
pub data Division { by_lunch: List<Int>, unserved: Int = 0, no_purchase: Int = 0 }

// How many of them excluded nothing in this lunch.
pub spec fn count_served_by(design: Design, lunch: Lunch, respondents: [Respondent]) -> Int {
  respondents.count(respondent => not design.has_excluded(lunch, respondent.excluded))
}

pub spec fn count_unserved(design: Design, range: Range, respondents: [Respondent]) -> Int {
  respondents.count(
    respondent => range.all(lunch => design.has_excluded(lunch, respondent.excluded))
  )
}

// The same respondents, in any order, always give the same estimate.
pub fn estimate(study: Study, range: Range, respondents: [Respondent]) -> Division {
  require not respondents.is_empty()

  // Each respondent adds the same weight, and none of it to a lunch that she excluded.
  spec weight = whole * draws_each(respondents.size)
  claim result.by_lunch.size == range.size
  claim result.by_lunch.sum() + result.unserved + result.no_purchase == weight * respondents.size
  claim result.no_purchase >= 0 and (study.ask_to_buy or result.no_purchase == 0)
  claim result.unserved == weight * count_unserved(study.design, range, respondents)
  claim every at in 0..range.size {
    0 <= result.by_lunch[at] <= weight * count_served_by(study.design, range[at], respondents)
  }

  // It adds up scores that were drawn without looking at the range.
  claim all_divide(study, range, respondents, respondents.size)

  claim every lunch: Int? {
    result.sold(lunch) == sold_among(study, range, respondents, respondents.size, lunch)
  }

  seeds = seeds_for(respondents)
  prior = crowd.fit_prior(study, steady_sample(respondents, seeds))
  draws = draws_each(respondents.size)
  var division = Division(range)
  for done, respondent in respondents {
    invariant division.by_lunch.sum() + division.unserved + division.no_purchase == weight * done
    invariant division.no_purchase >= 0 and (study.ask_to_buy or division.no_purchase == 0)
    invariant division.unserved == weight * count_unserved(study.design, range, respondents[..done])
    invariant every at in 0..range.size {
      0
        <= division.by_lunch[at]
        <= weight * count_served_by(study.design, range[at], respondents[..done])
    }

    invariant all_divide(study, range, respondents, done)

    invariant every lunch: Int? {
      division.sold(lunch) == sold_among(study, range, respondents, done, lunch)
    }

    drawn = draw_scores(prior, respondent, seeds[done], draws)
    prove drawn_for(study, respondents, done) is some(same) and same == drawn
    division.add(divide_each(study, range, respondent.excluded, drawn))
  }

  division
}

fn draw_scores(prior: Prior, respondent: Respondent, seed: u64, count: Size) -> List<Scores> {
  var rng = random.new(seed)
  beliefs.learn_from(prior, respondent.lessons).draw(count, edit rng)
}

// Divides one respondent once for each of the scores that were drawn for her.
fn divide_each(study: Study, range: Range, excluded: Set<Text>, drawn: [Scores]) -> Division {
  claim result.is_fair(study, range, excluded, whole * drawn.size)
  claim divides(study, range, excluded, drawn)
  claim every lunch: Int? {
    result.sold(lunch) == sold_to(study, range, excluded, drawn, lunch)
  }

  var division = Division(range)
  for done, hers in drawn {
    invariant divides(study, range, excluded, drawn[..done])
    invariant every lunch: Int? {
      division.sold(lunch) == sold_to(study, range, excluded, drawn[..done], lunch)
    }

    division.add(divide(study, range, excluded, hers))
  }

  division
}

// All of one respondent's parts are there, and none goes to a lunch that she excluded.
spec fn Division.is_fair(
  self,
  study: Study,
  range: Range,
  excluded: Set<Text>,
  parts: Int,
) -> Bool {
  design = study.design
  @by_lunch.size == range.size
    and @by_lunch.sum() + @unserved + @no_purchase == parts
    and @no_purchase >= 0
    and (study.ask_to_buy or @no_purchase == 0)
    and @unserved
      == (if range.all(lunch => design.has_excluded(lunch, excluded)) { parts } else { 0 })
    and every at in 0..range.size {
      0 <= @by_lunch[at] <= if design.has_excluded(range[at], excluded) { 0 } else { parts }
    }
}

// All that's random about a respondent comes from her own seed, which newcomers don't change. Those
// who said the same get different ones, or their errors would add up instead of canceling.
fn seeds_for(respondents: [Respondent]) -> List<u64> {
  var copies = Map<u64, Int>()
  respondents.map(respondent => {
    said = respondent.fingerprint()
    edit seen = copies.get_or_insert(said, 0)
    seen += 1
    splitmix.mix(said +% u64(seen))
  })
}

// Those with the lowest seeds, lowest first, so that a newcomer takes the place of one at most.
fn steady_sample(respondents: [Respondent], seeds: [u64]) -> List<Frozen<List<Answer>>> {
  // Up to 20,000, every respondent informs what they're found to have in common.
  claim result.size == min(respondents.size, 20_000)
  claim if respondents.size <= 20_000 {
    is_permutation(result, respondents.map(respondent => respondent.lessons))
  }

  var order = List.filled_by(respondents.size, at => at)
  order.sort_by(at => seeds[at])
  order.first_items(crowd.sample_size).map(at => respondents[at].lessons)
}

fn Division.new(range: Range) -> Division { Division { by_lunch: List.filled(range.size, 0) } }

fn Division.add(edit self, other: Division) {
  proved require other.by_lunch.size == @by_lunch.size
  claim @by_lunch.size == other.by_lunch.size and @unserved == old @unserved + other.unserved
  claim @no_purchase == old @no_purchase + other.no_purchase
  claim every at, parts in other.by_lunch { @by_lunch[at] == (old @by_lunch)[at] + parts }
  claim @by_lunch.sum() == (old @by_lunch).sum() + other.by_lunch.sum()

  for at, parts in other.by_lunch { @by_lunch[at] += parts }
  @unserved += other.unserved
  @no_purchase += other.no_purchase
}

// In hundredths.
spec fn surplus(lunch: Lunch, hers: Scores) -> Int {
  (hers.would_pay?.units else 0) + hers.worth_of(lunch.options) - 100 * lunch.price
}

spec fn would_take(study: Study, lunch: Lunch, excluded: Set<Text>, hers: Scores) -> Bool {
  not study.design.has_excluded(lunch, excluded)
    and (not study.ask_to_buy or surplus(lunch, hers) > 0)
}

// Divides one respondent, supposing that she has these scores.
fn divide(study: Study, range: Range, excluded: Set<Text>, hers: Scores) -> Division {
  claim result.by_lunch.size == range.size
  claim result.by_lunch.sum() + result.unserved + result.no_purchase == whole
  claim result.no_purchase >= 0 and (study.ask_to_buy or result.no_purchase == 0)
  claim every at in 0..range.size {
    result.by_lunch[at] >= 0
      and if study.design.has_excluded(range[at], excluded) { result.by_lunch[at] == 0 }
  }

  claim result.unserved
    == if range.all(lunch => study.design.has_excluded(lunch, excluded)) { whole } else { 0 }

  // She takes a lunch if she would take any, and no other that she'd take has more surplus.
  claim result.unserved + result.no_purchase
    == if range.any(lunch => would_take(study, lunch, excluded, hers)) { 0 } else { whole }
  claim every at, lunch in range {
    if result.by_lunch[at] > 0 {
      would_take(study, lunch, excluded, hers) and every other in range {
        if would_take(study, other, excluded, hers) { surplus(other, hers) <= surplus(lunch, hers) }
      }
    }
  }

  values: List<Money?> = range.map(lunch => {
    if study.design.suits(lunch, excluded) { hers.value_of(lunch) } else { none }
  })

  best = values.filter_map(value => value).max()
    else return Division { ..Division(range), unserved: whole }
  if study.ask_to_buy and hers.known_would_pay() + best <= 0 {
    return Division { ..Division(range), no_purchase: whole }
  }

  each_gets = whole / values.count(value => value == best)
  Division { by_lunch: values.map(value => if value == best { each_gets } else { 0 }) }
}
