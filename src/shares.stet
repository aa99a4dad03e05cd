// Estimates how respondents would divide among a proposed range. Each takes the lunch with the most
// value to her, among those that have nothing she excluded.
import ./design { Design, Lunch }
import ./scores { Money }
import ./survey { Survey }

pub type Range = List<Lunch> where 1 <= it.size <= 20

// A respondent counts as this many parts, which any number from 1 to 20 divides. So she can be
// split exactly among lunches that tie, and their order doesn't matter.
const whole = 232_792_560

// In parts. `unserved` is for those who excluded something in every lunch.
pub data Division { by_lunch: List<Int>, unserved: Int = 0 }

pub fn Division.new(range: Range) -> Division { Division { by_lunch: List.filled(range.size, 0) } }

pub fn Division.add(edit self, design: Design, range: Range, survey: Survey) {
  require @by_lunch.size == range.size

  hers = divide(design, range, survey)
  for at, parts in hers.by_lunch { @by_lunch[at] += parts }
  @unserved += hers.unserved
}

// Divides one respondent.
fn divide(design: Design, range: Range, survey: Survey) -> Division {
  claim result.by_lunch.size == range.size
  claim result.by_lunch.sum() + result.unserved == whole
  claim every at in 0..range.size {
    result.by_lunch[at] >= 0
      and if design.has_excluded(range[at], survey.excluded) { result.by_lunch[at] == 0 }
  }

  claim result.unserved
    == if range.all(lunch => design.has_excluded(lunch, survey.excluded)) { whole } else { 0 }

  values: List<Money?> = range.map(lunch => {
    if design.suits(lunch, survey.excluded) { survey.scores.value_of(lunch) } else { none }
  })

  best = values.filter_map(value => value).max()
    else return Division { ..Division(range), unserved: whole }
  each_gets = whole / values.count(value => value == best)
  Division { by_lunch: values.map(value => if value == best { each_gets } else { 0 }) }
}
