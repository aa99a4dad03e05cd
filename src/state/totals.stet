// All that staff can learn from members' surveys.
part of state

pub fn State.count_started(self, _analyst: Analyst, study_id: Str) -> Int {
  @surveys.count_by(it => it.study, study_id)
}

pub fn State.count_completed(self, _analyst: Analyst, study_id: Str) -> Int {
  @awards.all_by(it => it.completion).under(study_id).count()
}

// The latest completed surveys, which wait to make up a ten before they count toward any total.
// If each counted at once, an analyst could read it from the change.
fn State.waiting_keys(self, analyst: Analyst, study_id: Str) -> List<(Text, Text)> {
  claim result.size < 10
  claim every key in result {
    every other: (Text, Text) {
      if other.1 == study_id and not result.has(other) and @awards.row(other) is some(counted) {
        @awards.row(key) is some(award)
          and (counted.number, counted.earned_at) <= (award.number, award.earned_at)
      }
    }
  }

  latest_first = @awards.all_by(it => it.completion).under(study_id).reversed()
  latest_first.limit(@count_completed(analyst, study_id) % 10).keys()
}

// A survey doesn't say whose it is.
pub fn State.visit_counted(self, analyst: Analyst, study_id: Str, visit: fn(Survey)) {
  waiting = @waiting_keys(analyst, study_id)
  for row in @surveys.all_with_key(it => it.study, study_id) {
    survey = row.value()
    if survey.is_complete() and not waiting.has(row.key()) { visit(survey) }
  }
}

// All that a share estimate is told about a study's surveys.
pub fn State.respondents(self, analyst: Analyst, study_id: Str) -> List<Respondent> {
  // Each survey that counts gives one, with her exclusions and her lessons, and none of her tests.
  claim is_permutation(
    result.map(given => some(given)),
    @counted_keys(study_id, @waiting_keys(analyst, study_id)).map(key => @respondent_at(key)),
  )

  // This walks the rows, since a list of two million keys wouldn't fit in a request's memory.
  waiting = @waiting_keys(analyst, study_id)
  spec counted = @counted_keys(study_id, waiting)
  var respondents = List<Respondent>()
  spec var seen: [(Text, Text)] = []
  for row in @surveys.all_with_key(it => it.study, study_id) {
    invariant seen.all_distinct(key => key)
    invariant every key: (Text, Text) {
      seen.has(key) == (counted.has(key) and not _rest.rows_left().has(key))
    }

    invariant identical(respondents.map(given => some(given)), seen.map(key => @respondent_at(key)))

    survey = row.value()
    if not survey.is_complete() or waiting.has(row.key()) { continue }
    respondents.push(Respondent { excluded: survey.excluded, lessons: survey.lessons })
    spec seen += [row.key()]
  }

  prove is_permutation(seen, counted)
  proof permutation_map(seen, counted, key => @respondent_at(key))
  respondents
}

spec fn State.respondent_at(self, key: (Text, Text)) -> Respondent? {
  survey = try @surveys.row(key)
  some(Respondent { excluded: survey.excluded, lessons: survey.lessons })
}

spec fn State.counted_keys(self, study_id: Str, waiting: [(Text, Text)]) -> [(Text, Text)] {
  claim result.all_distinct(key => key)
  claim every key: (Text, Text) {
    result.has(key)
      == (key.1 == study_id
        and @surveys.row(key)?.stage is some(:complete)
        and not waiting.has(key))
  }

  @surveys.contents()
    .keys()
    .filter(
      key => key.1 == study_id
        and @surveys.row(key)?.stage is some(:complete)
        and not waiting.has(key)
    )
}
