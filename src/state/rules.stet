// The rules that every change to the stored data has to follow.
part of state

// A new server starts out valid, and the rules below prove that every change keeps it so.
spec fn State.is_valid(self) -> Bool {
  (every key: (Text, Text) {
    if @surveys.row(key) is some(survey) {
      @studies.row(key.1) is some(study) and survey.is_valid_for(study)
    }
  })
    and (every key: (Text, Text) {
      (@awards.row(key) is not none) == (@surveys.row(key)?.stage is some(:complete))
    })
    and every key: (Text, Text) {
      if @awards.row(key) is some(award) { award.number <= @last_award_number }
    }
}

pub proof fn new_state_is_valid() { claim State {}.is_valid() }

pub State is saved_state.Stored {
  keeps_members = true

  fn rules(before: State, after: State, edit tx: Tx) {
    // A new table won't compile until it's listed here.
    State { studies: _, surveys: _, awards: _, last_award_number: _ } = after

    keep_studies_fixed(before, after, edit tx)
    keep_surveys_her_own(before, after, edit tx)

    are_safe = are_pairs_safe(before, after)
    tx.guard_rule("no pair has an impossible lunch or an excluded ingredient", are_safe)

    // These three together give each completed survey its points exactly once.
    keep_points_earned(before, after, edit tx)
    keep_completed_surveys_final(before, after, edit tx)
    keep_surveys_until_she_leaves(before, after, edit tx)

    keep_awards_in_order(before, after, edit tx)
    keep_tests_withheld(before, after, edit tx)
    keep_undos_single(before, after, edit tx)

    // Only the tests that break a rule on purpose skip this. package.stet says that no route may.
    if not tx.skips_proof {
      proved require if before.is_valid() { are_safe }
      proved require if before.is_valid() { after.is_valid() }
    }
  }
}

fn keep_studies_fixed(before: State, after: State, edit tx: Tx) {
  by_planner = after.studies.all_changes(before.studies, (_, _, _) => tx.role >= roles.planner)
  kept_by_planner = tx.keeps_rule("only a planner can change the studies", by_planner)
  proved require kept_by_planner

  is_fixed = after.studies.all_changes(before.studies, (_, was, now) => {
    if was is some(published) { now == Study { ..published, is_open: false } } else { true }
  })

  kept_fixed = tx.keeps_rule("a published study can only be closed", is_fixed)
  proved require kept_fixed
}

fn keep_surveys_her_own(before: State, after: State, edit tx: Tx) {
  only_own =
    after.surveys.all_changes(before.surveys, ((member_id, _), _, _) => member_id == tx.user_id)
  kept_own = tx.keeps_rule("only its member can change a survey", only_own)
  proved require kept_own
}

fn are_pairs_safe(before: State, after: State) -> Bool {
  after.surveys.all_changes(before.surveys, ((_, study_id), _, now) => {
    survey = now else return true
    :asking(pair) = survey.stage else return true
    study = after.studies.get(study_id) else return false
    [pair.a, pair.b].all(lunch => {
      study.design.can_make(lunch) and study.design.suits(lunch, survey.excluded)
    })
  })
}

fn keep_points_earned(before: State, after: State, edit tx: Tx) {
  is_paid = after.surveys.all_changes(before.surveys, (key, was, now) => {
    if was?.stage is some(:complete) or now?.stage is not some(:complete) { return true }
    after.studies.get(key.1) is some(study) and after.awards.get(key)?.points == study.points
  })

  kept_paid = tx.keeps_rule("a completed survey earns its study's points", is_paid)
  proved require kept_paid

  is_earned = after.awards.all_changes(before.awards, (key, was, now) => {
    if now is none { return not after.surveys.has(key) }
    was is none
      and after.surveys.get(key)?.stage is some(:complete)
      and before.surveys.get(key)?.stage is some(:asking(_))
  })

  kept_earned =
    tx.keeps_rule("points are only given with the last answer, and never change", is_earned)
  proved require kept_earned
}

// The server adds missing spellings to saved exclusions as it starts (old_exclusions.stet).
fn keep_completed_surveys_final(before: State, after: State, edit tx: Tx) {
  is_final = all_edited_surveys(before, after, (earlier, later) => {
    not earlier.is_complete()
      or (is_by_server(tx) and later == earlier.with_excluded(later.excluded))
  })

  kept_final =
    tx.keeps_rule("only the server changes a completed survey, and only its exclusions", is_final)
  proved require kept_final

  keeps_exclusions = all_edited_surveys(before, after, (earlier, later) => {
    not earlier.is_complete() or later.excluded.has_all(earlier.excluded)
  })

  tx.guard_rule("a completed survey never loses an exclusion", keeps_exclusions)
}

fn keep_surveys_until_she_leaves(before: State, after: State, edit tx: Tx) {
  is_kept = after.surveys.all_changes(before.surveys, ((member_id, _), _, now) => {
    now is not none or tx.members.get(member_id) is none
  })

  tx.guard_rule("a survey is kept until its member leaves", is_kept)
}

// So a newcomer can't take the place of a survey that already counts.
fn keep_awards_in_order(before: State, after: State, edit tx: Tx) {
  comes_last = after.last_award_number >= before.last_award_number
    and after.awards.all_changes(before.awards, (_, _, now) => {
      award = now else return true
      before.last_award_number < award.number <= after.last_award_number
    })

  kept_last = tx.keeps_rule("a survey that's completed comes after all the others", comes_last)
  proved require kept_last
}

// Her scores are fixed before the first test is answered. Until then she can take back her last
// lesson, and `keep_undos_single` keeps her from getting to it by first taking back a test.
fn keep_tests_withheld(before: State, after: State, edit tx: Tx) {
  are_withheld = after.surveys.all_changes(before.surveys, ((_, study_id), was, now) => {
    earlier = was else return true
    later = now else return true
    study = after.studies.get(study_id) else return false
    if earlier.lessons.size < study.learning_pairs { return later.tests.size <= earlier.tests.size }
    if later.lessons.size < earlier.lessons.size {
      return earlier.tests.is_empty() and later.tests.is_empty()
    }

    later.lessons == earlier.lessons and later.scores == earlier.scores
  })

  kept_withheld = tx.keeps_rule("tests never feed the scores", are_withheld)
  proved require kept_withheld
}

fn keep_undos_single(before: State, after: State, edit tx: Tx) {
  one_at_a_time = all_edited_surveys(before, after, (earlier, later) => {
    match later.answer_count() - earlier.answer_count() {
      1 => true
      0 => later.undoable == earlier.undoable
      -1 => earlier.undoable is not none and later.undoable is none
      else => false
    }
  })

  kept_one = tx.keeps_rule("she answers again before she takes back another", one_at_a_time)
  proved require kept_one

  // So the number that a request names never comes round again.
  numbers_go_up = all_edited_surveys(before, after, (earlier, later) => {
    later.pair_number > earlier.pair_number or later.is_complete()
  })

  kept_numbers = tx.keeps_rule("each pair has a higher number than the last", numbers_go_up)
  proved require kept_numbers
}

// Tests each survey that changed, as it was and as it is, unless it was added or deleted.
fn all_edited_surveys(before: State, after: State, test: fn(Survey, Survey) -> Bool) -> Bool {
  after.surveys.all_changes(before.surveys, (_, was, now) => {
    earlier = was else return true
    later = now else return true
    test(earlier, later)
  })
}
