// The stored data, and the rules that every change to it has to follow.
import error
import random { Rng }
import server/http { SignedIn }
import server/saved_state { Tx }
import server/store
import ./design { Lunch }
import ./roles
import ./study { Study }
import ./survey { Side, Survey }

// A member's rows are keyed by her id and the study's. Their tables are private, so a route can
// only reach them through the methods below.
pub type State {
  pub studies: store.Table<Text, Study> = store.Table(),
  surveys: store.Table<(Text, Text), Survey> = store.Table(),
}

pub State is store.Tables

pub const database = saved_state.Database<State>.new()

pub fn State.study(self, id: Str) -> Study { error.found(@studies.get(id)) }

pub fn State.own_survey(self, caller: SignedIn<Text>, study_id: Str) -> Survey? {
  @surveys.get((caller.id, study_id))
}

// Starts the caller's survey, or changes its exclusions. `menu` was drawn for `excluded`.
pub fn State.exclude(
  edit self,
  edit tx: Tx,
  study_id: Str,
  excluded: Set<Text>,
  menu: [Lunch],
  edit rng: Rng,
) -> Survey {
  (study, saved) = (@study(study_id), @surveys.get((tx.user_id, study_id)))
  if saved is some(started) {
    if started.excluded == excluded { return started }
    if started.is_complete() { fail already_complete() }

    // A stored reply may show a pair with an ingredient that she's now excluding.
    tx.withhold_stored_responses(tx.user_id)
  } else if not study.is_open {
    fail error.conflict("this study is closed", code: "closed")
  }

  var survey = saved else Survey(study)
  survey.exclude(study, excluded, menu, edit rng)
  @surveys.put((tx.user_id, study_id), survey)
  survey
}

// The pair's number stops a late or repeated answer from being taken for the next pair's.
pub fn State.answer(
  edit self,
  tx: Tx,
  study_id: Str,
  pair_number: Int,
  side: Side,
  edit rng: Rng,
) -> Survey {
  study = @study(study_id)
  var survey = error.found(@surveys.get((tx.user_id, study_id)))
  if survey.is_complete() { fail already_complete() }
  if survey.stage is not :asking(_) or survey.pair_number != pair_number {
    fail error.conflict("that isn't the pair that's being asked about", code: "wrong_pair")
  }

  survey.answer(study, side, edit rng)
  @surveys.put((tx.user_id, study_id), survey)
  survey
}

fn already_complete() -> error.Error { error.conflict("this survey is complete", code: "complete") }

// The library calls this as the member who has been removed.
pub fn State.remove_member(edit self, edit tx: Tx, _member_id: Str) {
  State { studies: _, surveys: _ } = self  // A new table won't compile until it's listed here.
  _ = @surveys.remove_range(:under(tx.user_id))
}

pub State is saved_state.Stored {
  keeps_members = true

  fn rules(before: State, after: State, edit tx: Tx) {
    State { studies, surveys } = after  // A new table won't compile until it's listed here.

    by_planner = studies.all_changes(before.studies, (_, _, _) => tx.role >= roles.planner)
    tx.guard_rule("only a planner can change the studies", by_planner)

    is_fixed = studies.all_changes(before.studies, (_, was, now) => {
      if was is some(published) { now == Study { ..published, is_open: false } } else { true }
    })

    tx.guard_rule("a published study can only be closed", is_fixed)

    only_own =
      surveys.all_changes(before.surveys, ((member_id, _), _, _) => member_id == tx.user_id)
    tx.guard_rule("only its member can change a survey", only_own)

    may_be_shown = surveys.all_changes(before.surveys, ((_, study_id), _, now) => {
      survey = now else return true
      :asking(pair) = survey.stage else return true
      study = studies.get(study_id) else return false
      [pair.a, pair.b].all(lunch => {
        study.design.can_make(lunch) and study.design.suits(lunch, survey.excluded)
      })
    })

    tx.guard_rule("no pair has an impossible lunch or an excluded ingredient", may_be_shown)

    // Her scores are fixed before the first test is asked.
    tests_are_withheld = surveys.all_changes(before.surveys, ((_, study_id), was, now) => {
      earlier = was else return true
      later = now else return true
      study = studies.get(study_id) else return false
      if earlier.lessons.size < study.learning_pairs { return later.tests == earlier.tests }
      later.lessons == earlier.lessons and later.scores == earlier.scores
    })

    tx.guard_rule("tests never feed the scores", tests_are_withheld)
  }
}
