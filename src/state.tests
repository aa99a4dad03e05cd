// These tests break each rule in `State.rules` on purpose. The routes never do, so nothing else
// would notice if a rule were weakened or removed.
import server/members
import ./design { Lunch }
import ./samples { bento_study }

// Returns the name of the rule that this edit breaks, or "" if it's allowed.
fn broken_rule(before: State, user_id: Str, role: Int, make_edit: fn(edit State)) -> Text {
  var after = copy before, tx = saved_state.fake_tx(user_id, Moment.epoch(), role)
  make_edit(edit after)
  saved_state.run_rules(before, after, edit tx)
  if tx.broken_rule is some(broken) { "{broken.text()}" } else { "" }
}

fn with_study() -> State {
  var state = State {}
  state.studies.insert("s", bento_study())
  state
}

test "only a planner can publish a study" {
  role = each(0..=3)
  expect broken_rule(State {}, "pat", role, state => state.studies.insert("s", bento_study()))
    == if role >= 2 { "" } else { "only a planner can change the studies" }
}

test "a published study can only be closed" {
  rule = "a published study can only be closed"
  expect broken_rule(with_study(), "pat", 2, state => {
    _ = state.studies.update("s", study => study.is_open = false)
  }) == ""

  expect broken_rule(with_study(), "pat", 2, state => state.studies.remove("s")) == rule
  expect broken_rule(with_study(), "pat", 2, state => {
    _ = state.studies.update("s", study => study.design.prices = [100])
  }) == rule
}

const salmon = Lunch { options: [0, 0, 0], price: 398 }
const tofu = Lunch { options: [3, 1, 1], price: 498 }

fn survey_of(menu: [Lunch], excluded: [Text] = []) -> Survey {
  var survey = Survey(bento_study()), rng = random.new(1)
  survey.exclude(bento_study(), Set.of(excluded), menu, edit rng)
  survey
}

// The rule that's broken if `user_id` saves this as Ann's survey.
fn rule_against(before: State, user_id: Str, survey: Survey) -> Text {
  broken_rule(before, user_id, 0, state => state.surveys.put(("ann", "s"), survey))
}

test "only its member can change a survey" {
  survey = survey_of([salmon, tofu])
  expect rule_against(with_study(), "ann", survey) == ""
  expect rule_against(with_study(), "bo", survey) == "only its member can change a survey"
}

test "no pair has an impossible lunch or an excluded ingredient" {
  cheap_wagyu = Lunch { options: [2, 0, 0], price: 498 }
  survey = each(
    survey_of([salmon, cheap_wagyu]),
    survey_of([cheap_wagyu, salmon]),
    survey_of([salmon, tofu], ["salmon"]),
    survey_of([salmon, tofu], ["egg"]),
  )

  expect rule_against(with_study(), "ann", survey)
    == "no pair has an impossible lunch or an excluded ingredient"
}

// Ann's survey once she has given this many answers, in a study with these terms.
fn survey_after(answers: Int, study: Study = bento_study()) -> Survey {
  var survey = survey_of([salmon, tofu]), rng = random.new(1)
  for _ in 0..answers { survey.answer(study, :a, edit rng) }
  survey
}

fn with_survey(survey: Survey) -> State {
  var state = with_study()
  state.surveys.put(("ann", "s"), survey)
  state
}

test "tests never feed the scores" {
  expect rule_against(with_survey(survey_after(11)), "ann", survey_after(12)) == ""
  expect rule_against(with_survey(survey_after(12)), "ann", survey_after(13)) == ""

  rule = "tests never feed the scores"
  learned_from_test = survey_after(13, Study { ..bento_study(), learning_pairs: 13 })
  expect rule_against(with_survey(survey_after(12)), "ann", learned_from_test) == rule
  tested_early = survey_after(12, Study { ..bento_study(), learning_pairs: 11 })
  expect rule_against(with_survey(survey_after(11)), "ann", tested_early) == rule
}

fn undone(survey: Survey) -> Survey {
  var later = copy survey, rng = random.new(1)
  later.undo(bento_study(), edit rng)
  later
}

test "her last lesson can only be taken back until she answers a test" {
  for answers in [12, 13] {
    survey = survey_after(answers)
    expect rule_against(with_survey(survey), "ann", undone(survey)) == ""
  }

  rule = "tests never feed the scores"
  expect rule_against(with_survey(survey_after(13)), "ann", undone(survey_after(12))) == rule
  swapped_for_test = survey_after(12, Study { ..bento_study(), learning_pairs: 11 })
  expect rule_against(with_survey(survey_after(12)), "ann", swapped_for_test) == rule
}

test "she answers again before she takes back another" {
  (earlier, later) = each(
    (survey_after(3), undone(survey_after(2))),
    (survey_after(3), survey_after(2)),
    (undone(survey_after(3)), undone(survey_after(2))),
    (undone(survey_after(3)), survey_after(2)),
    (undone(survey_after(13)), undone(survey_after(12))),
  )

  expect rule_against(with_survey(earlier), "ann", later)
    == "she answers again before she takes back another"
}

test "each pair has a higher number than the last" {
  (saved, answers) = (undone(survey_after(2)), each(1, 2))
  var later = survey_after(1), rng = random.new(1)
  for _ in 0..answers {
    later.exclude(bento_study(), Set(), [salmon, tofu], edit rng)
  }

  later.answer(bento_study(), :a, edit rng)

  // The saved one is at pair 4.
  expect rule_against(with_survey(saved), "ann", later)
    == if answers == 2 { "" } else { "each pair has a higher number than the last" }
}

fn award(points: Points, number: Int = 1) -> Award {
  Award { points, earned_at: Moment.epoch(), number }
}

fn complete(edit state: State, member: Str, points: Points) {
  state.surveys.put((member, "s"), survey_after(15))
  state.last_award_number += 1
  state.awards.put((member, "s"), award(points, state.last_award_number))
}

test "a completed survey earns its study's points" {
  (nearly, rule) = (with_survey(survey_after(14)), "a completed survey earns its study's points")
  expect broken_rule(nearly, "ann", 0, state => complete(edit state, "ann", 50)) == ""
  expect broken_rule(nearly, "ann", 0, state => complete(edit state, "ann", 49)) == rule
  expect rule_against(nearly, "ann", survey_after(15)) == rule
}

test "points are only given with the last answer, and never change" {
  rule = "points are only given with the last answer, and never change"
  var saved = with_survey(survey_after(14))
  expect broken_rule(saved, "ann", 0, state => state.awards.put(("ann", "s"), award(50))) == rule
  complete(edit saved, "ann", 50)
  expect broken_rule(saved, "ann", 0, state => state.awards.put(("ann", "s"), award(100))) == rule
  expect broken_rule(saved, "ann", 0, state => state.awards.remove(("ann", "s"))) == rule
}

test "a survey that's completed comes after all the others" {
  var nearly = with_survey(survey_after(14))
  complete(edit nearly, "bo", 50)
  (number, last) = (each(1, 2, 3), each(0, 2))
  expect broken_rule(nearly, "ann", 0, state => {
    complete(edit state, "ann", 50)
    state.awards.put(("ann", "s"), award(50, number))
    state.last_award_number = last
  })
    == if number == 2 and last == 2 {
      ""
    } else {
      "a survey that's completed comes after all the others"
    }
}

const only_by_server = "only the server changes a completed survey, and only its exclusions"

test "a member can't change her completed survey" {
  var saved = with_study()
  complete(edit saved, "ann", 50)
  expect rule_against(saved, "ann", survey_after(14)) == only_by_server
}

test "only the server can change a completed survey's exclusions, and only by adding to them" {
  var before = with_study()
  complete(edit before, "ann", 50)
  saved = survey_after(15).with_excluded(Set.of(["egg"]))
  before.surveys.put(("ann", "s"), saved)
  more: Set<Text> = Set.of(["egg", "beef"])
  (caller, survey, rule) = each(
    ("", saved.with_excluded(more), ""),
    ("ann", saved.with_excluded(more), only_by_server),
    ("", survey_after(14), only_by_server),
    ("", saved.with_excluded(Set.of(["beef"])), "a completed survey never loses an exclusion"),
  )

  var after = copy before, tx = saved_state.fake_tx(caller, Moment.epoch())
  saved_state.act_as(edit tx, "ann")
  after.surveys.put(("ann", "s"), survey)
  saved_state.run_rules(before, after, edit tx)
  expect (tx.broken_rule.map(broken => Text("{broken.text()}")) else "") == rule
}

test "a survey is kept until its member leaves" {
  var members_tx = saved_state.fake_tx("", Moment.epoch())
  id = members.add_account(edit members_tx, "ann", members.no_password(), database).id
  var before = with_study(), tx = saved_state.fake_tx(id, Moment.epoch())
  before.surveys.put((id, "s"), survey_after(1))
  var after = copy before
  after.surveys.remove((id, "s"))
  saved_state.run_rules(before, after, edit tx)
  expect tx.broken_rule is none

  tx.members = members_tx.members
  saved_state.run_rules(before, after, edit tx)
  expect tx.broken_rule is some(broken)
    and "{broken.text()}" == "a survey is kept until its member leaves"
}

test "a removed member's surveys and points are deleted, and nobody else's are" {
  var state = with_study(), tx = saved_state.fake_tx("ann", Moment.epoch())
  for member in ["ann", "bo"] { complete(edit state, member, 50) }
  state.remove_member(edit tx, "ann")
  expect state.surveys.all().keys() == [("bo", "s")] and state.awards.all().keys() == [("bo", "s")]
}
