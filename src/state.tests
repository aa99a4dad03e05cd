// These tests break each rule in `State.rules` on purpose. The routes never do, so nothing else
// would notice if a rule were weakened or removed.
import ./samples { bento_design }

// Returns the name of the rule that this edit breaks, or "" if it's allowed.
fn broken_rule(before: State, user_id: Str, role: Int, make_edit: fn(edit State)) -> Text {
  var after = copy before, tx = saved_state.fake_tx(user_id, Moment.epoch(), role)
  make_edit(edit after)
  saved_state.run_rules(before, after, edit tx)
  if tx.broken_rule is some(broken) { "{broken.text()}" } else { "" }
}

fn bento_study() -> Study { Study { title: "Bento", design: bento_design() } }

fn with_study() -> State {
  var state = State {}
  state.studies.insert("s", bento_study())
  state
}

test "only a planner can publish a study" {
  role = each(0..=3)
  expect broken_rule(State {}, "pat", role, state => state.studies.insert("s", bento_study()))
    == if role >= 2 { "" } else { "only a planner can change the studies" }
}

test "a published study can only be closed" {
  rule = "a published study can only be closed"
  expect broken_rule(with_study(), "pat", 2, state => {
    _ = state.studies.update("s", study => study.is_open = false)
  }) == ""

  expect broken_rule(with_study(), "pat", 2, state => state.studies.remove("s")) == rule
  expect broken_rule(with_study(), "pat", 2, state => {
    _ = state.studies.update("s", study => study.design.prices = [100])
  }) == rule
}
