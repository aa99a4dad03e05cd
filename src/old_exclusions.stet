// Brings saved exclusions up to date with which names are one ingredient today.
//
// A published study never changes, so it may list two spellings that now match, and a survey may
// exclude just one of them. Such a survey is found by its exclusions alone, so a start that's cut
// short leaves the rest for the next one.
import tasks
import server/rules
import server/saved_state { Operator }
import ./entropy { fresh_rng }
import ./state { database }

// Changes that wait together share a write to the disk.
const changes_at_once = 64

// Call this before any request is served.
pub fn update(operator: Operator) {
  outdated = database.state().surveys_missing_a_spelling(operator)
  _ = tasks.map(outdated, max_tasks: changes_at_once, ((member_id, study_id)) => {
    database.change(rules.no_caller(), (state, tx) => {
      tx.act_for(operator, member_id)
      tx.allow_when_full()
      var rng = fresh_rng()
      state.exclude_again(edit tx, study_id, edit rng)
    })
  })
}
