// The stored data, and the rules that every change to it has to follow.
import server/saved_state { Tx }
import server/store
import ./design { Design, Name }
import ./roles

pub data Study { title: Name, design: Design, is_open: Bool = true }

pub type State { pub studies: store.Table<Text, Study> = store.Table() }
pub State is store.Tables

pub const database = saved_state.Database<State>.new()

// The library calls this as the member who has been removed.
pub fn State.remove_member(edit self, edit _tx: Tx, _member_id: Str) {
  State { studies: _ } = self  // A new table won't compile until it's listed here.
}

pub State is saved_state.Stored {
  keeps_members = true

  fn rules(before: State, after: State, edit tx: Tx) {
    State { studies } = after  // A new table won't compile until it's listed here.

    by_planner = studies.all_changes(before.studies, (_, _, _) => tx.role >= roles.planner)
    tx.guard_rule("only a planner can change the studies", by_planner)

    is_fixed = studies.all_changes(before.studies, (_, was, now) => {
      if was is some(published) { now == Study { ..published, is_open: false } } else { true }
    })

    tx.guard_rule("a published study can only be closed", is_fixed)
  }
}
