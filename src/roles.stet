// Who may do what. Each role includes those below it, and a new account has none.
import server/verbs

pub const planner = 2
pub const admin = 3

pub type Planner = verbs.HasRole<Text, planner>
