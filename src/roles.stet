// Who may do what. Each role includes those below it, and a new account is a member's.
import json { Json }
import server/verbs

pub const analyst = 1
pub const planner = 2
pub const admin = 3

pub type Analyst = verbs.HasRole<Text, analyst>
pub type Planner = verbs.HasRole<Text, planner>

// The roles that an admin can give.
pub table Role | rank: Int {
  member       | 0
  analyst      | analyst
  planner      | planner
}

pub Role is Json
