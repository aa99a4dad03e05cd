// The stored data. Only this module can reach members' rows, and it has three parts: what a member
// can do with her own, the totals that staff get, and the rules that every change has to follow.
part state/own_rows, state/totals, state/rules

import error
import random { Rng }
import server/http { SignedIn }
import server/saved_state { Operator, Tx }
import server/store
import ./menu { Menu }
import ./refusals
import ./roles { Analyst }
import ./shares { Respondent }
import ./study { Points, Study }
import ./survey { Side, Survey }
import ./wording

// `number` is higher than any earlier award's, since a clock can stand still or go back. It's 0 in
// awards from before they were numbered.
pub data Award { points: Points, earned_at: Moment, number: Int = 0 }

// Each completed survey has one award, so this has a study's in the order they were completed.
pub data AwardIndexes { completion: store.Index<(Text, Int, Moment)> }

pub AwardIndexes is store.Indexes<(Text, Text), Award> {
  fn add_keys(edit self, key: (Text, Text), award: Award) {
    @completion.add((key.1, award.number, award.earned_at))
  }
}

pub data SurveyIndexes { study: store.Index<Text> }

pub SurveyIndexes is store.Indexes<(Text, Text), Survey> {
  fn add_keys(edit self, key: (Text, Text), _survey: Survey) { @study.add(key.1) }
}

// A member's rows are keyed by her id and the study's. Their tables are private, so a route can
// only reach them through the methods in state/.
pub type State {
  pub studies: store.Table<Text, Study> = store.Table(),
  surveys: store.Table<(Text, Text), Survey, store.InMemory, SurveyIndexes> = store.Table(),
  awards: store.Table<(Text, Text), Award, store.InMemory, AwardIndexes> = store.Table(),
  last_award_number: Int = 0,
}

pub State is store.Tables

pub const database = saved_state.Database<State>.new()

pub fn State.study(self, id: Str) -> Study { error.found(@studies.get(id)) }

// Whether the server is making this change by itself, and not for a caller who's signed in.
fn is_by_server(tx: Tx) -> Bool { tx.caller_id == "" }
