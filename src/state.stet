// The stored data, and the rules that every change to it has to follow.
import error
import random { Rng }
import server/http { SignedIn }
import server/saved_state { Operator, Tx }
import server/store
import ./menu { Menu }
import ./roles { Analyst }
import ./shares { Respondent }
import ./study { Points, Study }
import ./survey { Side, Survey }
import ./wording

// `number` is higher than any earlier award's, since a clock can stand still or go back. It's 0 in
// awards from before they were numbered.
pub data Award { points: Points, earned_at: Moment, number: Int = 0 }

// Each completed survey has one award, so this has a study's in the order they were completed.
pub data AwardIndexes { completion: store.Index<(Text, Int, Moment)> }

pub AwardIndexes is store.Indexes<(Text, Text), Award> {
  fn add_keys(edit self, key: (Text, Text), award: Award) {
    @completion.add((key.1, award.number, award.earned_at))
  }
}

pub data SurveyIndexes { study: store.Index<Text> }

pub SurveyIndexes is store.Indexes<(Text, Text), Survey> {
  fn add_keys(edit self, key: (Text, Text), _survey: Survey) { @study.add(key.1) }
}

// A member's rows are keyed by her id and the study's. Their tables are private, so a route can
// only reach them through the methods below.
pub type State {
  pub studies: store.Table<Text, Study> = store.Table(),
  surveys: store.Table<(Text, Text), Survey, store.InMemory, SurveyIndexes> = store.Table(),
  awards: store.Table<(Text, Text), Award, store.InMemory, AwardIndexes> = store.Table(),
  last_award_number: Int = 0,
}

pub State is store.Tables

pub const database = saved_state.Database<State>.new()

pub fn State.study(self, id: Str) -> Study { error.found(@studies.get(id)) }

pub fn State.own_survey(self, caller: SignedIn<Text>, study_id: Str) -> Survey? {
  @surveys.get((caller.id, study_id))
}

// The two states have the same studies, and the same surveys of this member's.
pub spec fn State.is_the_same_for(self, member_id: Str, other: State) -> Bool {
  every study_id: Text {
    identical(@studies.row(study_id), other.studies.row(study_id))
      and identical(@surveys.row((member_id, study_id)), other.surveys.row((member_id, study_id)))
  }
}

// By study id.
pub fn State.own_awards(self, caller: SignedIn<Text>) -> List<(Text, Award)> {
  // She's shown each of her awards once, and nobody else's.
  claim result.all_distinct(((study_id, _)) => study_id)
  claim every (study_id, award) in result { @awards.row((caller.id, study_id)) == award }
  claim every study_id: Text {
    if @awards.row((caller.id, study_id)) is some(award) { result.has((study_id, award)) }
  }

  @awards.all().under(caller.id).to_list().map(((key, award)) => (key.1, award))
}

pub fn State.count_started(self, _analyst: Analyst, study_id: Str) -> Int {
  @surveys.count_by(it => it.study, study_id)
}

pub fn State.count_completed(self, _analyst: Analyst, study_id: Str) -> Int {
  @awards.all_by(it => it.completion).under(study_id).count()
}

// The latest completed surveys, which wait to make up a ten before they count toward any total.
// If each counted at once, an analyst could read it from the change.
fn State.waiting_keys(self, analyst: Analyst, study_id: Str) -> List<(Text, Text)> {
  claim result.size < 10
  claim every key in result {
    every other: (Text, Text) {
      if other.1 == study_id and not result.has(other) and @awards.row(other) is some(counted) {
        @awards.row(key) is some(award)
          and (counted.number, counted.earned_at) <= (award.number, award.earned_at)
      }
    }
  }

  latest_first = @awards.all_by(it => it.completion).under(study_id).reversed()
  latest_first.limit(@count_completed(analyst, study_id) % 10).keys()
}

// A survey doesn't say whose it is.
pub fn State.visit_counted(self, analyst: Analyst, study_id: Str, visit: fn(Survey)) {
  waiting = @waiting_keys(analyst, study_id)
  for row in @surveys.all_with_key(it => it.study, study_id) {
    survey = row.value()
    if survey.is_complete() and not waiting.has(row.key()) { visit(survey) }
  }
}

// All that a share estimate is told about a study's surveys.
pub fn State.respondents(self, analyst: Analyst, study_id: Str) -> List<Respondent> {
  // Each survey that counts gives one, with her exclusions and her lessons, and none of her tests.
  claim is_permutation(
    result.map(given => some(given)),
    @counted_keys(study_id, @waiting_keys(analyst, study_id)).map(key => @respondent_at(key)),
  )

  // This walks the rows, since a list of two million keys wouldn't fit in a request's memory.
  waiting = @waiting_keys(analyst, study_id)
  spec counted = @counted_keys(study_id, waiting)
  var respondents = List<Respondent>()
  spec var seen: [(Text, Text)] = []
  for row in @surveys.all_with_key(it => it.study, study_id) {
    invariant seen.all_distinct(key => key)
    invariant every key: (Text, Text) {
      seen.has(key) == (counted.has(key) and not _rest.rows_left().has(key))
    }

    invariant identical(respondents.map(given => some(given)), seen.map(key => @respondent_at(key)))

    survey = row.value()
    if not survey.is_complete() or waiting.has(row.key()) { continue }
    respondents.push(Respondent { excluded: survey.excluded, lessons: survey.lessons })
    spec seen += [row.key()]
  }

  prove is_permutation(seen, counted)
  proof permutation_map(seen, counted, key => @respondent_at(key))
  respondents
}

spec fn State.respondent_at(self, key: (Text, Text)) -> Respondent? {
  survey = try @surveys.row(key)
  some(Respondent { excluded: survey.excluded, lessons: survey.lessons })
}

spec fn State.counted_keys(self, study_id: Str, waiting: [(Text, Text)]) -> [(Text, Text)] {
  claim result.all_distinct(key => key)
  claim every key: (Text, Text) {
    result.has(key)
      == (key.1 == study_id
        and @surveys.row(key)?.stage is some(:complete)
        and not waiting.has(key))
  }

  @surveys.contents()
    .keys()
    .filter(
      key => key.1 == study_id
        and @surveys.row(key)?.stage is some(:complete)
        and not waiting.has(key)
    )
}

// Starts the caller's survey, or changes its exclusions.
pub fn State.exclude(
  edit self,
  edit tx: Tx,
  study_id: Str,
  excluded: Set<Text>,
  menu: Menu,
  edit rng: Rng,
) -> Survey {
  claim if succeeds {
    result.excluded == excluded and identical(@surveys.row((tx.user_id, study_id)), some(result))
  }

  (study, saved) = (@study(study_id), @surveys.get((tx.user_id, study_id)))
  if saved is some(started) {
    if started.excluded.value == excluded { return started }
    if started.is_complete() { fail already_complete() }

    // A stored reply may show a pair with an ingredient that she's now excluding.
    tx.withhold_stored_responses(tx.user_id)
  } else if not study.is_open {
    fail error.conflict("this study is closed", code: "closed")
  }

  var survey = saved else Survey(study)
  lunches = menu.lunches_for(study.design, excluded, edit rng)
  survey.exclude(study, excluded, lunches, edit rng)
  @surveys.put((tx.user_id, study_id), survey)
  survey
}

// The keys of the surveys that exclude some of their study's spellings of an ingredient, but not
// all.
pub fn State.surveys_missing_a_spelling(self, _operator: Operator) -> List<(Text, Text)> {
  var found = List<(Text, Text)>()
  for study in @studies.all() {
    ingredients = wording.by_ingredient(study.value().design.ingredients()).values()
    split = ingredients.filter(spellings => spellings.size > 1)
    if split.is_empty() { continue }
    for row in @surveys.all_with_key(it => it.study, study.key()) {
      excluded = row.value().excluded
      if split.any(spellings => 0 < spellings.count(name => excluded.has(name)) < spellings.size) {
        found.push(row.key())
      }
    }
  }

  found
}

// Reads her saved exclusions as if she had sent them today. A completed survey only gains them.
pub fn State.exclude_again(edit self, edit tx: Tx, study_id: Str, edit rng: Rng) {
  require tx.caller_id == ""
  claim if succeeds {
    old @studies.row(study_id) is some(study)
      and old @surveys.row((tx.user_id, study_id)) is some(earlier)
      and @surveys.row((tx.user_id, study_id)) is some(later)
      and wording.covers(study.design, later.excluded, earlier.excluded_names())
  }

  design = @study(study_id).design
  key = (tx.user_id, study_id)
  saved = error.found(@surveys.get(key))
  excluded = wording.read_ingredients(design, saved.excluded_names())
  if saved.is_complete() {
    tx.withhold_stored_responses(tx.user_id)
    @surveys.put(key, saved.with_excluded(excluded))
  } else {
    _ = @exclude(edit tx, study_id, excluded, Menu(design, excluded, edit rng), edit rng)
  }
}

// The pair's number stops a late or repeated answer from being taken for the next pair's.
pub fn State.answer(
  edit self,
  tx: Tx,
  study_id: Str,
  pair_number: Int,
  side: Side,
  would_buy: Bool?,
  edit rng: Rng,
) -> Survey {
  // An answer to the current pair is never refused, whichever side it picks and whether or not she
  // would buy, so long as it says that just when the study asks.
  spec key = (tx.user_id, study_id)
  claim succeeds
    == (old @studies.row(study_id) is some(published)
      and (would_buy is not none) == published.ask_to_buy
      and old @surveys.row(key) is some(saved)
      and saved.stage is :asking(_)
      and saved.pair_number == pair_number)
  claim if succeeds { identical(@surveys.row(key), some(result)) }
  claim if succeeds {
    old @surveys.row(key) is some(saved) and result.adds_choice(saved, side, would_buy)
  }

  study = @study(study_id)
  check_would_buy(study, would_buy)
  var survey = error.found(@surveys.get((tx.user_id, study_id)))
  check_is_asking(survey, pair_number)
  survey.answer(study, side, edit rng, would_buy)
  @surveys.put((tx.user_id, study_id), survey)
  if survey.is_complete() {
    @last_award_number += 1
    award = Award { points: study.points, earned_at: tx.now, number: @last_award_number }
    @awards.insert((tx.user_id, study_id), award)
  }

  survey
}

// The pair's number moves on, so a repeated request can't take back a second answer.
pub fn State.undo(edit self, tx: Tx, study_id: Str, pair_number: Int, edit rng: Rng) -> Survey {
  // It's refused just if she isn't being asked that pair, or has no answer that she can take back.
  spec key = (tx.user_id, study_id)
  claim succeeds
    == (old @studies.row(study_id) is not none
      and old @surveys.row(key) is some(saved)
      and saved.stage is :asking(_)
      and saved.pair_number == pair_number
      and saved.undoable is not none)
  claim if fails { identical(self, old self) }
  claim if succeeds {
    identical(@surveys.row(key), some(result))
      and result.pair_number == pair_number + 1
      and old @surveys.row(key) is some(saved)
      and result.drops_latest(saved)
  }

  study = @study(study_id)
  var survey = error.found(@surveys.get((tx.user_id, study_id)))
  check_is_asking(survey, pair_number)
  if survey.undoable is none {
    fail error.conflict("there's no answer that can be taken back", code: "nothing_to_undo")
  }

  survey.undo(study, edit rng)
  @surveys.put((tx.user_id, study_id), survey)
  survey
}

fn check_is_asking(survey: Survey, pair_number: Int) {
  if survey.is_complete() { fail already_complete() }
  if survey.stage is not :asking(_) or survey.pair_number != pair_number {
    fail error.conflict("that isn't the pair that's being asked about", code: "wrong_pair")
  }
}

// These are worded like the refusals of any other field that's missing or unknown.
fn check_would_buy(study: Study, would_buy: Bool?) {
  if study.ask_to_buy {
    _ = error.check_field("would_buy", would_buy, "is needed")
  } else if would_buy is not none {
    unknown = error.bad_request("isn't a known field", code: "unknown_name")
    fail error.with_field(unknown, "would_buy")
  }
}

fn already_complete() -> error.Error { error.conflict("this survey is complete", code: "complete") }

// Call this as the member who has been removed.
pub fn State.remove_member(edit self, edit tx: Tx, _member_id: Str) {
  // A new table won't compile until it's listed here.
  State { studies: _, surveys: _, awards: _, last_award_number: _ } = self
  _ = @surveys.remove_range(:under(tx.user_id))
  _ = @awards.remove_range(:under(tx.user_id))
}

// A new server starts out valid, and the rules below prove that every change keeps it so.
spec fn State.is_valid(self) -> Bool {
  (every key: (Text, Text) {
    if @surveys.row(key) is some(survey) {
      @studies.row(key.1) is some(study) and survey.is_valid_for(study)
    }
  })
    and (every key: (Text, Text) {
      (@awards.row(key) is not none) == (@surveys.row(key)?.stage is some(:complete))
    })
    and every key: (Text, Text) {
      if @awards.row(key) is some(award) { award.number <= @last_award_number }
    }
}

pub proof fn new_state_is_valid() { claim State {}.is_valid() }

pub State is saved_state.Stored {
  keeps_members = true

  fn rules(before: State, after: State, edit tx: Tx) {
    // A new table won't compile until it's listed here.
    State { studies, surveys, awards, last_award_number } = after

    by_planner = studies.all_changes(before.studies, (_, _, _) => tx.role >= roles.planner)
    kept_by_planner = tx.keeps_rule("only a planner can change the studies", by_planner)
    proved require kept_by_planner

    is_fixed = studies.all_changes(before.studies, (_, was, now) => {
      if was is some(published) { now == Study { ..published, is_open: false } } else { true }
    })

    kept_fixed = tx.keeps_rule("a published study can only be closed", is_fixed)
    proved require kept_fixed

    only_own =
      surveys.all_changes(before.surveys, ((member_id, _), _, _) => member_id == tx.user_id)
    kept_own = tx.keeps_rule("only its member can change a survey", only_own)
    proved require kept_own

    may_be_shown = surveys.all_changes(before.surveys, ((_, study_id), _, now) => {
      survey = now else return true
      :asking(pair) = survey.stage else return true
      study = studies.get(study_id) else return false
      [pair.a, pair.b].all(lunch => {
        study.design.can_make(lunch) and study.design.suits(lunch, survey.excluded)
      })
    })

    tx.guard_rule("no pair has an impossible lunch or an excluded ingredient", may_be_shown)

    // Her scores are fixed before the first test is answered. Until then she can take back her last
    // lesson, and `one_at_a_time` keeps her from getting to it by first taking back a test.
    tests_are_withheld = surveys.all_changes(before.surveys, ((_, study_id), was, now) => {
      earlier = was else return true
      later = now else return true
      study = studies.get(study_id) else return false
      if earlier.lessons.size < study.learning_pairs {
        return later.tests.size <= earlier.tests.size
      }

      if later.lessons.size < earlier.lessons.size {
        return earlier.tests.is_empty() and later.tests.is_empty()
      }

      later.lessons == earlier.lessons and later.scores == earlier.scores
    })

    kept_withheld = tx.keeps_rule("tests never feed the scores", tests_are_withheld)
    proved require kept_withheld

    // The next four rules together give each completed survey its points exactly once.
    is_paid = surveys.all_changes(before.surveys, (key, was, now) => {
      if was?.stage is some(:complete) or now?.stage is not some(:complete) { return true }
      studies.get(key.1) is some(study) and awards.get(key)?.points == study.points
    })

    kept_paid = tx.keeps_rule("a completed survey earns its study's points", is_paid)
    proved require kept_paid

    is_earned = awards.all_changes(before.awards, (key, was, now) => {
      if now is none { return not surveys.has(key) }
      was is none
        and surveys.get(key)?.stage is some(:complete)
        and before.surveys.get(key)?.stage is some(:asking(_))
    })

    kept_earned =
      tx.keeps_rule("points are only given with the last answer, and never change", is_earned)
    proved require kept_earned

    // So a newcomer can't take the place of a survey that already counts.
    comes_last = last_award_number >= before.last_award_number
      and awards.all_changes(before.awards, (_, _, now) => {
        award = now else return true
        before.last_award_number < award.number <= last_award_number
      })

    kept_last = tx.keeps_rule("a survey that's completed comes after all the others", comes_last)
    proved require kept_last

    // Only the server itself may change one, and only its exclusions (old_exclusions.stet).
    is_final = surveys.all_changes(before.surveys, (_, was, now) => {
      earlier = was else return true
      later = now else return true
      not earlier.is_complete()
        or (tx.caller_id == "" and later == earlier.with_excluded(later.excluded))
    })

    kept_final = tx.keeps_rule("a completed survey never changes", is_final)
    proved require kept_final

    keeps_exclusions = surveys.all_changes(before.surveys, (_, was, now) => {
      earlier = was else return true
      later = now else return true
      not earlier.is_complete() or later.excluded.has_all(earlier.excluded)
    })

    tx.guard_rule("a completed survey never loses an exclusion", keeps_exclusions)

    one_at_a_time = surveys.all_changes(before.surveys, (_, was, now) => {
      earlier = was else return true
      later = now else return true
      match later.answer_count() - earlier.answer_count() {
        1 => true
        0 => later.undoable == earlier.undoable
        -1 => earlier.undoable is not none and later.undoable is none
        else => false
      }
    })

    kept_one = tx.keeps_rule("she answers again before she takes back another", one_at_a_time)
    proved require kept_one

    // So the number that a request names never comes round again.
    numbers_go_up = surveys.all_changes(before.surveys, (_, was, now) => {
      earlier = was else return true
      later = now else return true
      later.pair_number > earlier.pair_number or later.is_complete()
    })

    kept_numbers = tx.keeps_rule("each pair has a higher number than the last", numbers_go_up)
    proved require kept_numbers

    is_kept = surveys.all_changes(before.surveys, ((member_id, _), _, now) => {
      now is not none or tx.members.get(member_id) is none
    })

    tx.guard_rule("a survey is kept until its member leaves", is_kept)

    // Only the tests that break a rule on purpose skip this. package.stet says that no route may.
    if not tx.skips_proof {
      proved require if before.is_valid() { after.is_valid() }
      proved require if before.is_valid() { may_be_shown }
    }
  }
}
