// What a member can read and change, and what the server does for her.
part of state

pub fn State.own_survey(self, caller: SignedIn<Text>, study_id: Str) -> Survey? {
  @surveys.get((caller.id, study_id))
}

// The two states have the same studies, and the same surveys of this member's.
pub spec fn State.is_the_same_for(self, member_id: Str, other: State) -> Bool {
  every study_id: Text {
    identical(@studies.row(study_id), other.studies.row(study_id))
      and identical(@surveys.row((member_id, study_id)), other.surveys.row((member_id, study_id)))
  }
}

// By study id.
pub fn State.own_awards(self, caller: SignedIn<Text>) -> List<(Text, Award)> {
  // She's shown each of her awards once, and nobody else's.
  claim result.all_distinct(((study_id, _)) => study_id)
  claim every (study_id, award) in result { @awards.row((caller.id, study_id)) == award }
  claim every study_id: Text {
    if @awards.row((caller.id, study_id)) is some(award) { result.has((study_id, award)) }
  }

  @awards.all().under(caller.id).to_list().map(((key, award)) => (key.1, award))
}

// Starts the caller's survey, or changes its exclusions.
pub fn State.exclude(
  edit self,
  edit tx: Tx,
  study_id: Str,
  excluded: Set<Text>,
  menu: Menu,
  edit rng: Rng,
) -> Survey {
  claim if succeeds {
    result.excluded == excluded and identical(@surveys.row((tx.user_id, study_id)), some(result))
  }

  (study, saved) = (@study(study_id), @surveys.get((tx.user_id, study_id)))
  if saved is some(started) {
    if started.excluded.value == excluded { return started }
    if started.is_complete() { fail refusals.already_complete() }

    // A stored reply may show a pair with an ingredient that she's now excluding.
    tx.withhold_stored_responses(tx.user_id)
  } else if not study.is_open {
    fail refusals.closed()
  }

  var survey = saved else Survey(study)
  lunches = menu.lunches_for(study.design, excluded, edit rng)
  survey.exclude(study, excluded, lunches, edit rng)
  @surveys.put((tx.user_id, study_id), survey)
  survey
}

// The keys of the surveys that exclude some of their study's spellings of an ingredient, but not
// all.
pub fn State.surveys_missing_a_spelling(self, _operator: Operator) -> List<(Text, Text)> {
  var found = List<(Text, Text)>()
  for study in @studies.all() {
    ingredients = wording.by_ingredient(study.value().design.ingredients()).values()
    split = ingredients.filter(spellings => spellings.size > 1)
    if split.is_empty() { continue }
    for row in @surveys.all_with_key(it => it.study, study.key()) {
      excluded = row.value().excluded
      if split.any(spellings => 0 < spellings.count(name => excluded.has(name)) < spellings.size) {
        found.push(row.key())
      }
    }
  }

  found
}

// Reads her saved exclusions as if she had sent them today. A completed survey only gains them.
pub fn State.exclude_again(edit self, edit tx: Tx, study_id: Str, edit rng: Rng) {
  require is_by_server(tx)
  claim if succeeds {
    old @studies.row(study_id) is some(study)
      and old @surveys.row((tx.user_id, study_id)) is some(earlier)
      and @surveys.row((tx.user_id, study_id)) is some(later)
      and wording.covers(study.design, later.excluded, earlier.excluded_names())
  }

  design = @study(study_id).design
  key = (tx.user_id, study_id)
  saved = error.found(@surveys.get(key))
  excluded = wording.read_ingredients(design, saved.excluded_names())
  if saved.is_complete() {
    tx.withhold_stored_responses(tx.user_id)
    @surveys.put(key, saved.with_excluded(excluded))
  } else {
    _ = @exclude(edit tx, study_id, excluded, Menu(design, excluded, edit rng), edit rng)
  }
}

// The pair's number stops a late or repeated answer from being taken for the next pair's.
pub fn State.answer(
  edit self,
  tx: Tx,
  study_id: Str,
  pair_number: Int,
  side: Side,
  would_buy: Bool?,
  edit rng: Rng,
) -> Survey {
  // An answer to the current pair is never refused, whichever side it picks and whether or not she
  // would buy, so long as it says that just when the study asks.
  spec key = (tx.user_id, study_id)
  claim succeeds
    == (old @studies.row(study_id) is some(published)
      and (would_buy is not none) == published.ask_to_buy
      and old @surveys.row(key) is some(saved)
      and saved.stage is :asking(_)
      and saved.pair_number == pair_number)
  claim if succeeds { identical(@surveys.row(key), some(result)) }
  claim if succeeds {
    old @surveys.row(key) is some(saved) and result.adds_choice(saved, side, would_buy)
  }

  study = @study(study_id)
  refusals.check_would_buy(study, would_buy)
  var survey = error.found(@surveys.get((tx.user_id, study_id)))
  refusals.check_is_asking(survey, pair_number)
  survey.answer(study, side, edit rng, would_buy)
  @surveys.put((tx.user_id, study_id), survey)
  if survey.is_complete() {
    @last_award_number += 1
    award = Award { points: study.points, earned_at: tx.now, number: @last_award_number }
    @awards.insert((tx.user_id, study_id), award)
  }

  survey
}

// The pair's number moves on, so a repeated request can't take back a second answer.
pub fn State.undo(edit self, tx: Tx, study_id: Str, pair_number: Int, edit rng: Rng) -> Survey {
  // It's refused just if she isn't being asked that pair, or has no answer that she can take back.
  spec key = (tx.user_id, study_id)
  claim succeeds
    == (old @studies.row(study_id) is not none
      and old @surveys.row(key) is some(saved)
      and saved.stage is :asking(_)
      and saved.pair_number == pair_number
      and saved.undoable is not none)
  claim if fails { identical(self, old self) }
  claim if succeeds {
    identical(@surveys.row(key), some(result))
      and result.pair_number == pair_number + 1
      and old @surveys.row(key) is some(saved)
      and result.drops_latest(saved)
  }

  study = @study(study_id)
  var survey = error.found(@surveys.get((tx.user_id, study_id)))
  refusals.check_is_asking(survey, pair_number)
  if survey.undoable is none { fail refusals.nothing_to_undo() }

  survey.undo(study, edit rng)
  @surveys.put((tx.user_id, study_id), survey)
  survey
}

// Call this as the member who has been removed.
pub fn State.remove_member(edit self, edit tx: Tx, _member_id: Str) {
  // A new table won't compile until it's listed here.
  State { studies: _, surveys: _, awards: _, last_award_number: _ } = self
  _ = @surveys.remove_range(:under(tx.user_id))
  _ = @awards.remove_range(:under(tx.user_id))
}
