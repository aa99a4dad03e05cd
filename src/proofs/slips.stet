// Proves that an answer that she took back counts for nothing. Nothing calls this.
part of survey

// Whatever she said, she's back to the answers and the pair that she had before.
pub fn undo_restores(
  study: Study,
  before: Survey,
  side: Side,
  would_buy: Bool?,
  edit rng: Rng,
) -> ProofOnly<Bool> {
  proved require before.is_valid_for(study)
  claim result

  var after = copy before
  after.answer(study, side, edit rng, would_buy)
  if after.is_complete() { return proof_only(true) }
  after.undo(study, edit rng)
  proof_only(
    after.lessons == before.lessons and after.tests == before.tests and after.stage == before.stage
  )
}

// She gives one of two answers, may change her exclusions, and then takes the answer back. Nothing
// in her survey shows which it was, so nothing that's worked out from it can.
pub fn slip_leaves_no_trace(
  study: Study,
  before: Survey,
  one_said: (Side, Bool?),
  other_said: (Side, Bool?),
  change: (Set<Text>, List<Lunch>)?,
  seed: Rng,
) -> ProofOnly<Bool> {
  proved require before.is_valid_for(study)
  claim result

  one = after_slip(study, before, one_said, change, seed)
  other = after_slip(study, before, other_said, change, seed)
  proof_only(identical(one, other))
}

// Returns none if she can't take it back. Each step has its own random numbers, as a request does.
fn after_slip(
  study: Study,
  before: Survey,
  said: (Side, Bool?),
  change: (Set<Text>, List<Lunch>)?,
  seed: Rng,
) -> Survey? {
  var survey = copy before, answer_rng = copy seed, exclude_rng = copy seed, undo_rng = copy seed
  survey.answer(study, said.0, edit answer_rng, said.1)
  if survey.is_complete() { return none }
  if change is some((excluded, menu)) { survey.exclude(study, excluded, menu, edit exclude_rng) }
  if survey.stage is not :asking(_) { return none }
  survey.undo(study, edit undo_rng)
  survey
}
