// Proves that nothing a member is sent about her survey depends on anyone else's. Each proof makes
// one request in two states, which may differ in any way in other members' surveys and points.
// Nothing calls this.
part of survey_routes

type Outcome = replied(SurveyView) | refused(error.Error)

fn outcome(reply: fn() -> SurveyView fails error.Error) -> Outcome {
  :replied(reply() catch refusal { return :refused(refusal) })
}

pub fn showing_is_private(
  one: State,
  other: State,
  caller: SignedIn<Text>,
  id: Str,
) -> ProofOnly<Bool> fails nothing {
  proved require one.is_the_same_for(caller.id, other)
  claim result

  first = outcome(() => survey_reply(one, caller, id))
  second = outcome(() => survey_reply(other, caller, id))
  proof_only(identical(first, second))
}

pub fn answering_is_private(
  edit one: State,
  edit other: State,
  tx: Tx,
  id: Str,
  sent: Choice,
  seed: Rng,
) -> ProofOnly<Bool> fails nothing {
  proved require one.is_the_same_for(tx.user_id, other)
  claim result

  first = outcome(() => answer_reply(edit one, tx, id, sent, seed))
  second = outcome(() => answer_reply(edit other, tx, id, sent, seed))
  proof_only(identical(first, second))
}

pub fn undoing_is_private(
  edit one: State,
  edit other: State,
  tx: Tx,
  id: Str,
  sent: Undo,
  seed: Rng,
) -> ProofOnly<Bool> fails nothing {
  proved require one.is_the_same_for(tx.user_id, other)
  claim result

  first = outcome(() => undo_reply(edit one, tx, id, sent, seed))
  second = outcome(() => undo_reply(edit other, tx, id, sent, seed))
  proof_only(identical(first, second))
}

pub fn excluding_is_private(
  edit one: State,
  edit other: State,
  edit tx: Tx,
  id: Str,
  excluded: Set<Text>,
  drawn: Menu,
  seed: Rng,
) -> ProofOnly<Bool> fails nothing {
  proved require one.is_the_same_for(tx.user_id, other)
  claim result

  first = outcome(() => exclude_reply(edit one, edit tx, id, excluded, drawn, seed))
  second = outcome(() => exclude_reply(edit other, edit tx, id, excluded, drawn, seed))
  proof_only(identical(first, second))
}
