// What a member is told when her survey can't be changed as she asked.
import error
import ./study { Study }
import ./survey { Survey }

pub fn closed() -> error.Error { error.conflict("this study is closed", code: "closed") }

pub fn already_complete() -> error.Error {
  error.conflict("this survey is complete", code: "complete")
}

pub fn nothing_to_undo() -> error.Error {
  error.conflict("there's no answer that can be taken back", code: "nothing_to_undo")
}

pub fn check_is_asking(survey: Survey, pair_number: Int) {
  if survey.is_complete() { fail already_complete() }
  if survey.stage is not :asking(_) or survey.pair_number != pair_number {
    fail error.conflict("that isn't the pair that's being asked about", code: "wrong_pair")
  }
}

// These are worded like the refusals of any other field that's missing or unknown.
pub fn check_would_buy(study: Study, would_buy: Bool?) {
  if study.ask_to_buy {
    _ = error.check_field("would_buy", would_buy, "is needed")
  } else if would_buy is not none {
    unknown = error.bad_request("isn't a known field", code: "unknown_name")
    fail error.with_field(unknown, "would_buy")
  }
}
