// One member's way through one study.
import random { Rng }
import server/store
import ./design { Lunch }
import ./pairs { Pair }
import ./scores { Answer, Scores }
import ./study { Study }

// With `too_few_lunches`, her exclusions leave no pair to show, and the survey waits for her to
// change them.
pub type Stage = asking(Pair) | too_few_lunches | complete

pub type Side = a | b

pub type Survey {
  pub readonly excluded: Set<Text> = Set(),
  pub readonly menu: List<Lunch> = [],
  pub readonly stage: Stage = :too_few_lunches,
  pub readonly pair_number: Int = 0,  // Each pair gets a new one, even if it replaces another.
  pub readonly lessons: List<Answer> = [],  // the answers that her scores are learned from
  pub readonly scores: Scores,
}
  claim if @stage is :asking(pair) { @menu.has(pair.a) and @menu.has(pair.b) }

pub Survey is store.Row
pub Survey is Equal

pub fn Survey.new(study: Study) -> Survey {
  Survey { scores: scores.learn(study.design, []).scores() }
}

pub fn Survey.is_complete(self) -> Bool { @stage is :complete }

// Takes a menu that was drawn for these exclusions, and replaces the pair with one from it.
pub fn Survey.exclude(edit self, study: Study, excluded: Set<Text>, menu: [Lunch], edit rng: Rng) {
  require not @is_complete()
  claim @excluded == excluded and @menu == menu

  @stage = :too_few_lunches
  @excluded = excluded
  @menu = copy menu
  @ask_next(study, edit rng)
}

// Records her choice from the pair that she's being asked about, and moves on.
pub fn Survey.answer(edit self, study: Study, side: Side, edit rng: Rng) {
  :asking(pair) = @stage else panic("no pair is being asked about")
  answer = match side {
    :a => Answer { chosen: pair.a, rejected: pair.b }
    :b => Answer { chosen: pair.b, rejected: pair.a }
  }

  @lessons.push(answer)
  @scores = scores.learn(study.design, @lessons).scores()
  if @lessons.size < study.learning_pairs { return @ask_next(study, edit rng) }

  @stage = :complete
  @menu = []
}

fn Survey.ask_next(edit self, study: Study, edit _rng: Rng) {
  next = pairs.closest_pair(@menu, @lessons, scores.learn(study.design, @lessons))
  @stage = if next is some(pair) { :asking(pair) } else { :too_few_lunches }
  @pair_number += 1
}
