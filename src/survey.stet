// One member's way through one study.
part proofs/slips

import random { Rng }
import server/store
import ./beliefs
import ./design { Lunch, Name }
import ./pairs { Pair }
import ./scores { Answer, Scores }
import ./study { Study }

// With `too_few_lunches`, her exclusions leave no pair to show, and the survey waits for her to
// change them.
pub type Stage = asking(Pair) | too_few_lunches | complete

pub type Side = a | b

// `excluded` and `lessons` are Frozen so that an estimate can hold everyone's without copying them.
pub type Survey {
  pub readonly excluded: Frozen<Set<Text>> = Frozen.of(Set()),
  pub readonly menu: List<Lunch> = [],
  pub readonly stage: Stage = :too_few_lunches,
  pub readonly pair_number: Int = 0,  // Each pair gets a new one, even if it replaces another.
  pub readonly lessons: Frozen<List<Answer>> = Frozen.of([]),  // what her scores are learned from
  pub readonly scores: Scores,
  pub readonly tests: List<Answer> = [],  // the answers that are withheld from them
  pub readonly undoable: Pair? = none,    // her latest answer's pair, while she can take that back
}
  claim if @stage is :asking(_) { @menu.size >= 2 }
  claim if @undoable is not none { @lessons.size + @tests.size > 0 }

pub Survey is store.Row
pub Survey is Equal

pub fn Survey.new(study: Study) -> Survey { Survey { scores: scores.neutral(study) } }

pub fn Survey.is_complete(self) -> Bool { @stage is :complete }
pub fn Survey.answer_count(self) -> Int { @lessons.size + @tests.size }
pub fn Survey.excluded_names(self) -> List<Name> { @excluded.map(name => Name(name)) }

// What's true of every saved survey of this study. A pair that's asked again may be from an earlier
// menu, and one that's undoable may have an ingredient that she has since excluded.
pub spec fn Survey.is_valid_for(self, study: Study) -> Bool {
  (every lunch in @menu { study.design.may_show(lunch, @excluded) })
    and (if @stage is :asking(pair) {
      every lunch in [pair.a, pair.b] { study.design.may_show(lunch, @excluded) }
    })
    and (if @undoable is some(pair) {
      every lunch in [pair.a, pair.b] {
        study.design.is_whole(lunch) and not study.design.is_impossible(lunch)
      }
    })
    and @lessons.size <= study.learning_pairs
    and (@tests.is_empty() or @lessons.size == study.learning_pairs)
    and if @stage is :complete {
      @tests.size == study.test_pairs and @menu.is_empty()
    } else {
      @tests.size < study.test_pairs
    }
}

// She has the answers that she had `earlier`, and then this choice from the pair that was asked.
pub spec fn Survey.adds_choice(self, earlier: Survey, side: Side, would_buy: Bool?) -> Bool {
  :asking(pair) = earlier.stage else return false
  (chosen, rejected) = if side == :a { (pair.a, pair.b) } else { (pair.b, pair.a) }
  answer = Answer { chosen, rejected, would_buy }
  (@lessons == earlier.lessons.value + [answer] and @tests == earlier.tests)
    or (@lessons == earlier.lessons and @tests == earlier.tests + [answer])
}

// She has the answers that she had `earlier`, less the latest, and no other that she can take back.
pub spec fn Survey.drops_latest(self, earlier: Survey) -> Bool {
  answers = earlier.lessons.value + earlier.tests
  answers.size > 0 and @lessons.value + @tests == answers[..answers.size - 1] and @undoable is none
}

// Takes a menu that was drawn for these exclusions, and replaces the pair with one from it.
pub fn Survey.exclude(edit self, study: Study, excluded: Set<Text>, menu: [Lunch], edit rng: Rng) {
  require not @is_complete()
  claim @excluded == excluded and @menu == menu
  claim @lessons == old @lessons and @tests == old @tests and @scores == old @scores
  claim @undoable == old @undoable

  @stage = :too_few_lunches
  @excluded = Frozen.of(excluded)
  @menu = copy menu
  @ask_next(study, edit rng)
}

// For a completed survey, which has no pair to replace.
pub fn Survey.with_excluded(self, excluded: Set<Text>) -> Survey {
  require @is_complete()

  Survey { ..self, excluded: Frozen.of(excluded) }
}

// Records her choice from the pair that she's being asked about, and moves on.
pub fn Survey.answer(edit self, study: Study, side: Side, edit rng: Rng, would_buy: Bool? = none) {
  require (would_buy is not none) == study.ask_to_buy

  claim @adds_choice(old self, side, would_buy) and @excluded == old @excluded

  // An answer to a test is kept apart, and leaves her scores alone.
  claim if (old @lessons).size >= study.learning_pairs {
    @lessons == old @lessons and @scores == old @scores
  } else {
    @tests == old @tests and @scores == beliefs.learn(study, @lessons).scores()
  }

  // Until she has answered every pair, she's asked another, and can take this answer back.
  claim if @lessons.size + @tests.size >= study.learning_pairs + study.test_pairs {
    @stage is :complete
  } else {
    @stage is :asking(_)
      and @menu == old @menu
      and old @stage is :asking(pair)
      and @undoable == pair
  }

  claim if (old self).is_valid_for(study) { @is_valid_for(study) }

  :asking(pair) = @stage else panic("no pair is being asked about")
  answer = match side {
    :a => Answer { chosen: pair.a, rejected: pair.b, would_buy }
    :b => Answer { chosen: pair.b, rejected: pair.a, would_buy }
  }

  if @is_learning(study) {
    @lessons.edit_value(lessons => lessons.push(answer))
    @scores = beliefs.learn(study, @lessons).scores()
  } else {
    @tests.push(answer)
  }

  if @answer_count() < study.pair_count() {
    @undoable = pair
    return @ask_next(study, edit rng)
  }

  @stage = :complete
  @menu = []
  @undoable = none
}

// Takes back her latest answer, and asks its pair again. If she has since excluded one of that
// pair's ingredients, she's asked a new one instead.
pub fn Survey.undo(edit self, study: Study, edit rng: Rng) {
  require @stage is :asking(_)
  claim @drops_latest(old self) and @excluded == old @excluded

  // Her scores are learned again without a lesson, and a test leaves them alone.
  claim if (old @tests).is_empty() {
    @tests.is_empty() and @scores == beliefs.learn(study, @lessons).scores()
  } else {
    @lessons == old @lessons and @scores == old @scores
  }

  claim @stage is :asking(_) and @pair_number == old @pair_number + 1
  claim if old @undoable is some(pair) {
    @stage == :asking(pair)
      or study.design.has_excluded(pair.a, @excluded)
      or study.design.has_excluded(pair.b, @excluded)
  }

  pair = @undoable.take() else panic("she has no answer to take back")
  if @tests.is_empty() {
    @lessons.edit_value(lessons => _ = lessons.pop())
    @scores = beliefs.learn(study, @lessons).scores()
  } else {
    _ = @tests.pop()
  }

  if not [pair.a, pair.b].all(lunch => study.design.suits(lunch, @excluded)) {
    return @ask_next(study, edit rng)
  }

  @stage = :asking(pair)
  @pair_number += 1
}

fn Survey.is_learning(self, study: Study) -> Bool { @lessons.size < study.learning_pairs }

fn Survey.ask_next(edit self, study: Study, edit rng: Rng) {
  next = if @is_learning(study) {
    pairs.closest_pair(@menu, @lessons, beliefs.learn(study, @lessons))
  } else {
    pairs.random_pair(@menu, @lessons.value + @tests, edit rng)
  }

  @stage = if next is some(pair) { :asking(pair) } else { :too_few_lunches }
  @pair_number += 1
}
