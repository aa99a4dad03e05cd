// One member's way through one study.
import random { Rng }
import server/store
import ./design { Lunch }
import ./pairs { Pair }

// With `too_few_lunches`, her exclusions leave no pair to show, and the survey waits for her to
// change them.
pub type Stage = asking(Pair) | too_few_lunches

pub type Survey {
  pub readonly excluded: Set<Text> = Set(),
  pub readonly menu: List<Lunch> = [],
  pub readonly stage: Stage = :too_few_lunches,
  pub readonly pair_number: Int = 0,  // Each pair gets a new one, even if it replaces another.
}
  claim if @stage is :asking(pair) { @menu.has(pair.a) and @menu.has(pair.b) }

pub Survey is store.Row
pub Survey is Equal

pub fn Survey.new() -> Survey { Survey {} }

// Takes a menu that was drawn for these exclusions, and replaces the pair with one from it.
pub fn Survey.exclude(edit self, excluded: Set<Text>, menu: [Lunch], edit rng: Rng) {
  claim @excluded == excluded and @menu == menu

  @excluded = excluded
  @menu = copy menu
  @stage = if pairs.any_pair(menu, edit rng) is some(pair) {
    :asking(pair)
  } else {
    :too_few_lunches
  }

  @pair_number += 1
}
