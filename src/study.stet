// What a planner publishes: the lunches to ask about, how long a survey is, and what it earns.
import ./design { Design, Name }

pub type LearningPairs = Int where 1 <= it <= 40
pub type TestPairs = Int where 1 <= it <= 10
pub type Points = Int where 0 <= it <= 1_000_000

// A survey asks all of its learning pairs, and then its test pairs.
pub data Study {
  title: Name,
  design: Design,
  learning_pairs: LearningPairs,
  test_pairs: TestPairs,
  points: Points,
  is_open: Bool = true,
  ask_to_buy: Bool = false,  // whether each answer also says if she'd buy the lunch that she chose
}

pub fn Study.pair_count(self) -> Int { @learning_pairs + @test_pairs }
