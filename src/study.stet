// What a planner publishes: the lunches to ask about, and how long a survey is.
import ./design { Design, Name }

pub type LearningPairs = Int where 1 <= it <= 40

pub data Study { title: Name, design: Design, learning_pairs: LearningPairs, is_open: Bool = true }
