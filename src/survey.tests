import ./menu
import ./samples { bento_study, every_bento }

fn started(study: Study, edit rng: Rng) -> Survey {
  var survey = Survey(study)
  survey.exclude(study, Set(), menu.draw_menu(study.design, Set(), edit rng), edit rng)
  survey
}

// An imaginary member's true worths, by feature and option.
data Taste { worths: List<List<F64>> }

fn random_taste(edit rng: Rng) -> Taste {
  Taste { worths: [4, 2, 3].map(size => List.filled_by(size, _ => 100.0 * rng.normal())) }
}

fn Taste.lead(self, a: Lunch, b: Lunch) -> F64 {
  var lead = F64(b.price - a.price)
  for at, worths in @worths { lead += worths[a.options[at]] - worths[b.options[at]] }
  lead
}

test "over many members, the contests get closer and the scores come to predict their tastes" {
  set_time_limit(120s)
  (study, lunches, members) = (bento_study(), every_bento(), 60)
  var rng = random.new(7), gaps = List.filled(study.learning_pairs, 0.0), hits = 0
  for _ in 0..members {
    taste = random_taste(edit rng)
    var survey = started(study, edit rng)
    while survey.stage is :asking(pair) {
      lead = taste.lead(pair.a, pair.b)
      gaps[survey.lessons.size] += lead.abs()
      survey.answer(study, if lead + 50.0 * rng.normal() > 0.0 { :a } else { :b }, edit rng)
    }

    for _ in 0..100 {
      two = rng.sample(lunches, 2)
      is_predicted = survey.scores.value_of(two[0]) > survey.scores.value_of(two[1])
      if is_predicted == (taste.lead(two[0], two[1]) > 0.0) { hits += 1 }
    }
  }

  // By her true taste, the last contest is less than half as lopsided as the first.
  expect gaps[11] < gaps[0] / 2.0
  expect hits >= 88 * members
}
