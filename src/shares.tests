import random
import ./samples { bento_study }

const salmon = Lunch { options: [0, 0, 0], price: 498 }
const tempura = Lunch { options: [1, 0, 0], price: 498 }
const tofu = Lunch { options: [3, 0, 0], price: 498 }

// Someone who has chosen salmon over tofu, so that they're worth 71.29 and -71.29 to her.
fn salmon_lover(excluded: [Text] = []) -> Survey {
  var survey = Survey(bento_study()), rng = random.new(1)
  survey.exclude(bento_study(), Set.of(excluded), [salmon, tofu], edit rng)
  survey.answer(bento_study(), :a, edit rng)
  survey
}

fn divided(range: Range, survey: Survey) -> Division { divide(bento_study().design, range, survey) }

test "she takes her favorite until it costs more than it's worth" {
  expect divided([tofu, Lunch { ..salmon, price: 640 }], salmon_lover()).by_lunch == [0, whole]
  expect divided([tofu, Lunch { ..salmon, price: 641 }], salmon_lover()).by_lunch == [whole, 0]
}

test "she never takes a lunch that she excluded, however well it scores" {
  expect divided([tofu, salmon], salmon_lover(["salmon"])).by_lunch == [whole, 0]
  expect divided([tofu, salmon], salmon_lover(["salmon", "soy"]))
    == Division { by_lunch: [0, 0], unserved: whole }
}

test "lunches that tie share her equally" {
  ties = each(1..20)
  division = divided(List.filled(ties, salmon) + [tempura], salmon_lover())
  expect division.by_lunch == List.filled(ties, whole / ties) + [0]
  expect division.by_lunch.sum() == whole
}

test "respondents add up" {
  range: Range = [salmon, tempura, tofu]
  var division = Division(range)
  for survey in [
    salmon_lover(),
    salmon_lover(),
    salmon_lover(["salmon"]),
    salmon_lover(["salmon", "wheat", "soy"]),
  ] {
    division.add(bento_study().design, range, survey)
  }

  expect division == Division { by_lunch: [2 * whole, whole, 0], unserved: whole }
}
