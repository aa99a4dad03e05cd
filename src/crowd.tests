import random
import ./samples { bento_study, every_bento }

expect fit_prior(bento_study(), []) == scores.first_guess(bento_study())

test "what everyone likes is valued in full, though each gave few answers" {
  // To each of them, wagyu is worth about 200 more than any other filling.
  var rng = random.new(1)
  lunches = every_bento()
  sample = List.filled_by(400, _ => {
    tastes =
      List.filled_by(4, filling => 100.0 * rng.normal() + if filling == 2 { 200.0 } else { 0.0 })
    List.filled_by(4, _ => {
      two = rng.sample(lunches, 2)
      values = two.map(lunch => tastes[lunch.options[0]] - F64(lunch.price) + 50.0 * rng.normal())
      best = if values[0] > values[1] { 0 } else { 1 }
      Answer { chosen: two[best], rejected: two[1 - best] }
    })
  })

  // That's 150 more than the average filling. Their own scores find under half of it.
  alone = sample.sum(lessons => scores.learn(bento_study(), lessons).scores().worths[0][2])
  expect alone.div(sample.size, :half_even) < 75
  expect 125
    <= fit_prior(bento_study(), sample.map(lessons => Frozen.of(lessons))).typical.worths[0][2]
    <= 175
}
