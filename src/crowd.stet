// Finds what a study's respondents have in common, for estimating shares.
//
// A dozen answers leave a member's worths well short of the truth, since they start from zero,
// while prices count in full. Added up, that underrates a dearer lunch that most people like. So
// for shares, each respondent starts from a prior that's fitted to them all, by expectation
// maximization. Its variance uses MacKay's update, since the plain one takes hundreds of rounds.
//
// If the study asks about buying, the fit also finds what they would pay, and how often such an
// answer is a slip. Where nearly all say yes, any fixed rate mistakes real refusals for slips, or
// the reverse.
import ./scores { Answer, Prior, Scores }
import ./study { Study }

// The fit reads its sample in every round, so a larger crowd is cut down to this many.
pub const sample_size = 20_000
const rounds = 30

// Answers about buying double a round's work. So where they're asked for, the first half of the
// rounds only read this many respondents, which gets the fit close for the second half.
const warm_up_size = 2_000

// Past a half, a crowd that only buys dear lunches would have each "yes" taken for a "no".
const highest_slip_rate = 0.25

// `sample` has the lessons of each respondent, and never her tests. It's in a random order, so that
// those at the front are a fair sample too.
pub fn fit_prior(study: Study, sample: [Frozen<List<Answer>>]) -> Prior {
  (design, first_guess) = (study.design, scores.first_guess(study))
  var prior = copy first_guess
  for round in 0..rounds {
    is_warm_up = study.ask_to_buy and round < rounds / 2
    heard = if is_warm_up { sample.first_items(warm_up_size) } else { sample }

    // The first guess counts as one more respondent, so that a few can't run away with the fit.
    var totals = copy first_guess.typical.worths, movement = first_guess.variance, settled = 1.0
    var pay_total = copy first_guess.typical.would_pay
    var pay_movement = first_guess.pay_variance, pay_settled = 1.0
    var buy_slips = first_guess.buy_slip_rate, buy_answers = 1
    count = heard.size + 1
    for lessons in heard {
      beliefs = scores.learn_from(prior, design, lessons)
      movement += beliefs.movement_from(prior)
      settled += beliefs.settled_from(prior)
      hers = beliefs.scores()
      for feature, worths in hers.worths {
        for option, worth in worths { totals[feature][option] += worth }
      }

      if edit pay_total is some(total) {
        total += hers.known_would_pay()
        pay_movement += beliefs.pay_movement_from(prior)
        pay_settled += beliefs.pay_settled_from(prior)
        buy_slips += beliefs.buy_slips
        buy_answers += lessons.size
      }
    }

    worths = totals.map(row => row.map(total => total.div(count, :half_even)))
    would_pay = pay_total.map(total => total.div(count, :half_even))

    // If respondents ignore prices, nothing says how large their worths are, and each round would
    // widen them. So their spread stops at the highest price.
    widest = scores.top_price(design).powi(2)
    prior = Prior {
      typical: Scores { worths, would_pay },
      variance: min(movement / settled, widest),
      pay_variance: min(pay_movement / pay_settled, widest),
      buy_slip_rate: min(buy_slips / F64(buy_answers), highest_slip_rate),
    }
  }

  prior
}
