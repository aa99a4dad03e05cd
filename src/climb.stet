// Finds the point where a log-likelihood is highest, by Newton's method with an estimated
// curvature.
import math
import ./matrix

// What it's like at one point. `curvature` is an estimate of how fast the slopes fall, as a
// symmetric matrix whose rows stop at the diagonal. It only has to be rough, and positive definite.
pub data Ground { height: F64, slopes: List<F64>, curvature: List<List<F64>> }

// A step's promise is twice the height that it should gain. At the last, it's far less than one
// more respondent would change.
const far_promise = 200.0
const last_promise = 0.0001

// No coordinate moves further than this in one step.
const longest_step = 1.0

// Returns the highest point that it finds in this many steps, each of which calls `ground_at` once.
pub fn to_top(start: [F64], steps: Size, ground_at: fn([F64]) -> Ground) -> List<F64> {
  var point = copy start, here = ground_at(start), trust = 1.0
  for _ in 0..steps {
    direction = matrix.solve(here.curvature, here.slopes)
    promise = math.dot(direction, here.slopes)
    if promise < last_promise { break }

    length = min(trust, longest_step / (direction.map(it => it.abs()).max() else break))
    var next = copy point
    matrix.add_times(edit next, length, direction)
    var there = ground_at(next)
    if not (there.height > here.height) {
      trust = length / 3.0
      continue
    }

    // Near the top, the way that the slopes change says more than a new rough estimate would.
    if promise < far_promise {
      there.curvature = corrected(here, direction, length, there.slopes)
    }

    (point, here, trust) = (next, there, 1.0)
  }

  point
}

// The BFGS update, after a step of `length` times `direction`. It's skipped where the ground
// curves upward.
fn corrected(before: Ground, direction: [F64], length: F64, slopes: [F64]) -> List<List<F64>> {
  var fall = copy before.slopes, curvature = copy before.curvature
  matrix.add_times(edit fall, -1.0, slopes)
  along = length * math.dot(direction, fall)
  if along > 0.0 {
    matrix.add_square(edit curvature, 1.0 / along, fall)
    matrix.add_square(edit curvature, -1.0 / math.dot(direction, before.slopes), before.slopes)
  }

  curvature
}
