// A narrow, bent ridge whose top is at (2, 4). Its estimate of the curvature is useless.
fn ridge(point: [F64]) -> Ground {
  (along, across) = (point[0] - 2.0, point[1] - point[0].powi(2))
  Ground {
    height: -5.0 * along.powi(2) - 50.0 * across.powi(2),
    slopes: [-10.0 * along + 200.0 * across * point[0], -100.0 * across],
    curvature: [[30.0], [0.0, 30.0]],
  }
}

test "it finds the top of a bent ridge" {
  top = to_top([each(-1.0, 0.0, 3.0), each(-1.0, 5.0)], 100, ridge)
  expect (top[0] - 2.0).abs() < 0.03 and (top[1] - 4.0).abs() < 0.12
}

test "more steps never end lower" {
  steps = each(0..20)
  expect ridge(to_top([0.0, 0.0], steps + 1, ridge)).height
    >= ridge(to_top([0.0, 0.0], steps, ridge)).height
}

test "it never steps to where the arithmetic has failed" {
  top = to_top([0.0], 20, point => {
    Ground { height: point[0] + 0.0 * (0.5 - point[0]).sqrt(), slopes: [1.0], curvature: [[1.0]] }
  })

  expect 0.4 < top[0] <= 0.5
}
