import ./samples { Moves, SmallRadius, corner, knot, knots_from }

test "the surface starts with the underside of the foot" {
  pieces = surface([knot(40, 0), knot(40, 10)])
  expect pieces[0] == Piece { inner: 0, outer: 40_000, low: 0, high: 0 }
  expect pieces[1] == Piece { inner: 40_000, outer: 40_000, low: 0, high: 50 }
  expect pieces.size == 201
}

test "corners are joined by straight lines" {
  for point in trace([knot(10, 0), corner(30, 20), knot(30, 50)]) {
    expect point.radius == min(10_000 + point.height, 30_000)
  }
}

test "a few points on a circle give a curve close to that circle" {
  // The circle has a radius of 65 mm, and its center is on the axis, 60 mm up.
  for point in trace([knot(25, 0), knot(39, 8), knot(52, 21), knot(63, 44), knot(65, 60)]) {
    expect (F64(point.radius).hypot(F64(point.height - 60_000)) - 65_000.0).abs() < 100.0
  }
}

test "the curve meets every knot, and never turns back between two" (
  foot: SmallRadius,
  moves: Moves,
) {
  knots = knots_from(foot, moves)
  points = trace(knots)
  expect points[0] == knots[0].at

  var reached = 0
  for index in 1..points.size {
    (previous, point) = (points[index - 1], points[index])
    if point == previous { continue }
    target = knots[reached + 1].at
    allowed = piece_between(previous, target)
    expect allowed.inner <= point.radius <= allowed.outer
    expect previous.height <= point.height <= target.height
    if point == target { reached += 1 }
  }

  expect reached == knots.size - 1
}
