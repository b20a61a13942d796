import ./samples { Moves, SmallFoot, corner, knot, knots_from }

fn traced_points(knots: [Knot]) -> List<Point> { trace(knots).map(sample => sample.at) }

test "the surface starts with the underside of the foot" {
  pieces = surface([knot(40, 0), knot(40, 10)])
  expect pieces[0] == Piece { inner: 0, outer: 40_000, low: 0, high: 0 }
  expect pieces[1] == Piece { inner: 40_000, outer: 40_000, low: 0, high: 50 }
  expect pieces.size == 201
}

test "corners are joined by straight lines" {
  for point in traced_points([knot(10, 0), corner(30, 20), knot(30, 50)]) {
    expect point.radius == min(10_000 + point.height, 30_000)
  }
}

test "a few points on a circle give a curve close to that circle" {
  // The circle has a radius of 65 mm, and its center is on the axis, 60 mm up.
  for point in traced_points([knot(25, 0), knot(39, 8), knot(52, 21), knot(63, 44), knot(65, 60)]) {
    expect (F64(point.radius).hypot(F64(point.height - 60_000)) - 65_000.0).abs() < 100.0
  }
}

test "the curve meets every knot, and never turns back between two" (
  foot: SmallFoot,
  moves: Moves,
) {
  knots = knots_from(foot, moves)
  points = traced_points(knots)
  expect points[0] == knots[0].at

  var reached = 0
  for index in 1..points.size {
    (previous, point) = (points[index - 1], points[index])
    if point == previous { continue }
    target = knots[reached + 1].at
    allowed = piece_between(Sample { at: previous }, Sample { at: target })
    expect allowed.inner <= point.radius <= allowed.outer
    expect previous.height <= point.height <= target.height
    if point == target { reached += 1 }
  }

  expect reached == knots.size - 1
}

// The claims would also hold of a few huge pieces, which would waste wood.
test "above the underside, no piece is over 0.15 mm wide or high" (foot: SmallFoot, moves: Moves) {
  pieces = surface(knots_from(foot, moves))
  expect pieces[0] == Piece { inner: 0, outer: foot, low: 0, high: 0 }
  for piece in pieces[1..] {
    expect piece.outer - piece.inner <= 150 and piece.high - piece.low <= 150
  }
}

test "a piece dips where the curve is really under it, and only there" {
  // This rises 2 micrometers in 40 mm, so it's traced as level at 19.001 from a radius of 60 to 80.
  gentle =
    surface([corner(50, 0), corner(50, 19), Knot { at: Point { radius: 90_000, height: 19_002 } }])
  for piece in gentle.filter(each => each.low == 19_001) {
    expect piece.dips == (piece.inner < 70_000)
  }

  // Each sample of these falls on a whole micrometer.
  exact = surface([corner(50, 0), corner(80, 40), corner(90, 40), corner(90, 9000)])
  expect not exact.any(piece => piece.dips)
}

test "a bend, worked by hand" {
  // The spans are 50 and 25 long, heading (0.8, 0.6) and (0.28, 0.96). The shorter counts double at
  // the knot between them, which gives (0.4533, 0.84). Each span is then a parabola, whose middle
  // is off its chord by a quarter of its length times the difference in heading.
  points = traced_points([knot(10, 0), knot(50, 30), knot(57, 54)])
  expect points.size == 1501
  expect points[500] == Point { radius: 34_333, height: 12_000 }
  expect points[1250] == Point { radius: 54_583, height: 41_250 }
}

test "the least radius above a height follows the bend, and not its chord" {
  bend = [knot(10, 0), knot(50, 30), knot(57, 54)]  // The one that's worked by hand above.
  expect least_radius_above(bend, 12_000) == 34_333
  expect least_radius_above(bend, 41_250) == 54_583
  expect least_radius_above(bend, 0) == 10_000 and least_radius_above(bend, -1) == 0
}

test "the curve leaves a point in the direction that it arrived" (foot: SmallFoot, moves: Moves) {
  knots = knots_from(foot, moves)
  for index in 1..knots.size - 1 {
    if knots[index].is_corner { continue }
    arriving = end_directions(knots, index).1
    expect arriving == end_directions(knots, index + 1).0

    // It has no direction, and so may turn sharply, only where any direction would make it bulge.
    (before, here, after) = (knots[index - 1].at, knots[index].at, knots[index + 1].at)
    keeps_rising = before.height < here.height < after.height
    keeps_leaning = (here.radius - before.radius) * (after.radius - here.radius) > 0
    expect (arriving.radius.hypot(arriving.height) > 0.0) == (keeps_rising or keeps_leaning)
  }
}
