import math { tau }
import ./curve
import ./samples { Moves, SmallFoot, SmallMargin, SmallThickness, corner, knot, knots_from }

const usual_wall = Wall { thickness: 8000, margin: 3000 }

test "a cylinder has a solid floor, and a margin on all four sides" {
  expect stack(curve.surface([knot(50, 0), knot(50, 38)]), usual_wall, _ => 20_000) == [
    Slice { bottom: -3000, top: 17_000, inner: 0, outer: 53_000 },
    Slice { bottom: 17_000, top: 37_000, inner: 39_000, outer: 53_000 },
    Slice { bottom: 37_000, top: 57_000, inner: 39_000, outer: 53_000 },
  ]
}

test "a floor or a rim that exactly fills a ring costs no more wood" {
  expect stack(curve.surface([knot(50, 0), knot(50, 22)]), usual_wall, _ => 14_000) == [
    Slice { bottom: -3000, top: 11_000, inner: 0, outer: 53_000 },
    Slice { bottom: 11_000, top: 25_000, inner: 39_000, outer: 53_000 },
  ]
}

test "a floor that is thicker than a board takes two solid rings" {
  slices = stack(curve.surface([knot(50, 0), knot(50, 30)]), usual_wall, _ => 13_999)
  expect slices.map(each => each.inner) == [0, 0, 39_000]
}

test "each slice has its own thickness, and the last is the first to reach the rim's margin" {
  thicknesses: List<Dimension> = [1000, 30_000, 12_999, 100]
  slices =
    stack(curve.surface([knot(50, 0), knot(50, 38)]), usual_wall, ring => thicknesses[ring - 1])
  expect slices.map(each => (each.bottom, each.top))
    == [(-3000, -2000), (-2000, 28_000), (28_000, 40_999), (40_999, 41_099)]
}

test "a sloping wall is measured square to its surface" {
  // At 45 degrees the limits are 50 + 17 - 11 * sqrt(2) = 51.44 and 50 + 37 + 3 * sqrt(2) = 91.24.
  slices = stack(curve.surface([knot(50, 0), knot(150, 100)]), usual_wall, _ => 20_000)
  expect slices[1] == Slice { bottom: 17_000, top: 37_000, inner: 51_400, outer: 91_300 }
}

test "a bulge or a waist in the middle of a ring counts" {
  bulge = curve.surface([corner(50, 0), corner(50, 25), corner(70, 27), corner(50, 29)])
  waist = curve.surface([corner(50, 0), corner(50, 25), corner(30, 27), corner(50, 29)])
  expect stack(bulge, usual_wall, _ => 20_000)[1].outer == 73_000
  expect stack(waist, usual_wall, _ => 20_000)[1].inner == 19_000
}

fn around(radius: F64, height: F64, distance: Int) -> List<(F64, F64)> {
  List.filled_by(24, step => {
    angle = tau * F64(step) / 24.0
    (radius + F64(distance) * angle.cos(), height + F64(distance) * angle.sin())
  })
}

// The edge of a disc of wall that is cut off level at the rim, with a margin around it.
fn wall_and_margin(
  radius: F64,
  height: F64,
  thickness: Int,
  margin: Int,
  rim: F64,
) -> List<(F64, F64)> {
  up_to_rim = around(radius, height, thickness + margin).filter(((_, z)) => z <= rim)
  over_rim = around(radius, height, thickness)
    .flat_map(((r, z)) => around(r, min(z, rim), margin))
    .filter(((_, z)) => z > rim)
  up_to_rim + over_rim
}

// This works from the turner's own points, in floats, and not from the pieces.
test "a disc rolled along straight sides stays in the wood" (
  foot: SmallFoot,
  moves: Moves,
  thickness: SmallThickness,
  margin: SmallMargin,
  board: SmallThickness,
) {
  knots = knots_from(foot, moves).map(each => curve.Knot { ..each, is_corner: true })
  slices = stack(curve.surface(knots), Wall { thickness, margin }, _ => board)
  rim = F64(knots[knots.size - 1].at.height)
  for index in 1..knots.size {
    (from, to) = (knots[index - 1].at, knots[index].at)
    for step in 0..=10 {
      radius = F64(from.radius) + F64((to.radius - from.radius) * step) / 10.0
      height = F64(from.height) + F64((to.height - from.height) * step) / 10.0

      // The curve's samples are rounded to a micrometer, so the discs are one smaller.
      inside = wall_and_margin(radius, height, thickness - 1, margin, rim)
      for slice in slices {
        if margin > 0 {
          for (r, z) in around(radius, height, margin - 1) {
            if F64(slice.bottom) < z <= F64(slice.top) { expect r <= F64(slice.outer) }
          }
        }

        for (r, z) in inside {
          if F64(slice.bottom) < z <= F64(slice.top) { expect F64(slice.inner) <= max(r, 0.0) }
        }
      }
    }
  }
}

test "with no margin, the lowest ring still reaches the edge of the foot" {
  undercut = curve.surface([corner(60, 0), corner(40, 0), corner(40, 10)])
  expect stack(undercut, Wall { thickness: 8000, margin: 0 }, _ => 20_000)[0].outer == 60_000
}

test "just over the rim of a shallow bowl, the margin still follows the slope of the inside" {
  // The side is 153.81 long and rises 34, so the inner limit is 200 + (150 - 11 * 153.81) / 34.
  slices = stack(curve.surface([knot(50, 0), knot(200, 34)]), usual_wall, _ => 19_000)
  expect slices[2] == Slice { bottom: 35_000, top: 54_000, inner: 154_600, outer: 202_900 }
}

test "with no margin, a level fin on a glue line is held by the ring below, unless the next has it" {
  (rim, lowest_outer) = each((50, 90_000), (89, 90_000), (90, 50_000))
  fin = [corner(50, 0), corner(50, 19), corner(90, 19), corner(50, 19), corner(rim, 38)]
  slices = stack(curve.surface(fin), Wall { thickness: 8000, margin: 0 }, _ => 19_000)
  expect slices.map(ring => ring.outer) == [lowest_outer, 1000 * rim]
}

// A bowl whose sizes are all whole millimeters, and small, so that it often meets a glue line.
data Stepped { foot: GridRadius, steps: Steps, wall: GridSize, margin: GridRise, board: GridSize }
data Step { radius: GridRadius, rise: GridRise }
type Steps = List<Step> where 1 <= it.size <= 8
type GridRadius = Int where 1 <= it <= 20
type GridRise = Int where 0 <= it <= 3
type GridSize = Int where 1 <= it <= 3

// Each step goes level to its radius, and then upright or on a slope.
fn Stepped.knots(self, lean: Int) -> List<curve.Knot> {
  var knots: List<curve.Knot> = [corner(@foot, 0)], height = 0
  for step in @steps {
    knots.push(corner(step.radius, height))
    height += step.rise
    knots.push(corner(step.radius + lean * step.rise, height))
  }

  knots.dedup()
  knots
}

test "a ring holds what dips into it, and of its top face, just what the ring above doesn't" (
  bowl: Stepped,
) {
  surface = curve.surface(bowl.knots(each(0, 2)))
  wall = Wall { thickness: 1000 * bowl.wall, margin: 1000 * bowl.margin }
  slices = stack(surface, wall, _ => 1000 * bowl.board)
  rim = rim_height(surface)
  for index, ring in slices {
    under_face = slice(surface, wall, rim, ring.bottom, ring.top - 1)
    with_face = slice(surface, wall, rim, ring.bottom, ring.top)
    above = slices.get(index + 1)
    outer = if above is some(next) and with_face.outer <= next.outer {
      under_face.outer
    } else {
      with_face.outer
    }

    // That allows for a step of rounding, and for the last micrometer under the face.
    expect outer <= ring.outer <= outer + shop_step
    expect under_face.inner - shop_step <= ring.inner <= under_face.inner
    expect min(ring.inner, above?.inner else ring.inner) <= with_face.inner
  }
}

test "a rise that ends on a glue line dips into the ring below, however gentle it is" (
  dip: Dip,
  is_corner: Bool,
) {
  start = curve.Knot { at: curve.Point { radius: 50_000, height: 19_000 - dip }, is_corner: true }
  end = curve.Knot { ..knot(90, 19), is_corner }
  surface = curve.surface([knot(50, 0), start, end, corner(95, 19), knot(95, 38)])
  lowest = stack(surface, Wall { thickness: 8000, margin: each(0, 3000) }, _ => 19_000)[0]
  expect 90_000 <= lowest.outer <= 90_100
}

type Dip = Int where 1 <= it <= 200
