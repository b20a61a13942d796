// The rim is cut off level, so a curve that ends almost flat leaves a brim thinner than the wall.
import ./curve { Knot }
import ./length { Dimension }

// How far the outside may flare within a wall's thickness of the rim, in walls' thicknesses.
const max_flare = 3

pub fn is_thin(knots: [Knot], wall: Dimension) -> Bool {
  require knots.first() is some(foot) and foot.at.height == 0

  // A brim is thin if one of the turner's points shows that it is, or the middle of the underside.
  spec last = knots[knots.size - 1].at
  spec by_underside = last.height < wall and last.radius > 3 * wall
  claim if by_underside { result }
  claim every knot in knots {
    if last.height - knot.at.height < wall and last.radius - knot.at.radius > 3 * wall { result }
  }

  // Otherwise it takes a span that gets both that near the rim and that far in.
  claim if result and not by_underside {
    any index in 1..knots.size {
      last.height - knots[index].at.height < wall
        and last.radius - min(knots[index - 1].at.radius, knots[index].at.radius) > 3 * wall
    }
  }

  rim = knots[knots.size - 1].at
  rim.radius - curve.least_radius_above(knots, rim.height - wall) > max_flare * wall
}
