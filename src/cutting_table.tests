import math { pi, tau }
import ./design { Design }
import ./samples { Moves, SmallMargin, SmallRadius, SmallThickness, knots_from }

// The wood that a turner gets by following a row of the table, in micrometers.
data GluedRing { bottom: F64, top: F64, hole: F64, outer_face: F64 }

fn glue_up(printed: Str, count: Count) -> List<GluedRing> {
  angle = pi / F64(count)
  rows = printed.split_text("\n\n").list()[1].lines()
  rows[1..].map(row => {
    cells = row.words().list()
    outer_face = micrometers(cells[6]) / 2.0 / angle.tan()
    GluedRing {
      bottom: micrometers(cells[1]),
      top: micrometers(cells[2]),
      hole: (outer_face - micrometers(cells[5])) / angle.cos(),
      outer_face,
    }
  })
}

fn micrometers(cell: Str) -> F64 {
  1000.0 * (cell.to_float() else panic("{cell} isn't a number"))
}

// Whether a circle around the axis is in the wood all the way around, give or take float error.
fn is_in_wood(rings: [GluedRing], radius: F64, height: F64) -> Bool {
  rings.any(ring => {
    ring.bottom - 0.001 <= height <= ring.top + 0.001 and ring.hole <= radius <= ring.outer_face
  })
}

test "the curve and its margin are inside a blank that is glued up from the printed numbers" (
  foot: SmallRadius,
  moves: Moves,
  thickness: SmallThickness,
  margin: SmallMargin,
  board_thickness: SmallThickness,
  count: Count,
) {
  knots = knots_from(foot, moves)
  if knots[knots.size - 1].at.height == 0 { return }  // The design file refuses a flat curve.

  made = plan.make(Design {
    knots,
    wall: slices.Wall { thickness, margin },
    blocks_per_ring: count,
    board_thickness,
    boards: [Board { width: 100_000 }],
    kerf: 3000,
  })

  rings = glue_up(text(made), count)
  for knot in knots {
    // Straight in from the surface, the wood is at least a wall thick.
    for depth in [0, Int(thickness)] {
      for step in 0..24 {
        angle = tau * F64(step) / 24.0
        radius = F64(max(knot.at.radius - depth, 0)) + F64(margin) * angle.cos()
        expect is_in_wood(rings, radius.abs(), F64(knot.at.height) + F64(margin) * angle.sin())
      }
    }
  }
}
