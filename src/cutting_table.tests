import math { pi, tau }
import ./design { Design }
import ./samples {
  Bowl, Moves, SmallFoot, SmallMargin, SmallThickness, block_of, design_from, knots_from,
  saw_tangent,
}

// The wood that a turner gets by following a row of the table, in micrometers.
data GluedRing { bottom: F64, top: F64, hole: F64, outer_face: F64 }

fn glue_up(printed: Str, count: Count) -> List<GluedRing> {
  angle = pi / F64(count)
  rows = printed.split_text("\n\n").list()[1].lines()
  rows[1..].map(row => {
    cells = row.words().list()
    outer_face = micrometers(cells[6]) / 2.0 / saw_tangent(count)
    GluedRing {
      bottom: micrometers(cells[1]),
      top: micrometers(cells[2]),
      hole: (outer_face - micrometers(cells[5])) / angle.cos(),
      outer_face,
    }
  })
}

fn micrometers(cell: Str) -> F64 {
  1000.0 * (cell.to_float() else panic("{cell} isn't a number"))
}

// Whether a circle around the axis is in the wood all the way around, give or take float error.
fn is_in_wood(rings: [GluedRing], radius: F64, height: F64) -> Bool {
  rings.any(ring => {
    ring.bottom - 0.001 <= height <= ring.top + 0.001 and ring.hole <= radius <= ring.outer_face
  })
}

test "the curve and its margin are inside a blank that is glued up from the printed numbers" (
  foot: SmallFoot,
  moves: Moves,
  thickness: SmallThickness,
  margin: SmallMargin,
  board_thickness: SmallThickness,
  count: Count,
) {
  knots = knots_from(foot, moves)
  if knots[knots.size - 1].at.height == 0 { return }  // The design file refuses a flat curve.

  made = plan.make(Design {
    knots,
    wall: slices.Wall { thickness, margin },
    blocks_per_ring: count,
    board_thickness,
    boards: [Board { width: 100_000 }],
    kerf: 3000,
  })

  rings = glue_up(text(made), count)
  for knot in knots {
    // Straight in from the surface, the wood is at least a wall thick.
    for depth in [0, Int(thickness)] {
      for step in 0..24 {
        angle = tau * F64(step) / 24.0
        radius = F64(max(knot.at.radius - depth, 0)) + F64(margin) * angle.cos()
        expect is_in_wood(rings, radius.abs(), F64(knot.at.height) + F64(margin) * angle.sin())
      }
    }
  }
}

// A row of the table as a turner reads it, in micrometers.
data Row {
  limits: slices.Slice,
  width: Int,
  long_edge: Int,
  short_edge: Int,
  strip: Int,
  board: Int,
}

fn exact(cell: Str) -> Int {
  micrometers(cell).round().to_int() else panic("{cell} isn't a length")
}

fn read_rows(printed: Str) -> List<Row> {
  printed.split_text("\n\n").list()[1].lines()[1..].map(line => {
    cells = line.replace("solid", "0").words().map(cell => exact(cell))
    Row {
      limits: slices.Slice { bottom: cells[1], top: cells[2], inner: cells[3], outer: cells[4] },
      width: cells[5],
      long_edge: cells[6],
      short_edge: cells[7],
      strip: cells[8],
      board: cells[9],
    }
  })
}

test "the table has every ring, with the numbers that were proved" (bowl: Bowl) {
  made = plan.make(design_from(bowl))
  rows = read_rows(text(made))
  expect rows.size == made.rings.size
  for index, row in rows {
    ring = made.rings[index]
    expect row.limits == ring.limits and row.strip == ring.strip_length
    expect row.width == block_of(ring).width and row.long_edge == block_of(ring).long_edge
    expect row.short_edge % 100 == 0 and (row.short_edge - block_of(ring).short_edge).abs() <= 50
    expect row.limits.inner % 100 == 0 and row.limits.outer % 100 == 0 and row.strip % 1000 == 0
    expect row.board == (bowl.board_widths.filter(width => width >= row.width).min() else 100_000)
  }
}

test "each printed strip can be sawn into its ring's blocks" (bowl: Bowl) {
  printed = text(plan.make(design_from(bowl)))
  expect printed.contains(" of {bowl.count} blocks, {mm(bowl.board_thickness)} thick\n")
  expect printed.contains(", wall {mm(bowl.wall)}, margin {mm(bowl.margin)}\n")
  expect printed.contains(
    " {angle_text(bowl.count)} off square at both ends, kerf {mm(bowl.kerf)}\n"
  )

  angle = pi / F64(bowl.count)
  cut = F64(bowl.kerf) / angle.cos()
  for row in read_rows(printed) {
    // After a flip, the next long edge starts back at the heel of the last cut.
    slant = min(F64(row.width) * saw_tangent(bowl.count), F64(row.long_edge) / 2.0)
    var left = F64(row.strip) - cut - slant
    for _ in 0..bowl.count { left += slant - F64(row.long_edge) - cut }
    expect 0.0 <= left < 2000.0
  }
}

test "each board's length is that of its rings' strips" (bowl: Bowl) {
  printed = text(plan.make(design_from(bowl)))
  rows = read_rows(printed)
  boards = Set.of(rows.map(row => row.board)).keys().sorted()
  listed = printed.split_text("\n\n")
    .list()[3]
    .lines()[1..]
    .map(line => line.words().map(cell => exact(cell)))
  expect listed.map(cells => cells[0]) == boards
  for cells in listed {
    expect cells[1] == rows.filter(row => row.board == cells[0]).sum(row => row.strip)
  }

  expect printed.contains("That is {rows.sum(row => row.strip) / 1000} mm of strip in all.")
}

test "for every count, the printed angle closes the circle, or the exact one is beside it" {
  for count in 3..=360 {
    printed = angle_text(count)
    (digits, some(rest)) = printed.cut_text("°") else panic("an angle is in degrees")
    degrees = digits.to_float() else panic("{digits} isn't a number")
    off = (degrees - 180.0 / F64(count)).abs()
    expect off <= 0.00005 + 1e-12
    expect rest == if off < 1e-12 { "" } else { " (exactly 180°/{count})" }
  }
}

test "a bowl that closes in is measured across its widest place" {
  pot = "wall 8\nblocks 12\nthickness 20\nboard 90\npoint 30 0\npoint 60.25 25\npoint 40 45.5"
  expect text(plan.make(design.parse(pot))).starts_with("Bowl   120.5 mm across, 45.5 high,")
}
