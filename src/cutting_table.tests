import ./design { Design }
import ./design_file
import ./samples {
  Bowl, Moves, SmallFoot, SmallMargin, SmallThickness, block_of, design_from, knots_from,
}
import ./workshop {
  board_rows, expect_curve_in_wood, expect_strip_yields_blocks, glue_blocks, ring_rows,
}

test "the curve and its margin are inside a blank that is glued up from the printed numbers" (
  foot: SmallFoot,
  moves: Moves,
  thickness: SmallThickness,
  margin: SmallMargin,
  board_thickness: SmallThickness,
  count: Count,
) {
  knots = knots_from(foot, moves)
  if knots[knots.size - 1].at.height == 0 { return }  // The design file refuses a flat curve.

  wanted = Design {
    knots,
    wall: slices.Wall { thickness, margin },
    blocks_per_ring: count,
    board_thickness,
    boards: [Board { width: 100_000 }],
    kerf: 3000,
  }

  rows = ring_rows(text(plan.make(wanted)))
  expect_curve_in_wood(rows.map(row => glue_blocks(row, count)), wanted)
}

test "the table has every ring, with the numbers that were proved" (bowl: Bowl) {
  made = plan.make(design_from(bowl))
  rows = ring_rows(text(made))
  expect rows.size == made.rings.size
  for index, row in rows {
    (ring, block) = (made.rings[index], block_of(made.rings[index]))
    (inner, outer) = (row.length("Inner"), row.length("Outer"))
    (width, short_edge, strip) =
      (row.length("Width"), row.length("Short edge"), row.length("Strip"))
    expect row.text("Ring") == "{index + 1}"
    expect row.length("From") == ring.limits.bottom and row.length("To") == ring.limits.top
    expect inner == ring.limits.inner and outer == ring.limits.outer and strip == ring.strip_length
    expect width == block.width and row.length("Long edge") == block.long_edge
    expect short_edge % 100 == 0 and (short_edge - block.short_edge).abs() <= 50
    expect inner % 100 == 0 and outer % 100 == 0 and strip % 1000 == 0
    expect row.length("Board")
      == (bowl.board_widths.filter(each => each >= width).min() else 100_000)
  }
}

test "each printed strip can be sawn into its ring's blocks" (bowl: Bowl) {
  printed = text(plan.make(design_from(bowl)))
  expect printed.contains(" of {bowl.count} blocks, {mm(bowl.board_thickness)} thick\n")
  expect printed.contains(", wall {mm(bowl.wall)}, margin {mm(bowl.margin)}\n")
  expect printed.contains(
    " {angle_text(bowl.count)} off square at both ends, kerf {mm(bowl.kerf)}\n"
  )

  for row in ring_rows(printed) { expect_strip_yields_blocks(row, bowl.count, bowl.kerf) }
}

test "each board's length is that of its rings' strips" (bowl: Bowl) {
  printed = text(plan.make(design_from(bowl)))
  (rings, totals) = (ring_rows(printed), board_rows(printed))
  boards = Set.of(rings.map(row => row.length("Board"))).keys().sorted()
  expect totals.map(total => total.length("Board")) == boards
  for total in totals {
    its_rings = rings.filter(row => row.length("Board") == total.length("Board"))
    expect total.length("Length") == its_rings.sum(row => row.length("Strip"))
  }

  in_all = rings.sum(row => row.length("Strip"))
  expect printed.contains("That is {in_all / 1000} mm of strip in all.")
}

test "for every count, the printed angle closes the circle, or the exact one is beside it" {
  for count in 3..=360 {
    printed = angle_text(count)
    (digits, some(rest)) = printed.cut_text("°") else panic("an angle is in degrees")
    degrees = digits.to_float() else panic("{digits} isn't a number")
    off = (degrees - 180.0 / F64(count)).abs()
    expect off <= 0.00005 + 1e-12
    expect rest == if off < 1e-12 { "" } else { " (exactly 180°/{count})" }
  }
}

test "a bowl that closes in is measured across its widest place" {
  pot = "wall 8\nblocks 12\nthickness 20\nboard 90\npoint 30 0\npoint 60.25 25\npoint 40 45.5"
  expect text(plan.make(design_file.parse(pot))).starts_with("Bowl   120.5 mm across, 45.5 high,")
}
