// When the table warns of a thin brim.
import ./curve { Knot, Point }
import ./cutting_table
import ./design { Board, Design }
import ./design_file
import ./length { Dimension }
import ./plan
import ./runs { instructions }
import ./samples { Bowl, SmallRadius, SmallRise, SmallThickness, design_from }
import ./slices { Wall }

fn table_for(points: Str) -> Text {
  settings = "wall 8\nmargin 3\nblocks 12\nkerf 3\nthickness 19\nboard 60 maple\nboard 130 walnut"
  cutting_table.text(plan.make(design_file.parse("{settings}\n{points}")))
}

test "a level brim gets its plan, with a warning" {
  expect table_for("point 41 0\ncorner 70 32\npoint 110 32") == """
    Bowl   220.0 mm across, 32.0 high, wall 8.0, margin 3.0
    Blank  2 rings of 12 blocks, 19.0 thick
    Saw    15° off square at both ends, kerf 3.0
    Note   The rim is cut off level, which leaves the brim thinner than the wall.

    Ring  From    To  Inner  Outer  Width  Long edge  Short edge  Strip  Board
       1  -3.0  16.0  solid   59.6   59.8       32.0         0.0    249  60.0 maple
       2  16.0  35.0   40.6  113.0   73.9       60.6        21.0    550  130.0 walnut

    {instructions}

    Board         Length
    60.0 maple       249
    130.0 walnut     550

    That is 799 mm of strip in all. Flipping saves 394 mm.

    """
}

test "a brim whose edge is drawn gets no warning" {
  expect table_for("point 41 0\ncorner 70 32\ncorner 110 32\npoint 110 40") == """
    Bowl   220.0 mm across, 40.0 high, wall 8.0, margin 3.0
    Blank  3 rings of 12 blocks, 19.0 thick
    Saw    15° off square at both ends, kerf 3.0

    Ring  From    To  Inner  Outer  Width  Long edge  Short edge  Strip  Board
       1  -3.0  16.0  solid   59.6   59.8       32.0         0.0    249  60.0 maple
       2  16.0  35.0   40.6  113.0   73.9       60.6        21.0    550  130.0 walnut
       3  35.0  54.0   57.8  113.0   57.3       60.6        29.9    599  60.0 maple

    {instructions}

    Board         Length
    60.0 maple       848
    130.0 walnut     550

    That is 1398 mm of strip in all. Flipping saves 563 mm.

    """
}

test "a brim can be thin between two points" {
  // A wall below the rim, this cone is 67 * 8 / 22 = 24.4 mm in from it.
  expect table_for("point 40 0\npoint 107 22") == """
    Bowl   214.0 mm across, 22.0 high, wall 8.0, margin 3.0
    Blank  2 rings of 12 blocks, 19.0 thick
    Saw    15° off square at both ends, kerf 3.0
    Note   The rim is cut off level, which leaves the brim thinner than the wall.

    Ring  From    To  Inner  Outer  Width  Long edge  Short edge  Strip  Board
       1  -3.0  16.0  solid   98.4   98.6       52.8         0.0    384  130.0 walnut
       2  16.0  35.0   53.4  110.0   58.6       59.0        27.6    576  60.0 maple

    {instructions}

    Board         Length
    60.0 maple       576
    130.0 walnut     384

    That is 960 mm of strip in all. Flipping saves 463 mm.

    """
}

test "a slightly steeper cone gets no warning" {
  // This one is 63 * 8 / 22 = 22.9 mm in.
  expect table_for("point 40 0\npoint 103 22") == """
    Bowl   206.0 mm across, 22.0 high, wall 8.0, margin 3.0
    Blank  2 rings of 12 blocks, 19.0 thick
    Saw    15° off square at both ends, kerf 3.0

    Ring  From    To  Inner  Outer  Width  Long edge  Short edge  Strip  Board
       1  -3.0  16.0  solid   95.0   95.2       51.0         0.0    372  130.0 walnut
       2  16.0  35.0   52.4  106.0   55.6       56.9        27.1    560  60.0 maple

    {instructions}

    Board         Length
    60.0 maple       560
    130.0 walnut     372

    That is 932 mm of strip in all. Flipping saves 445 mm.

    """
}

// Within this many micrometers of the three walls, either answer will do.
const leeway = 200

fn is_warned_of(knots: [Knot], wall: Dimension) -> Bool {
  made = plan.make(Design {
    knots,
    wall: Wall { thickness: wall, margin: 3000 },
    blocks_per_ring: 12,
    board_thickness: 19_000,
    boards: [Board { width: 200_000 }],
    kerf: 3000,
  })

  cutting_table.text(made).contains("brim")
}

fn knot_at(radius: Int, height: Int, is_corner: Bool = false) -> Knot {
  Knot { at: Point { radius, height }, is_corner }
}

// Walks from the axis to the rim along straight lines, and finds how far in from the rim it gets
// while it's less than a wall below it.
fn straight_overhang(knots: [Knot], wall: Int) -> Int {
  steps = 1000
  rim = knots[knots.size - 1].at
  var from = Point { radius: 0, height: 0 }, overhang = 0
  for knot in knots {
    for step in 0..=steps {
      radius = from.radius * (steps - step) + knot.at.radius * step
      height = from.height * (steps - step) + knot.at.height * step
      if rim.height * steps - height < wall * steps {
        overhang = max(overhang, rim.radius - radius / steps)
      }
    }

    from = knot.at
  }

  overhang
}

test "a straight-sided bowl is warned of when its brim is thin, and only then" (bowl: Bowl) {
  knots = design_from(bowl).knots.map(knot => Knot { ..knot, is_corner: true })

  // The answer can jump where the wall is as thick as some corner is deep.
  rim = knots[knots.size - 1].at
  var walls: List<Int> = [bowl.wall]
  for knot in knots {
    depth = rim.height - knot.at.height
    walls.extend([depth, depth + 1])
  }

  for wall in walls.filter_map(wall => Dimension.of(wall)) {
    excess = straight_overhang(knots, wall) - 3 * wall
    if excess.abs() > leeway { expect is_warned_of(knots, wall) == (excess > 0) }
  }
}

test "a curved bowl is warned of when its traced brim is thin, and only then" (bowl: Bowl) {
  knots = design_from(bowl).knots
  surface = curve.surface(knots)
  rim = knots[knots.size - 1].at
  (level, limit) = (rim.height - bowl.wall, rim.radius - 3 * bowl.wall)

  // The trace is rounded, so what it puts exactly at that level may be on either side of it.
  if is_warned_of(knots, bowl.wall) {
    expect surface.any(piece => piece.high >= level and piece.inner <= limit + leeway)
  } else {
    expect surface.all(piece => piece.low <= level or piece.inner >= limit - leeway)
  }
}

test "a level span a wall below the rim doesn't count, but all that rises from it does" (
  wall: SmallThickness,
  ledge_end: SmallRadius,
  ledge_height: SmallRise,
  is_corner: Bool,
) {
  var ledge: List<Knot> = [knot_at(0, 0)]
  if ledge_height > 0 { ledge.push(knot_at(1000, ledge_height)) }
  ledge.push(knot_at(1000 + ledge_end, ledge_height, is_corner))

  for excess in [-leeway - 1, leeway + 1] {
    rim = knot_at(1000 + ledge_end + 3 * wall + excess, ledge_height + wall)
    expect is_warned_of(ledge + [rim], wall) == (excess > 0)

    barely_higher = knot_at(rim.at.radius, ledge_height + 1, is_corner)
    expect is_warned_of(ledge + [barely_higher, rim], wall) == (excess > 0)
  }
}

test "the flat underside counts if the dish is lower than its wall is thick" (
  wall: SmallThickness,
) {
  for excess in [-leeway - 1, leeway + 1] {
    radius = 3 * wall + excess
    expect is_warned_of([knot_at(radius, 0), knot_at(radius, wall - 1)], wall) == (excess > 0)
    expect not is_warned_of([knot_at(radius, 0), knot_at(radius, wall)], wall)
  }
}
