// When the table warns of a thin brim.
import ./cutting_table
import ./design
import ./plan

fn table_for(points: Str) -> Text {
  settings = "wall 8\nmargin 3\nblocks 12\nkerf 3\nthickness 19\nboard 60 maple\nboard 130 walnut"
  cutting_table.text(plan.make(design.parse("{settings}\n{points}")))
}

test "a level brim gets its plan, with a warning" {
  expect table_for("point 41 0\ncorner 70 32\npoint 110 32") == """
    Bowl   220.0 mm across, 32.0 high, wall 8.0, margin 3.0
    Blank  2 rings of 12 blocks, 19.0 thick
    Saw    15° off square at both ends, kerf 3.0
    Note   The rim is cut off level, which leaves the brim thinner than the wall.

    Ring  From    To  Inner  Outer  Width  Long edge  Short edge  Strip  Board
       1  -3.0  16.0  solid   59.6   59.8       32.0         0.0    249  60.0 maple
       2  16.0  35.0   40.6  113.0   73.9       60.6        21.0    550  130.0 walnut

    Heights are from the foot, and Inner and Outer are radii. Rip each strip to its Width, cut to
    the Long edge, and flip the strip after every cut. Add to each Strip what you need to hold it.

    Board         Length
    60.0 maple       249
    130.0 walnut     550

    That is 799 mm of strip in all. Flipping saves 394 mm.

    """
}

test "a brim whose edge is drawn gets no warning" {
  expect table_for("point 41 0\ncorner 70 32\ncorner 110 32\npoint 110 40") == """
    Bowl   220.0 mm across, 40.0 high, wall 8.0, margin 3.0
    Blank  3 rings of 12 blocks, 19.0 thick
    Saw    15° off square at both ends, kerf 3.0

    Ring  From    To  Inner  Outer  Width  Long edge  Short edge  Strip  Board
       1  -3.0  16.0  solid   59.6   59.8       32.0         0.0    249  60.0 maple
       2  16.0  35.0   40.6  113.0   73.9       60.6        21.0    550  130.0 walnut
       3  35.0  54.0   57.8  113.0   57.3       60.6        29.9    599  60.0 maple

    Heights are from the foot, and Inner and Outer are radii. Rip each strip to its Width, cut to
    the Long edge, and flip the strip after every cut. Add to each Strip what you need to hold it.

    Board         Length
    60.0 maple       848
    130.0 walnut     550

    That is 1398 mm of strip in all. Flipping saves 563 mm.

    """
}

test "a brim can be thin between two points" {
  // A wall below the rim, this cone is 67 * 8 / 22 = 24.4 mm in from it.
  expect table_for("point 40 0\npoint 107 22") == """
    Bowl   214.0 mm across, 22.0 high, wall 8.0, margin 3.0
    Blank  2 rings of 12 blocks, 19.0 thick
    Saw    15° off square at both ends, kerf 3.0
    Note   The rim is cut off level, which leaves the brim thinner than the wall.

    Ring  From    To  Inner  Outer  Width  Long edge  Short edge  Strip  Board
       1  -3.0  16.0  solid   98.4   98.6       52.8         0.0    384  130.0 walnut
       2  16.0  35.0   53.4  110.0   58.6       59.0        27.6    576  60.0 maple

    Heights are from the foot, and Inner and Outer are radii. Rip each strip to its Width, cut to
    the Long edge, and flip the strip after every cut. Add to each Strip what you need to hold it.

    Board         Length
    60.0 maple       576
    130.0 walnut     384

    That is 960 mm of strip in all. Flipping saves 463 mm.

    """
}

test "a slightly steeper cone gets no warning" {
  // This one is 63 * 8 / 22 = 22.9 mm in.
  expect table_for("point 40 0\npoint 103 22") == """
    Bowl   206.0 mm across, 22.0 high, wall 8.0, margin 3.0
    Blank  2 rings of 12 blocks, 19.0 thick
    Saw    15° off square at both ends, kerf 3.0

    Ring  From    To  Inner  Outer  Width  Long edge  Short edge  Strip  Board
       1  -3.0  16.0  solid   95.0   95.2       51.0         0.0    372  130.0 walnut
       2  16.0  35.0   52.4  106.0   55.6       56.9        27.1    560  60.0 maple

    Heights are from the foot, and Inner and Outer are radii. Rip each strip to its Width, cut to
    the Long edge, and flip the strip after every cut. Add to each Strip what you need to hold it.

    Board         Length
    60.0 maple       560
    130.0 walnut     372

    That is 932 mm of strip in all. Flipping saves 445 mm.

    """
}
