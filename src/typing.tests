// Whole runs of designs that an editor has saved in its own way.
import server/scenarios
import ./ring_by_ring { expect_table }

test "a lone carriage return ends a line, and its comment" with scenarios {
  bowl = "#1 bowl\nwall 8 #8 at least\r\nblocks 12\nthickness 19\npoint 50 0\npoint 50 30\n"
    + "board 90 oak # dry, grade #2\rmargin 6\n"
  table = """
    Bowl   100.0 mm across, 30.0 high, wall 8.0, margin 6.0
    Blank  3 rings of 12 blocks, 19.0 thick
    Saw    15° off square at both ends, kerf 3.0

    Ring  From    To  Inner  Outer  Width  Long edge  Short edge  Strip  Board
       1  -6.0  13.0  solid   56.0   56.2       30.1         0.0    237  90.0 oak
       2  13.0  32.0  solid   56.0   56.2       30.1         0.0    237  90.0 oak
       3  32.0  51.0   36.3   55.7   20.8       29.9        18.8    338  90.0 oak

    Heights are from the foot, and Inner and Outer are radii. Rip each strip to its Width, cut to
    the Long edge, and flip the strip after every cut. Add to each Strip what you need to hold it.

    Board     Length
    90.0 oak     812

    That is 812 mm of strip in all. Flipping saves 392 mm.

    """
  expect_table(bowl, table)
}
