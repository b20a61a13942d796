// Whole runs of designs that an editor has saved in its own way.
import server/scenarios
import ./runs { expect_refusal, expect_table, instructions, ring_by_ring_instructions }

test "a lone carriage return ends a line, and its comment" with scenarios {
  bowl = "#1 bowl\nwall 8 #8 at least\r\nblocks 12\nthickness 19\npoint 50 0\npoint 50 30\n"
    + "board 90 oak # dry, grade #2\rmargin 6\n"
  table = """
    Bowl   100.0 mm across, 30.0 high, wall 8.0, margin 6.0
    Blank  3 rings of 12 blocks, 19.0 thick
    Saw    15° off square at both ends, kerf 3.0

    Ring  From    To  Inner  Outer  Width  Long edge  Short edge  Strip  Board
       1  -6.0  13.0  solid   56.0   56.2       30.1         0.0    237  90.0 oak
       2  13.0  32.0  solid   56.0   56.2       30.1         0.0    237  90.0 oak
       3  32.0  51.0   36.3   55.7   20.8       29.9        18.8    338  90.0 oak

    {instructions}

    Board     Length
    90.0 oak     812

    That is 812 mm of strip in all. Flipping saves 392 mm.

    """
  expect_table(bowl, table)
}

test "a refusal counts each kind of line ending once" with scenarios {
  bowl = "wall 8\rblocks 12\rthickness 19\rboard 60 oak\rpoint 50 0\rpoint 50 30\r\r\n"
    + "point 60 29.999\n"
  expect_refusal(bowl, 2, "line 8: the curve runs from foot to rim, so it can't go down")
}

test "a board isn't passed over for its kind of space or accent, but is for its capitals"
    with scenarios {
  bowl = """
    wall 8
    margin 3
    blocks 12
    kerf 3
    thickness 19
    wood red maple
    board 20 Red Maple
    board 30 red\u{a0}maple\u{a0}
    board 90 red maple
    board 25 che\u{302}ne
    board 80 ch\u{ea}ne
    point 50 0
    point 50 48
    ring 3 wood ch\u{ea}ne
    """
  table = """
    Bowl   100.0 mm across, 48.0 high, wall 8.0, margin 3.0
    Blank  3 rings, 57.0 high
    Saw    each ring's Angle off square at both ends, kerf 3.0

    Ring  From    To  Thick  Blocks  Angle  Inner  Outer  Width  Long edge  Short edge  Strip  Board
       1  -3.0  16.0   19.0      12    15°  solid   53.0   53.2       28.5         0.0    226  90.0 red maple
       2  16.0  35.0   19.0      12    15°   39.0   53.0   15.6       28.5        20.1    337  30.0 red maple
       3  35.0  54.0   19.0      12    15°   39.0   53.0   15.6       28.5        20.1    337  25.0 chêne

    {ring_by_ring_instructions}

    Board           Length
    25.0 chêne         337
    30.0 red maple     337
    90.0 red maple     226

    That is 900 mm of strip in all. Flipping saves 249 mm.

    """
  expect_table(bowl, table)
}
