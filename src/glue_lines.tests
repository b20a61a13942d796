// Bowls with a level step or shoulder whose wall or margin ends on a glue line.
import server/scenarios
import ./runs { expect_table, instructions }

test "a step whose margin ends on a glue line doesn't widen the ring below" with scenarios {
  bowl = """
    wall 8
    margin 3
    blocks 12
    kerf 3
    thickness 19
    board 60 oak
    point 50 0
    corner 50 19
    corner 90 19
    point 90 38
    """
  table = """
    Bowl   180.0 mm across, 38.0 high, wall 8.0, margin 3.0
    Blank  3 rings of 12 blocks, 19.0 thick
    Saw    15° off square at both ends, kerf 3.0

    Ring  From    To  Inner  Outer  Width  Long edge  Short edge  Strip  Board
       1  -3.0  16.0  solid   53.0   53.2       28.5         0.0    226  60.0 oak
       2  16.0  35.0   39.0   93.0   55.5       49.9        20.2    476  60.0 oak
       3  35.0  54.0   79.0   93.0   16.9       49.9        40.8    590  60.0 oak

    {instructions}

    Board     Length
    60.0 oak    1292

    That is 1292 mm of strip in all. Flipping saves 371 mm.

    """
  expect_table(bowl, table)
}

test "nor does a shoulder, on the inside" with scenarios {
  bowl = """
    wall 8
    margin 3
    blocks 12
    kerf 3
    thickness 19
    board 30 oak
    board 130 oak
    point 100 0
    corner 100 46
    corner 30 46
    point 30 60
    """
  table = """
    Bowl   200.0 mm across, 60.0 high, wall 8.0, margin 3.0
    Blank  4 rings of 12 blocks, 19.0 thick
    Saw    15° off square at both ends, kerf 3.0

    Ring  From    To  Inner  Outer  Width  Long edge  Short edge  Strip  Board
       1  -3.0  16.0  solid  103.0  103.1       55.2         0.0    400  130.0 oak
       2  16.0  35.0   89.0  103.0   17.1       55.2        46.0    653  30.0 oak
       3  35.0  54.0   19.0  103.0   84.7       55.2         9.8    454  130.0 oak
       4  54.0  73.0   19.0   33.0   14.7       17.7         9.8    210  30.0 oak

    {instructions}

    Board      Length
    30.0 oak      863
    130.0 oak     854

    That is 1717 mm of strip in all. Flipping saves 645 mm.

    """
  expect_table(bowl, table)
}

test "a level brim on the blank's top face is held by the top ring" with scenarios {
  bowl = """
    wall 8
    margin 0
    blocks 12
    kerf 3
    thickness 19
    board 60 oak
    board 130 oak
    point 50 0
    corner 50 19
    corner 90 19
    corner 90 38
    point 120 38
    """
  table = """
    Bowl   240.0 mm across, 38.0 high, wall 8.0, margin 0.0
    Blank  2 rings of 12 blocks, 19.0 thick
    Saw    15° off square at both ends, kerf 3.0
    Note   The rim is cut off level, which leaves the brim thinner than the wall.

    Ring  From    To  Inner  Outer  Width  Long edge  Short edge  Strip  Board
       1   0.0  19.0  solid   50.0   50.1       26.8         0.0    215  60.0 oak
       2  19.0  38.0   42.0  120.0   79.7       64.4        21.7    579  130.0 oak

    {instructions}

    Board      Length
    60.0 oak      215
    130.0 oak     579

    That is 794 mm of strip in all. Flipping saves 382 mm.

    """
  expect_table(bowl, table)
}

test "a step whose margin dips into a ring widens it" with scenarios {
  bowl = """
    wall 8
    margin 3
    blocks 12
    kerf 3
    thickness 19
    board 60 oak
    board 130 oak
    point 50 0
    corner 50 18.9
    corner 90 18.9
    point 90 38
    """
  table = """
    Bowl   180.0 mm across, 38.0 high, wall 8.0, margin 3.0
    Blank  3 rings of 12 blocks, 19.0 thick
    Saw    15° off square at both ends, kerf 3.0

    Ring  From    To  Inner  Outer  Width  Long edge  Short edge  Strip  Board
       1  -3.0  16.0  solid   90.8   90.9       48.7         0.0    357  130.0 oak
       2  16.0  35.0   39.0   93.0   55.5       49.9        20.2    476  60.0 oak
       3  35.0  54.0   79.0   93.0   16.9       49.9        40.8    590  60.0 oak

    {instructions}

    Board      Length
    60.0 oak     1066
    130.0 oak     357

    That is 1423 mm of strip in all. Flipping saves 482 mm.

    """
  expect_table(bowl, table)
}

test "a level fin with no margin is held by the ring below" with scenarios {
  bowl = """
    wall 8
    margin 0
    blocks 12
    kerf 3
    thickness 19
    board 20 oak
    board 100 oak
    point 50 0
    corner 50 19
    corner 90 19
    corner 50 19
    point 50 38
    """
  table = """
    Bowl   180.0 mm across, 38.0 high, wall 8.0, margin 0.0
    Blank  2 rings of 12 blocks, 19.0 thick
    Saw    15° off square at both ends, kerf 3.0

    Ring  From    To  Inner  Outer  Width  Long edge  Short edge  Strip  Board
       1   0.0  19.0  solid   90.0   90.2       48.3         0.0    355  100.0 oak
       2  19.0  38.0   42.0   50.0    9.5       26.8        21.7    334  20.0 oak

    {instructions}

    Board      Length
    20.0 oak      334
    100.0 oak     355

    That is 689 mm of strip in all. Flipping saves 293 mm.

    """
  expect_table(bowl, table)
}
