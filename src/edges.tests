// Whole runs of designs that choose a ring's long edge.
import server/scenarios
import ./design_file
import ./plan
import ./runs { expect_refusal, expect_table, ring_by_ring_instructions }
import ./samples { block_of }

test "several rings share an edge" with scenarios {
  bowl = """
    wall 8
    margin 3
    blocks 12
    kerf 3
    thickness 19
    wood maple
    board 30 maple
    board 50 maple
    board 28x6 padauk
    board 30x25 walnut
    board 170 walnut
    point 44 0
    point 81 20
    point 107 58
    point 119 100
    ring 1 disc wood walnut
    ring 4 thickness 3 wood padauk
    ring 5 thickness 25 blocks 24 wood walnut
    ring 6 thickness 3 wood padauk
    ring 7 thickness 10
    ring 8 thickness 8 wood walnut
    ring 3-4 edge 60
    ring 6-8 edge 66
    """
  table = """
    Bowl   238.0 mm across, 100.0 high, wall 8.0, margin 3.0
    Blank  8 rings, 106.0 high
    Saw    each ring's Angle off square at both ends, kerf 3.0

    Ring  From     To  Thick  Blocks  Angle  Inner  Outer  Width  Long edge  Short edge  Strip  Board
       1  -3.0   16.0   19.0    disc      -  solid   81.0  162.0          -           -    168  170.0 walnut
       2  16.0   35.0   19.0      12    15°   55.0   97.8   44.9       52.5        28.4    539  50.0 maple
       3  35.0   54.0   19.0      12    15°   80.2  108.5   34.5       60.0        41.5    659  50.0 maple
       4  54.0   57.0    3.0      12    15°   92.7  109.9   22.5       60.0        47.9    695  28.0x6.0 padauk
       5  57.0   82.0   25.0      24   7.5°   94.2  118.7   25.5       31.3        24.6    750  30.0x25.0 walnut
       6  82.0   85.0    3.0      12    15°  104.1  119.4   22.7       66.0        53.8    766  28.0x6.0 padauk
       7  85.0   95.0   10.0      12    15°  104.9  121.4   21.9       66.0        54.3    768  30.0 maple
       8  95.0  103.0    8.0      12    15°  107.1  122.0   19.8       66.0        55.4    775  30.0x25.0 walnut

    {ring_by_ring_instructions}

    Board             Length
    28.0x6.0 padauk     1461
    30.0x25.0 walnut    1525
    30.0 maple           768
    50.0 maple          1198
    170.0 walnut         168

    That is 5120 mm of strip in all. Flipping saves 567 mm.

    """
  expect_table(bowl, table)
}

test "an edge goes with a ring's other settings" with scenarios {
  bowl = """
    wall 8
    margin 3
    blocks 12
    kerf 3
    thickness 19
    board 28 oak
    board 35 oak
    board 90 oak
    board 24 red elm
    point 38 0
    point 58 44
    ring 2 edge 33
    ring 3 edge 17 blocks 24 wood red elm
    """
  table = """
    Bowl   116.0 mm across, 44.0 high, wall 8.0, margin 3.0
    Blank  3 rings, 57.0 high
    Saw    each ring's Angle off square at both ends, kerf 3.0

    Ring  From    To  Thick  Blocks  Angle  Inner  Outer  Width  Long edge  Short edge  Strip  Board
       1  -3.0  16.0   19.0      12    15°  solid   48.6   48.8       26.1         0.0    211  90.0 oak
       2  16.0  35.0   19.0      12    15°   33.1   57.3   29.7       33.0        17.1    349  35.0 oak
       3  35.0  54.0   19.0      24   7.5°   41.8   61.0   23.2       17.0        10.9    414  24.0 red elm

    {ring_by_ring_instructions}

    Board         Length
    24.0 red elm     414
    35.0 oak         349
    90.0 oak         211

    That is 974 mm of strip in all. Flipping saves 301 mm.

    """
  expect_table(bowl, table)
}

test "wedges take an edge too, and it's shown unrounded" with scenarios {
  bowl = """
    wall 8
    margin 3
    blocks 12
    kerf 3
    thickness 19
    board 25 oak
    board 90 oak
    point 38 0
    point 58 44
    ring 1 edge 28.575
    ring 2 edge 30.8
    """
  table = """
    Bowl   116.0 mm across, 44.0 high, wall 8.0, margin 3.0
    Blank  3 rings, 57.0 high
    Saw    each ring's Angle off square at both ends, kerf 3.0

    Ring  From    To  Thick  Blocks  Angle  Inner  Outer  Width  Long edge  Short edge  Strip  Board
       1  -3.0  16.0   19.0      12    15°  solid   48.6   53.4     28.575         0.0    227  90.0 oak
       2  16.0  35.0   19.0      12    15°   33.1   57.3   25.6       30.8        17.1    335  90.0 oak
       3  35.0  54.0   19.0      12    15°   41.8   61.0   20.7       32.7        21.6    372  25.0 oak

    {ring_by_ring_instructions}

    Board     Length
    25.0 oak     372
    90.0 oak     562

    That is 934 mm of strip in all. Flipping saves 293 mm.

    """
  expect_table(bowl, table)
}

test "four blocks fit a board and an edge that are exactly enough" with scenarios {
  bowl = """
    wall 8
    margin 3
    blocks 4
    kerf 3
    thickness 19
    board 53
    board 60
    point 50 0
    point 50 30
    ring 2 edge 106
    """
  table = """
    Bowl   100.0 mm across, 30.0 high, wall 8.0, margin 3.0
    Blank  2 rings, 38.0 high
    Saw    each ring's Angle off square at both ends, kerf 3.0

    Ring  From    To  Thick  Blocks  Angle  Inner  Outer  Width  Long edge  Short edge  Strip  Board
       1  -3.0  16.0   19.0       4    45°  solid   53.0   53.0      106.0         0.0    287  53.0
       2  16.0  35.0   19.0       4    45°   39.0   53.0   25.5      106.0        55.0    369  53.0

    {ring_by_ring_instructions}

    Board  Length
    53.0      656

    That is 656 mm of strip in all. Flipping saves 236 mm.

    """
  expect_table(bowl, table)
}

// Its rings have Outers of 48.6, 57.3 and 61, which take edges of 26.045, 30.707 and 32.69.
const bowl_without_edges = "wall 8\nblocks 12\nthickness 19\nboard 130 oak\npoint 38 0\npoint 58 44"

test "an edge that makes a ring too wide for its boards gives no plan" with scenarios {
  bowl = "wall 8\nmargin 3\nblocks 12\nkerf 3\nthickness 19\nboard 90 oak\nboard 28 ash\n"
    + "point 38 0\npoint 58 44\nring 2-3 edge 35 wood ash"
  expect_refusal(
    bowl,
    1,
    "no board suits 1 ring:\n  ring 2 needs one 33.4 mm wide and 19.0 thick, of ash",
  )
}

test "the longest edge on the most blocks is only a want of boards" with scenarios {
  message = "no board suits 1 ring:\n  ring 1 needs one 572943.4 mm wide and 19.0 thick"
  expect_refusal("{bowl_without_edges}\nring 1 blocks 360 edge 10000", 1, message)
}

test "a bad edge is refused with its line" with scenarios {
  (lines, message) = each(
    (
      "ring 1-3 edge 35\nring 1 disc",
      "ring 1 can't have both edge and disc, and was given one on line 7",
    ),
    ("ring 1-2 edge 35\nring 2-3 edge 35", "ring 2 was already given its edge, on line 7"),
    ("ring 2 edge 35\nring 3 edge wood oak", "edge takes one length, from 0.1 to 10000 mm"),
    ("ring 1 edge 1\nring 4 edge 35", "the bowl has only 3 rings"),
  )
  expect_refusal("{bowl_without_edges}\n{lines}", 2, "line 8: {message}")
}

test "an edge that is too short is refused, with one that would do for its whole line"
    with scenarios {
  (lines, ring, shortest) = each(
    ("ring 1 edge 0.1", 1, "26.045"),
    ("ring 2 edge 30.706", 2, "30.707"),
    ("ring 1-3 edge 27", 3, "32.69"),
    ("ring 1-3 edge 27\nring 2 blocks 6", 2, "66.165"),
    ("ring 3 edge 121.999 blocks 4", 3, "122.0"),
    ("ring 2 edge 1\nring 1 edge 1\nring 3 edge 1", 2, "30.707"),
    ("ring 3 edge 32\nring 1 edge 10000", 3, "32.69"),
  )
  message =
    "line 7: ring {ring} needs an edge of at least {shortest} mm, to hold the wall and its margin"
  expect_refusal("{bowl_without_edges}\n{lines}", 2, message)
}

test "the edge that a refusal asks for is enough, though it's under the rounded one" {
  rings = plan.make(design_file.parse("{bowl_without_edges}\nring 1-3 edge 32.69")).rings
  expect rings.map(ring => block_of(ring).long_edge) == [32_690, 32_690, 32_690]
}
