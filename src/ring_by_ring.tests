// Whole runs of designs that choose for each ring.
import server/scenarios { CommandResult, run_command }
import ./main

fn expect_table(bowl: Str, table: Str) {
  scenarios.run(main.main, autostart: false, () => {
    expect run_command("-", input: bowl) == CommandResult { stdout: table }
  })
}

test "each ring has its own blocks and thickness, and a board to suit" with scenarios {
  bowl = """
    wall 8
    margin 3
    blocks 12
    kerf 3
    thickness 19
    board 24x6 ash
    board 30x25 oak
    board 30 red elm
    board 30x19 yew
    board 90x25 oak
    point 38 0
    point 58 44
    ring 2-3 blocks 7
    ring 3 thickness 6
    ring 4 thickness 19.05
    """
  table = """
    Bowl   116.0 mm across, 44.0 high, wall 8.0, margin 3.0
    Blank  4 rings, 63.05 high
    Saw    each ring's Angle off square at both ends, kerf 3.0

    Ring  From     To  Thick  Blocks                      Angle  Inner  Outer  Width  Long edge  Short edge  Strip  Board
       1  -3.0   16.0   19.0      12                        15°  solid   48.6   48.8       26.1         0.0    211  90.0x25.0 oak
       2  16.0   35.0   19.0       7  25.7143° (exactly 180°/7)   33.1   57.3   27.5       55.2        28.7    334  30.0 red elm
       3  35.0   41.0    6.0       7  25.7143° (exactly 180°/7)   41.8   60.0   22.4       57.8        36.2    367  24.0x6.0 ash
       4  41.0  60.05  19.05      12                        15°   44.5   61.0   18.1       32.7        23.0    380  30.0x25.0 oak

    Heights are from the foot, and Inner and Outer are radii. Rip each strip to its Width, cut to
    the Long edge, and flip the strip after every cut. Add to each Strip what you need to hold it.
    Plane each strip to its ring's thickness. Saw a disc from a square of its Width.

    Board          Length
    24.0x6.0 ash      367
    30.0 red elm      334
    30.0x25.0 oak     380
    90.0x25.0 oak     211

    That is 1292 mm of strip in all. Flipping saves 341 mm.

    """
  expect_table(bowl, table)
}

test "a patterned bowl has a one-piece base, accent rings, a feature ring and a rim"
    with scenarios {
  bowl = """
    wall 8
    margin 3
    blocks 12
    kerf 3
    thickness 19
    wood maple
    board 30 maple
    board 50 maple
    board 28x6 padauk
    board 30x25 walnut
    board 170 walnut
    point 44 0
    point 81 20
    point 107 58
    point 119 100
    ring 1 disc wood walnut
    ring 4 thickness 3 wood padauk
    ring 5 thickness 25 blocks 24 wood walnut
    ring 6 thickness 3 wood padauk
    ring 7 thickness 10
    ring 8 thickness 8 wood walnut
    """
  table = """
    Bowl   238.0 mm across, 100.0 high, wall 8.0, margin 3.0
    Blank  8 rings, 106.0 high
    Saw    each ring's Angle off square at both ends, kerf 3.0

    Ring  From     To  Thick  Blocks  Angle  Inner  Outer  Width  Long edge  Short edge  Strip  Board
       1  -3.0   16.0   19.0    disc      -  solid   81.0  162.0          -           -    168  170.0 walnut
       2  16.0   35.0   19.0      12    15°   55.0   97.8   44.9       52.5        28.4    539  50.0 maple
       3  35.0   54.0   19.0      12    15°   80.2  108.5   31.2       58.2        41.5    647  50.0 maple
       4  54.0   57.0    3.0      12    15°   92.7  109.9   20.4       58.9        48.0    688  28.0x6.0 padauk
       5  57.0   82.0   25.0      24   7.5°   94.2  118.7   25.5       31.3        24.6    750  30.0x25.0 walnut
       6  82.0   85.0    3.0      12    15°  104.1  119.4   18.9       64.0        53.9    753  28.0x6.0 padauk
       7  85.0   95.0   10.0      12    15°  104.9  121.4   20.2       65.1        54.3    763  30.0 maple
       8  95.0  103.0    8.0      12    15°  107.1  122.0   18.6       65.4        55.4    771  30.0x25.0 walnut

    Heights are from the foot, and Inner and Outer are radii. Rip each strip to its Width, cut to
    the Long edge, and flip the strip after every cut. Add to each Strip what you need to hold it.
    Plane each strip to its ring's thickness. Saw a disc from a square of its Width.

    Board             Length
    28.0x6.0 padauk     1441
    30.0x25.0 walnut    1521
    30.0 maple           763
    50.0 maple          1186
    170.0 walnut         168

    That is 5079 mm of strip in all. Flipping saves 531 mm.

    """
  expect_table(bowl, table)
}

test "a disc may be any ring, and a board of just its Width will do" with scenarios {
  bowl = """
    wall 8
    margin 3
    blocks 12
    kerf 3
    thickness 19
    board 60 maple
    board 133.0 ash
    board 170 red oak
    point 40 0
    corner 71 32
    point 110 32
    ring 1 thickness 14
    ring 2 disc thickness 12
    ring 3 thickness 12 blocks 18 wood red oak
    """
  table = """
    Bowl   220.0 mm across, 32.0 high, wall 8.0, margin 3.0
    Blank  3 rings, 38.0 high
    Saw    each ring's Angle off square at both ends, kerf 3.0
    Note   The rim is cut off level, which leaves the brim thinner than the wall.

    Ring  From    To  Thick  Blocks  Angle  Inner  Outer  Width  Long edge  Short edge  Strip  Board
       1  -3.0  11.0   14.0      12    15°  solid   54.9   55.1       29.5         0.0    233  60.0 maple
       2  11.0  23.0   12.0    disc      -  solid   66.5  133.0          -           -    139  133.0 ash
       3  23.0  35.0   12.0      18    10°   46.9  113.0   67.0       39.9        16.3    576  170.0 red oak

    Heights are from the foot, and Inner and Outer are radii. Rip each strip to its Width, cut to
    the Long edge, and flip the strip after every cut. Add to each Strip what you need to hold it.
    Plane each strip to its ring's thickness. Saw a disc from a square of its Width.

    Board          Length
    60.0 maple        233
    133.0 ash         139
    170.0 red oak     576

    That is 948 mm of strip in all. Flipping saves 363 mm.

    """
  expect_table(bowl, table)
}
