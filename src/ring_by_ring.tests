// Whole runs of designs that choose for each ring.
import server/scenarios { CommandResult, run_command }
import ./main

fn expect_table(bowl: Str, table: Str) {
  scenarios.run(main.main, autostart: false, () => {
    expect run_command("-", input: bowl) == CommandResult { stdout: table }
  })
}

test "each ring has its own blocks and thickness, and a board to suit" with scenarios {
  bowl = """
    wall 8
    margin 3
    blocks 12
    kerf 3
    thickness 19
    board 24x6 ash
    board 30x25 oak
    board 30 red elm
    board 30x19 yew
    board 90x25 oak
    point 38 0
    point 58 44
    ring 2-3 blocks 7
    ring 3 thickness 6
    ring 4 thickness 19.05
    """
  table = """
    Bowl   116.0 mm across, 44.0 high, wall 8.0, margin 3.0
    Blank  4 rings, 63.05 high
    Saw    each ring's Angle off square at both ends, kerf 3.0

    Ring  From     To  Thick  Blocks                      Angle  Inner  Outer  Width  Long edge  Short edge  Strip  Board
       1  -3.0   16.0   19.0      12                        15°  solid   48.6   48.8       26.1         0.0    211  90.0x25.0 oak
       2  16.0   35.0   19.0       7  25.7143° (exactly 180°/7)   33.1   57.3   27.5       55.2        28.7    334  30.0 red elm
       3  35.0   41.0    6.0       7  25.7143° (exactly 180°/7)   41.8   60.0   22.4       57.8        36.2    367  24.0x6.0 ash
       4  41.0  60.05  19.05      12                        15°   44.5   61.0   18.1       32.7        23.0    380  30.0x25.0 oak

    Heights are from the foot, and Inner and Outer are radii. Rip each strip to its Width, cut to
    the Long edge, and flip the strip after every cut. Add to each Strip what you need to hold it.
    Plane each strip to its ring's thickness. Saw a disc from a square of its Width.

    Board          Length
    24.0x6.0 ash      367
    30.0 red elm      334
    30.0x25.0 oak     380
    90.0x25.0 oak     211

    That is 1292 mm of strip in all. Flipping saves 341 mm.

    """
  expect_table(bowl, table)
}
