# bowlplan

bowlplan makes a cutting plan for a segmented bowl, which is glued up from stacked rings of angled
blocks and then turned on a lathe. You give it the bowl's curve, the thickness of its wall, your
boards and the number of blocks in a ring. It tells you what to cut for each ring, and from which
board, so that the finished wall lies safely inside the wood.

## A first bowl

A design is a small text file, with all its lengths in millimeters. This one is examples/cup.bowl:

    wall 8
    blocks 12
    thickness 19
    board 30 maple
    board 60 walnut
    point 40 0
    point 55 20
    point 60 50

It asks for a wall 8 mm thick, and 12 blocks in each ring. The boards are 19 mm thick, and there is
one of maple, 30 mm wide, and one of walnut, 60 mm wide. Each `point` is a radius and a height on
the outside of the bowl, from the edge of the foot up to the rim.

From this folder, build the program and give it the design:

    stet build -o tmp/bowlplan
    tmp/bowlplan examples/cup.bowl

It prints the cutting table:

    Bowl   120.0 mm across, 50.0 high, wall 8.0, margin 3.0
    Blank  3 rings of 12 blocks, 19.0 thick
    Saw    15° off square at both ends, kerf 3.0

    Ring  From    To  Inner  Outer  Width  Long edge  Short edge  Strip  Board
       1  -3.0  16.0  solid   56.5   56.6       30.3         0.0    238  60.0 walnut
       2  16.0  35.0   39.8   62.2   23.9       33.4        20.6    371  30.0 maple
       3  35.0  54.0   48.0   63.0   16.8       33.8        24.8    397  30.0 maple

    Heights are from the foot, and Inner and Outer are radii. Rip each strip to its Width, cut to
    the Long edge, and flip the strip after every cut. Add to each Strip what you need to hold it.

    Board        Length
    30.0 maple      768
    60.0 walnut     238

    That is 1006 mm of strip in all. Flipping saves 286 mm.

The first lines describe the bowl, the glued blank and the saw's setting. The *margin* is spare wood
on every side of the wall, and the *kerf* is the width of a saw cut. Each ring then has a row:

- **Ring** is its number, counted from the bottom.
- **From** and **To** are the heights of its two faces, measured from the underside of the foot.
  Ring 1 starts below 0, since there is a margin under the foot too.
- **Inner** and **Outer** are its limits, the two radii between which it must have wood. A ring that
  holds the floor is `solid`, and its blocks are wedges that meet in the center.
- **Width** is how wide to rip the strip from which you cut its blocks.
- **Long edge** is the length of each block on the outside of the ring. Set the saw's stop to this.
- **Short edge** is the block's length on the inside. It follows from the angle, so use it as a
  check.
- **Strip** is the length of strip that the blocks take, if you flip it after every cut. It counts a
  saw cut at each end and between blocks, but nothing to hold it by.
- **Board** is the narrowest of your boards that is wide enough.

The last lines add up the strips from each board, and say how much wood the flipping saves.

To get drawings too, name a folder:

    tmp/bowlplan examples/cup.bowl --out tmp/cup

That saves three files there, in place of any with the same names. table.txt is the table,
section.svg shows the bowl cut in half inside its rings, and circles.svg has a template on which to
glue each ring. The drawings are full size, so print them at 100%, tiled if need be, and measure the
100 mm line on each.

If it can't make a plan, it tells you why. It exits with 1 if no board suits some ring, with 2 for a
bad design or command line, and with 3 if it couldn't write the plan.

## The design file

These are the lines of a plain design. examples/salad.bowl and examples/vase.bowl show them in use.

    wall 8            # measured square to the surface, and the floor is as thick
    margin 3          # spare wood on every side of the wall, 3 if left out
    blocks 12         # in each ring that has no count of its own, from 3 to 360
    kerf 3            # the width of a saw cut, 3 if left out
    thickness 19      # of each board and ring that has none of its own
    board 40 maple    # a width, and a name if you like
    board 90 walnut
    point 45 0        # the outside as radius and height, from the edge of the foot
    corner 45 6       # the curve is smooth at a point, and turns sharply at a corner
    point 90 35
    point 110 80      # the last one is the rim

A length may be up to 10,000 mm, with up to three decimals. A wall, a board's width and any
thickness are at least 0.1 mm. `#` starts a comment. A file name of `-` reads standard input.

The underside is flat. The first point is at height 0, and only it may have a radius of 0. From
there, the curve may flare out or close in, but it never goes down.

A neck or stem whose radius is no more than the wall comes out solid, as for a goblet, or a vase
whose neck you drill. A stem whose radius is more than the wall is hollow, unless you ask for discs.

## Ring by ring

Each ring can have its own thickness, blocks and wood. examples/patterned.bowl is a maple bowl on a
one-piece base, with a feature ring between two thin accents, and a walnut rim:

    wall 8
    blocks 12
    thickness 19
    wood maple

    board 30 maple
    board 50 maple
    board 28x6 padauk
    board 30x25 walnut
    board 170 walnut

    point 44 0
    point 81 20
    point 107 58
    point 119 100

    ring 1 disc wood walnut
    ring 4 thickness 3 wood padauk
    ring 5 thickness 25 blocks 24 wood walnut
    ring 6 thickness 3 wood padauk
    ring 7 thickness 10
    ring 8 thickness 8 wood walnut

A design with a `ring` line, a `wood` line or a board's thickness is *ring by ring*, and its table
has three more columns. **Thick** is the ring's thickness, **Blocks** is how many it has, and
**Angle** is how far off square to set the saw for them:

    Ring  From     To  Thick  Blocks  Angle  Inner  Outer  Width  Long edge  Short edge  Strip  Board
       1  -3.0   16.0   19.0    disc      -  solid   81.0  162.0          -           -    168  170.0 walnut
       2  16.0   35.0   19.0      12    15°   55.0   97.8   44.9       52.5        28.4    539  50.0 maple
       3  35.0   54.0   19.0      12    15°   80.2  108.5   31.2       58.2        41.5    647  50.0 maple
       4  54.0   57.0    3.0      12    15°   92.7  109.9   20.4       58.9        48.0    688  28.0x6.0 padauk
       5  57.0   82.0   25.0      24   7.5°   94.2  118.7   25.5       31.3        24.6    750  30.0x25.0 walnut
       6  82.0   85.0    3.0      12    15°  104.1  119.4   18.9       64.0        53.9    753  28.0x6.0 padauk
       7  85.0   95.0   10.0      12    15°  104.9  121.4   20.2       65.1        54.3    763  30.0 maple
       8  95.0  103.0    8.0      12    15°  107.1  122.0   18.6       65.4        55.4    771  30.0x25.0 walnut

**Rings.** A `ring` line can go anywhere. It takes a ring's number, counted from the bottom, or a
range such as `2-4`, and then one or more of `thickness`, `blocks`, `disc`, `edge` and `wood`. They
come in any order, except that `wood` takes the rest of the line. What a ring isn't given comes from
the design's `thickness`, `blocks` and `wood` lines, whose limits also apply. The `wood` line is
optional.

Several lines may speak of one ring, but can't give it a setting twice, or `disc` with `blocks` or
`edge`. A ring above the top one is refused, and so is a wood that is no board's name.

**Edges.** To cut several rings with one setting of the saw's stop, give them a Long edge, from 0.1
to 10000 mm. Adding this line to the bowl above:

    ring 6-8 edge 66

changes these rings, and no others:

    Ring  From     To  Thick  Blocks  Angle  Inner  Outer  Width  Long edge  Short edge  Strip  Board
       6  82.0   85.0    3.0      12    15°  104.1  119.4   22.7       66.0        53.8    766  28.0x6.0 padauk
       7  85.0   95.0   10.0      12    15°  104.9  121.4   21.9       66.0        54.3    768  30.0 maple
       8  95.0  103.0    8.0      12    15°  107.1  122.0   19.8       66.0        55.4    775  30.0x25.0 walnut

The edge is never rounded, and a solid ring of wedges can have one too. A longer edge moves the
blocks outward, so they get wider to still reach their Inner, and may need a wider board. An edge
too short to reach a ring's Outer is a bad design. With `edge 65` here, you get no plan, and are
told that ring 8 needs at least 65.38 mm.

**Boards.** `28x6` is 28 wide and 6 thick. A board suits a ring if it's at least as wide and as
thick, and its whole name is the ring's wood, if the ring has one. Each ring takes the
narrowest that suits, then the thinnest, then the first listed. If any rings have none, you get a
list of what each of them needs, and no plan.

**Discs.** A disc is one solid piece, sawn from a square of its Width, which is twice its Outer. Its
Strip is that plus two kerfs. The table and the section show it solid, even where the bowl is
hollow.

**Joints.** Each template is turned from the one below, by 180° divided by the least common multiple
of their block counts, so that no joints line up. Keep the templates the same way up as you stack
the rings. Counts with little in common, such as 23 and 24, still bring some joints very close.

## Thin brims

The rim is cut off level, and the bowl is never taller than its last point. So a brim that flares
almost flat is thinner than the wall, and a level one has no thickness at all. Such a design still
gets its plan, and exits with 0, but the table has this line after the Saw line:

    Note   The rim is cut off level, which leaves the brim thinner than the wall.

A brim is thin when some place on the outside, less than one wall's thickness below the rim, is more
than three walls' thicknesses nearer the axis than the last point is, give or take 0.2 mm. Places
between your points count, and so does the flat underside. A level span exactly one wall below the
rim doesn't. Since it's measured from the last point and not the widest, a brim that folds back may
go unwarned.

To give a brim its thickness, draw its edge. With `wall 8`:

    # No thickness      # 8 mm thick
    point 41 0          point 41 0
    corner 70 32        corner 70 32
    point 110 32        corner 110 32
                        point 110 40

## Rarer cases

**Names.** A line lists one board, so a name can't begin with a number, which is a word that starts
with a digit and has only digits, `.`, `,` and `/`. `board 90 30 50` and `board 1 1/2 oak` are
refused, while `2x4 offcut` and `oak 2` are good names. Nor can its first word be `x`, since
`board 40 x 6` would lose its thickness. Whatever follows a board's size, unless refused, is its
name, and never a thickness. `board 90 oak thickness 6` has the design's thickness, so write
`board 90x6 oak`.

**Lumber grades.** Since `#` starts a comment, write a grade as `pine no. 2`. On a `board`, `wood`
or `ring` line, a comment whose `#` is directly followed by a digit is refused. Put a space after
the `#` if you do mean a comment.

**How the file was saved.** A line ends with a line feed, a carriage return, or the two as a pair.
In a board's or a wood's name, every kind of space counts as a plain one, and an accent is the same
whether it's saved with its letter or after it. Names are shown with plain spaces and joined accents
(Unicode's NFC). Capitals and all other differences still count, so `Maple` isn't `maple`, and a
zero-width character makes another name. A character that can't be printed is refused.

**Runs that don't finish.** The three files are saved one at a time. So a killed or failed run, or
two runs at once into one folder, can leave a mix of two plans. Running again puts it right. A
refused design leaves any earlier plan in the folder, so check that the run succeeded before you
cut.

**Linked files.** A design that is a link out of the `--out` folder is refused, so give the real
file.

**Very large designs.** The time taken grows with the curve's length times the number of rings. A
real bowl takes an instant, and one 10 m high in 19 mm boards takes a few seconds. Each setting of a
`ring` line is compared with every other, so tens of thousands of such lines can take a minute.

## What's proved, and what's only tested

What is proved holds for every design, while what is only tested has been tried on many. The
promises about the whole blank are in src/guarantees.stet. `stet prove` checks the proofs, and
`stet test --scripts` runs the tests.

The proofs start from the design once it has been read, and stop at the plan's numbers. They speak
of the curve as the program traces it, in short steps between your points. Reading the file,
printing the table and drawing are only tested, and so is that a run ends without crashing.

These are proved for every plan that is made:
- The outside runs unbroken from the axis, through each of your points in turn, to the rim. Its
  shape between two points is only tested: that it's smooth, finely traced and never turns back.
- The rings are stacked with no gaps, from a margin under the foot to at least a margin over the
  rim. There is no spare ring on top.
- Every ring that a `ring` line speaks of is there, and has the thickness, the blocks or disc, the
  wood and the exact long edge that the line gives. What it isn't given comes from the design's own
  lines.
- Giving a ring an edge changes neither the number of rings, nor any other ring's heights, limits,
  blocks, strip or size of board.
- Every spot of the wall and its margin lies between the Inner and Outer of some ring.
- A ring's Inner and Outer have at most about 0.1 mm to spare, except that a disc is always solid.
- No ring is widened for wall or margin that only touches its top face and lies in the ring above.
  The proof takes a disc above to be as hollow as blocks would be. The curve is traced to 0.001 mm,
  and telling a rise that dips into a ring by less than that from a level step is only tested.
- Blocks cut to the Long edge and Width fill their ring from Inner to Outer, all the way around.
  Neither size is ever 0, or more than about 0.1 mm over what that takes, apart from an edge that
  you chose. A disc's radius is exactly its Outer, and its Width is twice that.
- With four blocks, the Long edge is exactly twice the Outer, unless you chose one, and just the
  edges under that are too short. A solid ring's Width is then half its Long edge, rounded up to
  0.1 mm.
- Each ring's board is the narrowest listed one that suits it, and the thinnest of those. That a tie
  goes to the first listed is only tested.
- Each strip yields its ring's blocks or its disc, with your kerf at every cut, and has less than
  2 mm to spare. What flipping saves, and the total for each board, are only tested.

What's proved of blocks and strips relies on bounds for the angle's tangent and cosine, which are
tested for every number of blocks.

These are proved too:
- Once a design has been read, it gets a plan unless it speaks of a ring above the top one, gives a
  ring an edge too short to be sure of reaching its Outer, or has a ring that no board suits. Those
  designs are always refused, with no table printed and no file saved. The line, ring and length
  that are named for a short edge are only tested.
- When boards are lacking, the refusal lists just the rings that have none, in order. If the design
  isn't ring by ring, it names one that needs the widest board.
- No design that has been read gives one ring a setting twice, or `disc` with `blocks` or `edge`.
- The rule for turning a ring puts none of its joints exactly over one of the ring below. Nothing
  is proved of how far apart they are, and turning the templates by that rule is only tested.
- The saw angle closes the circle, to the four decimals that it's worked out to.
- A brim is found to be thin whenever one of your points, or the underside, makes it so. Places
  between your points, and printing the warning, are only tested.

Every run checks that the design's values are in range, that its curve rises and never goes
down, that the traced curve stays between the points on either side, that no board's name begins
with a number or a lone `x`, that no comment could be a grade, that each wood is some board's name,
and that no output would overwrite the design.

These are only tested:
- A design reads the same whichever line endings, spaces in names and forms of accents it has. Tests
  save generated lines and names in each of those ways.
- The table has the plan's numbers. Tests read them back for generated bowls, saw up the strips,
  glue up the rings, and look for the curve in the wood.
- The table and the template show an edge that you chose exactly, and the other rings' rows and
  templates keep their sizes, though a larger template spreads them out on the sheet.
- The table warns of a thin brim, and only of that. Tests compare it with a walk along the outside
  of generated bowls, both straight-sided and curved.
- The drawings are full size. Tests measure each template, both halves of the section and the ruler
  as they would lie on paper, and check that none is cut off. Text is measured by Helvetica's
  widths, so a much wider font could still run off the sheet.
- On the templates, no joint lies over a joint of the ring below. Tests measure them on paper, for
  generated block counts.
- Each saved file is whole, even if the run is killed, the power fails or the disk fills. Running
  again then leaves all three from the new plan.
