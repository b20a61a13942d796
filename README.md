# bowlplan

Makes a cutting plan for a segmented bowl. Give it the curve, the wall thickness, your boards and
the number of blocks per ring, and it finds each ring's limits, blocks, board and strip length.

    stet build -o tmp/bowlplan
    tmp/bowlplan examples/salad.bowl                 # prints the cutting table
    tmp/bowlplan examples/vase.bowl --out tmp/vase   # also saves it, with the drawings

`--out` writes table.txt, section.svg and circles.svg, in place of any that are there. The drawings
are full size, so print them at 100%, tiled if need be, and measure the 100 mm line on each.

The three files are saved one at a time. So a killed or failed run, or two runs at once into one
folder, can leave a mix of two plans. Running again puts it right. A refused design leaves any
earlier plan in the folder, so check that the run succeeded before you cut.

A design that is a link out of the `--out` folder is refused, so give the real file.

It exits with 1 if no board suits some ring, 2 for a bad design or command line, and 3
if it couldn't write the plan.

## The design file

Lengths are in millimeters, up to 10,000, with up to three decimals. A file name of `-` reads
standard input. A line ends with a line feed, a carriage return, or the two as a pair.

    wall 8            # measured square to the surface, and the floor is as thick
    margin 3          # spare wood on every side of the wall, 3 if left out
    blocks 12         # in each ring that has no count of its own, from 3 to 360
    kerf 3            # the width of a saw cut, 3 if left out
    thickness 19      # of each board and ring that has none of its own
    board 40 maple    # a width, and a name if you like
    board 90 walnut
    point 45 0        # the outside as radius and height, from the edge of the foot
    corner 45 6       # the curve is smooth at a point, and turns sharply at a corner
    point 90 35
    point 110 80      # the last one is the rim

A line lists one board, so a name can't begin with a number: a word that starts with a digit, and
has only digits, `.`, `,` and `/`. `board 90 30 50` and `board 1 1/2 oak` are refused, while
`2x4 offcut` and `oak 2` are good names. Nor can its first word be `x`, since `board 40 x 6` would
lose its thickness. Whatever follows a board's size, unless refused, is its name, and never a
thickness: `board 90 oak thickness 6` has the design's thickness, so write `board 90x6 oak`.

In a board's or a wood's name, every kind of space counts as a plain one, and an accent is the same
whether it's saved with its letter or after it. Names are shown with plain spaces and joined accents
(Unicode's NFC). Capitals and all other differences still count, so `Maple` isn't `maple`, and a
zero-width character makes another name. A character that can't be printed is refused.

`#` starts a comment, so write a lumber grade as `pine no. 2`. On a `board`, `wood` or `ring` line,
a comment whose `#` is directly followed by a digit is refused. Put a space after the `#` if you
do mean a comment.

The curve may flare out or close in, but never goes down. The time taken grows with the curve's
length times the number of rings: an instant for a real bowl, and a few seconds for one 10 m high in
19 mm boards.

A neck or stem whose radius is no more than the wall comes out solid, as for a goblet, or a vase
whose neck you drill. A stem whose radius is more than the wall is hollow, unless you ask for discs.

## Ring by ring

examples/patterned.bowl is a maple bowl on a one-piece base, with a feature ring between two thin
accents, and a walnut rim:

    wall 8
    blocks 12
    thickness 19
    wood maple

    board 30 maple
    board 50 maple
    board 28x6 padauk
    board 30x25 walnut
    board 170 walnut

    point 44 0
    point 81 20
    point 107 58
    point 119 100

    ring 1 disc wood walnut
    ring 4 thickness 3 wood padauk
    ring 5 thickness 25 blocks 24 wood walnut
    ring 6 thickness 3 wood padauk
    ring 7 thickness 10
    ring 8 thickness 8 wood walnut

A design with a `ring` line, a `wood` line or a board's thickness is *ring by ring*, and its table
has three more columns:

    Ring  From     To  Thick  Blocks  Angle  Inner  Outer  Width  Long edge  Short edge  Strip  Board
       1  -3.0   16.0   19.0    disc      -  solid   81.0  162.0          -           -    168  170.0 walnut
       2  16.0   35.0   19.0      12    15°   55.0   97.8   44.9       52.5        28.4    539  50.0 maple
       3  35.0   54.0   19.0      12    15°   80.2  108.5   31.2       58.2        41.5    647  50.0 maple
       4  54.0   57.0    3.0      12    15°   92.7  109.9   20.4       58.9        48.0    688  28.0x6.0 padauk
       5  57.0   82.0   25.0      24   7.5°   94.2  118.7   25.5       31.3        24.6    750  30.0x25.0 walnut
       6  82.0   85.0    3.0      12    15°  104.1  119.4   18.9       64.0        53.9    753  28.0x6.0 padauk
       7  85.0   95.0   10.0      12    15°  104.9  121.4   20.2       65.1        54.3    763  30.0 maple
       8  95.0  103.0    8.0      12    15°  107.1  122.0   18.6       65.4        55.4    771  30.0x25.0 walnut

**Rings.** A `ring` line can go anywhere. It takes a ring's number, counted from the bottom, or a
range such as `2-4`, and then one or more of `thickness`, `blocks`, `disc`, `edge` and `wood`. They
come in any order, except that `wood` takes the rest of the line. What a ring isn't given comes from
the design's `thickness`, `blocks` and `wood` lines, whose limits also apply. The `wood` line is
optional.

Several lines may speak of one ring, but can't give it a setting twice, or `disc` with `blocks` or
`edge`. A ring above the top one is refused, and so is a wood that is no board's name. Each setting
is compared with every other, so tens of thousands of `ring` lines can take a minute.

**Edges.** To cut several rings with one setting of the saw's stop, give them a Long edge, from 0.1
to 10000 mm. Adding this line to the bowl above:

    ring 6-8 edge 66

changes these rings, and no others:

    Ring  From     To  Thick  Blocks  Angle  Inner  Outer  Width  Long edge  Short edge  Strip  Board
       6  82.0   85.0    3.0      12    15°  104.1  119.4   22.7       66.0        53.8    766  28.0x6.0 padauk
       7  85.0   95.0   10.0      12    15°  104.9  121.4   21.9       66.0        54.3    768  30.0 maple
       8  95.0  103.0    8.0      12    15°  107.1  122.0   19.8       66.0        55.4    775  30.0x25.0 walnut

The edge is never rounded, and a solid ring of wedges can have one too. A longer edge moves the
blocks outward, so they get wider to still reach their Inner, and may need a wider board. An edge
too short to reach a ring's Outer is a bad design. With `edge 65` here, you get no plan, and are
told that ring 8 needs at least 65.38 mm.

**Boards.** `28x6` is 28 wide and 6 thick. A board suits a ring if it's at least as wide and as
thick, and its whole name is the ring's wood, if the ring has one. Each ring takes the
narrowest that suits, then the thinnest, then the first listed. If any rings have none, you get a
list of what each of them needs, and no plan.

**Discs.** A disc is one solid piece, sawn from a square of its Width, which is twice its Outer. Its
Strip is that plus two kerfs.

**Joints.** Each template is turned from the one below, by 180° divided by the least common multiple
of their block counts, so that no joints line up. Keep the templates the same way up as you stack
the rings. Counts with little in common, such as 23 and 24, still bring some joints very close.

## Thin brims

The rim is cut off level, and the bowl is never taller than its last point. So a brim that flares
almost flat is thinner than the wall, and a level one has no thickness at all. Such a design still
gets its plan, and exits with 0, but the table has this line after the Saw line:

    Note   The rim is cut off level, which leaves the brim thinner than the wall.

A brim is thin when some place on the outside, less than one wall's thickness below the rim, is more
than three walls' thicknesses nearer the axis than the last point is, give or take 0.2 mm. Places
between your points count, and so does the flat underside. A level span exactly one wall below the
rim doesn't. Since it's measured from the last point and not the widest, a brim that folds back may
go unwarned.

To give a brim its thickness, draw its edge. With `wall 8`:

    # No thickness      # 8 mm thick
    point 41 0          point 41 0
    corner 70 32        corner 70 32
    point 110 32        corner 110 32
                        point 110 40

## What's proved, and what's only tested

The proofs start from the design once it has been read, and stop at the plan's numbers. They speak
of the curve as the program traces it, in short steps between your points. Reading the file, printing
the table and drawing are only tested, and so is that a run ends without crashing.

Proved, for every plan that is made:
- The outside runs unbroken from the axis, through each of your points in turn, to the rim. Its
  shape between two points is only tested: that it's smooth, finely traced and never turns back.
- The rings are stacked with no gaps, from a margin under the foot to at least a margin over the rim.
  There is no spare ring on top.
- Every ring that a `ring` line speaks of is there, and has the thickness, the blocks or disc, the
  wood and the exact long edge that the line gives. What it isn't given comes from the design's own
  lines.
- Giving a ring an edge changes neither the number of rings, nor any other ring's heights, limits,
  blocks, strip or size of board.
- Every spot of the wall and its margin lies between the Inner and Outer of some ring.
- A ring's Inner and Outer have at most about 0.1 mm to spare, except that a disc is always solid.
- No ring is widened for wall or margin that only touches its top face and lies in the ring above.
  The proof takes a disc above to be as hollow as blocks would be. The curve is traced to 0.001 mm,
  and telling a rise that dips into a ring by less than that from a level step is only tested.
- Blocks cut to the Long edge and Width fill their ring from Inner to Outer, all the way around.
  Neither size is ever 0, or more than about 0.1 mm over what that takes, apart from an edge that
  you chose. A disc's radius is exactly its Outer, and its Width is twice that.
- With four blocks, the Long edge is exactly twice the Outer, unless you chose one, and just the
  edges under that are too short. A solid ring's Width is then half its Long edge, rounded up to
  0.1 mm.
- Each ring's board is the narrowest listed one that suits it, and the thinnest of those. That a tie
  goes to the first listed is only tested.
- Each strip yields its ring's blocks or its disc, with your kerf at every cut, and has less than
  2 mm to spare. What flipping saves, and the total for each board, are only tested.

What's proved of blocks and strips relies on bounds for the angle's tangent and cosine, which are
tested for every number of blocks.

Also proved:
- Once a design has been read, it gets a plan unless it speaks of a ring above the top one, gives a
  ring an edge too short to be sure of reaching its Outer, or has a ring that no board suits. Those
  designs are always refused, with no table printed and no file saved. The line, ring and length
  that are named for a short edge are only tested.
- When boards are lacking, the refusal lists just the rings that have none, in order. If the design
  isn't ring by ring, it names one that needs the widest board.
- No design that has been read gives one ring a setting twice, or `disc` with `blocks` or `edge`.
- The rule for turning a ring puts none of its joints exactly over one of the ring below. Nothing
  is proved of how far apart they are, and turning the templates by that rule is only tested.
- The saw angle closes the circle, to the four decimals that it's worked out to.
- A brim is found to be thin whenever one of your points, or the underside, makes it so. Places
  between your points, and printing the warning, are only tested.

Checked on every run: that the design's values are in range, that its curve rises and never goes
down, that the traced curve stays between the points on either side, that no board's name begins
with a number or a lone `x`, that no comment could be a grade, that each wood is some board's name,
and that no output would overwrite the design.

Only tested:
- A design reads the same whichever line endings, spaces in names and forms of accents it has. Tests
  save generated lines and names in each of those ways.
- The table has the plan's numbers. Tests read them back for generated bowls, saw up the strips,
  glue up the rings, and look for the curve in the wood.
- The table and the template show an edge that you chose exactly, and the other rings' rows and
  templates keep their sizes, though a larger template spreads them out on the sheet.
- The table warns of a thin brim, and only of that. Tests compare it with a walk along the outside
  of generated bowls, both straight-sided and curved.
- The drawings are full size. Tests measure each template, both halves of the section and the ruler
  as they would lie on paper, and check that none is cut off. Text is measured by Helvetica's
  widths, so a much wider font could still run off the sheet.
- On the templates, no joint lies over a joint of the ring below. Tests measure them on paper, for
  generated block counts.
- Each saved file is whole, even if the run is killed, the power fails or the disk fills. Running
  again then leaves all three from the new plan.
