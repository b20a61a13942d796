# bowlplan

Makes a cutting plan for a segmented bowl. Give it the curve, the wall thickness, your boards and
the number of blocks per ring, and it finds each ring's limits, blocks, board and strip length.

    stet build -o tmp/bowlplan
    tmp/bowlplan examples/salad.bowl                 # prints the cutting table
    tmp/bowlplan examples/vase.bowl --out tmp/vase   # also saves it, with the drawings

`--out` writes table.txt, section.svg and circles.svg, in place of any that are there. The drawings
are full size, so print them at 100%, tiled if need be, and measure the 100 mm line on each.

The three files are saved one at a time. So a killed or failed run, or two runs at once into one
folder, can leave a mix of two plans. Running again puts it right.

It exits with 1 if no board is wide enough for some ring, 2 for a bad design or command line, and 3
if it couldn't write the plan.

## The design file

Lengths are in millimeters, up to 10,000, with up to three decimals. A file name of `-` reads
standard input.

    wall 8            # measured square to the surface, and the floor is as thick
    margin 3          # spare wood on every side of the wall, 3 if left out
    blocks 12         # in each ring, from 3 to 360
    kerf 3            # the width of a saw cut, 3 if left out
    thickness 19      # of every board, and so of every ring
    board 40 maple    # a width, and a name if you like
    board 90 walnut
    point 45 0        # the outside as radius and height, from the edge of the foot
    corner 45 6       # the curve is smooth at a point, and turns sharply at a corner
    point 90 35
    point 110 80      # the last one is the rim

A line lists one board, so a name can't begin with a number: a word that starts with a digit, and
has only digits, `.`, `,` and `/`. `board 90 30 50` and `board 1 1/2 oak` are refused, while
`2x4 offcut` and `oak 2` are good names.

The curve may flare out or close in, but never goes down. The time taken grows with the curve's
length times the number of rings: an instant for a real bowl, and a few seconds for one 10 m high in
19 mm boards.

A neck or stem whose radius is no more than the wall comes out solid, as for a goblet, or a vase
whose neck you drill.

## Thin brims

The rim is cut off level, and the bowl is never taller than its last point. So a brim that flares
almost flat is thinner than the wall, and a level one has no thickness at all. Such a design still
gets its plan, and exits with 0, but the table has this line after the Saw line:

    Note   The rim is cut off level, which leaves the brim thinner than the wall.

A brim is thin when some place on the outside, less than one wall's thickness below the rim, is more
than three walls' thicknesses nearer the axis than the last point is, give or take 0.2 mm. Places
between your points count, and so does the flat underside. A level span exactly one wall below the
rim doesn't. Since it's measured from the last point and not the widest, a brim that folds back may
go unwarned.

To give a brim its thickness, draw its edge. With `wall 8`:

    # No thickness      # 8 mm thick
    point 41 0          point 41 0
    corner 70 32        corner 70 32
    point 110 32        corner 110 32
                        point 110 40

## What's proved, and what's only tested

The proofs start from the design once it has been read, and stop at the plan's numbers. Reading the
file, printing the table and drawing are only tested, and so is that a run ends without crashing.

Proved, for every plan that is made:
- The traced surface runs unbroken from the axis, through each of your points in turn, to the rim.
  Its shape between two points is only tested: that it's smooth, finely traced and never turns back.
- The rings are stacked with no gaps, from a margin under the foot to at least a margin over the rim.
  None starts above that.
- Every spot of the traced wall and its margin, to the micrometer, is within the limits of some ring.
  No limit has more than 0.1 mm to spare around the traced wall's margin, if the margin on the
  inside is counted as 0.002 mm wider.
- Blocks with the rounded long edge and width cover those limits all the way around. Blocks that
  were 0.1 mm shorter, or 0.101 mm narrower, couldn't be sure to. Neither size is ever 0.
- Each ring's board is the narrowest listed one that is as wide as its blocks.
- Each strip yields all of its ring's blocks, with your kerf at every cut, and has less than 2 mm to
  spare. What flipping saves, and the total for each board, are only tested.

What's proved of blocks and strips relies on bounds for the angle's tangent and cosine, which are
tested for every number of blocks.

Also proved:
- A design that has been read is refused a plan exactly when some ring is wider than every board,
  and the refusal names a ring that needs the widest. No table is then printed, and no file saved.
- The saw angle closes the circle, to the four decimals that it's worked out to.
- A brim is found to be thin whenever one of your points, or the underside, makes it so. Places
  between your points, and printing the warning, are only tested.

Checked on every run: that the design's values are in range, that its curve rises and never goes
down, that the traced curve stays between the points on either side, that no board's name begins
with a number, and that no output would overwrite the design.

Only tested:
- The table has the plan's numbers. Tests read them back for generated bowls, saw up the strips,
  glue up the rings, and look for the curve in the wood.
- The table warns of a thin brim, and only of that. Tests compare it with a walk along the outside
  of generated bowls, both straight-sided and curved.
- The drawings are full size. Tests measure each template, both halves of the section and the ruler
  as they would lie on paper, and check that none is cut off. Text is measured by Helvetica's
  widths, so a much wider font could still run off the sheet.
- Each saved file is whole, even if the run is killed, the power fails or the disk fills. Running
  again then leaves all three from the new plan.
