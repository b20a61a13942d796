# bowlplan

Makes a cutting plan for a segmented bowl. Give it the curve, the wall thickness, your boards and
the number of blocks per ring, and it finds each ring's limits, blocks, board and strip length.

    stet build -o tmp/bowlplan
    tmp/bowlplan examples/salad.bowl                 # prints the cutting table
    tmp/bowlplan examples/vase.bowl --out tmp/vase   # also saves it, with the drawings

`--out` writes table.txt, section.svg and circles.svg, in place of any that are there. The drawings
are full size, so print them at 100%, tiled if need be, and measure the 100 mm line on each.

It exits with 1 if no board is wide enough for some ring, 2 for a bad design or command line, and 3
if it couldn't write the plan.

## The design file

Lengths are in millimeters, up to 10,000, with up to three decimals. A file name of `-` reads
standard input.

    wall 8            # measured square to the surface, and the floor is as thick
    margin 3          # spare wood on every side of the wall, 3 if left out
    blocks 12         # in each ring, from 3 to 360
    kerf 3            # the width of a saw cut, 3 if left out
    thickness 19      # of every board, and so of every ring
    board 40 maple    # a width, and a name if you like
    board 90 walnut
    point 45 0        # the outside as radius and height, from the edge of the foot
    corner 45 6       # the curve is smooth at a point, and turns sharply at a corner
    point 90 35
    point 110 80      # the last one is the rim

The curve may flare out or close in, but never goes down. The time taken grows with the curve's
length times the number of rings: an instant for a real bowl, and a few seconds for one 10 m high.

## What's proved, and what's only tested

Proved, for every plan that is made:
- The rings are stacked with no gaps, from a margin under the foot to at least a margin over the rim.
- Every spot of the wall and its margin, to the micrometer, is within the limits of the ring at its
  height. This starts from the traced curve. That the tracing follows your points is only tested.
- Blocks with the rounded long edge and width cover those limits all the way around. This relies on
  bounds for the angle's tangent and cosine, which are tested for every number of blocks.
- Each ring's board is the narrowest listed one that is as wide as its blocks.
- The saw angle closes the circle, to the four decimals that it's worked out to.

Only tested: that rings are no larger than they need be, that a design is refused only when it has
to be, the short edges and strip lengths, reading the design, and printing the table and drawings.
One test glues up generated bowls from the printed numbers, and looks for their curves in the wood.
