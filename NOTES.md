# Notes

## Open questions
- **Should `.5`, `+30` or `½` count as a number after a board's width?** A number was defined as
  starting with a digit, so `board 90 .5` and `board 1 ½ oak` are read as boards with names, though
  `.5` and `+30` would do as widths.
- **Should a brim that folds back be warned of?** A thin brim is measured from the last point, not
  the widest. So with wall 8, `corner 70 32`, `corner 110 32` and `point 85 33` get no warning,
  though that brim is at most 1 mm thick.

## Rules that must always hold
1. I never turn through to air: my wall and its safety margin lie inside the wood at every height,
   from under the foot to over the rim.
2. That stays true of blocks cut to the rounded numbers in the table.
3. Each ring is a whole number of identical blocks, and their angles close the circle.
4. Each ring gets the narrowest of my boards that is wide enough. If there is none, I am told so,
   and get no plan.
5. A strip of the length in the table yields all of its ring's blocks, saw cuts included.
6. The drawings are full size: a millimeter on the paper is a millimeter of wood.
7. A number that I write straight after a board's width is never taken for its name.
8. The table warns me when my brim is thin, as README.md defines that, and only then.

## Other rules
- All boards have one thickness, which is the height of every ring. Lengths are millimeters.
- A ring that holds the floor is solid, made of wedges that meet in the center.
- A sealed form is not refused, since a goblet's stem and a vase with a drilled neck are made that
  way.
- The inside of the bowl follows the outside at the wall's thickness, even down into a foot. The rim
  is cut off level, so the floor of a dish is no thicker than the dish is high. Where the curve
  closes in, the wall ends in a rounded lip, a wall's thickness inside the last point.
- The curve never bulges past the points on either side, so the widest place has to be a point.
  Where a smooth turn would have to bulge, as between a level span and an upright one, it turns
  sharply even at a `point`.
- The first point is at height 0, and only it may have a radius of 0. The underside is flat.
- A wall, a board, its thickness and a ring's outer limit are at least 0.1 mm.
- Limits, long edges and widths are rounded to 0.1 mm, and strips to 1 mm, always toward more wood.
- A board is wide enough if it's at least the ring's Width, to which it is then ripped. Of two
  boards of one width, the first listed is used. Boards are taken to be as long as needed.
- Any kind of space ends the first word of a board's name, so a no-break space can't hide a number.
- A strip's length counts a saw cut at each end and between blocks, and nothing to hold it by.
- If boards are too narrow, the message names the ring that needs the widest, and nothing is saved.
- The gluing circle passes through a ring's outer corners. Even rings are drawn turned by half a
  block, to stagger the joints.
- The three files needn't be saved together, and an earlier plan is never removed first.
- The design file is never overwritten. Any file that holds exactly the same bytes counts as the
  design file, since the design may have come through a pipe.
