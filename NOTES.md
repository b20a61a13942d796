# Notes

## Open questions
None.

## Rules that must always hold
1. I never turn through to air: my wall and its safety margin lie inside the wood at every height,
   from under the foot to over the rim, whatever I choose for each ring.
2. That stays true of blocks cut to the rounded numbers in the table.
3. Each ring but a disc is a whole number of identical blocks, and their angles close the circle.
4. Every ring is made as I asked, from the narrowest of my boards that suits it. Otherwise I am told
   so, and get no plan.
5. A strip of the length in the table yields its ring's blocks or its disc, saw cuts included.
6. The drawings are full size: a millimeter on the paper is a millimeter of wood.
7. A number that I write straight after a board's width is never taken for its name.
8. The table warns me when my brim is thin, as README.md defines that, and only then.
9. On the templates, no joint lies over a joint of the ring below.
10. In any plan, a ring that I gave an edge has exactly that Long edge, in the table and on its
    template.
11. Giving one ring an edge changes no other ring.
12. No ring is widened for wood that only the ring above needs.
13. My plan is the same whichever line endings, spaces in names and forms of accents my editor saves.

## Other rules
- A design is *ring by ring* if it has a `ring` line, a `wood` line or a board with a thickness, even
  one that changes nothing. Only such a design gets the wider table, the thickness in its templates'
  captions, and the list of rings that have no board.
- A ring of blocks that holds the floor is solid, made of wedges that meet in the center.
- Wall or margin that only touches a ring's top face is left to the ring above if it lies between
  that ring's Inner and Outer, whatever its blocks reach. Otherwise the ring below holds it, as it
  does a level brim on the blank's top face, or a level fin with no margin. Any dip counts in full.
- A disc is solid in the table and the section, even where the bowl is hollow.
- A sealed form is not refused, since a goblet's stem and a vase with a drilled neck are made that
  way.
- The inside of the bowl follows the outside at the wall's thickness, even down into a foot. The rim
  is cut off level, so the floor of a dish is no thicker than the dish is high. Where the curve
  closes in, the wall ends in a rounded lip, a wall's thickness inside the last point.
- The curve never bulges past the points on either side, so the widest place has to be a point.
  Where a smooth turn would have to bulge, as between a level span and an upright one, it turns
  sharply even at a `point`.
- The first point is at height 0, and only it may have a radius of 0. The underside is flat.
- A wall, a board's width, any thickness and a ring's outer limit are at least 0.1 mm.
- Limits, long edges and widths are rounded to 0.1 mm, and strips to 1 mm, always toward more wood.
  An edge that was given isn't rounded.
- An edge is long enough if its blocks are sure to reach the ring's Outer, so it may be a little
  under the rounded one that the ring would get. Four blocks need exactly twice the Outer.
- Of the lines whose edge is too short, the first is named, with the one of its rings that needs the
  longest. That comes after a ring above the top, and before any want of boards.
- A board is wide enough if it's at least the ring's Width, to which it is then ripped. Boards are
  taken to be as long as needed. In the totals, those of one width are in the order of first use.
- A board is shown with a thickness whenever it was listed with one, even the design's own.
- In a name, a run of spaces counts as one, those at either end are dropped, and spaces alone are no
  name. A space is any printable character that Unicode calls white space, so not a zero-width one.
- Outside a name, only plain spaces and tabs separate words. A no-break space straight after a
  keyword or a board's size is refused.
- A number starts with a digit, so `board 90 .5` and `board 1 ½ oak` are boards with names.
- A comment that could be a grade is refused before anything else on its line is read.
- A setting given twice for one ring is refused even if both agree, or both are on one line.
- The message for an unknown keyword lists every keyword, in any design. `edge` isn't one.
- A wood that is no board's name is refused even if no ring ends up with it.
- A thin brim is measured from the last point, and not from the widest.
- A strip's length counts a saw cut at each end and between blocks, and nothing to hold it by.
- If some ring has no board, nothing is saved. Unless the design is ring by ring, the message names
  only the ring that needs the widest.
- The gluing circle passes through a ring's outer corners. Each template is turned clockwise from
  the one below by 180° over the least common multiple of their block counts, so the turns add up.
  Ring 1, and a ring straight above a disc, aren't turned. Joints that come close get no warning.
- The three files needn't be saved together, and an earlier plan is never removed first.
- The design file is never overwritten. Any file that holds exactly the same bytes counts as the
  design file, since the design may have come through a pipe.
