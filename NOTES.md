# Notes

## Rules that must always hold
1. I never turn through to air. With blocks cut to the rounded numbers in the table, my wall and its
   safety margin lie inside the wood at every height, from under the foot to over the rim, whatever
   I choose for each ring.
2. No ring is widened for wood that only the ring above needs.
3. Each ring but a disc is a whole number of identical blocks, and their angles close the circle.
4. Every ring is made as I asked, from the narrowest of my boards that suits it. Otherwise I am told
   so, and get no plan.
5. A ring that I gave an edge has exactly that Long edge, in the table and on its template, and no
   other ring changes.
6. A strip of the length in the table yields its ring's blocks or its disc, saw cuts included.
7. The drawings are full size: a millimeter on the paper is a millimeter of wood.
8. On the templates, no joint lies over a joint of the ring below.
9. The table warns me when my brim is thin, as README.md defines that, and only then.
10. A number that I write straight after a board's width is never taken for its name.
11. My plan is the same whichever line endings, spaces in names and forms of accents my editor
    saves.

## Other rules
- **The curve** never bulges past the points on either side, so the widest place has to be a point.
  Where a smooth turn would have to bulge, as between a level span and an upright one, it turns
  sharply even at a `point`.
- **The inside** follows the outside at the wall's thickness, even down into a foot. The floor of a
  dish is no thicker than the dish is high. Where the curve closes in, the wall ends in a rounded
  lip, a wall's thickness inside the last point.
- **Glue lines.** Wall or margin that only touches a ring's top face is left to the ring above if it
  lies between that ring's Inner and Outer, whatever its blocks reach. Otherwise the ring below
  holds it, as it does a level brim on the blank's top face, or a level fin with no margin. Any dip
  counts in full.
- **Rounding** is always toward more wood. Limits, long edges and widths go to 0.1 mm, and strips to
  1 mm, and an Outer is never 0. An edge that was given only has to be sure of reaching the Outer,
  so it may be a little under the rounded one that the ring would get.
- **Boards** are taken to be as long as needed. One is shown with a thickness whenever it was listed
  with one, even the design's own. In the totals, those of one width are in the order of first use.
- **Names.** A run of spaces counts as one, those at either end are dropped, and spaces alone are no
  name. A space there is any printable character that Unicode calls white space. Outside a name,
  only plain spaces and tabs separate words, so a no-break space straight after a keyword or a
  board's size is refused. `board 90 .5` and `board 1 ½ oak` are boards with names.
- **What changes nothing still counts.** Such a line makes a design ring by ring. A setting given
  twice for one ring is refused even if both agree, or both are on one line, and so is an unknown
  wood that no ring ends up with.
- **Refusals.** A comment that could be a grade comes before any fault in its line's values, and an
  unknown keyword is answered with a list of them all. Once a design is read, a ring above the top
  comes first, then a short edge, and then any want of boards. Of the lines whose edge is too short,
  the first is named, with the one of its rings that needs the longest.
- **Templates.** The gluing circle passes through a ring's outer corners. The turns are clockwise
  and add up, but ring 1 and a ring straight above a disc aren't turned. Joints that come close get
  no warning. Captions give the thickness only if the design is ring by ring.
- **The design file** is never overwritten. Any file that holds exactly the same bytes counts as the
  design file, since the design may have come through a pipe.
