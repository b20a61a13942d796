# Notes

## Open questions
- **Are all the boards one thickness?** The spec picks a board by its width alone, so they are taken
  to be planed to one thickness, which is the height of every ring.
- **What is the base made of?** The spec knows only rings of blocks, so a ring that holds the floor
  is solid, made of wedges that meet in the center. Many turners would use one disc instead.
- **Which units?** The spec names none. Everything is in millimeters.

## Rules that must always hold
1. I never turn through to air: my wall and its safety margin lie inside the wood at every height,
   from under the foot to over the rim.
2. That stays true of blocks cut to the rounded numbers in the table.
3. Each ring is a whole number of identical blocks, and their angles close the circle.
4. Each ring gets the narrowest of my boards that is wide enough. If there is none, I am told so,
   and get no plan.
5. A strip of the length in the table yields all of its ring's blocks, saw cuts included.
6. The drawings are full size: a millimeter on the paper is a millimeter of wood.
