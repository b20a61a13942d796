# Reviews

## 2027-01-08, at 19d8c2c

I found two small bugs. Both refuse a good design, and neither leaves a wall short of wood. I found
none in `edge`.

### Bugs

**1. A level step on a glue line makes the ring below as wide as the step.**

    wall 8
    margin 0
    blocks 12
    thickness 19
    board 60 oak
    point 50 0
    corner 50 19
    corner 90 19
    point 90 38

- *Right answer:* a plan with both rings from the 60 mm board. The bowl's radius is 50 all through
  ring 1, from 0 to 19, and the step's wood is all in ring 2. So ring 1 needs an Outer of 50.0 and a
  Width of 50.1, which is what it gets with the two corners at 19.001. SPEC.md gives each ring the
  narrowest board that is wide enough, and README.md said that no limit has over 0.1 mm to spare.
- *What it did:* exited with 1, and `no board is wide enough: ring 1 needs one of 90.2 mm`. With
  `board 100 oak` added, it gave ring 1 that board and an Outer of 90.0, 40 mm more than it needs.

It also happens where just the margin ends on a glue line, and on the inside. Take `wall 8`,
`blocks 12`, `thickness 19`, `board 30 oak`, `board 130 oak` and the default margin, with
`point 100 0`, `corner 100 46`, `corner 30 46` and `point 30 60`. The margin under the shoulder ends
at 35, the top of ring 2. That ring got an Inner of 30.0 and the 130 board. With the corners at
46.001, it gets 89.0 and the 30 board.

**2. A design that is a link can't be read if the plan is saved beside it.**

    mkdir tmp/job && cd tmp/job
    ln -s ../../examples/salad.bowl my.bowl
    ../main my.bowl --out .

- *Right answer:* the plan, as `my.bowl` alone and `my.bowl --out plan` both give. The design is
  good and can be read, and no output would overwrite it.
- *What it did:* exited with 2, and `"my.bowl": access is denied`, after a paragraph of advice on
  editing package.stet.

### For the owner to decide

README.md or NOTES.md allows each of these, but they could hurt a turner. The first is new, and the
others have been settled before.

- **A board's thickness can vanish into its name.** `board 40 x 6` is refused, but `board 40 × 6 oak`,
  `board 40 X 6` and `board 40 x6 oak` are read as boards with odd names and the design's thickness.
  With `thickness 19`, each was given a 19 mm ring, with no warning. Should they be refused too?
- **A brim that folds back gets no warning.** With `wall 8`, the curve `point 41 0`, `corner 70 32`,
  `corner 110 32`, `point 85 33` has a brim at most 1 mm thick, and the table has no Note.
- **Two runs at once into one folder can mix their plans.** That happened in 9 of 100 tries.

### What I tried

- 1,500 random designs against a separate model, with mixed thicknesses, counts, discs, woods and
  edges. It checked the blocks, strips, boards, totals, templates and their turns, that the section
  lies in the rings, and that an edge changes no other row. For straight-sided bowls, it also looked
  for the wall and margin in the wood. All agreed, and each edge just under the shortest was refused.
- The 23 given cases, the ends of an edge's range, odd numbers and ranges, and clashes in either order.
- Names with markup, other scripts and odd spaces. Both drawings stayed well-formed XML. I measured
  the drawings, but didn't look at them as pictures.
- CRLF, a byte order mark, UTF-16, a design given twice, and the table piped back in. A design cut
  off at a line's end is planned as a lower bowl, which the table's first line shows.
- Links and hard links to the design, linked folders, a folder in an output's place, and a full disk
  on standard output. The design was never overwritten.
- Large designs, with drawings: a 10 m bowl with edges took 8 s, and 1,677 rings or 20,000 points
  under 1 s.
