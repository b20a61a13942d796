# Reviews

## 2027-01-08, at 19d8c2c

I found two small bugs. Both refuse a good design, and neither leaves a wall short of wood. I found
none in `edge`.

### Bugs

**1. A level step on a glue line makes the ring below as wide as the step.**

    wall 8
    margin 0
    blocks 12
    thickness 19
    board 60 oak
    point 50 0
    corner 50 19
    corner 90 19
    point 90 38

- *Right answer:* a plan with both rings from the 60 mm board. The bowl's radius is 50 all through
  ring 1, from 0 to 19, and the step's wood is all in ring 2. So ring 1 needs an Outer of 50.0 and a
  Width of 50.1, which is what it gets with the two corners at 19.001. SPEC.md gives each ring the
  narrowest board that is wide enough, and README.md said that no limit has over 0.1 mm to spare.
- *What it did:* exited with 1, and `no board is wide enough: ring 1 needs one of 90.2 mm`. With
  `board 100 oak` added, it gave ring 1 that board and an Outer of 90.0, 40 mm more than it needs.

It also happens where just the margin ends on a glue line, and on the inside. Take `wall 8`,
`blocks 12`, `thickness 19`, `board 30 oak`, `board 130 oak` and the default margin, with
`point 100 0`, `corner 100 46`, `corner 30 46` and `point 30 60`. The margin under the shoulder ends
at 35, the top of ring 2. That ring got an Inner of 30.0 and the 130 board. With the corners at
46.001, it gets 89.0 and the 30 board.

**2. A design that is a link can't be read if the plan is saved beside it.**

    mkdir tmp/job && cd tmp/job
    ln -s ../../examples/salad.bowl my.bowl
    ../main my.bowl --out .

- *Right answer:* the plan, as `my.bowl` alone and `my.bowl --out plan` both give. The design is
  good and can be read, and no output would overwrite it.
- *What it did:* exited with 2, and `"my.bowl": access is denied`, after a paragraph of advice on
  editing package.stet.

### For the owner to decide

README.md or NOTES.md allows each of these, but they could hurt a turner. The first is new, and the
others have been settled before.

- **A board's thickness can vanish into its name.** `board 40 x 6` is refused, but `board 40 × 6 oak`,
  `board 40 X 6` and `board 40 x6 oak` are read as boards with odd names and the design's thickness.
  With `thickness 19`, each was given a 19 mm ring, with no warning. Should they be refused too?
- **A brim that folds back gets no warning.** With `wall 8`, the curve `point 41 0`, `corner 70 32`,
  `corner 110 32`, `point 85 33` has a brim at most 1 mm thick, and the table has no Note.
- **Two runs at once into one folder can mix their plans.** That happened in 9 of 100 tries.

### What I tried

- 1,500 random designs against a separate model, with mixed thicknesses, counts, discs, woods and
  edges. It checked the blocks, strips, boards, totals, templates and their turns, that the section
  lies in the rings, and that an edge changes no other row. For straight-sided bowls, it also looked
  for the wall and margin in the wood. All agreed, and each edge just under the shortest was refused.
- The 23 given cases, the ends of an edge's range, odd numbers and ranges, and clashes in either order.
- Names with markup, other scripts and odd spaces. Both drawings stayed well-formed XML. I measured
  the drawings, but didn't look at them as pictures.
- CRLF, a byte order mark, UTF-16, a design given twice, and the table piped back in. A design cut
  off at a line's end is planned as a lower bowl, which the table's first line shows.
- Links and hard links to the design, linked folders, a folder in an output's place, and a full disk
  on standard output. The design was never overwritten.
- Large designs, with drawings: a 10 m bowl with edges took 8 s, and 1,677 rings or 20,000 points
  under 1 s.

## 2027-01-08, at 96e20c9

I looked where the review above didn't, and found no new bug. The code hasn't changed since, so its
two bugs are still open.

### For the owner to decide

README.md or NOTES.md allows each of these, but they could hurt a turner. None gives a warning.

- **A `#` in a wood's name can give a ring the wrong wood.** Lumber is graded that way, but `#` starts
  a comment. With `board 90 pine #2`, `board 100 pine #1` and `ring 4 wood pine #1`, both boards were
  named `pine`, and ring 4 got the 90 mm one, of #2.
- **A goblet whose stem is thicker than its wall is hollow down to the foot.** Take `wall 4`,
  `blocks 8`, `thickness 10` and `board 60`, with `point 40 0`, `corner 40 4`, `corner 10 14`,
  `corner 10 70`, `point 34 90` and `point 40 140`. Rings 2 to 8 have an Inner of 3.0, so the cup has
  a hole in its bottom. The section shows it, and `disc` fills those rings.
- **A refused design leaves the last plan in the folder.** I saved salad.bowl's plan, widened the
  bowl until no board suited it, and ran it into the same folder. It exited with 1, and the folder
  still held the 240 mm bowl's plan, which the message didn't mention.
- **A board whose name only looks like the wood is passed over.** With `wood maple`, a ring 25.7 wide
  got `board 90 maple` and not `board 30 Maple`. The same goes for differences that can't be seen: a
  no-break space after the name, or `chêne` with its accent as a separate character.
- **Another way for a thickness to vanish into a name:** `board 90 oak thickness 6`, written as a
  `ring` line would be, was given 19 mm rings.

### What I tried

- The drawings as pictures, in Chromium: the patterned bowl, the vase, two goblets, an ogee and a
  tiny cup. They look right, though a 0.6 mm veneer's label is too small to read. The ruler measures
  100.00 mm. No text leaves the sheet in Liberation Sans or DejaVu Sans, even with long names.
- About 1,200 random curved designs, with 7,979 rings, against an unrounded model of the curve. It
  checked each ring's limits both ways, both outlines in the section, and the brim's Note. No ring
  was short of wood. 49 seemed to have over 0.5 mm to spare, all from what comes within 0.06 mm of a
  glue line. Some are bug 1, and in others the model missed the end of an almost level curve. One
  outline was 0.3 mm off sideways, at a place where the curve is almost exactly level.
- Curves with a known answer. Five points on a hemisphere give it to within 0.1 mm, inside and out,
  and unevenly spaced points on a cone give a straight side.
- 2,000 altered examples with no `edge`, good and bad, against the program from before the ticket.
  Exit codes, tables and messages were the same, but for the list of settings, and so were the
  drawings in the quarter of the runs that asked for them. README.md's two tables match the program.
- About 40 odd command lines and folders, closed streams, and a pipe or links in an output's place.
  Paths through a missing folder and `..` didn't get the design overwritten. An output that is a
  symbolic link is refused with 3. If it leads out of the folder, you also get bug 2's advice on
  package.stet.
- Exponents and signs in numbers, odd ranges, and a wood named `live edge`. A lone CR doesn't end a
  line, so what follows it joins the comment or the board's name before it.
- Size: a 600 mm vase of 0.6 mm veneer, or 50,000 boards, takes half a second. A 10 m bowl in 0.1 mm
  rings takes 147 s, which README.md leads one to expect, and which no turner would ask for.
