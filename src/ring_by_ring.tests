// Whole runs of designs that choose for each ring.
import server/scenarios
import ./blocks { Count }
import ./cutting_table
import ./design_file
import ./length { mm }
import ./plan
import ./ring_lines { Misfit }
import ./runs { expect_refusal, expect_table, ring_by_ring_instructions }
import ./samples { Bowl, SmallThickness, design_from, saw_tangent }
import ./workshop {
  GluedRing, expect_curve_in_wood, expect_strip_yields_blocks, glue_blocks, ring_rows, saw_disc,
}

test "each ring has its own blocks and thickness, and a board to suit" with scenarios {
  bowl = """
    wall 8
    margin 3
    blocks 12
    kerf 3
    thickness 19
    board 24x6 ash
    board 30x25 oak
    board 30 red elm
    board 30x19 yew
    board 90x25 oak
    point 38 0
    point 58 44
    ring 2-3 blocks 7
    ring 3 thickness 6
    ring 4 thickness 19.05
    """
  table = """
    Bowl   116.0 mm across, 44.0 high, wall 8.0, margin 3.0
    Blank  4 rings, 63.05 high
    Saw    each ring's Angle off square at both ends, kerf 3.0

    Ring  From     To  Thick  Blocks                      Angle  Inner  Outer  Width  Long edge  Short edge  Strip  Board
       1  -3.0   16.0   19.0      12                        15°  solid   48.6   48.8       26.1         0.0    211  90.0x25.0 oak
       2  16.0   35.0   19.0       7  25.7143° (exactly 180°/7)   33.1   57.3   27.5       55.2        28.7    334  30.0 red elm
       3  35.0   41.0    6.0       7  25.7143° (exactly 180°/7)   41.8   60.0   22.4       57.8        36.2    367  24.0x6.0 ash
       4  41.0  60.05  19.05      12                        15°   44.5   61.0   18.1       32.7        23.0    380  30.0x25.0 oak

    {ring_by_ring_instructions}

    Board          Length
    24.0x6.0 ash      367
    30.0 red elm      334
    30.0x25.0 oak     380
    90.0x25.0 oak     211

    That is 1292 mm of strip in all. Flipping saves 341 mm.

    """
  expect_table(bowl, table)
}

test "a patterned bowl has a one-piece base, accent rings, a feature ring and a rim"
    with scenarios {
  bowl = """
    wall 8
    margin 3
    blocks 12
    kerf 3
    thickness 19
    wood maple
    board 30 maple
    board 50 maple
    board 28x6 padauk
    board 30x25 walnut
    board 170 walnut
    point 44 0
    point 81 20
    point 107 58
    point 119 100
    ring 1 disc wood walnut
    ring 4 thickness 3 wood padauk
    ring 5 thickness 25 blocks 24 wood walnut
    ring 6 thickness 3 wood padauk
    ring 7 thickness 10
    ring 8 thickness 8 wood walnut
    """
  table = """
    Bowl   238.0 mm across, 100.0 high, wall 8.0, margin 3.0
    Blank  8 rings, 106.0 high
    Saw    each ring's Angle off square at both ends, kerf 3.0

    Ring  From     To  Thick  Blocks  Angle  Inner  Outer  Width  Long edge  Short edge  Strip  Board
       1  -3.0   16.0   19.0    disc      -  solid   81.0  162.0          -           -    168  170.0 walnut
       2  16.0   35.0   19.0      12    15°   55.0   97.8   44.9       52.5        28.4    539  50.0 maple
       3  35.0   54.0   19.0      12    15°   80.2  108.5   31.2       58.2        41.5    647  50.0 maple
       4  54.0   57.0    3.0      12    15°   92.7  109.9   20.4       58.9        48.0    688  28.0x6.0 padauk
       5  57.0   82.0   25.0      24   7.5°   94.2  118.7   25.5       31.3        24.6    750  30.0x25.0 walnut
       6  82.0   85.0    3.0      12    15°  104.1  119.4   18.9       64.0        53.9    753  28.0x6.0 padauk
       7  85.0   95.0   10.0      12    15°  104.9  121.4   20.2       65.1        54.3    763  30.0 maple
       8  95.0  103.0    8.0      12    15°  107.1  122.0   18.6       65.4        55.4    771  30.0x25.0 walnut

    {ring_by_ring_instructions}

    Board             Length
    28.0x6.0 padauk     1441
    30.0x25.0 walnut    1521
    30.0 maple           763
    50.0 maple          1186
    170.0 walnut         168

    That is 5079 mm of strip in all. Flipping saves 531 mm.

    """
  expect_table(bowl, table)
}

test "a disc may be any ring, and a board of just its Width will do" with scenarios {
  bowl = """
    wall 8
    margin 3
    blocks 12
    kerf 3
    thickness 19
    board 60 maple
    board 133.0 ash
    board 170 red oak
    point 40 0
    corner 71 32
    point 110 32
    ring 1 thickness 14
    ring 2 disc thickness 12
    ring 3 thickness 12 blocks 18 wood red oak
    """
  table = """
    Bowl   220.0 mm across, 32.0 high, wall 8.0, margin 3.0
    Blank  3 rings, 38.0 high
    Saw    each ring's Angle off square at both ends, kerf 3.0
    Note   The rim is cut off level, which leaves the brim thinner than the wall.

    Ring  From    To  Thick  Blocks  Angle  Inner  Outer  Width  Long edge  Short edge  Strip  Board
       1  -3.0  11.0   14.0      12    15°  solid   54.9   55.1       29.5         0.0    233  60.0 maple
       2  11.0  23.0   12.0    disc      -  solid   66.5  133.0          -           -    139  133.0 ash
       3  23.0  35.0   12.0      18    10°   46.9  113.0   67.0       39.9        16.3    576  170.0 red oak

    {ring_by_ring_instructions}

    Board          Length
    60.0 maple        233
    133.0 ash         139
    170.0 red oak     576

    That is 948 mm of strip in all. Flipping saves 363 mm.

    """
  expect_table(bowl, table)
}

const oak_bowl = "wall 8\nblocks 12\nthickness 19\nboard 90 oak\npoint 40 0\npoint 57 44"

test "a wood that is either too narrow or too thin gives no plan" with scenarios {
  message = """
    no board suits 2 rings:
      ring 2 needs one 23.8 mm wide and 19.0 thick, of padauk
      ring 3 needs one 19.9 mm wide and 19.0 thick, of padauk
    """
  expect_refusal(
    "{oak_bowl}\nboard 15x25 padauk\nboard 90x6 padauk\nring 2-3 wood padauk",
    1,
    message,
  )
}

test "a bad design is refused with its line" with scenarios {
  (lines, message) = each(
    ("ring 1 thickness 12\nring 3-5 blocks 16", "line 8: the bowl has only 3 rings"),
    (
      "ring 1-2 blocks 16\nring 2 disc",
      "line 8: ring 2 was already given blocks or disc, on line 7",
    ),
    ("ring 2 wood oak thickness 6", "line 7: no board is named \"oak thickness 6\""),
    (
      "board 40 x 6 padauk",
      "line 7: a name can't begin with the word x: write a size with no spaces, as in 28x6",
    ),
  )
  expect_refusal("{oak_bowl}\n{lines}", 2, message)
}

// A generated design, with what is wished for its lowest rings, and more boards.
data Pattern { bowl: Bowl, wood: Wood?, wishes: Wishes, stock: Stock }
data Wish { thickness: SmallThickness?, count: Count?, is_disc: Bool, wood: Wood? }
data Plank { width: PlankWidth, thickness: SmallThickness?, wood: Wood }
type PlankWidth = Int where 100 <= it <= 100_000
type Wishes = List<Wish> where it.size <= 8
type Stock = List<Plank> where it.size <= 8

table Wood | text: Str {
  oak      | "oak"
  red_oak  | "red oak"
  ash      | "ash"
}

// The last boards suit any ring, so there is always a plan.
fn Pattern.planks(self) -> List<Plank> {
  @stock + Wood.all.map(wood => Plank { width: 100_000, thickness: 9000, wood })
}

fn Plank.size(self) -> Text {
  if @thickness is some(thickness) { "{mm(@width)}x{mm(thickness)}" } else { mm(@width) }
}

// The wishes for the rings that there are, with the design's own settings for the rest.
fn Pattern.rings(self) -> List<Wish> {
  knots = design_from(@bowl).knots
  var rings = List<Wish>(), height = 0
  while height < knots[knots.size - 1].at.height + 2 * @bowl.margin {
    var wish = Wish { thickness: none, count: none, is_disc: false, wood: none }
    if rings.size < @wishes.size { wish = @wishes[rings.size] }
    height += wish.thickness else @bowl.board_thickness
    rings.push(wish)
  }

  rings
}

fn Pattern.text(self) -> Text {
  var text = ""
  for index, wish in @rings() {
    ring = "ring {index + 1}"
    if wish.thickness is some(thickness) { text.add("{ring} thickness {mm(thickness)}\n") }
    if wish.wood is some(wood) { text.add("{ring} wood {wood.text}\n") }
    if wish.is_disc {
      text.add("{ring} disc\n")
    } else if wish.count is some(count) {
      text.add("{ring} blocks {count}\n")
    }
  }

  text.add("wall {mm(@bowl.wall)}\nmargin {mm(@bowl.margin)}\nkerf {mm(@bowl.kerf)}\n")
  text.add("blocks {@bowl.count}\nthickness {mm(@bowl.board_thickness)}\n")
  if @wood is some(wood) { text.add("wood {wood.text}\n") }
  for plank in @planks() { text.add("board {plank.size()} {plank.wood.text}\n") }
  for knot in design_from(@bowl).knots {
    keyword = if knot.is_corner { "corner" } else { "point" }
    text.add("{keyword} {mm(knot.at.radius)} {mm(knot.at.height)}\n")
  }

  text
}

// The board for a ring, found the slow way.
fn Pattern.board_for(self, width: Int, thickness: Int, wood: Wood?) -> Text {
  var best: (Int, Int, Text)? = none
  for plank in @planks() {
    (wide, thick) = (Int(plank.width), Int(plank.thickness else @bowl.board_thickness))
    if wide < width or thick < thickness { continue }
    if wood is some(asked) and asked != plank.wood { continue }
    if best is some((best_wide, best_thick, _)) and (best_wide, best_thick) <= (wide, thick) {
      continue
    }

    best = (wide, thick, "{plank.size()} {plank.wood.text}")
  }

  (best else panic("the last boards suit any ring")).2
}

fn expect_made_as_asked(pattern: Pattern, printed: Str) {
  bowl = pattern.bowl
  rows = ring_rows(printed)
  expect rows.size == pattern.rings().size
  var made = List<GluedRing>(), bottom = -bowl.margin
  for index, wish in pattern.rings() {
    row = rows[index]
    thickness = wish.thickness else bowl.board_thickness
    top = bottom + thickness
    expect row.text("From") == mm(bottom) and row.text("To") == mm(top)
    expect row.text("Thick") == mm(thickness)

    width = row.length("Width")
    expect row.text("Board") == pattern.board_for(width, thickness, wish.wood else pattern.wood)

    if wish.is_disc {
      expect row.text("Blocks") == "disc" and row.text("Inner") == "solid"
      expect width == 2 * row.length("Outer")
      expect 0 <= row.length("Strip") - width - 2 * bowl.kerf < 1000
      made.push(saw_disc(row))
    } else {
      count = wish.count else bowl.count
      expect row.text("Blocks") == "{count}"
        and row.text("Angle") == cutting_table.angle_text(count)
      expect_strip_yields_blocks(row, count, bowl.kerf)
      made.push(glue_blocks(row, count))
    }

    bottom = top
  }

  expect printed.contains(", {mm(bottom + bowl.margin)} high\nSaw ")
  expect_curve_in_wood(made, design_from(bowl))
}

test "following the table makes each ring as asked, with the curve and its margin in the wood" (
  pattern: Pattern,
) {
  expect_made_as_asked(pattern, cutting_table.text(plan.make(design_file.parse(pattern.text()))))
}

// How far past its Outer a ring's blocks are to reach. The last boards are still wide enough.
type Overhang = Int where -3000 <= it <= 50_000

test "an edge is kept exactly and changes no other ring, or is refused for being too short" (
  pattern: Pattern,
  which: u8,
  overhang: Overhang,
) {
  before = plan.make(design_file.parse(pattern.text()))
  index = Int(which) % before.rings.size
  :blocks(count, _) = before.rings[index].cut else return

  outer = before.rings[index].limits.outer
  slope = 2.0 * saw_tangent(count)
  edge = max((slope * F64(outer + overhang)).round().to_int() else panic("it's finite"), 100)
  wanted = design_file.parse("ring {index + 1} edge {mm(edge)}\n{pattern.text()}")

  if F64(edge) < slope * F64(outer) {
    expect plan.make(wanted) fails Misfit { line: 1, reason: :edge_too_short(ring, _) }
      and ring == index + 1
    return
  }

  printed = cutting_table.text(plan.make(wanted))
  expect_made_as_asked(pattern, printed)

  (rows, old_rows) = (ring_rows(printed), ring_rows(cutting_table.text(before)))
  expect rows[index].length("Long edge") == edge
  for title in ["Ring", "From", "To", "Thick", "Blocks", "Angle", "Inner", "Outer"] {
    expect rows[index].text(title) == old_rows[index].text(title)
  }

  expect rows[..index] == old_rows[..index] and rows[index + 1..] == old_rows[index + 1..]
}
