// The plan as text, to take to the saw.
import unicode
import ./blocks { Count }
import ./brim
import ./design { Board }
import ./length { mm, rounded_mm }
import ./plan { Plan, Ring }
import ./slices

const instructions = """
  Heights are from the foot, and Inner and Outer are radii. Rip each strip to its Width, cut to
  the Long edge, and flip the strip after every cut. Add to each Strip what you need to hold it.
  """

const ring_by_ring_instructions =
  "Plane each strip to its ring's thickness. Saw a disc from a square of its Width."

const thin_brim_note = "The rim is cut off level, which leaves the brim thinner than the wall."

pub fn text(plan: Plan) -> Text {
  var steps = "{instructions}"
  if plan.design.is_ring_by_ring() { steps.add("\n{ring_by_ring_instructions}") }
  "{summary(plan)}\n\n{ring_table(plan)}\n{steps}\n\n{board_table(plan)}\n{saving(plan)}\n"
}

fn summary(plan: Plan) -> Text {
  design = plan.design
  widest = plan.surface.max_by(piece => piece.outer) else panic("a bowl has a surface")
  across = mm(2 * widest.outer)
  high = mm(slices.rim_height(plan.surface))
  rings = plan.rings.size.with_noun("ring", "rings")
  (blank, angle) = if design.is_ring_by_ring() {
    ("{rings}, {mm(plan.rings.sum(ring => ring.limits.thickness()))} high", "each ring's Angle")
  } else {
    count = design.blocks_per_ring
    ("{rings} of {count} blocks, {mm(design.board_thickness)} thick", angle_text(count))
  }

  lines = """
    Bowl   {across} mm across, {high} high, wall {mm(design.wall.thickness)}, margin {mm(design.wall.margin)}
    Blank  {blank}
    Saw    {angle} off square at both ends, kerf {mm(design.kerf)}
    """
  has_thin_brim = brim.is_thin(design.knots, design.wall.thickness)
  if has_thin_brim { "{lines}\nNote   {thin_brim_note}" } else { lines }
}

// A rounded angle wouldn't quite close the circle, so the exact one is given beside it.
pub fn angle_text(count: Count) -> Text {
  angle = blocks.saw_angle(count)
  digits = angle.text().without_trailing_zeros()
  if angle * count == 180 { "{digits}°" } else { "{digits}° (exactly 180°/{count})" }
}

table Column | title: Str   | is_always_shown: Bool {
  ring       | "Ring"       | true
  from       | "From"       | true
  to         | "To"         | true
  thick      | "Thick"      | false
  blocks     | "Blocks"     | false
  angle      | "Angle"      | false
  inner      | "Inner"      | true
  outer      | "Outer"      | true
  width      | "Width"      | true
  long_edge  | "Long edge"  | true
  short_edge | "Short edge" | true
  strip      | "Strip"      | true
  board      | "Board"      | true
}

fn ring_table(plan: Plan) -> Text {
  columns = Column.all.filter(column => column.is_always_shown or plan.design.is_ring_by_ring())
  var rows: List<List<Text>> = [columns.map(column => "{column.title}")]
  for index, ring in plan.rings {
    rows.push(columns.map(column => cell(column, index + 1, ring)))
  }

  unicode.format_table(rows, List.filled(columns.size - 1, unicode.Align.right))
}

fn cell(column: Column, number: Int, ring: Ring) -> Text {
  match column {
    :ring => "{number}"
    :from => mm(ring.limits.bottom)
    :to => mm(ring.limits.top)
    :thick => mm(ring.limits.thickness())
    :blocks => if ring.cut is :blocks(count, _) { "{count}" } else { "disc" }
    :angle => if ring.cut is :blocks(count, _) { angle_text(count) } else { "-" }
    :inner => if ring.limits.inner == 0 { "solid" } else { mm(ring.limits.inner) }
    :outer => mm(ring.limits.outer)
    :width => mm(ring.cut.width())
    :long_edge => if ring.cut is :blocks(_, block) { mm(block.long_edge) } else { "-" }
    :short_edge => if ring.cut is :blocks(_, block) { rounded_mm(block.short_edge) } else { "-" }
    :strip => whole_mm(ring.strip_length)
    :board => board_text(ring.board)
  }
}

pub fn board_text(board: Board) -> Text {
  var text = mm(board.width)
  if board.thickness is some(thickness) { text.add("x{mm(thickness)}") }
  if not board.name.is_empty() { text.add(" {board.name}") }
  text
}

// How much of each board the plan uses, from the narrowest up.
fn board_table(plan: Plan) -> Text {
  var totals = Map<Text, Int>()
  for ring in plan.rings.sorted_by(ring => ring.board.width) {
    totals.get_or_insert(board_text(ring.board), 0) += ring.strip_length
  }

  var rows: List<List<Text>> = [["Board", "Length"]]
  for board, total in totals { rows.push([board, whole_mm(total)]) }
  unicode.format_table(rows, [:left, :right])
}

fn saving(plan: Plan) -> Text {
  flipped = plan.rings.sum(ring => ring.strip_length)
  saved = plan.rings.sum(ring => ring.unflipped_length) - flipped
  "That is {whole_mm(flipped)} mm of strip in all. Flipping saves {whole_mm(saved)} mm."
}

fn whole_mm(micrometers: Int) -> Text { mm(micrometers).without_trailing_zeros() }

expect angle_text(12) == "15°"
expect angle_text(18) == "10°"
expect angle_text(32) == "5.625°"
expect angle_text(7) == "25.7143° (exactly 180°/7)"
expect board_text(Board { width: 28_000, thickness: 6000, name: "padauk" }) == "28.0x6.0 padauk"
expect whole_mm(600_000) == "600"
