// The plan as text, to take to the saw.
import unicode
import ./blocks { Count }
import ./brim
import ./design { Board }
import ./length { mm, rounded_mm }
import ./plan { Plan, Ring }
import ./slices

const instructions = """
  Heights are from the foot, and Inner and Outer are radii. Rip each strip to its Width, cut to
  the Long edge, and flip the strip after every cut. Add to each Strip what you need to hold it.
  """

const thin_brim_note = "The rim is cut off level, which leaves the brim thinner than the wall."

pub fn text(plan: Plan) -> Text {
  "{summary(plan)}\n\n{ring_table(plan)}\n{instructions}\n\n{board_table(plan)}\n{saving(plan)}\n"
}

fn summary(plan: Plan) -> Text {
  design = plan.design
  widest = plan.surface.max_by(piece => piece.outer) else panic("a bowl has a surface")
  across = mm(2 * widest.outer)
  high = mm(slices.rim_height(plan.surface))
  rings = plan.rings.size.with_noun("ring", "rings")
  lines = """
    Bowl   {across} mm across, {high} high, wall {mm(design.wall.thickness)}, margin {mm(design.wall.margin)}
    Blank  {rings} of {design.blocks_per_ring} blocks, {mm(design.board_thickness)} thick
    Saw    {angle_text(design.blocks_per_ring)} off square at both ends, kerf {mm(design.kerf)}
    """
  has_thin_brim = brim.is_thin(design.knots, design.wall.thickness)
  if has_thin_brim { "{lines}\nNote   {thin_brim_note}" } else { lines }
}

// A rounded angle wouldn't quite close the circle, so the exact one is given beside it.
pub fn angle_text(count: Count) -> Text {
  angle = blocks.saw_angle(count)
  digits = angle.text().without_trailing_zeros()
  if angle * count == 180 { "{digits}°" } else { "{digits}° (exactly 180°/{count})" }
}

fn ring_table(plan: Plan) -> Text {
  var rows: List<List<Text>> = [
    ["Ring", "From", "To", "Inner", "Outer", "Width", "Long edge", "Short edge", "Strip", "Board"],
  ]
  for index, ring in plan.rings { rows.push(ring_row(index + 1, ring)) }
  unicode.format_table(rows, List.filled(rows[0].size - 1, unicode.Align.right))
}

fn ring_row(number: Int, ring: Ring) -> List<Text> {
  [
    "{number}",
    mm(ring.limits.bottom),
    mm(ring.limits.top),
    if ring.limits.inner == 0 { "solid" } else { mm(ring.limits.inner) },
    mm(ring.limits.outer),
    mm(ring.block.width),
    mm(ring.block.long_edge),
    rounded_mm(ring.block.short_edge),
    whole_mm(ring.strip_length),
    board_text(ring.board),
  ]
}

pub fn board_text(board: Board) -> Text {
  var text = mm(board.width)
  if board.thickness is some(thickness) { text.add("x{mm(thickness)}") }
  if not board.name.is_empty() { text.add(" {board.name}") }
  text
}

// How much of each board the plan uses, from the narrowest up.
fn board_table(plan: Plan) -> Text {
  var totals = Map<Text, Int>()
  for ring in plan.rings.sorted_by(ring => ring.board.width) {
    totals.get_or_insert(board_text(ring.board), 0) += ring.strip_length
  }

  var rows: List<List<Text>> = [["Board", "Length"]]
  for board, total in totals { rows.push([board, whole_mm(total)]) }
  unicode.format_table(rows, [:left, :right])
}

fn saving(plan: Plan) -> Text {
  flipped = plan.rings.sum(ring => ring.strip_length)
  saved = plan.rings.sum(ring => ring.unflipped_length) - flipped
  "That is {whole_mm(flipped)} mm of strip in all. Flipping saves {whole_mm(saved)} mm."
}

fn whole_mm(micrometers: Int) -> Text { mm(micrometers).without_trailing_zeros() }

expect angle_text(12) == "15°"
expect angle_text(18) == "10°"
expect angle_text(32) == "5.625°"
expect angle_text(7) == "25.7143° (exactly 180°/7)"
expect board_text(Board { width: 28_000, thickness: 6000, name: "padauk" }) == "28.0x6.0 padauk"
expect whole_mm(600_000) == "600"
