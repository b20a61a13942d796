// Does with a printed table what a turner would: reads it, saws up the strips and glues up the
// rings. It works in micrometers, from the printed numbers alone.
import math { pi, tau }
import ./blocks { Count }
import ./design { Design }
import ./samples { saw_tangent }

// A row's cells, by the titles of their columns.
pub data Row { cells: Map<Text, Text> }

pub fn Row.text(self, title: Str) -> Text {
  @cells.get(title) else panic("there's no column {title}")
}

pub fn Row.length(self, title: Str) -> Int {
  cell = @text(title)
  if title == "Inner" and cell == "solid" { return 0 }

  millimeters = cell.to_float() else panic("{cell} isn't a number")
  (1000.0 * millimeters).round().to_int() else panic("{cell} isn't a length")
}

pub fn ring_rows(printed: Str) -> List<Row> { rows_under("Ring ", printed) }

pub fn board_rows(printed: Str) -> List<Row> { rows_under("Board ", printed) }

// Reads the paragraph whose heading begins with `start`.
fn rows_under(start: Str, printed: Str) -> List<Row> {
  paragraph = printed.split_text("\n\n").first_where(each => each.starts_with(start))
    else panic("there's no heading {start}")
  lines = paragraph.lines().map(line => cells_of(line))
  titles = lines[0]
  lines[1..].map(cells => {
    expect cells.size == titles.size
    Row { cells: Map.of_pairs(List.filled_by(titles.size, at => (titles[at], cells[at]))) }
  })
}

// A cell may have single spaces in it.
fn cells_of(line: Str) -> List<Text> {
  line.split_text("  ").map(cell => "{cell.trim()}").filter(cell => not cell.is_empty())
}

// The row's strip can be sawn into its blocks, and less than 2 mm is left over.
pub fn expect_strip_yields_blocks(row: Row, count: Count, kerf: Int) {
  (width, long_edge) = (F64(row.length("Width")), F64(row.length("Long edge")))
  cut = F64(kerf) / (pi / F64(count)).cos()

  // After a flip, the next long edge starts back at the heel of the last cut.
  slant = min(width * saw_tangent(count), long_edge / 2.0)
  var left = F64(row.length("Strip")) - cut - slant
  for _ in 0..count { left += slant - long_edge - cut }
  expect 0.0 <= left < 2000.0
}

// The wood that a turner gets by following a row.
pub data GluedRing { bottom: F64, top: F64, hole: F64, outer_face: F64 }

pub fn glue_blocks(row: Row, count: Count) -> GluedRing {
  outer_face = F64(row.length("Long edge")) / 2.0 / saw_tangent(count)
  hole = (outer_face - F64(row.length("Width"))) / (pi / F64(count)).cos()
  GluedRing { bottom: F64(row.length("From")), top: F64(row.length("To")), hole, outer_face }
}

pub fn saw_disc(row: Row) -> GluedRing {
  outer_face = F64(row.length("Width")) / 2.0
  GluedRing { bottom: F64(row.length("From")), top: F64(row.length("To")), hole: 0.0, outer_face }
}

// Walks around each knot at the margin's distance, and again a wall's thickness straight in.
pub fn expect_curve_in_wood(rings: [GluedRing], design: Design) {
  margin = F64(design.wall.margin)
  for knot in design.knots {
    for depth in [0, Int(design.wall.thickness)] {
      for step in 0..24 {
        angle = tau * F64(step) / 24.0
        radius = F64(max(knot.at.radius - depth, 0)) + margin * angle.cos()
        expect is_in_wood(rings, radius.abs(), F64(knot.at.height) + margin * angle.sin())
      }
    }
  }
}

// Whether a circle around the axis is in the wood all the way around, give or take float error.
fn is_in_wood(rings: [GluedRing], radius: F64, height: F64) -> Bool {
  rings.any(ring => {
    ring.bottom - 0.001 <= height <= ring.top + 0.001 and ring.hole <= radius <= ring.outer_face
  })
}
