import ./design

fn cup_section(board_name: Str) -> Text {
  cup = "wall 8\nblocks 12\nthickness 20\npoint 50 0\npoint 50 38\nboard 60 {board_name}"
  svg(plan.make(design.parse(cup)))
}

// The value of the first attribute that follows `start`, which ends with its opening quote.
fn value_after(text: Str, start: Str) -> Text {
  (_, some(rest)) = text.cut_text(start) else panic("there's no {start}")
  rest.cut('"').0
}

test "a unit of the drawing is a millimeter on paper" {
  drawn = cup_section("")
  size = "{value_after(drawn, ` width="`)} {value_after(drawn, ` height="`)}"
  expect size == "{value_after(drawn, `viewBox="0 0 `).replace(" ", "mm ")}mm"
  expect drawn.contains(`h100.0M`)
}

test "each ring is drawn at its limits" {
  drawn = cup_section("")
  expect drawn.contains(`<rect x="0.0" y="-17.0" width="53.0" height="20.0"`)
  expect drawn.contains(`<rect x="39.0" y="-37.0" width="14.0" height="20.0"`)
  expect drawn.contains(`<rect x="39.0" y="-57.0" width="14.0" height="20.0"`)
}

test "the wall is drawn with its floor, and the margin around it" {
  drawn = cup_section("")
  wall = value_after(drawn, `class="wall" points="`).words().list()
  margin = value_after(drawn, `class="margin" points="`).words().list()
  for at in ["0.0,0.0", "50.0,0.0", "50.0,-38.0", "42.0,-38.0", "42.0,-8.1", "0.0,-8.0"] {
    expect wall.has(at)
  }

  for at in ["0.0,3.0", "53.0,0.0", "53.0,-38.0", "39.0,-38.0", "39.0,-11.1", "0.0,-11.0"] {
    expect margin.has(at)
  }
}

test "a board's name can't break the file" {
  expect cup_section("<oak> & ash").contains("&lt;oak&gt; &amp; ash")
}
