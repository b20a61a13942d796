import ./design_file
import ./paper { Paper, Place }
import ./samples { Bowl, Name, cup_from, design_from }

fn cup_section(board_name: Str) -> Text {
  cup = "wall 8\nblocks 12\nthickness 20\npoint 50 0\npoint 50 38\nboard 60 {board_name}"
  svg(plan.make(design_file.parse(cup)))
}

// The value of the first attribute that follows `start`, which ends with its opening quote.
fn value_after(text: Str, start: Str) -> Text {
  (_, some(rest)) = text.cut_text(start) else panic("there's no {start}")
  rest.cut('"').0
}

test "a unit of the drawing is a millimeter on paper" {
  drawn = cup_section("")
  size = "{value_after(drawn, ` width="`)} {value_after(drawn, ` height="`)}"
  expect size == "{value_after(drawn, `viewBox="0 0 `).replace(" ", "mm ")}mm"
  expect drawn.contains(`h100.0M`)
}

test "each ring is drawn at its limits" {
  drawn = cup_section("")
  expect drawn.contains(`<rect x="0.0" y="-17.0" width="53.0" height="20.0"`)
  expect drawn.contains(`<rect x="39.0" y="-37.0" width="14.0" height="20.0"`)
  expect drawn.contains(`<rect x="39.0" y="-57.0" width="14.0" height="20.0"`)
}

test "each ring is drawn at its own height, and a disc from the axis out" {
  cup = "wall 8\nblocks 12\nthickness 20\npoint 50 0\npoint 50 38\nboard 106"
  drawn = svg(plan.make(design_file.parse("{cup}\nring 2 disc thickness 6")))
  expect drawn.contains(`<rect x="0.0" y="-23.0" width="53.0" height="6.0"`)
  expect drawn.contains(`<rect x="39.0" y="-43.0" width="14.0" height="20.0"`)
}

test "the wall is drawn with its floor, and the margin around it" {
  drawn = cup_section("")
  wall = value_after(drawn, `class="wall" points="`).words().list()
  margin = value_after(drawn, `class="margin" points="`).words().list()
  for at in ["0.0,0.0", "50.0,0.0", "50.0,-38.0", "42.0,-38.0", "42.0,-8.1", "0.0,-8.0"] {
    expect wall.has(at)
  }

  for at in ["0.0,3.0", "53.0,0.0", "53.0,-38.0", "39.0,-38.0", "39.0,-11.1", "0.0,-11.0"] {
    expect margin.has(at)
  }
}

test "a board's name can't break the file" {
  expect cup_section("<oak> & ash").contains("&lt;oak&gt; &amp; ash")
}

// Where the axis meets the underside of the foot. The axis is the first line, and is drawn 3 mm
// past the blank.
fn foot_center(printed: Paper, margin: Int) -> Place {
  axis = printed.all(:line)[0].points
  expect axis[0].x == axis[1].x
  axis[1].moved(0, -margin - 3000)
}

test "on paper, each ring is full size on both sides of the axis, beside its label" (bowl: Bowl) {
  made = plan.make(design_from(bowl))
  printed = paper.print(svg(made))
  expect printed.holds_everything() and printed.has_ruler()

  foot = foot_center(printed, bowl.margin)
  (boxes, texts) = (printed.all(:rect), printed.all(:text))
  expect boxes.size == 2 * made.rings.size
  for index, ring in made.rings {
    limits = ring.limits
    for half, side in [1, -1] {
      corners = boxes[half * made.rings.size + index].points
      expect corners[0].is_at(foot.moved(side * limits.inner, -limits.top))
      expect corners[1].is_at(foot.moved(side * limits.outer, -limits.bottom))
    }

    caption = texts[2 + index]  // The sheet's title and key come first.
    expect caption.words
      == "{index + 1}: {mm(limits.inner)} to {mm(limits.outer)}, board {mm(ring.board.width)}"
    expect F64(limits.bottom) < foot.y - caption.points[0].y < F64(limits.top)
    expect boxes.all(each => each.points[1].x < caption.points[0].x)
    expect caption.points[0].x + caption.text_length() < printed.width
  }

  // The wall and its margin are inside the boxes, and the left half mirrors the right.
  polygons = printed.all(:polygon)
  expect polygons.map(each => copy each.class) == ["margin", "wall", "margin", "wall"]
  for which, right in polygons[..2] {
    for index, point in right.points {
      expect polygons[2 + which].points[index].is_at(Place {
        x: 2.0 * foot.x - point.x,
        y: point.y,
      })

      expect boxes.any(each => is_between(each.points[0], point, each.points[1]))
    }
  }
}

fn is_between(first: Place, point: Place, last: Place) -> Bool {
  first.x - 0.01 <= point.x <= last.x + 0.01 and first.y - 0.01 <= point.y <= last.y + 0.01
}

test "on paper, a sloping wall and its margin are as thick as in the design" {
  sloping = "wall 6\nmargin 2\nblocks 12\nthickness 20\npoint 30 0\npoint 60 40\nboard 90"
  printed = paper.print(svg(plan.make(design_file.parse(sloping))))
  foot = foot_center(printed, 2000)
  for which, margin in [2000.0, 0.0] {
    points = printed.all(:polygon)[which].points
    expect (points[0].y - foot.y - margin).abs() < 0.01
    expect (foot.y - points[points.size / 2].y - 40_000.0 - margin).abs() < 0.01
    for index, point in points {
      (radius, height) = (point.x - foot.x, foot.y - point.y)
      if index > 0 { expect (point.y - points[index - 1].y).abs() < 100.01 }
      if height < 9000.0 or height > 38_000.0 { continue }  // That's the floor or the rim.

      outside_surface = 0.8 * (radius - 30_000.0) - 0.6 * height
      wanted = if index < points.size / 2 { margin } else { -6000.0 - margin }
      expect (outside_surface - wanted).abs() < 30.0
    }
  }
}

test "the sheet widens to hold a long label" {
  printed = paper.print(cup_section("quartersawn white oak from the rack by the door"))
  expect printed.all(:text).all(line => line.points[0].x + line.text_length() < printed.width)
}

test "the sheet holds a label in wide capitals" {
  printed = paper.print(cup_section("W".repeat(30)))
  caption = printed.all(:text)[2]

  // In Helvetica, "1: 0.0 to 53.0, board 60.0 " is 40 mm long, and each W adds 3.3.
  expect caption.points[0].x + 40_000.0 + 30.0 * 3300.0 < printed.width
}

test "the sheet holds every label, whatever the board is called" (name: Name) {
  cup = cup_from(name) else return
  printed = paper.print(svg(plan.make(cup)))
  expect printed.all(:text).all(line => line.points[0].x + line.text_length() < printed.width)
}
