import ./design_file
import ./paper { Place, Shape }
import ./samples { Bowl, Name, cup_from, design_from }
import ./slices { Radius }

test "each ring has a circle through the corners of its blocks" {
  // With six blocks, the circle's radius is the long edge: 2 * 53 * tan 30 = 61.2, rounded up.
  cup = "wall 8\nblocks 6\nthickness 20\npoint 50 0\npoint 50 38\nboard 60"
  drawn = svg(plan.make(design_file.parse(cup)))
  expect drawn.count(`<circle class="gluing" r="61.2"`) == 3
  expect drawn.contains("Ring 3, circle 122.4 across")
  expect drawn.contains("6 blocks, 61.2 × 19.3, at 30°, board 60.0")
  expect drawn.count("Z") == 18
}

test "the captions of a ring-by-ring design give the thickness" {
  cup = "wall 8\nblocks 6\nthickness 20\npoint 50 0\npoint 50 38\nboard 60x25"
  expect svg(plan.make(design_file.parse(cup)))
    .contains("6 blocks, 61.2 × 19.3, 20.0 thick, at 30°, board 60.0x25.0")
}

test "every other ring is turned by half a block" {
  radii = Joint { inner: 10_000, outer: 20_000 }
  expect block_outlines(radii, 4, 0.0).starts_with("M10.0,0.0 20.0,0.0 0.0,20.0 0.0,10.0Z")
  expect block_outlines(radii, 4, 1.0).starts_with("M7.071,7.071 14.142,14.142 -14.142,14.142 ")
}

fn position(text: Str) -> (F64, F64) {
  (x, some(y)) = text.cut(',') else panic("a position has a comma")
  (x.to_float() else panic("x is a number"), y.to_float() else panic("y is a number"))
}

fn micrometers_between(a: Str, b: Str) -> F64 {
  ((ax, ay), (bx, by)) = (position(a), position(b))
  1000.0 * (ax - bx).hypot(ay - by)
}

test "the drawn blocks are the table's size, and each meets the next all the way around" (
  count: Count,
  a: Radius,
  b: Radius,
) {
  block = blocks.Miter(count).block(min(a, b), max(a, b))
  path = block_outlines(joint(block, count), count, each(0.0, 1.0, 0.3))
  outlines = path.split('M').list()[1..].map(outline => copy outline.trim_suffix("Z"))
  expect outlines.size == count
  for index, outline in outlines {
    corners = outline.words().list()
    next = outlines[(index + 1) % count].words().list()
    expect (micrometers_between(corners[1], corners[2]) - F64(block.long_edge)).abs() < 3.0
    expect (micrometers_between(corners[0], corners[3]) - F64(block.short_edge)).abs() < 5.0
    expect micrometers_between(corners[2], next[1]) < 1.5
    expect micrometers_between(corners[3], next[0]) < 1.5
  }
}

// The blocks stand around `center` at the table's size, the first one at the angle `turn`.
fn expect_blocks(outlines: [Shape], center: Place, block: Block, turn: F64) {
  half = pi / F64(outlines.size)
  outer_face = F64(block.long_edge) / 2.0 / half.tan()
  inner_face = max(outer_face - F64(block.width), 0.0)
  for index, outline in outlines {
    middle = turn + half * F64(2 * index + 1)
    expect outline.points.size == 4
    for corner, (face, side) in [
      (inner_face, -1.0),
      (outer_face, -1.0),
      (outer_face, 1.0),
      (inner_face, 1.0),
    ] {
      along = side * face * half.tan()
      wanted = Place {
        x: center.x + face * middle.cos() - along * middle.sin(),
        y: center.y + face * middle.sin() + along * middle.cos(),
      }

      expect outline.points[corner].distance(wanted) < 1.5
    }
  }
}

fn first_shared_multiple(a: Int, b: Int) -> Int {
  var multiple = a
  while multiple % b != 0 { multiple += a }
  multiple
}

// The joint nearest to `angle`, in a ring that has one at `turn`.
fn nearest_joint(turn: F64, count: Count, angle: F64) -> F64 {
  block = 2.0 * pi / F64(count)
  turn + block * ((angle - turn) / block).round()
}

fn take_first(edit shapes: List<Shape>, count: Int) -> List<Shape> {
  rest = shapes.split_off(count)
  replace(edit shapes, rest)
}

fn expect_full_size_templates(made: Plan) {
  printed = paper.print(svg(made))
  expect printed.holds_everything() and printed.has_ruler()

  var circles = printed.all(:circle), outlines = printed.all(:outline)
  texts = printed.all(:text)

  var earlier = List<(Place, F64)>(), below: Count? = none, turn = 0.0
  for index, ring in made.rings {
    number = index + 1
    own = take_first(edit circles, if ring.cut is :disc(_) { 2 } else { 3 })
    gluing = own[own.size - 1]
    center = gluing.points[0]
    var radius = F64(ring.limits.outer)
    if ring.cut is :blocks(count, block) {
      radius = F64(block.long_edge) / 2.0 / (pi / F64(count)).sin()
      expect own[0].is_circle(center, F64(ring.limits.inner)) and own[0].stroke == "#d8402f"
      expect own[1].is_circle(center, F64(ring.limits.outer)) and own[1].stroke == "#d8402f"

      drawn = take_first(edit outlines, count)
      turn = if below is some(other) {
        turn + pi / F64(first_shared_multiple(other, count))
      } else {
        0.0
      }

      start = if made.design.is_ring_by_ring() {
        nearest_joint(turn, count, drawn[0].points[1].angle_around(center))
      } else {
        pi * F64(index % 2) / F64(count)
      }

      expect_blocks(drawn, center, block, start)
      below = count
    } else {
      expect own[0].is_circle(center, radius)
      below = none
    }

    expect gluing.is_circle(center, radius) and gluing.stroke == "#1f5fa8"

    // The sheet's title and key come first, and then two lines under each template.
    (caption, sizes) = (texts[2 * number], texts[2 * number + 1])
    across = caption.words.trim_prefix("Ring {number}, circle ").trim_suffix(" across").to_float()
    expect across is some(millimeters) and (1000.0 * millimeters - 2.0 * radius).abs() < 51.1
    expect sizes.words == sizes_text(ring, made.design.is_ring_by_ring())
    expect sizes.text_length() / 2.0 < min(center.x, printed.width - center.x)
    expect [caption, sizes].all(line => line.points[0].distance(gluing.points[2]) < 12_000.0)

    expect texts.all(line => line.points[0].distance(center) > radius)
    expect earlier.all(((other, its_radius)) => center.distance(other) > radius + its_radius)
    earlier.push((center, radius))
  }

  expect circles.is_empty() and outlines.is_empty()
}

// Thin boards would make thousands of blocks, and a slow test.
type FewRings = Bowl where it.board_thickness >= 3000

test "on paper, every template is full size, whole and clear of the others" (bowl: FewRings) {
  expect_full_size_templates(plan.make(design_from(bowl)))
}

// A cylinder 1 m across, with a ring for each count.
fn drum(counts: [Count]) -> Plan {
  var text =
    "wall 8\nblocks 12\nthickness 20\npoint 500 0\npoint 500 {20 * counts.size - 6}\nboard 999"
  for index, count in counts { text.add("\nring {index + 1} blocks {count}") }
  plan.make(design_file.parse(text))
}

// The angle of each joint on each template, in degrees.
fn joints_on_paper(made: Plan) -> List<List<F64>> {
  var templates = List<List<F64>>(), corners = List<Place>()
  for shape in paper.print(svg(made)).shapes {
    if shape.kind is :outline { corners.push(shape.points[1]) }
    if shape.class == "gluing" {
      center = shape.points[0]
      templates.push(corners.map(at => at.angle_around(center).to_degrees()))
      corners.clear()
    }
  }

  templates
}

test "each template is turned from the one below, and the turns add up" {
  // The turns are 7.5, 7.5, 3.75 and 11.25 degrees, and the last 30 is a whole block and 7.5.
  firsts = joints_on_paper(drum([12, 24, 12, 16, 16])).map(joints => joints[0].round_to(2))
  expect firsts == [0.0, 7.5, 15.0, 18.75, 7.5]
}

test "a disc's template is a circle, and the ring above it isn't turned" {
  cup = "wall 8\nblocks 12\nthickness 10\npoint 50 0\npoint 50 44\nboard 106 oak"
  made = plan.make(design_file.parse("{cup}\nring 3 disc"))
  expect_full_size_templates(made)
  expect svg(made).contains("Ring 3, circle 106.0 across")
  expect svg(made).contains("one solid disc, 10.0 thick, board 106.0 oak")
  expect joints_on_paper(made).map(joints => joints.first().map(angle => angle.round_to(2)))
    == [0.0, 15.0, none, 0.0, 15.0]
}

// What is drawn for each ring, wherever it lies on the sheet.
fn templates_in(drawn: Str) -> List<Text> {
  drawn.split_text(`<g transform="translate(`).list()[2..].map(group => {
    (_, some(inside)) = group.cut('>') else panic("a tag is closed")
    copy inside.cut_text("\n</g>").0
  })
}

// The cup's rings need 51.047.
type CupEdge = Int where 51_047 <= it <= 9_000_000

test "a template has the edge that its ring was given, and the others stay as they were" (
  edge: CupEdge,
) {
  cup = "wall 8\nblocks 7\nthickness 20\npoint 50 0\npoint 50 38\nboard 60x20\nboard 10000"
  given = each(0..3)
  made = plan.make(design_file.parse("{cup}\nring {given + 1} edge {mm(edge)}"))
  expect_full_size_templates(made)

  drawn = svg(made)
  for outline in paper.print(drawn).all(:outline)[7 * given..7 * given + 7] {
    expect (outline.points[1].distance(outline.points[2]) - F64(edge)).abs() < 2.0
  }

  before = templates_in(svg(plan.make(design_file.parse(cup))))
  after = templates_in(drawn)
  expect after[given].contains(">7 blocks, {mm(edge)} × ")
  expect after[..given] == before[..given] and after[given + 1..] == before[given + 1..]
}

type Counts = List<Count> where 2 <= it.size <= 5

fn expect_staggered(made: Plan) {
  templates = joints_on_paper(made)
  for index in 1..templates.size {
    for upper in templates[index] {
      // A micrometer on the paper is about 0.0001 degrees.
      expect templates[index - 1].all(lower => 0.001 < (upper - lower).floor_mod(360.0) < 359.999)
    }
  }
}

test "on paper, no joint lies over a joint of the ring below" (counts: Counts) {
  expect_staggered(drum(counts))
  expect_full_size_templates(drum(counts))
}

test "joints miss each other even where the counts make them closest" {
  expect_staggered(drum([360, 359, 360, 180, 3, 360, 360]))
}

test "the sheet holds every template, however full its last row is" {
  rings = each(1..=10)
  flared = "wall 8\nblocks 7\nthickness 20\npoint 40 0\npoint 150 {20 * rings - 6}\nboard 200"
  made = plan.make(design_file.parse(flared))
  expect made.rings.size == rings
  expect_full_size_templates(made)
}

test "captions keep clear of each other and of the edges, whatever the board is called" (
  name: Name,
) {
  cup = cup_from(name) else return
  printed = paper.print(svg(plan.make(cup)))
  texts = printed.all(:text)
  (left, right) = (texts[3], texts[5])
  expect left.text_length() / 2.0 < left.points[0].x
  expect (left.text_length() + right.text_length()) / 2.0 < right.points[0].x - left.points[0].x
  expect right.text_length() / 2.0 < printed.width - right.points[0].x
}
