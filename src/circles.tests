import ./design
import ./slices { Radius }

test "each ring has a circle through the corners of its blocks" {
  // With six blocks, the circle's radius is the long edge: 2 * 53 * tan 30 = 61.2, rounded up.
  cup = "wall 8\nblocks 6\nthickness 20\npoint 50 0\npoint 50 38\nboard 60"
  drawn = svg(plan.make(design.parse(cup)))
  expect drawn.count(`<circle class="gluing" r="61.2"`) == 3
  expect drawn.contains("Ring 3, circle 122.4 across")
  expect drawn.contains("6 blocks, 61.2 × 19.3, at 30°, board 60.0")
  expect drawn.count("Z") == 18
}

test "every other ring is turned by half a block" {
  radii = Joint { inner: 10_000, outer: 20_000 }
  expect block_outlines(radii, 4, 0).starts_with("M10.0,0.0 20.0,0.0 0.0,20.0 0.0,10.0Z")
  expect block_outlines(radii, 4, 1).starts_with("M7.071,7.071 14.142,14.142 -14.142,14.142 ")
}

fn position(text: Str) -> (F64, F64) {
  (x, some(y)) = text.cut(',') else panic("a position has a comma")
  (x.to_float() else panic("x is a number"), y.to_float() else panic("y is a number"))
}

fn micrometers_between(a: Str, b: Str) -> F64 {
  ((ax, ay), (bx, by)) = (position(a), position(b))
  1000.0 * (ax - bx).hypot(ay - by)
}

test "the drawn blocks are the table's size, and each meets the next all the way around" (
  count: Count,
  a: Radius,
  b: Radius,
) {
  block = blocks.Miter(count).block(min(a, b), max(a, b))
  path = block_outlines(joint(block, count), count, each(0, 1))
  outlines = path.split('M').list()[1..].map(outline => copy outline.trim_suffix("Z"))
  expect outlines.size == count
  for index, outline in outlines {
    corners = outline.words().list()
    next = outlines[(index + 1) % count].words().list()
    expect (micrometers_between(corners[1], corners[2]) - F64(block.long_edge)).abs() < 3.0
    expect (micrometers_between(corners[0], corners[3]) - F64(block.short_edge)).abs() < 5.0
    expect micrometers_between(corners[2], next[1]) < 1.5
    expect micrometers_between(corners[3], next[0]) < 1.5
  }
}
