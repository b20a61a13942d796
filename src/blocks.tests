import ./samples { saw_tangent }

expect saw_angle(12) == 15
expect saw_angle(64) == 2.8125
expect saw_angle(7) == 25.7143

test "twelve blocks, worked by hand" {
  // 200 * tan 15 = 53.59, which rounds up to 53.6 and puts the outer face at 100.02.
  // 100.02 - 80 * cos 15 = 22.74, and 53.6 - 2 * 22.8 * tan 15 = 41.382.
  miter = Miter(12)
  block = miter.block(80_000, 100_000)
  expect block == Block { long_edge: 53_600, short_edge: 41_382, width: 22_800 }

  // 53.6 + 11 * 47.491 + 13 * 3 / cos 15 = 616.4, and 12 * 53.6 + 40.4 = 683.6.
  expect miter.strip_length(block, 3000) == 617_000
  expect miter.unflipped_length(block, 3000) == 684_000
}

test "a solid ring is made of wedges" {
  expect Miter(6).block(0, 50_000) == Block { long_edge: 57_800, short_edge: 0, width: 50_100 }
}

test "a long edge that is rounded up makes the block wider too" {
  // 1.745 rounds up to 1.8, which moves the outer face from 100 out to 103.13.
  expect Miter(360).block(90_000, 100_000).width == 13_200
}

test "a chosen edge isn't rounded, and the width follows from it" {
  // 60 / 2 / tan 15 = 111.96, less 80 * cos 15 is 34.69, and 60 - 2 * 34.7 * tan 15 = 41.405.
  expect Miter(12).block(80_000, 100_000, edge: 60_000)
    == Block { long_edge: 60_000, short_edge: 41_405, width: 34_700 }
  expect Miter(12).block(0, 48_600, edge: 28_575)
    == Block { long_edge: 28_575, short_edge: 0, width: 53_400 }
}

test "the shortest edge reaches the outer limit, with about a micrometer to spare at most" (
  count: Count,
  outer: Radius,
) {
  needed = 2.0 * F64(outer) * saw_tangent(count)
  expect 0.0 <= F64(Miter(count).shortest_edge(outer)) - needed < 1.1
}

test "four blocks make a square that is exactly twice the outer limit" (
  outer: Radius,
  edge: Dimension,
) {
  expect Miter(4).shortest_edge(outer) == 2 * outer

  rounded = outer - outer % 100
  expect Miter(4).block(0, rounded)
    == Block { long_edge: 2 * rounded, short_edge: 0, width: rounded }
  expect Miter(4).block(0, edge / 2, edge).width == 100 * edge.ceil_div(200)
}

test "the bounds on a miter are true for every count" {
  for count in 3..=360 {
    miter = Miter(count)
    angle = (180.0 / F64(count)).to_radians()
    if count == 4 {
      expect miter.tan_low == 1_000_000_000 and miter.tan_high == 1_000_000_000
    } else {
      expect F64(miter.tan_low) < 1e9 * angle.sin() / angle.cos() < F64(miter.tan_high)
    }

    expect F64(miter.cos_low) < 1e9 * angle.cos()
  }
}

test "blocks cut to size and glued up cover the ring, and smaller ones wouldn't" (
  count: Count,
  a: Radius,
  b: Radius,
) {
  (inner, outer) = (min(a, b), max(a, b))
  block = Miter(count).block(inner, outer)
  angle = pi / F64(count)
  outer_face = F64(block.long_edge) / 2.0 / saw_tangent(count)
  hole = (outer_face - F64(block.width)) / angle.cos()
  expect block.long_edge % 100 == 0 and block.width % 100 == 0
  expect outer_face >= F64(outer) and hole <= F64(inner)
  expect F64(block.long_edge - 101) / 2.0 / saw_tangent(count) < F64(outer)
  expect (outer_face - F64(block.width - 105)) / angle.cos() > F64(inner)
}

test "the blocks can be laid out along their strip" (
  count: Count,
  a: Radius,
  b: Radius,
  kerf: Length,
) {
  miter = Miter(count)
  block = miter.block(min(a, b), max(a, b))
  angle = pi / F64(count)
  long = F64(block.long_edge)
  short = max(long - 2.0 * F64(block.width) * saw_tangent(count), 0.0)
  cut = F64(kerf) / angle.cos()

  // How much is used along each edge of the strip, which starts with a square end.
  var near = cut, far = cut + (long - short) / 2.0
  for index in 0..count {
    near += cut + if index % 2 == 0 { long } else { short }
    far += cut + if index % 2 == 0 { short } else { long }
  }

  strip = miter.strip_length(block, kerf)
  expect max(near, far) <= F64(strip) < max(near, far) + 2000.0
  expect strip <= miter.unflipped_length(block, kerf)
}
