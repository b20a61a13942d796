// The lemmas about the terms in safety.stet, and the arithmetic that they rest on.
part of safety

// Moving exact limits by less than `step` leaves at most that much to spare.
pub proof fn stays_snug(
  surface: [Piece],
  wall: Wall,
  exact: Slice,
  rounded: Slice,
  above: Slice?,
  step: Int,
) {
  require is_snug(surface, wall, exact, above, 1)
  require rounded.bottom == exact.bottom, rounded.top == exact.top
  require exact.inner - rounded.inner < step, rounded.outer < max(exact.outer, 1) + step
  claim is_snug(surface, wall, rounded, above, step)
}

// The triangle inequality: the margin of a wall is within thickness + margin of the surface.
pub proof fn distances_add(piece: Piece, wood: Spot, spot: Spot, thickness: Int, margin: Int) {
  require thickness >= 0, margin >= 0
  require is_near(piece, wood, thickness), is_within(wood, spot, margin)
  claim is_near(piece, spot, thickness + margin)

  spec a = beyond(piece.inner, piece.outer, wood.radius)
  spec b = beyond(piece.low, piece.high, wood.height)
  spec c = max(wood.radius - spot.radius, spot.radius - wood.radius)
  spec d = max(wood.height - spot.height, spot.height - wood.height)
  moves_add(a, b, thickness, c, d, margin)
}

pub proof fn moves_add(a: Int, b: Int, first: Int, c: Int, d: Int, second: Int) {
  require first >= 0, second >= 0, fits(a, b, first), fits(c, d, second)
  claim fits(a + c, b + d, first + second)

  spec (dot, cross) = (a * c + b * d, a * d - b * c)

  // Lagrange's identity, which shows that the dot product is at most first * second.
  prove dot * dot + cross * cross == (a * a + b * b) * (c * c + d * d)
  products_grow(a * a + b * b, c * c + d * d, first * first, second * second)
  side_is_shorter(dot, cross, first * second)
}

pub proof fn products_grow(a: Int, b: Int, larger_a: Int, larger_b: Int) {
  require 0 <= a <= larger_a, 0 <= b <= larger_b
  claim a * b <= larger_a * larger_b
}

pub proof fn side_is_shorter(across: Int, up: Int, distance: Int) {
  require distance >= 0, fits(across, up, distance)
  claim across <= distance
}
