// The lemmas behind the promises in guarantees.stet.
part of guarantees

proof fn margin_is_level_with_some_ring(design: Design, wood: Spot, spot: Spot) {
  require is_within(wood, spot, design.wall.margin)
  claim if plan.make(design) returns made
      and is_in_wall(made.surface, design.wall.thickness, wood) {
    any ring in made.rings { is_level(spot, ring.limits.bottom, ring.limits.top) }
  }

  if plan.make(design) returns made and is_in_wall(made.surface, design.wall.thickness, wood) {
    spec margin = design.wall.margin
    if design.knots.first_where(knot => knot.at.height > 0) is some(raised) {
      each_knot_has_a_piece(made.surface, design.knots, raised)
    }

    prove -margin <= spot.height - wood.height <= margin
    some_ring_is_level(made.rings, design, made.rings.size, spot)
  }
}

// Each ring has some wood straight under the next one's, so their faces leave no gap between them.
proof fn neighbors_overlap(design: Design, index: Size) {
  claim if plan.make(design) returns made and index + 1 < made.rings.size {
    made.rings[index].limits.inner <= made.rings[index + 1].limits.outer
      and made.rings[index + 1].limits.inner <= made.rings[index].limits.outer
  }

  if plan.make(design) returns made and index + 1 < made.rings.size {
    spec (lower, upper) = (made.rings[index].limits, made.rings[index + 1].limits)
    starts_over_underside(made.rings, design, index)
    wall_crosses_glue_line(
      made.surface,
      design.wall,
      lower,
      upper,
      made.rings.get(index + 2)?.limits,
    )
  }
}

proof fn starts_over_underside(rings: [Ring], design: Design, index: Int) {
  require 0 <= index < rings.size,
    every at, ring in rings {
      ring.limits.bottom == plan.height_after(rings, at, design)
        and ring.limits.bottom <= ring.limits.top
    }

  claim -design.wall.margin <= rings[index].limits.bottom

  if index > 0 { starts_over_underside(rings, design, index - 1) }
}

// At some radius, there is wall or margin both just under a glue line and just over it.
proof fn wall_crosses_glue_line(
  surface: [Piece],
  wall: Wall,
  lower: Slice,
  upper: Slice,
  above: Slice?,
) {
  require curve.runs_from_axis(surface)
  require holds_wall(surface, wall, lower, upper), holds_wall(surface, wall, upper, above)
  require lower.bottom + 1 < lower.top, lower.top == upper.bottom, upper.bottom + 1 < upper.top
  require -wall.margin < lower.top, any piece in surface { lower.top < piece.high + wall.margin }
  claim lower.inner <= upper.outer and upper.inner <= lower.outer

  if surface.first_where(piece => lower.top < piece.high + wall.margin) is some(tall) {
    spec (under, over) =
      (min(max(lower.top - 1, 0), tall.high), min(max(lower.top + 1, 0), tall.high))
    curve.no_height_is_skipped(surface, under)
    curve.no_height_is_skipped(surface, over)
    if surface.first_where(piece => piece.low <= under <= piece.high) is some(a)
        and surface.first_where(piece => piece.low <= over <= piece.high) is some(b) {
      spec radius = min(a.outer, b.outer)
      spec nearer = if a.outer <= b.outer { a } else { b }
      spec (low, high) = (Spot { radius, height: under }, Spot { radius, height: over })
      prove is_near(nearer, low, wall.thickness) and is_behind(a, low)
      prove is_near(nearer, high, wall.thickness) and is_behind(b, high)
      prove is_within(low, Spot { radius, height: lower.top - 1 }, wall.margin)
      prove is_within(high, Spot { radius, height: lower.top + 1 }, wall.margin)

      // Neither of those spots is on a face, so each slice has to hold its own.
      prove lower.inner <= radius <= lower.outer and upper.inner <= radius <= upper.outer
    }
  }
}

// Rings that are stacked with no gaps leave no height out.
proof fn some_ring_is_level(rings: [Ring], design: Design, count: Int, spot: Spot) {
  require every index, ring in rings {
    ring.limits.bottom == plan.height_after(rings, index, design)
  }

  require 1 <= count <= rings.size,
    -design.wall.margin <= spot.height <= rings[count - 1].limits.top
  claim any ring in rings { is_level(spot, ring.limits.bottom, ring.limits.top) }

  if count > 1 and spot.height <= rings[count - 1].limits.bottom {
    some_ring_is_level(rings, design, count - 1, spot)
  }
}

proof fn each_knot_has_a_piece(pieces: [Piece], knots: [Knot], knot: Knot) {
  claim if curve.visits(pieces, knots) and knots.has(knot) {
    any piece in pieces { piece.has(knot.at.radius, knot.at.height) }
  }

  if pieces.size > 0 and knots.size > 0 {
    each_knot_has_a_piece(pieces[..pieces.size - 1], knots, knot)
    each_knot_has_a_piece(pieces[..pieces.size - 1], knots[..knots.size - 1], knot)
  }
}

proof fn recipes_and_stacks_agree(a: Design, b: Design, index: Size) {
  require a == Design { ..b, choices: a.choices }
  require adds_only_other_edges(a, b, index + 1), adds_only_other_edges(b, a, index + 1)
  claim if plan.make(a) returns first and plan.make(b) returns second {
    a.recipe(index + 1) == b.recipe(index + 1)
      and plan.stack_for(a, first.surface) == plan.stack_for(b, second.surface)
  }

  if plan.make(a) returns first and plan.make(b) returns second {
    prove a.recipe(index + 1) == b.recipe(index + 1)
    prove every below: Size {
      a.recipe(below + 1).thickness == b.recipe(below + 1).thickness
    }

    spec (ours, theirs) = (plan.stack_for(a, first.surface), plan.stack_for(b, second.surface))
    heights_agree(ours, theirs, a.wall, min(ours.size, theirs.size))
    is_no_taller(first.surface, a.wall, ours, theirs)
    is_no_taller(first.surface, a.wall, theirs, ours)
    prove ours.map(each => each.level()) == theirs.map(each => each.level())
    prove ours == theirs
  }
}

// Two stacks of equally thick slices have them at the same heights.
proof fn heights_agree(a: [Slice], b: [Slice], wall: Wall, count: Int) {
  require 0 <= count <= min(a.size, b.size)
  require every index in 0..count {
    a[index].bottom == slices.height_after(a, index, wall)
      and b[index].bottom == slices.height_after(b, index, wall)
      and a[index].top - a[index].bottom == b[index].top - b[index].bottom
  }

  claim every index in 0..count {
    a[index].bottom == b[index].bottom and a[index].top == b[index].top
  }

  if count > 0 { heights_agree(a, b, wall, count - 1) }
}

// A stack that is at the same heights as one that clears the rim has no slice on top of those.
proof fn is_no_taller(surface: [Piece], wall: Wall, a: [Slice], b: [Slice]) {
  require every piece in surface {
    piece.high + wall.margin <= slices.height_after(b, b.size, wall)
  }

  require if a.size > b.size {
    a[b.size].bottom == slices.height_after(b, b.size, wall)
      and any piece in surface { a[b.size].bottom < piece.high + wall.margin }
  }

  claim a.size <= b.size
}

proof fn four_blocks_make_a_square(recipe: Recipe, limits: Slice) {
  require limits.outer > 0, limits.outer % shop_step == 0, not falls_short(recipe, limits)
  claim if Cut(recipe, limits) returns cut and cut is :blocks(4, block) {
    block.long_edge == (recipe.edge else (2 * limits.outer))
      and if limits.inner == 0 {
        block.width % shop_step == 0 and 0 <= 2 * block.width - block.long_edge < 2 * shop_step
      }
  }
}
