// The geometry behind the claims in slices.stet.
part of slices

// `wood` is in this piece's part of the wall, and `spot` is in its margin.
spec fn is_in_margin(piece: Piece, wall: Wall, rim: Int, wood: Spot, spot: Spot) -> Bool {
  is_near(piece, wood, wall.thickness) and wood.height <= rim and is_within(wood, spot, wall.margin)
}

// Some spot from `bottom` to `top` is within `reach` of the piece, and is at `radius` or outside
// it.
spec fn reaches_out(piece: Piece, reach: Int, bottom: Int, top: Int, radius: Int) -> Bool {
  fits(max(radius - piece.outer, 0), height_apart(piece, bottom, top), reach)
}

// The same, at `radius` or inside it.
spec fn reaches_in(piece: Piece, reach: Int, bottom: Int, top: Int, radius: Int) -> Bool {
  fits(max(piece.inner - radius, 0), height_apart(piece, bottom, top), reach)
}

spec fn height_apart(piece: Piece, bottom: Int, top: Int) -> Int {
  max(max(bottom - piece.high, piece.low - top), 0)
}

// From `bottom` to `top`, the margin of this piece's part of the wall comes in as far as `radius`.
spec fn wall_reaches_in(
  piece: Piece,
  wall: Wall,
  rim: Int,
  bottom: Int,
  top: Int,
  radius: Int,
) -> Bool {
  any wood: Spot {
    is_near(piece, wood, wall.thickness)
      and wood.height <= rim
      and margin_reaches_in(wood, wall.margin, bottom, top, radius)
  }
}

// A move of this length and climb goes `run` across, rounded up.
spec fn is_run(run: Int, climb: Int, length: Int) -> Bool {
  0 <= run <= length
    and run * run + climb * climb >= length * length
    and fits(max(run - 1, 0), climb, length)
}

spec fn is_clear_outside(piece: Piece, reach: Int, bottom: Int, top: Int, outer: Int) -> Bool {
  every spot: Spot {
    if is_level(spot, bottom, top) and is_near(piece, spot, reach) { spot.radius <= outer }
  }
}

spec fn is_clear_inside(
  piece: Piece,
  wall: Wall,
  rim: Int,
  bottom: Int,
  top: Int,
  inner: Int,
) -> Bool {
  every wood: Spot, spot: Spot {
    if is_in_margin(piece, wall, rim, wood, spot) and is_level(spot, bottom, top) {
      inner <= max(spot.radius, 0)
    }
  }
}

proof fn clear_limits_hold_wall(
  surface: [Piece],
  wall: Wall,
  rim: Int,
  limits: Slice,
  above: Slice?,
) {
  require every piece in surface {
    is_clear_outside(piece, wall.margin, limits.bottom, limits.top, limits.outer)
      or is_left_above(piece, wall.margin, limits.top, above)
  }

  require every piece in surface {
    piece.high <= rim
      and (is_clear_inside(piece, wall, rim, limits.bottom, limits.top, limits.inner)
        or is_left_above(piece, wall.thickness + wall.margin, limits.top, above))
  }

  claim holds_wall(surface, wall, limits, above)

  prove every wood: Spot, spot: Spot {
    if is_in_wall(surface, wall.thickness, wood)
        and is_within(wood, spot, wall.margin)
        and spot.radius >= 0
        and is_level(spot, limits.bottom, limits.top) {
      is_between_limits(limits, above, spot)
    }
  } by {
    if surface.first_where(piece => is_near(piece, wood, wall.thickness)) is some(near) {
      safety.distances_add(near, wood, spot, wall.thickness, wall.margin)
      only_touches(near, wall.thickness + wall.margin, spot)
    }

    // Slide both spots outward until the wood is on the surface.
    if surface.first_where(piece => is_behind(piece, wood)) is some(level) {
      spec slide = level.outer - wood.radius
      safety.distances_add(
        level,
        Spot { radius: level.outer, height: wood.height },
        Spot { radius: spot.radius + slide, height: spot.height },
        0,
        wall.margin,
      )
      only_touches(level, wall.margin, Spot { radius: spot.radius + slide, height: spot.height })
    }
  }
}

// All that is a whole `reach` under a piece is straight under it.
proof fn only_touches(piece: Piece, reach: Int, spot: Spot) {
  require reach >= 0, is_near(piece, spot, reach)
  claim if spot.height <= piece.low - reach {
    spot.height == piece.low - reach and piece.inner <= spot.radius <= piece.outer
  }
}

proof fn margin_is_near(piece: Piece, wall: Wall, rim: Int) {
  claim every wood: Spot, spot: Spot {
    if is_in_margin(piece, wall, rim, wood, spot) {
      is_near(piece, spot, wall.thickness + wall.margin)
    }
  } by {
    safety.distances_add(piece, wood, spot, wall.thickness, wall.margin)
  }
}

// If a straight line would leave the wall above the rim, none goes farther in than the one that
// bends at the rim.
proof fn bent_line_goes_farthest(
  piece: Piece,
  wall: Wall,
  rim: Int,
  bottom: Int,
  in_wall: Int,
  in_margin: Int,
) {
  require piece.high <= rim, (bottom - rim) * wall.thickness > (rim - piece.high) * wall.margin
  require is_run(in_wall, rim - piece.high, wall.thickness)
  require is_run(in_margin, bottom - rim, wall.margin)
  claim every wood: Spot, spot: Spot {
    if is_in_margin(piece, wall, rim, wood, spot) and spot.height >= bottom {
      piece.inner - in_wall - in_margin <= spot.radius
    }
  } by {
    spec (below, above) = (rim - piece.high, bottom - rim)
    spec lower = min(rim - wood.height, below)
    spec a = max(piece.inner - wood.radius, 0)
    spec c = max(wood.radius - spot.radius, 0)
    lower_bend_gains_nothing(wall, below, above, in_wall, in_margin, lower, a, c)
  }
}

// Bending `lower` under the rim goes `a` across in the wall and `c` in the margin. It loses more in
// the margin than it gains in the wall, since the line is steeper in the margin.
proof fn lower_bend_gains_nothing(
  wall: Wall,
  below: Int,
  above: Int,
  in_wall: Int,
  in_margin: Int,
  lower: Int,
  a: Int,
  c: Int,
) {
  require 0 <= lower <= below, above > 0, a >= 0, c >= 0
  require above * wall.thickness > below * wall.margin
  require is_run(in_wall, below, wall.thickness), is_run(in_margin, above, wall.margin)
  require fits(a, below - lower, wall.thickness), fits(c, above + lower, wall.margin)
  claim a + c <= in_wall + in_margin

  // Otherwise the line would be at least as steep in the wall as in the margin.
  if a + c > in_wall + in_margin {
    spec gain = a - in_wall
    gain_needs_steep_line(in_wall, below, wall.thickness, gain, lower)
    prove (c + gain) * (c + gain) >= in_margin * in_margin
    small_loss_needs_flat_line(c, above, wall.margin, gain, lower)
    slopes_compare(wall, below, above, gain * gain, gain * gain + lower * lower)
  }
}

// These two bound a line's slope by how much its run changes when its climb changes by `lower`.
proof fn gain_needs_steep_line(run: Int, climb: Int, length: Int, gain: Int, lower: Int) {
  require run >= 0, climb >= 0, gain > 0, lower >= 0
  require run * run + climb * climb >= length * length, fits(run + gain, climb - lower, length)
  claim length * length * (gain * gain) <= climb * climb * (gain * gain + lower * lower)

  prove run * gain <= climb * lower
}

proof fn small_loss_needs_flat_line(run: Int, climb: Int, length: Int, loss: Int, lower: Int) {
  require run >= 0, climb >= 0, loss > 0, lower >= 0
  require (run + loss) * (run + loss) + climb * climb >= length * length
  require fits(run, climb + lower, length)
  claim climb * climb * (loss * loss + lower * lower) <= length * length * (loss * loss)

  spec room = length * length - climb * climb - run * run
  safety.products_grow(2 * climb * lower, 2 * climb * lower, room, room)
  spec excess = room - loss * loss
  if excess >= 0 {
    safety.products_grow(excess, excess, 2 * run * loss, 2 * run * loss)
  } else {
    safety.products_grow(room, room, room, loss * loss)
  }
}

proof fn slopes_compare(wall: Wall, below: Int, above: Int, part: Int, whole: Int) {
  require below >= 0, above >= 0, whole > 0, part >= 0
  require wall.thickness * wall.thickness * part <= below * below * whole
  require above * above * whole <= wall.margin * wall.margin * part
  claim above * wall.thickness <= below * wall.margin

  spec (t, m) = (Int(wall.thickness), Int(wall.margin))
  safety.products_grow(above * above * whole, t * t, m * m * part, t * t)
  safety.products_grow(t * t * part, m * m, below * below * whole, m * m)
}

proof fn surface_reaches(piece: Piece, wall: Wall, rim: Int, bottom: Int, top: Int, radius: Int) {
  require piece.high <= rim, bottom <= top, piece.outer <= radius
  require bottom - wall.margin <= piece.high, piece.low <= top + wall.margin
  claim wall_reaches_in(piece, wall, rim, bottom, top, radius)

  spec edge = Spot { radius: piece.outer, height: min(max(bottom, piece.low), piece.high) }
  prove is_near(piece, edge, wall.thickness)
  prove margin_reaches_in(edge, wall.margin, bottom, top, radius)
}

proof fn bent_line_reaches(
  piece: Piece,
  wall: Wall,
  rim: Int,
  bottom: Int,
  top: Int,
  in_wall: Int,
  in_margin: Int,
) {
  require piece.high <= rim <= bottom <= top
  require is_run(in_wall, rim - piece.high, wall.thickness)
  require is_run(in_margin, bottom - rim, wall.margin)
  claim wall_reaches_in(piece, wall, rim, bottom, top, piece.inner - in_wall - in_margin + 1)

  spec edge = Spot { radius: piece.inner - max(in_wall - 1, 0), height: rim }
  safety.moves_add(max(in_margin - 1, 0), bottom - rim, wall.margin, 1, 0, 2)
  prove is_near(piece, edge, wall.thickness)
  prove margin_reaches_in(edge, wall.margin, bottom, top, piece.inner - in_wall - in_margin + 1)
}

proof fn straight_line_reaches(
  piece: Piece,
  wall: Wall,
  rim: Int,
  bottom: Int,
  top: Int,
  radius: Int,
) {
  require piece.high <= rim, bottom <= top
  require (bottom - rim) * wall.thickness <= (rim - piece.high) * wall.margin
  require reaches_in(piece, wall.thickness + wall.margin, bottom, top, radius)
  claim wall_reaches_in(piece, wall, rim, bottom, top, radius)

  // Go the wall's share of the way along the line.
  spec depth = wall.thickness + wall.margin
  spec across = max(piece.inner - radius, 0)
  spec climb = max(max(bottom - piece.high, piece.low - top), 0)
  spec (a, b) = (across * wall.thickness / depth, climb * wall.thickness / depth)
  move_splits(across, climb, wall.thickness, wall.margin, a, b)
  spec height = if bottom > piece.high {
    piece.high + b
  } else if top < piece.low {
    piece.low - b
  } else {
    max(bottom, piece.low)
  }

  spec wood = Spot { radius: piece.inner - a, height }
  prove height <= rim
  prove is_near(piece, wood, wall.thickness)
  prove margin_reaches_in(wood, wall.margin, bottom, top, radius)
}

// A move is one of length `first`, which goes `a` across and `b` up, and then one of about
// `second`.
proof fn move_splits(across: Int, up: Int, first: Int, second: Int, a: Int, b: Int) {
  require across >= 0, up >= 0, first > 0, second >= 0, fits(across, up, first + second)
  require a == across * first / (first + second), b == up * first / (first + second)
  claim 0 <= a <= across and 0 <= b <= up
  claim fits(a, b, first) and fits(across - a, up - b, second + 2)

  spec whole = first + second
  spec (c, d) = (max(across - a - 1, 0), max(up - b - 1, 0))
  share_fits(across, up, whole, a, b, first)
  share_fits(across, up, whole, c, d, second)
  safety.moves_add(c, d, second, across - a - c, up - b - d, 2)
}

proof fn share_fits(across: Int, up: Int, whole: Int, a: Int, b: Int, share: Int) {
  require whole > 0, fits(across, up, whole)
  require 0 <= a * whole <= across * share, 0 <= b * whole <= up * share
  claim fits(a, b, share)

  safety.products_grow(a * whole, a * whole, across * share, across * share)
  safety.products_grow(b * whole, b * whole, up * share, up * share)
  safety.products_grow(across * across + up * up, share * share, whole * whole, share * share)
}

proof fn reached_limits_are_snug(
  surface: [Piece],
  wall: Wall,
  rim: Int,
  limits: Slice,
  above: Slice?,
) {
  require runs_from_axis(surface), rim == 0 or any piece in surface { piece.high == rim }
  require limits.bottom <= limits.top
  require limits.outer == 0 or any piece in surface {
    reaches_out(piece, wall.margin, limits.bottom, limits.top, limits.outer - 1)
      and not is_left_above(piece, wall.margin, limits.top, above)
  }

  require limits.outer == 0 or any piece in surface {
    wall_reaches_in(piece, wall, rim, limits.bottom, limits.top, limits.inner + 1)
      and not is_left_above(piece, wall.thickness + wall.margin, limits.top, above)
  }

  claim is_snug(surface, wall, limits, above, 1)

  spec (bottom, top, inner, outer) = (limits.bottom, limits.top, limits.inner, limits.outer)
  if surface.first_where(piece => {
    reaches_out(piece, wall.margin, bottom, top, outer - 1)
      and not is_left_above(piece, wall.margin, top, above)
  }) is some(widest) {
    spec edge = Spot { radius: widest.outer, height: min(max(bottom, widest.low), widest.high) }
    safety.side_is_shorter(
      beyond(bottom, top, edge.height),
      max(outer - 1 - edge.radius, 0),
      wall.margin,
    )
  }

  prove every piece in surface {
    every wood: Spot {
      if outer > 0
          and not is_left_above(piece, wall.thickness + wall.margin, top, above)
          and is_near(piece, wood, wall.thickness)
          and wood.height <= rim
          and margin_reaches_in(wood, wall.margin, bottom, top, inner + 1) {
        is_snug_inside(surface, wall, limits, above, 1)
      }
    }
  } by {
    wall_is_no_farther_out(surface, wall, rim, piece, wood, limits, above)
  }
}

proof fn surface_is_in_wall(surface: [Piece], wall: Wall, piece: Piece, spot: Spot) {
  require surface.has(piece), piece.has(spot.radius, spot.height)
  claim is_near(piece, spot, wall.thickness) and is_in_wall(surface, wall.thickness, spot)
}

// A spot near the surface may be outside the bowl, but then the surface is nearer the axis still.
// It's low enough there for its wall to dip into the slice, so it isn't left to the one above.
proof fn wall_is_no_farther_out(
  surface: [Piece],
  wall: Wall,
  rim: Int,
  piece: Piece,
  wood: Spot,
  limits: Slice,
  above: Slice?,
) {
  require runs_from_axis(surface), surface.has(piece), is_near(piece, wood, wall.thickness)
  require not is_left_above(piece, wall.thickness + wall.margin, limits.top, above)
  require wood.height <= rim, rim == 0 or any each in surface { each.high == rim }
  require margin_reaches_in(wood, wall.margin, limits.bottom, limits.top, limits.inner + 1)
  require limits.bottom <= limits.top, limits.top >= -wall.margin
  claim is_snug_inside(surface, wall, limits, above, 1)

  if wood.height <= 0 {
    spec center = Spot { radius: 0, height: 0 }
    surface_is_in_wall(surface, wall, surface[0], center)
  } else {
    curve.no_height_is_skipped(surface, wood.height)
    if surface.first_where(each => each.low <= wood.height <= each.high) is some(level) {
      if wood.radius > level.outer {
        spec edge = Spot { radius: level.outer, height: wood.height }
        surface_is_in_wall(surface, wall, level, edge)
        safety.side_is_shorter(
          beyond(limits.bottom, limits.top, wood.height),
          max(wood.radius - limits.inner - 1, 0),
          wall.margin + 2,
        )
      }
    }
  }
}
