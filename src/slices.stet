// Cuts the bowl into level slices, and finds how far in and out each one's wood has to reach.
import ./curve { Piece, runs_from_axis }
import ./length { Length, Thickness, max_length, shop_step }
import ./safety {
  Spot, holds_wall, is_behind, is_in_wall, is_level, is_near, is_snug, is_within, reaches_in,
  reaches_out,
}

// The finished wall is all of the bowl that lies within `thickness` of its outer surface, so it's
// measured square to the surface. The margin surrounds it in every direction.
pub data Wall { thickness: Thickness, margin: Length }

// Wide enough for the widest curve with the widest margin, and the tallest with a ring above it.
pub type Radius = Int where 0 <= it <= 2 * max_length
pub type Height = Int where -2 * max_length <= it <= 3 * max_length
type Reach = Int where 0 <= it <= 2 * max_length

// From `bottom` to `top`, there has to be wood all the way from `inner` to `outer`.
pub data Slice { bottom: Height, top: Height, inner: Radius, outer: Radius } where inner <= outer

// Stacks slices from a margin below the foot until they are at least a margin above the rim.
pub fn stack(surface: [Piece], wall: Wall, thickness: Thickness) -> List<Slice> {
  proved require runs_from_axis(surface)
  claim every each in result { holds_wall(surface, wall, each) }
  claim every each in result { is_snug(surface, wall, each, shop_step) }
  claim every each in result { each.outer > 0 }
  claim every index, each in result {
    each.bottom == index * thickness - wall.margin and each.top == each.bottom + thickness
  }

  claim every piece in surface {
    piece.high + wall.margin <= result.size * thickness - wall.margin
  }

  rim = rim_height(surface)
  var slices = List<Slice>(), bottom: Height = -wall.margin
  while bottom < rim + wall.margin {
    invariant bottom == slices.size * thickness - wall.margin

    exact = slice(surface, wall, bottom, bottom + thickness)
    rounded = rounded_outward(exact)
    proof safety.stays_snug(surface, wall, exact, rounded, shop_step)
    slices.push(rounded)
    bottom += thickness
  }

  slices
}

pub fn rim_height(surface: [Piece]) -> Length {
  claim every piece in surface { piece.high <= result }

  var rim: Length = 0
  for piece in surface { rim = max(rim, piece.high) }
  rim
}

// The limits of the wall and its margin between two heights.
pub fn slice(surface: [Piece], wall: Wall, bottom: Height, top: Height) -> Slice {
  claim result.bottom == bottom and result.top == top
  claim holds_wall(surface, wall, result)
  claim if runs_from_axis(surface) { is_snug(surface, wall, result, 1) }

  var outer: Radius = 0
  for piece in surface {
    if sideways_reach(piece, wall.margin, bottom, top) is some(sideways) {
      outer = max(outer, piece.outer + sideways)
    }
  }

  var inner: Radius = outer
  for done, piece in surface {
    invariant every each in surface[..done] {
      is_clear_inside(each, wall.thickness + wall.margin, bottom, top, inner)
    }

    if sideways_reach(piece, wall.thickness + wall.margin, bottom, top) is some(sideways) {
      inner = min(inner, max(piece.inner - sideways, 0))  // At 0, the ring is solid.
    }
  }

  limits = Slice { bottom, top, inner, outer }
  proof clear_limits_hold_wall(surface, wall, limits)
  limits
}

spec fn is_clear_outside(piece: Piece, reach: Int, bottom: Int, top: Int, outer: Int) -> Bool {
  every spot: Spot {
    if is_level(spot, bottom, top) and is_near(piece, spot, reach) { spot.radius <= outer }
  }
}

spec fn is_clear_inside(piece: Piece, reach: Int, bottom: Int, top: Int, inner: Int) -> Bool {
  every spot: Spot {
    if is_level(spot, bottom, top) and is_near(piece, spot, reach) { inner <= max(spot.radius, 0) }
  }
}

proof fn clear_limits_hold_wall(surface: [Piece], wall: Wall, limits: Slice) {
  require every piece in surface {
    is_clear_outside(piece, wall.margin, limits.bottom, limits.top, limits.outer)
  }

  require every piece in surface {
    is_clear_inside(piece, wall.thickness + wall.margin, limits.bottom, limits.top, limits.inner)
  }

  claim holds_wall(surface, wall, limits)

  prove every wood: Spot, spot: Spot {
    if is_in_wall(surface, wall.thickness, wood)
        and is_within(wood, spot, wall.margin)
        and spot.radius >= 0
        and is_level(spot, limits.bottom, limits.top) {
      limits.inner <= spot.radius <= limits.outer
    }
  } by {
    if surface.first_where(piece => is_near(piece, wood, wall.thickness)) is some(near) {
      safety.distances_add(near, wood, spot, wall.thickness, wall.margin)
    }

    // Slide both spots outward until the wood is on the surface.
    if surface.first_where(piece => is_behind(piece, wood)) is some(level) {
      spec slide = level.outer - wood.radius
      safety.distances_add(
        level,
        Spot { radius: level.outer, height: wood.height },
        Spot { radius: spot.radius + slide, height: spot.height },
        0,
        wall.margin,
      )
      prove spot.radius <= limits.outer
    }
  }
}

// How far to the side of a piece you can get by going `reach` from it, if you must end up between
// `bottom` and `top`. Returns none if those heights are out of reach.
fn sideways_reach(piece: Piece, reach: Reach, bottom: Height, top: Height) -> Reach? {
  claim every spot: Spot {
    if is_level(spot, bottom, top) and is_near(piece, spot, reach) {
      result is some(sideways) and piece.inner - sideways <= spot.radius <= piece.outer + sideways
    }
  }

  claim if result is some(sideways) {
    reaches_out(piece, reach, bottom, top, piece.outer + sideways - 1)
      and reaches_in(piece, reach, bottom, top, piece.inner - sideways + 1)
  }

  // What only touches a glue line is left to the ring below, so that a floor which exactly fills
  // one ring doesn't make the next one solid too.
  is_below = piece.high + reach <= bottom and bottom > 0
  if is_below or piece.low - reach > top { return none }

  climb = max(max(bottom - piece.high, piece.low - top), 0)
  squared = reach * reach - climb * climb
  root = squared.isqrt()
  if root * root == squared { root } else { root + 1 }
}

// A curve that hugs the axis may be traced as being on it, but its ring still needs some wood.
fn rounded_outward(exact: Slice) -> Slice {
  claim result.bottom == exact.bottom and result.top == exact.top
  claim result.inner <= exact.inner and exact.outer <= result.outer
  claim exact.inner - result.inner < shop_step
    and 0 < result.outer < max(exact.outer, 1) + shop_step
  claim result.inner % shop_step == 0 and result.outer % shop_step == 0

  Slice {
    ..exact,
    inner: exact.inner - exact.inner % shop_step,
    outer: max(exact.outer, 1).round_up(shop_step),
  }
}
