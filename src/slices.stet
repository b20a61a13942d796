// Cuts the bowl into level slices, and finds how far in and out each one's wood has to reach.
part proofs/slices

import ./curve { Piece, runs_from_axis }
import ./length { Dimension, Length, max_length, shop_step }
import ./safety {
  Spot, beyond, fits, holds_wall, is_behind, is_between_limits, is_in_wall, is_left_above, is_level,
  is_near, is_snug, is_snug_inside, is_within, margin_reaches_in, margin_reaches_out,
}

// The finished wall is all of the bowl that lies within `thickness` of its outer surface, so it's
// measured square to the surface. The margin surrounds it in every direction.
pub data Wall { thickness: Dimension, margin: Length }

const max_radius = 2 * max_length

// Wide enough for the widest curve with the widest margin, and the tallest with a ring above it.
pub type Radius = Int where 0 <= it <= max_radius
pub type Height = Int where -2 * max_length <= it <= 3 * max_length
type Reach = Int where 0 <= it <= 2 * max_length

// From `bottom` to `top`, there has to be wood all the way from `inner` to `outer`.
pub data Slice { bottom: Height, top: Height, inner: Radius, outer: Radius } where inner <= outer

pub fn Slice.thickness(self) -> Int { @top - @bottom }

// A slice's heights, without its limits.
pub data Level { bottom: Height, top: Height } where bottom <= top

pub spec fn Slice.level(self) -> Level { Level { bottom: @bottom, top: @top } }

// Stacks slices from a margin below the foot until they are at least a margin above the rim.
// `thickness` is given each one's number, from 1.
pub fn stack(surface: [Piece], wall: Wall, thickness: fn(Int) -> Dimension) -> List<Slice> {
  proved require runs_from_axis(surface)
  claim every index, each in result { is_fitted(surface, wall, each, result.get(index + 1)) }
  claim every index, each in result {
    each.bottom == height_after(result, index, wall)
      and each.top == each.bottom + thickness(index + 1)
  }

  // The limits depend only on the heights.
  claim result == fit(surface, wall, result.map(each => each.level()))

  claim every piece in surface {
    piece.high + wall.margin <= height_after(result, result.size, wall)
  }

  claim every each in result {
    any piece in surface { each.bottom < piece.high + wall.margin }
  }

  rim = rim_height(surface)
  var levels = List<Level>(), bottom: Height = -wall.margin
  while bottom < rim + wall.margin {
    invariant bottom == (levels.last()?.top else -wall.margin)

    top = bottom + thickness(levels.size + 1)
    levels.push(Level { bottom, top })
    bottom = top
  }

  slices = fit(surface, wall, levels)
  prove slices.map(each => each.level()) == levels
  slices
}

// Finds the limits at each level. A slice may leave some of its top face to the one above, so this
// works from the top down.
pub fn fit(surface: [Piece], wall: Wall, levels: [Level]) -> List<Slice> {
  proved require runs_from_axis(surface)
  claim result.size == levels.size
  claim every index, each in result {
    each.bottom == levels[index].bottom and each.top == levels[index].top
  }

  claim every index, each in result { is_fitted(surface, wall, each, result.get(index + 1)) }

  rim = rim_height(surface)
  var slices =
    levels.map(level => Slice { bottom: level.bottom, top: level.top, inner: 0, outer: 0 })
  for index, level in reverse levels {
    invariant slices.size == levels.size and every at, each in slices {
      each.bottom == levels[at].bottom and each.top == levels[at].top
    }

    invariant every at in index..slices.size {
      is_fitted(surface, wall, slices[at], slices.get(at + 1))
    }

    slices[index] = rounded_slice(surface, wall, rim, level, slices.get(index + 1))
  }

  slices
}

fn rounded_slice(surface: [Piece], wall: Wall, rim: Length, level: Level, above: Slice?) -> Slice {
  proved require runs_from_axis(surface), rim == rim_height(surface)
  claim result.level() == level
  claim is_fitted(surface, wall, result, above)

  exact = slice(surface, wall, rim, level.bottom, level.top, above)
  rounded = rounded_outward(exact)
  proof safety.stays_snug(surface, wall, exact, rounded, above, shop_step)
  rounded
}

// The slice holds the wall, with no more than a shop step to spare.
pub spec fn is_fitted(surface: [Piece], wall: Wall, limits: Slice, above: Slice?) -> Bool {
  limits.outer > 0
    and limits.outer % shop_step == 0
    and holds_wall(surface, wall, limits, above)
    and is_snug(surface, wall, limits, above, shop_step)
}

// How high the stack has come after this many of its slices.
pub spec fn height_after(slices: [Slice], count: Int, wall: Wall) -> Int {
  if count == 0 { -wall.margin } else { slices[count - 1].top }
}

pub fn rim_height(surface: [Piece]) -> Length {
  claim every piece in surface { piece.high <= result }
  claim result == 0 or any piece in surface { piece.high == result }

  var rim: Length = 0
  for piece in surface { rim = max(rim, piece.high) }
  rim
}

// The limits of the wall and its margin between two heights, but for what is left to `above`.
pub fn slice(
  surface: [Piece],
  wall: Wall,
  rim: Length,
  bottom: Height,
  top: Height,
  above: Slice? = none,
) -> Slice {
  proved require runs_from_axis(surface), rim == rim_height(surface)
  require bottom <= top
  claim result.bottom == bottom and result.top == top
  claim holds_wall(surface, wall, result, above)
  claim is_snug(surface, wall, result, above, 1)

  // A large bowl's pieces don't fit in the cache, so both limits are found in one pass.
  var outer: Radius = 0, inner: Radius = max_radius
  for done, piece in surface {
    invariant every each in surface[..done] {
      is_clear_inside(each, wall, rim, bottom, top, inner)
        or is_left_above(each, wall.thickness + wall.margin, top, above)
    }

    invariant outer == 0 or any each in surface {
      wall_reaches_in(each, wall, rim, bottom, top, outer + 1)
        and not is_left_above(each, wall.thickness + wall.margin, top, above)
    }

    invariant inner == max_radius or any each in surface {
      wall_reaches_in(each, wall, rim, bottom, top, inner + 1)
        and not is_left_above(each, wall.thickness + wall.margin, top, above)
    }

    if sideways_reach(piece, wall.margin, bottom, top) is some(sideways)
        and not is_left_to_slice_above(piece, wall.margin, top, above) {
      proof surface_reaches(piece, wall, rim, bottom, top, piece.outer + sideways + 1)
      outer = max(outer, piece.outer + sideways)
    }

    if inward_reach(piece, wall, rim, bottom, top) is some(inward)
        and not is_left_to_slice_above(piece, wall.thickness + wall.margin, top, above) {
      inner = min(inner, max(piece.inner - inward, 0))  // At 0, the ring is solid.
    }
  }

  limits = Slice { bottom, top, inner: min(inner, outer), outer }
  proof clear_limits_hold_wall(surface, wall, rim, limits, above)
  proof reached_limits_are_snug(surface, wall, rim, limits, above)
  limits
}

// These two follow the rule for glue lines in safety.stet. What only touches the bottom face is
// left to the slice below, so that a floor which exactly fills one ring doesn't make the next one
// solid.
fn is_left_to_slice_below(piece: Piece, reach: Reach, bottom: Height) -> Bool {
  piece.high + reach <= bottom and bottom > 0
}

// What only touches the top face is left to the slice above, but only if that holds it anyway.
fn is_left_to_slice_above(piece: Piece, reach: Reach, top: Height, above: Slice?) -> Bool {
  if piece.low - reach < top or piece.dips { return false }

  above is some(limits) and limits.inner <= piece.inner and piece.outer <= limits.outer
}

// How far in from a piece its wall and margin reach, between `bottom` and `top`. Returns none if
// they don't reach those heights.
fn inward_reach(piece: Piece, wall: Wall, rim: Length, bottom: Height, top: Height) -> Reach? {
  require piece.high <= rim, bottom <= top
  claim every wood: Spot, spot: Spot {
    if is_in_margin(piece, wall, rim, wood, spot) and is_level(spot, bottom, top) {
      result is some(inward) and piece.inner - inward <= spot.radius
    }
  }

  claim if result is some(inward) {
    wall_reaches_in(piece, wall, rim, bottom, top, piece.inner - inward + 1)
  }

  (below_rim, above_rim) = (rim - piece.high, bottom - rim)
  if above_rim > wall.margin { return none }

  // A straight line through the wall and the margin goes farthest, if it's through the wall by the
  // time that it reaches the rim.
  if above_rim * wall.thickness <= below_rim * wall.margin {
    proof margin_is_near(piece, wall, rim)
    straight = try sideways_reach(piece, wall.thickness + wall.margin, bottom, top)
    proof straight_line_reaches(piece, wall, rim, bottom, top, piece.inner - straight + 1)
    return straight
  }

  // The wall is cut off level, so otherwise the margin starts from the rim's inner edge.
  in_wall = run_for_climb(wall.thickness, below_rim)
  in_margin = run_for_climb(wall.margin, above_rim)
  proof bent_line_goes_farthest(piece, wall, rim, bottom, in_wall, in_margin)
  proof bent_line_reaches(piece, wall, rim, bottom, top, in_wall, in_margin)
  in_wall + in_margin
}

// How far to the side of a piece you can get by going `reach` from it, if you must end up between
// `bottom` and `top`. Returns none if those heights are out of reach.
fn sideways_reach(piece: Piece, reach: Reach, bottom: Height, top: Height) -> Reach? {
  claim every spot: Spot {
    if is_level(spot, bottom, top) and is_near(piece, spot, reach) {
      result is some(sideways) and piece.inner - sideways <= spot.radius <= piece.outer + sideways
    }
  }

  claim if result is some(sideways) {
    reaches_out(piece, reach, bottom, top, piece.outer + sideways - 1)
      and reaches_in(piece, reach, bottom, top, piece.inner - sideways + 1)
  }

  if is_left_to_slice_below(piece, reach, bottom) or piece.low - reach > top { return none }

  climb = max(max(bottom - piece.high, piece.low - top), 0)
  run_for_climb(reach, climb)
}

// How far across a straight move of this length goes if it climbs that much, rounded up.
fn run_for_climb(length: Reach, climb: Reach) -> Reach {
  require climb <= length
  claim is_run(result, climb, length)

  squared = length * length - climb * climb
  root = squared.isqrt()
  if root * root == squared { root } else { root + 1 }
}

// A curve that hugs the axis may be traced as being on it, but its ring still needs some wood.
fn rounded_outward(exact: Slice) -> Slice {
  claim result.bottom == exact.bottom and result.top == exact.top
  claim result.inner <= exact.inner and exact.outer <= result.outer
  claim exact.inner - result.inner < shop_step
    and 0 < result.outer < max(exact.outer, 1) + shop_step
  claim result.inner % shop_step == 0 and result.outer % shop_step == 0

  Slice {
    ..exact,
    inner: exact.inner - exact.inner % shop_step,
    outer: max(exact.outer, 1).round_up(shop_step),
  }
}
