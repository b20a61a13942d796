// What it means for the wall to lie inside the wood. Only claims use this module.
part proofs/safety

import ./curve { Piece }
import ./slices { Slice, Wall }

// Any place in the section, to the micrometer.
pub spec data Spot { radius: Int, height: Int }

// The finished wall is whatever is within its thickness of the surface, and isn't outside the bowl.
pub spec fn is_in_wall(surface: [Piece], thickness: Int, spot: Spot) -> Bool {
  (any piece in surface { is_near(piece, spot, thickness) })
    and (any piece in surface { is_behind(piece, spot) })
}

// No spot of the wall or of its margin that is level with this slice is outside its limits.
pub spec fn holds_wall(surface: [Piece], wall: Wall, slice: Slice, above: Slice?) -> Bool {
  every wood: Spot, spot: Spot {
    if is_in_wall(surface, wall.thickness, wood)
        and is_within(wood, spot, wall.margin)
        and spot.radius >= 0
        and is_level(spot, slice.bottom, slice.top) {
      is_between_limits(slice, above, spot)
    }
  }
}

// The slice has no wood to spare. Each limit is within `slack` of the margin of some spot of the
// wall, and that spot goes with a piece that can't be left to the slice above.
pub spec fn is_snug(surface: [Piece], wall: Wall, slice: Slice, above: Slice?, slack: Int) -> Bool {
  is_snug_outside(surface, wall, slice, above, slack)
    and is_snug_inside(surface, wall, slice, above, slack)
}

// For the outer limit, that spot is on the piece itself.
pub spec fn is_snug_outside(
  surface: [Piece],
  wall: Wall,
  slice: Slice,
  above: Slice?,
  slack: Int,
) -> Bool {
  slice.outer <= slack or any piece in surface {
    not is_left_above(piece, wall.margin, slice.top, above) and any wood: Spot {
      piece.has(wood.radius, wood.height)
        and margin_reaches_out(wood, wall.margin, slice.bottom, slice.top, slice.outer - slack)
    }
  }
}

// For the inner limit, it's up to a wall's thickness from the piece.
pub spec fn is_snug_inside(
  surface: [Piece],
  wall: Wall,
  slice: Slice,
  above: Slice?,
  slack: Int,
) -> Bool {
  slice.outer <= slack or any piece in surface {
    not is_left_above(piece, wall.thickness + wall.margin, slice.top, above) and any wood: Spot {
      is_near(piece, wood, wall.thickness)
        and is_in_wall(surface, wall.thickness, wood)
        and margin_reaches_in(wood, wall.margin, slice.bottom, slice.top, slice.inner + slack)
    }
  }
}

// The rule for glue lines. A glue line is the top face of one slice and the bottom face of the
// next, so either could hold the wall or margin that lies on it.
// - The slice below answers for it, and the slice above ignores its bottom face (`is_level`).
// - The slice below needn't hold it where the slice above has wood anyway (`is_between_limits`).
// - Nor is it widened for a piece that only touches the line there (`is_left_above`).
// In slices.stet, `is_left_to_slice_below` and `is_left_to_slice_above` carry this out.

// The slice answers for the spot. The blank's underside is no glue line, so from the foot down, a
// slice also answers for its own bottom face.
pub spec fn is_level(spot: Spot, bottom: Int, top: Int) -> Bool {
  (bottom < spot.height or (bottom == spot.height and bottom <= 0)) and spot.height <= top
}

// On the top face, either slice's limit will do.
pub spec fn is_between_limits(slice: Slice, above: Slice?, spot: Spot) -> Bool {
  if spot.height == slice.top and above is some(next) {
    min(slice.inner, next.inner) <= spot.radius <= max(slice.outer, next.outer)
  } else {
    slice.inner <= spot.radius <= slice.outer
  }
}

// Nothing within `reach` of the piece dips under `top`, and the slice above has wood at every
// radius that the piece has.
pub spec fn is_left_above(piece: Piece, reach: Int, top: Int, above: Slice?) -> Bool {
  piece.low - reach >= top
    and not piece.dips
    and above is some(next)
    and next.inner <= piece.inner
    and piece.outer <= next.outer
}

// Some spot from `bottom` to `top` is within the margin of `wood`, and is at `radius` or outside
// it.
pub spec fn margin_reaches_out(
  wood: Spot,
  margin: Int,
  bottom: Int,
  top: Int,
  radius: Int,
) -> Bool {
  fits(max(radius - wood.radius, 0), beyond(bottom, top, wood.height), margin)
}

// The same, at `radius` or inside it. The wall's inner face runs between spots, so this allows 2
// micrometers for getting from the nearest spot to that face.
pub spec fn margin_reaches_in(wood: Spot, margin: Int, bottom: Int, top: Int, radius: Int) -> Bool {
  fits(max(wood.radius - radius, 0), beyond(bottom, top, wood.height), margin + 2)
}

// The spot is level with the piece, and no farther from the axis.
pub spec fn is_behind(piece: Piece, spot: Spot) -> Bool {
  piece.low <= spot.height <= piece.high and spot.radius <= piece.outer
}

pub spec fn is_within(a: Spot, b: Spot, distance: Int) -> Bool {
  fits(a.radius - b.radius, a.height - b.height, distance)
}

pub spec fn is_near(piece: Piece, spot: Spot, distance: Int) -> Bool {
  fits(
    beyond(piece.inner, piece.outer, spot.radius),
    beyond(piece.low, piece.high, spot.height),
    distance,
  )
}

// How far a value is outside a range.
pub spec fn beyond(low: Int, high: Int, value: Int) -> Int {
  max(max(low - value, value - high), 0)
}

// A move this far across and this far up is no longer than `distance`.
pub spec fn fits(across: Int, up: Int, distance: Int) -> Bool {
  across * across + up * up <= distance * distance
}
