// Cuts the bowl into level slices, and finds how far in and out each one's wood has to reach.
import ./curve { Piece }
import ./length { Length, Thickness, max_length, shop_step }

// The finished wall is all of the bowl that lies within `thickness` of its outer surface, so it's
// measured square to the surface. The margin surrounds it in every direction.
pub data Wall { thickness: Thickness, margin: Length }

// Wide enough for the widest curve with the widest margin, and the tallest with a ring above it.
pub type Radius = Int where 0 <= it <= 2 * max_length
pub type Height = Int where -2 * max_length <= it <= 3 * max_length
type Reach = Int where 0 <= it <= 2 * max_length

// Above `bottom` and up to `top`, there has to be wood all the way from `inner` to `outer`.
pub data Slice { bottom: Height, top: Height, inner: Radius, outer: Radius } where inner <= outer

// Stacks slices from a margin below the foot until they are at least a margin above the rim.
pub fn stack(surface: [Piece], wall: Wall, thickness: Thickness) -> List<Slice> {
  rim = rim_height(surface)
  var slices = List<Slice>(), bottom: Height = -wall.margin
  while bottom < rim + wall.margin {
    slices.push(rounded_outward(slice(surface, wall, bottom, bottom + thickness)))
    bottom += thickness
  }

  slices
}

pub fn rim_height(surface: [Piece]) -> Length {
  var rim: Length = 0
  for piece in surface { rim = max(rim, piece.high) }
  rim
}

// The limits of the wall and its margin between two heights.
pub fn slice(surface: [Piece], wall: Wall, bottom: Height, top: Height) -> Slice {
  var outer: Radius = 0
  for piece in surface {
    if sideways_reach(piece, wall.margin, bottom, top) is some(sideways) {
      outer = max(outer, piece.outer + sideways)
    }
  }

  var inner: Radius = outer
  for piece in surface {
    if sideways_reach(piece, wall.thickness + wall.margin, bottom, top) is some(sideways) {
      inner = min(inner, max(piece.inner - sideways, 0))  // At 0, the ring is solid.
    }
  }

  Slice { bottom, top, inner, outer }
}

// How far to the side of a piece you can get by going `reach` from it, if you must end up above
// `bottom` and no higher than `top`. Returns none if those heights are out of reach.
fn sideways_reach(piece: Piece, reach: Reach, bottom: Height, top: Height) -> Reach? {
  if piece.high + reach <= bottom or piece.low - reach > top { return none }

  climb = max(max(bottom - piece.high, piece.low - top), 0)
  squared = reach * reach - climb * climb
  root = squared.isqrt()
  if root * root == squared { root } else { root + 1 }
}

fn rounded_outward(exact: Slice) -> Slice {
  Slice {
    ..exact,
    inner: exact.inner - exact.inner % shop_step,
    outer: exact.outer.round_up(shop_step),
  }
}
