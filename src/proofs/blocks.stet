// The arithmetic behind the claims in blocks.stet.
part of blocks

// A pitch and a cut that are rounded up make a strip that is long enough, by at most 2 micrometers
// for each block.
proof fn rounding_is_small(
  miter: Miter,
  block: Block,
  kerf: Int,
  pitch: Int,
  cut: Int,
  strip: Int,
) {
  require 0 <= 2 * (pitch - block.long_edge) * one + miter.taper(block) < 2 * one
  require 0 <= cut * miter.cos_low - kerf * one < miter.cos_low

  spec needed = block.long_edge + (miter.count - 1) * pitch + (miter.count + 1) * cut
  claim if strip >= needed { miter.yields(strip, block, kerf) }
  claim if strip <= needed - 2 * miter.count { not miter.yields(strip, block, kerf) }

  spec (joints, cuts) = (miter.count - 1, miter.count + 1)
  spec twice_spare = 2 * (strip - miter.count * block.long_edge) * one + joints * miter.taper(block)
  if strip >= needed { prove twice_spare >= 2 * cuts * cut * one }

  if strip <= needed - 2 * miter.count { prove twice_spare <= 2 * cuts * (cut - 1) * one }
}

// Faces that are rounded apart make a block that is wide enough, by less than 2 micrometers.
proof fn faces_are_close(
  miter: Miter,
  long_edge: Int,
  inner: Int,
  outer_face: Int,
  inner_face: Int,
  width: Int,
) {
  require 2 * miter.tan_low * (outer_face - 1) < long_edge * one <= 2 * miter.tan_low * outer_face
  require inner_face * one <= inner * miter.cos_low < (inner_face + 1) * one
  claim if width >= outer_face - inner_face { miter.reaches_in(long_edge, width, inner) }
  claim if width <= outer_face - inner_face - 2 { not miter.reaches_in(long_edge, width, inner) }
}
