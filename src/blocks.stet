// Sizes the blocks that make up a ring, and the strip that they are sawn from.
//
// A block is a trapezoid, with its long edge outside. A ring of them is nearest to the axis in the
// middle of a long edge, and its hole is widest at the joints, so those are what must clear the
// ring's limits.
part proofs/blocks

import math { pi }
import ./length { Dimension, Length, shop_step }
import ./slices { Radius }

// With 360 blocks, the saw is only half a degree off square.
pub type Count = Int where 3 <= it <= 360

pub type Degrees = Decimal(4)

// Tangents and cosines are counted in billionths.
const one = 1_000_000_000
type Ratio = Int where 0 < it <= 2 * one

// The angle at each end of a block. Its tangent and cosine are seldom exact, so this keeps a bound
// on each side that matters, and every size is worked out from the bound that gives more wood.
pub type Miter { pub readonly count: Count, tan_low: Ratio, tan_high: Ratio, cos_low: Ratio }
  where tan_low <= tan_high, cos_low < one

pub fn Miter.new(count: Count) -> Miter {
  claim result.count == count

  // The tangent of 45 degrees is exactly 1. No other count has one that is a fraction.
  angle = pi / F64(count)
  tan = billionths(angle.tan())
  (tan_low, tan_high) = if count == 4 { (one, one) } else { (tan - 1, tan + 1) }
  Miter { count, tan_low, tan_high, cos_low: billionths(angle.cos()) - 1 }
}

fn billionths(ratio: F64) -> Int {
  (ratio * F64(one)).round().to_int(2, 2 * one - 1) else panic("a miter is 0.5 to 60 degrees")
}

// How far off square to set the saw.
pub fn saw_angle(count: Count) -> Degrees {
  // The blocks' 2 * count ends add up to 360 degrees, to within half of each one's last digit.
  claim -count <= 2 * count * result.units - 3_600_000 <= count

  Degrees.units((2 * 1_800_000 + count) / (2 * count))
}

// The turner measures `long_edge` and `width`, which are whole shop steps, but for an edge that he
// chose. The short edge then follows from the saw's angle, and is 0 for the wedges of a solid ring.
pub data Block { long_edge: Int, short_edge: Int, width: Int }

// The ring has wood from `inner` to `outer` all the way around, whatever the angle's tangent and
// cosine are within their bounds.
pub spec fn Miter.covers(self, block: Block, inner: Int, outer: Int) -> Bool {
  @reaches_out(block.long_edge, outer) and @reaches_in(block.long_edge, block.width, inner)
}

// A block that was a shop step shorter, or just over a step narrower, wouldn't cover the ring. If
// its edge was chosen, this speaks only of its width.
pub spec fn Miter.is_smallest(
  self,
  block: Block,
  inner: Int,
  outer: Int,
  edge: Dimension?,
) -> Bool {
  (edge is not none or not @reaches_out(block.long_edge - shop_step, outer))
    and not @reaches_in(block.long_edge, block.width - shop_step - 1, inner)
}

// The outer face, which is long_edge / (2 tan) from the axis, is at or beyond `outer`.
pub spec fn Miter.reaches_out(self, long_edge: Int, outer: Int) -> Bool {
  long_edge * one >= 2 * @tan_high * outer
}

// The inner corners, which are (outer face - width) / cos from the axis, are at or within `inner`.
spec fn Miter.reaches_in(self, long_edge: Int, width: Int, inner: Int) -> Bool {
  long_edge * one * one <= 2 * @tan_low * (width * one + inner * @cos_low)
}

// How much shorter a block is along its short edge than its long one, at the least, times `one`.
// Each end slants by width * tan, unless the two meet first.
spec fn Miter.taper(self, block: Block) -> Int {
  min(2 * block.width * @tan_low, block.long_edge * one)
}

// The short edge is what the saw leaves of the long one, rounded up to a micrometer.
pub spec fn Miter.leaves_short_edge(self, block: Block) -> Bool {
  0 <= (block.short_edge - block.long_edge) * one + @taper(block) < one
}

// Whether a ring's blocks can be sawn from a strip, flipping it after each cut. Two neighbors then
// overlap by the slant of the cut between them, and every cut takes kerf / cos of the strip.
pub spec fn Miter.yields(self, strip: Int, block: Block, kerf: Int) -> Bool {
  (joints, cuts) = (@count - 1, @count + 1)
  twice_spare = 2 * (strip - @count * block.long_edge) * one + joints * @taper(block)
  twice_spare * @cos_low >= 2 * cuts * kerf * one * one
}

// The shortest long edge, to the micrometer, with which a ring is sure to reach `outer`.
pub fn Miter.shortest_edge(self, outer: Radius) -> Int {
  claim every edge: Int { @reaches_out(edge, outer) == (edge >= result) }

  (2 * outer * @tan_high).ceil_div(one)
}

// The smallest block whose ring holds all the wood from `inner` to `outer`, or the narrowest whose
// long edge is `edge`.
pub fn Miter.block(self, inner: Radius, outer: Radius, edge: Dimension? = none) -> Block {
  require inner <= outer
  proved require if edge is some(chosen) { @reaches_out(chosen, outer) }
  claim @covers(result, inner, outer)
  claim @is_smallest(result, inner, outer, edge)
  claim if edge is some(chosen) {
    result.long_edge == chosen
  } else {
    result.long_edge % shop_step == 0
  }

  claim result.width % shop_step == 0
  claim @leaves_short_edge(result)
  claim if outer > 0 { result.long_edge > 0 and result.width > 0 }

  long_edge = edge else @shortest_edge(outer).round_up(shop_step)

  // Rounding the long edge up moves the whole block outward, by several millimeters if there are
  // many blocks. So the width is measured from where the block really sits, and not from `outer`.
  outer_face = (long_edge * one).ceil_div(2 * @tan_low)
  inner_face = inner * @cos_low / one
  prove long_edge * one >= 2 * outer * @tan_low  // So the width isn't negative.
  width = (outer_face - inner_face).round_up(shop_step)

  // This width is enough, and one that is just over a step less isn't.
  proof faces_are_close(self, long_edge, inner, outer_face, inner_face, width)
  proof faces_are_close(self, long_edge, inner, outer_face, inner_face, width - shop_step - 1)
  Block { long_edge, short_edge: max(long_edge - 2 * width * @tan_low / one, 0), width }
}

// The length of strip for one ring, if every other block is flipped so that neighbors share a cut.
pub fn Miter.strip_length(self, block: Block, kerf: Length) -> Int {
  proved require @leaves_short_edge(block)
  claim @yields(result, block, kerf)
  claim not @yields(result - 2000, block, kerf)

  pitch = (block.long_edge + block.short_edge).ceil_div(2)
  needed = block.long_edge + (@count - 1) * pitch + @sawdust(kerf)
  strip = whole_millimeters(needed)
  spec cut = (kerf * one).ceil_div(@cos_low)
  proof rounding_is_small(self, block, kerf, pitch, cut, strip)
  proof rounding_is_small(self, block, kerf, pitch, cut, strip - 2000)
  strip
}

// The same with every long edge on one side, which wastes a wedge between each two blocks.
pub fn Miter.unflipped_length(self, block: Block, kerf: Length) -> Int {
  whole_millimeters(@count * block.long_edge + @sawdust(kerf))
}

// The length lost to a cut at each end and one between each two blocks. A slanted cut takes more
// of the strip than its own width.
fn Miter.sawdust(self, kerf: Length) -> Int { (@count + 1) * (kerf * one).ceil_div(@cos_low) }

pub fn whole_millimeters(micrometers: Int) -> Int { micrometers.round_up(1000) }
