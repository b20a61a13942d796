// What is sawn from a strip to make one ring: its blocks, or a single disc.
import ./blocks { Block, Count, Miter, whole_millimeters }
import ./length { Dimension, Length }
import ./recipes { Form, Recipe }
import ./slices { Radius, Slice }

pub type Cut = blocks(count: Count, block: Block) | disc(radius: Radius)

// The smallest cut that follows the recipe and has wood all through the limits.
pub fn Cut.new(recipe: Recipe, limits: Slice) -> Cut {
  proved require limits.outer > 0, not falls_short(recipe, limits)
  claim result.follows(recipe) and result.is_whole()
  claim result.covers(limits) and result.is_smallest(limits, recipe.edge)

  match recipe.form {
    :blocks(count) => :blocks(count, Miter(count).block(limits.inner, limits.outer, recipe.edge))
    :disc => :disc(limits.outer)
  }
}

// How wide the strip is ripped.
pub fn Cut.width(self) -> Int {
  claim if self is :blocks(_, block) { result == block.width }
  claim if self is :disc(radius) { result == 2 * radius }

  match self {
    :blocks(_, block) => block.width
    :disc(radius) => 2 * radius
  }
}

pub fn Cut.strip_length(self, kerf: Length) -> Int {
  proved require @is_whole()
  claim @is_right_strip(result, kerf)

  match self {
    :blocks(count, block) => Miter(count).strip_length(block, kerf)
    :disc(_) => whole_millimeters(@width() + 2 * kerf)
  }
}

pub fn Cut.unflipped_length(self, kerf: Length) -> Int {
  proved require @is_whole()

  match self {
    :blocks(count, block) => Miter(count).unflipped_length(block, kerf)
    :disc(_) => @strip_length(kerf)
  }
}

// Blocks with the edge that was chosen can't be sure to reach the outer limit.
pub spec fn falls_short(recipe: Recipe, limits: Slice) -> Bool {
  recipe.form is :blocks(count)
    and recipe.edge is some(edge)
    and not Miter(count).reaches_out(edge, limits.outer)
}

pub spec fn Cut.follows(self, recipe: Recipe) -> Bool {
  @has_form(recipe.form)
    and if self is :blocks(_, block) and recipe.edge is some(edge) { block.long_edge == edge }
}

pub spec fn Cut.has_form(self, form: Form) -> Bool {
  match self {
    :blocks(count, _) => form == :blocks(count)
    :disc(_) => form == :disc
  }
}

// It has a size, and a block's short edge is what the saw leaves.
pub spec fn Cut.is_whole(self) -> Bool {
  match self {
    :blocks(count, block) =>
      block.long_edge > 0 and block.width > 0 and Miter(count).leaves_short_edge(block)
    :disc(radius) => radius > 0
  }
}

pub spec fn Cut.covers(self, limits: Slice) -> Bool {
  match self {
    :blocks(count, block) => Miter(count).covers(block, limits.inner, limits.outer)
    :disc(radius) => radius >= limits.outer
  }
}

pub spec fn Cut.is_smallest(self, limits: Slice, edge: Dimension?) -> Bool {
  match self {
    :blocks(count, block) => Miter(count).is_smallest(block, limits.inner, limits.outer, edge)
    :disc(radius) => radius <= limits.outer
  }
}

// With the turner's saw, the strip yields the ring. It has less than 2 mm to spare, or 1 mm for a
// disc.
pub spec fn Cut.is_right_strip(self, strip: Int, kerf: Int) -> Bool {
  match self {
    :blocks(count, block) =>
      Miter(count).yields(strip, block, kerf) and not Miter(count).yields(strip - 2000, block, kerf)
    :disc(radius) => 0 <= strip - kerf - 2 * radius - kerf < 1000
  }
}

test "a disc's strip is its width and two kerfs, rounded up, and flipping saves nothing" {
  (kerf, strip) = each((0, 133_000), (3000, 139_000), (3001, 140_000))
  recipe = Recipe { thickness: 12_000, form: :disc, wood: none }
  disc = Cut(recipe, Slice { bottom: 0, top: 12_000, inner: 40_000, outer: 66_500 })
  expect disc.width() == 133_000
  expect disc.strip_length(kerf) == strip and disc.unflipped_length(kerf) == strip
}
