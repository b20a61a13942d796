// Refuses a `ring` line that doesn't fit the bowl. That only shows once the rings are stacked.
import ./blocks { Miter }
import ./cuts { falls_short }
import ./design { Design }
import ./length { mm }
import ./recipes { decides }
import ./slices { Slice }

pub type Reason = above_the_top(ring_count: Int) | edge_too_short(ring: Int, shortest: Int)

pub data Misfit { line: Int, reason: Reason }

pub fn Misfit.message(self) -> Text {
  reason: Text = match @reason {
    :above_the_top(count) => "the bowl has only {count.with_noun("ring", "rings")}"
    :edge_too_short(ring, shortest) =>
      "ring {ring} needs an edge of at least {mm(shortest)} mm, to hold the wall and its margin"
  }

  "line {@line}: {reason}"
}

pub fn check(design: Design, stack: [Slice]) {
  claim fails == has_misfit(design, stack)
  claim if fails Misfit(misfit) { misfit.reports_any_ring_above_top(design, stack) }

  if design.choices.all.first_where(choice => choice.rings.last > stack.size) is some(choice) {
    fail Misfit { line: choice.line, reason: :above_the_top(stack.size) }
  }

  check_edges(design, stack)
}

// Fails if an edge is too short for its ring, since the turner would then turn through to air. Of
// a line's rings, it names the one that needs the longest, since that will do for them all.
fn check_edges(design: Design, stack: [Slice]) {
  claim fails == has_short_edge(design, stack)

  for done, choice in design.choices.all {
    invariant every index, limits in stack {
      if decides(design.choices.all[..done], index + 1, :edge) {
        not falls_short(design.recipe(index + 1), limits)
      }
    }

    :edge(edge) = choice.setting else continue
    var neediest = 0, needed = 0
    for ring in choice.rings.first..choice.rings.last + 1 {
      invariant edge < needed or every index, limits in stack {
        if choice.rings.first <= index + 1 < ring {
          not falls_short(design.recipe(index + 1), limits)
        }
      }

      :blocks(count) = design.recipe(ring).form else panic("a ring with an edge isn't a disc")
      shortest = Miter(count).shortest_edge(stack[ring - 1].outer)
      if shortest > needed { (neediest, needed) = (ring, shortest) }
    }

    if edge < needed {
      fail Misfit { line: choice.line, reason: :edge_too_short(neediest, needed) }
    }
  }
}

pub spec fn has_misfit(design: Design, stack: [Slice]) -> Bool {
  has_ring_above_top(design, stack) or has_short_edge(design, stack)
}

spec fn has_ring_above_top(design: Design, stack: [Slice]) -> Bool {
  any choice in design.choices.all { choice.rings.last > stack.size }
}

pub spec fn has_short_edge(design: Design, stack: [Slice]) -> Bool {
  any index, limits in stack { falls_short(design.recipe(index + 1), limits) }
}

// If any line speaks of a ring above the top, this names such a line, and how many rings there are.
pub spec fn Misfit.reports_any_ring_above_top(self, design: Design, stack: [Slice]) -> Bool {
  if has_ring_above_top(design, stack) {
    @reason is :above_the_top(count)
      and count == stack.size
      and any choice in design.choices.all { @line == choice.line and choice.rings.last > count }
  }
}
