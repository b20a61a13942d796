// Turns a design into a stack of rings, each with its cut and its board.
part proofs/plan

import ./boards { Need, NoBoard, has_no_board, is_best, needs_of }
import ./curve { Piece }
import ./cuts { Cut, falls_short }
import ./design { Board, Design }
import ./length { Length, shop_step }
import ./recipes { Recipe }
import ./ring_lines { Misfit, has_misfit }
import ./safety
import ./slices { Slice }

pub data Ring { limits: Slice, cut: Cut, board: Board, strip_length: Int, unflipped_length: Int }

// The rings are listed from the bottom up.
pub type Plan {
  pub readonly design: Design,
  pub readonly surface: List<Piece>,
  pub readonly rings: List<Ring>,
}
  claim curve.runs_from_axis(@surface)

pub fn make(design: Design) -> Plan {
  spec stacked = stack_for(design, curve.surface(design.knots))
  spec is_bad = has_misfit(design, stacked)
  spec needs = if is_bad { [] } else { needs_of(design, stacked) }

  // A design is refused just if a `ring` line doesn't fit, or else if no board suits some ring.
  claim fails == (is_bad or any need in needs { has_no_board(design, need) })
  claim (fails Misfit { .. }) == is_bad
  claim if fails Misfit(misfit) { misfit.reports_any_ring_above_top(design, stacked) }
  claim if fails NoBoard(refusal) { refusal.names_right_rings(design, needs) }

  // Otherwise the plan is of the turner's own curve.
  claim if succeeds { result.design == design }
  claim if succeeds { result.surface == curve.surface(design.knots) }
  claim if succeeds { curve.follows(result.surface, design.knots) }

  // The rings span that curve, and their limits hold the wall with no wood to spare.
  claim if succeeds { result.has_no_gaps() and result.ends_just_over_rim() }
  claim if succeeds { result.has_limits_of(stacked) }
  claim if succeeds { result.holds_wall() and result.is_snug(stacked) }

  // Each ring is cut to fill its limits, from the best board.
  claim if succeeds { result.has_right_cuts(stacked) }
  claim if succeeds { result.has_best_boards(needs) }

  surface = curve.surface(design.knots)
  stack = stack_for(design, surface)
  ring_lines.check(design, stack)
  chosen = boards.choose(design, needs_of(design, stack))
  var rings = List<Ring>()
  for done, slice in stack {
    invariant rings.size == done and every index, ring in rings {
      ring.has_limits_of(stack[index])
        and ring.has_right_cut(design.recipe(index + 1), stack[index], design.kerf)
        and ring.board == chosen[index]
    }

    rings.push(Ring(design.recipe(done + 1), slice, chosen[done], design.kerf))
  }

  plan = Plan { design, surface, rings }
  proof rings_fit_as_slices_do(plan, stack)
  plan
}

pub fn stack_for(design: Design, surface: [Piece]) -> List<Slice> {
  proved require curve.runs_from_axis(surface)

  slices.stack(surface, design.wall, ring => design.recipe(ring).thickness)
}

fn Ring.new(recipe: Recipe, slice: Slice, take board: Board, kerf: Length) -> Ring {
  proved require slice.outer > 0, not falls_short(recipe, slice)
  claim result.has_limits_of(slice) and result.has_right_cut(recipe, slice, kerf)

  cut = Cut(recipe, slice)
  Ring {
    limits: if cut is :disc(_) { Slice { ..slice, inner: 0 } } else { slice },
    cut,
    board,
    strip_length: cut.strip_length(kerf),
    unflipped_length: cut.unflipped_length(kerf),
  }
}

// The first ring starts a margin under the foot, and each other where the one below ends.
spec fn Plan.has_no_gaps(self) -> Bool {
  every index, ring in @rings {
    ring.limits.bottom == height_after(@rings, index, @design)
      and ring.limits.top == ring.limits.bottom + @design.recipe(index + 1).thickness
  }
}

// The rings reach a margin over the rim, and none starts above that.
spec fn Plan.ends_just_over_rim(self) -> Bool {
  (every piece in @surface {
    piece.high + @design.wall.margin <= height_after(@rings, @rings.size, @design)
  })
    and (every ring in @rings {
      any piece in @surface { ring.limits.bottom < piece.high + @design.wall.margin }
    })
}

// How high the stack has come after this many of its rings.
pub spec fn height_after(rings: [Ring], count: Int, design: Design) -> Int {
  if count == 0 { -design.wall.margin } else { rings[count - 1].limits.top }
}

spec fn Plan.has_limits_of(self, stack: [Slice]) -> Bool {
  @rings.size == stack.size and every index, ring in @rings { ring.has_limits_of(stack[index]) }
}

// A disc has no hole, whatever the wall needs.
spec fn Ring.has_limits_of(self, slice: Slice) -> Bool {
  @limits == if @cut is :disc(_) { Slice { ..slice, inner: 0 } } else { slice }
}

spec fn Plan.holds_wall(self) -> Bool {
  every index, ring in @rings {
    safety.holds_wall(@surface, @design.wall, ring.limits, @rings.get(index + 1)?.limits)
  }
}

// No ring asks for more wood than its wall needs, so none passes over a board that would do. The
// ring above counts as hollow here, even if it's a disc.
spec fn Plan.is_snug(self, stack: [Slice]) -> Bool {
  every index, ring in @rings {
    above = stack.get(index + 1)
    match ring.cut {
      :blocks(_, _) => safety.is_snug(@surface, @design.wall, ring.limits, above, shop_step)
      :disc(_) => safety.is_snug_outside(@surface, @design.wall, ring.limits, above, shop_step)
    }
  }
}

spec fn Plan.has_right_cuts(self, stack: [Slice]) -> Bool {
  @rings.size == stack.size and every index, ring in @rings {
    ring.has_right_cut(@design.recipe(index + 1), stack[index], @design.kerf)
  }
}

// The cut is the smallest that follows the recipe and covers the limits, and the strip yields it.
// Both depend only on the ring's own recipe and slice, and the kerf.
pub spec fn Ring.has_right_cut(self, recipe: Recipe, slice: Slice, kerf: Length) -> Bool {
  slice.outer > 0
    and not falls_short(recipe, slice)
    and @cut == Cut(recipe, slice)
    and @cut.follows(recipe)
    and @cut.is_whole()
    and @cut.covers(@limits)
    and @cut.is_smallest(@limits, recipe.edge)
    and @strip_length == @cut.strip_length(kerf)
    and @cut.is_right_strip(@strip_length, kerf)
}

spec fn Plan.has_best_boards(self, needs: [Need]) -> Bool {
  @rings.size == needs.size and every index, ring in @rings {
    ring.cut.width() == needs[index].width and is_best(ring.board, @design, needs[index])
  }
}
