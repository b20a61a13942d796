// Turns a design into a stack of rings, each with its cut and its board.
import ./boards { NoBoard, has_no_board, is_best, needs_of }
import ./curve { Piece }
import ./cuts { Cut }
import ./design { Board, Design }
import ./length { shop_step }
import ./ring_lines { Misfit, has_misfit }
import ./safety { holds_wall, is_snug_outside }
import ./slices { Slice, Wall }

pub data Ring { limits: Slice, cut: Cut, board: Board, strip_length: Int, unflipped_length: Int }

// The rings are listed from the bottom up.
pub type Plan {
  pub readonly design: Design,
  pub readonly surface: List<Piece>,
  pub readonly rings: List<Ring>,
}
  claim curve.runs_from_axis(@surface)

pub fn make(design: Design) -> Plan {
  // A design is refused exactly when it speaks of a ring above the top, or else when it gives a
  // ring too short an edge, or else when no board suits some ring.
  spec levels = stack_for(design, curve.surface(design.knots))
  spec is_bad = has_misfit(design, levels)
  spec needs = if is_bad { [] } else { needs_of(design, levels) }
  claim fails == (is_bad or any need in needs { has_no_board(design, need) })
  claim (fails Misfit { .. }) == is_bad
  claim if fails Misfit(misfit) { misfit.reports_any_ring_above_top(design, levels) }

  claim if succeeds {
    result.rings.size == needs.size and every index, ring in result.rings {
      ring.cut.width() == needs[index].width and is_best(ring.board, design, needs[index])
    }
  }

  claim if fails NoBoard(refusal) { refusal.names_right_rings(design, needs) }

  // The rings are stacked with no gaps, from a margin under the foot to a margin over the rim.
  claim if succeeds {
    every index, ring in result.rings {
      ring.limits.bottom == height_after(result.rings, index, design)
        and ring.limits.top == ring.limits.bottom + design.recipe(index + 1).thickness
    }
  }

  claim if succeeds {
    every piece in result.surface {
      piece.high + design.wall.margin <= height_after(result.rings, result.rings.size, design)
    }
  }

  claim if succeeds {
    every index, ring in result.rings { ring.cut.follows(design.recipe(index + 1)) }
  }

  // A ring's sizes depend only on its own recipe and slice, and the kerf.
  claim if succeeds {
    result.rings.size == levels.size and every index, ring in result.rings {
      ring.cut == Cut(design.recipe(index + 1), levels[index])
        and ring.limits
          == (if ring.cut is :disc(_) {
            Slice { ..levels[index], inner: 0 }
          } else {
            levels[index]
          })
        and ring.strip_length == ring.cut.strip_length(design.kerf)
    }
  }

  // No ring starts above the rim's margin.
  claim if succeeds {
    every ring in result.rings {
      any piece in result.surface { ring.limits.bottom < piece.high + design.wall.margin }
    }
  }

  claim if succeeds {
    result.design == design and result.surface == curve.surface(design.knots)
  }

  claim if succeeds { curve.follows(result.surface, design.knots) }

  // The wall is inside each ring's limits, and its blocks or its disc have a size and cover those.
  claim if succeeds {
    every index, ring in result.rings {
      holds_wall(result.surface, design.wall, ring.limits, result.rings.get(index + 1)?.limits)
    }
  }

  claim if succeeds {
    every ring in result.rings { ring.cut.is_whole() and ring.cut.covers(ring.limits) }
  }

  claim if succeeds {
    every ring in result.rings { ring.cut.is_right_strip(ring.strip_length, design.kerf) }
  }

  // No ring asks for more wood than it needs, so none passes over a board that would do.
  claim if succeeds {
    every index, ring in result.rings {
      ring.is_snug(result.surface, design.wall, levels.get(index + 1))
        and ring.cut.is_smallest(ring.limits, design.recipe(index + 1).edge)
    }
  }

  surface = curve.surface(design.knots)
  stack = stack_for(design, surface)
  ring_lines.check(design, stack)
  chosen = boards.choose(design, needs_of(design, stack))
  var rings = List<Ring>()
  for done, limits in stack {
    invariant rings.size == done
    invariant every index, ring in rings {
      ring.limits.bottom == stack[index].bottom
        and ring.limits.top == stack[index].top
        and ring.cut == Cut(design.recipe(index + 1), stack[index])
        and ring.board == chosen[index]
    }

    cut = Cut(design.recipe(done + 1), limits)
    rings.push(Ring {
      limits: if cut is :disc(_) { Slice { ..limits, inner: 0 } } else { limits },
      cut,
      board: chosen[done],
      strip_length: cut.strip_length(design.kerf),
      unflipped_length: cut.unflipped_length(design.kerf),
    })
  }

  Plan { design, surface, rings }
}

pub fn stack_for(design: Design, surface: [Piece]) -> List<Slice> {
  proved require curve.runs_from_axis(surface)

  slices.stack(surface, design.wall, ring => design.recipe(ring).thickness)
}

// How high the stack has come after this many of its rings.
pub spec fn height_after(rings: [Ring], count: Int, design: Design) -> Int {
  if count == 0 { -design.wall.margin } else { rings[count - 1].limits.top }
}

// A disc has no hole, whatever the wall needs.
spec fn Ring.is_snug(self, surface: [Piece], wall: Wall, above: Slice?) -> Bool {
  match @cut {
    :blocks(_, _) => safety.is_snug(surface, wall, @limits, above, shop_step)
    :disc(_) => @limits.inner == 0 and is_snug_outside(surface, wall, @limits, above, shop_step)
  }
}
