// Turns a design into a stack of rings, each with its cut and its board.
import ./curve { Piece }
import ./cuts { Cut, falls_short }
import ./design { Board, Design }
import ./length { Thickness, mm, shop_step }
import ./ring_lines { Misfit, has_misfit, has_short_edge }
import ./safety { holds_wall, is_snug_outside }
import ./slices { Slice, Wall }

pub data Ring { limits: Slice, cut: Cut, board: Board, strip_length: Int, unflipped_length: Int }

// The rings are listed from the bottom up.
pub type Plan {
  pub readonly design: Design,
  pub readonly surface: List<Piece>,
  pub readonly rings: List<Ring>,
}
  claim curve.runs_from_axis(@surface)

// What a ring asks of its board. Rings count from 1.
pub data Need { ring: Int, width: Int, thickness: Int, wood: Text? }

// Where rings differ only in width, this names the widest, since a board that suits it suits all.
pub data NoBoard { ring: Int, width: Int }

pub fn NoBoard.message(self) -> Text {
  "no board is wide enough: ring {@ring} needs one of {mm(@width)} mm"
}

// Every ring of a ring-by-ring design that has no board, from the bottom up.
pub data Unsuited { needs: List<Need> }

pub fn Unsuited.message(self) -> Text {
  var text = "no board suits {@needs.size.with_noun("ring", "rings")}:"
  for need in @needs {
    text.add(
      "\n  ring {need.ring} needs one {mm(need.width)} mm wide and {mm(need.thickness)} thick"
    )
    if need.wood is some(wood) { text.add(", of {wood}") }
  }

  text
}

pub fn make(design: Design) -> Plan {
  // A design is refused exactly when it speaks of a ring above the top, or else when it gives a
  // ring too short an edge, or else when no board suits some ring.
  spec levels = stack_for(design, curve.surface(design.knots))
  spec is_bad = has_misfit(design, levels)
  spec needs = if is_bad { [] } else { needs_of(design, levels) }
  claim fails == (is_bad or any need in needs { has_no_board(design, need) })
  claim (fails Misfit { .. }) == is_bad
  claim if fails Misfit(misfit) { misfit.reports_any_ring_above_top(design, levels) }

  claim if succeeds {
    result.rings.size == needs.size and every index, ring in result.rings {
      ring.cut.width() == needs[index].width and is_best(ring.board, design, needs[index])
    }
  }

  claim if fails Unsuited { needs: listed } {
    design.is_ring_by_ring() and listed == needs.filter(need => has_no_board(design, need))
  }

  claim if fails NoBoard { ring, width } {
    not design.is_ring_by_ring()
      and needs.get(ring - 1)?.width == width
      and every other in needs { other.width <= width }
  }

  // The rings are stacked with no gaps, from a margin under the foot to a margin over the rim.
  claim if succeeds {
    every index, ring in result.rings {
      ring.limits.bottom == height_after(result.rings, index, design)
        and ring.limits.top == ring.limits.bottom + design.recipe(index + 1).thickness
    }
  }

  claim if succeeds {
    every piece in result.surface {
      piece.high + design.wall.margin <= height_after(result.rings, result.rings.size, design)
    }
  }

  claim if succeeds {
    every index, ring in result.rings { ring.cut.follows(design.recipe(index + 1)) }
  }

  // A ring's sizes depend only on its own recipe and slice, and the kerf.
  claim if succeeds {
    result.rings.size == levels.size and every index, ring in result.rings {
      ring.cut == Cut(design.recipe(index + 1), levels[index])
        and ring.limits
          == (if ring.cut is :disc(_) {
            Slice { ..levels[index], inner: 0 }
          } else {
            levels[index]
          })
        and ring.strip_length == ring.cut.strip_length(design.kerf)
    }
  }

  // No ring starts above the rim's margin.
  claim if succeeds {
    every ring in result.rings {
      any piece in result.surface { ring.limits.bottom < piece.high + design.wall.margin }
    }
  }

  claim if succeeds {
    result.design == design and result.surface == curve.surface(design.knots)
  }

  claim if succeeds { curve.follows(result.surface, design.knots) }

  // The wall is inside each ring's limits, and its blocks or its disc have a size and cover those.
  claim if succeeds {
    every index, ring in result.rings {
      holds_wall(result.surface, design.wall, ring.limits, result.rings.get(index + 1)?.limits)
    }
  }

  claim if succeeds {
    every ring in result.rings { ring.cut.is_whole() and ring.cut.covers(ring.limits) }
  }

  claim if succeeds {
    every ring in result.rings { ring.cut.is_right_strip(ring.strip_length, design.kerf) }
  }

  // No ring asks for more wood than it needs, so none passes over a board that would do.
  claim if succeeds {
    every index, ring in result.rings {
      ring.is_snug(result.surface, design.wall, levels.get(index + 1))
        and ring.cut.is_smallest(ring.limits, design.recipe(index + 1).edge)
    }
  }

  surface = curve.surface(design.knots)
  stack = stack_for(design, surface)
  ring_lines.check(design, stack)
  boards = choose_boards(design, needs_of(design, stack))
  var rings = List<Ring>()
  for done, limits in stack {
    invariant rings.size == done
    invariant every index, ring in rings {
      ring.limits.bottom == stack[index].bottom
        and ring.limits.top == stack[index].top
        and ring.cut == Cut(design.recipe(index + 1), stack[index])
        and ring.board == boards[index]
    }

    cut = Cut(design.recipe(done + 1), limits)
    rings.push(Ring {
      limits: if cut is :disc(_) { Slice { ..limits, inner: 0 } } else { limits },
      cut,
      board: boards[done],
      strip_length: cut.strip_length(design.kerf),
      unflipped_length: cut.unflipped_length(design.kerf),
    })
  }

  Plan { design, surface, rings }
}

// Finds a board for each need, or fails if any has none.
fn choose_boards(design: Design, needs: [Need]) -> List<Board> {
  claim fails == any need in needs { has_no_board(design, need) }
  claim if succeeds {
    result.size == needs.size
      and every index, need in needs { is_best(result[index], design, need) }
  }

  claim if fails Unsuited { needs: listed } {
    design.is_ring_by_ring() and listed == needs.filter(need => has_no_board(design, need))
  }

  claim if fails NoBoard { ring, width } {
    not design.is_ring_by_ring()
      and (any need in needs { need.ring == ring and need.width == width })
      and every need in needs { need.width <= width }
  }

  needs.map(need => best_board(design, need) else {
    if design.is_ring_by_ring() {
      fail Unsuited { needs: needs.filter(other => best_board(design, other) is none) }
    }

    widest = needs.max_by(other => other.width) else panic("some ring had no board")
    fail NoBoard { ring: widest.ring, width: widest.width }
  })
}

pub fn stack_for(design: Design, surface: [Piece]) -> List<Slice> {
  proved require curve.runs_from_axis(surface)

  slices.stack(surface, design.wall, ring => design.recipe(ring).thickness)
}

// What each ring needs, whatever boards there are. Its claims leave no part of the result open, so
// those of `make` can rely on it.
fn needs_of(design: Design, stack: [Slice]) -> List<Need> {
  proved require every limits in stack { limits.outer > 0 }
  proved require not has_short_edge(design, stack)
  claim result.size == stack.size
  claim every index, need in result { is_need_of(need, design, index + 1, stack[index]) }

  var needs = List<Need>()
  for done, limits in stack {
    invariant needs.size == done

    recipe = design.recipe(done + 1)
    width = Cut(recipe, limits).width()
    needs.push(Need { ring: done + 1, width, thickness: limits.thickness(), wood: recipe.wood })
  }

  needs
}

// Only claims use this, so that they don't share a slip with `needs_of`.
spec fn is_need_of(need: Need, design: Design, ring: Int, limits: Slice) -> Bool {
  limits.outer > 0
    and not falls_short(design.recipe(ring), limits)
    and need.ring == ring
    and need.width == Cut(design.recipe(ring), limits).width()
    and need.thickness == limits.top - limits.bottom
    and need.wood == design.recipe(ring).wood
}

// How high the stack has come after this many of its rings.
pub spec fn height_after(rings: [Ring], count: Int, design: Design) -> Int {
  if count == 0 { -design.wall.margin } else { rings[count - 1].limits.top }
}

// A disc has no hole, whatever the wall needs.
spec fn Ring.is_snug(self, surface: [Piece], wall: Wall, above: Slice?) -> Bool {
  match @cut {
    :blocks(_, _) => safety.is_snug(surface, wall, @limits, above, shop_step)
    :disc(_) => @limits.inner == 0 and is_snug_outside(surface, wall, @limits, above, shop_step)
  }
}

spec fn suits(board: Board, design: Design, need: Need) -> Bool {
  board.width >= need.width
    and (board.thickness else design.board_thickness) >= need.thickness
    and (need.wood is none or need.wood == board.name)
}

spec fn has_no_board(design: Design, need: Need) -> Bool {
  every board in design.boards { not suits(board, design, need) }
}

// The board suits, and no other that suits is narrower, or as narrow and thinner.
spec fn is_best(chosen: Board, design: Design, need: Need) -> Bool {
  design.boards.has(chosen) and suits(chosen, design, need) and every board in design.boards {
    if suits(board, design, need) and board.width <= chosen.width {
      board.width == chosen.width
        and (board.thickness else design.board_thickness)
          >= (chosen.thickness else design.board_thickness)
    }
  }
}

// Of boards that are equally narrow and thin, this takes the first.
fn best_board(design: Design, need: Need) -> Board? {
  claim (result is none) == has_no_board(design, need)
  claim if result is some(chosen) { is_best(chosen, design, need) }

  design.boards
    .filter(board => board.width >= need.width and design.thickness_of(board) >= need.thickness)
    .filter(board => need.wood is none or need.wood == board.name)
    .min_by(board => (board.width, design.thickness_of(board)))
}
