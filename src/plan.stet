// Turns a design into a stack of rings, each with its cut and its board.
import ./curve { Piece }
import ./cuts { Cut }
import ./design { Board, Design, Invalid }
import ./length { mm, shop_step }
import ./safety { holds_wall, is_snug, is_snug_outside }
import ./slices { Slice }

pub data Ring { limits: Slice, cut: Cut, board: Board, strip_length: Int, unflipped_length: Int }

// The rings are listed from the bottom up.
pub data Plan { design: Design, surface: List<Piece>, rings: List<Ring> }

// What a ring asks of its board. Rings count from 1.
pub data Need { ring: Int, width: Int, thickness: Int, wood: Text? }

// Where rings differ only in width, this names the widest, since a board that suits it suits all.
pub data NoBoard { ring: Int, width: Int }

pub fn NoBoard.message(self) -> Text {
  "no board is wide enough: ring {@ring} needs one of {mm(@width)} mm"
}

// Every ring of a ring-by-ring design that has no board, from the bottom up.
pub data Unsuited { needs: List<Need> }

pub fn Unsuited.message(self) -> Text {
  var text = "no board suits {@needs.size.with_noun("ring", "rings")}:"
  for need in @needs {
    text.add(
      "\n  ring {need.ring} needs one {mm(need.width)} mm wide and {mm(need.thickness)} thick"
    )
    if need.wood is some(wood) { text.add(", of {wood}") }
  }

  text
}

pub fn make(design: Design) -> Plan {
  // A design is refused exactly when it speaks of a ring above the top, or no board suits some
  // ring. The first of those comes first.
  spec needs = needs_of(design)
  spec is_too_short = any choice in design.choices.all { choice.rings.last > needs.size }
  claim fails == (is_too_short or any need in needs { has_no_board(design, need) })
  claim (fails Invalid { .. }) == is_too_short
  claim if fails Invalid { line, problem } {
    problem is :above_the_top(count)
      and count == needs.size
      and any choice in design.choices.all { line == choice.line and choice.rings.last > count }
  }

  claim if succeeds {
    result.rings.size == needs.size and every index, ring in result.rings {
      ring.cut.width() == needs[index].width and is_best(ring.board, design, needs[index])
    }
  }

  claim if fails Unsuited { needs: listed } {
    design.is_ring_by_ring() and listed == needs.filter(need => has_no_board(design, need))
  }

  claim if fails NoBoard { ring, width } {
    not design.is_ring_by_ring()
      and needs.get(ring - 1)?.width == width
      and every other in needs { other.width <= width }
  }

  // The rings are stacked with no gaps, from a margin under the foot to a margin over the rim.
  claim if succeeds {
    every index, ring in result.rings {
      ring.limits.bottom == height_after(result.rings, index, design)
        and ring.limits.top == ring.limits.bottom + design.recipe(index + 1).thickness
    }
  }

  claim if succeeds {
    every piece in result.surface {
      piece.high + design.wall.margin <= height_after(result.rings, result.rings.size, design)
    }
  }

  claim if succeeds {
    every index, ring in result.rings { ring.cut.has_form(design.recipe(index + 1).form) }
  }

  // No ring starts above the rim's margin.
  claim if succeeds {
    every ring in result.rings {
      any piece in result.surface { ring.limits.bottom < piece.high + design.wall.margin }
    }
  }

  claim if succeeds {
    result.design == design and result.surface == curve.surface(design.knots)
  }

  claim if succeeds { curve.follows(result.surface, design.knots) }
  claim if succeeds {
    every ring in result.rings { is_sound(ring, design, result.surface) }
  }

  claim if succeeds {
    every ring in result.rings { ring.cut.is_right_strip(ring.strip_length, design.kerf) }
  }

  claim if succeeds {
    every ring in result.rings { is_lean(ring, design, result.surface) }
  }

  surface = curve.surface(design.knots)
  stack = slices.stack(surface, design.wall, ring => design.recipe(ring).thickness)
  if design.choices.all.first_where(choice => choice.rings.last > stack.size) is some(choice) {
    fail Invalid { line: choice.line, problem: :above_the_top(stack.size) }
  }

  var rings = List<Ring>(), unmet = List<Need>()
  for done, limits in stack {
    invariant rings.size + unmet.size == done

    recipe = design.recipe(done + 1)
    cut = Cut(recipe.form, limits)
    need = Need {
      ring: done + 1,
      width: cut.width(),
      thickness: recipe.thickness,
      wood: recipe.wood,
    }

    board = best_board(design, need) else {
      unmet.push(need)
      continue
    }

    rings.push(Ring {
      limits: if cut is :disc(_) { Slice { ..limits, inner: 0 } } else { limits },
      cut,
      board,
      strip_length: cut.strip_length(design.kerf),
      unflipped_length: cut.unflipped_length(design.kerf),
    })
  }

  if unmet.max_by(need => need.width) is some(widest) {
    if design.is_ring_by_ring() { fail Unsuited { needs: unmet } }
    fail NoBoard { ring: widest.ring, width: widest.width }
  }

  // This makes the proof about refusals much quicker.
  prove every index, need in needs {
    design.boards.has(rings[index].board) and suits(rings[index].board, design, need)
  }

  Plan { design, surface, rings }
}

// What each ring needs, whatever boards there are. Only claims use this, so that
// they don't share a slip with `make`.
fn needs_of(design: Design) -> List<Need> {
  stack =
    slices.stack(curve.surface(design.knots), design.wall, ring => design.recipe(ring).thickness)
  List.filled_by(stack.size, index => Need {
    ring: index + 1,
    width: Cut(design.recipe(index + 1).form, stack[index]).width(),
    thickness: stack[index].top - stack[index].bottom,
    wood: design.recipe(index + 1).wood,
  })
}

// How high the stack has come after this many of its rings.
pub spec fn height_after(rings: [Ring], count: Int, design: Design) -> Int {
  if count == 0 { -design.wall.margin } else { rings[count - 1].limits.top }
}

// The wall is inside the ring's limits, and its blocks or its disc have a size and cover those
// limits.
spec fn is_sound(ring: Ring, design: Design, surface: [Piece]) -> Bool {
  holds_wall(surface, design.wall, ring.limits)
    and ring.cut.is_whole()
    and ring.cut.covers(ring.limits)
}

// The ring asks for no more wood than its wall needs, so it doesn't pass over a board that would
// do. A disc has no hole, whatever the wall needs.
spec fn is_lean(ring: Ring, design: Design, surface: [Piece]) -> Bool {
  ring.cut.is_smallest(ring.limits) and match ring.cut {
    :blocks(_, _) => is_snug(surface, design.wall, ring.limits, shop_step)
    :disc(_) =>
      ring.limits.inner == 0 and is_snug_outside(surface, design.wall, ring.limits, shop_step)
  }
}

spec fn suits(board: Board, design: Design, need: Need) -> Bool {
  board.width >= need.width
    and (board.thickness else design.board_thickness) >= need.thickness
    and (need.wood is none or need.wood == board.name)
}

spec fn has_no_board(design: Design, need: Need) -> Bool {
  every board in design.boards { not suits(board, design, need) }
}

// The board suits, and no other that suits is narrower, or as narrow and thinner.
spec fn is_best(chosen: Board, design: Design, need: Need) -> Bool {
  design.boards.has(chosen) and suits(chosen, design, need) and every board in design.boards {
    if suits(board, design, need) and board.width <= chosen.width {
      board.width == chosen.width
        and (board.thickness else design.board_thickness)
          >= (chosen.thickness else design.board_thickness)
    }
  }
}

// Of boards that are equally narrow and thin, this takes the first.
fn best_board(design: Design, need: Need) -> Board? {
  claim (result is none) == has_no_board(design, need)
  claim if result is some(chosen) { is_best(chosen, design, need) }

  design.boards
    .filter(board => board.width >= need.width and design.thickness_of(board) >= need.thickness)
    .filter(board => need.wood is none or need.wood == board.name)
    .min_by(board => (board.width, design.thickness_of(board)))
}
