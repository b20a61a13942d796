// Works out what each ring needs of a board, and chooses one for it.
import ./cuts { Cut, falls_short }
import ./design { Board, Design }
import ./length { mm }
import ./ring_lines { has_short_edge }
import ./slices { Slice }

// What a ring asks of its board. Rings count from 1.
pub data Need { ring: Int, width: Int, thickness: Int, wood: Text? }

// No board suits some ring. A ring-by-ring design is told of all such rings, from the bottom up. In
// any other, rings differ only in width, so a board for the widest would do for them all.
pub type NoBoard = for_rings(List<Need>) | for_widest(Need)

pub fn NoBoard.message(self) -> Text {
  match self {
    :for_widest(need) =>
      "no board is wide enough: ring {need.ring} needs one of {mm(need.width)} mm"
    :for_rings(needs) => "no board suits {needs.size.with_noun("ring", "rings")}:\n  "
      + needs.map(need => need.text()).join("\n  ")
  }
}

fn Need.text(self) -> Text {
  size = "ring {@ring} needs one {mm(@width)} mm wide and {mm(@thickness)} thick"
  if @wood is some(wood) { "{size}, of {wood}" } else { size }
}

// What each ring needs, whatever boards there are. Its claims leave no part of the result open, so
// those of `plan.make` can rely on it.
pub fn needs_of(design: Design, stack: [Slice]) -> List<Need> {
  proved require every limits in stack { limits.outer > 0 }
  proved require not has_short_edge(design, stack)
  claim result.size == stack.size
  claim every index, need in result { is_need_of(need, design, index + 1, stack[index]) }

  var needs = List<Need>()
  for done, limits in stack {
    invariant needs.size == done

    recipe = design.recipe(done + 1)
    width = Cut(recipe, limits).width()
    needs.push(Need { ring: done + 1, width, thickness: limits.thickness(), wood: recipe.wood })
  }

  needs
}

// Only claims use this, so that they don't share a slip with `needs_of`.
spec fn is_need_of(need: Need, design: Design, ring: Int, limits: Slice) -> Bool {
  limits.outer > 0
    and not falls_short(design.recipe(ring), limits)
    and need.ring == ring
    and need.width == Cut(design.recipe(ring), limits).width()
    and need.thickness == limits.top - limits.bottom
    and need.wood == design.recipe(ring).wood
}

// Finds a board for each need, or fails if any has none.
pub fn choose(design: Design, needs: [Need]) -> List<Board> {
  claim fails == any need in needs { has_no_board(design, need) }
  claim if fails NoBoard(refusal) { refusal.names_right_rings(design, needs) }
  claim if succeeds {
    result.size == needs.size
      and every index, need in needs { is_best(result[index], design, need) }
  }

  needs.map(need => best_board(design, need) else fail refusal_for(design, needs))
}

fn refusal_for(design: Design, needs: [Need]) -> NoBoard {
  if design.is_ring_by_ring() {
    :for_rings(needs.filter(need => best_board(design, need) is none))
  } else {
    :for_widest(needs.max_by(need => need.width) else panic("some ring had no board"))
  }
}

// Of boards that are equally narrow and thin, this takes the first.
fn best_board(design: Design, need: Need) -> Board? {
  claim (result is none) == has_no_board(design, need)
  claim if result is some(chosen) { is_best(chosen, design, need) }

  design.boards
    .filter(board => board.width >= need.width and design.thickness_of(board) >= need.thickness)
    .filter(board => need.wood is none or need.wood == board.name)
    .min_by(board => (board.width, design.thickness_of(board)))
}

spec fn suits(board: Board, design: Design, need: Need) -> Bool {
  board.width >= need.width
    and (board.thickness else design.board_thickness) >= need.thickness
    and (need.wood is none or need.wood == board.name)
}

pub spec fn has_no_board(design: Design, need: Need) -> Bool {
  every board in design.boards { not suits(board, design, need) }
}

// The board suits, and no other that suits is narrower, or as narrow and thinner.
pub spec fn is_best(chosen: Board, design: Design, need: Need) -> Bool {
  design.boards.has(chosen) and suits(chosen, design, need) and every board in design.boards {
    if suits(board, design, need) and board.width <= chosen.width {
      board.width == chosen.width
        and (board.thickness else design.board_thickness)
          >= (chosen.thickness else design.board_thickness)
    }
  }
}

pub spec fn NoBoard.names_right_rings(self, design: Design, needs: [Need]) -> Bool {
  match self {
    :for_rings(listed) =>
      design.is_ring_by_ring() and listed == needs.filter(need => has_no_board(design, need))
    :for_widest(widest) => not design.is_ring_by_ring()
      and needs.has(widest)
      and every need in needs { need.width <= widest.width }
  }
}
