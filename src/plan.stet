// Turns a design into a stack of rings, each with its blocks and its board.
import ./blocks { Block, Miter }
import ./curve { Piece }
import ./design { Board, Design }
import ./length { mm, shop_step }
import ./safety { holds_wall, is_snug }
import ./slices { Slice }

pub data Ring {
  limits: Slice,
  block: Block,
  board: Board,
  strip_length: Int,
  unflipped_length: Int,
}

// The rings are listed from the bottom up.
pub data Plan { design: Design, surface: List<Piece>, rings: List<Ring> }

// Names the widest ring, so that a board that suits it suits them all. Rings count from 1.
pub data NoBoard { ring: Int, width: Int }

pub fn NoBoard.message(self) -> Text {
  "no board is wide enough: ring {@ring} needs one of {mm(@width)} mm"
}

pub fn make(design: Design) -> Plan {
  // A design is refused exactly when some ring is wider than every board.
  spec widths = widths_needed(design)
  claim fails == any width in widths { has_no_board(design.boards, width) }
  claim if succeeds {
    result.rings.size == widths.size
      and every index, ring in result.rings { ring.block.width == widths[index] }
  }

  claim if fails NoBoard { ring, width } {
    widths.get(ring - 1) == width and every other in widths { other <= width }
  }

  // The rings are stacked with no gaps, from a margin under the foot to a margin over the rim.
  claim if succeeds {
    every index, ring in result.rings {
      ring.limits.bottom == index * design.board_thickness - design.wall.margin
        and ring.limits.top == ring.limits.bottom + design.board_thickness
    }
  }

  claim if succeeds {
    every piece in result.surface {
      piece.high + design.wall.margin
        <= result.rings.size * design.board_thickness - design.wall.margin
    }
  }

  // No ring starts above the rim's margin.
  claim if succeeds {
    every ring in result.rings {
      any piece in result.surface { ring.limits.bottom < piece.high + design.wall.margin }
    }
  }

  claim if succeeds {
    result.design == design and result.surface == curve.surface(design.knots)
  }

  claim if succeeds { curve.follows(result.surface, design.knots) }
  claim if succeeds {
    every ring in result.rings { is_sound(ring, design, result.surface) }
  }

  claim if succeeds {
    every ring in result.rings { has_right_strip(ring, design) }
  }

  claim if succeeds {
    every ring in result.rings { is_lean(ring, design, result.surface) }
  }

  surface = curve.surface(design.knots)
  miter = Miter(design.blocks_per_ring)
  stack = slices.stack(surface, design.wall, design.board_thickness)
  var rings = List<Ring>()
  for done, limits in stack {
    invariant rings.size == done

    block = miter.block(limits.inner, limits.outer)
    board = narrowest_board(design.boards, block.width) else fail widest_need(stack, miter)
    rings.push(Ring {
      limits,
      block,
      board,
      strip_length: miter.strip_length(block, design.kerf),
      unflipped_length: miter.unflipped_length(block, design.kerf),
    })
  }

  // This makes the proof about refusals much quicker.
  prove every index, width in widths {
    design.boards.has(rings[index].board) and rings[index].board.width >= width
  }

  Plan { design, surface, rings }
}

// How wide each ring's blocks are, whatever boards there are. Only claims use this, so that
// they don't share a slip with `make`.
fn widths_needed(design: Design) -> List<Int> {
  miter = Miter(design.blocks_per_ring)
  slices.stack(curve.surface(design.knots), design.wall, design.board_thickness)
    .map(limits => miter.block(limits.inner, limits.outer).width)
}

spec fn has_no_board(boards: [Board], width: Int) -> Bool {
  every board in boards { board.width < width }
}

// The wall is inside the ring's limits, its blocks have a size and cover those limits, and its
// board suits them.
spec fn is_sound(ring: Ring, design: Design, surface: [Piece]) -> Bool {
  holds_wall(surface, design.wall, ring.limits)
    and ring.block.long_edge > 0
    and ring.block.width > 0
    and Miter(design.blocks_per_ring).covers(ring.block, ring.limits.inner, ring.limits.outer)
    and is_narrowest(ring.board, design.boards, ring.block.width)
}

// The ring asks for no more wood than its wall needs, so it doesn't pass over a board that would
// do.
spec fn is_lean(ring: Ring, design: Design, surface: [Piece]) -> Bool {
  is_snug(surface, design.wall, ring.limits, shop_step)
    and Miter(design.blocks_per_ring).is_smallest(ring.block, ring.limits.inner, ring.limits.outer)
}

// With the turner's saw, the strip yields the ring's blocks, and has less than 2 mm to spare.
spec fn has_right_strip(ring: Ring, design: Design) -> Bool {
  miter = Miter(design.blocks_per_ring)
  miter.leaves_short_edge(ring.block)
    and miter.yields(ring.strip_length, ring.block, design.kerf)
    and not miter.yields(ring.strip_length - 2000, ring.block, design.kerf)
}

spec fn is_narrowest(chosen: Board, boards: [Board], width: Int) -> Bool {
  boards.has(chosen)
    and chosen.width >= width
    and every board in boards { board.width < width or board.width >= chosen.width }
}

// Of boards that are equally narrow, this takes the first.
fn narrowest_board(boards: [Board], width: Int) -> Board? {
  claim (result is none) == has_no_board(boards, width)
  claim if result is some(chosen) { is_narrowest(chosen, boards, width) }

  boards.filter(board => board.width >= width).min_by(board => board.width)
}

fn widest_need(stack: [Slice], miter: Miter) -> NoBoard {
  widths = stack.map(limits => miter.block(limits.inner, limits.outer).width)
  widest = widths.find_max_by(width => width) else panic("some ring had no board")
  NoBoard { ring: widest + 1, width: widths[widest] }
}
