// Turns a design into a stack of rings, each with its blocks and its board.
import ./blocks { Block, Miter }
import ./curve { Piece }
import ./design { Board, Design }
import ./length { mm }
import ./slices { Slice }

pub data Ring {
  limits: Slice,
  block: Block,
  board: Board,
  strip_length: Int,
  unflipped_length: Int,
}

// The rings are listed from the bottom up.
pub data Plan { design: Design, surface: List<Piece>, rings: List<Ring> }

// Names the widest ring, so that a board that suits it suits them all. Rings count from 1.
pub data NoBoard { ring: Int, width: Int }

pub fn NoBoard.message(self) -> Text {
  "no board is wide enough: ring {@ring} needs one of {mm(@width)} mm"
}

pub fn make(design: Design) -> Plan {
  surface = curve.surface(design.knots)
  miter = Miter(design.blocks_per_ring)
  stack = slices.stack(surface, design.wall, design.board_thickness)
  var rings = List<Ring>()
  for limits in stack {
    block = miter.block(limits.inner, limits.outer)
    board = narrowest_board(design.boards, block.width) else fail widest_need(stack, miter)
    rings.push(Ring {
      limits,
      block,
      board,
      strip_length: miter.strip_length(block, design.kerf),
      unflipped_length: miter.unflipped_length(block, design.kerf),
    })
  }

  Plan { design, surface, rings }
}

// Of boards that are equally narrow, this takes the first.
fn narrowest_board(boards: [Board], width: Int) -> Board? {
  boards.filter(board => board.width >= width).min_by(board => board.width)
}

fn widest_need(stack: [Slice], miter: Miter) -> NoBoard {
  widths = stack.map(limits => miter.block(limits.inner, limits.outer).width)
  widest = widths.find_max_by(width => width) else panic("some ring had no board")
  NoBoard { ring: widest + 1, width: widths[widest] }
}
