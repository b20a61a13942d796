// Bowls for the tests of several modules.
import math { pi }
import ./blocks { Block, Count }
import ./curve { Knot, Point }
import ./design { Board, Design }
import ./design_file
import ./plan { Ring }
import ./slices { Wall }

// A smooth knot, in whole millimeters.
pub fn knot(radius: Int, height: Int) -> Knot {
  Knot { at: Point { radius: radius * 1000, height: height * 1000 } }
}

pub fn corner(radius: Int, height: Int) -> Knot { Knot { ..knot(radius, height), is_corner: true } }

// The tangent of a ring's saw angle. In floats, that of 45 degrees comes out a hair under 1.
pub fn saw_tangent(count: Count) -> F64 {
  if count == 4 { 1.0 } else { (pi / F64(count)).tan() }
}

pub fn block_of(ring: Ring) -> Block {
  :blocks(_, block) = ring.cut else panic("this ring is a disc")
  block
}

// The next knot of a generated curve, in micrometers. Curves are small so that tests are quick.
pub data Move { radius: SmallRadius, rise: SmallRise, is_corner: Bool }
pub type SmallRadius = Int where 1 <= it <= 40_000
pub type SmallFoot = Int where 0 <= it <= 40_000  // Only the first point may be on the axis.
pub type SmallRise = Int where 0 <= it <= 12_000
pub type SmallThickness = Int where 500 <= it <= 9000
pub type SmallMargin = Int where 0 <= it <= 4000
pub type Moves = List<Move> where 1 <= it.size <= 5

// A curve that may flare, close in, zigzag or have flat steps.
pub fn knots_from(foot: SmallFoot, moves: Moves) -> List<Knot> {
  var knots: List<Knot> = [Knot { at: Point { radius: foot, height: 0 } }]
  for move in moves {
    last = knots[knots.size - 1].at
    at = Point { radius: move.radius, height: last.height + move.rise }
    if at != last { knots.push(Knot { at, is_corner: move.is_corner }) }
  }

  knots
}

// A whole design to generate, in which no two settings need be alike.
pub data Bowl {
  foot: SmallFoot,
  moves: Moves,
  wall: SmallThickness,
  margin: SmallMargin,
  count: Count,
  board_thickness: SmallThickness,
  board_widths: BoardWidths,
  kerf: SmallMargin,
}

pub type BoardWidth = Int where 100 <= it <= 50_000
pub type BoardWidths = List<BoardWidth> where it.size <= 6

// The curve always rises, and the last board suits any ring, so there is always a plan.
pub fn design_from(bowl: Bowl) -> Design {
  var moves = copy bowl.moves
  if moves.all(move => move.rise == 0) { moves[0].rise = 1 }
  Design {
    knots: knots_from(bowl.foot, moves),
    wall: Wall { thickness: bowl.wall, margin: bowl.margin },
    blocks_per_ring: bowl.count,
    board_thickness: bowl.board_thickness,
    boards: bowl.board_widths.map(width => Board { width }) + [Board { width: 100_000 }],
    kerf: bowl.kerf,
  }
}

// A board's name, which repeats a few characters so that any error in their widths adds up.
pub data Name { letters: Letters, repeats: Repeats }
pub type Letters = List<Char> where it.size <= 4
pub type Repeats = Int where 1 <= it <= 60

// A small cup, so that the width of its sheets is set by their text. Returns none for a name that a
// design file refuses.
pub fn cup_from(name: Name) -> Design? {
  var letters = ""
  for letter in name.letters { letters.push_char(letter) }
  cup = "wall 2\nblocks 7\nthickness 5\npoint 9 0\npoint 9 3"
  design_file.parse("{cup}\nboard 60 {letters.repeat(name.repeats)}") catch _ { return none }
}
