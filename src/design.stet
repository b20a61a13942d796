// What the turner asks for. design_file.stet reads it from the file that he writes.
import ./blocks { Count }
import ./curve { Knot }
import ./length { Dimension, Length }
import ./recipes { Choices, Recipe, decides }
import ./slices { Wall }

// A board with no thickness of its own has the design's. The name may be empty.
pub data Board { width: Dimension, thickness: Dimension? = none, name: Text = "" }

// A curve with no height could get no rings at all.
pub data Design {
  knots: List<Knot>,
  wall: Wall,
  blocks_per_ring: Count,
  board_thickness: Dimension,
  boards: List<Board>,
  kerf: Length,
  wood: Text? = none,
  choices: Choices = Choices(),
} where knots.any(knot => knot.at.height > 0)

// Rings count from 1.
pub fn Design.recipe(self, ring: Int) -> Recipe {
  // What a ring isn't given comes from the design's own lines.
  claim decides(@choices.all, ring, :thickness) or result.thickness == @board_thickness
  claim decides(@choices.all, ring, :form) or result.form == :blocks(@blocks_per_ring)
  claim decides(@choices.all, ring, :wood) or result.wood == @wood
  claim decides(@choices.all, ring, :edge) or result.edge is none

  @choices.recipe(ring, Recipe {
    thickness: @board_thickness,
    form: :blocks(@blocks_per_ring),
    wood: @wood,
  })
}

pub fn Design.thickness_of(self, board: Board) -> Dimension {
  board.thickness else @board_thickness
}

// Whether the design says anything that could make one ring differ from the next.
pub fn Design.is_ring_by_ring(self) -> Bool {
  @wood is not none
    or not @choices.all.is_empty()
    or @boards.any(board => board.thickness is not none)
}
