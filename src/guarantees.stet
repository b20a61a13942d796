// What a turner can count on, said of the whole blank and not of one ring at a time. Each promise
// is a `pub proof fn`, and follows from the claims of `plan.make`.
part proofs/guarantees

import ./blocks { Miter }
import ./curve { Knot, Piece }
import ./cuts { Cut, falls_short }
import ./design { Design }
import ./length { shop_step }
import ./plan { Ring }
import ./recipes { Choice, Recipe }
import ./safety { Spot, holds_wall, is_behind, is_in_wall, is_level, is_near, is_within }
import ./slices { Slice, Wall }

// Wherever the tool strays from the wall by no more than the margin, it's still in some ring.
pub proof fn never_turns_through(design: Design, wood: Spot, spot: Spot) {
  require is_within(wood, spot, design.wall.margin), spot.radius >= 0
  claim if plan.make(design) returns made {
    if is_in_wall(made.surface, design.wall.thickness, wood) { is_in_wood(made.rings, spot) }
  }

  margin_is_level_with_some_ring(design, wood, spot)
  if plan.make(design) returns made
      and made.rings.find_where(ring => is_level(spot, ring.limits.bottom, ring.limits.top))
        is some(index) {
    neighbors_overlap(design, index)
  }
}

// The wall is there at every point that the turner gave, from that point to a wall's thickness in.
pub proof fn wall_is_at_every_point(design: Design, knot: Knot, spot: Spot) {
  require design.knots.has(knot), spot.height == knot.at.height
  require knot.at.radius - design.wall.thickness <= spot.radius <= knot.at.radius
  claim if plan.make(design) returns made { is_in_wall(made.surface, design.wall.thickness, spot) }

  if plan.make(design) returns made {
    each_knot_has_a_piece(made.surface, design.knots, knot)
    prove every piece in made.surface {
      if piece.has(knot.at.radius, knot.at.height) {
        is_near(piece, spot, design.wall.thickness) and is_behind(piece, spot)
      }
    }
  }
}

// The surface skips no height from the foot to the rim.
pub proof fn surface_is_at_every_height(design: Design, height: Int) {
  require design.knots.last() is some(rim) and 0 <= height <= rim.at.height
  claim if plan.make(design) returns made {
    any piece in made.surface { piece.low <= height <= piece.high }
  }

  if plan.make(design) returns made { curve.no_height_is_skipped(made.surface, height) }
}

// Each ring that a `ring` line speaks of is in the plan, and is made as that line says.
pub proof fn choice_is_kept(design: Design, choice: Choice, number: Int) {
  require design.choices.all.has(choice), choice.rings.first <= number <= choice.rings.last
  claim if plan.make(design) returns made {
    made.rings.get(number - 1) is some(ring) and match choice.setting {
      :thickness(thickness) => ring.limits.top - ring.limits.bottom == thickness
      :form(form) => ring.cut.has_form(form)
      :wood(name) => ring.board.name == name
      :edge(edge) => ring.cut is :blocks(_, block) and block.long_edge == edge
    }
  }
}

// A ring is the same, whatever edges the other rings are given.
pub proof fn other_edges_change_nothing(a: Design, b: Design, index: Size) {
  require a == Design { ..b, choices: a.choices }
  require adds_only_other_edges(a, b, index + 1), adds_only_other_edges(b, a, index + 1)
  claim if plan.make(a) returns first and plan.make(b) returns second {
    first.rings.size == second.rings.size
      and if first.rings.get(index) is some(ring) and second.rings.get(index) is some(same) {
        ring.limits == same.limits
          and ring.cut == same.cut
          and ring.strip_length == same.strip_length
          and ring.board.width == same.board.width
          and a.thickness_of(ring.board) == b.thickness_of(same.board)
      }
  }

  recipes_and_stacks_agree(a, b, index)
}

// No ring is to be sawn from a board that isn't listed, or is too small for it.
pub proof fn board_is_large_enough(design: Design, index: Int) {
  claim if plan.make(design) returns made and made.rings.get(index) is some(ring) {
    design.boards.has(ring.board)
      and ring.board.width >= ring.cut.width()
      and (ring.board.thickness else design.board_thickness) >= ring.limits.top - ring.limits.bottom
  }
}

// Four blocks make a square, so their sizes follow from the Outer with nothing to allow for.
pub proof fn four_blocks_are_exact(design: Design, index: Size) {
  claim if plan.make(design) returns made
      and made.rings.get(index) is some(ring)
      and ring.cut is :blocks(4, block) {
    block.long_edge == (design.recipe(index + 1).edge else (2 * ring.limits.outer))
      and if ring.limits.inner == 0 {
        block.width % shop_step == 0 and 0 <= 2 * block.width - block.long_edge < 2 * shop_step
      }
  }

  if plan.make(design) returns made and index < made.rings.size {
    spec (ring, slice) = (made.rings[index], plan.stack_for(design, made.surface)[index])
    prove ring.cut is :disc(_) or ring.limits == slice
    prove ring.has_right_cut(design.recipe(index + 1), slice, design.kerf)
    four_blocks_make_a_square(design.recipe(index + 1), slice)
  }
}

// An edge for four blocks is too short just if it's under the side of that square.
pub proof fn four_blocks_take_twice_the_outer(recipe: Recipe, limits: Slice) {
  require recipe.form == :blocks(4)
  claim if Miter(4) returns _ {
    falls_short(recipe, limits) == (recipe.edge is some(edge) and edge < 2 * limits.outer)
  }
}

// The rest are terms that the promises use.

pub spec fn is_in_wood(rings: [Ring], spot: Spot) -> Bool {
  any ring in rings {
    ring.limits.bottom <= spot.height <= ring.limits.top
      and ring.limits.inner <= spot.radius <= ring.limits.outer
  }
}

// All that `design` chooses, `other` does too, on whatever line, but for other rings' edges.
pub spec fn adds_only_other_edges(design: Design, other: Design, ring: Int) -> Bool {
  every choice in design.choices.all {
    (choice.setting is :edge(_) and not (choice.rings.first <= ring <= choice.rings.last))
      or any same in other.choices.all {
        same.rings == choice.rings and same.setting == choice.setting
      }
  }
}
