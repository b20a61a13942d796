import ./blocks { Block }
import ./boards { Need }
import ./design_file
import ./samples { block_of }

// The rings of this cylinder need strips 53.2, 15.6 and 15.6 mm wide.
fn cylinder(boards: Str) -> Plan {
  make(design_file.parse("wall 8\nblocks 12\nthickness 20\npoint 50 0\npoint 50 38\n{boards}"))
}

test "each ring takes the narrowest board that is wide enough, in whatever order they're listed" {
  rings = cylinder("board 100\nboard 15.599\nboard 53.2\nboard 20\nboard 15.6").rings
  expect rings.map(ring => block_of(ring).width) == [53_200, 15_600, 15_600]
  expect rings.map(ring => ring.board.width) == [53_200, 15_600, 15_600]
}

test "of two boards of one width, the first is used" {
  rings = cylinder("board 60 oak\nboard 20 ash\nboard 20 elm\nboard 60 yew").rings
  expect rings.map(ring => copy ring.board.name) == ["oak", "ash", "ash"]
}

test "a board that is thinner than the ring is passed over" {
  rings = cylinder("board 16x19.999\nboard 17x20\nboard 54x6\nboard 60x25").rings
  expect rings.map(ring => ring.board.width) == [60_000, 17_000, 17_000]
}

test "the narrowest board is used, then the thinnest, then the first" {
  (boards, name) = each(
    ("board 21 ash\nboard 20x90 elm", "elm"),
    ("board 20x25 ash\nboard 20x21 elm", "elm"),
    ("board 20x21 ash\nboard 20 elm", "elm"),
    ("board 20x20 ash\nboard 20 elm", "ash"),
    ("board 20 ash\nboard 20x20 elm", "ash"),
  )
  expect cylinder("board 60\n{boards}").rings[1].board.name == name
}

test "a narrower board of another wood is passed over" {
  boards = "board 16\nboard 17 red oak\nboard 18 oak 2\nboard 19 oak\nboard 54 ash\nboard 60 oak"
  rings = cylinder("wood oak\n{boards}").rings
  expect rings.map(ring => ring.board.width) == [60_000, 19_000, 19_000]
}

test "each ring's board suits its own thickness and wood" {
  boards = "board 16x6\nboard 17x6 elm\nboard 18\nboard 19x21\nboard 60"
  rings = cylinder("{boards}\nring 2-3 thickness 6\nring 3 wood elm\nring 4 thickness 20.001").rings
  expect rings.map(ring => ring.limits.top) == [17_000, 23_000, 29_000, 49_001]
  expect rings.map(ring => ring.board.width) == [60_000, 16_000, 17_000, 19_000]
}

test "a ring above the top is refused before any want of boards" {
  (lines, count) = each(
    ("ring 4 thickness 1", 3),
    ("ring 2-3 thickness 24", 2),
    ("ring 2-99999999999999999999 thickness 1", 25),
  )
  expect cylinder("board 1\n{lines}") fails Misfit(misfit)
    and misfit == Misfit { line: 7, reason: :above_the_top(count) }
}

test "there's no plan if a ring has no board" {
  expect cylinder("board 53.199") fails :for_widest(Need { ring: 1, width: 53_200, .. })
}

test "the refusal names the widest ring, even if a lower one has no board either" {
  flared = "wall 8\nblocks 12\nthickness 20\npoint 20 0\ncorner 20 25\npoint 120 30\nboard 10"
  expect make(design_file.parse(flared)) fails :for_widest(Need { ring: 2, width: 114_500, .. })
}

test "a ring-by-ring refusal lists each ring that has no board, and no other" {
  flared = "wall 8\nblocks 12\nthickness 20\npoint 50 0\ncorner 50 50\npoint 120 52\nboard 20x25"
  expect make(design_file.parse(flared)) fails :for_rings(needs)
    and needs.map(need => need.ring) == [1, 3]
}

test "strips allow for the design's kerf" {
  // The upper rings' blocks take 28.5 + 11 * 24.32 = 296.02 mm, or 12 * 28.5 unflipped, and their
  // cuts take 13 * kerf / cos 15.
  (kerf, flipped, unflipped) = each((0, 297, 342), (1, 310, 356), (8, 404, 450))
  ring = cylinder("board 60\nkerf {kerf}").rings[1]
  expect ring.strip_length == flipped * 1000 and ring.unflipped_length == unflipped * 1000
}

test "a board of the width that a refusal asks for is enough, and a narrower one isn't" {
  expect cylinder("board 15") fails :for_widest(Need { ring: 1, width: 53_200, .. })
  expect cylinder("board 15\nboard 53.199") fails :for_widest(Need { ring: 1, width: 53_200, .. })
  expect cylinder("board 15\nboard 53.2").rings.all(ring => ring.board.width == 53_200)
}

test "a curve that hugs the axis still gets blocks that can be measured" {
  needle = "wall 3\nmargin 0\nblocks 12\nthickness 2\nboard 90\npoint 0 0\npoint 5 60\npoint 80 70"
  lowest = make(design_file.parse(needle)).rings[0]
  expect lowest.limits.outer == 100
  expect block_of(lowest) == Block { long_edge: 100, short_edge: 0, width: 200 }
}

test "a ring that holds only the margin over the rim takes the narrowest board that will do" {
  // The rim runs from 42 to 50. At 2.9 above it, the margin adds sqrt(9 - 8.41) = 0.77 to each end.
  cup = "wall 8\nblocks 12\nthickness 20\nboard 12\nboard 60\npoint 50 0\npoint 50 34.1"
  highest = make(design_file.parse(cup)).rings[2]
  expect highest.limits == Slice { bottom: 37_000, top: 57_000, inner: 41_200, outer: 50_800 }
  expect highest.board.width == 12_000
}

test "a neck whose radius is no more than the wall comes out solid" {
  body = "wall 8\nmargin 0\nblocks 12\nthickness 20\nboard 90\npoint 40 0\ncorner 40 50"
  (neck, inner) = each((6, 0), (8, 0), (9, 1000))
  rings = make(design_file.parse("{body}\ncorner {neck} 60\npoint {neck} 100")).rings
  expect rings[1].limits.inner == 32_000 and rings[4].limits.inner == inner
}
