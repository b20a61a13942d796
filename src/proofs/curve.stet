// The lemmas behind the claims in curve.stet.
part of curve

// The knots are among the points, in the same order.
spec fn has_in_order(points: [Point], knots: [Knot]) -> Bool {
  knot = knots.last() else return true
  point = points.last() else return false
  earlier = points[..points.size - 1]
  has_in_order(earlier, knots)
    or (point == knot.at and has_in_order(earlier, knots[..knots.size - 1]))
}

proof fn pieces_visit_knots(pieces: [Piece], points: [Point], knots: [Knot]) {
  require pieces.size == points.size
  require every index, piece in pieces { piece.has(points[index].radius, points[index].height) }
  claim if has_in_order(points, knots) { visits(pieces, knots) }

  if points.size > 0 and knots.size > 0 {
    spec last = points.size - 1
    pieces_visit_knots(pieces[..last], points[..last], knots)
    pieces_visit_knots(pieces[..last], points[..last], knots[..knots.size - 1])
  }
}

pub proof fn no_height_is_skipped(pieces: [Piece], height: Int) {
  require runs_from_axis(pieces), height >= 0, any piece in pieces { height <= piece.high }
  claim any piece in pieces { piece.low <= height <= piece.high }

  spec last = pieces.size - 1
  if last > 0 and not (pieces[last].low <= height <= pieces[last].high) {
    no_height_is_skipped(pieces[..last], height)
  }
}
