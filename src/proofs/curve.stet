// The lemmas behind the claims in curve.stet.
part of curve

// The knots are among the samples, in the same order.
spec fn has_in_order(samples: [Sample], knots: [Knot]) -> Bool {
  knot = knots.last() else return true
  sample = samples.last() else return false
  earlier = samples[..samples.size - 1]
  has_in_order(earlier, knots)
    or (sample.at == knot.at and has_in_order(earlier, knots[..knots.size - 1]))
}

proof fn pieces_visit_knots(pieces: [Piece], samples: [Sample], knots: [Knot]) {
  require pieces.size == samples.size
  require every index, piece in pieces {
    piece.has(samples[index].at.radius, samples[index].at.height)
  }

  claim if has_in_order(samples, knots) { visits(pieces, knots) }

  if samples.size > 0 and knots.size > 0 {
    spec last = samples.size - 1
    pieces_visit_knots(pieces[..last], samples[..last], knots)
    pieces_visit_knots(pieces[..last], samples[..last], knots[..knots.size - 1])
  }
}

pub proof fn no_height_is_skipped(pieces: [Piece], height: Int) {
  require runs_from_axis(pieces), height >= 0, any piece in pieces { height <= piece.high }
  claim any piece in pieces { piece.low <= height <= piece.high }

  spec last = pieces.size - 1
  if last > 0 and not (pieces[last].low <= height <= pieces[last].high) {
    no_height_is_skipped(pieces[..last], height)
  }
}
