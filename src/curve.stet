// The outside of the bowl in section, from the edge of its foot up to its rim.
part proofs/curve

import ./length { Length, max_length }

// A radius is measured from the lathe's axis, and a height from the underside of the foot.
pub data Point { radius: Length, height: Length }

// A point that the turner gave. The curve passes through it smoothly unless it's a corner.
pub data Knot { at: Point, is_corner: Bool = false }

// A short piece of the bowl's outer surface, known only to lie somewhere in this box. If it `dips`,
// it starts a hair under `low`, which was rounded up. That tells a gentle rise from a level step.
pub data Piece { inner: Length, outer: Length, low: Length, high: Length, dips: Bool = false }
  where inner <= outer, low <= high

// A place on the curve, to the nearest micrometer. If it `dips`, its height was rounded up.
data Sample { at: Point, dips: Bool = false }

// How far apart the curve is sampled, in micrometers. Finer pieces waste less wood.
const piece_length = 50.0

// More than floats can be off by in any height, in micrometers.
const float_error = 1e-7

// A rate of change of radius and of height, for each micrometer along the curve.
data Direction { radius: F64, height: F64 }

// Runs from `from` to `to` as t goes from 0 to 1, with the given slope at each end.
data Cubic { from: Length, to: Length, leaving: F64, arriving: F64 }

// The curve from one knot to the next. Its `chord` is the straight distance between them.
data Span { chord: F64, radius: Cubic, height: Cubic }

pub spec fn Piece.has(self, radius: Int, height: Int) -> Bool {
  @inner <= radius <= @outer and @low <= height <= @high
}

pub spec fn Piece.touches(self, other: Piece) -> Bool {
  @inner <= other.outer and other.inner <= @outer and @low <= other.high and other.low <= @high
}

// The pieces run with no break from the middle of the underside, through each knot in turn, and
// stop at the last one.
pub spec fn follows(pieces: [Piece], knots: [Knot]) -> Bool {
  rim = knots.last() else return pieces.size == 0
  runs_from_axis(pieces)
    and visits(pieces, knots)
    and pieces[pieces.size - 1].has(rim.at.radius, rim.at.height)
}

pub spec fn runs_from_axis(pieces: [Piece]) -> Bool {
  pieces.size > 0 and pieces[0].has(0, 0) and is_unbroken(pieces)
}

pub spec fn is_unbroken(pieces: [Piece]) -> Bool {
  every index in 1..pieces.size { pieces[index - 1].touches(pieces[index]) }
}

// Each knot is in some piece, which comes after the piece of the knot before it.
pub spec fn visits(pieces: [Piece], knots: [Knot]) -> Bool {
  knot = knots.last() else return true
  piece = pieces.last() else return false
  earlier = pieces[..pieces.size - 1]
  visits(earlier, knots)
    or (piece.has(knot.at.radius, knot.at.height) and visits(earlier, knots[..knots.size - 1]))
}

// Covers the whole outer surface with pieces: the flat underside, and then the curve.
pub fn surface(knots: [Knot]) -> List<Piece> {
  claim follows(result, knots)

  samples = trace(knots)
  var pieces = List<Piece>(), previous = Sample { at: Point { radius: 0, height: 0 } }
  for done, sample in samples {
    invariant pieces.size == done and is_unbroken(pieces)
    invariant every index, piece in pieces {
      piece.has(samples[index].at.radius, samples[index].at.height)
    }

    invariant if done == 0 {
      previous.at == Point { radius: 0, height: 0 }
    } else {
      previous == samples[done - 1] and pieces[0].has(0, 0)
    }

    pieces.push(piece_between(previous, sample))
    previous = sample
  }

  proof pieces_visit_knots(pieces, samples, knots)
  pieces
}

// The curve never goes down, so a piece is lowest where it starts.
fn piece_between(start: Sample, end: Sample) -> Piece {
  (a, b) = (start.at, end.at)
  Piece {
    inner: min(a.radius, b.radius),
    outer: max(a.radius, b.radius),
    low: min(a.height, b.height),
    high: max(a.height, b.height),
    dips: start.dips,
  }
}

// Samples a monotone cubic spline through the knots. Between two knots it never turns back, so it
// can't bulge past what the turner gave, and it stays in the box between each two samples.
fn trace(knots: [Knot]) -> List<Sample> {
  claim has_in_order(result, knots)
  claim result.last()?.at == knots.last()?.at

  first = knots.first() else return []
  var samples: List<Sample> = [Sample { at: first.at }]
  for index in 1..knots.size {
    // Each span starts on the knot where the last one ended.
    invariant has_in_order(samples, knots[..index]) and samples.last()?.at == knots[index - 1].at

    span = Span(knots, index)
    steps = (span.chord / piece_length).ceil().to_int() else panic("a span has a finite length")
    for step in 1..steps {
      invariant has_in_order(samples, knots[..index])

      samples.push(span.sample(F64(step) / F64(steps)))
    }

    samples.push(Sample { at: knots[index].at })
  }

  samples
}

// How near the axis the outer surface comes above a height. What's exactly at that height doesn't
// count, so this can't use the traced pieces, whose rounding makes a gentle rise look level.
pub fn least_radius_above(knots: [Knot], height: Int) -> Length {
  require knots.last() is some(rim) and height < rim.at.height

  if height < 0 { return 0 }  // The underside reaches the axis.

  // No span turns back, so the nearest place is a knot, or where the curve rises past that height.
  var least: Length = max_length
  for index, knot in knots {
    if knot.at.height <= height { continue }
    least = min(least, knot.at.radius)
    if index > 0 and knots[index - 1].at.height <= height {
      least = min(least, Span(knots, index).radius_at(height))
    }
  }

  least
}

// The span that ends at knot `index`.
fn Span.new(knots: [Knot], index: Int) -> Span {
  (from, to) = (knots[index - 1].at, knots[index].at)
  chord = distance(from, to)
  (leaving, arriving) = end_directions(knots, index)
  Span {
    chord,
    radius: Cubic {
      from: from.radius,
      to: to.radius,
      leaving: leaving.radius * chord,
      arriving: arriving.radius * chord,
    },
    height: Cubic {
      from: from.height,
      to: to.height,
      leaving: leaving.height * chord,
      arriving: arriving.height * chord,
    },
  }
}

fn Span.sample(self, t: F64) -> Sample {
  at = Point { radius: @radius.at(t), height: @height.at(t) }
  Sample { at, dips: @height.change(t) + float_error < F64(at.height - @height.from) }
}

// Where the span rises past a height.
fn Span.radius_at(self, height: Int) -> Length {
  var below = 0.0, above = 1.0
  while above - below > F64.epsilon() {
    t = (below + above) / 2.0
    if @height.change(t) > F64(height - @height.from) { above = t } else { below = t }
  }

  @radius.at(above)
}

fn distance(from: Point, to: Point) -> F64 {
  F64(to.radius - from.radius).hypot(F64(to.height - from.height))
}

fn direction(from: Point, to: Point) -> Direction {
  require from != to

  span = distance(from, to)
  Direction {
    radius: F64(to.radius - from.radius) / span,
    height: F64(to.height - from.height) / span,
  }
}

// The directions in which the curve leaves the knot before `index`, and arrives at that one.
fn end_directions(knots: [Knot], index: Int) -> (Direction, Direction) {
  chord = direction(knots[index - 1].at, knots[index].at)
  match (tangent(knots, index - 1), tangent(knots, index)) {
    (some(leaving), some(arriving)) => (leaving, arriving)
    (some(leaving), none) => (leaving, free_end(chord, leaving))
    (none, some(arriving)) => (free_end(chord, arriving), arriving)
    (none, none) => (chord, chord)
  }
}

// At a corner or an end, the curve keeps bending the way it was, like a parabola.
fn free_end(chord: Direction, other_end: Direction) -> Direction {
  Direction {
    radius: limited(2.0 * chord.radius - other_end.radius, chord.radius),
    height: limited(2.0 * chord.height - other_end.height, chord.height),
  }
}

// Returns none at a corner or an end.
fn tangent(knots: [Knot], index: Int) -> Direction? {
  if index == 0 or index == knots.size - 1 or knots[index].is_corner { return none }

  (previous, here, next) = (knots[index - 1].at, knots[index].at, knots[index + 1].at)
  (before, after) = (direction(previous, here), direction(here, next))
  share_before = distance(previous, here) / (distance(previous, here) + distance(here, next))
  Direction {
    radius: blend(before.radius, after.radius, share_before),
    height: blend(before.height, after.height, share_before),
  }
}

// The slope of a parabola through three knots, limited to suit the spans on both sides.
fn blend(before: F64, after: F64, share_before: F64) -> F64 {
  limited(limited(before * (1.0 - share_before) + after * share_before, before), after)
}

// A cubic never turns back if its slope at each end is from 0 to 3 times its chord's (Fritsch and
// Carlson, 1980).
fn limited(slope: F64, chord: F64) -> F64 {
  slope.clamp(min(3.0 * chord, 0.0), max(3.0 * chord, 0.0))
}

fn Cubic.at(self, t: F64) -> Length {
  reached = F64(@from) + @change(t)
  reached.round().to_int(min(@from, @to), max(@from, @to)) else panic("the curve never overshoots")
}

// How much it has changed by t, with no rounding.
fn Cubic.change(self, t: F64) -> F64 {
  rest = 1.0 - t
  F64(@to - @from) * t * t * (3.0 - 2.0 * t) + t * rest * (@leaving * rest - @arriving * t)
}
