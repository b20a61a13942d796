// Turns each ring from the one below, since joints that line up make a weak bowl.
part proofs/stagger

import ./blocks { Count }
import ./plan { Ring }

// How far each ring is turned, in halves of its own blocks, from 0 up to a whole block. In that
// unit, the turns of rings with equal counts are exact.
pub fn turns(rings: [Ring]) -> List<F64> {
  var found = List<F64>(), turn = 0.0
  for index, ring in rings {
    if index > 0 and rings[index - 1].cut is :blocks(below, _) and ring.cut is :blocks(count, _) {
      turn = turn * F64(count) / F64(below) + F64(count) / F64(common_multiple(below, count))
    } else {
      turn = 0.0  // Neither the bench nor a disc has joints.
    }

    found.push(turn.floor_mod(2.0))
  }

  found
}

// The least common multiple. A ring is turned from the one below by 180 degrees over this.
fn common_multiple(below: Count, count: Count) -> Int {
  claim result > 0 and result % below == 0 and result % count == 0

  // As shares of a circle, lower / below is never upper / count + 1 / (2 * result).
  claim every lower: Int, upper: Int {
    2 * result * count * lower != 2 * result * below * upper + below * count
  } by {
    half_steps_never_meet(below, count, result, lower, upper)
  }

  below / below.gcd(count) * count
}

expect common_multiple(12, 12) == 12
expect common_multiple(12, 18) == 36
expect common_multiple(359, 360) == 129_240
