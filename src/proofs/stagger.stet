// The lemma behind the claims in stagger.stet.
part of stagger

// In steps of 1 / (2 * multiple) of a circle, the lower joints are at even ones and the upper at
// odd.
proof fn half_steps_never_meet(below: Int, count: Int, multiple: Int, lower: Int, upper: Int) {
  require below > 0, count > 0, multiple % below == 0, multiple % count == 0
  claim 2 * multiple * count * lower != 2 * multiple * below * upper + below * count

  spec (even, odd) = (2 * (multiple / below * lower), 2 * (multiple / count * upper) + 1)
  prove 2 * multiple * count * lower == below * count * even
  prove 2 * multiple * below * upper + below * count == below * count * odd
}
