// The lemmas behind the claims in plan.stet.
part of plan

// A ring has its slice's limits, except that a disc fills the hole, which only adds wood.
proof fn rings_fit_as_slices_do(plan: Plan, stack: [Slice]) {
  require plan.has_limits_of(stack)
  require every index, slice in stack {
    slices.is_fitted(plan.surface, plan.design.wall, slice, stack.get(index + 1))
  }

  claim plan.holds_wall() and plan.is_snug(stack)
}
