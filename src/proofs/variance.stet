// Lemmas about rounding, for the steps between a product's two profits.
part of variance

proof fn equal_rates_round_alike(amount: Int, a: Growth, by_a: Int, b: Growth, by_b: Int) {
  require a.base > 0 and is_rounded(by_a, amount * a.current, a.base)
  require b.base > 0 and is_rounded(by_b, amount * b.current, b.base)
  claim if a.base * b.current == a.current * b.base { by_a == by_b }
}

proof fn mix_step_fits(base: Trade, a: Growth, by_a: Int, b: Growth, by_b: Int, rounding: Int) {
  require a.base > 0 and is_cost_at(by_a, base, a, rounding)
  require b.base > 0 and is_cost_at(by_b, base, b, rounding)
  claim if a.base * b.current == a.current * b.base { by_a == by_b }
}

// `exact` is the current period's cost with no line rounded, to the nearest cent.
proof fn cost_step_fits(base: Trade, current: Trade, at_old_rate: Int, exact: Cents) {
  require base.quantity > 0 and is_scaled_cost(exact, current, no_growth)
  require is_cost_at(
    at_old_rate,
    base,
    Growth { base: base.quantity, current: current.quantity },
    current.money.cost - exact,
  )
  claim is_cost_effect(at_old_rate - current.money.cost, base, current)
  claim if base.quantity != current.quantity
      and unrounded_cost(base) * current.quantity == unrounded_cost(current) * base.quantity {
    at_old_rate == current.money.cost
  }
}

proof fn volume_step_fits(
  base: Trade,
  current: Trade,
  overall: Growth,
  revenue: Cents,
  cost: Cents,
  exact: Cents,
) {
  require overall.base > 0 and is_scaled_cost(exact, current, no_growth)
  require is_rounded(
    revenue,
    (base.money.sales - base.money.rebates) * overall.current,
    overall.base,
  )
  require is_cost_at(cost, base, overall, current.money.cost - exact)
  claim is_volume_effect(
    revenue - cost - base.money.profit,
    base,
    current,
    overall.base,
    overall.current,
  )
}
