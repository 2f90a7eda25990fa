// Splits each product's change in profit into its effects.
//
// A product that sold in both periods gets from its base profit to its current one in four steps:
//   volume  its quantity grows at the rate of all such products together
//   mix     its quantity moves on from there to what it really was
//   price   its net price per unit becomes the current one
//   cost    its cost per unit becomes the current one
// The profit between two steps is rounded to a cent, and each effect is a difference of those, so
// no remainder is left to hide anywhere.
import ./bridge { Bridge, Cents, Effects, Profit, TooLarge, cents, no_effects }

part proofs/variance

// What one product did in one period. The quantity is net of returns, in any fixed unit.
pub data Trade {
  quantity: Int,
  money: Profit,
  cost_rounding: Int = 0,  // What rounding each line's cost to a cent added to it, in grains.
}

// A quantity has 3 places and a unit cost has 6, so a line's exact cost is a whole number of these.
const grains_per_cent = 10_000_000

pub data Product { code: Text, name: Text, category: Text, base: Trade, current: Trade }

fn Trade.is_sold(self) -> Bool { @quantity > 0 }
fn Product.is_continuing(self) -> Bool { @base.is_sold() and @current.is_sold() }

// A quantity in each period.
data Growth { base: Int, current: Int }

const no_growth = Growth { base: 1, current: 1 }

// Returns a bridge for each product, in the same order. Volume and mix are measured against all of
// these products together.
pub fn explain(products: [Product]) -> List<Bridge> {
  claim if succeeds { result.size == products.size }
  claim if succeeds {
    every at in 0..products.size { explains(result[at], products[at], products) }
  }

  // A period compared with itself gives all zeros.
  claim if succeeds and products.all(product => product.base == product.current) {
    every each in result { each.change == 0 and each.effects == no_effects }
  }

  overall = overall_growth(products)
  products.map(product => explain_product(product, overall))
}

// Launched and dropped products are left out, since they have effects of their own.
fn overall_growth(products: [Product]) -> Growth {
  claim if succeeds { result.base == base_units(products) }
  claim if succeeds { result.current == current_units(products) }

  var overall = Growth { base: 0, current: 0 }
  for product in products {
    if not product.is_continuing() { continue }
    overall.base = overall.base.checked_add(product.base.quantity) else fail TooLarge {}
    overall.current = overall.current.checked_add(product.current.quantity) else fail TooLarge {}
  }

  overall
}

fn explain_product(product: Product, overall: Growth) -> Bridge {
  claim if succeeds { has_figures_of(result, product) }
  claim if succeeds {
    follows_the_rules(product, result.effects, overall.base, overall.current)
  }

  (base, current) = (product.base.money, product.current.money)
  change = cents(current.profit - base.profit)
  effects = if product.is_continuing() {
    continuing_effects(product.base, product.current, overall)
  } else if product.current.is_sold() {
    Effects { ..no_effects, launched: change }
  } else {
    // This includes late rebates and returns of a product that sold in neither period.
    Effects { ..no_effects, dropped: change }
  }

  Bridge(base, current, effects)
}

fn continuing_effects(base: Trade, current: Trade, overall: Growth) -> Effects {
  require base.is_sold() and current.is_sold()
  claim if succeeds { result.total() == current.money.profit - base.money.profit }
  claim if succeeds { result.launched == 0 and result.dropped == 0 }
  claim if succeeds {
    matches_the_formulas(base, current, result, overall.base, overall.current)
  }

  claim if succeeds {
    blames_nothing_unchanged(base, current, result, overall.base, overall.current)
  }

  own = Growth { base: base.quantity, current: current.quantity }
  revenue = base.money.sales - base.money.rebates
  (revenue_at_old_mix, revenue_at_old_price) = (overall.scale(revenue), own.scale(revenue))
  current_exact_cost = current.exact_cost_at(no_growth)
  rounding = current.money.cost - current_exact_cost
  (cost_at_old_mix, cost_at_old_rate) =
    (base.cost_at(overall, rounding), base.cost_at(own, rounding))
  profit_at_old_mix = revenue_at_old_mix - cost_at_old_mix
  proof equal_rates_round_alike(revenue, own, revenue_at_old_price, overall, revenue_at_old_mix)
  proof cost_step_fits(base, current, cost_at_old_rate, current_exact_cost)
  proof mix_step_fits(base, own, cost_at_old_rate, overall, cost_at_old_mix, rounding)
  proof volume_step_fits(
    base, current, overall, revenue_at_old_mix, cost_at_old_mix, current_exact_cost,
  )

  Effects {
    ..no_effects,
    volume: cents(profit_at_old_mix - base.money.profit),
    mix: cents(revenue_at_old_price - cost_at_old_rate - profit_at_old_mix),
    price: cents(current.money.sales - current.money.rebates - revenue_at_old_price),
    cost: cents(cost_at_old_rate - current.money.cost),
  }
}

// Returns what `amount` would be if it had grown at this rate, to the nearest cent.
fn Growth.scale(self, amount: Int) -> Cents {
  require @base > 0
  claim if succeeds { is_rounded(result, amount * @current, @base) }

  cents(amount.mul_div(@current, @base, :half_up) else fail TooLarge {})
}

// Returns what the cost would be if the quantity had grown at this rate, into lines whose rounding
// adds `rounding` cents. Scaling the rounded cost would turn half a cent on a small order into
// thousands on a large one.
fn Trade.cost_at(self, growth: Growth, rounding: Int) -> Cents {
  require growth.base > 0
  claim if succeeds { is_cost_at(result, self, growth, rounding) }

  if growth.base == growth.current { return @money.cost }
  cents(i128(@exact_cost_at(growth)) + rounding)
}

// Like `cost_at`, with no line rounded. It's to the nearest cent.
fn Trade.exact_cost_at(self, growth: Growth) -> Cents {
  require growth.base > 0
  claim if succeeds { is_scaled_cost(result, self, growth) }

  grains = i128(@money.cost) * grains_per_cent - @cost_rounding
  scaled = grains.mul_div(growth.current, i128(growth.base) * grains_per_cent, :half_up)
  cents(scaled else fail TooLarge {})
}

// ## What the claims mean
// These are written apart from the code above, so that one slip can't change both.

// So no product is there twice.
pub spec fn is_in_order(products: [Product]) -> Bool {
  every j in 0..products.size {
    every i in 0..j { products[i].code < products[j].code }
  }
}

// Whether this is the right bridge for `product`, when it's one of `all`.
pub spec fn explains(explained: Bridge, product: Product, all: [Product]) -> Bool {
  has_figures_of(explained, product)
    and follows_the_rules(product, explained.effects, base_units(all), current_units(all))
}

spec fn sold_in_both(product: Product) -> Bool {
  product.base.quantity > 0 and product.current.quantity > 0
}

spec fn base_units(products: [Product]) -> Int {
  products.sum(product => if sold_in_both(product) { product.base.quantity } else { 0 })
}

spec fn current_units(products: [Product]) -> Int {
  products.sum(product => if sold_in_both(product) { product.current.quantity } else { 0 })
}

spec fn has_figures_of(explained: Bridge, product: Product) -> Bool {
  explained.base == product.base.money and explained.current == product.current.money
}

// Whether `amount` is the fraction to the nearest cent, with a tie going away from zero.
spec fn is_rounded(amount: Int, numerator: Int, denominator: Int) -> Bool {
  excess = 2 * (amount * denominator - numerator)
  if numerator >= 0 {
    -denominator < excess <= denominator
  } else {
    -denominator <= excess < denominator
  }
}

spec fn is_scaled_cost(amount: Int, trade: Trade, growth: Growth) -> Bool {
  is_rounded(amount, unrounded_cost(trade) * growth.current, growth.base * 10_000_000)
}

spec fn is_cost_at(amount: Int, trade: Trade, growth: Growth, rounding: Int) -> Bool {
  if growth.base == growth.current { return amount == trade.money.cost }
  is_scaled_cost(amount - rounding, trade, growth)
}

// Whether `amount` is within `halves` half cents of the exact fraction.
spec fn is_near(amount: Int, numerator: Int, denominator: Int, halves: Int) -> Bool {
  -halves * denominator <= 2 * (amount * denominator - numerator) <= halves * denominator
}

spec fn follows_the_rules(
  product: Product,
  effects: Effects,
  all_base: Int,
  all_current: Int,
) -> Bool {
  change = product.current.money.profit - product.base.money.profit
  if sold_in_both(product) {
    effects.launched == 0
      and effects.dropped == 0
      and matches_the_formulas(product.base, product.current, effects, all_base, all_current)
      and blames_nothing_unchanged(product.base, product.current, effects, all_base, all_current)
  } else {
    effects.price == 0
      and effects.cost == 0
      and effects.volume == 0
      and effects.mix == 0
      and effects.launched == (if product.current.quantity > 0 { change } else { 0 })
      and effects.dropped == (if product.current.quantity > 0 { 0 } else { change })
  }
}

// The quantities times their unit costs, in grains.
spec fn unrounded_cost(trade: Trade) -> Int { trade.money.cost * 10_000_000 - trade.cost_rounding }

// The formulas take the unit costs as they were loaded. What rounding the lines did to the profit
// is counted once, and never scaled. It's in volume if that changed, and in cost if the product's
// own quantity didn't. Mix is what these leave, since a bridge adds up.
spec fn matches_the_formulas(
  base: Trade,
  current: Trade,
  effects: Effects,
  all_base: Int,
  all_current: Int,
) -> Bool {
  (q0, q1) = (base.quantity, current.quantity)
  (r0, r1) = (base.money.sales - base.money.rebates, current.money.sales - current.money.rebates)
  is_near(effects.price, r1 * q0 - r0 * q1, q0, 1)
    and is_cost_effect(effects.cost, base, current)
    and is_volume_effect(effects.volume, base, current, all_base, all_current)
}

spec fn is_cost_effect(amount: Int, base: Trade, current: Trade) -> Bool {
  (q0, q1) = (base.quantity, current.quantity)
  if q0 == q1 { return amount == base.money.cost - current.money.cost }
  exact = unrounded_cost(base) * q1 - unrounded_cost(current) * q0
  is_near(amount, exact, q0 * 10_000_000, if current.cost_rounding == 0 { 1 } else { 2 })
}

spec fn is_volume_effect(
  amount: Int,
  base: Trade,
  current: Trade,
  all_base: Int,
  all_current: Int,
) -> Bool {
  if all_base == all_current { return amount == 0 }
  margin = (base.money.sales - base.money.rebates) * 10_000_000 - unrounded_cost(base)
  exact =
    margin * (all_current - all_base) + (base.cost_rounding - current.cost_rounding) * all_base
  is_near(amount, exact, all_base * 10_000_000, if current.cost_rounding == 0 { 2 } else { 3 })
}

// Rounding never puts even a cent on something that stayed the same, unless the same quantity at
// the same unit cost was split into lines that round differently.
spec fn blames_nothing_unchanged(
  base: Trade,
  current: Trade,
  effects: Effects,
  all_base: Int,
  all_current: Int,
) -> Bool {
  (q0, q1) = (base.quantity, current.quantity)
  (r0, r1) = (base.money.sales - base.money.rebates, current.money.sales - current.money.rebates)
  is_split_differently = q0 == q1 and base.cost_rounding != current.cost_rounding
  (r0 * q1 != r1 * q0 or effects.price == 0)
    and (unrounded_cost(base) * q1 != unrounded_cost(current) * q0
      or is_split_differently
      or effects.cost == 0)
    and (all_base != all_current or effects.volume == 0)
    and (q0 * all_current != q1 * all_base or effects.mix == 0)
}
