// Splits each product's change in profit into its effects.
//
// A product that sold in both periods gets from its base profit to its current one in four steps:
//   volume  its quantity grows at the rate of all such products together
//   mix     its quantity moves on from there to what it really was
//   price   its net price per unit becomes the current one
//   cost    its cost per unit becomes the current one
// The profit between two steps is rounded to a cent, and each effect is a difference of those, so
// no remainder is left to hide anywhere.
import ./bridge { Bridge, Cents, Effects, Profit, TooLarge, cents, no_effects }

// What one product did in one period. The quantity is net of returns, in any fixed unit.
pub data Trade { quantity: Int, money: Profit }

pub data Product { code: Text, category: Text, base: Trade, current: Trade }

fn Trade.is_sold(self) -> Bool { @quantity > 0 }
fn Product.is_continuing(self) -> Bool { @base.is_sold() and @current.is_sold() }

// A quantity in each period.
data Growth { base: Int, current: Int }

// Returns a bridge for each product, in the same order. Volume and mix are measured against all of
// these products together.
pub fn explain(products: [Product]) -> List<Bridge> {
  overall = overall_growth(products)
  products.map(product => explain_product(product, overall))
}

// Launched and dropped products are left out, since they have effects of their own.
fn overall_growth(products: [Product]) -> Growth {
  var overall = Growth { base: 0, current: 0 }
  for product in products {
    if not product.is_continuing() { continue }
    overall.base = overall.base.checked_add(product.base.quantity) else fail TooLarge {}
    overall.current = overall.current.checked_add(product.current.quantity) else fail TooLarge {}
  }

  overall
}

fn explain_product(product: Product, overall: Growth) -> Bridge {
  (base, current) = (product.base.money, product.current.money)
  change = cents(current.profit - base.profit)
  effects = if product.is_continuing() {
    continuing_effects(product.base, product.current, overall)
  } else if product.current.is_sold() {
    Effects { ..no_effects, launched: change }
  } else {
    // This includes late rebates and returns of a product that sold in neither period.
    Effects { ..no_effects, dropped: change }
  }

  Bridge(base, current, effects)
}

fn continuing_effects(base: Trade, current: Trade, overall: Growth) -> Effects {
  own = Growth { base: base.quantity, current: current.quantity }
  revenue = base.money.sales - base.money.rebates
  profit_at_old_mix = overall.scale(revenue) - overall.scale(base.money.cost)
  revenue_at_old_price = own.scale(revenue)
  cost_at_old_rate = own.scale(base.money.cost)

  Effects {
    ..no_effects,
    volume: cents(profit_at_old_mix - base.money.profit),
    mix: cents(revenue_at_old_price - cost_at_old_rate - profit_at_old_mix),
    price: cents(current.money.sales - current.money.rebates - revenue_at_old_price),
    cost: cents(cost_at_old_rate - current.money.cost),
  }
}

// Returns what `amount` would be if it had grown at this rate, to the nearest cent.
fn Growth.scale(self, amount: Int) -> Cents {
  require @base > 0

  cents(amount.mul_div(@current, @base, :half_up) else fail TooLarge {})
}
