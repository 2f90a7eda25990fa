// Adds up what each product did in two periods.
import error
import sql { Row }
import time { Date }
import server/db { Tx }
import ./access { Reader }
import ./bridge { Profit, TooLarge, cents }
import ./comparison { Comparison, Side }
import ./period { Period }
import ./refusal
import ./shares/walk
import ./sharing { Tally }
import ./variance { Product, Trade }

// Returns the products that have an invoice line or a rebate in either period, in order of code.
pub fn products(edit tx: Tx, reader: Reader, compared: Comparison) -> List<Product> {
  claim if succeeds { variance.is_in_order(result) }
  claim if succeeds and compared.base == compared.current {
    every product in result { product.base == product.current }
  }

  // Each period's totals go on its own side, and leave out no agreement.
  claim if succeeds { has_side(result, :base, reader, compared.base) }
  claim if succeeds { has_side(result, :current, reader, compared.current) }

  before = totals_in(edit tx, reader, compared, :base)
  if compared.base == compared.current {
    walk.refuse_unshared(before.unshared)
    return side_by_side(before.sums, before.sums)
  }

  // Both periods are read first, since a missing cost in either comes before this refusal.
  after = totals_in(edit tx, reader, compared, :current)
  walk.refuse_unshared(before.unshared + after.unshared)
  side_by_side(before.sums, after.sums)
}

fn side_by_side(base: [Sums], current: [Sums]) -> List<Product> {
  claim if succeeds { variance.is_in_order(result) }
  claim if succeeds {
    is_side_of(base, result, :base) and is_side_of(current, result, :current)
  }

  claim if succeeds {
    every product in result { is_named_by(base, product) or is_named_by(current, product) }
  }

  claim if succeeds and base == current {
    every product in result { product.base == product.current }
  }

  var by_code = Map<Text, Product>()
  for at, sums in base {
    invariant every done in base[..at] { by_code.has(done.code) }
    invariant every code, product in by_code {
      product.code == code and is_made_of(product, base[..at], [])
    }

    by_code.get_or_insert_by(sums.code, () => sums.idle_product()).base = sums.trade()
  }

  for at, sums in current {
    invariant every done in base { by_code.has(done.code) }
    invariant every done in current[..at] { by_code.has(done.code) }
    invariant every code, product in by_code {
      product.code == code and is_made_of(product, base, current[..at])
    }

    by_code.get_or_insert_by(sums.code, () => sums.idle_product()).current = sums.trade()
  }

  spec products = by_code.values()
  prove products.all_distinct(product => product.code)
  prove every product in products { is_made_of(product, base, current) }
  prove is_side_of(base, products, :base) and is_side_of(current, products, :current)
  sorted = by_code.values().sorted_by(product => product.code[..])
  proof permutation_distinct(sorted, products, product => product.code)
  sorted
}

// Money is in cents, and the quantity in thousandths. `cost_rounding` is as in a Trade.
data Sums is Row {
  code: Text,
  name: Text,
  category: Text,
  quantity: i128,
  sales: i128,
  rebates: i128,
  cost: i128,
  cost_rounding: Int,
  first_day_without_cost: Date?,
}

// One period's sums, with shares among their rebates, and the agreements that couldn't be shared.
data Totals { sums: List<Sums>, unshared: List<Text> }

fn totals_in(edit tx: Tx, reader: Reader, compared: Comparison, side: Side) -> Totals {
  claim if succeeds {
    any sums_in(_, whose, when) returned plain {
      whose == reader
        and when == period_of(compared, side)
        and any Comparison.tally(of, _, same, then) returned shared {
          same == reader
            and period_of(of, then) == when
            and result.unshared == shared.unshared
            and has_shares(result.sums, plain, shared)
        }
    }
  }

  sums = sums_in(edit tx, reader, compared.period_on(side))
  tally = compared.tally(edit tx, reader, side)
  Totals { sums: with_shares(sums, tally), unshared: tally.unshared }
}

// A share only falls on a day with a line, so its product is already among the sums.
fn with_shares(take sums: List<Sums>, tally: Tally) -> List<Sums> {
  claim has_shares(result, old sums, tally)

  for edit each in sums { each.rebates += tally.cents_of(each.code) }
  sums
}

// Each line's cost is rounded by itself, so that a profit is the sum of its regions' and its days'.
fn sums_in(edit tx: Tx, reader: Reader, period: Period) -> List<Sums> {
  claim if succeeds {
    every each in result { each.first_day_without_cost is none }
  }

  sums = tx.all<Sums>("""
    with sold as (
      select product, sum(quantity) as quantity, sum(amount) as sales,
        sum(round(quantity * latest.cost, 2)) as cost, sum(quantity * latest.cost) as exact_cost,
        min(date) filter (where latest.cost is null and quantity <> 0) as first_day_without_cost
      from {access.invoice_lines(reader)}
      left join lateral (
        select cost from {access.unit_costs(reader)}
        where unit_cost.product = invoice_line.product and valid_from <= invoice_line.date
        order by valid_from desc limit 1) latest on true
      where date between {period.first} and {period.last}
      group by product
    ), rebated as (
      select product, sum(amount) as rebates from {access.rebates(reader)}
      where date between {period.first} and {period.last}
      group by product
    )
    select code, name, category, first_day_without_cost,
      trunc(coalesce(quantity, 0) * 1000) as quantity, trunc(coalesce(sales, 0) * 100) as sales,
      trunc(coalesce(rebates, 0) * 100) as rebates, trunc(coalesce(cost, 0) * 100) as cost,
      (coalesce(cost - exact_cost, 0) * 1000000000)::bigint as cost_rounding
    from sold full join rebated on sold.product = rebated.product
    join {access.products()} on code = coalesce(sold.product, rebated.product)
    order by code
    """)

  if sums.any(each => each.first_day_without_cost is not none) { fail missing_costs(sums) }
  sums
}

// Names many products at once, so that an analyst needn't find them one report at a time.
fn missing_costs(sums: [Sums]) -> error.Error {
  missing = sums.filter_map(each => each.first_day_without_cost.map(day => "{each.code} on {day}"))
  refusal.naming_many(
    error.conflict(code: "missing_cost"),
    `there's no unit cost for {name}`,
    missing,
  )
}

fn Sums.idle_product(self) -> Product {
  idle = Trade { quantity: 0, money: Profit(0, 0, 0) }
  Product { code: @code, name: @name, category: @category, base: idle, current: idle }
}

fn Sums.trade(self) -> Trade {
  Trade {
    quantity: Int.of(@quantity) else fail TooLarge {},
    money: Profit(cents(@sales), cents(@rebates), cents(@cost)),
    cost_rounding: @cost_rounding,
  }
}

// ## What the claims mean

spec fn period_of(compared: Comparison, side: Side) -> Period {
  if side == :base { compared.base } else { compared.current }
}

// Whether the products have, on this side, totals that were read for this reader and period.
spec fn has_side(products: [Product], side: Side, reader: Reader, period: Period) -> Bool {
  any totals_in(_, whose, compared, asked) returned totals {
    whose == reader
      and period_of(compared, asked) == period
      and totals.unshared.is_empty()
      and is_side_of(totals.sums, products, side)
  }
}

// Whether `rows` are the `plain` ones, with each product's shares added to its rebates.
spec fn has_shares(rows: [Sums], plain: [Sums], tally: Tally) -> Bool {
  rows.size == plain.size and every at, row in rows {
    row == Sums { ..plain[at], rebates: row.rebates }
      and row.rebates == plain[at].rebates + tally.cents_of(row.code)
  }
}

// Whether each of one period's rows has a product, and each product has its own row's totals on
// that side, or zeros if it has no row.
spec fn is_side_of(rows: [Sums], products: [Product], side: Side) -> Bool {
  (every row in rows { products.any(product => product.code == row.code) })
    and every product in products { has_totals(rows, product, side) }
}

spec fn has_totals(rows: [Sums], product: Product, side: Side) -> Bool {
  Trade { quantity, money, cost_rounding } = if side == :base {
    product.base
  } else {
    product.current
  }

  if rows.last_where(row => row.code == product.code) is some(row) {
    quantity == row.quantity
      and money.sales == row.sales
      and money.rebates == row.rebates
      and money.cost == row.cost
      and cost_rounding == row.cost_rounding
  } else {
    quantity == 0
      and money.sales == 0
      and money.rebates == 0
      and money.cost == 0
      and cost_rounding == 0
  }
}

spec fn is_named_by(rows: [Sums], product: Product) -> Bool {
  rows.any(
    row => row.code == product.code
      and row.name == product.name
      and row.category == product.category
  )
}

spec fn is_made_of(product: Product, base: [Sums], current: [Sums]) -> Bool {
  has_totals(base, product, :base)
    and has_totals(current, product, :current)
    and (is_named_by(base, product) or is_named_by(current, product))
}
