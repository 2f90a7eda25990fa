// Reads what one region sold of each product on each day, in batches.
import sql { Row }
import time { Date }
import server/db { Tx }
import server/row
import /src/access
import /src/agreement { Agreement }
import /src/period { Period }
import /src/sharing { Day, Sales, Sold }
import /src/tree { Tree }

// Has Postgres plan every statement afresh, for the rest of the transaction. Call it before
// `read_under`. After five runs Postgres would settle on one plan for all values, which takes a
// period to have few lines, and goes through `any`'s whole list for each product.
pub fn force_custom_plans(edit tx: Tx) {
  _ = tx.one<Text>("select set_config('plan_cache_mode', 'force_custom_plan', true)")
}

data DailySales is Row { code: Text, category: Text, date: Date, sales: i128 }

// Returns at least the sales that these agreements cover, among one region's lines. They're read
// about `batch` rows at a time, since a row takes many times the memory of its Day. The products
// are sorted here, since ties go by a code's bytes, and the database may have another order.
pub fn read_under(
  edit tx: Tx,
  lines: sql.Rows<access.InvoiceLines>,
  agreements: [Agreement],
  tree: Tree,
  batch: Int = 100_000,
) -> Sales {
  var from = agreements.map(each => each.period.first).min() else return Sales(Map())
  last = agreements.map(each => each.period.last).max() else return Sales(Map())
  products = products_under(agreements, tree)

  var sold = Map<Text, Sold>()
  loop {
    until = end_of_batch(edit tx, lines, products, Period { first: from, last }, batch)
    rows = tx.all<DailySales>("""
      select code, category, date, trunc(sum(amount) * 100) as sales
      from {lines} join {products} on code = invoice_line.product
      where date between {from} and {until}
      group by code, category, date order by code, date
      """)

    for own in rows.chunks_by(each => each.code[..]) {
      edit found =
        sold.get_or_insert_by(own[0].code, () => Sold { category: own[0].category, days: [] })

      // allow(slow-guard): a product's days are checked for order once in each batch.
      found.days.append(own.map(each => Day { date: each.date, sales: each.sales }))
      found.days.shrink_to_fit()  // allow(slow-guard): as above.
    }

    if until == last { break }
    from = until.plus_days(1) else panic("there's a later day, which is the last")
  }

  var by_code = sold.into_list()
  by_code.sort_by(((code, _)) => code[..])
  Sales(Map.of_pairs(by_code))
}

fn products_under(agreements: [Agreement], tree: Tree) -> sql.Rows<access.Products> {
  codes = Set.of(agreements.filter_map(each => each.product))
  var categories = Set<Text>()
  for top in Set.of(agreements.filter_map(each => each.category)) {
    categories.extend(tree.branch(top))
  }

  access.products().where("code = any({codes}) or category = any({categories})")
}

// Returns a day of `left`, before which these products have at most `batch` product-days. There
// can't be more than one for each line, or than one for each product and day. Either bound is
// enough, so this goes by the one that reaches further.
fn end_of_batch(
  edit tx: Tx,
  lines: sql.Rows<access.InvoiceLines>,
  products: sql.Rows<access.Products>,
  left: Period,
  batch: Int,
) -> Date {
  by_lines = end_by_lines(edit tx, lines, left, batch) else return left.last
  product_count = row.required(tx.one<Int>("select count(*) from {products}"))
  max(by_lines, end_by_products(product_count, left, batch))
}

// The day of the line that follows the first `batch` of them, or none if there are no more.
fn end_by_lines(
  edit tx: Tx,
  lines: sql.Rows<access.InvoiceLines>,
  left: Period,
  batch: Int,
) -> Date? {
  tx.one<Date>("""
    select date from {lines} where date between {left.first} and {left.last}
    order by date offset {batch} limit 1
    """)
}

// The latest day of `left` before which the products would fit in a batch, if each sold every day.
fn end_by_products(product_count: Int, left: Period, batch: Int) -> Date {
  require product_count >= 0 and batch >= 0
  claim left.has(result) and days_before(result, left) * product_count <= batch
  claim result == left.last or (days_before(result, left) + 1) * product_count > batch

  days_to_last = left.last.day_number() - left.first.day_number()
  if days_to_last * product_count <= batch { return left.last }
  left.first.plus_days(batch / product_count) else panic("it's before the last day")
}

// ## What the claims mean

spec fn days_before(day: Date, period: Period) -> Int {
  day.day_number() - period.first.day_number()
}
