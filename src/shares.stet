// Works out agreements' shares from what's stored. No share is saved, so none can be out of date.
import error
import json { Json }
import sql { Row }
import time { Date }
import server/db { Page, Tx }
import server/http
import server/verbs { Verbs }
import ./access { Login, Reader }
import ./catalog
import ./ledger { Agreement, Filter }
import ./period { Period }
import ./refusal
import ./sharing { Day, Sold, Tally }
import ./tree { Tree }
import ./upload { Code, Paging }

pub fn add_routes(edit router: http.Router<Login>) {
  router.with(http.Options { cpu: 2s, time_limit: 2m }, slow => {
    slow.query("GET /shares", list_shares)
  })
}

const columns: Sql = "agreement, region, category, product, period, amount"

data OfAgreement is http.Query { agreement: Code }
data Listed is Json, Row { region: Text, product: Text, date: Date, cents: Int }

fn list_shares(
  reader: Reader,
  edit tx: Tx,
  wanted: OfAgreement,
  filter: Filter,
  paging: Paging,
) -> Page<Listed> {
  agreement = error.found(tx.one<Agreement>("""
    select {columns} from {access.agreements_to_trace(reader)} where agreement = {wanted.agreement}
    """))

  region = agreement.region else return page_of(edit tx, [], filter, paging)
  if reader.region is some(asked) and asked != region {
    return page_of(edit tx, [], filter, paging)
  }

  tree = catalog.saved_tree(edit tx)
  sold = sales_under(edit tx, reader.narrowed_to(region), [agreement], tree)
  earners = sharing.earners_of(agreement, sold, tree)
  if earners.is_empty() { refuse_unshared([agreement.agreement]) }
  shares = sharing.shares(agreement.amount.units, earners)
    .map(share => Listed { region, product: share.product, date: share.date, cents: share.cents })

  page_of(edit tx, shares, filter, paging)
}

// The database does the paging, so that `after` and `next` work just as they do in the other lists.
fn page_of(edit tx: Tx, shares: [Listed], filter: Filter, paging: Paging) -> Page<Listed> {
  var rows: sql.Rows<Listed> = """
    select region collate "C" as region, product collate "C" as product, date, cents
    from unnest(
      {shares.map(share => share.region)}::text[],
      {shares.map(share => share.product)}::text[],
      {shares.map(share => share.date)}::date[],
      {shares.map(share => share.cents)}::bigint[]) as share (region, product, date, cents)
    where cents <> 0
    """
  if filter.product is some(product) { rows = rows.where("product = {product}") }
  if filter.period is some(period) {
    rows = rows.where("date between {period.first} and {period.last}")
  }

  tx.page<Listed>(rows, "region, product, date", paging.page())
}

// Each agreement is shared over all of its own period, and then the shares in `period` are counted.
pub fn tally_in(edit tx: Tx, reader: Reader, period: Period, tree: Tree) -> Tally {
  agreements = tx.all<Agreement>("""
    select {columns} from {ledger.overlapping(access.agreements(reader), period)}
    order by region, first_day, last_day, category, product
    """)

  var tally = Tally(), last_ping = Clock.monotonic()
  for local in agreements.chunks_by(each => each.region) {
    region = local[0].region else continue
    sold = sales_under(edit tx, reader.narrowed_to(region), local, tree)
    for alike in local.chunks_by(each => (each.period, each.category, each.product)) {
      earners = sharing.earners_of(alike[0], sold, tree)
      for agreement in alike {
        tally.add(agreement, earners, period)
        keep_alive(edit tx, edit last_ping)
      }
    }
  }

  tally
}

// The database ends a transaction that's idle for 3 s, and a large region's agreements can take
// longer. Waiting for it also gives this core's other requests a turn.
fn keep_alive(edit tx: Tx, edit last_ping: MonotonicTime) {
  if Clock.monotonic() - last_ping < 50ms { return }
  _ = tx.one<Int>("select 1")
  last_ping = Clock.monotonic()
}

pub fn refuse_unshared(numbers: [Text]) {
  if numbers.is_empty() { return }
  fail refusal.naming_many(
    error.conflict(code: "unshared_agreement"),
    `there are no sales to share these agreements over: {name}`,
    Set.of(numbers).keys().sorted(),
  )
}

data DailySales is Row { code: Text, category: Text, dates: List<Date>, sales: List<i128> }

// Returns at least the sales that these agreements cover, in the reader's region. The products are
// sorted here, since ties go by a code's bytes, and the database may have another order.
fn sales_under(
  edit tx: Tx,
  reader: Reader,
  agreements: [Agreement],
  tree: Tree,
) -> Map<Text, Sold> {
  first = agreements.map(each => each.period.first).min()
  last = agreements.map(each => each.period.last).max()
  products = Set.of(agreements.filter_map(each => each.product))
  var categories = Set<Text>()
  for top in Set.of(agreements.filter_map(each => each.category)) {
    categories.extend(tree.branch(top))
  }

  var rows = tx.all<DailySales>("""
    with daily as (
      select code, category, date, trunc(sum(amount) * 100) as sales
      from {access.invoice_lines(reader)} join {access.products()} on code = invoice_line.product
      where date between {first} and {last}
        and (code in (select unnest({products}::text[]))
          or category in (select unnest({categories}::text[])))
      group by code, category, date
    )
    select code, category, array_agg(date order by date) as dates,
      array_agg(sales order by date) as sales
    from daily group by code, category
    """)

  rows.sort_by(row => row.code[..])
  Map.of(
    rows,
    row => (
      row.code,
      Sold {
        category: row.category,
        days: List.filled_by(row.dates.size, at => Day {
          date: row.dates[at],
          sales: row.sales[at],
        }),
      },
    ),
  )
}
