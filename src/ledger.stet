// What was sold, what was given back as rebates, and what it cost.
import csv { Csv }
import error
import json { Json }
import sql { Row }
import time { Date }
import server/db { Page, Tx }
import server/http { WithSlashes }
import server/verbs { Verbs }
import ./access { Analyst, Login, Reader }
import ./agreement { Agreement }
import ./catalog
import ./codes { Code }
import ./lists { Filter, Paging }
import ./money { Amount }
import ./numbering { Use }
import ./period { Period }
import ./refusal
import ./upload { Loaded, SpareColumns }

pub fn add_routes(edit router: http.Router<Login>) {
  router.query("GET /invoice-lines", list_invoice_lines)
  router.query("GET /rebates", list_rebates)
  router.query("GET /agreements", list_agreements)
  router.query("GET /unit-costs", list_unit_costs)
  router.with(upload.limits, loads => {
    loads.change("POST /invoice-lines", load_invoice_lines)
    loads.change("POST /rebates", load_rebates)
    loads.change("POST /agreements", load_agreements)
    loads.change("POST /unit-costs", load_unit_costs)
  })

  router.change("DELETE /invoices/:invoice*", delete_invoice)
  router.change("DELETE /rebates/:rebate*", delete_rebate)
  router.change("DELETE /agreements/:agreement*", delete_agreement)
  router.change("DELETE /unit-costs/:product*/:valid_from", delete_unit_cost)
}

type Thousandths = Decimal(3)
type Quantity = Thousandths where -1_000_000_000_000 <= it <= 1_000_000_000_000
type Millionths = Decimal(6)
type Cost = Millionths where 0 <= it <= 1_000_000_000_000

// ## Invoice lines

// `amount` is for the whole line. A return has a negative quantity and amount.
data InvoiceLine is Csv, Json, Row {
  invoice: Code,
  line: Int,
  date: Date,
  region: Code,
  product: Code,
  quantity: Quantity,
  amount: Amount,
}

fn list_invoice_lines(
  reader: Reader,
  edit tx: Tx,
  filter: Filter,
  paging: Paging,
) -> Page<InvoiceLine> {
  rows = filter.narrow(access.invoice_lines(reader))
  tx.page<InvoiceLine>(rows, "invoice, line", paging.page())
}

fn load_invoice_lines(
  analyst: Analyst,
  edit tx: Tx,
  request: http.Request,
  body: http.Body,
  spare: SpareColumns,
) -> Loaded {
  claim if succeeds {
    upload.is_written_whole<access.InvoiceLines, InvoiceLine>(body)
  }

  claim if succeeds {
    any Tx.insert_all<access.InvoiceLines, sql.Everyone, InvoiceLine>(
      _, _, file, _,
    ) returned count { count == file.size }
  }

  lines = upload.rows<InvoiceLine>(request, body, spare)
  codes.refuse_odd(lines, line => line.invoice)
  upload.refuse_repeats(lines, line => "line {line.line} of invoice {line.invoice}")
  catalog.require_known(edit tx, :region, lines.map(line => line.region))
  catalog.require_known(edit tx, :product, lines.map(line => line.product))
  loaded = tx.insert_all(access.invoice_lines_to_load(analyst), lines, """
    (invoice, line) do update
    set date = excluded.date, product = excluded.product, quantity = excluded.quantity,
      amount = excluded.amount
    where invoice_line.region = excluded.region
      and extract(year from invoice_line.date) = extract(year from excluded.date)
    """)

  uses = lines.map(line => Use { number: line.invoice, region: line.region, year: line.date.year })
  if loaded == lines.size and hold_invoice_numbers(analyst, edit tx, uses) {
    return Loaded { loaded }
  }

  fail numbering.conflict(edit tx, "invoice", uses, """
    select distinct invoice as number, region, extract(year from date)::int as year
    from {access.invoice_lines_to_load(analyst)}
    """)
}

// Records each number's region and year, or returns false if one has another. Reading the stored
// lines would tell that too, but then unrelated loads conflict with each other, and some get 503.
fn hold_invoice_numbers(analyst: Analyst, edit tx: Tx, uses: [Use]) -> Bool {
  if numbering.find_clash(uses) is not none { return false }

  // They're sorted to avoid deadlocks. A row that matches is updated, so that it's counted, and so
  // that a DELETE of its invoice can't overlap with this load.
  numbers = Set.of(uses).keys().sorted_by(use => use.number[..])
  held = tx.insert_all(access.invoice_numbers(analyst), numbers, """
    (number) do update set year = excluded.year
    where invoice_number.region = excluded.region and invoice_number.year = excluded.year
    """)

  held == numbers.size
}

fn delete_invoice(analyst: Analyst, edit tx: Tx, invoice: WithSlashes) {
  tx.must_change(
    "delete from {access.invoice_lines_to_load(analyst)} where invoice = {invoice.text}"
  )
  tx.execute("delete from {access.invoice_numbers(analyst)} where number = {invoice.text}")
}

// ## Rebates

// A positive amount lowers the net price in the period that `date` is in.
data Rebate is Csv, Json, Row {
  rebate: Code,
  date: Date,
  region: Code,
  product: Code,
  amount: Amount,
}

fn list_rebates(reader: Reader, edit tx: Tx, filter: Filter, paging: Paging) -> Page<Rebate> {
  rows = filter.narrow(access.rebates(reader))
  tx.page<Rebate>(rows, "rebate", paging.page())
}

fn load_rebates(
  analyst: Analyst,
  edit tx: Tx,
  request: http.Request,
  body: http.Body,
  spare: SpareColumns,
) -> Loaded {
  claim if succeeds { upload.is_written_whole<access.Rebates, Rebate>(body) }
  claim if succeeds {
    any Tx.insert_all<access.Rebates, sql.Everyone, Rebate>(_, _, file, _) returned count {
      count == file.size
    }
  }

  rebates = upload.rows<Rebate>(request, body, spare)
  codes.refuse_odd(rebates, rebate => rebate.rebate)
  upload.refuse_repeats(rebates, rebate => "rebate {rebate.rebate}")
  catalog.require_known(edit tx, :region, rebates.map(rebate => rebate.region))
  catalog.require_known(edit tx, :product, rebates.map(rebate => rebate.product))
  loaded = tx.insert_all(access.rebates_to_load(analyst), rebates, """
    (rebate) do update
    set date = excluded.date, product = excluded.product, amount = excluded.amount
    where rebate.region = excluded.region
      and extract(year from rebate.date) = extract(year from excluded.date)
    """)

  if loaded == rebates.size { return Loaded { loaded } }

  uses = rebates.map(row => Use { number: row.rebate, region: row.region, year: row.date.year })
  fail numbering.conflict(edit tx, "rebate", uses, """
    select rebate as number, region, extract(year from date)::int as year
    from {access.rebates_to_load(analyst)}
    """)
}

fn delete_rebate(analyst: Analyst, edit tx: Tx, rebate: WithSlashes) {
  tx.must_change("delete from {access.rebates_to_load(analyst)} where rebate = {rebate.text}")
}

// ## Agreements

data ListedAgreement is Json, Row {
  agreement: Code,
  region: Code?,
  category: Code?,
  product: Code?,
  period: Period,
  amount: Amount?,
}

data InPeriod is http.Query { period: Period? = none }

fn list_agreements(
  reader: Reader,
  edit tx: Tx,
  filter: InPeriod,
  paging: Paging,
) -> Page<ListedAgreement> {
  var rows = access.agreements(reader)
  if filter.period is some(period) { rows = overlapping(rows, period) }
  listed: sql.Rows<ListedAgreement> = """
    select agreement, region, category, product, period, {access.shown_amount(reader)} as amount
    from {rows}
    """

  tx.page<ListedAgreement>(listed, "agreement", paging.page())
}

pub fn overlapping(
  rows: sql.Rows<access.Agreements>,
  period: Period,
) -> sql.Rows<access.Agreements> {
  rows.where("first_day <= {period.last} and last_day >= {period.first}")
}

fn load_agreements(
  analyst: Analyst,
  edit tx: Tx,
  request: http.Request,
  body: http.Body,
  spare: SpareColumns,
) -> Loaded {
  claim if succeeds { upload.is_written_whole<access.Agreements, Agreement>(body) }
  claim if succeeds {
    any Tx.insert_all<access.Agreements, sql.Everyone, Agreement>(_, _, file, _) returned count {
      count == file.size
    }
  }

  agreements = upload.rows<Agreement>(request, body, spare)
  codes.refuse_odd(agreements, row => row.agreement)
  upload.refuse_repeats(agreements, row => "agreement {row.agreement}")
  if agreements.first_where(row => (row.category is none) == (row.product is none)) is some(bad) {
    fail refusal.naming(
      error.bad_request(code: "category_or_product"),
      `agreement {name} must have either a category or a product, and not both`,
      bad.agreement,
    )
  }

  catalog.require_known(edit tx, :region, agreements.filter_map(row => row.region))
  catalog.require_known(edit tx, :category, agreements.filter_map(row => row.category))
  catalog.require_known(edit tx, :product, agreements.filter_map(row => row.product))
  loaded = tx.insert_all(access.agreements_to_load(analyst), agreements, """
    (agreement) do update
    set category = excluded.category, product = excluded.product, period = excluded.period,
      amount = excluded.amount
    where agreement.region is not distinct from excluded.region
      and extract(year from agreement.first_day) = extract(year from excluded.first_day)
    """)

  if loaded == agreements.size { return Loaded { loaded } }

  uses = agreements.map(row => Use {
    number: row.agreement,
    region: row.region,
    year: row.period.first.year,
  })

  fail numbering.conflict(edit tx, "agreement", uses, """
    select agreement as number, region, extract(year from first_day)::int as year
    from {access.agreements_to_load(analyst)}
    """)
}

fn delete_agreement(analyst: Analyst, edit tx: Tx, agreement: WithSlashes) {
  tx.must_change(
    "delete from {access.agreements_to_load(analyst)} where agreement = {agreement.text}"
  )
}

// ## Unit costs

// A cost applies until the product's next one does.
data UnitCost is Csv, Json, Row { product: Code, valid_from: Date, cost: Cost }
data OfProduct is http.Query { product: Code? = none }

fn list_unit_costs(
  analyst: Analyst,
  edit tx: Tx,
  filter: OfProduct,
  paging: Paging,
) -> Page<UnitCost> {
  var rows = access.unit_costs_to_load(analyst).read_only()
  if filter.product is some(product) { rows = rows.where("product = {product}") }
  tx.page<UnitCost>(rows, "product, valid_from", paging.page())
}

fn load_unit_costs(
  analyst: Analyst,
  edit tx: Tx,
  request: http.Request,
  body: http.Body,
  spare: SpareColumns,
) -> Loaded {
  claim if succeeds { upload.is_written_whole<access.UnitCosts, UnitCost>(body) }

  costs = upload.rows<UnitCost>(request, body, spare)
  upload.refuse_repeats(costs, cost => "the cost of {cost.product} from {cost.valid_from}")
  catalog.require_known(edit tx, :product, costs.map(cost => cost.product))
  loaded = tx.insert_all(
    access.unit_costs_to_load(analyst),
    costs,
    "(product, valid_from) do update set cost = excluded.cost",
  )

  Loaded { loaded }
}

fn delete_unit_cost(analyst: Analyst, edit tx: Tx, product: WithSlashes, valid_from: Date) {
  tx.must_change("""
    delete from {access.unit_costs_to_load(analyst)}
    where product = {product.text} and valid_from = {valid_from}
    """)
}
