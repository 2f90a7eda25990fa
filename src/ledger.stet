// What was sold.
import csv { Csv }
import error
import json { Json }
import sql { Row }
import time { Date }
import server/db { Page, Tx }
import server/http { WithSlashes }
import server/verbs { Verbs }
import ./access { Analyst, Reader }
import ./catalog
import ./period { Period }
import ./upload { Code, Loaded, Paging }

pub fn add_routes(edit router: http.Router<Text>) {
  router.query("GET /invoice-lines", list_invoice_lines)
  router.with(upload.limits, loads => loads.change("POST /invoice-lines", load_invoice_lines))
  router.change("DELETE /invoices/:invoice*", delete_invoice)
}

type Money = Decimal(2)
type Amount = Money where -1_000_000_000_000 <= it <= 1_000_000_000_000
type Thousandths = Decimal(3)
type Quantity = Thousandths where -1_000_000_000_000 <= it <= 1_000_000_000_000

data Filter is http.Query { product: Code? = none, period: Period? = none }

// ## Invoice lines

// `amount` is for the whole line. A return has a negative quantity and amount.
data InvoiceLine is Csv, Json, Row {
  invoice: Code,
  line: Int,
  date: Date,
  region: Code,
  product: Code,
  quantity: Quantity,
  amount: Amount,
}

fn list_invoice_lines(
  reader: Reader,
  edit tx: Tx,
  filter: Filter,
  paging: Paging,
) -> Page<InvoiceLine> {
  var rows = access.invoice_lines(reader)
  if filter.product is some(product) { rows = rows.where("product = {product}") }
  if filter.period is some(period) {
    rows = rows.where("date between {period.first} and {period.last}")
  }

  tx.page<InvoiceLine>(rows, "invoice, line", paging.page())
}

fn load_invoice_lines(
  analyst: Analyst,
  edit tx: Tx,
  request: http.Request,
  body: http.Body,
) -> Loaded {
  lines = upload.rows<InvoiceLine>(request, body)
  upload.refuse_repeats(lines, line => "line {line.line} of invoice {line.invoice}")
  catalog.require_known(edit tx, :region, lines.map(line => line.region))
  catalog.require_known(edit tx, :product, lines.map(line => line.product))
  loaded = tx.insert_all(access.invoice_lines_to_load(analyst), lines, """
    (invoice, line) do update
    set date = excluded.date, product = excluded.product, quantity = excluded.quantity,
      amount = excluded.amount
    where invoice_line.region = excluded.region
    """)

  all_loaded(loaded, lines.size)
}

fn delete_invoice(analyst: Analyst, edit tx: Tx, invoice: WithSlashes) {
  tx.must_change(
    "delete from {access.invoice_lines_to_load(analyst)} where invoice = {invoice.text}"
  )
}

// If two regions happen to use the same number, one's figures mustn't replace the other's.
fn all_loaded(loaded: Int, sent: Int) -> Loaded {
  if loaded != sent {
    fail error.conflict(
      "{sent - loaded} of the rows are already loaded for another region",
      code: "other_region",
    )
  }

  Loaded { loaded }
}
