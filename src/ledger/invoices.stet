// What was sold.
import csv { Csv }
import json { Json }
import sql { Row }
import time { Date }
import server/db { Page, Tx }
import server/http { WithSlashes }
import server/verbs { Verbs }
import /src/access { Analyst, Login, Reader }
import /src/catalog
import /src/codes { Code }
import /src/lists { Filter, Paging }
import /src/money { Amount }
import /src/upload { Loaded, SpareColumns }
import ./numbering { Use }

pub fn add_routes(edit router: http.Router<Login>) {
  router.query("GET /invoice-lines", list_invoice_lines)
  router.with(upload.limits, loads => { loads.change("POST /invoice-lines", load_invoice_lines) })
  router.change("DELETE /invoices/:invoice*", delete_invoice)
}

type Thousandths = Decimal(3)
type Quantity = Thousandths where -1_000_000_000_000 <= it <= 1_000_000_000_000

// `amount` is for the whole line. A return has a negative quantity and amount.
internal data InvoiceLine is Csv, Json, Row {
  invoice: Code,
  line: Int,
  date: Date,
  region: Code,
  product: Code,
  quantity: Quantity,
  amount: Amount,
}

fn list_invoice_lines(
  reader: Reader,
  edit tx: Tx,
  filter: Filter,
  paging: Paging,
) -> Page<InvoiceLine> {
  rows = filter.narrow(access.invoice_lines(reader))
  tx.page<InvoiceLine>(rows, "invoice, line", paging.page())
}

fn load_invoice_lines(
  analyst: Analyst,
  edit tx: Tx,
  request: http.Request,
  body: http.Body,
  spare: SpareColumns,
) -> Loaded {
  claim if succeeds {
    upload.is_written_whole<access.InvoiceLines, InvoiceLine>(body)
  }

  claim if succeeds {
    any Tx.insert_all<access.InvoiceLines, sql.Everyone, InvoiceLine>(
      _, _, file, _,
    ) returned count { count == file.size }
  }

  lines = upload.rows<InvoiceLine>(request, body, spare)
  codes.refuse_odd(lines, line => line.invoice)
  upload.refuse_repeats(lines, line => "line {line.line} of invoice {line.invoice}")
  catalog.require_known(edit tx, :region, lines.map(line => line.region))
  catalog.require_known(edit tx, :product, lines.map(line => line.product))
  loaded = tx.insert_all(access.invoice_lines_to_load(analyst), lines, """
    (invoice, line) do update
    set date = excluded.date, product = excluded.product, quantity = excluded.quantity,
      amount = excluded.amount
    where invoice_line.region = excluded.region
      and extract(year from invoice_line.date) = extract(year from excluded.date)
    """)

  uses = lines.map(line => Use { number: line.invoice, region: line.region, year: line.date.year })
  if loaded == lines.size and hold_invoice_numbers(analyst, edit tx, uses) {
    return Loaded { loaded }
  }

  fail numbering.conflict(edit tx, "invoice", uses, """
    select distinct invoice as number, region, extract(year from date)::int as year
    from {access.invoice_lines_to_load(analyst)}
    """)
}

// Records each number's region and year, or returns false if one has another. Reading the stored
// lines would tell that too, but then unrelated loads conflict with each other, and some get 503.
fn hold_invoice_numbers(analyst: Analyst, edit tx: Tx, uses: [Use]) -> Bool {
  if numbering.find_clash(uses) is not none { return false }

  // They're sorted to avoid deadlocks. A row that matches is updated, so that it's counted, and so
  // that a DELETE of its invoice can't overlap with this load.
  numbers = Set.of(uses).keys().sorted_by(use => use.number[..])
  held = tx.insert_all(access.invoice_numbers(analyst), numbers, """
    (number) do update set year = excluded.year
    where invoice_number.region = excluded.region and invoice_number.year = excluded.year
    """)

  held == numbers.size
}

fn delete_invoice(analyst: Analyst, edit tx: Tx, invoice: WithSlashes) {
  tx.must_change(
    "delete from {access.invoice_lines_to_load(analyst)} where invoice = {invoice.text}"
  )
  tx.execute("delete from {access.invoice_numbers(analyst)} where number = {invoice.text}")
}
