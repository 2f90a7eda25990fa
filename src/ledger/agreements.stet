// What was given back on a whole period's sales.
import error
import json { Json }
import sql { Row }
import server/db { Page, Tx }
import server/http { WithSlashes }
import server/verbs { Verbs }
import /src/access { Analyst, Login, Reader }
import /src/agreement { Agreement }
import /src/catalog
import /src/codes { Code }
import /src/lists { Paging }
import /src/money { Amount }
import /src/period { Period }
import /src/refusal
import /src/upload { Loaded, SpareColumns }
import ./numbering { Use }

pub fn add_routes(edit router: http.Router<Login>) {
  router.query("GET /agreements", list_agreements)
  router.with(upload.limits, loads => { loads.change("POST /agreements", load_agreements) })
  router.change("DELETE /agreements/:agreement*", delete_agreement)
}

data ListedAgreement is Json, Row {
  agreement: Code,
  region: Code?,
  category: Code?,
  product: Code?,
  period: Period,
  amount: Amount?,
}

data InPeriod is http.Query { period: Period? = none }

fn list_agreements(
  reader: Reader,
  edit tx: Tx,
  filter: InPeriod,
  paging: Paging,
) -> Page<ListedAgreement> {
  var rows = access.agreements(reader)
  if filter.period is some(period) { rows = narrowed_to(rows, period) }
  listed: sql.Rows<ListedAgreement> = """
    select agreement, region, category, product, period, {access.shown_amount(reader)} as amount
    from {rows}
    """

  tx.page<ListedAgreement>(listed, "agreement", paging.page())
}

// Keeps those that overlap the period.
fn narrowed_to(rows: sql.Rows<access.Agreements>, period: Period) -> sql.Rows<access.Agreements> {
  rows.where("first_day <= {period.last} and last_day >= {period.first}")
}

fn load_agreements(
  analyst: Analyst,
  edit tx: Tx,
  request: http.Request,
  body: http.Body,
  spare: SpareColumns,
) -> Loaded {
  claim if succeeds { upload.is_written_whole<access.Agreements, Agreement>(body) }
  claim if succeeds {
    any Tx.insert_all<access.Agreements, sql.Everyone, Agreement>(_, _, file, _) returned count {
      count == file.size
    }
  }

  agreements = upload.rows<Agreement>(request, body, spare)
  codes.refuse_odd(agreements, row => row.agreement)
  upload.refuse_repeats(agreements, row => "agreement {row.agreement}")
  if agreements.first_where(row => (row.category is none) == (row.product is none)) is some(bad) {
    fail refusal.naming(
      error.bad_request(code: "category_or_product"),
      `agreement {name} must have either a category or a product, and not both`,
      bad.agreement,
    )
  }

  catalog.require_known(edit tx, :region, agreements.filter_map(row => row.region))
  catalog.require_known(edit tx, :category, agreements.filter_map(row => row.category))
  catalog.require_known(edit tx, :product, agreements.filter_map(row => row.product))
  loaded = tx.insert_all(access.agreements_to_load(analyst), agreements, """
    (agreement) do update
    set category = excluded.category, product = excluded.product, period = excluded.period,
      amount = excluded.amount
    where agreement.region is not distinct from excluded.region
      and extract(year from agreement.first_day) = extract(year from excluded.first_day)
    """)

  if loaded == agreements.size { return Loaded { loaded } }

  uses = agreements.map(row => Use {
    number: row.agreement,
    region: row.region,
    year: row.period.first.year,
  })

  fail numbering.conflict(edit tx, "agreement", uses, """
    select agreement as number, region, extract(year from first_day)::int as year
    from {access.agreements_to_load(analyst)}
    """)
}

fn delete_agreement(analyst: Analyst, edit tx: Tx, agreement: WithSlashes) {
  tx.must_change(
    "delete from {access.agreements_to_load(analyst)} where agreement = {agreement.text}"
  )
}

// ## Reading them to share

const columns: Sql = "agreement, region, category, product, period, amount"

pub fn read_one(edit tx: Tx, reader: Reader, number: Code) -> Agreement? {
  tx.one<Agreement>("""
    select {columns} from {access.agreements_to_trace(reader)} where agreement = {number}
    """)
}

// Those with the same terms are next to each other.
pub fn read_overlapping(
  edit tx: Tx,
  rows: sql.Rows<access.Agreements>,
  period: Period,
) -> List<Agreement> {
  tx.all<Agreement>("""
    select {columns} from {narrowed_to(rows, period)}
    order by first_day, last_day, category, product
    """)
}
