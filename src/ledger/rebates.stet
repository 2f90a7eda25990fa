// What was given back on one product, in one region and on one day.
import csv { Csv }
import json { Json }
import sql { Row }
import time { Date }
import server/db { Page, Tx }
import server/http { WithSlashes }
import server/verbs { Verbs }
import /src/access { Analyst, Login, Reader }
import /src/catalog
import /src/codes { Code }
import /src/lists { Filter, Paging }
import /src/money { Amount }
import /src/upload { Loaded, SpareColumns }
import ./numbering { Use }

pub fn add_routes(edit router: http.Router<Login>) {
  router.query("GET /rebates", list_rebates)
  router.with(upload.limits, loads => { loads.change("POST /rebates", load_rebates) })
  router.change("DELETE /rebates/:rebate*", delete_rebate)
}

// A positive amount lowers the net price in the period that `date` is in.
internal data Rebate is Csv, Json, Row {
  rebate: Code,
  date: Date,
  region: Code,
  product: Code,
  amount: Amount,
}

fn list_rebates(reader: Reader, edit tx: Tx, filter: Filter, paging: Paging) -> Page<Rebate> {
  rows = filter.narrow(access.rebates(reader))
  tx.page<Rebate>(rows, "rebate", paging.page())
}

fn load_rebates(
  analyst: Analyst,
  edit tx: Tx,
  request: http.Request,
  body: http.Body,
  spare: SpareColumns,
) -> Loaded {
  claim if succeeds { upload.is_written_whole<access.Rebates, Rebate>(body) }
  claim if succeeds {
    any Tx.insert_all<access.Rebates, sql.Everyone, Rebate>(_, _, file, _) returned count {
      count == file.size
    }
  }

  rebates = upload.rows<Rebate>(request, body, spare)
  codes.refuse_odd(rebates, rebate => rebate.rebate)
  upload.refuse_repeats(rebates, rebate => "rebate {rebate.rebate}")
  catalog.require_known(edit tx, :region, rebates.map(rebate => rebate.region))
  catalog.require_known(edit tx, :product, rebates.map(rebate => rebate.product))
  loaded = tx.insert_all(access.rebates_to_load(analyst), rebates, """
    (rebate) do update
    set date = excluded.date, product = excluded.product, amount = excluded.amount
    where rebate.region = excluded.region
      and extract(year from rebate.date) = extract(year from excluded.date)
    """)

  if loaded == rebates.size { return Loaded { loaded } }

  uses = rebates.map(row => Use { number: row.rebate, region: row.region, year: row.date.year })
  fail numbering.conflict(edit tx, "rebate", uses, """
    select rebate as number, region, extract(year from date)::int as year
    from {access.rebates_to_load(analyst)}
    """)
}

fn delete_rebate(analyst: Analyst, edit tx: Tx, rebate: WithSlashes) {
  tx.must_change("delete from {access.rebates_to_load(analyst)} where rebate = {rebate.text}")
}
