// Lists an agreement's shares. None is saved, so none can be out of date.
import error
import json { Json }
import sql { Row }
import time { Date }
import server/db { Page, Tx }
import server/http
import server/verbs { Verbs }
import ./access { Login, Reader }
import ./catalog
import ./codes { Code }
import ./ledger/agreements
import ./lists { Filter, Paging }
import ./shares/walk
import ./shares/weights { Weights }
import ./sharing { Earner }

pub fn add_routes(edit router: http.Router<Login>) {
  router.with(walk.limits, slow => { slow.query("GET /shares", list_shares) })
}

data OfAgreement is http.Query { agreement: Code }
data Listed is Json, Row { region: Text, product: Text, date: Date, cents: Int }

fn list_shares(
  reader: Reader,
  edit tx: Tx,
  wanted: OfAgreement,
  filter: Filter,
  paging: Paging,
) -> Page<Listed> {
  agreement = error.found(agreements.read_one(edit tx, reader, wanted.agreement))
  tree = catalog.saved_tree(edit tx)
  var weights = Weights()
  weights.add(edit tx, [agreement], tree)

  // A region may have millions of shares. So they're worked out a product at a time, those before
  // the page are dropped as they pile up, and the work stops once the page is full.
  var shares = List<Listed>(), full_page: Page<Listed>? = none
  walk.each_part(edit tx, reader, [agreement], tree, weights, (long, own, earners) => {
    if earners.is_empty() { walk.refuse_unshared([own.agreement]) }
    region = own.region else panic("earners are those of one region")
    for at, part in sharing.parts(own.amount.units, earners) {
      shares.append(shares_to_list(region, earners[at], part, filter))
      long.keep_alive()
      if shares.size < most_shares_held and at < earners.size - 1 { continue }
      page = page_of(edit long.tx, shares, paging)
      if page.next is not none {
        full_page = page
        return :stop
      }

      shares = page.items
    }

    :go_on
  })

  full_page else page_of(edit tx, shares, paging)
}

const most_shares_held = 50_000

fn shares_to_list(region: Str, earner: Earner, part: Int, filter: Filter) -> List<Listed> {
  if filter.product is some(product) and product != earner.product { return [] }
  earner.shares_of(part)
    .filter(share => share.cents != 0 and (filter.period?.has(share.date) else true))
    .map(share => Listed { region, product: share.product, date: share.date, cents: share.cents })
}

// The database does the paging, so that `after` and `next` work just as they do in the other lists.
fn page_of(edit tx: Tx, shares: [Listed], paging: Paging) -> Page<Listed> {
  rows: sql.Rows<Listed> = """
    select region collate "C" as region, product collate "C" as product, date, cents
    from unnest(
      {shares.map(share => share.region)}::text[],
      {shares.map(share => share.product)}::text[],
      {shares.map(share => share.date)}::date[],
      {shares.map(share => share.cents)}::bigint[]) as share (region, product, date, cents)
    """

  tx.page<Listed>(rows, "region, product, date", paging.page())
}
