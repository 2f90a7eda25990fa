// Works out agreements' shares from what's stored. No share is saved, so none can be out of date.
import error
import json { Json }
import sql { Row }
import time { Date }
import server/db { Page, Tx }
import server/http
import server/verbs { Verbs }
import ./access { Login, Reader }
import ./agreement { Agreement, Terms }
import ./catalog
import ./codes { Code }
import ./ledger/agreements as ledger
import ./lists { Filter, Paging }
import ./period { Period }
import ./refusal
import ./shares/daily_sales
import ./sharing { Earner, Tally, Weight }
import ./tree { Tree }

// For a request that works out shares. It holds one region's product-days at a time, at 40 bytes
// each, and this is room for about as many as it has time to read.
pub const limits = http.Options { cpu: 2s, time_limit: 2m, memory: 512 << 20 }

pub fn add_routes(edit router: http.Router<Login>) {
  router.with(limits, slow => { slow.query("GET /shares", list_shares) })
}

const columns: Sql = "agreement, region, category, product, period, amount"

data OfAgreement is http.Query { agreement: Code }
data Listed is Json, Row { region: Text, product: Text, date: Date, cents: Int }

fn list_shares(
  reader: Reader,
  edit tx: Tx,
  wanted: OfAgreement,
  filter: Filter,
  paging: Paging,
) -> Page<Listed> {
  agreement = error.found(tx.one<Agreement>("""
    select {columns} from {access.agreements_to_trace(reader)} where agreement = {wanted.agreement}
    """))

  tree = catalog.saved_tree(edit tx)
  var weights = Weights {}
  weights.add(edit tx, [agreement], tree)
  if weights.is_unshared_for(reader, agreement) { refuse_unshared([agreement.agreement]) }

  // A region may have millions of shares. So they're worked out a product at a time, those before
  // the page are dropped as they pile up, and the work stops once the page is full.
  var shares = List<Listed>(), last_ping = Clock.monotonic()
  for region in catalog.regions_of(edit tx, reader).map(region => region.code).sorted() {
    own = weights.in_region(agreement, region) else continue
    daily_sales.force_custom_plans(edit tx)
    sold =
      daily_sales.read_under(edit tx, access.invoice_lines(reader.narrowed_to(region)), [own], tree)
    earners = sharing.earners_of(own, sold, tree)
    if earners.is_empty() { refuse_unshared([own.agreement]) }
    for at, part in sharing.parts(own.amount.units, earners) {
      shares.append(shares_to_list(region, earners[at], part, filter))
      keep_alive(edit tx, edit last_ping)
      if shares.size < most_shares_held and at < earners.size - 1 { continue }
      page = page_of(edit tx, shares, paging)
      if page.next is not none { return page }
      shares = page.items
    }
  }

  page_of(edit tx, shares, paging)
}

const most_shares_held = 50_000

fn shares_to_list(region: Str, earner: Earner, part: Int, filter: Filter) -> List<Listed> {
  if filter.product is some(product) and product != earner.product { return [] }
  earner.shares_of(part)
    .filter(share => share.cents != 0 and (filter.period?.has(share.date) else true))
    .map(share => Listed { region, product: share.product, date: share.date, cents: share.cents })
}

// The database does the paging, so that `after` and `next` work just as they do in the other lists.
fn page_of(edit tx: Tx, shares: [Listed], paging: Paging) -> Page<Listed> {
  rows: sql.Rows<Listed> = """
    select region collate "C" as region, product collate "C" as product, date, cents
    from unnest(
      {shares.map(share => share.region)}::text[],
      {shares.map(share => share.product)}::text[],
      {shares.map(share => share.date)}::date[],
      {shares.map(share => share.cents)}::bigint[]) as share (region, product, date, cents)
    """

  tx.page<Listed>(rows, "region, product, date", paging.page())
}

// What each region sold under the terms of some company-wide agreements. That's private to this
// module, since a manager may only be given their own region's part.
pub type Weights { by_terms: Map<Terms, List<Weight>> = Map() }

// Weighs those that are company-wide. The regions are sorted here, since ties go by a code's bytes.
pub fn Weights.add(edit self, edit tx: Tx, agreements: [Agreement], tree: Tree) {
  var fresh = List<Agreement>(), last_ping = Clock.monotonic()
  for agreement in agreements {
    if agreement.region is not none or @by_terms.has(agreement.terms()) { continue }
    @by_terms[agreement.terms()] = []
    fresh.push(agreement)
  }

  if fresh.is_empty() { return }
  daily_sales.force_custom_plans(edit tx)
  for region in tx.all<Code>("select code from {access.regions()}").sorted() {
    sold = daily_sales.read_under(edit tx, access.invoice_lines_to_weigh(region), fresh, tree)
    for agreement in fresh {
      sales = sharing.earning_sales(agreement, sold, tree)
      if sales > 0 { @by_terms[agreement.terms()].push(Weight { region, sales }) }
      keep_alive(edit tx, edit last_ping)
    }
  }
}

// Returns what this region has to share of the agreement, if anything.
fn Weights.in_region(self, agreement: Agreement, region: Code) -> Agreement? {
  if agreement.region is none {
    return sharing.part_in(region, agreement, @by_terms[agreement.terms()])
  }

  if agreement.region == region { agreement } else { none }
}

// No region is refused for a company-wide agreement. That would tell its manager what others sold.
fn Weights.is_unshared_for(self, reader: Reader, agreement: Agreement) -> Bool {
  reader.region is none and agreement.region is none and @by_terms[agreement.terms()].is_empty()
}

// For the company-wide agreements that a report on these periods counts.
pub fn weights_for(edit tx: Tx, reader: Reader, periods: [Period], tree: Tree) -> Weights {
  var weights = Weights {}
  for period in periods {
    company_wide = access.agreements(reader).where("region is null")
    weights.add(edit tx, overlapping(edit tx, company_wide, period), tree)
  }

  weights
}

// Those with the same terms are next to each other.
fn overlapping(edit tx: Tx, rows: sql.Rows<access.Agreements>, period: Period) -> List<Agreement> {
  tx.all<Agreement>("""
    select {columns} from {ledger.overlapping(rows, period)}
    order by first_day, last_day, category, product
    """)
}

// Each agreement is shared over all of its own period, and then the shares in `period` are counted.
pub fn tally_in(
  edit tx: Tx,
  reader: Reader,
  period: Period,
  tree: Tree,
  weights: Weights,
) -> Tally {
  agreements = overlapping(edit tx, access.agreements(reader), period)
  var tally = Tally(), last_ping = Clock.monotonic()
  for agreement in agreements {
    if weights.is_unshared_for(reader, agreement) {
      tally.add(agreement, [], period, () => {})
    }
  }

  for region in catalog.regions_of(edit tx, reader) {
    local = agreements.filter_map(each => weights.in_region(each, region.code))
    keep_alive(edit tx, edit last_ping)
    if local.is_empty() { continue }
    daily_sales.force_custom_plans(edit tx)
    sold = daily_sales.read_under(
      edit tx,
      access.invoice_lines(reader.narrowed_to(region.code)),
      local,
      tree,
    )
    for alike in local.chunks_by(each => each.terms()) {
      earners = sharing.earners_of(alike[0], sold, tree)
      for agreement in alike {
        tally.add(agreement, earners, period, () => keep_alive(edit tx, edit last_ping))
      }

      keep_alive(edit tx, edit last_ping)
    }
  }

  tally
}

// The database ends a transaction that's idle for 3 s, and a large region's agreements can take
// longer. Waiting for it also gives this core's other requests a turn.
fn keep_alive(edit tx: Tx, edit last_ping: MonotonicTime) {
  if Clock.monotonic() - last_ping < 50ms { return }
  _ = tx.one<Int>("select 1")
  last_ping = Clock.monotonic()
}

pub fn refuse_unshared(numbers: [Text]) {
  if numbers.is_empty() { return }
  fail refusal.naming_many(
    error.conflict(code: "unshared_agreement"),
    `there are no sales to share these agreements over: {name}`,
    Set.of(numbers).keys().sorted(),
  )
}
