// The one walk from some agreements to each region's part of them, and the products that earned it.
// Both `/shares` and the reports take it.
import error
import server/db { Tx }
import server/http
import /src/access { Reader }
import /src/agreement { Agreement }
import /src/catalog
import /src/refusal
import /src/sharing { Earner }
import /src/tree { Tree }
import ./daily_sales
import ./long_tx { LongTx }
import ./weights { Weights }

// For a request that works out shares. It holds one region's product-days at a time, at 40 bytes
// each, and this is room for about as many as it has time to read.
pub const limits = http.Options { cpu: 2s, time_limit: 2m, memory: 512 << 20 }

pub type Next = go_on | stop

// Visits each of the reader's regions' parts, as an agreement of its own, in order of region code.
// The agreements have to be weighed already, and neighbors with the same terms share their work.
//
// No earners always means that there's nothing to share over. A company-wide agreement that no
// region earned has no part to visit, so it's visited whole, with no earners, before the rest.
pub fn each_part<E>(
  edit tx: Tx,
  reader: Reader,
  agreements: [Agreement],
  tree: Tree,
  weights: Weights,
  visit: fn(edit LongTx, Agreement, [Earner]) -> Next fails E,
) {
  if agreements.is_empty() { return }
  daily_sales.force_custom_plans(edit tx)
  regions = catalog.regions_of(edit tx, reader).map(region => region.code).sorted()
  long_tx.run(edit tx, long => {
    for agreement in agreements {
      if not weights.has_no_region_for(agreement, reader) { continue }
      if visit(edit long, agreement, []) is :stop { return }
    }

    for region in regions {
      parts = agreements.filter_map(agreement => weights.in_region(agreement, region))
      long.keep_alive()
      if parts.is_empty() { continue }
      lines = access.invoice_lines(reader.narrowed_to(region))
      sales = daily_sales.read_under(edit long.tx, lines, parts, tree)
      for alike in parts.chunks_by(part => part.terms()) {
        earners = sharing.earners_of(alike[0], sales, tree)
        for part in alike {
          if visit(edit long, part, earners) is :stop { return }
        }

        long.keep_alive()
      }
    }
  })
}

// For the agreements that were visited with no earners, if there are any.
pub fn refuse_unshared(numbers: [Text]) {
  if numbers.is_empty() { return }
  fail refusal.naming_many(
    error.conflict(code: "unshared_agreement"),
    `there are no sales to share these agreements over: {name}`,
    Set.of(numbers).keys().sorted(),
  )
}
