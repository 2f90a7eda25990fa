// Counts agreements' shares for a report.
import server/db { Tx }
import ./access { Reader }
import ./ledger/agreements
import ./period { Period }
import ./shares/walk
import ./shares/weights { Weights }
import ./sharing { Tally }
import ./tree { Tree }

// For the company-wide agreements that a report on these periods counts.
pub fn weights_for(edit tx: Tx, reader: Reader, periods: [Period], tree: Tree) -> Weights {
  var weights = Weights()
  for period in periods {
    company_wide = access.agreements(reader).where("region is null")
    weights.add(edit tx, agreements.read_overlapping(edit tx, company_wide, period), tree)
  }

  weights
}

// Each agreement is shared over all of its own period, and then the shares in `period` are counted.
pub fn tally_in(
  edit tx: Tx,
  reader: Reader,
  period: Period,
  tree: Tree,
  weights: Weights,
) -> Tally {
  counted = agreements.read_overlapping(edit tx, access.agreements(reader), period)
  var tally = Tally()
  walk.each_part(edit tx, reader, counted, tree, weights, (long, part, earners) => {
    tally.add(part, earners, period, () => long.keep_alive())
    :go_on
  })

  tally
}
