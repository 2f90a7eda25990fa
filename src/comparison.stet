// The two periods of a report, with what's read just once for them.
import server/db { Tx }
import ./access { Reader }
import ./catalog
import ./ledger/agreements
import ./period { Period }
import ./shares/walk
import ./shares/weights { Weights }
import ./sharing { Tally }
import ./tree { Tree }

// The weights are for the company-wide agreements in just these periods, under this tree. So
// they're private, and shares are asked for by side and not by period. They're the same for every
// reader.
pub type Comparison {
  pub readonly base: Period,
  pub readonly current: Period,
  pub readonly tree: Tree,
  weights: Weights,
}

pub type Side = base | current

pub fn Comparison.read(edit tx: Tx, reader: Reader, base: Period, current: Period) -> Comparison {
  claim if succeeds { result.base == base and result.current == current }
  claim if succeeds {
    any catalog.saved_tree(_) returned saved { identical(result.tree, saved) }
  }

  tree = catalog.saved_tree(edit tx)
  company_wide = access.agreements(reader).where("region is null")
  var weights = Weights()
  for period in [base, current] {
    weights.add(edit tx, agreements.read_overlapping(edit tx, company_wide, period), tree)
  }

  Comparison { base, current, tree, weights }
}

pub fn Comparison.period_on(self, side: Side) -> Period {
  match side {
    :base => @base
    :current => @current
  }
}

// Each agreement is shared over all of its own period, and then the shares in this side's count.
pub fn Comparison.tally(self, edit tx: Tx, reader: Reader, side: Side) -> Tally {
  period = @period_on(side)
  counted = agreements.read_overlapping(edit tx, access.agreements(reader), period)
  var tally = Tally()
  walk.each_part(edit tx, reader, counted, @tree, @weights, (long, part, earners) => {
    tally.add(part, earners, period, () => long.keep_alive())
    :go_on
  })

  tally
}
