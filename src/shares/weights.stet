// Weighs the regions, so that a company-wide agreement can be split among them.
import server/db { Tx }
import /src/access { Reader }
import /src/agreement { Agreement, Terms }
import /src/codes { Code }
import /src/sharing { Weight }
import /src/tree { Tree }
import ./daily_sales
import ./long_tx

// What each region sold under the terms of some company-wide agreements. That's private to this
// module, since a manager may only be given their own region's part.
pub type Weights { by_terms: Map<Terms, List<Weight>> = Map() }

pub fn Weights.new() -> Weights { Weights {} }

// Weighs those that are company-wide. The regions are sorted here, since ties go by a code's bytes.
pub fn Weights.add(edit self, edit tx: Tx, agreements: [Agreement], tree: Tree) {
  var fresh = List<Agreement>()
  for agreement in agreements {
    if agreement.region is not none or @by_terms.has(agreement.terms()) { continue }
    @by_terms[agreement.terms()] = []
    fresh.push(agreement)
  }

  if fresh.is_empty() { return }
  daily_sales.force_custom_plans(edit tx)
  regions = tx.all<Code>("select code from {access.regions()}").sorted()
  long_tx.run(edit tx, long => {
    for region in regions {
      lines = access.invoice_lines_to_weigh(region)
      sales = daily_sales.read_under(edit long.tx, lines, fresh, tree)
      for agreement in fresh {
        earned = sharing.earning_sales(agreement, sales, tree)
        if earned > 0 {
          @by_terms[agreement.terms()].push(Weight { region, sales: earned })
        }

        long.keep_alive()
      }
    }
  })
}

// Returns what this region has to share of the agreement, if anything.
internal fn Weights.in_region(self, agreement: Agreement, region: Code) -> Agreement? {
  if agreement.region is none {
    return sharing.part_in(region, agreement, @by_terms[agreement.terms()])
  }

  if agreement.region == region { agreement } else { none }
}

// Whether the agreement is company-wide, and this reader may learn that no region has a part of it.
// One region's reader may not, since that would tell its manager what the others sold.
internal fn Weights.has_no_region_for(self, agreement: Agreement, reader: Reader) -> Bool {
  reader.region is none and agreement.region is none and @by_terms[agreement.terms()].is_empty()
}
