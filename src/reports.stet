// The routes that compare two periods. Each reads one snapshot, so it never sees half of a load.
import error
import json { Json }
import server/db { Tx }
import server/http
import server/verbs { Verbs }
import ./access { Reader }
import ./bridge { Bridge, TooLarge }
import ./catalog
import ./figures
import ./period { Period }
import ./variance

pub fn add_routes(edit router: http.Router<Text>) {
  router.with(http.Options { cpu: 2s, time_limit: 2m }, reports => {
    reports.query("GET /bridge", show_bridge)
  })
}

data Periods is http.Query { base: Period, current: Period }

// What a report covers.
data Scope is Json { base: Period, current: Period, region: Text? }

fn scope_of(edit tx: Tx, reader: Reader, periods: Periods) -> Scope {
  if reader.region is some(region) { catalog.require_known(edit tx, :region, [region]) }
  Scope { base: periods.base, current: periods.current, region: reader.region }
}

fn too_large() -> error.Error {
  error.new(422, "a figure is too large to report exactly", code: "too_large")
}

data BridgeReport is Json { scope: Scope, total: Bridge }

fn show_bridge(reader: Reader, edit tx: Tx, periods: Periods) -> BridgeReport {
  scope = scope_of(edit tx, reader, periods)
  {
    products = figures.products(edit tx, reader, scope.base, scope.current)
    BridgeReport { scope, total: bridge.sum(variance.explain(products)) }
  } catch TooLarge(_) {
    fail too_large()
  }
}
