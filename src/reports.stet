// The routes that compare two periods. Each reads one snapshot, so it never sees half of a load.
import error
import format { Flat }
import json { Json }
import server/db { Tx }
import server/http
import server/verbs { Verbs }
import ./access { Reader }
import ./bridge { Bridge, Effects, TooLarge }
import ./catalog
import ./causes { Ranking }
import ./drill { Level }
import ./figures
import ./period { Period }
import ./tree { Tree }
import ./upload { Code }

pub fn add_routes(edit router: http.Router<Text>) {
  router.with(http.Options { cpu: 2s, time_limit: 2m }, reports => {
    reports.query("GET /bridge", show_bridge)
    reports.query("GET /bridge/regions", show_regions)
    reports.query("GET /causes", show_causes)
  })
}

// The Reader has the query's `region`.
data Question is http.Query { base: Period, current: Period, category: Code? = none }

// What a report covers.
data Scope is Json { base: Period, current: Period, region: Text?, category: Text? }

fn scope_of(edit tx: Tx, reader: Reader, question: Question) -> Scope {
  if reader.region is some(code) { catalog.require_known(edit tx, :region, [code]) }
  if question.category is some(code) { catalog.require_known(edit tx, :category, [code]) }
  Scope {
    base: question.base,
    current: question.current,
    region: reader.region,
    category: question.category,
  }
}

fn too_large() -> error.Error {
  error.new(422, "a figure is too large to report exactly", code: "too_large")
}

data BridgeReport is Json { scope: Scope, level: Flat<Level> }

fn show_bridge(reader: Reader, edit tx: Tx, question: Question) -> BridgeReport {
  scope = scope_of(edit tx, reader, question)
  tree = catalog.saved_tree(edit tx)
  level = level_for(edit tx, reader, scope, tree) catch TooLarge(_) { fail too_large() }
  BridgeReport { scope, level: Flat(level) }
}

fn level_for(edit tx: Tx, reader: Reader, scope: Scope, tree: Tree) -> Level {
  products = figures.products(edit tx, reader, scope.base, scope.current)
  drill.level(drill.product_rows(products), tree, scope.category)
}

data RegionRow is Json { code: Text, name: Text, bridge: Flat<Bridge> }

data RegionsReport is Json {
  scope: Scope,
  total: Bridge,
  regions: List<RegionRow>,
  between_regions_cents: Effects,
}

// Each region is explained by itself, so its row is just what its manager sees.
fn show_regions(reader: Reader, edit tx: Tx, question: Question) -> RegionsReport {
  scope = scope_of(edit tx, reader, question)
  tree = catalog.saved_tree(edit tx)
  {
    total = level_for(edit tx, reader, scope, tree).total
    regions = catalog.regions_of(edit tx, reader).map(region => {
      level = level_for(edit tx, reader.narrowed_to(region.code), scope, tree)
      RegionRow { code: region.code, name: region.name, bridge: Flat(level.total) }
    })

    between_regions_cents = bridge.between(total, regions.map(row => row.bridge.value))
    RegionsReport { scope, total, regions, between_regions_cents }
  } catch TooLarge(_) {
    fail too_large()
  }
}

type Limit = Int where 1 <= it <= 100
data HowMany is http.Query { limit: Limit = 5 }

data CausesReport is Json { scope: Scope, total: Bridge, ranking: Flat<Ranking> }

fn show_causes(reader: Reader, edit tx: Tx, question: Question, wanted: HowMany) -> CausesReport {
  scope = scope_of(edit tx, reader, question)
  tree = catalog.saved_tree(edit tx)
  {
    products = figures.products(edit tx, reader, scope.base, scope.current)
    rows = drill.below(drill.product_rows(products), tree, scope.category)
    total = drill.total_of(rows)
    CausesReport { scope, total, ranking: Flat(causes.rank(rows, wanted.limit)) }
  } catch TooLarge(_) {
    fail too_large()
  }
}
