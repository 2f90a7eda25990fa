// The routes that compare two periods. Each reads one snapshot, so it never sees half of a load.
import error
import format { Flat }
import json { Json }
import server/db { Tx }
import server/http
import server/verbs { Verbs }
import ./access { Reader }
import ./bridge { TooLarge }
import ./catalog
import ./drill { Level }
import ./figures
import ./period { Period }
import ./tree { Tree }
import ./upload { Code }

pub fn add_routes(edit router: http.Router<Text>) {
  router.with(http.Options { cpu: 2s, time_limit: 2m }, reports => {
    reports.query("GET /bridge", show_bridge)
  })
}

// The Reader has the query's `region`.
data Question is http.Query { base: Period, current: Period, category: Code? = none }

// What a report covers.
data Scope is Json { base: Period, current: Period, region: Text?, category: Text? }

fn scope_of(edit tx: Tx, reader: Reader, question: Question) -> Scope {
  if reader.region is some(code) { catalog.require_known(edit tx, :region, [code]) }
  if question.category is some(code) { catalog.require_known(edit tx, :category, [code]) }
  Scope {
    base: question.base,
    current: question.current,
    region: reader.region,
    category: question.category,
  }
}

fn too_large() -> error.Error {
  error.new(422, "a figure is too large to report exactly", code: "too_large")
}

data BridgeReport is Json { scope: Scope, level: Flat<Level> }

fn show_bridge(reader: Reader, edit tx: Tx, question: Question) -> BridgeReport {
  scope = scope_of(edit tx, reader, question)
  tree = Tree(catalog.all_categories(edit tx))
  level = level_for(edit tx, reader, scope, tree) catch TooLarge(_) { fail too_large() }
  BridgeReport { scope, level: Flat(level) }
}

fn level_for(edit tx: Tx, reader: Reader, scope: Scope, tree: Tree) -> Level {
  products = figures.products(edit tx, reader, scope.base, scope.current)
  drill.level(drill.product_rows(products), tree, scope.category)
}
