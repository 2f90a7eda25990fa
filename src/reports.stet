// The routes that compare two periods. Each reads one snapshot, so it never sees half of a load.
import error
import format { Flat }
import json { Json }
import server/db { Tx }
import server/http
import server/verbs { Verbs }
import ./access { Login, Reader }
import ./bridge { Bridge, Effects, TooLarge, no_effects }
import ./catalog
import ./causes { Ranking }
import ./codes { Code }
import ./comparison
import ./drill { Level, ProductRow }
import ./figures
import ./period { Period }
import ./shares/walk
import ./shares/weights { Weights }
import ./tree { Tree }

pub fn add_routes(edit router: http.Router<Login>) {
  router.with(walk.limits, reports => {
    reports.query("GET /bridge", show_bridge)
    reports.query("GET /bridge/regions", show_regions)
    reports.query("GET /causes", show_causes)
  })
}

// The Reader has the query's `region`.
data Question is http.Query { base: Period, current: Period, category: Code? = none }

// What a report covers.
data Scope is Json { base: Period, current: Period, region: Text?, category: Text? }

fn scope_of(edit tx: Tx, reader: Reader, question: Question) -> Scope {
  claim if succeeds { is_scope_of(result, reader, question) }

  if reader.region is some(code) { catalog.require_known(edit tx, :region, [code]) }
  if question.category is some(code) { catalog.require_known(edit tx, :category, [code]) }
  Scope {
    base: question.base,
    current: question.current,
    region: reader.region,
    category: question.category,
  }
}

fn too_large() -> error.Error {
  error.new(422, "a figure is too large to report exactly", code: "too_large")
}

// Every report starts from these rows.
fn rows_for(
  edit tx: Tx,
  reader: Reader,
  scope: Scope,
  tree: Tree,
  weights: Weights,
) -> List<ProductRow> {
  claim if succeeds {
    any figures.products(_, whose, base, current, _, _) returned products {
      whose == reader
        and base == scope.base
        and current == scope.current
        and drill.are_rows_of(result, products)
    }
  }

  claim if succeeds { drill.is_in_order(result) }
  claim if succeeds and scope.base == scope.current { drill.are_unchanged(result) }

  drill.product_rows(figures.products(edit tx, reader, scope.base, scope.current, tree, weights))
}

data BridgeReport is Json { scope: Scope, level: Flat<Level> }

fn show_bridge(reader: Reader, edit tx: Tx, question: Question) -> BridgeReport {
  claim if succeeds { is_scope_of(result.scope, reader, question) }
  claim if succeeds {
    any rows_for(_, whose, scope, _, _) returned rows {
      whose == reader and scope == result.scope and any catalog.saved_tree(_) returned tree {
        drill.is_level(result.level.value, rows, tree, question.category)
      }
    }
  }

  claim if succeeds and question.base == question.current {
    drill.is_unchanged_level(result.level.value)
  }

  scope = scope_of(edit tx, reader, question)
  tree = catalog.saved_tree(edit tx)
  weights = comparison.weights_for(edit tx, reader, [scope.base, scope.current], tree)
  level = level_for(edit tx, reader, scope, tree, weights) catch TooLarge(_) { fail too_large() }
  BridgeReport { scope, level: Flat(level) }
}

fn level_for(edit tx: Tx, reader: Reader, scope: Scope, tree: Tree, weights: Weights) -> Level {
  claim if succeeds and scope.base == scope.current { drill.is_unchanged_level(result) }

  drill.level(rows_for(edit tx, reader, scope, tree, weights), tree, scope.category)
}

data RegionRow is Json { code: Text, name: Text, bridge: Flat<Bridge> }

data RegionsReport is Json {
  scope: Scope,
  total: Bridge,
  regions: List<RegionRow>,
  between_regions_cents: Effects,
}

// Each region is explained by itself, so its row is just what its manager sees.
fn show_regions(reader: Reader, edit tx: Tx, question: Question) -> RegionsReport {
  claim if succeeds { is_scope_of(result.scope, reader, question) }
  claim if succeeds { is_total_for(result.total, reader.region, result.scope) }
  claim if succeeds {
    every row in result.regions { is_total_for(row.bridge.value, row.code, result.scope) }
  }

  claim if succeeds {
    bridge.is_sum_with(
      result.total,
      result.regions.map(row => row.bridge.value),
      result.between_regions_cents,
    )
  }

  claim if succeeds and question.base == question.current {
    result.total.is_unchanged()
      and result.regions.all(row => row.bridge.value.is_unchanged())
      and result.between_regions_cents == no_effects
  }

  scope = scope_of(edit tx, reader, question)
  tree = catalog.saved_tree(edit tx)
  weights = comparison.weights_for(edit tx, reader, [scope.base, scope.current], tree)
  {
    total = level_for(edit tx, reader, scope, tree, weights).total
    regions = catalog.regions_of(edit tx, reader).map(region => {
      own = if reader.region == region.code {
        total
      } else {
        level_for(edit tx, reader.narrowed_to(region.code), scope, tree, weights).total
      }

      RegionRow { code: region.code, name: region.name, bridge: Flat(own) }
    })

    between_regions_cents = bridge.between(total, regions.map(row => row.bridge.value))
    RegionsReport { scope, total, regions, between_regions_cents }
  } catch TooLarge(_) {
    fail too_large()
  }
}

type Limit = Int where 1 <= it <= 100
data HowMany is http.Query { limit: Limit = 5 }

data CausesReport is Json { scope: Scope, total: Bridge, ranking: Flat<Ranking> }

fn show_causes(reader: Reader, edit tx: Tx, question: Question, wanted: HowMany) -> CausesReport {
  claim if succeeds { is_scope_of(result.scope, reader, question) }
  claim if succeeds {
    any rows_for(_, whose, scope, _, _) returned rows {
      whose == reader and scope == result.scope and any catalog.saved_tree(_) returned tree {
        drill.is_total(result.total, drill.below(rows, tree, question.category))
          and causes.are_biggest(
            result.ranking.value.causes,
            drill.below(rows, tree, question.category),
            wanted.limit,
          )
      }
    }
  }

  claim if succeeds {
    result.ranking.value.causes.sum(cause => cause.cents) + result.ranking.value.rest_cents
      == result.total.change
  }

  claim if succeeds and question.base == question.current {
    result.total.is_unchanged()
      and result.ranking.value.causes.is_empty()
      and result.ranking.value.rest_cents == 0
  }

  scope = scope_of(edit tx, reader, question)
  tree = catalog.saved_tree(edit tx)
  weights = comparison.weights_for(edit tx, reader, [scope.base, scope.current], tree)
  {
    rows = drill.below(rows_for(edit tx, reader, scope, tree, weights), tree, scope.category)
    total = drill.total_of(rows)
    CausesReport { scope, total, ranking: Flat(causes.rank(rows, wanted.limit)) }
  } catch TooLarge(_) {
    fail too_large()
  }
}

// ## What the claims mean

spec fn is_scope_of(scope: Scope, reader: Reader, question: Question) -> Bool {
  scope.base == question.base
    and scope.current == question.current
    and scope.region == reader.region
    and scope.category == question.category
}

// Whether `total` adds up the products in this category that were read for `region`.
spec fn is_total_for(total: Bridge, region: Text?, wanted: Scope) -> Bool {
  any rows_for(_, reader, scope, _, _) returned rows {
    reader.region == region and scope == wanted and any catalog.saved_tree(_) returned tree {
      drill.is_total(total, drill.rows_within(rows, tree, wanted.category))
    }
  }
}
