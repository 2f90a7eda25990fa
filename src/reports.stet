// The routes that compare two periods. Each reads one snapshot, so it never sees half of a load.
import error
import format { Flat }
import json { Json }
import server/db { Tx }
import server/http
import server/verbs { Verbs }
import ./access { Login, Reader }
import ./bridge { Bridge, Effects, TooLarge, no_effects }
import ./catalog
import ./causes { Ranking }
import ./codes { Code }
import ./comparison { Comparison }
import ./drill { Level, ProductRow }
import ./figures
import ./period { Period }
import ./shares/walk

pub fn add_routes(edit router: http.Router<Login>) {
  router.with(walk.limits, reports => {
    reports.query("GET /bridge", show_bridge)
    reports.query("GET /bridge/regions", show_regions)
    reports.query("GET /causes", show_causes)
  })
}

// The Reader has the query's `region`.
data Question is http.Query { base: Period, current: Period, category: Code? = none }

// What a report covers.
data Scope is Json { base: Period, current: Period, region: Text?, category: Text? }

fn scope_of(edit tx: Tx, reader: Reader, question: Question) -> Scope {
  claim if succeeds { is_scope_of(result, reader, question) }

  if reader.region is some(code) { catalog.require_known(edit tx, :region, [code]) }
  if question.category is some(code) { catalog.require_known(edit tx, :category, [code]) }
  Scope {
    base: question.base,
    current: question.current,
    region: reader.region,
    category: question.category,
  }
}

// How every report opens. `write` works out the reply.
fn report<R: Owned>(
  edit tx: Tx,
  reader: Reader,
  question: Question,
  write: fn(edit Tx, Scope, Comparison) -> R fails error.Error | TooLarge,
) -> R {
  scope = scope_of(edit tx, reader, question)
  compared = Comparison.read(edit tx, reader, scope.base, scope.current)
  write(edit tx, scope, compared) catch TooLarge(_) {
    fail error.new(422, "a figure is too large to report exactly", code: "too_large")
  }
}

// Every report starts from these rows.
fn rows_for(edit tx: Tx, reader: Reader, compared: Comparison) -> List<ProductRow> {
  claim if succeeds {
    any figures.products(_, whose, asked) returned products {
      whose == reader
        and asked.base == compared.base
        and asked.current == compared.current
        and drill.are_rows_of(result, products)
    }
  }

  claim if succeeds { drill.is_in_order(result) }
  claim if succeeds and compared.base == compared.current { drill.are_unchanged(result) }

  drill.product_rows(figures.products(edit tx, reader, compared))
}

data BridgeReport is Json { scope: Scope, level: Flat<Level> }

fn show_bridge(reader: Reader, edit tx: Tx, question: Question) -> BridgeReport {
  claim if succeeds { is_scope_of(result.scope, reader, question) }
  claim if succeeds {
    any rows_for(_, whose, compared) returned rows {
      whose == reader
        and has_periods_of(compared, result.scope)
        and any catalog.saved_tree(_) returned tree {
          drill.is_level(result.level.value, rows, tree, question.category)
        }
    }
  }

  claim if succeeds and question.base == question.current {
    drill.is_unchanged_level(result.level.value)
  }

  report(edit tx, reader, question, (snapshot, scope, compared) => {
    BridgeReport { scope, level: Flat(level_for(edit snapshot, reader, compared, scope.category)) }
  })
}

fn level_for(edit tx: Tx, reader: Reader, compared: Comparison, category: Text?) -> Level {
  claim if succeeds and compared.base == compared.current { drill.is_unchanged_level(result) }

  drill.level(rows_for(edit tx, reader, compared), compared.tree, category)
}

data RegionRow is Json { code: Text, name: Text, bridge: Flat<Bridge> }

data RegionsReport is Json {
  scope: Scope,
  total: Bridge,
  regions: List<RegionRow>,
  between_regions_cents: Effects,
}

// Each region is explained by itself, so its row is just what its manager sees.
fn show_regions(reader: Reader, edit tx: Tx, question: Question) -> RegionsReport {
  claim if succeeds { is_scope_of(result.scope, reader, question) }
  claim if succeeds { is_total_for(result.total, reader.region, result.scope) }
  claim if succeeds {
    every row in result.regions { is_total_for(row.bridge.value, row.code, result.scope) }
  }

  claim if succeeds {
    bridge.is_sum_with(
      result.total,
      result.regions.map(row => row.bridge.value),
      result.between_regions_cents,
    )
  }

  claim if succeeds and question.base == question.current {
    result.total.is_unchanged()
      and result.regions.all(row => row.bridge.value.is_unchanged())
      and result.between_regions_cents == no_effects
  }

  report(edit tx, reader, question, (snapshot, scope, compared) => {
    total = level_for(edit snapshot, reader, compared, scope.category).total
    regions = catalog.regions_of(edit snapshot, reader).map(region => {
      own = if reader.region == region.code {
        total
      } else {
        level_for(edit snapshot, reader.narrowed_to(region.code), compared, scope.category).total
      }

      RegionRow { code: region.code, name: region.name, bridge: Flat(own) }
    })

    between_regions_cents = bridge.between(total, regions.map(row => row.bridge.value))
    RegionsReport { scope, total, regions, between_regions_cents }
  })
}

type Limit = Int where 1 <= it <= 100
data HowMany is http.Query { limit: Limit = 5 }

data CausesReport is Json { scope: Scope, total: Bridge, ranking: Flat<Ranking> }

fn show_causes(reader: Reader, edit tx: Tx, question: Question, wanted: HowMany) -> CausesReport {
  claim if succeeds { is_scope_of(result.scope, reader, question) }
  claim if succeeds {
    any rows_for(_, whose, compared) returned rows {
      whose == reader
        and has_periods_of(compared, result.scope)
        and any catalog.saved_tree(_) returned tree {
          drill.is_total(result.total, drill.below(rows, tree, question.category))
            and causes.are_biggest(
              result.ranking.value.causes,
              drill.below(rows, tree, question.category),
              wanted.limit,
            )
        }
    }
  }

  claim if succeeds {
    result.ranking.value.causes.sum(cause => cause.cents) + result.ranking.value.rest_cents
      == result.total.change
  }

  claim if succeeds and question.base == question.current {
    result.total.is_unchanged()
      and result.ranking.value.causes.is_empty()
      and result.ranking.value.rest_cents == 0
  }

  report(edit tx, reader, question, (snapshot, scope, compared) => {
    rows = drill.below(rows_for(edit snapshot, reader, compared), compared.tree, scope.category)
    total = drill.total_of(rows)
    CausesReport { scope, total, ranking: Flat(causes.rank(rows, wanted.limit)) }
  })
}

// ## What the claims mean

spec fn is_scope_of(scope: Scope, reader: Reader, question: Question) -> Bool {
  scope.base == question.base
    and scope.current == question.current
    and scope.region == reader.region
    and scope.category == question.category
}

spec fn has_periods_of(compared: Comparison, scope: Scope) -> Bool {
  compared.base == scope.base and compared.current == scope.current
}

// Whether `total` adds up the products in this category that were read for `region`.
spec fn is_total_for(total: Bridge, region: Text?, wanted: Scope) -> Bool {
  any rows_for(_, reader, compared) returned rows {
    reader.region == region
      and has_periods_of(compared, wanted)
      and any catalog.saved_tree(_) returned tree {
        drill.is_total(total, drill.rows_within(rows, tree, wanted.category))
      }
  }
}
