// What each product costs.
import csv { Csv }
import json { Json }
import sql { Row }
import time { Date }
import server/db { Page, Tx }
import server/http { WithSlashes }
import server/verbs { Verbs }
import /src/access { Analyst, Login }
import /src/catalog
import /src/codes { Code }
import /src/lists { Paging }
import /src/upload { Loaded, SpareColumns }

pub fn add_routes(edit router: http.Router<Login>) {
  router.query("GET /unit-costs", list_unit_costs)
  router.with(upload.limits, loads => { loads.change("POST /unit-costs", load_unit_costs) })
  router.change("DELETE /unit-costs/:product*/:valid_from", delete_unit_cost)
}

type Millionths = Decimal(6)
type Cost = Millionths where 0 <= it <= 1_000_000_000_000

// A cost applies until the product's next one does.
data UnitCost is Csv, Json, Row { product: Code, valid_from: Date, cost: Cost }
data OfProduct is http.Query { product: Code? = none }

fn list_unit_costs(
  analyst: Analyst,
  edit tx: Tx,
  filter: OfProduct,
  paging: Paging,
) -> Page<UnitCost> {
  var rows = access.unit_costs_to_load(analyst).read_only()
  if filter.product is some(product) { rows = rows.where("product = {product}") }
  tx.page<UnitCost>(rows, "product, valid_from", paging.page())
}

fn load_unit_costs(
  analyst: Analyst,
  edit tx: Tx,
  request: http.Request,
  body: http.Body,
  spare: SpareColumns,
) -> Loaded {
  claim if succeeds { upload.is_written_whole<access.UnitCosts, UnitCost>(body) }

  costs = upload.rows<UnitCost>(request, body, spare)
  upload.refuse_repeats(costs, cost => "the cost of {cost.product} from {cost.valid_from}")
  catalog.require_known(edit tx, :product, costs.map(cost => cost.product))
  loaded = tx.insert_all(
    access.unit_costs_to_load(analyst),
    costs,
    "(product, valid_from) do update set cost = excluded.cost",
  )

  Loaded { loaded }
}

fn delete_unit_cost(analyst: Analyst, edit tx: Tx, product: WithSlashes, valid_from: Date) {
  tx.must_change("""
    delete from {access.unit_costs_to_load(analyst)}
    where product = {product.text} and valid_from = {valid_from}
    """)
}
