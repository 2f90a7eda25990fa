// The regions, categories and products that sales belong to.
import csv { Csv }
import error
import json { Json }
import sql { Row }
import server/db { Page, Tx }
import server/http { WithSlashes }
import server/verbs { Verbs }
import ./access { Analyst, Login, Member, Reader }
import ./codes { Code, Name }
import ./lists { Paging }
import ./refusal
import ./tree { Category, Tree, Unrooted }
import ./upload { Loaded, SpareColumns }

pub fn add_routes(edit router: http.Router<Login>) {
  router.query("GET /regions", list_regions)
  router.query("GET /categories", list_categories)
  router.query("GET /products", list_products)
  router.with(upload.limits, loads => {
    loads.change("POST /regions", load_regions)
    loads.change("POST /categories", load_categories)
    loads.change("POST /products", load_products)
  })

  // A foreign key refuses these with 409 if the row is in use.
  router.change("DELETE /regions/:code*", delete_region)
  router.change("DELETE /categories/:code*", delete_category)
  router.change("DELETE /products/:code*", delete_product)
}

// ## Regions

pub data Region { code: Code, name: Name }
pub Region is Csv, Json, Row

fn list_regions(_: Member, edit tx: Tx, paging: Paging) -> Page<Region> {
  tx.page<Region>(access.regions(), "code", paging.page())
}

pub fn regions_of(edit tx: Tx, reader: Reader) -> List<Region> {
  var rows = access.regions()
  if reader.region is some(code) { rows = rows.where("code = {code}") }
  tx.all<Region>("select * from {rows} order by code")
}

fn load_regions(
  analyst: Analyst,
  edit tx: Tx,
  request: http.Request,
  body: http.Body,
  spare: SpareColumns,
) -> Loaded {
  claim if succeeds { upload.is_written_whole<access.Regions, Region>(body) }

  regions = upload.rows<Region>(request, body, spare)
  codes.refuse_odd(regions, region => region.code)
  upload.refuse_repeats(regions, region => region.code)
  loaded = tx.insert_all(
    access.regions_to_load(analyst),
    regions,
    "(code) do update set name = excluded.name",
  )
  Loaded { loaded }
}

fn delete_region(analyst: Analyst, edit tx: Tx, code: WithSlashes) {
  tx.must_change("delete from {access.regions_to_load(analyst)} where code = {code.text}")
}

// ## Categories

fn list_categories(_: Member, edit tx: Tx, paging: Paging) -> Page<Category> {
  tx.page<Category>(access.categories(), "code", paging.page())
}

fn read_tree(edit tx: Tx) -> Tree {
  Tree(tx.all<Category>("select * from {access.categories()} order by code"))
}

pub fn saved_tree(edit tx: Tx) -> Tree {
  read_tree(edit tx) catch Unrooted(_) { panic("a loop of categories is never saved") }
}

// The whole tree is checked after the write, and a failure rolls that back. Transactions are
// serializable, so two files can't each add half of a loop. The database would refuse a loop too,
// but wouldn't tell the caller where it is.
fn load_categories(
  analyst: Analyst,
  edit tx: Tx,
  request: http.Request,
  body: http.Body,
  spare: SpareColumns,
) -> Loaded {
  claim if succeeds { upload.is_written_whole<access.Categories, Category>(body) }
  claim if succeeds {
    after Tx.insert_all returned _ { read_tree returned _ }
  }

  categories = upload.rows<Category>(request, body, spare)
  codes.refuse_odd(categories, category => category.code)
  upload.refuse_repeats(categories, category => category.code)
  loaded = tx.insert_all(
    access.categories_to_load(analyst),
    categories,
    "(code) do update set name = excluded.name, parent = excluded.parent",
  )

  require_known(edit tx, :category, categories.filter_map(category => category.parent))
  _ = read_tree(edit tx) catch Unrooted { code } {
    fail refusal.naming(error.bad_request(code: "loop"), `the parents of {name} form a loop`, code)
  }

  Loaded { loaded }
}

fn delete_category(analyst: Analyst, edit tx: Tx, code: WithSlashes) {
  tx.must_change("delete from {access.categories_to_load(analyst)} where code = {code.text}")
}

// ## Products

data Product is Csv, Json, Row { code: Code, name: Name, category: Code }

fn list_products(_: Member, edit tx: Tx, paging: Paging) -> Page<Product> {
  tx.page<Product>(access.products(), "code", paging.page())
}

fn load_products(
  analyst: Analyst,
  edit tx: Tx,
  request: http.Request,
  body: http.Body,
  spare: SpareColumns,
) -> Loaded {
  claim if succeeds { upload.is_written_whole<access.Products, Product>(body) }

  products = upload.rows<Product>(request, body, spare)
  codes.refuse_odd(products, product => product.code)
  upload.refuse_repeats(products, product => product.code)
  require_known(edit tx, :category, products.map(product => product.category))
  loaded = tx.insert_all(
    access.products_to_load(analyst),
    products,
    "(code) do update set name = excluded.name, category = excluded.category",
  )

  Loaded { loaded }
}

fn delete_product(analyst: Analyst, edit tx: Tx, code: WithSlashes) {
  tx.must_change("delete from {access.products_to_load(analyst)} where code = {code.text}")
}

// ## References to the catalog

pub table Kind | if_unknown: Literal {
  region       | `there's no region {name}`
  category     | `there's no category {name}`
  product      | `there's no product {name}`
}

// A foreign key would refuse an unknown code too, but wouldn't tell the caller which it was.
pub fn require_known(edit tx: Tx, kind: Kind, references: [Text]) {
  wanted = Set.of(references).keys()
  known = Set.of(match kind {
    :region => tx.all<Text>("select code from {access.regions()} where code = any({wanted})")
    :category => tx.all<Text>("select code from {access.categories()} where code = any({wanted})")
    :product => tx.all<Text>("select code from {access.products()} where code = any({wanted})")
  })

  if wanted.first_where(code => not known.has(code)) is some(unknown) {
    codes.refuse_invisible(unknown)
    fail refusal.naming(error.bad_request(code: "unknown"), kind.if_unknown, unknown)
  }
}
