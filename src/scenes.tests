// Helpers for tests that run the real server beside an empty database.
import json
import keys { FakeKeys }
import server/db { Schema }
import server/scenarios { Reply, TestClient, as_user }
import server/test_db
import ./database
import ./main

const admin_token: Str = "the admin's token for tests"

pub const report_paths: List<Text> = ["/bridge", "/bridge/regions", "/causes"]
pub const months: Str = "base=2026-01&current=2026-02"
pub const line_header: Str = "invoice,line,date,region,product,quantity,amount"

// The test database accepts any client, so its password is empty.
pub fn fake_keys() -> FakeKeys {
  FakeKeys.with_keys([("DATABASE_URL", "".bytes), ("ADMIN_TOKEN", admin_token.bytes)])
}

pub fn with_server(scene: fn()) { test_db.run(main.main, database.Migrations.steps, scene) }

pub fn with_token(name: Str, token: Str) -> TestClient {
  as_user(name).with_header("authorization", "Bearer {token}")
}

pub fn admin() -> TestClient { with_token("admin", admin_token) }

fn add_account(name: Str, body: Str) -> TestClient {
  id = admin().post("/accounts", body).int_at("id")
  with_token(name, admin().post("/accounts/{id}/token", "").text_at("token"))
}

pub fn add_analyst(name: Str) -> TestClient {
  add_account(name, json.object().text("name", name).text("role", "analyst").finish())
}

pub fn add_admin(name: Str) -> TestClient {
  add_account(name, json.object().text("name", name).text("role", "admin").finish())
}

pub fn post_csv(client: TestClient, path: Str, lines: [Str]) -> Reply {
  client.with_header("content-type", "text/csv").post(path, lines.join("\n"))
}

pub fn add_manager(name: Str, region: Str) -> TestClient {
  add_account(
    name,
    json.object().text("name", name).text("role", "manager").text("region", region).finish(),
  )
}

pub fn load(path: Str, header: Str, rows: [Str]) -> Reply {
  post_csv(admin(), path, [header, rows.join("\n")])
}

pub fn load_lines(rows: [Str]) -> Reply { load("/invoice-lines", line_header, rows) }

pub fn load_rebates(rows: [Str]) -> Reply {
  load("/rebates", "rebate,date,region,product,amount", rows)
}

pub fn load_agreements(rows: [Str]) -> Reply {
  load("/agreements", "agreement,region,category,product,period,amount", rows)
}

pub fn load_costs(rows: [Str]) -> Reply { load("/unit-costs", "product,valid_from,cost", rows) }

// A reply's status, and its code if it has one, as in "409 other_year".
pub fn verdict(reply: Reply) -> Text {
  code = json.parse(reply.body).at("code").opt_text() else return "{reply.status()}"
  "{reply.status()} {code}"
}

pub fn expect_refusal(reply: Reply, expected: Str, naming: Str) {
  expect verdict(reply) == expected
  expect reply.text_at("error").contains(naming)
}

// drink: cola, and hot: coffee and tea. food: jam.
pub fn load_catalog() {
  expect load("/regions", "code,name", ["north,North", "south,South"]).status() == 200
  categories = ["drink,Drink,", "hot,Hot drinks,drink", "food,Food,"]
  expect load("/categories", "code,name,parent", categories).status() == 200
  products = ["coffee,Coffee,hot", "tea,Tea,hot", "cola,Cola,drink", "jam,Jam,food"]
  expect load("/products", "code,name,category", products).status() == 200
}

// Starts with that catalog, where each product costs 4.00 from 2025.
pub fn with_shop(scene: fn()) {
  with_server(() => {
    load_catalog()
    costs = ["coffee", "tea", "cola", "jam"].map(product => "{product},2025-01-01,4")
    expect load_costs([costs.join("\n")]).status() == 200
    scene()
  })
}

// In that shop, the north has sold 100 tea for 1,000.00 in January.
pub fn with_one_sale(scene: fn()) {
  with_shop(() => {
    expect load_lines(["N1,1,2026-01-10,north,tea,100,1000"]).status() == 200
    scene()
  })
}

// Sells or returns at 10.00 a unit, on an invoice with a number like north-tea-2026-01-10.
pub fn sell(units: Int, product: Str, date: Str, region: Str = "north") {
  line = "{region}-{product}-{date},1,{date},{region},{product},{units},{units * 10}"
  expect load_lines([line]).status() == 200
}

pub fn agree(row: Str) { expect load_agreements([row]).status() == 200 }

pub fn count_lines(client: TestClient, query: Str = "") -> Int {
  client.get("/invoice-lines?{query}").int_at("items.size")
}

pub fn sales_in(period: Str) -> Int {
  admin().get("/bridge?base={period}&current={period}").int_at("total.current_cents.sales")
}

// Sales rise from January to February, and profit falls. In the north, tea replaces coffee, tea
// has a rebate, cola is dropped and jam is launched. The south sells jam in both months.
pub fn load_two_months() {
  load_catalog()
  costs = load_costs([
    "coffee,2026-01-01,4",
    "coffee,2026-02-01,4.50",
    "tea,2026-01-01,18",
    "cola,2026-01-01,1",
    "jam,2026-01-01,2",
  ])
  lines = load_lines([
    "N1,1,2026-01-01,north,coffee,100,1000",
    "N1,2,2026-01-01,north,tea,100,2000",
    "N2,1,2026-01-31,north,cola,40,100",
    "N3,1,2026-02-01,north,coffee,60,660",
    "N3,2,2026-02-01,north,tea,160,3200",
    "N4,1,2026-02-28,north,jam,10,50",
    "S1,1,2026-01-15,south,jam,50,250",
    "S2,1,2026-02-15,south,jam,70,350",
  ])
  rebates = load_rebates(["R1,2026-02-28,north,tea,160"])
  expect [costs, lines, rebates].all(reply => reply.status() == 200)
}
