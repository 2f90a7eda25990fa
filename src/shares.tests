import json
import keys
import server/scenarios
import ./scenes { add_manager, admin, load, load_agreements, load_costs, load_lines, verdict }

with scenarios
with keys.Keys, KeyChecks = scenes.fake_keys()

// drink: juice, and hot: coffee and tea. food: cake. Each costs 4.00.
fn with_shop(scene: fn()) {
  scenes.with_server(() => {
    products = ["coffee,Coffee,hot", "tea,Tea,hot", "juice,Juice,drink", "cake,Cake,food"]
    replies = [
      load("/regions", "code,name", ["north,North", "south,South"]),
      load("/categories", "code,name,parent", ["drink,Drink,", "hot,Hot,drink", "food,Food,"]),
      load("/products", "code,name,category", products),
      load_costs([
        "coffee,2025-01-01,4", "tea,2025-01-01,4", "juice,2025-01-01,4", "cake,2025-01-01,4",
      ]),
    ]
    expect replies.all(reply => reply.status() == 200)
    scene()
  })
}

// Sells or returns at 10.00 a unit, on an invoice with a number like north-tea-2026-01-10.
fn sell(units: Int, product: Str, date: Str, region: Str = "north") {
  line = "{region}-{product}-{date},1,{date},{region},{product},{units},{units * 10}"
  expect load_lines([line]).status() == 200
}

fn agree(row: Str) { expect load_agreements([row]).status() == 200 }

fn traced(query: Str) -> List<Text> {
  json.decode<List<Share>>(admin().get("/shares?agreement={query}").json_at("items"))
    .map(share => "{share.product} {share.date} {share.cents}")
}

fn load_flat_tea() {
  for month in 1..=4 { sell(100, "tea", "2026-0{month}-10") }
  agree("A1,north,,tea,2026-Q1,300")
}

fn load_agreement_before_its_sales() {
  agree("A2,north,drink,,2026-Q1,400")
  sell(100, "coffee", "2026-01-10")
  sell(100, "coffee", "2026-02-10")
  sell(200, "juice", "2026-02-10")
  sell(100, "cake", "2026-02-10")
  sell(100, "coffee", "2026-02-10", "south")
}

// ## Tracing

test "shares follow the region's sales and today's tree, whenever those are loaded" {
  with_shop(() => {
    load_agreement_before_its_sales()
    expect traced("A2")
      == ["coffee 2026-01-10 10000", "coffee 2026-02-10 10000", "juice 2026-02-10 20000"]

    _ = load("/products", "code,name,category", ["cake,Cake,hot"])
    expect traced("A2") == [
      "cake 2026-02-10 8000",
      "coffee 2026-01-10 8000",
      "coffee 2026-02-10 8000",
      "juice 2026-02-10 16000",
    ]
  })
}

test "leftover cents go to the largest remainders, and then by code or to the earlier day" {
  with_shop(() => {
    for date in ["2026-01-11", "2026-01-10"] {
      for product in ["tea", "juice", "coffee"] { sell(1, product, date) }
    }

    sell(1, "coffee", "2026-02-10")
    sell(2, "tea", "2026-02-10")
    for sign in ["", "-"] {
      agree("A3,north,drink,,2026-01,{sign}1.00")
      expect traced("A3") == [
        "coffee 2026-01-10 {sign}17",
        "coffee 2026-01-11 {sign}17",
        "juice 2026-01-10 {sign}17",
        "juice 2026-01-11 {sign}16",
        "tea 2026-01-10 {sign}17",
        "tea 2026-01-11 {sign}16",
      ]
    }

    agree("A3,north,drink,,2026-02,0.10")
    expect traced("A3") == ["coffee 2026-02-10 3", "tea 2026-02-10 7"]
  })
}

test "a share of zero isn't listed, and a capital letter wins a tie as it does among causes" {
  with_shop(() => {
    _ = load("/products", "code,name,category", ["Water,Water,drink"])
    for product in ["coffee", "Water"] { sell(1, product, "2026-01-10") }
    agree("A,north,drink,,2026,0.01")
    expect traced("A") == ["Water 2026-01-10 1"]
    agree("A,north,drink,,2026,0")
    expect traced("A") == []
  })
}

test "returns lower a product's part, and a filter doesn't change the shares" {
  with_shop(() => {
    sell(100, "tea", "2026-01-10")
    sell(50, "coffee", "2026-01-10")
    sell(10, "juice", "2026-01-10")
    sell(-50, "tea", "2026-01-20")
    sell(100, "tea", "2026-02-10")
    sell(-10, "juice", "2026-02-10")
    agree("A4,north,drink,,2026-Q1,200")
    all: List<Text> = ["coffee 2026-01-10 5000", "tea 2026-01-10 7500", "tea 2026-02-10 7500"]
    expect traced("A4") == all
    expect traced("A4&period=2026-02") == all[2..]
    expect traced("A4&product=tea") == all[1..]
    expect traced("A4&product=juice") == []
  })
}

test "shares are paged like the other lists" {
  with_shop(() => {
    load_agreement_before_its_sales()
    next = admin().get("/shares?agreement=A2&limit=1").text_at("next")
    expect traced("A2&limit=1") + traced("A2&after={next}") == traced("A2")
    expect not admin().get("/shares?agreement=A2&after={next}&limit=2").body.contains("next")
    for query in ["", "agreement=A2&after=junk", "agreement=A2&limit=0"] {
      expect admin().get("/shares?{query}").status() == 400
    }
  })
}

test "a credit note that cancels the only sale leaves nothing to share over" {
  with_shop(() => {
    sell(1, "tea", "2026-01-10")
    _ = load_lines(["C,1,2026-03-31,north,tea,0,-10"])
    agree("A,north,,tea,2026-Q1,5")
    expect verdict(admin().get("/shares?agreement=A")) == "409 unshared_agreement"
  })
}

test "a manager traces their own region's agreements, and another's number is unknown" {
  with_shop(() => {
    load_flat_tea()
    (mo, sam) = (add_manager("mo", "north"), add_manager("sam", "south"))
    expect mo.get("/agreements").json_at("items")
      == `[{"agreement":"A1","region":"north","product":"tea","period":"2026-01-01..2026-03-31","amount":300.00}]`
    items =
      [1, 2, 3].map(month => "\{\"product\":\"tea\",\"date\":\"2026-0{month}-10\",\"cents\":10000}")
    expect mo.get("/shares?agreement=A1").json_at("items") == "[{items.join(",")}]"
    expect mo.post("/agreements", "[]").status() == 403
    expect mo.delete("/agreements/A1").status() == 403

    expect sam.get("/agreements").int_at("items.size") == 0
    hidden = sam.get("/shares?agreement=A1")
    expect admin().delete("/agreements/A1").status() == 204
    gone = sam.get("/shares?agreement=A1")
    expect hidden.status() == 404 and gone.status() == 404 and hidden.body == gone.body
  })
}
