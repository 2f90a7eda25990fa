import json
import keys
import tasks
import server/scenarios { Reply, TestClient }
import ./bridge { Effects, no_effects }
import ./scenes {
  add_manager, admin, agree, load, load_lines, months, report_paths, sell, verdict, with_one_sale,
  with_shop,
}

with scenarios
with keys.Keys, KeyChecks = scenes.fake_keys()

fn listed(client: TestClient, query: Str) -> List<Text> {
  json.decode<List<Listed>>(client.get("/shares?agreement={query}").json_at("items"))
    .map(share => "{share.region} {share.product} {share.date} {share.cents}")
}

// For one of the north's agreements. The region is left out.
fn traced(query: Str) -> List<Text> {
  listed(admin(), query).map(share => {
    expect share.starts_with("north ")
    "{share.trim_prefix("north ")}"
  })
}

fn load_flat_tea() {
  for month in 1..=4 { sell(100, "tea", "2026-0{month}-10") }
  agree("A1,north,,tea,2026-Q1,300")
}

fn load_agreement_before_its_sales() {
  agree("A2,north,drink,,2026-Q1,400")
  sell(100, "coffee", "2026-01-10")
  sell(100, "coffee", "2026-02-10")
  sell(200, "cola", "2026-02-10")
  sell(100, "jam", "2026-02-10")
  sell(100, "coffee", "2026-02-10", "south")
}

// ## Tracing

test "shares follow the region's sales and today's tree, whenever those are loaded" {
  with_shop(() => {
    load_agreement_before_its_sales()
    expect traced("A2")
      == ["coffee 2026-01-10 10000", "coffee 2026-02-10 10000", "cola 2026-02-10 20000"]

    _ = load("/products", "code,name,category", ["jam,Jam,hot"])
    expect traced("A2") == [
      "coffee 2026-01-10 8000",
      "coffee 2026-02-10 8000",
      "cola 2026-02-10 16000",
      "jam 2026-02-10 8000",
    ]
  })
}

test "leftover cents go to the largest remainders, and then by code or to the earlier day" {
  with_shop(() => {
    for date in ["2026-01-11", "2026-01-10"] {
      for product in ["tea", "cola", "coffee"] { sell(1, product, date) }
    }

    sell(1, "coffee", "2026-02-10")
    sell(2, "tea", "2026-02-10")
    for sign in ["", "-"] {
      agree("A3,north,drink,,2026-01,{sign}1.00")
      expect traced("A3") == [
        "coffee 2026-01-10 {sign}17",
        "coffee 2026-01-11 {sign}17",
        "cola 2026-01-10 {sign}17",
        "cola 2026-01-11 {sign}16",
        "tea 2026-01-10 {sign}17",
        "tea 2026-01-11 {sign}16",
      ]
    }

    agree("A3,north,drink,,2026-02,0.10")
    expect traced("A3") == ["coffee 2026-02-10 3", "tea 2026-02-10 7"]
  })
}

test "a share of zero isn't listed, and a capital letter wins a tie as it does among causes" {
  with_shop(() => {
    _ = load("/products", "code,name,category", ["Water,Water,drink"])
    for product in ["coffee", "Water"] { sell(1, product, "2026-01-10") }
    agree("A,north,drink,,2026,0.01")
    expect traced("A") == ["Water 2026-01-10 1"]
    agree("A,north,drink,,2026,0")
    expect traced("A") == []
  })
}

test "returns lower a product's part, and a filter doesn't change the shares" {
  with_shop(() => {
    sell(100, "tea", "2026-01-10")
    sell(50, "coffee", "2026-01-10")
    sell(10, "cola", "2026-01-10")
    sell(-50, "tea", "2026-01-20")
    sell(100, "tea", "2026-02-10")
    sell(-10, "cola", "2026-02-10")
    agree("A4,north,drink,,2026-Q1,200")
    all: List<Text> = ["coffee 2026-01-10 5000", "tea 2026-01-10 7500", "tea 2026-02-10 7500"]
    expect traced("A4") == all
    expect traced("A4&period=2026-02") == all[2..]
    expect traced("A4&product=tea") == all[1..]
    expect traced("A4&product=cola") == []
  })
}

test "for an analyst, a region only filters an agreement's shares" {
  with_shop(() => {
    load_flat_tea()
    expect traced("A1&region=north") == traced("A1") and traced("A1").size == 3
    expect traced("A1&region=south") == []
    expect admin().get("/shares?agreement=A0&region=south").status() == 404
  })
}

test "shares are paged like the other lists" {
  with_shop(() => {
    load_agreement_before_its_sales()
    next = admin().get("/shares?agreement=A2&limit=1").text_at("next")
    expect traced("A2&limit=1") + traced("A2&after={next}") == traced("A2")
    expect not admin().get("/shares?agreement=A2&after={next}&limit=2").body.contains("next")
    for query in ["", "agreement=A2&after=junk", "agreement=A2&limit=0"] {
      expect admin().get("/shares?{query}").status() == 400
    }
  })
}

test "a credit note that cancels the only sale leaves nothing to share over" {
  with_shop(() => {
    sell(1, "tea", "2026-01-10")
    _ = load_lines(["C,1,2026-03-31,north,tea,0,-10"])
    agree("A,north,,tea,2026-Q1,5")
    expect verdict(admin().get("/shares?agreement=A")) == "409 unshared_agreement"
  })
}

test "a manager traces their own region's agreements, and another's number is unknown" {
  with_shop(() => {
    load_flat_tea()
    (mo, sam) = (add_manager("mo", "north"), add_manager("sam", "south"))
    expect mo.get("/agreements").json_at("items")
      == `[{"agreement":"A1","region":"north","product":"tea","period":"2026-01-01..2026-03-31","amount":300.00}]`
    items = [1, 2, 3].map(
      month => "\{\"region\":\"north\",\"product\":\"tea\",\"date\":\"2026-0{month}-10\",\"cents\":10000}"
    )
    expect mo.get("/shares?agreement=A1").json_at("items") == "[{items.join(",")}]"
    expect mo.post("/agreements", "[]").status() == 403
    expect mo.delete("/agreements/A1").status() == 403

    expect sam.get("/agreements").int_at("items.size") == 0
    hidden = sam.get("/shares?agreement=A1")
    expect admin().delete("/agreements/A1").status() == 204
    gone = sam.get("/shares?agreement=A1")
    expect hidden.status() == 404 and gone.status() == 404 and hidden.body == gone.body
  })
}

// ## Reports

// Expects these rebates on each side, in all three reports.
fn expect_rebates(client: TestClient, query: Str, rebates: (Int, Int)) {
  for path in report_paths {
    report = client.get("{path}?{query}")
    expect report.int_at("total.base_cents.rebates") == rebates.0
    expect report.int_at("total.current_cents.rebates") == rebates.1
  }
}

// Expects these rebates on each side, and these effects, in each of the north's reports.
fn expect_total(base: Str, current: Str, rebates: (Int, Int), effects: Effects) {
  query = "base={base}&current={current}&region=north"
  expect_rebates(admin(), query, rebates)
  for path in report_paths {
    report = admin().get("{path}?{query}")
    expect json.decode<Effects>(report.json_at("total.effects_cents")) == effects
  }
}

test "with flat sales, an agreement only changes the price when it ends" {
  with_shop(() => {
    load_flat_tea()
    expect_total("2026-02", "2026-03", (100_00, 100_00), no_effects)
    expect_total("2026-03", "2026-04", (100_00, 0), Effects { ..no_effects, price: 100_00 })
    expect_total("2026-Q1", "2026-Q1", (300_00, 300_00), no_effects)
    expect admin().get("/rebates").int_at("items.size") == 0
    expect admin().delete("/agreements/A1").status() == 204
    expect_total("2026-Q1", "2026-Q1", (0, 0), no_effects)
  })
}

test "a launched product's share is part of its launch" {
  with_shop(() => {
    load_agreement_before_its_sales()
    expect_total("2026-01", "2026-02", (100_00, 300_00), Effects {
      ..no_effects,
      launched: 1600_00,
    })
  })
}

test "agreements that overlap or cross a year's end add to a plain rebate" {
  with_shop(() => {
    sell(100, "tea", "2025-12-10")
    sell(300, "tea", "2026-01-10")
    agree("A5,north,,tea,2025-12-01..2026-01-31,100")
    agree("A6,north,hot,,2026-01,30")
    _ = scenes.load_rebates(["A5,2026-01-31,north,tea,15"])
    effects = Effects { ..no_effects, price: -45_00, volume: 1150_00 }
    expect_total("2025", "2026", (25_00, 120_00), effects)
    report = admin().get("/bridge?base=2025&current=2026")
    expect report.int_at("total.base_cents.profit") == 575_00
    expect report.int_at("total.current_cents.profit") == 1680_00
  })
}

fn expect_verdicts(query: Str, expected: Str) {
  for path in report_paths { expect verdict(admin().get("{path}?{query}")) == expected }
}

fn expect_unshared_reply(reply: Reply, numbers: Str) {
  expect verdict(reply) == "409 unshared_agreement"
  expect reply.text_at("error") == "there are no sales to share these agreements over: {numbers}"
}

fn expect_unshared(query: Str, numbers: Str) {
  for path in report_paths {
    expect_unshared_reply(admin().get("{path}?{query}"), numbers)
  }
}

test "an agreement with nothing to share over stops the reports that it overlaps" {
  with_shop(() => {
    sell(1, "tea", "2026-01-10", "south")
    agree("A7,north,drink,,2026-Q1,100")
    for scope in ["", "region=north", "category=food", "region=north&category=food"] {
      expect_unshared("{months}&{scope}", "A7")
    }

    expect_unshared("base=2026-03-31..2026-04-30&current=2027", "A7")
    expect_unshared("base=2024&current=2025-12-01..2026-01-01", "A7")
    expect_unshared("base=2026&current=2026", "A7")
    expect_verdicts("{months}&region=south", "200")
    expect_verdicts("base=2026-04&current=2026-05&region=north", "200")

    sell(100, "tea", "2026-03-05")
    expect_total("2026-01", "2026-02", (0, 0), no_effects)
    expect_total("2026-03", "2026-03", (100_00, 100_00), no_effects)
    expect admin().delete("/invoices/north-tea-2026-03-05").status() == 204
    expect_unshared(months, "A7")
  })
}

test "a missing cost in either period comes before an unshared agreement" {
  with_shop(() => {
    sell(1, "jam", "2024-01-10", "south")
    agree("A7,north,drink,,2026-Q1,100")
    expect_verdicts("base=2024&current=2026", "409 missing_cost")
    expect_verdicts("base=2026&current=2024", "409 missing_cost")
  })
}

test "a refusal names the first 100 unshared agreements, from both periods and every region" {
  with_shop(() => {
    numbers = List.filled_by(102, at => "A{at.zero_pad(3)}")
    terms = ["south,hot,,2026-02", "north,hot,,2026-01", "north,hot,,2026-Q1"]
    agree(List.filled_by(102, at => "{numbers[at]},{terms[at % 3]},0").join("\n"))
    expect_unshared(months, "{numbers[..100].join(", ")}, and 2 more")
  })
}

test "shares that add up to too large a figure are refused" {
  with_shop(() => {
    sell(1, "tea", "2026-01-10")
    agree(List.filled_by(91, at => "A{at},north,,tea,2026,1000000000000").join("\n"))
    expect_verdicts(months, "422 too_large")
  })
}

test "one cent more than the largest figure is refused, but an unshared agreement comes first" {
  with_one_sale(() => {
    agree(List.filled_by(90, at => "A{at + 1},north,,tea,2026,1000000000000").join("\n"))
    expect_rebates(admin(), months, (9_000_000_000_000_000, 0))
    agree("B,north,,tea,2026,0.01")
    expect_verdicts(months, "422 too_large")
    agree("U,north,,coffee,2026,1")
    expect_unshared(months, "U")
  })
}

test "a report has all of an agreement, while its sales and the tree change" {
  set_time_limit(120s)
  with_shop(() => {
    load_agreement_before_its_sales()
    replies = simulate(only: [], () => tasks.map_index(4, at => match at {
      0 => admin().get("/bridge/regions?{months}")
      1 => load_lines(["X,1,2026-01-20,north,tea,700,7000"])
      2 => load("/products", "code,name,category", ["jam,Jam,hot"])
      else => admin().delete("/invoices/north-cola-2026-02-10")
    }))

    expect replies.map(reply => reply.status()) == [200, 200, 200, 204]
    expect ["base", "current"].sum(side => replies[0].int_at("total.{side}_cents.rebates"))
      == 400_00
    expect traced("A2&product=tea") == ["tea 2026-01-20 28000"]
  })
}

// ## Company-wide agreements

fn load_drinks_in_both_regions() {
  sell(100, "coffee", "2026-01-10")
  sell(100, "coffee", "2026-02-10")
  sell(100, "cola", "2026-02-10")
  _ = load_lines(["S,1,2026-01-10,south,tea,200,2000", "S,2,2026-01-10,south,jam,500,5000"])
  agree("C2,,drink,,2026-Q1,500")
}

test "a company-wide agreement is split among the regions by what's stored now" {
  with_shop(() => {
    load_drinks_in_both_regions()
    all: List<Text> = [
      "north coffee 2026-01-10 10000",
      "north coffee 2026-02-10 10000",
      "north cola 2026-02-10 10000",
      "south tea 2026-01-10 20000",
    ]
    expect listed(admin(), "C2") == all
    expect listed(admin(), "C2&region=south") == all[3..]
    expect listed(admin(), "C2&period=2026-01") == [all[0], all[3]]

    expect admin().delete("/invoices/S").status() == 204
    expect traced("C2")
      == ["coffee 2026-01-10 16667", "coffee 2026-02-10 16666", "cola 2026-02-10 16667"]
  })
}

test "a page of shares may end in a region, or between two" {
  with_shop(() => {
    load_drinks_in_both_regions()
    _ = load("/regions", "code,name", ["east,East", "west,West"])
    all = listed(admin(), "C2")
    for limit in 1..=3 {
      next = admin().get("/shares?agreement=C2&limit={limit}").text_at("next")
      expect listed(admin(), "C2&limit={limit}") == all[..limit]
      expect listed(admin(), "C2&after={next}") == all[limit..]
      expect listed(admin(), "C2&after={next}&limit=1") == [all[limit]]
    }

    expect not admin().get("/shares?agreement=C2&limit=4").body.contains("next")
    expect admin().get("/shares?agreement=C2&region=east&after=junk").status() == 400
  })
}

test "the regions are split first, and a tie goes by the bytes of their codes" {
  with_shop(() => {
    sell(2, "tea", "2026-01-10", "south")
    for product in ["coffee", "tea"] { sell(1, product, "2026-01-10") }
    for sign in ["", "-"] {
      agree("C3,,hot,,2026-01,{sign}0.05")
      expect listed(admin(), "C3") == [
        "north coffee 2026-01-10 {sign}2",
        "north tea 2026-01-10 {sign}1",
        "south tea 2026-01-10 {sign}2",
      ]
    }

    _ = load("/regions", "code,name", ["West,West"])
    sell(2, "tea", "2026-01-10", "West")
    agree("C3,,hot,,2026-01,0.02")
    expect listed(admin(), "C3") == ["West tea 2026-01-10 1", "north coffee 2026-01-10 1"]
  })
}

fn load_returned_coffee() {
  sell(100, "tea", "2026-01-10")
  sell(300, "tea", "2026-01-10", "south")
  sell(-150, "coffee", "2026-01-20")
  agree("C4,,hot,,2026-01,40")
}

test "a region's weight leaves out a product that's below zero there, and nets the others" {
  with_shop(() => {
    load_returned_coffee()
    expect listed(admin(), "C4") == ["north tea 2026-01-10 1000", "south tea 2026-01-10 3000"]
    sell(-200, "tea", "2026-01-31", "south")
    sell(900, "tea", "2026-02-01", "south")
    expect listed(admin(), "C4") == ["north tea 2026-01-10 2000", "south tea 2026-01-10 2000"]
  })
}

test "a manager traces only their own part, and isn't told whether others have any" {
  with_shop(() => {
    (mo, sam) = (add_manager("mo", "north"), add_manager("sam", "south"))
    agree("C,,drink,,2026-Q1,100")
    before = mo.get("/shares?agreement=C")
    expect before.status() == 200 and before.int_at("items.size") == 0
    sell(300, "tea", "2026-01-10", "south")
    expect mo.get("/shares?agreement=C").body == before.body

    sell(100, "tea", "2026-01-10")
    expect listed(mo, "C") == ["north tea 2026-01-10 2500"]
    expect listed(sam, "C") == ["south tea 2026-01-10 7500"]
    expect not mo.get("/shares?agreement=C&limit=1").body.contains("next")
    expect mo.get("/shares?agreement=C&region=south").status() == 403
  })
}

test "each region's reports count its part, and the company's count the whole" {
  with_shop(() => {
    for date in ["2026-01-10", "2026-02-10"] {
      sell(300, "tea", date)
      sell(100, "tea", date, "south")
    }

    agree("C1,,,tea,2026-02,200")
    expect listed(admin(), "C1") == ["north tea 2026-02-10 15000", "south tea 2026-02-10 5000"]
    table_of_regions = admin().get("/bridge/regions?{months}")
    expect json.decode<Effects>(table_of_regions.json_at("between_regions_cents")) == no_effects
    for (region, row, price) in [
      ("north", "regions.0", -150_00),
      ("south", "regions.1", -50_00),
      ("", "total", -200_00),
    ] {
      effects = Effects { ..no_effects, price }
      expect json.decode<Effects>(table_of_regions.json_at("{row}.effects_cents")) == effects
      for path in report_paths {
        report = admin().get("{path}?{months}&region={region}")
        expect json.decode<Effects>(report.json_at("total.effects_cents")) == effects
      }
    }

    mo = add_manager("mo", "north")
    for path in report_paths {
      expect mo.get("{path}?{months}").body == admin().get("{path}?{months}&region=north").body
    }
  })
}

// In the north, the south and the company.
fn januarys_rebates() -> List<Int> {
  ["north", "south", ""].map(region => {
    admin().get("/bridge?{months}&region={region}").int_at("total.base_cents.rebates")
  })
}

test "a region's part adds to its own agreements" {
  with_shop(() => {
    load_returned_coffee()
    agree("A4,north,,tea,2026-01,5")
    expect listed(admin(), "A4") == ["north tea 2026-01-10 500"]
    expect januarys_rebates() == [15_00, 30_00, 45_00]
  })
}

test "a company-wide agreement with nothing to share over stops only the company's reports" {
  with_shop(() => {
    sell(1, "jam", "2026-01-10")
    agree("C5,,drink,,2026-Q1,100")
    refusal = admin().get("/shares?agreement=C5")
    expect verdict(refusal) == "409 unshared_agreement" and refusal.text_at("error").ends_with("C5")
    expect_unshared(months, "C5")
    expect_verdicts("base=2025&current=2026-Q2", "200")
    expect_total("2026-01", "2026-02", (0, 0), Effects { ..no_effects, dropped: -6_00 })
    expect_verdicts("{months}&region=south", "200")
    expect traced("C5&region=north") == []

    agree("A5,south,,tea,2026,1")
    expect_unshared(months, "A5, C5")
    expect_unshared("{months}&region=south", "A5")

    sell(100, "tea", "2026-03-05", "south")
    expect_verdicts(months, "200")
    expect januarys_rebates() == [0, 0, 0]
    expect listed(admin(), "C5") == ["south tea 2026-03-05 10000"]
    expect traced("C5&region=north") == []
  })
}

test "agreements with the same terms are each shared by themselves" {
  with_one_sale(() => {
    sell(200, "tea", "2026-02-10")
    sell(300, "tea", "2026-02-10", "south")
    agree("C1,,,tea,2026-Q1,0.01\nC2,,,tea,2026-Q1,60\nA1,north,,tea,2026-Q1,1")
    expect listed(admin(), "C1") == ["north tea 2026-02-10 1"]
    expect listed(admin(), "C2")
      == ["north tea 2026-01-10 1000", "north tea 2026-02-10 2000", "south tea 2026-02-10 3000"]
    expect traced("A1") == ["tea 2026-01-10 33", "tea 2026-02-10 67"]
    expect_rebates(admin(), months, (1033, 5068))
    expect_rebates(add_manager("mo", "north"), months, (1033, 2068))
  })
}

test "of unshared agreements with the same terms, a manager is only refused for their own" {
  with_one_sale(() => {
    agree("U1,north,,coffee,2026-Q1,1\nU2,,,coffee,2026-Q1,1\nU3,south,,coffee,2026-Q1,1")
    expect_unshared(months, "U1, U2, U3")
    for number in ["U1", "U2", "U3"] {
      expect_unshared_reply(admin().get("/shares?agreement={number}"), number)
    }

    mo = add_manager("mo", "north")
    for path in report_paths { expect_unshared_reply(mo.get("{path}?{months}"), "U1") }
    expect_unshared_reply(mo.get("/shares?agreement=U1"), "U1")
    expect listed(mo, "U2") == []
    expect mo.get("/shares?agreement=U3").status() == 404
  })
}

test "a company-wide agreement is unshared while there are no regions" {
  with_shop(() => {
    agree("C,,drink,,2026,1")
    for region in ["north", "south"] { expect admin().delete("/regions/{region}").status() == 204 }
    expect verdict(admin().get("/shares?agreement=C")) == "409 unshared_agreement"
    expect_unshared(months, "C")
  })
}

test "a missing cost in another region doesn't keep a region from its part" {
  with_shop(() => {
    sell(300, "tea", "2024-01-10", "south")
    sell(100, "tea", "2026-01-10")
    agree("C,,,tea,2024-01-01..2026-12-31,100")
    expect_verdicts("base=2024&current=2026", "409 missing_cost")
    expect_total("2024", "2026", (0, 25_00), Effects { ..no_effects, launched: 575_00 })
  })
}

test "the table of regions has all of a company-wide agreement, while their sales change" {
  set_time_limit(120s)
  with_shop(() => {
    load_drinks_in_both_regions()
    replies = simulate(only: [], () => tasks.map_index(3, at => match at {
      0 => admin().get("/bridge/regions?{months}")
      1 => load_lines(["X,1,2026-01-20,north,tea,700,7000"])
      else => admin().delete("/invoices/S")
    }))

    expect replies.map(reply => reply.status()) == [200, 200, 204]
    expect ["base", "current"].sum(side => replies[0].int_at("total.{side}_cents.rebates"))
      == 500_00
  })
}
