import json
import keys
import server/scenarios { Reply }
import ./bridge { Effects, no_effects }
import ./causes
import ./scenes {
  add_analyst, add_manager, admin, expect_refusal, load_catalog, load_costs, load_lines,
  load_two_months, months, report_paths, with_one_sale, with_server,
}

with scenarios
with keys.Keys, KeyChecks = scenes.fake_keys()

fn effects_at(reply: Reply, path: Str) -> Effects {
  json.decode<Effects>(reply.json_at("{path}.effects_cents"))
}

// These were worked out by hand.
const north = Effects {
  price: -100_00,
  cost: -30_00,
  volume: 80_00,
  mix: -200_00,
  launched: 30_00,
  dropped: -60_00,
}

const company = Effects {
  price: -100_00,
  cost: -30_00,
  volume: 190_00,
  mix: -220_00,
  launched: 0,
  dropped: -60_00,
}

test "a bridge explains why sales rose and profit fell" {
  with_server(() => {
    load_two_months()
    report = admin().get("/bridge?{months}")
    expect report.text_at("scope.current") == "2026-02-01..2026-02-28"
    expect report.json_at("total.base_cents")
      == `{"sales":335000,"rebates":0,"cost":234000,"profit":101000}`
    expect report.json_at("total.current_cents")
      == `{"sales":426000,"rebates":16000,"cost":331000,"profit":79000}`
    expect report.int_at("total.change_cents") == -220_00
    expect effects_at(report, "total") == company
    expect effects_at(admin().get("/bridge?{months}&region=north"), "total") == north
  })
}

test "a period compared with itself, or an empty one with another, gives zeros" {
  with_server(() => {
    load_two_months()
    for periods in ["base=2026-Q1&current=2026-Q1", "base=2019&current=2020"] {
      expect effects_at(admin().get("/bridge?{periods}"), "total") == no_effects
    }
  })
}

test "a manager's bridge is their own region's" {
  with_server(() => {
    load_two_months()
    mo = add_manager("mo", "north")
    expect effects_at(mo.get("/bridge?{months}"), "total") == north
    expect mo.get("/bridge?{months}&region=south").status() == 403
    expect mo.get("/bridge?{months}&region=west").status() == 403
  })
}

test "a report needs two periods, and a region that exists" {
  with_server(() => {
    for query in [
      "base=2026",
      "base=2026&current=soon",
      "base=0000&current=2026",
      "{months}&region=west",
    ] {
      expect admin().get("/bridge?{query}").status() == 400
    }
  })
}

test "an unknown code empties a list but stops a report, which names the region first" {
  with_one_sale(() => {
    expect scenes.load_agreements(["A,north,,tea,2026,10"]).status() == 200
    expect scenes.load_rebates(["R,2026-01-10,north,tea,5"]).status() == 200
    ann = add_analyst("ann")
    for path in [
      "/invoice-lines?region=west", "/rebates?product=ham", "/agreements?region=west",
      "/unit-costs?product=ham", "/shares?agreement=A&region=west",
      "/shares?agreement=A&product=ham",
    ] {
      list = ann.get(path)
      expect list.status() == 200 and list.int_at("items.size") == 0
    }

    for path in report_paths {
      refused = ann.get("{path}?{months}&region=west&category=cold")
      expect_refusal(refused, "400 unknown", "region west")
    }
  })
}

test "a sale with no cost stops the report until the cost is loaded" {
  with_server(() => {
    load_catalog()
    _ = load_costs(["tea,2026-01-11,1"])
    _ = load_lines([
      "A,1,2026-01-10,north,tea,1,5",
      "B,1,2026-01-11,north,tea,1,5",
      "B,2,2026-01-11,north,cola,1,5",
      "C,1,2026-01-01,north,jam,0,-1",  // A credit with no quantity needs no cost.
    ])

    refused = admin().get("/bridge?{months}")
    expect refused.status() == 409
    expect refused.text_at("error")
      == "there's no unit cost for cola on 2026-01-11, tea on 2026-01-10"
    expect admin().get("/bridge?{months}&region=south").status() == 200

    _ = load_costs(["tea,2025-06-01,0.125", "cola,2026-01-11,0"])
    expect admin().get("/bridge?{months}").int_at("total.base_cents.cost") == 1_13
  })
}

test "a missing cost stops every report, on either side and whatever its category" {
  with_server(() => {
    load_catalog()
    _ = load_costs(["tea,2026-06-01,1", "jam,2020-01-01,1"])
    _ = load_lines([
      "A,1,2026-01-31,north,tea,0.001,5",
      "B,1,2026-02-01,north,tea,-1,-5",  // A return needs a cost too,
      "C,1,2026-03-10,north,tea,1,5",    // and so does a sale that's returned in the same period.
      "C,2,2026-03-11,north,tea,-1,-4",
      "D,1,2026-06-01,north,tea,1,5",
    ])

    mo = add_manager("mo", "north")
    for path in report_paths {
      for month in ["2026-01", "2026-02", "2026-03"] {
        for (base, current) in [(month, "2026-06"), ("2026-06", month), (month, month)] {
          reply = mo.get("{path}?base={base}&current={current}&category=food")
          expect reply.status() == 409 and reply.text_at("code") == "missing_cost"
        }
      }

      expect mo.get("{path}?base=2026-04&current=2026-06").int_at("total.change_cents") == 4_00
    }

    expect admin().delete("/unit-costs/tea/2026-06-01").status() == 204
    expect mo.get("/bridge?base=2026-04&current=2026-06").status() == 409
  })
}

test "a refusal names 100 of the products that have no cost" {
  with_server(() => {
    load_catalog()
    codes = List.filled_by(102, at => "p{at.zero_pad(3)}")
    products = codes.map(code => "{code},{code},food").join("\n")
    _ = scenes.load("/products", "code,name,category", [products])
    _ = load_lines([codes.map(code => "{code},1,2026-01-01,north,{code},1,1").join("\n")])
    named = codes[..100].map(code => "{code} on 2026-01-01").join(", ")
    expect admin().get("/bridge?{months}").text_at("error")
      == "there's no unit cost for {named}, and 2 more"
  })
}

test "a figure that's too large is refused, and not wrapped or rounded" {
  with_server(() => {
    load_catalog()
    _ = load_costs(["tea,2026-01-01,1000000000000"])
    _ = load_lines(["A,1,2026-01-10,north,tea,1000000000000,1000000000000"])
    for path in report_paths {
      reply = admin().get("{path}?{months}")
      expect reply.status() == 422 and reply.text_at("code") == "too_large"
    }
  })
}

test "a line's cost is rounded by itself, with a half going away from zero" {
  with_server(() => {
    load_catalog()
    _ = load_costs(["tea,2026-01-01,0.005"])
    _ = load_lines([
      "A,1,2026-01-10,north,tea,1,1", "A,2,2026-01-10,north,tea,1,1",
      "B,1,2026-02-10,north,tea,-1,-1",
    ])
    report = admin().get("/bridge?{months}")
    expect report.int_at("total.base_cents.cost") == 2
      and report.int_at("total.current_cents.cost") == -1
  })
}

test "a sample's rounded cost isn't taken for the unit cost of a bulk order" {
  with_server(() => {
    load_catalog()
    _ = load_costs(["tea,2026-01-01,0.0149"])
    _ = load_lines(["A,1,2026-01-10,north,tea,1,0.02", "B,1,2026-02-10,north,tea,1000000,20000"])
    expect effects_at(admin().get("/bridge?{months}"), "total")
      == Effects { ..no_effects, volume: 5_099_99 }
  })
}

type Thousandths = Int where 1 <= it <= 1_000_000_000
type Millionths = Int where 0 <= it <= 100_000_000
type Quantity = Decimal(3)
type Cost = Decimal(6)

test "at one unit cost, selling more or less is all volume" (
  sold: Thousandths,
  then: Thousandths,
  cost: Millionths,
) {
  set_time_limit(120s)
  with_server(() => {
    load_catalog()
    _ = load_costs(["tea,2026-01-01,{Cost.units(cost)}"])
    _ = load_lines([
      "A,1,2026-01-10,north,tea,{Quantity.units(sold)},0",
      "B,1,2026-02-10,north,tea,{Quantity.units(then)},0",
    ])
    report = admin().get("/bridge?{months}")
    expect effects_at(report, "total")
      == Effects { ..no_effects, volume: report.int_at("total.change_cents") }
  })
}

test "drilling down shows the figures that the level above had" {
  with_server(() => {
    load_two_months()
    mo = add_manager("mo", "north")
    top = mo.get("/bridge?{months}")
    drink = mo.get("/bridge?{months}&category=drink")
    hot = mo.get("/bridge?{months}&category=hot")

    expect top.text_at("categories.0.code") == "drink" and top.int_at("products.size") == 0
    expect effects_at(top, "categories.0") == Effects { ..north, launched: 0 }
    expect effects_at(top, "categories.1") == Effects { ..no_effects, launched: 30_00 }
    expect effects_at(drink, "total") == effects_at(top, "categories.0")
    expect effects_at(drink, "products.0") == Effects { ..no_effects, dropped: -60_00 }
    expect effects_at(hot, "total") == effects_at(drink, "categories.0")
    expect effects_at(hot, "products.0")
      == Effects { ..no_effects, price: 60_00, cost: -30_00, volume: 60_00, mix: -300_00 }
    expect hot.json_at("products.0.current_quantity") == "60.000"
    expect mo.get("/bridge?{months}&category=cold").status() == 400
  })
}

test "a product that's moved takes both periods to its new category" {
  with_server(() => {
    load_two_months()
    _ = scenes.load("/products", "code,name,category", ["cola,Cola,food"])
    expect effects_at(admin().get("/bridge?{months}&category=food"), "total").dropped == -60_00
    expect effects_at(admin().get("/bridge?{months}"), "total") == company
  })
}

test "the regions add up to the company, and a manager gets only their own" {
  with_server(() => {
    load_two_months()
    report = admin().get("/bridge/regions?{months}")
    expect effects_at(report, "total") == company and effects_at(report, "regions.0") == north
    expect effects_at(report, "regions.1") == Effects { ..no_effects, volume: 60_00 }

    // Jam is new to the north, but not to the company.
    expect json.decode<Effects>(report.json_at("between_regions_cents"))
      == Effects { ..no_effects, launched: -30_00, volume: 50_00, mix: -20_00 }

    own = add_manager("mo", "north").get("/bridge/regions?{months}")
    expect own.int_at("regions.size") == 1
      and own.json_at("regions.0") == report.json_at("regions.0")
    expect effects_at(own, "total") == north
    expect json.decode<Effects>(own.json_at("between_regions_cents")) == no_effects
  })
}

fn ranked(reply: Reply) -> List<Text> {
  json.decode<List<causes.Cause>>(reply.json_at("causes"))
    .map(cause => "{cause.effect} {cause.product else "-"} {cause.cents}")
}

test "a manager gets the biggest causes, and what the rest come to" {
  with_server(() => {
    load_two_months()
    mo = add_manager("mo", "north")
    report = mo.get("/causes?{months}")
    expect ranked(report) == [
      "mix coffee -30000", "price tea -16000", "mix tea 10000", "volume - 8000",
      "price coffee 6000",
    ]
    expect report.int_at("rest_cents") == -60_00 and report.int_at("total.change_cents") == -280_00
    expect ranked(mo.get("/causes?{months}&limit=1")) == ["mix coffee -30000"]
    expect ranked(mo.get("/causes?{months}&category=food")) == ["launched jam 3000"]
    expect ranked(mo.get("/causes?base=2026&current=2026")).is_empty()
    expect mo.get("/causes?{months}&limit=0").status() == 400
  })
}

test "causes of the same size go by product code, with volume last" {
  with_server(() => {
    load_catalog()
    _ = load_costs([
      "tea,2026-01-01,10", "tea,2026-02-01,15", "coffee,2026-01-01,0", "cola,2026-01-01,0",
      "jam,2026-01-01,0",
    ])
    _ = load_lines([
      "A,1,2026-01-10,north,tea,1,20",
      "A,2,2026-01-10,north,jam,1,10",
      "A,3,2026-01-10,north,coffee,1,10",
      "B,1,2026-02-10,north,tea,2,50",
      "B,2,2026-02-10,north,cola,1,10",
    ])

    tied: List<Text> = [
      "dropped coffee -1000",
      "launched cola 1000",
      "dropped jam -1000",
      "price tea 1000",
      "cost tea -1000",
      "volume - 1000",
    ]
    for limit in 1..=7 {
      expect ranked(admin().get("/causes?{months}&limit={limit}")) == tied.first_items(limit)
    }
  })
}
