import json
import keys
import tasks
import server/scenarios
import /src/scenes {
  add_manager, admin, expect_refusal, load, load_catalog, load_lines, load_rebates, verdict,
  with_one_sale, with_server,
}

with scenarios
with keys.Keys, KeyChecks = scenes.fake_keys()

fn agreement_numbers(query: Str = "") -> List<Text> {
  json.decode<List<Agreement>>(admin().get("/agreements?{query}").json_at("items"))
    .map(row => row.agreement)
}

test "a file with a bad agreement stores none, and gets 400 before any 409" {
  with_server(() => {
    load_catalog()
    _ = scenes.load_agreements(["A,north,hot,,2026-Q1,50"])
    for bad in [
      "C,north,hot,tea,2026-Q1,50",
      "C,north,,,2026-Q1,50",
      "C,north,cold,,2026-Q1,50",
      "C,north,,ham,2026-Q1,50",
      "C,west,hot,,2026-Q1,50",
      "C,north,hot,,2026-13,50",
      "C,north,hot,,0000,50",
      "C,north,hot,,2026-02-01..2026-01-31,50",
      "C,north,hot,,2026-Q1,0.001",
      "C,north,hot,,2026-Q1,-1000000000000.01",
    ] {
      expect scenes.load_agreements(["B,north,hot,,2026-Q1,50", bad]).status() == 400
      expect scenes.load_agreements(["A,south,hot,,2026-Q1,50", bad]).status() == 400
    }

    expect agreement_numbers() == ["A"]
  })
}

test "the faults in a file of agreements are reported by their kind, and not by their row" {
  with_one_sale(() => {
    rows = [
      "E,north,,ham,2026,1", "D,west,,tea,2026,1", "C,north,drink,tea,2026,1",
      "B,north,,tea,2026,1", "B,north,,tea,2026,2", "..,north,,tea,2026,1",
    ]
    expect_refusal(scenes.load_agreements(rows), "400 odd_code", `".."`)
    expect_refusal(scenes.load_agreements(rows[..5]), "400 repeated", "agreement B ")
    expect_refusal(scenes.load_agreements(rows[..3]), "400 category_or_product", "agreement C ")
    expect_refusal(scenes.load_agreements(rows[..2]), "400 unknown", "region west")
    expect_refusal(scenes.load_agreements(rows[..1]), "400 unknown", "product ham")
    expect agreement_numbers() == []
  })
}

test "an agreement keeps to its region and the year that it starts in, and has its own numbers" {
  with_server(() => {
    load_catalog()
    _ = load_lines(["A8,1,2020-01-01,south,tea,1,1"])
    _ = load_rebates(["A8,2020-01-01,south,tea,1"])
    expect scenes.load_agreements(["A8,north,hot,,2026-Q1,50"]).status() == 200
    expect verdict(scenes.load_agreements(["A8,south,hot,,2026-Q1,50"])) == "409 other_region"
    expect verdict(scenes.load_agreements(["A8,south,hot,,2027-Q1,50"])) == "409 other_region"
    expect verdict(scenes.load_agreements(["A8,north,hot,,2027-Q1,50"])) == "409 other_year"
    expect scenes.load_agreements(["A8,north,hot,,2025-12-31..2026-03-31,50"]).text_at("error")
      == "agreement A8 would be in more than one calendar year"

    expect scenes.load_agreements(["A8,north,hot,,2026-12-01..2027-02-28,50"]).status() == 200
    expect agreement_numbers("period=2027") == ["A8"]
    expect agreement_numbers("period=2026-Q1") == []
  })
}

test "of agreements sent at once with one number, just one region and year loads" {
  with_server(() => {
    load_catalog()
    rows = ["A,north,,tea,2025,1", "A,south,,tea,2025,2", "A,north,,tea,2026,3", "A,,,tea,2025,4"]
    statuses = tasks.map_index(rows.size, at => scenes.load_agreements([rows[at]]).status())
    expect statuses.sorted() == [200, 409, 409, 409]
    for at, status in statuses {
      expect (admin().get("/agreements").json_at("items.0.amount") == "{at + 1}.00")
        == (status == 200)
    }
  })
}

test "a company-wide agreement is listed under every region, and its number keeps to the company" {
  with_server(() => {
    load_catalog()
    expect scenes.load_agreements(["C6,,,tea,2026-Q1,9", "A6,north,,tea,2026-Q1,10"]).status()
      == 200
    expect scenes.load_agreements(["C6,,,tea,2026-Q1,10"]).status() == 200
    expect agreement_numbers() == ["A6", "C6"] and agreement_numbers("region=north") == ["A6", "C6"]
    expect admin().get("/agreements?region=south").json_at("items")
      == `[{"agreement":"C6","product":"tea","period":"2026-01-01..2026-03-31","amount":10.00}]`
    expect agreement_numbers("region=north&period=2027") == []

    before = admin().get("/agreements").body
    expect verdict(scenes.load_agreements(["C6,north,,tea,2026-Q1,10"])) == "409 other_region"
    expect verdict(scenes.load_agreements(["A6,,,tea,2026-Q1,10"])) == "409 other_region"
    expect verdict(scenes.load_agreements(["A6,,,tea,2027-Q1,10"])) == "409 other_region"
    expect verdict(scenes.load_agreements(["C6,,,tea,2027-Q1,10"])) == "409 other_year"
    expect admin().get("/agreements").body == before

    expect admin().delete("/agreements/C6").status() == 204
    expect agreement_numbers() == ["A6"]
  })
}

test "only an agreement may have no region, which JSON leaves out or gives as null" {
  with_server(() => {
    load_catalog()
    expect load_rebates(["R,2026-01-10,,tea,1"]).status() == 400
    expect load_lines(["N,1,2026-01-10,,tea,1,1"]).status() == 400
    expect scenes.load_agreements(["C,,,,2026,1"]).status() == 400

    terms = `"product":"tea","period":"2026","amount":1`
    file = "[\{\"agreement\":\"C\",{terms}}, \{\"agreement\":\"D\",\"region\":null,{terms}}]"
    expect admin().post("/agreements", file).status() == 200
    expect agreement_numbers("region=south") == ["C", "D"]
  })
}

test "a manager lists a company-wide agreement without its amount" {
  with_server(() => {
    load_catalog()
    _ = scenes.load_agreements(["A,north,,tea,2026,1", "B,south,,tea,2026,2", "C,,hot,,2026,3"])
    mo = add_manager("mo", "north")
    for query in ["", "region=north", "period=2026-05"] {
      page = mo.get("/agreements?{query}")
      expect page.int_at("items.size") == 2 and page.json_at("items.0.amount") == "1.00"
      expect page.json_at("items.1")
        == `{"agreement":"C","category":"hot","period":"2026-01-01..2026-12-31"}`
    }
  })
}

test "agreements are listed by region, and by any overlap with a period" {
  with_server(() => {
    load_catalog()
    _ = scenes.load_agreements([
      "B,south,hot,,2026-Q2,1", "A,north,,tea,2026-Q1,1", "C,north,,tea,0001-01-01..9999-12-31,1",
    ])
    expect agreement_numbers("region=north") == ["A", "C"]
    expect agreement_numbers("period=2026-03-31..2026-04-01") == ["A", "B", "C"]
    expect agreement_numbers("period=2026-03") == ["A", "C"]
    expect agreement_numbers("period=2026-04") == ["B", "C"]
    expect agreement_numbers("period=2026-04&region=south") == ["B"]
  })
}

test "whatever an agreement names can't be deleted until it is" {
  with_server(() => {
    load_catalog()
    _ = load("/categories", "code,name,parent", ["gifts,Gifts,"])
    _ = scenes.load_agreements(["A8,north,gifts,,2026-Q1,50", "A9,north,,jam,2026-Q1,50"])
    named = ["/categories/gifts", "/products/jam", "/regions/north"]
    for path in named { expect admin().delete(path).status() == 409 }
    for number in ["A8", "A9"] {
      expect admin().delete("/agreements/{number}").status() == 204
    }

    expect admin().delete("/agreements/A8").status() == 404
    for path in named { expect admin().delete(path).status() == 204 }
  })
}
