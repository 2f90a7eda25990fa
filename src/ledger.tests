import keys
import tasks
import server/scenarios { TestClient }
import server/test_db
import ./database
import ./main
import ./scenes {
  add_manager, admin, expect_refusal, load_catalog, load_costs, load_lines, verdict, with_one_sale,
  with_server, with_shop,
}

with scenarios
with keys.Keys, KeyChecks = scenes.fake_keys()

fn count_lines(client: TestClient, query: Str = "") -> Int {
  client.get("/invoice-lines?{query}").int_at("items.size")
}

const north_line: Str = "A/1,1,2026-01-31,north,tea,1.5,3.00"
const south_line: Str = "B,1,2026-02-01,south,jam,-2,-7.25"

test "loading a line again replaces it, and an invoice can be deleted" {
  with_server(() => {
    load_catalog()
    expect load_lines([north_line, south_line]).int_at("loaded") == 2
    expect load_lines(["A/1,1,2026-01-30,north,cola,2,4.10", south_line]).int_at("loaded") == 2
    expect count_lines(admin()) == 2
    expect admin().get("/invoice-lines").json_at("items.0")
      == `{"invoice":"A/1","line":1,"date":"2026-01-30","region":"north","product":"cola","quantity":2.000,"amount":4.10}`
    expect admin().delete("/invoices/A%2F1").status() == 204
    expect count_lines(admin()) == 1
  })
}

test "one bad line keeps the whole file out" {
  with_server(() => {
    load_catalog()
    for bad in [
      north_line,
      "B,1,2026-02-01,west,jam,1,1.00",
      "B,1,2026-02-01,south,ham,1,1.00",
      "B,1,2026-02-30,south,jam,1,1.00",
      "B,1,0000-01-01,south,jam,1,1.00",
      "B,1,2026-02-01,south,jam,1,1.005",
      "B,1,2026-02-01,south,jam,1,1000000000000.01",
      "B,1,2026-02-01,south,jam,,1.00",
    ] {
      expect load_lines([north_line, bad]).status() == 400
    }

    expect count_lines(admin()) == 0
  })
}

test "one region's invoice doesn't replace another's that has the same number" {
  with_server(() => {
    load_catalog()
    _ = load_lines([north_line])
    expect load_lines([south_line, "A/1,1,2026-01-31,south,tea,9,9.00"]).status() == 409
    expect count_lines(admin()) == 1 and count_lines(admin(), "region=north") == 1
  })
}

test "lines can be filtered, and a manager only gets their own region's" {
  with_server(() => {
    load_catalog()
    _ = load_lines([north_line, south_line])
    expect count_lines(admin(), "period=2026-01") == 1 and count_lines(admin(), "product=jam") == 1

    mo = add_manager("mo", "north")
    expect count_lines(mo) == 1 and count_lines(mo, "region=") == 1
    expect count_lines(mo, "product=jam") == 0
    expect mo.get("/invoice-lines?region=south").status() == 403
  })
}

// This runs many times, with a different fault inside `simulate` each time.
test "a load that's cut short and sent again counts each line once" {
  set_time_limit(120s)
  with_server(() => {
    load_catalog()
    _ = simulate(() => load_lines([north_line, south_line]))
    expect count_lines(admin()) is 0 | 2
    expect load_lines([north_line, south_line]).status() == 200
    expect count_lines(admin()) == 2
  })
}

test "a rebate is replaced by its code, and stays in its region" {
  with_server(() => {
    load_catalog()
    _ = scenes.load_rebates(["R1,2026-01-05,north,tea,5", "R2,2026-01-05,south,tea,7"])
    expect scenes.load_rebates(["R1,2026-02-05,north,jam,6.50"]).status() == 200
    expect scenes.load_rebates(["R2,2026-01-05,north,tea,7"]).status() == 409
    expect scenes.load_rebates(["R3,2026-01-05,north,tea,1", "R3,2026-01-06,north,tea,2"]).status()
      == 400
    expect add_manager("mo", "north").get("/rebates").json_at("items")
      == `[{"rebate":"R1","date":"2026-02-05","region":"north","product":"jam","amount":6.50}]`
    expect admin().get("/rebates?period=2026-01&product=tea").text_at("items.0.rebate") == "R2"
    expect admin().delete("/rebates/R1").status() == 204
    expect admin().get("/rebates").int_at("items.size") == 1
  })
}

test "a unit cost is replaced by its product and day, and can't be negative" {
  with_server(() => {
    load_catalog()
    _ = load_costs(["tea,2026-01-01,1", "tea,2026-02-01,2", "jam,2026-01-01,0"])
    expect load_costs(["tea,2026-02-01,0.012345"]).status() == 200
    expect load_costs(["tea,2026-03-01,-1"]).status() == 400
    expect admin().delete("/unit-costs/tea/2026-01-01").status() == 204
    expect admin().get("/unit-costs?product=tea").json_at("items")
      == `[{"product":"tea","valid_from":"2026-02-01","cost":0.012345}]`
  })
}

// ## One region and one year for each number

test "this year's invoice doesn't erase last year's" {
  with_shop(() => {
    _ = load_lines(["1001,1,2025-01-10,north,tea,100,1000"])
    refused =
      load_lines(["1002,1,2026-01-11,north,tea,1,11", "1001,1,2026-01-12,north,tea,100,1100"])
    expect verdict(refused) == "409 other_year"
    expect refused.text_at("error") == "invoice 1001 would be in more than one calendar year"
    expect count_lines(admin()) == 1 and count_lines(admin(), "period=2025") == 1

    expect load_lines(["2026-1001,1,2026-01-12,north,tea,100,1100"]).status() == 200
    report = admin().get("/bridge?base=2025&current=2026")
    expect report.int_at("total.base_cents.profit") == 600_00
    expect report.int_at("total.current_cents.profit") == 700_00
    expect report.json_at("total.effects_cents")
      == `{"price":10000,"cost":0,"volume":0,"mix":0,"launched":0,"dropped":0}`
  })
}

test "an invoice can't span two years in one file, or in two that are sent at once" {
  with_server(() => {
    load_catalog()
    lines = ["7,1,2025-12-31,north,tea,1,10", "7,2,2026-01-01,north,tea,1,10"]
    as_json = [
      `{"invoice":"7","line":1,"date":"2025-12-31","region":"north","product":"tea","quantity":1,"amount":10}`,
      `{"invoice":"7","line":2,"date":"2026-01-01","region":"north","product":"tea","quantity":1,"amount":10}`,
    ]
    expect verdict(load_lines(lines)) == "409 other_year"
    expect verdict(admin().post("/invoice-lines", "[{as_json.join(",")}]")) == "409 other_year"
    expect count_lines(admin()) == 0

    verdicts = tasks.map_index(2, at => verdict(load_lines([lines[at]])))
    expect verdicts.sorted() == ["200", "409 other_year"]
    expect count_lines(admin()) == 1
  })
}

test "a date can be corrected within its year, and moved to another after a delete" {
  with_server(() => {
    load_catalog()
    _ = load_lines(["8,1,2025-01-01,north,tea,1,10"])
    expect load_lines(["8,1,2025-12-31,north,tea,1,10"]).status() == 200
    expect count_lines(admin()) == 1 and count_lines(admin(), "period=2025-12") == 1
    expect verdict(load_lines(["8,1,2026-01-01,north,tea,1,10"])) == "409 other_year"
    expect admin().delete("/invoices/8").status() == 204
    expect load_lines(["8,1,2026-01-01,north,tea,1,10"]).status() == 200
  })
}

test "this year's rebate doesn't erase last year's, and an invoice may have its number" {
  with_server(() => {
    load_catalog()
    _ = scenes.load_rebates(["R1,2025-03-31,north,tea,50"])
    refused = scenes.load_rebates(["R1,2026-03-31,north,tea,70"])
    expect verdict(refused) == "409 other_year"
    expect refused.text_at("error") == "rebate R1 would be in more than one calendar year"
    expect admin().get("/bridge?base=2025&current=2026").int_at("total.base_cents.rebates") == 50_00
    expect load_lines(["R1,1,2026-03-31,south,tea,1,10"]).status() == 200
  })
}

test "an invoice takes no new line from another region or year" {
  with_server(() => {
    load_catalog()
    _ = load_lines(["1001,1,2025-01-10,north,tea,100,1000"])
    refused = load_lines(["1001,2,2025-01-10,south,tea,1,10"])
    expect verdict(refused) == "409 other_region"
    expect refused.text_at("error") == "invoice 1001 would be in more than one region"
    expect verdict(load_lines(["1001,2,2026-01-10,north,tea,1,10"])) == "409 other_year"
    expect verdict(load_lines(["1001,2,2026-01-10,south,tea,1,10"])) == "409 other_region"
    expect load_lines(["1001,2,2025-02-01,north,tea,1,10"]).status() == 200
  })
}

test "a bad row is reported before a clash, and any clash of regions before one of years" {
  with_server(() => {
    load_catalog()
    _ = load_lines(["A,1,2025-01-10,north,tea,1,10", "B,1,2025-01-10,north,tea,1,10"])
    clashes = "A,1,2026-01-10,north,tea,1,10\nB,2,2025-01-10,south,tea,1,10"
    expect load_lines([clashes]).text_at("error") == "invoice B would be in more than one region"
    for bad in [
      "A,1,2026-01-10,south,tea,1,10",
      "A,2,2025-01-10,west,tea,1,10",
      "A,2,2025-01-10,north,ham,1,10",
      "A,2,0000-01-10,north,tea,1,10",
      "..,1,2025-01-10,north,tea,1,10",
    ] {
      expect load_lines([clashes, bad]).status() == 400
    }

    _ = scenes.load_rebates(["R,2025-01-10,north,tea,1"])
    expect scenes.load_rebates(["R,0000-01-10,south,tea,1"]).status() == 400
  })
}

// Starts on what an earlier version could store: invoice 7 is sound, 8 is in two years, and 9 is in
// two regions as well.
fn with_split_invoices(scene: fn()) {
  inserts: Sql = """
    insert into region values ('north', 'North'), ('south', 'South');
    insert into category values ('drink', 'Drink', null);
    insert into product values ('tea', 'Tea', 'drink');
    insert into unit_cost values ('tea', '2025-01-01', 4);
    insert into invoice_line values
      ('7', 1, '2024-01-01', 'north', 'tea', 1, 10), ('7', 3, '2024-12-31', 'north', 'tea', 1, 10),
      ('8', 1, '2023-12-31', 'north', 'tea', 1, 10), ('8', 2, '2024-01-01', 'north', 'tea', 1, 10),
      ('9', 1, '2025-01-01', 'north', 'tea', 1, 10), ('9', 2, '2026-01-01', 'south', 'tea', 1, 10);
    insert into rebate values ('8', '2024-01-01', 'south', 'tea', 10)
    """
  test_db.run(main.main, database.Migrations.steps[..12], inserts: [inserts], scene)
}

test "a number that's already in several regions or years is kept, and refused until it's deleted" {
  with_split_invoices(() => {
    expect count_lines(admin()) == 6
    report = admin().get("/bridge/regions?base=2025&current=2026")
    expect report.int_at("total.base_cents.profit") == 6_00
    expect report.int_at("regions.0.effects_cents.dropped") == -6_00
    expect report.int_at("regions.1.effects_cents.launched") == 6_00

    expect load_lines(["10,1,2025-01-01,north,tea,1,10"]).status() == 200
    expect verdict(load_lines(["8,1,2023-12-31,north,tea,1,10"])) == "409 other_year"
    expect verdict(load_lines(["9,1,2025-01-01,north,tea,1,10"])) == "409 other_region"
    expect admin().delete("/invoices/9").status() == 204
    expect count_lines(admin()) == 5
    expect load_lines(["9,1,2025-01-01,north,tea,1,10"]).status() == 200
  })
}

test "an invoice from before the upgrade keeps to its region and year" {
  with_split_invoices(() => {
    expect verdict(load_lines(["7,2,2024-06-01,south,tea,1,10"])) == "409 other_region"
    expect verdict(load_lines(["7,2,2025-06-01,north,tea,1,10"])) == "409 other_year"
    expect load_lines(["7,2,2024-06-01,north,tea,1,10"]).status() == 200
  })
}

test "a line that's loaded while its invoice is deleted either goes too, or holds the number" {
  set_time_limit(120s)
  with_server(() => {
    load_catalog()
    _ = load_lines(["A,1,2025-01-10,north,tea,1,10"])
    statuses = simulate(only: [], () => tasks.map_index(2, at => {
      if at == 0 {
        load_lines(["A,2,2025-01-10,north,tea,1,10"]).status()
      } else {
        admin().delete("/invoices/A").status()
      }
    }))

    expect statuses == [200, 204]
    expected = if count_lines(admin()) == 0 { "200" } else { "409 other_region" }
    expect verdict(load_lines(["A,3,2025-01-10,south,tea,1,10"])) == expected
  })
}

// ## A plain model of the numbers

// There are few of each, so that drawn rows often meet.
type Document = invoice | rebate
type SomeNumber = Int where 6 <= it <= 9
type SomeLine = Int where 1 <= it <= 2
type SomeRegion = north | south

table SomeDay   | date: Str {
  first_of_2024 | "2024-01-01"
  last_of_2024  | "2024-12-31"
  first_of_2025 | "2025-01-01"
}

data Drawn { number: SomeNumber, line: SomeLine, day: SomeDay, region: SomeRegion, amount: u8 }
type DrawnFile = List<Drawn> where it.size <= 3
type Step = send(Document, DrawnFile) | delete(Document, SomeNumber)
type Steps = List<Step> where it.size <= 8

fn Document.send(self, file: [Drawn]) -> scenarios.Reply {
  rows = file
    .map(row => match self {
      :invoice => "{row.number},{row.line},{row.day.date},{row.region},tea,1,{row.amount}"
      :rebate => "{row.number},{row.day.date},{row.region},tea,{row.amount}"
    })
    .join("\n")

  if self is :invoice { load_lines([rows]) } else { scenes.load_rebates([rows]) }
}

data Kept { document: Document, number: Text, line: Int?, date: Text, region: Text, cents: Int }

fn Document.kept(self, row: Drawn) -> Kept {
  Kept {
    document: self,
    number: "{row.number}",
    line: if self is :invoice { row.line } else { none },
    date: row.day.date,
    region: row.region.name,
    cents: Int(row.amount) * 100,
  }
}

fn all_kept() -> Set<Kept> {
  var kept = Set<Kept>()
  for line in json.decode<List<InvoiceLine>>(admin().get("/invoice-lines").json_at("items")) {
    kept.add(Kept {
      document: :invoice,
      number: line.invoice,
      line: line.line,
      date: "{line.date}",
      region: line.region,
      cents: line.amount.units,
    })
  }

  for rebate in json.decode<List<Rebate>>(admin().get("/rebates").json_at("items")) {
    kept.add(Kept {
      document: :rebate,
      number: rebate.rebate,
      line: none,
      date: "{rebate.date}",
      region: rebate.region,
      cents: rebate.amount.units,
    })
  }

  kept
}

fn Kept.has_number_of(self, other: Kept) -> Bool {
  @document == other.document and @number == other.number
}

// The numbers in `file` that have a row in `stored` or in `file` which differs from theirs.
fn clashing(file: [Kept], stored: Set<Kept>, differ: fn(Kept, Kept) -> Bool) -> List<Text> {
  rows = stored.keys() + file
  file
    .filter(row => rows.any(other => row.has_number_of(other) and differ(row, other)))
    .map(row => row.number)
}

// Returns the verdict on a file, and the numbers that the reply may name.
fn model_load(edit stored: Set<Kept>, file: [Kept]) -> (Text, List<Text>) {
  if Set.of(file.map(row => (row.number, row.line))).size < file.size {
    return ("400 repeated", [])
  }

  by_region = clashing(file, stored, (one, other) => one.region != other.region)
  if not by_region.is_empty() { return ("409 other_region", by_region) }
  by_year = clashing(file, stored, (one, other) => one.date[..4] != other.date[..4])
  if not by_year.is_empty() { return ("409 other_year", by_year) }

  stored.retain(kept => not file.any(row => row.has_number_of(kept) and row.line == kept.line))
  stored.extend(file)
  ("200", [])
}

test "no load changes or adds to a number of another region or year, and any other loads" (
  steps: Steps,
) {
  set_time_limit(120s)
  with_split_invoices(() => {
    var stored = all_kept()
    for step in steps {
      match step {
        :send(document, file) => {
          (expected, numbers) = model_load(edit stored, file.map(row => document.kept(row)))
          reply = document.send(file)
          expect verdict(reply) == expected
          if reply.status() == 409 {
            expect numbers.any(number => reply.text_at("error").starts_with("{document} {number} "))
          }
        }
        :delete(document, number) => {
          _ = admin().delete("/{document}s/{number}")
          stored.retain(kept => kept.document != document or kept.number != "{number}")
        }
      }

      expect all_kept() == stored
    }
  })
}

test "of files sent at once with one number, just those of one region and year load" {
  document = each(Document.all)
  with_server(() => {
    load_catalog()
    rows = [
      Drawn { number: 7, line: 1, day: :last_of_2024, region: :north, amount: 1 },
      Drawn { number: 7, line: 2, day: :last_of_2024, region: :south, amount: 2 },
      Drawn { number: 7, line: 2, day: :first_of_2025, region: :north, amount: 3 },
      Drawn { number: 7, line: 1, day: :first_of_2025, region: :south, amount: 4 },
    ]
    statuses = tasks.map_index(rows.size, at => document.send([rows[at]]).status())
    expect statuses.sorted() == [200, 409, 409, 409]
    for at, status in statuses {
      if status == 200 { expect all_kept() == Set.of([document.kept(rows[at])]) }
    }
  })
}

// ## Agreements

fn agreement_numbers(query: Str = "") -> List<Text> {
  json.decode<List<Agreement>>(admin().get("/agreements?{query}").json_at("items"))
    .map(row => row.agreement)
}

test "a file with a bad agreement stores none, and gets 400 before any 409" {
  with_server(() => {
    load_catalog()
    _ = scenes.load_agreements(["A,north,hot,,2026-Q1,50"])
    for bad in [
      "C,north,hot,tea,2026-Q1,50",
      "C,north,,,2026-Q1,50",
      "C,north,cold,,2026-Q1,50",
      "C,north,,ham,2026-Q1,50",
      "C,west,hot,,2026-Q1,50",
      "C,north,hot,,2026-13,50",
      "C,north,hot,,0000,50",
      "C,north,hot,,2026-02-01..2026-01-31,50",
      "C,north,hot,,2026-Q1,0.001",
      "C,north,hot,,2026-Q1,-1000000000000.01",
    ] {
      expect scenes.load_agreements(["B,north,hot,,2026-Q1,50", bad]).status() == 400
      expect scenes.load_agreements(["A,south,hot,,2026-Q1,50", bad]).status() == 400
    }

    expect agreement_numbers() == ["A"]
  })
}

test "the faults in a file of agreements are reported by their kind, and not by their row" {
  with_one_sale(() => {
    rows = [
      "E,north,,ham,2026,1", "D,west,,tea,2026,1", "C,north,drink,tea,2026,1",
      "B,north,,tea,2026,1", "B,north,,tea,2026,2", "..,north,,tea,2026,1",
    ]
    expect_refusal(scenes.load_agreements(rows), "400 odd_code", `".."`)
    expect_refusal(scenes.load_agreements(rows[..5]), "400 repeated", "agreement B ")
    expect_refusal(scenes.load_agreements(rows[..3]), "400 category_or_product", "agreement C ")
    expect_refusal(scenes.load_agreements(rows[..2]), "400 unknown", "region west")
    expect_refusal(scenes.load_agreements(rows[..1]), "400 unknown", "product ham")
    expect agreement_numbers() == []
  })
}

test "an agreement keeps to its region and the year that it starts in, and has its own numbers" {
  with_server(() => {
    load_catalog()
    _ = load_lines(["A8,1,2020-01-01,south,tea,1,1"])
    _ = scenes.load_rebates(["A8,2020-01-01,south,tea,1"])
    expect scenes.load_agreements(["A8,north,hot,,2026-Q1,50"]).status() == 200
    expect verdict(scenes.load_agreements(["A8,south,hot,,2026-Q1,50"])) == "409 other_region"
    expect verdict(scenes.load_agreements(["A8,south,hot,,2027-Q1,50"])) == "409 other_region"
    expect verdict(scenes.load_agreements(["A8,north,hot,,2027-Q1,50"])) == "409 other_year"
    expect scenes.load_agreements(["A8,north,hot,,2025-12-31..2026-03-31,50"]).text_at("error")
      == "agreement A8 would be in more than one calendar year"

    expect scenes.load_agreements(["A8,north,hot,,2026-12-01..2027-02-28,50"]).status() == 200
    expect agreement_numbers("period=2027") == ["A8"]
    expect agreement_numbers("period=2026-Q1") == []
  })
}

test "of agreements sent at once with one number, just one region and year loads" {
  with_server(() => {
    load_catalog()
    rows = ["A,north,,tea,2025,1", "A,south,,tea,2025,2", "A,north,,tea,2026,3", "A,,,tea,2025,4"]
    statuses = tasks.map_index(rows.size, at => scenes.load_agreements([rows[at]]).status())
    expect statuses.sorted() == [200, 409, 409, 409]
    for at, status in statuses {
      expect (admin().get("/agreements").json_at("items.0.amount") == "{at + 1}.00")
        == (status == 200)
    }
  })
}

test "a company-wide agreement is listed under every region, and its number keeps to the company" {
  with_server(() => {
    load_catalog()
    expect scenes.load_agreements(["C6,,,tea,2026-Q1,9", "A6,north,,tea,2026-Q1,10"]).status()
      == 200
    expect scenes.load_agreements(["C6,,,tea,2026-Q1,10"]).status() == 200
    expect agreement_numbers() == ["A6", "C6"] and agreement_numbers("region=north") == ["A6", "C6"]
    expect admin().get("/agreements?region=south").json_at("items")
      == `[{"agreement":"C6","product":"tea","period":"2026-01-01..2026-03-31","amount":10.00}]`
    expect agreement_numbers("region=north&period=2027") == []

    before = admin().get("/agreements").body
    expect verdict(scenes.load_agreements(["C6,north,,tea,2026-Q1,10"])) == "409 other_region"
    expect verdict(scenes.load_agreements(["A6,,,tea,2026-Q1,10"])) == "409 other_region"
    expect verdict(scenes.load_agreements(["A6,,,tea,2027-Q1,10"])) == "409 other_region"
    expect verdict(scenes.load_agreements(["C6,,,tea,2027-Q1,10"])) == "409 other_year"
    expect admin().get("/agreements").body == before

    expect admin().delete("/agreements/C6").status() == 204
    expect agreement_numbers() == ["A6"]
  })
}

test "only an agreement may have no region, which JSON leaves out or gives as null" {
  with_server(() => {
    load_catalog()
    expect scenes.load_rebates(["R,2026-01-10,,tea,1"]).status() == 400
    expect load_lines(["N,1,2026-01-10,,tea,1,1"]).status() == 400
    expect scenes.load_agreements(["C,,,,2026,1"]).status() == 400

    terms = `"product":"tea","period":"2026","amount":1`
    file = "[\{\"agreement\":\"C\",{terms}}, \{\"agreement\":\"D\",\"region\":null,{terms}}]"
    expect admin().post("/agreements", file).status() == 200
    expect agreement_numbers("region=south") == ["C", "D"]
  })
}

test "a manager lists a company-wide agreement without its amount" {
  with_server(() => {
    load_catalog()
    _ = scenes.load_agreements(["A,north,,tea,2026,1", "B,south,,tea,2026,2", "C,,hot,,2026,3"])
    mo = scenes.add_manager("mo", "north")
    for query in ["", "region=north", "period=2026-05"] {
      page = mo.get("/agreements?{query}")
      expect page.int_at("items.size") == 2 and page.json_at("items.0.amount") == "1.00"
      expect page.json_at("items.1")
        == `{"agreement":"C","category":"hot","period":"2026-01-01..2026-12-31"}`
    }
  })
}

test "agreements are listed by region, and by any overlap with a period" {
  with_server(() => {
    load_catalog()
    _ = scenes.load_agreements([
      "B,south,hot,,2026-Q2,1", "A,north,,tea,2026-Q1,1", "C,north,,tea,0001-01-01..9999-12-31,1",
    ])
    expect agreement_numbers("region=north") == ["A", "C"]
    expect agreement_numbers("period=2026-03-31..2026-04-01") == ["A", "B", "C"]
    expect agreement_numbers("period=2026-03") == ["A", "C"]
    expect agreement_numbers("period=2026-04") == ["B", "C"]
    expect agreement_numbers("period=2026-04&region=south") == ["B"]
  })
}

test "whatever an agreement names can't be deleted until it is" {
  with_server(() => {
    load_catalog()
    _ = scenes.load("/categories", "code,name,parent", ["gifts,Gifts,"])
    _ = scenes.load_agreements(["A8,north,gifts,,2026-Q1,50", "A9,north,,jam,2026-Q1,50"])
    named = ["/categories/gifts", "/products/jam", "/regions/north"]
    for path in named { expect admin().delete(path).status() == 409 }
    for number in ["A8", "A9"] {
      expect admin().delete("/agreements/{number}").status() == 204
    }

    expect admin().delete("/agreements/A8").status() == 404
    for path in named { expect admin().delete(path).status() == 204 }
  })
}
