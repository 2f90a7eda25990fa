import json
import keys
import tasks
import server/scenarios
import server/test_db
import /src/database
import /src/main
import /src/scenes {
  admin, count_lines, load_catalog, load_lines, load_rebates, verdict, with_server, with_shop,
}
import ./invoices { InvoiceLine }
import ./rebates { Rebate }

with scenarios
with keys.Keys, KeyChecks = scenes.fake_keys()

test "this year's invoice doesn't erase last year's" {
  with_shop(() => {
    _ = load_lines(["1001,1,2025-01-10,north,tea,100,1000"])
    refused =
      load_lines(["1002,1,2026-01-11,north,tea,1,11", "1001,1,2026-01-12,north,tea,100,1100"])
    expect verdict(refused) == "409 other_year"
    expect refused.text_at("error") == "invoice 1001 would be in more than one calendar year"
    expect count_lines(admin()) == 1 and count_lines(admin(), "period=2025") == 1

    expect load_lines(["2026-1001,1,2026-01-12,north,tea,100,1100"]).status() == 200
    report = admin().get("/bridge?base=2025&current=2026")
    expect report.int_at("total.base_cents.profit") == 600_00
    expect report.int_at("total.current_cents.profit") == 700_00
    expect report.json_at("total.effects_cents")
      == `{"price":10000,"cost":0,"volume":0,"mix":0,"launched":0,"dropped":0}`
  })
}

test "an invoice can't span two years in one file, or in two that are sent at once" {
  with_server(() => {
    load_catalog()
    lines = ["7,1,2025-12-31,north,tea,1,10", "7,2,2026-01-01,north,tea,1,10"]
    as_json = [
      `{"invoice":"7","line":1,"date":"2025-12-31","region":"north","product":"tea","quantity":1,"amount":10}`,
      `{"invoice":"7","line":2,"date":"2026-01-01","region":"north","product":"tea","quantity":1,"amount":10}`,
    ]
    expect verdict(load_lines(lines)) == "409 other_year"
    expect verdict(admin().post("/invoice-lines", "[{as_json.join(",")}]")) == "409 other_year"
    expect count_lines(admin()) == 0

    verdicts = tasks.map_index(2, at => verdict(load_lines([lines[at]])))
    expect verdicts.sorted() == ["200", "409 other_year"]
    expect count_lines(admin()) == 1
  })
}

test "a date can be corrected within its year, and moved to another after a delete" {
  with_server(() => {
    load_catalog()
    _ = load_lines(["8,1,2025-01-01,north,tea,1,10"])
    expect load_lines(["8,1,2025-12-31,north,tea,1,10"]).status() == 200
    expect count_lines(admin()) == 1 and count_lines(admin(), "period=2025-12") == 1
    expect verdict(load_lines(["8,1,2026-01-01,north,tea,1,10"])) == "409 other_year"
    expect admin().delete("/invoices/8").status() == 204
    expect load_lines(["8,1,2026-01-01,north,tea,1,10"]).status() == 200
  })
}

test "this year's rebate doesn't erase last year's, and an invoice may have its number" {
  with_server(() => {
    load_catalog()
    _ = load_rebates(["R1,2025-03-31,north,tea,50"])
    refused = load_rebates(["R1,2026-03-31,north,tea,70"])
    expect verdict(refused) == "409 other_year"
    expect refused.text_at("error") == "rebate R1 would be in more than one calendar year"
    expect admin().get("/bridge?base=2025&current=2026").int_at("total.base_cents.rebates") == 50_00
    expect load_lines(["R1,1,2026-03-31,south,tea,1,10"]).status() == 200
  })
}

test "an invoice takes no new line from another region or year" {
  with_server(() => {
    load_catalog()
    _ = load_lines(["1001,1,2025-01-10,north,tea,100,1000"])
    refused = load_lines(["1001,2,2025-01-10,south,tea,1,10"])
    expect verdict(refused) == "409 other_region"
    expect refused.text_at("error") == "invoice 1001 would be in more than one region"
    expect verdict(load_lines(["1001,2,2026-01-10,north,tea,1,10"])) == "409 other_year"
    expect verdict(load_lines(["1001,2,2026-01-10,south,tea,1,10"])) == "409 other_region"
    expect load_lines(["1001,2,2025-02-01,north,tea,1,10"]).status() == 200
  })
}

test "a bad row is reported before a clash, and any clash of regions before one of years" {
  with_server(() => {
    load_catalog()
    _ = load_lines(["A,1,2025-01-10,north,tea,1,10", "B,1,2025-01-10,north,tea,1,10"])
    clashes = "A,1,2026-01-10,north,tea,1,10\nB,2,2025-01-10,south,tea,1,10"
    expect load_lines([clashes]).text_at("error") == "invoice B would be in more than one region"
    for bad in [
      "A,1,2026-01-10,south,tea,1,10",
      "A,2,2025-01-10,west,tea,1,10",
      "A,2,2025-01-10,north,ham,1,10",
      "A,2,0000-01-10,north,tea,1,10",
      "..,1,2025-01-10,north,tea,1,10",
    ] {
      expect load_lines([clashes, bad]).status() == 400
    }

    _ = load_rebates(["R,2025-01-10,north,tea,1"])
    expect load_rebates(["R,0000-01-10,south,tea,1"]).status() == 400
  })
}

// Starts on what an earlier version could store: invoice 7 is sound, 8 is in two years, and 9 is in
// two regions as well.
fn with_split_invoices(scene: fn()) {
  inserts: Sql = """
    insert into region values ('north', 'North'), ('south', 'South');
    insert into category values ('drink', 'Drink', null);
    insert into product values ('tea', 'Tea', 'drink');
    insert into unit_cost values ('tea', '2025-01-01', 4);
    insert into invoice_line values
      ('7', 1, '2024-01-01', 'north', 'tea', 1, 10), ('7', 3, '2024-12-31', 'north', 'tea', 1, 10),
      ('8', 1, '2023-12-31', 'north', 'tea', 1, 10), ('8', 2, '2024-01-01', 'north', 'tea', 1, 10),
      ('9', 1, '2025-01-01', 'north', 'tea', 1, 10), ('9', 2, '2026-01-01', 'south', 'tea', 1, 10);
    insert into rebate values ('8', '2024-01-01', 'south', 'tea', 10)
    """
  test_db.run(main.main, database.Migrations.steps[..12], inserts: [inserts], scene)
}

test "a number that's already in several regions or years is kept, and refused until it's deleted" {
  with_split_invoices(() => {
    expect count_lines(admin()) == 6
    report = admin().get("/bridge/regions?base=2025&current=2026")
    expect report.int_at("total.base_cents.profit") == 6_00
    expect report.int_at("regions.0.effects_cents.dropped") == -6_00
    expect report.int_at("regions.1.effects_cents.launched") == 6_00

    expect load_lines(["10,1,2025-01-01,north,tea,1,10"]).status() == 200
    expect verdict(load_lines(["8,1,2023-12-31,north,tea,1,10"])) == "409 other_year"
    expect verdict(load_lines(["9,1,2025-01-01,north,tea,1,10"])) == "409 other_region"
    expect admin().delete("/invoices/9").status() == 204
    expect count_lines(admin()) == 5
    expect load_lines(["9,1,2025-01-01,north,tea,1,10"]).status() == 200
  })
}

test "an invoice from before the upgrade keeps to its region and year" {
  with_split_invoices(() => {
    expect verdict(load_lines(["7,2,2024-06-01,south,tea,1,10"])) == "409 other_region"
    expect verdict(load_lines(["7,2,2025-06-01,north,tea,1,10"])) == "409 other_year"
    expect load_lines(["7,2,2024-06-01,north,tea,1,10"]).status() == 200
  })
}

test "a line that's loaded while its invoice is deleted either goes too, or holds the number" {
  set_time_limit(120s)
  with_server(() => {
    load_catalog()
    _ = load_lines(["A,1,2025-01-10,north,tea,1,10"])
    statuses = simulate(only: [], () => tasks.map_index(2, at => {
      if at == 0 {
        load_lines(["A,2,2025-01-10,north,tea,1,10"]).status()
      } else {
        admin().delete("/invoices/A").status()
      }
    }))

    expect statuses == [200, 204]
    expected = if count_lines(admin()) == 0 { "200" } else { "409 other_region" }
    expect verdict(load_lines(["A,3,2025-01-10,south,tea,1,10"])) == expected
  })
}

// ## A plain model of the numbers

// There are few of each, so that drawn rows often meet.
type Document = invoice | rebate
type SomeNumber = Int where 6 <= it <= 9
type SomeLine = Int where 1 <= it <= 2
type SomeRegion = north | south

table SomeDay   | date: Str {
  first_of_2024 | "2024-01-01"
  last_of_2024  | "2024-12-31"
  first_of_2025 | "2025-01-01"
}

data Drawn { number: SomeNumber, line: SomeLine, day: SomeDay, region: SomeRegion, amount: u8 }
type DrawnFile = List<Drawn> where it.size <= 3
type Step = send(Document, DrawnFile) | delete(Document, SomeNumber)
type Steps = List<Step> where it.size <= 8

fn Document.send(self, file: [Drawn]) -> scenarios.Reply {
  rows = file
    .map(row => match self {
      :invoice => "{row.number},{row.line},{row.day.date},{row.region},tea,1,{row.amount}"
      :rebate => "{row.number},{row.day.date},{row.region},tea,{row.amount}"
    })
    .join("\n")

  if self is :invoice { load_lines([rows]) } else { load_rebates([rows]) }
}

data Kept { document: Document, number: Text, line: Int?, date: Text, region: Text, cents: Int }

fn Document.kept(self, row: Drawn) -> Kept {
  Kept {
    document: self,
    number: "{row.number}",
    line: if self is :invoice { row.line } else { none },
    date: row.day.date,
    region: row.region.name,
    cents: Int(row.amount) * 100,
  }
}

fn all_kept() -> Set<Kept> {
  var kept = Set<Kept>()
  for line in json.decode<List<InvoiceLine>>(admin().get("/invoice-lines").json_at("items")) {
    kept.add(Kept {
      document: :invoice,
      number: line.invoice,
      line: line.line,
      date: "{line.date}",
      region: line.region,
      cents: line.amount.units,
    })
  }

  for rebate in json.decode<List<Rebate>>(admin().get("/rebates").json_at("items")) {
    kept.add(Kept {
      document: :rebate,
      number: rebate.rebate,
      line: none,
      date: "{rebate.date}",
      region: rebate.region,
      cents: rebate.amount.units,
    })
  }

  kept
}

fn Kept.has_number_of(self, other: Kept) -> Bool {
  @document == other.document and @number == other.number
}

// The numbers in `file` that have a row in `stored` or in `file` which differs from theirs.
fn clashing(file: [Kept], stored: Set<Kept>, differ: fn(Kept, Kept) -> Bool) -> List<Text> {
  rows = stored.keys() + file
  file
    .filter(row => rows.any(other => row.has_number_of(other) and differ(row, other)))
    .map(row => row.number)
}

// Returns the verdict on a file, and the numbers that the reply may name.
fn model_load(edit stored: Set<Kept>, file: [Kept]) -> (Text, List<Text>) {
  if Set.of(file.map(row => (row.number, row.line))).size < file.size {
    return ("400 repeated", [])
  }

  by_region = clashing(file, stored, (one, other) => one.region != other.region)
  if not by_region.is_empty() { return ("409 other_region", by_region) }
  by_year = clashing(file, stored, (one, other) => one.date[..4] != other.date[..4])
  if not by_year.is_empty() { return ("409 other_year", by_year) }

  stored.retain(kept => not file.any(row => row.has_number_of(kept) and row.line == kept.line))
  stored.extend(file)
  ("200", [])
}

test "no load changes or adds to a number of another region or year, and any other loads" (
  steps: Steps,
) {
  set_time_limit(120s)
  with_split_invoices(() => {
    var stored = all_kept()
    for step in steps {
      match step {
        :send(document, file) => {
          (expected, numbers) = model_load(edit stored, file.map(row => document.kept(row)))
          reply = document.send(file)
          expect verdict(reply) == expected
          if reply.status() == 409 {
            expect numbers.any(number => reply.text_at("error").starts_with("{document} {number} "))
          }
        }
        :delete(document, number) => {
          _ = admin().delete("/{document}s/{number}")
          stored.retain(kept => kept.document != document or kept.number != "{number}")
        }
      }

      expect all_kept() == stored
    }
  })
}

test "of files sent at once with one number, just those of one region and year load" {
  document = each(Document.all)
  with_server(() => {
    load_catalog()
    rows = [
      Drawn { number: 7, line: 1, day: :last_of_2024, region: :north, amount: 1 },
      Drawn { number: 7, line: 2, day: :last_of_2024, region: :south, amount: 2 },
      Drawn { number: 7, line: 2, day: :first_of_2025, region: :north, amount: 3 },
      Drawn { number: 7, line: 1, day: :first_of_2025, region: :south, amount: 4 },
    ]
    statuses = tasks.map_index(rows.size, at => document.send([rows[at]]).status())
    expect statuses.sorted() == [200, 409, 409, 409]
    for at, status in statuses {
      if status == 200 { expect all_kept() == Set.of([document.kept(rows[at])]) }
    }
  })
}
