// Tests that cross the routes: who may use which, and what happens when callers overlap.
import sql
import tasks
import server/access_test { Customer }
import server/scenarios { kill, start }
import server/test_db
import server/two_worlds
import ./database
import ./samples { Upload, samples }
import ./scenes {
  add_analyst, add_manager, admin, line_header, load, load_agreements, load_costs, load_lines,
  load_rebates, load_two_months, months, post_csv, report_paths, verdict, with_server,
}

with scenarios
with Keys, KeyChecks = scenes.fake_keys()

const uploads: List<Text> = [
  "/regions", "/categories", "/products", "/invoice-lines", "/rebates", "/agreements",
  "/unit-costs",
]

test "a manager can't load or delete anything, or list the costs or the accounts" {
  with_server(() => {
    load_two_months()
    mo = add_manager("mo", "north")
    for path in uploads + ["/accounts", "/accounts/1/token"] {
      expect mo.post(path, "[]").status() == 403
    }

    for path in [
      "/regions/south", "/categories/food", "/products/jam", "/invoices/N1", "/rebates/R1",
      "/agreements/A1", "/unit-costs/tea/2026-01-01", "/accounts/2",
    ] {
      expect mo.delete(path).status() == 403
    }

    expect mo.get("/unit-costs").status() == 403 and mo.get("/accounts").status() == 403
  })
}

test "nothing that happens in another region changes what a manager sees" {
  with_server(() => {
    load_two_months()
    mo = add_manager("mo", "north")
    paths = report_paths.map(path => "{path}?{months}")
      + ["/invoice-lines", "/rebates", "/agreements"].map(path => "{path}?limit=1000")
    seen = paths.map(path => mo.get(path).body)
    expect paths.all(path => mo.get(path).status() == 200)

    // The first of these has no cost.
    expect load_lines(["S3,1,2025-01-01,south,tea,1,5", "S4,1,2026-02-02,south,cola,900,4000"])
        .status()
      == 200
    expect load_rebates(["R2,2026-01-02,south,tea,77"]).status() == 200

    // The second of these has nothing to share over.
    expect load_agreements(["A1,south,drink,,2026,9", "A2,south,,coffee,2026,9"]).status() == 200
    expect paths.map(path => mo.get(path).body) == seen
    for path in paths { expect mo.get("{path}&region=south").status() == 403 }
  })
}

// These rows don't go through the routes, since `two_worlds` tries each word that it sees in each
// input of each route.
fn with_northern_sales(scene: fn()) {
  inserts: Sql = """
    insert into region values ('north', 'North'), ('south', 'South');
    insert into category values ('drink', 'Drink', null);
    insert into product values ('tea', 'Tea', 'drink'), ('cola', 'Cola', 'drink');
    insert into unit_cost values ('tea', '2026-01-01', 1000);
    insert into invoice_line values
      ('N', 1, '2026-01-01', 'north', 'tea', 2, 3000), ('N', 2, '2026-02-01', 'north', 'tea', 3, 4000);
    insert into agreement values ('N', 'north', 'drink', null, '2026-01-01..2026-01-31', 1000),
      ('C', null, null, 'cola', '2026-01-01..2026-01-31', 1000)
    """
  test_db.run(main, database.Migrations.steps, inserts: [inserts], scene)
}

// In one world the south has a sale with no cost, a figure that's too large, and an agreement with
// nothing to share over. Each would stop a report that reached it. Its sale of cola is also all
// that the company-wide agreement has to share over.
test "no reply or refusal tells a manager about another region's sales" {
  set_time_limit(5m)
  two_worlds.run(with_northern_sales, worlds => {
    mo = add_manager("mo", "north")
    _ = worlds.secretly(owner: admin(), outsiders: [mo], () => {
      _ = load_agreements(["S,south,,cola,2026-02,1"])
      load_lines(["S,1,2026-01-01,south,cola,1,1", "S,2,2026-02-01,south,tea,1000000000000,1"])
    })

    // These get 409 if the row is in use, which only an analyst may learn.
    for path in ["/regions/south", "/categories/drink", "/products/cola"] { _ = mo.delete(path) }
    for path in uploads { _ = mo.post(path, "[]") }
    worlds.also_get(["N", "S", "C"].map(number => "/shares?agreement={number}"))
    worlds.also_get(report_paths.map(path => "{path}?{months}"))
  })
}

test "analysts who load the same file at once count it once, and no report sees half of it" {
  with_server(() => {
    load_two_months()
    analysts = [add_analyst("ann"), add_analyst("bo")]
    before = admin().get("/bridge/regions?{months}").body
    file = [line_header, "X,1,2026-01-20,north,tea,1,30", "Y,1,2026-02-20,south,tea,1,50"]

    replies = tasks.map_index(6, at => {
      if at < 2 {
        post_csv(analysts[at], "/invoice-lines", file)
      } else {
        admin().get("/bridge/regions?{months}")
      }
    })

    after = admin().get("/bridge/regions?{months}")
    expect replies.all(reply => reply.status() == 200)
    expect replies[2..].all(reply => reply.body == before or reply.body == after.body)
    expect after.int_at("total.change_cents") == -200_00
  })
}

test "each kind of file is saved whole or not at all, and sending it again changes nothing" {
  expect samples.map(sample => sample.path).sorted() == uploads.sorted()
  with_server(() => {
    load_two_months()
    for sample in samples {
      Upload { path, first, changed, other } = sample
      expect admin().post(path, "[{first}]").int_at("loaded") == 1
      before = admin().get(path)
      expect admin().post(path, "[{changed},{other},{first}]").text_at("code") == "repeated"
      expect admin().post(path, "[{changed},{other},\{}]").status() == 400
      expect admin().get(path).body == before.body

      expect admin().post(path, "[{changed},{other}]").int_at("loaded") == 2
      after = admin().get(path)
      expect after.int_at("items.size") == before.int_at("items.size") + 1
      expect after.body.contains(changed) and after.body.contains(other)
      expect admin().post(path, "[{other},{changed}]").int_at("loaded") == 2
      expect admin().get(path).body == after.body
    }
  })
}

test "a file that's refused after its rows were written leaves none of them" {
  with_server(() => {
    load_two_months()
    _ = load_agreements(["A1,north,,tea,2026,1"])
    before = uploads.map(path => admin().get(path).body)
    refusals = [
      load("/categories", "code,name,parent", ["new,New,", "drink,Renamed,hot"]),
      load("/categories", "code,name,parent", ["new,New,", "drink,Renamed,nowhere"]),
      load_lines([
        "X,1,2026-01-01,north,tea,1,1", "N1,1,2026-01-01,north,tea,1,1",
        "S1,1,2026-01-01,north,tea,1,1",
      ]),
      load_rebates(["X,2026-01-01,north,tea,1", "R1,2026-01-01,south,tea,1"]),
      load_agreements(["X,north,,tea,2026,1", "A1,south,,tea,2026,1"]),
    ]
    expect refusals.map(reply => reply.text_at("code"))
      == ["loop", "unknown", "other_region", "other_region", "other_region"]
    expect uploads.map(path => admin().get(path).body) == before
  })
}

test "what was loaded outlasts a restart" {
  with_server(() => {
    load_two_months()
    kill()
    start([])
    expect admin().get("/bridge?{months}").int_at("total.change_cents") == -220_00
  })
}

// Each region is a customer, whose manager mustn't reach another's rows.
fn set_up_region(name: Str) -> Customer {
  _ = load("/regions", "code,name", ["{name},{name}"])
  _ = load("/categories", "code,name,parent", ["drink,Drink,"])
  _ = load("/products", "code,name,category", ["tea,Tea,drink"])
  _ = load_costs(["tea,2026-01-01,1"])
  _ = load_lines(["{name},1,2026-01-01,{name},tea,2,9", "{name},2,2026-02-01,{name},tea,3,11"])
  _ = load_rebates(["{name}-1,2026-01-01,{name},tea,1", "{name}-2,2026-02-01,{name},tea,2"])
  _ = load_agreements(["{name}-a,{name},drink,,2026-Q1,3", "{name}-b,{name},,tea,2026-Q1,4"])

  _ = add_analyst("{name}'s analyst")
  manager = add_manager(name, name)
  for path in report_paths {
    _ = manager.get("{path}?{months}&region={name}&category=drink")
  }

  for path in ["/invoice-lines", "/rebates", "/agreements"] {
    _ = manager.get("{path}?period=2026{if path == "/agreements" { "" } else { "&product=tea" }}")
    _ = manager.get("{path}?after={manager.get("{path}?limit=1").text_at("next")}")
  }

  traced = "/shares?agreement={name}-a&period=2026&product=tea"
  _ = manager.get("{traced}&after={manager.get("{traced}&limit=1").text_at("next")}")

  Customer {
    people: [manager],
    staff: [admin()],
    staff_only: [
      "/accounts/*", "/unit-costs/*", "/invoices/*", "/rebates/:rebate*", "/agreements/:agreement*",
    ],
    refused: [(manager, "POST PUT PATCH DELETE /*")],
  }
}

// This finds each route by itself, including any that are added later.
test "each route keeps regions apart" {
  set_time_limit(5m)
  access_test.run(with_server, set_up_region, [
    :shared("/regions/*"),
    :shared("/categories/*"),
    :shared("/products/*"),
  ])
}
