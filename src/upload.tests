import keys
import server/scenarios { Reply }
import ./scenes { admin, load, load_catalog, verdict, with_server }

with scenarios
with keys.Keys, KeyChecks = scenes.fake_keys()

fn expect_unknown(reply: Reply, column: Str) {
  expect verdict(reply) == "400 unknown_column"
  expect reply.text_at("error") == "the column \"{column}\" is unknown, and isn't named in ?ignore="
}

test "a spare column is refused until it's named" {
  with_server(() => {
    load_catalog()
    header = "invoice,line,date,region,product,quantity,amount,customer,currency"
    rows = ["1,1,2026-01-10,north,tea,1,15000,Aiko,JPY"]
    expect_unknown(load("/invoice-lines", header, rows), "customer")
    expect_unknown(load("/invoice-lines?ignore=customer", header, rows), "currency")
    expect verdict(load("/invoice-lines?ignore=customer,currency,amount", header, rows))
      == "400 own_column"
    expect admin().get("/invoice-lines").int_at("items.size") == 0
    expect load("/invoice-lines?ignore=customer,currency,notes", header, rows).body
      == `{"loaded":1}`
    expect load("/invoice-lines?ignore=customer&ignore=currency", header, rows).status() == 200
  })
}

test "a file of products doesn't load as regions, even if it has no rows" {
  with_server(() => {
    load_catalog()
    expect_unknown(load("/regions", "code,name,category", ["tea,Tea,hot"]), "category")
    expect_unknown(load("/regions", "code,name,category", []), "category")
    expect admin().get("/regions").json_at("items")
      == `[{"code":"north","name":"North"},{"code":"south","name":"South"}]`
  })
}

test "a header is checked as it's read, with its padding, quotes and unnamed columns" {
  with_server(() => {
    for header in ["\u{feff}code,name,,", "\n code,\tname , ,", `"code","name","",`] {
      expect load("/regions", header, ["n,North,a,b"]).status() == 200
    }

    expect_unknown(load("/regions", "\u{feff}\ncode,,name, \tnote ", []), "note")
    expect_unknown(load("/regions", "code,name,name\u{a0}", []), "name\u{a0}")
    expect_unknown(load("/regions", "code,Name", []), "Name")
    expect load("/regions?ignore=sold+by", "code,name, sold by", ["n,North,Al"]).status() == 200
    expect load("/regions", ",,\ncode,name,note", ["n,North,a"]).status() == 400
    expect load("/regions", `code,"name`, []).status() == 400
    expect load("/regions", "", []).status() == 400
  })
}

test "JSON refuses an unknown field, whatever is ignored" {
  with_server(() => {
    region = `[{"code":"n","name":"North"}]`
    with_note = `[{"code":"n","name":"North","note":"a"}]`
    expect admin().post("/regions?ignore=note", with_note).status() == 400
    expect verdict(admin().post("/regions?ignore=name", region)) == "400 own_column"
    expect admin().post("/regions?ignore=note", region).status() == 200
  })
}

table Route     | path: Str        | header: Str                                        | row: Str {
  regions       | "/regions"       | "code,name"                                        | "x,X"
  categories    | "/categories"    | "code,name,parent"                                 | "x,X,hot"
  products      | "/products"      | "code,name,category"                               | "x,X,hot"
  unit_costs    | "/unit-costs"    | "product,valid_from,cost"                          | "tea,2026-01-01,1"
  invoice_lines | "/invoice-lines" | "invoice,line,date,region,product,quantity,amount" | "X,1,2026-01-01,north,tea,1,1"
  rebates       | "/rebates"       | "rebate,date,region,product,amount"                | "X,2026-01-01,north,tea,1"
  agreements    | "/agreements"    | "agreement,region,category,product,period,amount"  | "X,north,,tea,2026,1"
}

// Some of these are a route's own, and others only look like one, or like each other.
table Heading    | spelling: Str {
  note           | "note"
  notes          | "notes"
  capital_note   | "Note"
  amount         | "amount"
  capital_amount | "Amount"
  category       | "category"
  parent         | "parent"
  empty          | ""
}

type Spares = List<(Heading, u8)> where it.size <= 3
type Headings = List<Heading> where it.size <= 5

test "every load skips just the columns that it's told to, and those with no name" (
  spares: Spares,
  ignored: Headings,
) {
  set_time_limit(120s)
  with_server(() => {
    load_catalog()
    skipped: List<Text> = ignored.map(heading => "{heading.spelling}")
    for route in Route.all {
      own: List<Text> = route.header.split(',').map(name => "{name}")
      var header = copy own, row: List<Text> = route.row.split(',').map(cell => "{cell}")
      for (heading, place) in spares {
        if header.has(heading.spelling) { continue }
        at = Int(place) % (header.size + 1)
        header.insert(at, heading.spelling)
        row.insert(at, "spare")
      }

      before = admin().get(route.path).body
      reply = load("{route.path}?ignore={skipped.join(",")}", header.join(","), [row.join(",")])
      unknown = header.filter(name => name != "" and not own.has(name) and not skipped.has(name))
      if own.any(name => skipped.has(name)) {
        expect verdict(reply) == "400 own_column"
      } else if unknown is [leftmost, ..] {
        expect_unknown(reply, leftmost)
      } else {
        expect reply.body == `{"loaded":1}`
      }

      expect (admin().get(route.path).body == before) == (reply.status() == 400)
    }
  })
}
