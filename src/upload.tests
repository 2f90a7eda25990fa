import keys
import server/scenarios { Reply }
import ./scenes {
  admin, line_header, load, load_catalog, sales_in, verdict, with_one_sale, with_server, with_shop,
}

with scenarios
with keys.Keys, KeyChecks = scenes.fake_keys()

fn expect_unknown_column(reply: Reply, column: Str) {
  expect verdict(reply) == "400 unknown_column"
  expect reply.text_at("error") == "the column \"{column}\" is unknown, and isn't named in ?ignore="
}

test "a spare column is refused until it's named" {
  with_server(() => {
    load_catalog()
    header = "{line_header},customer,currency"
    rows = ["1,1,2026-01-10,north,tea,1,15000,Aiko,JPY"]
    expect_unknown_column(load("/invoice-lines", header, rows), "customer")
    expect_unknown_column(load("/invoice-lines?ignore=customer", header, rows), "currency")
    expect verdict(load("/invoice-lines?ignore=customer,currency,amount", header, rows))
      == "400 own_column"
    expect admin().get("/invoice-lines").int_at("items.size") == 0
    expect load("/invoice-lines?ignore=customer,currency,notes", header, rows).body
      == `{"loaded":1}`
    expect load("/invoice-lines?ignore=customer&ignore=currency", header, rows).status() == 200
  })
}

test "a file of products doesn't load as regions, even if it has no rows" {
  with_server(() => {
    load_catalog()
    expect_unknown_column(load("/regions", "code,name,category", ["tea,Tea,hot"]), "category")
    expect_unknown_column(load("/regions", "code,name,category", []), "category")
    expect admin().get("/regions").json_at("items")
      == `[{"code":"north","name":"North"},{"code":"south","name":"South"}]`
  })
}

test "a header is checked as it's read, with its padding, quotes and unnamed columns" {
  with_server(() => {
    for header in ["\u{feff}code,name,,", "\n code,\tname , ,", `"code","name","",`] {
      expect load("/regions", header, ["n,North, \t,"]).status() == 200
      expect_unnamed(load("/regions", header, ["n,North,a,b"]), header.lines().size + 1)
    }

    expect_unknown_column(load("/regions", "\u{feff}\ncode,,name, \tnote ", []), "note")
    expect_unknown_column(load("/regions", "code,name,name\u{a0}", []), "name\u{a0}")
    expect_unknown_column(load("/regions", "code,Name", []), "Name")
    expect load("/regions?ignore=sold+by", "code,name, sold by", ["n,North,Al"]).status() == 200
    expect load("/regions", ",,\ncode,name,note", ["n,North,a"]).status() == 400
    expect load("/regions", `code,"name`, []).status() == 400
    expect load("/regions", "", []).status() == 400
  })
}

test "JSON refuses an unknown field, whatever is ignored" {
  with_server(() => {
    region = `[{"code":"n","name":"North"}]`
    with_note = `[{"code":"n","name":"North","note":"a"}]`
    expect admin().post("/regions?ignore=note", with_note).status() == 400
    expect verdict(admin().post("/regions?ignore=name", region)) == "400 own_column"
    expect admin().post("/regions?ignore=note", region).status() == 200
  })
}

table Route     | path: Str        | header: Str                                       | row: Str {
  regions       | "/regions"       | "code,name"                                       | "x,X"
  categories    | "/categories"    | "code,name,parent"                                | "x,X,hot"
  products      | "/products"      | "code,name,category"                              | "x,X,hot"
  unit_costs    | "/unit-costs"    | "product,valid_from,cost"                         | "tea,2026-01-01,1"
  invoice_lines | "/invoice-lines" | line_header                                       | "X,1,2026-01-01,north,tea,1,1"
  rebates       | "/rebates"       | "rebate,date,region,product,amount"               | "X,2026-01-01,north,tea,1"
  agreements    | "/agreements"    | "agreement,region,category,product,period,amount" | "X,north,,tea,2026,1"
}

// Some of these are a route's own, and others only look like one, or like each other.
table Heading    | spelling: Str {
  note           | "note"
  notes          | "notes"
  capital_note   | "Note"
  amount         | "amount"
  capital_amount | "Amount"
  category       | "category"
  parent         | "parent"
  empty          | ""
}

type Spares = List<(Heading, u8)> where it.size <= 3
type Headings = List<Heading> where it.size <= 5

test "every load skips just the columns that it's told to, and an unnamed first one" (
  spares: Spares,
  ignored: Headings,
) {
  set_time_limit(120s)
  with_server(() => {
    load_catalog()
    skipped: List<Text> = ignored.map(heading => "{heading.spelling}")
    for route in Route.all {
      own: List<Text> = route.header.split(',').map(name => "{name}")
      var header = copy own, row: List<Text> = route.row.split(',').map(cell => "{cell}")
      for (heading, place) in spares {
        if header.has(heading.spelling) { continue }
        at = Int(place) % (header.size + 1)
        header.insert(at, heading.spelling)
        row.insert(at, "spare")
      }

      before = admin().get(route.path).body
      reply = load("{route.path}?ignore={skipped.join(",")}", header.join(","), [row.join(",")])
      unknown = header.filter(name => name != "" and not own.has(name) and not skipped.has(name))
      if own.any(name => skipped.has(name)) {
        expect verdict(reply) == "400 own_column"
      } else if unknown is [leftmost, ..] {
        expect_unknown_column(reply, leftmost)
      } else if header[1..].has("") {
        expect_unnamed(reply, 2)
      } else {
        expect reply.body == `{"loaded":1}`
      }

      expect (admin().get(route.path).body == before) == (reply.status() == 400)
    }
  })
}

// ## Columns with no name

fn expect_unnamed(reply: Reply, line: Int) {
  expect verdict(reply) == "400 unnamed_column"
  expect reply.text_at("error").ends_with("on line {line}")
}

test "an amount doesn't lose what follows its comma to a column with no name" {
  with_shop(() => {
    first = "S,1,2026-02-10,north,tea,1,10,"
    for path in ["/invoice-lines", "/invoice-lines?ignore=", "/invoice-lines?ignore=,+"] {
      expect_unnamed(
        load(path, "{line_header},", [first, "T,1,2026-02-10,north,tea,100,1,250.00"]),
        3,
      )
    }

    expect admin().get("/invoice-lines").int_at("items.size") == 0
    mended = "T,1,2026-02-10,north,tea,100,1250.00,"
    expect load("/invoice-lines", "{line_header},", [first, mended]).status() == 200
    expect sales_in("2026-02") == 1260_00
    expect load("/invoice-lines", ",{line_header}", ["0,U,1,2026-02-10,north,tea,1,10"]).status()
      == 200
    expect sales_in("2026-02") == 1270_00
  })
}

test "an unknown column comes before a cell with no column, and that before a bad value" {
  with_one_sale(() => {
    (header, rows) = ("code,name,,note", [",East,,a", "west,West,x,b"])
    expect_unknown_column(load("/regions", header, rows), "note")
    expect_unnamed(load("/regions?ignore=note", header, rows), 3)
    empty_code = load("/regions?ignore=note", header, [rows[0], "west,West,,b"])
    expect empty_code.status() == 400 and empty_code.contains("line 2")
    expect empty_code.contains("must have 1 to 100 characters")
    expect load("/regions?ignore=note", "code,name,note,note", ["west,West,a,b"]).status() == 400
    expect admin().get("/regions").int_at("items.size") == 2
  })
}

test "a row of the wrong length is refused under an unnamed column too" {
  with_server(() => {
    expect_unnamed(load("/regions", "code,name,", ["n,Far, North,"]), 2)
    for row in ["n,North", "n,North,,x", "n,North,{",".repeat(99)}x", `n,"North,x`] {
      expect verdict(load("/regions", "code,name,", [row])) == "400"
    }
  })
}

test "the line that's named is the file's, counting blank ones and those inside quotes" {
  with_server(() => {
    expect_unnamed(load("/regions", "\ncode,name,", ["n,\"Far\nNorth\",", "", "s,South,x"]), 6)
  })
}

table Cell | spelling: Str | is_blank: Bool {
  zero     | "0"           | false
  no_break | "\u{a0}"      | false
  line_end | "\"\n\""      | false
  empty    | ""            | true
  padding  | " \t"         | true
  quoted   | `" "`         | true
}

// With row numbers, the first column has no name either.
test "in every load, only the first column may have no name and a cell that isn't blank" {
  has_row_numbers = each(false, true)
  with_server(() => {
    load_catalog()
    for route in Route.all {
      var names: List<Text> = route.header.split(',').map(name => "{name}")
      var cells: List<Text> = route.row.split(',').map(cell => "{cell}")
      if has_row_numbers { (names, cells) = ([""] + names, ["1"] + cells) }
      for at in 0..=names.size {
        header = (names[..at] + [""] + names[at..]).join(",")
        for cell in Cell.all {
          row = (cells[..at] + ["{cell.spelling}"] + cells[at..]).join(",")
          reply = load(route.path, header, [row])
          is_lost = if at == 0 { has_row_numbers } else { not cell.is_blank }
          if is_lost { expect_unnamed(reply, 2) } else { expect reply.body == `{"loaded":1}` }
        }
      }
    }
  })
}
