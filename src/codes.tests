import json
import keys
import sql
import server/scenarios
import server/test_db
import ./database
import ./main
import ./samples { Upload, samples }
import ./scenes {
  admin, line_header, load, load_catalog, load_costs, load_lines, load_two_months, months, sales_in,
  verdict, with_one_sale, with_server, with_shop,
}

with scenarios
with keys.Keys, KeyChecks = scenes.fake_keys()

// Loads a row whose key has this code, and returns the verdict and the path that deletes the row.
fn load_with_code(sample: Upload, code: Str) -> (Text, Text) {
  row = sample.first.replace(`"x"`, `"X"`).replace(`"X"`, json.quote(code))
  list = if sample.path == "/invoice-lines" { "/invoices" } else { sample.path[..] }
  (verdict(admin().post(sample.path, "[{row}]")), "{list}/{code.percent_encode()}")
}

// ## Awkward codes

const awkward: List<Text> = [
  "",
  "a",
  ".",
  "..",
  "/",
  "\\",
  ";",
  "\t",
  "\u{7f}",
  "\u{a0}",
  "\u{3000}",
]

// A unit cost has no code of its own.
test "any code that loads can be deleted, and has no space at either end" {
  with_server(() => {
    load_two_months()
    for sample in samples.filter(sample => sample.path != "/unit-costs") {
      for code in [
        "2026/001",
        "A.1",
        "a..b",
        "v1./.x",
        "A\\1;2",
        "50% off?",
        "Thé\u{a0}vert",
        "茶",
      ] {
        (outcome, path) = load_with_code(sample, code)
        expect outcome == "200" and admin().delete(path).status() == 204
      }

      for code in awkward.flat_map(first => awkward.map(second => first + second)) {
        (outcome, path) = load_with_code(sample, code)
        if outcome.starts_with("400") { continue }
        expect admin().delete(path).status() == 204
        expect code == unicode.trim(code)
      }
    }
  })
}

test "an invoice number can't hide a space, or be one that couldn't be deleted" {
  with_server(() => {
    load_catalog()
    _ = load_lines(["A/1,1,2026-01-31,north,tea,1.5,3.00"])
    invoice = each("A/1\u{a0}", ".", "A\t1")
    expect load_lines(["{invoice},1,2026-01-31,north,tea,1.5,3.00"]).status() == 400
    expect admin().get("/invoice-lines").int_at("items.size") == 1
  })
}

// ## Invisible characters in a row's own code

// Each of Unicode's ranges of default ignorable characters has its ends here.
const invisible: Str = "\u{ad}\u{34f}\u{61c}\u{115f}\u{1160}\u{17b4}\u{17b5}\u{180b}\u{180f}\u{200b}\u{200f}\u{202a}\u{202e}\u{2060}\u{206f}\u{3164}\u{fe00}\u{fe0f}\u{feff}\u{ffa0}\u{fff0}\u{fff8}\u{1bca0}\u{1bca3}\u{1d173}\u{1d17a}\u{e0000}\u{e0fff}"

test "no kind of file takes a code with an invisible character, wherever that is" {
  with_server(() => {
    load_two_months()
    for sample in samples.filter(sample => sample.path != "/unit-costs") {
      before = admin().get(sample.path).body
      for char in invisible.chars {
        for code in ["{char}N1", "N{char}1", "N1{char}"] {
          expect load_with_code(sample, code).0 == "400 odd_code"
        }
      }

      expect admin().get(sample.path).body == before
    }
  })
}

test "an invisible character doesn't make a second invoice" {
  with_shop(() => {
    sale = "1,2026-02-10,north,tea,100,1000"
    expect load_lines(["N1,{sale}"]).status() == 200
    for number in ["N1\u{200b}", "N1\u{2060}", "\u{feff}N1", "N\u{ad}1"] {
      expect verdict(load_lines(["{number},{sale}"])) == "400 odd_code"
    }

    expect load("/invoice-lines", "\u{feff}{line_header}", ["N1,{sale}"]).status() == 200
    expect sales_in("2026-02") == 1000_00
    expect load_lines(["N 2,{sale}", "Nº3,{sale}"]).status() == 200
    expect load("/products", "code,name,category", ["chai,Ch\u{200d}ai,hot"]).status() == 200
  })
}

// ## References to a code

test "an invisible character is the reason given when it hides a known code" {
  with_shop(() => {
    expect verdict(load_lines(["N1,1,2026-02-10,north\u{200b},tea,1,10"])) == "400 odd_code"
    expect verdict(load_costs(["\u{feff}tea,2026-01-01,4"])) == "400 odd_code"
    expect verdict(load("/products", "code,name,category", ["x,X,h\u{ad}ot"])) == "400 odd_code"
  })
}

test "a report or an account that refers to such a code gets the same reason" {
  with_one_sale(() => {
    for query in ["region=north%E2%80%8B", "category=drink%E2%80%8B"] {
      expect verdict(admin().get("/bridge?{months}&{query}")) == "400 odd_code"
    }

    manager = "\{\"name\":\"mo\",\"role\":\"manager\",\"region\":\"north\u{200b}\"}"
    expect verdict(admin().post("/accounts", manager)) == "400 odd_code"
  })
}

// ## Codes that an earlier version stored

test "a stored code with an invisible character is listed, reported, referred to and deleted" {
  stored: Sql = """
    insert into region values ('north', 'North'), ('west' || chr(8203), 'West');
    insert into category values ('drink' || chr(8203), 'Drink', null);
    insert into product values ('tea', 'Tea', 'drink' || chr(8203));
    insert into unit_cost values ('tea', '2025-01-01', 4);
    insert into invoice_number values ('N1', 'north', 2026), ('N1' || chr(8203), 'north', 2026);
    insert into invoice_line select number, 1, '2026-02-10', 'north', 'tea', 100, 1000
      from invoice_number
    """
  test_db.run(main.main, database.Migrations.steps, inserts: [stored], () => {
    lines = admin().get("/invoice-lines")
    expect lines.text_at("items.0.invoice") == "N1"
    expect lines.text_at("items.1.invoice") == "N1\u{200b}"
    expect sales_in("2026-02") == 2000_00
    expect admin().delete("/invoices/N1%E2%80%8B").status() == 204
    expect sales_in("2026-02") == 1000_00

    expect load("/products", "code,name,category", ["cola,Cola,drink\u{200b}"]).status() == 200
    expect load_lines(["W1,1,2026-02-10,west\u{200b},tea,1,10"]).status() == 200
    query = "base=2025&current=2026&region=west%E2%80%8B&category=drink%E2%80%8B"
    expect admin().get("/bridge?{query}").int_at("total.current_cents.sales") == 10_00
  })
}
