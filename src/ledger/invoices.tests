import keys
import server/scenarios
import /src/scenes { add_manager, admin, count_lines, load_catalog, load_lines, with_server }

with scenarios
with keys.Keys, KeyChecks = scenes.fake_keys()

const north_line: Str = "A/1,1,2026-01-31,north,tea,1.5,3.00"
const south_line: Str = "B,1,2026-02-01,south,jam,-2,-7.25"

test "loading a line again replaces it, and an invoice can be deleted" {
  with_server(() => {
    load_catalog()
    expect load_lines([north_line, south_line]).int_at("loaded") == 2
    expect load_lines(["A/1,1,2026-01-30,north,cola,2,4.10", south_line]).int_at("loaded") == 2
    expect count_lines(admin()) == 2
    expect admin().get("/invoice-lines").json_at("items.0")
      == `{"invoice":"A/1","line":1,"date":"2026-01-30","region":"north","product":"cola","quantity":2.000,"amount":4.10}`
    expect admin().delete("/invoices/A%2F1").status() == 204
    expect count_lines(admin()) == 1
  })
}

test "one bad line keeps the whole file out" {
  with_server(() => {
    load_catalog()
    for bad in [
      north_line,
      "B,1,2026-02-01,west,jam,1,1.00",
      "B,1,2026-02-01,south,ham,1,1.00",
      "B,1,2026-02-30,south,jam,1,1.00",
      "B,1,0000-01-01,south,jam,1,1.00",
      "B,1,2026-02-01,south,jam,1,1.005",
      "B,1,2026-02-01,south,jam,1,1000000000000.01",
      "B,1,2026-02-01,south,jam,,1.00",
    ] {
      expect load_lines([north_line, bad]).status() == 400
    }

    expect count_lines(admin()) == 0
  })
}

test "one region's invoice doesn't replace another's that has the same number" {
  with_server(() => {
    load_catalog()
    _ = load_lines([north_line])
    expect load_lines([south_line, "A/1,1,2026-01-31,south,tea,9,9.00"]).status() == 409
    expect count_lines(admin()) == 1 and count_lines(admin(), "region=north") == 1
  })
}

test "lines can be filtered, and a manager only gets their own region's" {
  with_server(() => {
    load_catalog()
    _ = load_lines([north_line, south_line])
    expect count_lines(admin(), "period=2026-01") == 1 and count_lines(admin(), "product=jam") == 1

    mo = add_manager("mo", "north")
    expect count_lines(mo) == 1 and count_lines(mo, "region=") == 1
    expect count_lines(mo, "product=jam") == 0
    expect mo.get("/invoice-lines?region=south").status() == 403
  })
}

// This runs many times, with a different fault inside `simulate` each time.
test "a load that's cut short and sent again counts each line once" {
  set_time_limit(120s)
  with_server(() => {
    load_catalog()
    _ = simulate(() => load_lines([north_line, south_line]))
    expect count_lines(admin()) is 0 | 2
    expect load_lines([north_line, south_line]).status() == 200
    expect count_lines(admin()) == 2
  })
}
