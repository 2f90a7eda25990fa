import keys
import server/scenarios { Reply, anonymous }
import ./scenes {
  admin, line_header, load_lines, months, post_csv, verdict, with_server, with_shop,
}

with scenarios
with keys.Keys, KeyChecks = scenes.fake_keys()

fn expect_unknown_parameter(reply: Reply, name: Str) {
  expect verdict(reply) == "400 unknown_parameter"
  expect reply.text_at("error") == "this route doesn't take the query parameter \"{name}\""
}

test "a misspelt filter or an option that doesn't exist is refused, and changes nothing" {
  with_shop(() => {
    _ = load_lines([
      "N1,1,2026-02-10,north,tea,100,1000",
      "S1,1,2026-02-10,south,tea,30,300",
      "S1,2,2026-02-10,south,tea,20,200",
    ])
    before = admin().get("/invoice-lines")
    file = [line_header, "N2,1,2026-02-10,north,tea,1,10"]
    for at, client in [admin(), anonymous(), scenes.with_token("al", "a token that nobody has")] {
      for (reply, name) in [
        (client.get("/bridge?{months}&Region=north"), "Region"),
        (client.get("/bridge?{months}&product=tea"), "product"),
        (client.get("/bridge?{months}&limit=3"), "limit"),
        (client.get("/bridge?{months}&regoin=north&x=1"), "regoin"),
        (client.get("/agreements?product=tea"), "product"),
        (client.delete("/invoices/S1?line=2"), "line"),
        (post_csv(client, "/invoice-lines?dry_run=1", file), "dry_run"),
      ] {
        if at == 0 { expect_unknown_parameter(reply, name) } else { expect reply.status() == 401 }
      }
    }

    expect admin().get("/invoice-lines").body == before.body and before.int_at("items.size") == 3
    causes = admin().get("/causes?{months}&region=north&limit=3")
    expect causes.int_at("total.current_cents.sales") == 1000_00
  })
}

// README.md's routes, each with the parameters that it gives them.
const routes: List<(Text, Text)> = [
  ("GET /bridge", "base current region category"),
  ("GET /bridge/regions", "base current region category"),
  ("GET /causes", "base current region category limit"),
  ("GET /shares", "agreement region product period after limit"),
  ("GET /regions", "after limit"),
  ("GET /categories", "after limit"),
  ("GET /products", "after limit"),
  ("GET /unit-costs", "product after limit"),
  ("GET /invoice-lines", "region product period after limit"),
  ("GET /rebates", "region product period after limit"),
  ("GET /agreements", "region period after limit"),
  ("GET /accounts", "after limit"),
  ("POST /regions", "ignore"),
  ("POST /categories", "ignore"),
  ("POST /products", "ignore"),
  ("POST /unit-costs", "ignore"),
  ("POST /invoice-lines", "ignore"),
  ("POST /rebates", "ignore"),
  ("POST /agreements", "ignore"),
  ("POST /accounts", ""),
  ("POST /accounts/2/token", ""),
  ("DELETE /regions/south", ""),
  ("DELETE /categories/food", ""),
  ("DELETE /products/jam", ""),
  ("DELETE /unit-costs/tea/2026-01-01", ""),
  ("DELETE /invoices/N1", ""),
  ("DELETE /rebates/R1", ""),
  ("DELETE /agreements/A1", ""),
  ("DELETE /accounts/2", ""),
]

fn everything_listed() -> List<Text> {
  routes.filter_map(((route, _)) => route.strip_prefix("GET ").map(path => admin().get(path).body))
}

// A route shows that it reads a parameter by refusing to have it twice. src/upload.tests has what
// `ignore` does.
test "every route either reads a parameter or refuses it" {
  names: List<Text> =
    Set.of(routes.flat_map(((_, own)) => own.words().map(name => "{name}"))).keys()
  with_server(() => {
    scenes.load_two_months()
    _ = scenes.load_agreements(["A1,north,,tea,2026,1"])
    mo = scenes.add_manager("mo", "north")
    before = everything_listed()
    for (route, own) in routes {
      (method, some(path)) = route.cut(' ') else panic("a route has a path")
      for name in names + ["Limit", "Ignore", "limit ", "code", "id", ""] {
        sent = name.percent_encode()
        needed = own.words()
          .filter(other => other != name and other is "base" | "current" | "agreement")
          .map(other => "{other}=2026&")
        reply = admin().call(method, "{path}?{needed.join("")}{sent}=1&{sent}=2", "[]")
        if not own.words().has(name) {
          expect_unknown_parameter(reply, name)
        } else if name == "ignore" {
          expect reply.body == `{"loaded":0}`
        } else {
          expect reply.status() == 400 and reply.body.contains("sent more than once")
        }
      }

      expect anonymous().call(method, "{path}?x=1", "[]").status() == 401
      expect_unknown_parameter(mo.call(method, "{path}?x=1", "[]"), "x")
    }

    expect everything_listed() == before
  })
}

test "a name is read as the route would read it, and needs no value to be refused" {
  with_server(() => {
    for query in ["", "&&", "l%69mit=1&", "after="] {
      expect admin().get("/regions?{query}").status() == 200
    }

    for (query, name) in [
      ("dry_run", "dry_run"),
      ("x=", "x"),
      ("limit=0&z=1&a=1", "z"),
      ("?limit=1", "?limit"),
      ("sold+by=Al", "sold by"),
      ("%ff=1", "\u{fffd}"),
    ] {
      expect_unknown_parameter(admin().get("/regions?{query}"), name)
    }

    expect_unknown_parameter(admin().get("/bridge?Base=2025&current=2026"), "Base")
    expect admin().call("HEAD", "/regions?limit=1", "").status() == 200
    expect admin().call("HEAD", "/regions?x=1", "").status() == 400
    expect admin().get("/nowhere?x=1").status() == 404
    expect admin().put("/regions?x=1", "[]").status() == 405
    expect anonymous().get("/healthz?x=1").status() == 200
  })
}
