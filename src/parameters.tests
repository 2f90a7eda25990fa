import keys
import server/scenarios { Reply, anonymous }
import ./scenes { admin, load_catalog, load_costs, load_lines, post_csv, verdict, with_server }

with scenarios
with keys.Keys, KeyChecks = scenes.fake_keys()

const months: Str = "base=2026-01&current=2026-02"

fn expect_unknown(reply: Reply, name: Str) {
  expect verdict(reply) == "400 unknown_parameter"
  expect reply.text_at("error") == "this route doesn't take the query parameter \"{name}\""
}

test "a misspelt filter or an option that doesn't exist is refused, and changes nothing" {
  with_server(() => {
    load_catalog()
    _ = load_costs(["tea,2025-01-01,4"])
    _ = load_lines([
      "N1,1,2026-02-10,north,tea,100,1000",
      "S1,1,2026-02-10,south,tea,30,300",
      "S1,2,2026-02-10,south,tea,20,200",
    ])
    before = admin().get("/invoice-lines")
    file = ["invoice,line,date,region,product,quantity,amount", "N2,1,2026-02-10,north,tea,1,10"]
    for at, client in [admin(), anonymous(), scenes.with_token("al", "a token that nobody has")] {
      for (reply, name) in [
        (client.get("/bridge?{months}&Region=north"), "Region"),
        (client.get("/bridge?{months}&product=tea"), "product"),
        (client.get("/bridge?{months}&limit=3"), "limit"),
        (client.get("/bridge?{months}&regoin=north&x=1"), "regoin"),
        (client.get("/agreements?product=tea"), "product"),
        (client.delete("/invoices/S1?line=2"), "line"),
        (post_csv(client, "/invoice-lines?dry_run=1", file), "dry_run"),
      ] {
        if at == 0 { expect_unknown(reply, name) } else { expect reply.status() == 401 }
      }
    }

    expect admin().get("/invoice-lines").body == before.body and before.int_at("items.size") == 3
    causes = admin().get("/causes?{months}&region=north&limit=3")
    expect causes.int_at("total.current_cents.sales") == 1000_00
  })
}
