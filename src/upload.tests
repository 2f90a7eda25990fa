import keys
import server/scenarios { Reply }
import ./scenes { admin, load, load_catalog, verdict, with_server }

with scenarios
with keys.Keys, KeyChecks = scenes.fake_keys()

fn expect_unknown(reply: Reply, column: Str) {
  expect verdict(reply) == "400 unknown_column"
  expect reply.text_at("error") == "the column \"{column}\" is unknown, and isn't named in ?ignore="
}

test "a spare column is refused until it's named" {
  with_server(() => {
    load_catalog()
    header = "invoice,line,date,region,product,quantity,amount,customer,currency"
    rows = ["1,1,2026-01-10,north,tea,1,15000,Aiko,JPY"]
    expect_unknown(load("/invoice-lines", header, rows), "customer")
    expect_unknown(load("/invoice-lines?ignore=customer", header, rows), "currency")
    expect verdict(load("/invoice-lines?ignore=customer,currency,amount", header, rows))
      == "400 own_column"
    expect admin().get("/invoice-lines").int_at("items.size") == 0
    expect load("/invoice-lines?ignore=customer,currency,notes", header, rows).body
      == `{"loaded":1}`
    expect load("/invoice-lines?ignore=customer&ignore=currency", header, rows).status() == 200
  })
}

test "a file of products doesn't load as regions, even if it has no rows" {
  with_server(() => {
    load_catalog()
    expect_unknown(load("/regions", "code,name,category", ["tea,Tea,hot"]), "category")
    expect_unknown(load("/regions", "code,name,category", []), "category")
    expect admin().get("/regions").json_at("items")
      == `[{"code":"north","name":"North"},{"code":"south","name":"South"}]`
  })
}
