import keys
import server/scenarios
import /src/scenes { add_manager, admin, load_catalog, with_server }

with scenarios
with keys.Keys, KeyChecks = scenes.fake_keys()

test "a rebate is replaced by its code, and stays in its region" {
  with_server(() => {
    load_catalog()
    _ = scenes.load_rebates(["R1,2026-01-05,north,tea,5", "R2,2026-01-05,south,tea,7"])
    expect scenes.load_rebates(["R1,2026-02-05,north,jam,6.50"]).status() == 200
    expect scenes.load_rebates(["R2,2026-01-05,north,tea,7"]).status() == 409
    expect scenes.load_rebates(["R3,2026-01-05,north,tea,1", "R3,2026-01-06,north,tea,2"]).status()
      == 400
    expect add_manager("mo", "north").get("/rebates").json_at("items")
      == `[{"rebate":"R1","date":"2026-02-05","region":"north","product":"jam","amount":6.50}]`
    expect admin().get("/rebates?period=2026-01&product=tea").text_at("items.0.rebate") == "R2"
    expect admin().delete("/rebates/R1").status() == 204
    expect admin().get("/rebates").int_at("items.size") == 1
  })
}
