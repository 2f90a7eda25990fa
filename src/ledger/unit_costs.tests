import keys
import server/scenarios
import /src/scenes { admin, load_catalog, load_costs, with_server }

with scenarios
with keys.Keys, KeyChecks = scenes.fake_keys()

test "a unit cost is replaced by its product and day, and can't be negative" {
  with_server(() => {
    load_catalog()
    _ = load_costs(["tea,2026-01-01,1", "tea,2026-02-01,2", "jam,2026-01-01,0"])
    expect load_costs(["tea,2026-02-01,0.012345"]).status() == 200
    expect load_costs(["tea,2026-03-01,-1"]).status() == 400
    expect admin().delete("/unit-costs/tea/2026-01-01").status() == 204
    expect admin().get("/unit-costs?product=tea").json_at("items")
      == `[{"product":"tea","valid_from":"2026-02-01","cost":0.012345}]`
  })
}
