import keys
import server/scenarios { anonymous }
import ./scenes { add_analyst, admin, with_server }

with scenarios
with Keys, keys.KeyChecks = scenes.fake_keys()

test "only an admin hands out tokens, and a new token ends the last one" {
  with_server(() => {
    ann = add_analyst("ann")
    expect ann.get("/regions").int_at("items.size") == 0
    expect anonymous().get("/regions").status() == 401
    expect ann.post("/accounts/2/token", "").status() == 403
    expect admin().post("/accounts/2/token", "").status() == 201
    expect ann.get("/regions").status() == 401
  })
}
