import keys
import server/scenarios
import ./scenes { add_analyst, admin, post_csv, with_server }

with scenarios
with keys.Keys, KeyChecks = scenes.fake_keys()

test "regions are loaded from CSV or JSON, and a later row replaces an earlier one" {
  with_server(() => {
    ann = add_analyst("ann")
    expect post_csv(ann, "/regions", ["name, code", "Nroth, n", "South,s"]).int_at("loaded") == 2
    expect ann.post("/regions", `[{"code":"n","name":"North"}]`).int_at("loaded") == 1
    expect ann.post("/regions", "[]").int_at("loaded") == 0
    expect ann.get("/regions").json_at("items")
      == `[{"code":"n","name":"North"},{"code":"s","name":"South"}]`
  })
}

test "a file with a bad row saves nothing, and the reply says what's wrong" {
  with_server(() => {
    repeated = post_csv(admin(), "/regions", ["code,name", "n,North", "n,South"])
    expect repeated.status() == 400 and repeated.text_at("error") == "n is in the file twice"
    blank = post_csv(admin(), "/regions", ["code,name", "n,North", ",South"])
    expect blank.status() == 400 and blank.contains("line 3")
    expect post_csv(admin(), "/regions", ["code,name", `n,"North`]).status() == 400
    expect post_csv(admin(), "/regions", ["code,name", "n,North", "s,a\u{0}b"]).status() == 400
    expect admin().post("/regions", `[{"code":"n ","name":"North"}]`).status() == 400
    expect admin().get("/regions").int_at("items.size") == 0
  })
}
