import keys
import tasks
import server/scenarios
import ./scenes { add_analyst, admin, post_csv, with_server }

with scenarios
with keys.Keys, KeyChecks = scenes.fake_keys()

test "regions are loaded from CSV or JSON, and a later row replaces an earlier one" {
  with_server(() => {
    ann = add_analyst("ann")
    expect post_csv(ann, "/regions", ["name, code", "Nroth, n", "South,s"]).int_at("loaded") == 2
    expect ann.post("/regions", `[{"code":"n","name":"North"}]`).int_at("loaded") == 1
    expect ann.post("/regions", "[]").int_at("loaded") == 0
    expect ann.get("/regions").json_at("items")
      == `[{"code":"n","name":"North"},{"code":"s","name":"South"}]`
  })
}

test "a file with a bad row saves nothing, and the reply says what's wrong" {
  with_server(() => {
    repeated = post_csv(admin(), "/regions", ["code,name", "n,North", "n,South"])
    expect repeated.status() == 400 and repeated.text_at("error") == "n is in the file twice"
    blank = post_csv(admin(), "/regions", ["code,name", "n,North", ",South"])
    expect blank.status() == 400 and blank.contains("line 3")
    expect post_csv(admin(), "/regions", ["code,name", `n,"North`]).status() == 400
    expect post_csv(admin(), "/regions", ["code,name", "n,North", "s,a\u{0}b"]).status() == 400
    expect admin().post("/regions", `[{"code":"n ","name":"North"}]`).status() == 400
    expect admin().get("/regions").int_at("items.size") == 0
  })
}

test "categories may come in any order, but have to form a tree" {
  with_server(() => {
    header = "code,name,parent"
    expect post_csv(admin(), "/categories", [header, "tea,Tea,drink", "drink,Drink,"]).status()
      == 200
    orphan = post_csv(admin(), "/categories", [header, "jam,Jam,food"])
    expect orphan.text_at("error") == "there's no category food"
    expect post_csv(admin(), "/categories", [header, "drink,Drink,tea"]).text_at("code") == "loop"
    expect post_csv(admin(), "/categories", [header, "jam,Jam,jam"]).text_at("code") == "loop"
    expect admin().get("/categories").json_at("items")
      == `[{"code":"drink","name":"Drink"},{"code":"tea","name":"Tea","parent":"drink"}]`
  })
}

test "two analysts at once can't each add half of a loop" {
  with_server(() => {
    analysts = [add_analyst("ann"), add_analyst("bo")]
    _ = post_csv(admin(), "/categories", ["code,name,parent", "a,A,", "b,B,"])
    moves = ["a,A,b", "b,B,a"]
    statuses = tasks.map_index(2, at => {
      post_csv(analysts[at], "/categories", ["code,name,parent", moves[at]]).status()
    })

    expect statuses.sorted() == [200, 400]
  })
}

test "a product needs a category, which then can't be deleted" {
  with_server(() => {
    product = `[{"code":"T/1","name":"Green tea","category":"tea"}]`
    expect admin().post("/products", product).text_at("error") == "there's no category tea"
    _ = admin().post("/categories", `[{"code":"tea","name":"Tea"}]`)
    expect admin().post("/products", product).status() == 200
    expect admin().get("/products").json_at("items") == product
    expect admin().delete("/categories/tea").status() == 409
    expect admin().delete("/products/T%2F1").status() == 204
    expect admin().delete("/categories/tea").status() == 204
    expect admin().delete("/categories/tea").status() == 404
  })
}
