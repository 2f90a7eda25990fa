import json
import keys
import server/scenarios
import server/test_db
import /src/catalog
import /src/scenes { admin, agree, load, load_agreements, load_lines, sell, with_shop }

with scenarios
with keys.Keys, KeyChecks = scenes.fake_keys()

test "a region's sales come out the same, whatever the size of a batch" {
  with_shop(() => {
    for at, date in ["01-01", "01-02", "01-03", "01-20", "02-28", "03-31", "04-01"] {
      for product in ["tea", "cola", "jam", "coffee"].first_items(4 - at % 3) {
        sell(at - 1, product, "2026-{date}")
      }
    }

    _ = load_lines(["X,1,2026-01-02,north,tea,1,0.07", "Y,1,2026-01-02,south,tea,1,9"])
    _ = load_agreements([
      "A,north,drink,,2026-Q1,1", "B,north,,tea,2026-Q1,1", "C,north,food,,2027,1",
    ])
    _ = load("/categories", "code,name,parent", ["bare,Bare,"])
    agree("D,north,bare,,2026,1")
    agreements = json.decode<List<Agreement>>(admin().get("/agreements").json_at("items"))
    with db.Pool = db.new_pool(), db.Db = test_db.of_scene() {
      db.snapshot(tx => {
        (lines, tree) = (access.invoice_lines_to_weigh("north"), catalog.saved_tree(edit tx))
        all = agreements.map(each => read_under(edit tx, lines, [each], tree).sold)
        expect all.map(sold => sold.keys().join(" ")) == ["coffee cola tea", "tea", "", ""]
        expect all[0]["tea"].days.map(day => Int(day.sales)) == [-1000, 7, 1000, 2000, 3000, 4000]
        for at, agreement in agreements {
          for batch in [0, 1, 2, 3, 4, 5, 7, 11, 17, 18, 19] {
            sold = read_under(edit tx, lines, [agreement], tree, batch).sold
            expect sold.entry_list() == all[at].entry_list()
          }
        }
      })
    }
  })
}
