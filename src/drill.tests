import ./bridge { Profit }
import ./tree { Unrooted }
import ./variance { Trade }

// Category i has the parent `parents[i]`, and one product whose sales are 2^i cents. So a total
// says exactly which products were counted in it, and how often.
fn catalog(parents: [Int?]) -> (Tree, List<ProductRow>) {
  categories = List.filled_by(parents.size, at => Category {
    code: "{at}",
    name: "x",
    parent: parents[at].map(n => "{n}"),
  })

  products = List.filled_by(parents.size, at => Product {
    code: "p{at}",
    name: "x",
    category: "{at}",
    base: Trade { quantity: 0, money: Profit(0, 0, 0) },
    current: Trade { quantity: 1, money: Profit(1 << at, 0, 0) },
  })

  (Tree(categories), product_rows(products))
}

fn sales_within(parents: [Int?], top: Int?) -> Int {
  var sales = 0
  for start in 0..parents.size {
    var at: Int? = start
    while at != top and at is some(code) { at = parents[code] }
    if at == top { sales += 1 << start }
  }

  sales
}

// The claims only cover a level that's given, so this also shows that none is refused.
test "every level of every tree of four categories counts each product once" {
  choices: List<Int?> = [none, 0, 1, 2, 3]
  var trees = 0
  for n in 0..5 * 5 * 5 * 5 {
    parents = [n, n / 5, n / 25, n / 125].map(digits => choices[digits % 5])
    (tree, rows) = catalog(parents) catch Unrooted(_) { continue }
    trees += 1
    for top in choices {
      code = top.map(at => "{at}")
      shown = level(rows, tree, code)
      expect shown.total.current.sales == sales_within(parents, top)
      expect total_of(below(rows, tree, code)) == shown.total
      expect shown.categories.map(row => row.bridge.value.current.sales)
        == [0, 1, 2, 3].filter(at => parents[at] == top).map(at => sales_within(parents, at))
    }
  }

  expect trees == 125
}
