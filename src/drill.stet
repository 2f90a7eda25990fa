// Breaks a bridge down by the tree of categories. Each product is explained once, and a category is
// the sum of what's in it, so its figures are the same from wherever it's seen.
import format { Flat }
import json { Json }
import ./bridge { Bridge, Effects, Figure, no_effects }
import ./tree { Category, Tree, branches_partition, children_in, is_within }
import ./variance { Product }

part proofs/drill

type Quantity = Decimal(3)

pub data ProductRow {
  code: Text,
  name: Text,
  category: Text,
  base_quantity: Quantity,
  current_quantity: Quantity,
  bridge: Flat<Bridge>,
}

pub ProductRow is Json

pub data CategoryRow { code: Text, name: Text, bridge: Flat<Bridge> }
pub CategoryRow is Json

// One level of the tree, with the categories and the products that are directly in it.
pub data Level { total: Bridge, categories: List<CategoryRow>, products: List<ProductRow> }
pub Level is Json

pub fn product_rows(products: [Product]) -> List<ProductRow> {
  claim if succeeds { are_rows_of(result, products) }
  claim if succeeds and variance.is_in_order(products) { is_in_order(result) }

  // A product that sold in only one period is all launched or all dropped, and has no price effect.
  claim if succeeds {
    every row in result {
      if row.base_quantity <= 0 or row.current_quantity <= 0 { is_launched_or_dropped(row) }
    }
  }

  // A period compared with itself gives all zeros.
  claim if succeeds and products.all(product => product.base == product.current) {
    every row in result {
      row.bridge.value.change == 0 and row.bridge.value.effects == no_effects
    }
  }

  bridges = variance.explain(products)
  List.filled_by(products.size, at => ProductRow {
    code: products[at].code,
    name: products[at].name,
    category: products[at].category,
    base_quantity: Quantity.units(products[at].base.quantity),
    current_quantity: Quantity.units(products[at].current.quantity),
    bridge: Flat(bridges[at]),
  })
}

// A `category` of none is the top of the tree.
pub fn level(rows: [ProductRow], tree: Tree, category: Text?) -> Level {
  claim if succeeds { is_level(result, rows, tree, category) }

  // The rows that are shown add up to the total, and at the top, so do all the products.
  claim if succeeds {
    bridge.is_sum(
      result.total,
      result.categories.map(row => row.bridge.value) + result.products.map(row => row.bridge.value),
    )
  }

  claim if succeeds and category is none { is_total(result.total, rows) }
  claim if succeeds and are_unchanged(rows) { is_unchanged_level(result) }

  categories = category_rows(rows, tree, category)
  products = rows.filter(row => category == row.category)
  total =
    bridge.sum(categories.map(row => row.bridge.value) + products.map(row => row.bridge.value))
  proof level_adds_up(rows, tree, category, categories, products, total)
  prove every row in categories {
    if are_unchanged(rows) { row.bridge.value.is_unchanged() }
  } by {
    unchanged_adds_up_to_unchanged(rows, tree, row.code, row.bridge.value)
  }

  Level { total, categories, products }
}

fn category_rows(rows: [ProductRow], tree: Tree, parent: Text?) -> List<CategoryRow> {
  claim if succeeds {
    are_rows_for(result, children_in(tree.categories, parent), rows, tree)
  }

  claim if succeeds {
    every row in rows { is_within(tree.categories, row.category, none) }
  }

  by_category = rows.group_by(row => row.category)
  if by_category.any((code, _) => not tree.has(code)) {
    panic("each product's category is in the tree")
  }

  children = tree.children_of(parent)
  var shown = List<CategoryRow>()
  for child in children {
    shown.push(category_row(child, by_category, tree, proof_only(rows)))
  }

  shown
}

fn category_row(
  category: Category,
  by_category: Map<Text, List<ProductRow>>,
  tree: Tree,
  rows: ProofOnly<List<ProductRow>>,
) -> CategoryRow {
  proved require is_grouping(by_category, rows)
  claim if succeeds { is_row_for(result, category, rows, tree) }

  branch = tree.branch(category.code)
  inside = branch.flat_map(code => by_category.get(code) else [])
  proof branch_adds_up(rows, tree, category.code, by_category, branch)
  CategoryRow { code: category.code, name: category.name, bridge: Flat(total_of(inside)) }
}

pub fn total_of(rows: [ProductRow]) -> Bridge {
  claim if succeeds { is_total(result, rows) }
  claim if succeeds and are_unchanged(rows) { result.is_unchanged() }

  bridge.sum(rows.map(row => row.bridge.value))
}

// Returns the products that are anywhere below `category`.
pub fn below(take rows: List<ProductRow>, tree: Tree, category: Text?) -> List<ProductRow> {
  claim result == if category is none { old rows } else { rows_within(old rows, tree, category) }
  claim if is_in_order(old rows) { is_in_order(result) }
  claim if are_unchanged(old rows) { are_unchanged(result) }

  if category is some(top) {
    branch = Set.of(tree.branch(top))
    rows.retain(row => branch.has(row.category))
  }

  rows
}

// Drilling into a category gives the total that its row had in the level above.
pub proof fn drilling_down_agrees(rows: [ProductRow], tree: Tree, category: Text?, at: Int) {
  claim if level(rows, tree, category) returns above
      and 0 <= at < above.categories.size
      and level(rows, tree, above.categories[at].code) returns inside {
    inside.total == above.categories[at].bridge.value
  }
}

// The causes in a category start from the same total as its bridge.
pub proof fn below_agrees_with_level(rows: List<ProductRow>, tree: Tree, category: Text?) {
  claim if level(rows, tree, category) returns shown
      and below(rows, tree, category) returns inside
      and total_of(inside) returns total {
    total == shown.total
  }
}

// ## What the claims mean

// Whether there's a row for each product, in the same order, with that product's own bridge.
pub spec fn are_rows_of(rows: [ProductRow], products: [Product]) -> Bool {
  rows.size == products.size and every at, product in products {
    rows[at].code == product.code
      and rows[at].name == product.name
      and rows[at].category == product.category
      and rows[at].base_quantity == Quantity.units(product.base.quantity)
      and rows[at].current_quantity == Quantity.units(product.current.quantity)
      and variance.explains(rows[at].bridge.value, product, products)
  }
}

pub spec fn is_in_order(rows: [ProductRow]) -> Bool {
  every j in 0..rows.size {
    every i in 0..j { rows[i].code < rows[j].code }
  }
}

spec fn is_launched_or_dropped(row: ProductRow) -> Bool {
  change = row.bridge.value.change
  row.bridge.value.effects
    == if row.current_quantity > 0 {
      Effects { ..no_effects, launched: change }
    } else {
      Effects { ..no_effects, dropped: change }
    }
}

pub spec fn rows_within(rows: [ProductRow], tree: Tree, top: Text?) -> [ProductRow] {
  rows.filter(row => is_within(tree.categories, row.category, top))
}

spec fn amount_of(rows: [ProductRow], figure: Figure) -> Int {
  rows.sum(row => row.bridge.value.amount(figure))
}

pub spec fn is_total(total: Bridge, rows: [ProductRow]) -> Bool {
  every figure: Figure { total.amount(figure) == amount_of(rows, figure) }
}

spec fn is_row_for(row: CategoryRow, category: Category, rows: [ProductRow], tree: Tree) -> Bool {
  opaque
  row.code == category.code
    and row.name == category.name
    and is_total(row.bridge.value, rows_within(rows, tree, category.code))
}

spec fn are_rows_for(
  shown: [CategoryRow],
  categories: [Category],
  rows: [ProductRow],
  tree: Tree,
) -> Bool {
  shown.size == categories.size
    and every at, category in categories { is_row_for(shown[at], category, rows, tree) }
}

// Whether `shown` has a row for each category and each product that's directly in `top`, and counts
// each product once in the total and once in the row that it's under.
pub spec fn is_level(shown: Level, rows: [ProductRow], tree: Tree, top: Text?) -> Bool {
  is_total(shown.total, rows_within(rows, tree, top))
    and shown.products == rows.filter(row => top == row.category)
    and are_rows_for(shown.categories, children_in(tree.categories, top), rows, tree)
}

pub spec fn are_unchanged(rows: [ProductRow]) -> Bool {
  every row in rows { row.bridge.value.is_unchanged() }
}

pub spec fn is_unchanged_level(shown: Level) -> Bool {
  shown.total.is_unchanged()
    and are_unchanged(shown.products)
    and every row in shown.categories { row.bridge.value.is_unchanged() }
}
