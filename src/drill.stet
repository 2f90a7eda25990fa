// Breaks a bridge down by the tree of categories. Each product is explained once, and a category is
// the sum of what's in it, so its figures are the same from wherever it's seen.
import format { Flat }
import json { Json }
import ./bridge { Bridge, Effects, no_effects }
import ./tree { Tree }
import ./variance { Product }

type Quantity = Decimal(3)

pub data ProductRow {
  code: Text,
  name: Text,
  category: Text,
  base_quantity: Quantity,
  current_quantity: Quantity,
  bridge: Flat<Bridge>,
}

pub ProductRow is Json

pub data CategoryRow { code: Text, name: Text, bridge: Flat<Bridge> }
pub CategoryRow is Json

// One level of the tree, with the categories and the products that are directly in it.
pub data Level { total: Bridge, categories: List<CategoryRow>, products: List<ProductRow> }
pub Level is Json

pub fn product_rows(products: [Product]) -> List<ProductRow> {
  claim if succeeds { are_rows_of(result, products) }

  // A product that sold in only one period is all launched or all dropped, and has no price effect.
  claim if succeeds {
    every row in result {
      if row.base_quantity <= 0 or row.current_quantity <= 0 { is_launched_or_dropped(row) }
    }
  }

  // A period compared with itself gives all zeros.
  claim if succeeds and products.all(product => product.base == product.current) {
    every row in result {
      row.bridge.value.change == 0 and row.bridge.value.effects == no_effects
    }
  }

  bridges = variance.explain(products)
  List.filled_by(products.size, at => ProductRow {
    code: products[at].code,
    name: products[at].name,
    category: products[at].category,
    base_quantity: Quantity.units(products[at].base.quantity),
    current_quantity: Quantity.units(products[at].current.quantity),
    bridge: Flat(bridges[at]),
  })
}

// A `category` of none is the top of the tree.
pub fn level(rows: [ProductRow], tree: Tree, category: Text?) -> Level {
  claim if succeeds {
    bridge.is_sum(
      result.total,
      result.categories.map(row => row.bridge.value) + result.products.map(row => row.bridge.value),
    )
  }

  by_category = rows.group_by(row => row.category)
  categories = tree.children_of(category).map(child => {
    inside = tree.branch(child.code).flat_map(code => by_category.get(code) else [])
    CategoryRow {
      code: child.code,
      name: child.name,
      bridge: Flat(bridge.sum(inside.map(row => row.bridge.value))),
    }
  })

  products = rows.filter(row => category == row.category)
  total =
    bridge.sum(categories.map(row => row.bridge.value) + products.map(row => row.bridge.value))
  Level { total, categories, products }
}

// Returns the products that are anywhere below `category`.
pub fn below(take rows: List<ProductRow>, tree: Tree, category: Text?) -> List<ProductRow> {
  if category is some(top) {
    branch = Set.of(tree.branch(top))
    rows.retain(row => branch.has(row.category))
  }

  rows
}

// ## What the claims mean

// Whether there's a row for each product, in the same order, with that product's own bridge.
pub spec fn are_rows_of(rows: [ProductRow], products: [Product]) -> Bool {
  rows.size == products.size and every at, product in products {
    rows[at].code == product.code
      and rows[at].name == product.name
      and rows[at].category == product.category
      and rows[at].base_quantity == Quantity.units(product.base.quantity)
      and rows[at].current_quantity == Quantity.units(product.current.quantity)
      and variance.explains(rows[at].bridge.value, product, products)
  }
}

spec fn is_launched_or_dropped(row: ProductRow) -> Bool {
  change = row.bridge.value.change
  row.bridge.value.effects
    == if row.current_quantity > 0 {
      Effects { ..no_effects, launched: change }
    } else {
      Effects { ..no_effects, dropped: change }
    }
}
