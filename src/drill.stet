// Breaks a bridge down by the tree of categories. Each product is explained once, and a category is
// the sum of what's in it, so its figures are the same from wherever it's seen.
import format { Flat }
import json { Json }
import ./bridge { Bridge }
import ./tree { Tree }
import ./variance { Product }

type Quantity = Decimal(3)

pub data ProductRow {
  code: Text,
  name: Text,
  category: Text,
  base_quantity: Quantity,
  current_quantity: Quantity,
  bridge: Flat<Bridge>,
}

pub ProductRow is Json

pub data CategoryRow { code: Text, name: Text, bridge: Flat<Bridge> }
pub CategoryRow is Json

// One level of the tree, with the categories and the products that are directly in it.
pub data Level { total: Bridge, categories: List<CategoryRow>, products: List<ProductRow> }
pub Level is Json

pub fn product_rows(products: [Product]) -> List<ProductRow> {
  bridges = variance.explain(products)
  List.filled_by(products.size, at => ProductRow {
    code: products[at].code,
    name: products[at].name,
    category: products[at].category,
    base_quantity: Quantity.units(products[at].base.quantity),
    current_quantity: Quantity.units(products[at].current.quantity),
    bridge: Flat(bridges[at]),
  })
}

// A `category` of none is the top of the tree.
pub fn level(rows: [ProductRow], tree: Tree, category: Text?) -> Level {
  claim if succeeds {
    bridge.is_sum(
      result.total,
      result.categories.map(row => row.bridge.value) + result.products.map(row => row.bridge.value),
    )
  }

  by_category = rows.group_by(row => row.category)
  categories = tree.children_of(category).map(child => {
    inside = tree.branch(child.code).flat_map(code => by_category.get(code) else [])
    CategoryRow {
      code: child.code,
      name: child.name,
      bridge: Flat(bridge.sum(inside.map(row => row.bridge.value))),
    }
  })

  products = rows.filter(row => category == row.category)
  total =
    bridge.sum(categories.map(row => row.bridge.value) + products.map(row => row.bridge.value))
  Level { total, categories, products }
}

// Returns the products that are anywhere below `category`.
pub fn below(take rows: List<ProductRow>, tree: Tree, category: Text?) -> List<ProductRow> {
  if category is some(top) {
    branch = Set.of(tree.branch(top))
    rows.retain(row => branch.has(row.category))
  }

  rows
}
