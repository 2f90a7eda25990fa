// Why adding products up by category, and then by branch, counts each of them once.
part of drill

spec fn is_grouping(by_category: Map<Text, List<ProductRow>>, rows: [ProductRow]) -> Bool {
  (every code, group in by_category { group == rows.filter(row => row.category == code) })
    and every row in rows { by_category.has(row.category) }
}

proof fn groups_add_up(
  rows: [ProductRow],
  by_category: Map<Text, List<ProductRow>>,
  codes: [Text],
  figure: Figure,
) {
  require is_grouping(by_category, rows), codes.all_distinct(code => code)
  claim amount_of(codes.flat_map(code => by_category.get(code) else []), figure)
    == amount_of(rows.filter(row => codes.has(row.category)), figure)

  if codes.last() is some(last) {
    others = codes[..codes.size - 1]
    groups_add_up(rows, by_category, others, figure)
    prove (by_category.get(last) else []) == rows.filter(row => row.category == last)
  }
}

proof fn branch_adds_up(
  rows: [ProductRow],
  tree: Tree,
  top: Text,
  by_category: Map<Text, List<ProductRow>>,
  branch: [Text],
) {
  require is_grouping(by_category, rows), branch.all_distinct(code => code)
  require every code: Text { branch.has(code) == is_within(tree.categories, code, top) }
  claim every figure: Figure {
    amount_of(branch.flat_map(code => by_category.get(code) else []), figure)
      == amount_of(rows_within(rows, tree, top), figure)
  } by {
    groups_add_up(rows, by_category, branch, figure)
  }
}

// What `row` adds to this figure of the branch that starts at `top`.
spec fn share(row: ProductRow, tree: Tree, top: Text?, figure: Figure) -> Int {
  if is_within(tree.categories, row.category, top) { row.bridge.value.amount(figure) } else { 0 }
}

proof fn shares_are_counted(row: ProductRow, tree: Tree, children: [Category], figure: Figure) {
  claim children.sum(child => share(row, tree, child.code, figure))
    == row.bridge.value.amount(figure)
      * children.count(child => is_within(tree.categories, row.category, child.code))
}

spec fn share_of_children(row: ProductRow, tree: Tree, top: Text?, figure: Figure) -> Int {
  if top == row.category { 0 } else { share(row, tree, top, figure) }
}

proof fn children_add_up(rows: [ProductRow], tree: Tree, top: Text?, figure: Figure) {
  claim amount_of(rows_within(rows, tree, top), figure)
    == children_in(tree.categories, top)
        .sum(child => amount_of(rows_within(rows, tree, child.code), figure))
      + amount_of(rows.filter(row => top == row.category), figure)

  children = children_in(tree.categories, top)
  prove every row in rows {
    share_of_children(row, tree, top, figure)
      == children.sum(child => share(row, tree, child.code, figure))
  } by {
    shares_are_counted(row, tree, children, figure)
    branches_partition(tree, row.category, top)
  }

  sum_by_rows_or_columns(
    rows,
    children,
    (row, child) => share(row, tree, child.code, figure),
    row => share_of_children(row, tree, top, figure),
    child => amount_of(rows_within(rows, tree, child.code), figure),
  )
  prove rows.sum(row => share(row, tree, top, figure))
    == rows.sum(row => share_of_children(row, tree, top, figure))
      + amount_of(rows.filter(row => top == row.category), figure)
}

proof fn level_adds_up(
  rows: [ProductRow],
  tree: Tree,
  top: Text?,
  categories: [CategoryRow],
  products: [ProductRow],
  total: Bridge,
) {
  require are_rows_for(categories, children_in(tree.categories, top), rows, tree)
  require products == rows.filter(row => top == row.category)
  require bridge.is_sum(
    total,
    categories.map(row => row.bridge.value) + products.map(row => row.bridge.value),
  )
  claim is_total(total, rows_within(rows, tree, top))

  prove every figure: Figure {
    total.amount(figure) == amount_of(rows_within(rows, tree, top), figure)
  } by {
    children_add_up(rows, tree, top, figure)
    prove categories.map(row => row.bridge.value.amount(figure))
      == children_in(tree.categories, top)
        .map(child => amount_of(rows_within(rows, tree, child.code), figure))
    prove total.amount(figure)
      == categories.sum(row => row.bridge.value.amount(figure)) + amount_of(products, figure)
  }
}

proof fn unchanged_total(rows: [ProductRow], total: Bridge) {
  claim if are_unchanged(rows) and is_total(total, rows) { total.is_unchanged() }

  if are_unchanged(rows) {
    prove every figure: Figure {
      if figure is :change | :price | :cost | :volume | :mix | :launched | :dropped {
        amount_of(rows, figure) == 0
      }
    }
  }
}

proof fn unchanged_adds_up_to_unchanged(rows: [ProductRow], tree: Tree, top: Text?, total: Bridge) {
  require is_total(total, rows_within(rows, tree, top))
  claim if are_unchanged(rows) { total.is_unchanged() }

  unchanged_total(rows_within(rows, tree, top), total)
}
