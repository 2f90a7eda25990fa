// The tree of product categories. It may have several roots, and any depth.
import csv { Csv }
import json { Json }
import sql { Row }
import ./upload { Code, Name }

pub data Category { code: Code, name: Name, parent: Code? }
pub Category is Csv, Json, Row

// The roots are the children of none.
pub type Tree { children: Map<Text?, List<Category>> }

// The codes have to be unique.
pub fn Tree.new(categories: [Category]) -> Tree {
  var children = Map<Text?, List<Category>>()
  for category in categories { children.get_or_insert(category.parent, []).push(category) }
  Tree { children }
}

pub fn Tree.children_of(self, parent: Text?) -> List<Category> { @children.get(parent) else [] }

// Returns the codes of `top` and of everything below it. `top` mustn't be its own ancestor.
pub fn Tree.branch(self, top: Str) -> List<Text> {
  var codes: List<Text> = [top], visited = 0
  while visited < codes.size {
    for child in @children_of(codes[visited]) { codes.push(child.code) }
    visited += 1
  }

  codes
}

// Returns a category that no root leads to, because of a loop or a missing parent. Its products
// would be left out of reports.
pub fn find_unrooted(categories: [Category]) -> Text? {
  tree = Tree(categories)
  rooted = Set.of(tree.children_of(none).flat_map(root => tree.branch(root.code)))
  categories.first_where(category => not rooted.has(category.code))?.code
}
