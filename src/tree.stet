// The tree of product categories. It may have several roots, and any depth. Where a category's code
// is optional, none means the top of the tree, which is above the roots.
import csv { Csv }
import json { Json }
import sql { Row }
import ./codes { Code, Name }

part proofs/tree

pub data Category { code: Code, name: Name, parent: Code? }
pub Category is Csv, Json, Row

pub type Tree {
  pub readonly categories: ProofOnly<List<Category>>,
  codes: Set<Text>,
  children: Children,
}
  claim has_unique_codes(@categories) and has_no_loop(@categories)
  claim every code: Text { @codes.has(code) == is_below(@categories, code, none) }
  claim is_index_of(@children, @categories)

type Children = Map<Text?, List<Category>>

// No root leads to this category, because of a loop or a missing parent. Its products would be left
// out of reports.
pub data Unrooted { code: Text }

pub fn Tree.new(categories: [Category]) -> Tree {
  claim terminates
  claim succeeds == has_no_loop(categories)
  claim if succeeds { result.categories == categories }

  if Set.of(categories.map(category => category.code)).size != categories.size {
    panic("a category's code is its primary key")
  }

  children: Children = categories.group_by(category => category.parent)
  prove is_index_of(children, categories)
  rooted = Set.of(descendants(children, none, proof_only(categories)))
  if categories.first_where(category => not rooted.has(category.code)) is some(stray) {
    fail Unrooted { code: stray.code }
  }

  Tree { categories: proof_only(categories), codes: rooted, children }
}

pub fn Tree.has(self, code: Text) -> Bool {
  claim result == is_below(@categories, code, none)

  @codes.has(code)
}

pub fn Tree.children_of(self, parent: Text?) -> List<Category> {
  claim result == children_in(@categories, parent)

  @children.get(parent) else []
}

// Returns the codes of `top` and of everything below it, each once.
pub fn Tree.branch(self, top: Text) -> List<Text> {
  claim result.all_distinct(code => code)
  claim every code: Text { result.has(code) == is_within(@categories, code, top) }

  proof is_not_its_own_ancestor(@categories, top)
  [top] + descendants(@children, top, @categories)
}

// There may be loops elsewhere among the categories, since `Tree.new` uses this to find them.
fn descendants(children: Children, top: Text?, all: ProofOnly<List<Category>>) -> List<Text> {
  proved require has_unique_codes(all) and is_index_of(children, all)
  proved require not is_below(all, top, top)
  claim terminates
  claim result.all_distinct(code => code)
  claim every code: Text { result.has(code) == is_below(all, code, top) }

  var codes = List<Text>(), visited = 0
  add_children(edit codes, children, top, all)
  proof walk_starts(all, top, codes)
  spec most = all.size
  while visited < codes.size {
    // What's been found is just the children of what's been visited.
    invariant is_walk(all, top, codes, visited)
    decreases most - visited

    proof walk_is_short(all, top, codes, visited)
    spec before = codes
    add_children(edit codes, children, codes[visited], all)
    proof walk_goes_on(all, top, before, visited, codes)
    visited += 1
  }

  proof walk_ends(all, top, codes)
  codes
}

fn add_children(
  edit codes: List<Text>,
  children: Children,
  parent: Text?,
  all: ProofOnly<List<Category>>,
) {
  proved require is_index_of(children, all)
  claim codes == old codes + codes_of_children(all, parent)

  if children.get(parent) is some(found) { codes.append(found.map(child => child.code)) }
}

// ## What the claims mean
// These only follow each category's `parent` upward, and the code above only goes down.

pub spec fn has_unique_codes(all: [Category]) -> Bool {
  all.all_distinct(category => category.code)
}

pub spec fn children_in(all: [Category], parent: Text?) -> [Category] {
  all.filter(category => parent == category.parent)
}

// Whether going to the parent `steps` times leads from `code` to `top`.
spec fn leads_to(all: [Category], code: Text?, top: Text?, steps: Int) -> Bool {
  decreases steps

  if steps <= 0 { return code == top }
  all.first_where(category => code == category.code) is some(found)
    and leads_to(all, found.parent, top, steps - 1)
}

spec data Steps { count: Int }

pub spec fn is_below(all: [Category], code: Text?, top: Text?) -> Bool {
  opaque
  any steps: Steps { steps.count > 0 and leads_to(all, code, top, steps.count) }
}

pub spec fn is_within(all: [Category], code: Text?, top: Text?) -> Bool {
  code == top or is_below(all, code, top)
}

// Whether every category's parents lead to the top of the tree.
pub spec fn has_no_loop(all: [Category]) -> Bool {
  every category in all { is_below(all, category.code, none) }
}

// What's below a category is in just one of its children's branches, and nothing else is in any.
pub proof fn branches_partition(tree: Tree, code: Text, top: Text?) {
  claim children_in(tree.categories, top)
      .count(child => is_within(tree.categories, code, child.code))
    == if is_below(tree.categories, code, top) { 1 } else { 0 }
  claim not is_below(tree.categories, code, code)

  all = tree.categories
  is_not_its_own_ancestor(all, code)
  if has_code(all, code) {
    prove every steps: Steps {
      if leads_to(all, code, none, steps.count) { is_partitioned(all, code, top) }
    } by {
      rooted_is_partitioned(all, code, top, steps.count)
    }
  }
}
