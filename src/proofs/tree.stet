// Why walking down the tree finds just the categories whose parents lead up to where it began.
part of tree

spec fn is_index_of(children: Children, all: [Category]) -> Bool {
  (every parent, found in children { found == children_in(all, parent) })
    and every category in all { children.has(category.parent) }
}

spec fn codes_of_children(all: [Category], parent: Text?) -> [Text] {
  children_in(all, parent).map(child => child.code)
}

// ## Following parents

spec fn has_code(all: [Category], code: Text?) -> Bool {
  all.any(category => code == category.code)
}

proof fn leads_through_parent(all: [Category], category: Category, top: Text?, steps: Int) {
  require has_unique_codes(all), all.has(category), steps > 0
  claim leads_to(all, category.code, top, steps) == leads_to(all, category.parent, top, steps - 1)
}

proof fn leading_is_below(all: [Category], code: Text?, top: Text?, steps: Steps) {
  require steps.count > 0, leads_to(all, code, top, steps.count)
  claim is_below(all, code, top)
}

// A category is below just its parent, and what its parent is below.
proof fn below_through_parent(all: [Category], category: Category, top: Text?) {
  require has_unique_codes(all), all.has(category)
  claim is_below(all, category.code, top) == is_within(all, category.parent, top)

  prove every steps: Steps {
    if steps.count > 0 and leads_to(all, category.code, top, steps.count) {
      is_within(all, category.parent, top)
    }
  } by {
    leads_through_parent(all, category, top, steps.count)
    if steps.count > 1 {
      leading_is_below(all, category.parent, top, Steps { count: steps.count - 1 })
    }
  }

  prove every steps: Steps {
    if steps.count >= 0 and leads_to(all, category.parent, top, steps.count) {
      is_below(all, category.code, top)
    }
  } by {
    leads_through_parent(all, category, top, steps.count + 1)
    leading_is_below(all, category.code, top, Steps { count: steps.count + 1 })
  }

  prove if top == category.parent {
    leads_to(all, category.parent, top, Steps { count: 0 }.count)
  }
}

proof fn below_is_transitive(all: [Category], code: Text?, middle: Text?, top: Text?, steps: Int) {
  require has_unique_codes(all), leads_to(all, code, middle, steps), is_below(all, middle, top)
  decreases steps
  claim is_below(all, code, top)

  if steps > 0 and all.first_where(category => code == category.code) is some(found) {
    below_is_transitive(all, found.parent, middle, top, steps - 1)
    below_through_parent(all, found, top)
  }
}

// If a category were in a loop, its parent would be too, and so on up to the top.
proof fn rooted_is_not_in_a_loop(all: [Category], code: Text?, steps: Int) {
  require has_unique_codes(all), leads_to(all, code, none, steps)
  decreases steps
  claim not is_below(all, code, code)

  if steps > 0 and all.first_where(category => code == category.code) is some(found) {
    rooted_is_not_in_a_loop(all, found.parent, steps - 1)
    below_through_parent(all, found, found.parent)
    prove every up: Steps {
      if leads_to(all, found.parent, code, up.count) { is_below(all, found.parent, found.parent) }
    } by {
      below_is_transitive(all, found.parent, code, found.parent, up.count)
    }
  }
}

proof fn is_not_its_own_ancestor(all: [Category], code: Text?) {
  require has_unique_codes(all), has_no_loop(all)
  claim not is_below(all, code, code)

  prove every steps: Steps {
    if leads_to(all, code, none, steps.count) { not is_below(all, code, code) }
  } by {
    rooted_is_not_in_a_loop(all, code, steps.count)
  }
}

// ## Walking down

proof fn children_are(all: [Category], parent: Text?) {
  require has_unique_codes(all)
  claim codes_of_children(all, parent).all_distinct(code => code)
  claim every code in codes_of_children(all, parent) { has_code(all, code) }
  claim every category in all {
    codes_of_children(all, parent).has(category.code) == (parent == category.parent)
  }
}

spec fn is_visited(top: Text?, codes: [Text], visited: Int, parent: Text?) -> Bool {
  parent == top or any at in 0..min(visited, codes.size) { parent == codes[at] }
}

// `codes` has just the children of `top` and of its own first `visited` items, each once.
spec fn is_walk(all: [Category], top: Text?, codes: [Text], visited: Int) -> Bool {
  opaque
  0 <= visited <= codes.size
    and codes.all_distinct(code => code)
    and (every code in codes { is_below(all, code, top) })
    and every category in all {
      codes.has(category.code) == is_visited(top, codes, visited, category.parent)
    }
}

proof fn walk_starts(all: [Category], top: Text?, codes: [Text]) {
  require has_unique_codes(all), codes == codes_of_children(all, top)
  claim is_walk(all, top, codes, 0)

  prove every category in all {
    if top == category.parent { is_below(all, category.code, top) }
  } by {
    below_through_parent(all, category, top)
  }
}

proof fn walk_goes_on(all: [Category], top: Text?, before: [Text], visited: Int, codes: [Text]) {
  require has_unique_codes(all), not is_below(all, top, top)
  require is_walk(all, top, before, visited), 0 <= visited < before.size
  require codes == before + codes_of_children(all, before[visited])
  claim is_walk(all, top, codes, visited + 1)

  parent = before[visited]
  children_are(all, parent)
  prove every category in all {
    if category.parent == parent {
      is_below(all, category.code, top) and not before.has(category.code)
    }
  } by {
    below_through_parent(all, category, top)
  }
}

proof fn walk_is_short(all: [Category], top: Text?, codes: [Text], visited: Int) {
  require is_walk(all, top, codes, visited)
  claim codes.size <= all.size

  pigeonhole(codes, code => code, all.map(category => category.code))
}

proof fn walk_reaches(all: [Category], top: Text?, codes: [Text], code: Text?, steps: Int) {
  require is_walk(all, top, codes, codes.size), leads_to(all, code, top, steps)
  decreases steps
  claim is_visited(top, codes, codes.size, code)
  claim if steps > 0 { code is some(found) and codes.has(found) }

  if steps > 0 and all.first_where(category => code == category.code) is some(found) {
    walk_reaches(all, top, codes, found.parent, steps - 1)
  }
}

proof fn walk_ends(all: [Category], top: Text?, codes: [Text]) {
  require is_walk(all, top, codes, codes.size)
  claim codes.all_distinct(code => code)
  claim every code: Text { codes.has(code) == is_below(all, code, top) }

  prove every code: Text {
    if is_below(all, code, top) { codes.has(code) }
  } by {
    prove every steps: Steps {
      if steps.count > 0 and leads_to(all, code, top, steps.count) { codes.has(code) }
    } by {
      walk_reaches(all, top, codes, code, steps.count)
    }
  }
}

// ## Dividing a branch among its children

spec fn is_partitioned(all: [Category], code: Text?, top: Text?) -> Bool {
  children_in(all, top).count(child => is_within(all, code, child.code))
    == if is_below(all, code, top) { 1 } else { 0 }
}

proof fn rooted_is_partitioned(all: [Category], code: Text?, top: Text?, steps: Int) {
  require has_unique_codes(all), has_no_loop(all), leads_to(all, code, none, steps)
  decreases steps
  claim is_partitioned(all, code, top)

  if steps > 0 and all.first_where(category => code == category.code) is some(found) {
    children = children_in(all, top)
    rooted_is_partitioned(all, found.parent, top, steps - 1)
    is_not_its_own_ancestor(all, code)
    is_not_its_own_ancestor(all, top)
    below_through_parent(all, found, code)
    below_through_parent(all, found, top)
    prove every child in children {
      is_below(all, code, child.code) == is_within(all, found.parent, child.code)
    } by {
      below_through_parent(all, found, child.code)
    }

    prove children.count(child => is_within(all, code, child.code))
      == children.count(child => code == child.code)
        + children.count(child => is_within(all, found.parent, child.code))
    children_are(all, top)
    prove children.all_distinct(child => child.code)
    prove children.count(child => code == child.code) == if top == found.parent { 1 } else { 0 }
  }
}
