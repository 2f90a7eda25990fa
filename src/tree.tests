// Category i has the parent `parents[i]`.
fn numbered(parents: [Int?]) -> List<Category> {
  List.filled_by(parents.size, at => Category {
    code: "{at}",
    name: "x",
    parent: parents[at].map(n => "{n}"),
  })
}

test "a branch has its top and everything below it" {
  tree = Tree(numbered([none, 0, 0, 1, none]))
  expect tree.branch("0") == ["0", "1", "2", "3"]
  expect tree.branch("1") == ["1", "3"]
  expect tree.branch("4") == ["4"]
}

fn reaches_a_root(parents: [Int?], start: Int) -> Bool {
  var at = start
  for _ in 0..parents.size {
    if at >= parents.size { return false }
    at = parents[at] else return true
  }

  false
}

test "every loop and missing parent among four categories is found" {
  choices: List<Int?> = [none, 0, 1, 2, 3, 4]
  for n in 0..6 * 6 * 6 * 6 {
    parents = [n, n / 6, n / 36, n / 216].map(digits => choices[digits % 6])
    if [0, 1, 2, 3].first_where(at => not reaches_a_root(parents, at)) is some(at) {
      expect Tree(numbered(parents)) fails Unrooted { code: "{at}" }
    } else {
      expect Tree(numbered(parents)) succeeds
    }
  }
}
