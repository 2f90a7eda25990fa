// Splits an amount in proportion to some weights, by the largest remainder method. std's
// `split_by_weights` does that too, but a product's sales may not fit its weights, which are Ints.

// Returns a share for each weight. A negative amount is split as if positive, then negated.
pub fn by_weights(amount: Int, weights: [i128]) -> List<Int> {
  require not weights.is_empty() and weights.all(weight => weight > 0)

  shares = unsigned(amount.abs(), weights)
  if amount < 0 { shares.map(share => -share) } else { shares }
}

fn unsigned(amount: Int, weights: [i128]) -> List<Int> {
  whole = weights.sum()
  var shares = weights.map(weight => Int(amount * weight / whole))
  remainders = weights.map(weight => amount * weight % whole)
  leftover = amount - shares.sum()
  for at in largest_first(remainders)[..leftover] { shares[at] += 1 }
  shares
}

// Returns the values' positions. Of two that are equal, the earlier comes first.
fn largest_first(values: [i128]) -> List<Int> {
  List.filled_by(values.size, at => at).sorted_by(at => (-values[at], at))
}
