// Splits an amount in proportion to some weights, by the largest remainder method. std's
// `split_by_weights` does that too, but a product's sales may not fit its weights, which are Ints.

part proofs/split

// Returns a share for each weight. A negative amount is split as if positive, then negated.
pub fn by_weights(amount: Int, weights: [i128]) -> List<Int> {
  require not weights.is_empty() and weights.all(weight => weight > 0)
  claim result.size == weights.size and result.sum() == amount
  claim every at, share in result { is_fair(share, amount, weights[at], weights.sum()) }
  claim is_by_remainders(result, amount, weights)

  shares = unsigned(amount.abs(), weights)
  if amount < 0 { shares.map(share => -share) } else { shares }
}

fn unsigned(amount: Int, weights: [i128]) -> List<Int> {
  proved require amount >= 0 and not weights.is_empty() and weights.all(weight => weight > 0)
  claim result.size == weights.size and result.sum() == amount
  claim every at, share in result {
    share >= 0 and is_fair(share, amount, weights[at], weights.sum())
  }

  claim is_by_remainders(result, amount, weights)

  whole = weights.sum()
  var shares = weights.map(weight => Int(amount * weight / whole))
  remainders = weights.map(weight => amount * weight % whole)
  leftover = amount - shares.sum()
  proof divisions_add_up(amount, weights, whole, shares, remainders)
  prove remainders.sum() == leftover * whole
  order = largest_first(remainders)
  proof only_inexact_shares_go_up(remainders, order, leftover, whole)
  add_one_each(edit shares, order[..leftover])
  shares
}

// Returns the values' positions. Of two that are equal, the earlier comes first.
fn largest_first(values: [i128]) -> List<Int> {
  claim is_ranking(result, values)

  List.filled_by(values.size, at => at).sorted_by(at => (-values[at], at))
}

fn add_one_each(edit shares: List<Int>, chosen: [Int]) {
  proved require chosen.all_distinct(at => at)
  claim shares.size == (old shares).size and shares.sum() == (old shares).sum() + chosen.size
  claim every at, share in shares { share == (old shares)[at] + Int(chosen.has(at)) }

  for lucky in chosen { shares[lucky] += 1 }
}

// ## What the claims mean

// Whether `share` is less than one away from `amount * weight / whole`.
pub spec fn is_fair(share: Int, amount: Int, weight: Int, whole: Int) -> Bool {
  -whole < share * whole - amount * weight < whole
}

// Whether each share that was rounded away from zero had a larger remainder than each that wasn't,
// or the same one and an earlier place.
pub spec fn is_by_remainders(shares: [Int], amount: Int, weights: [i128]) -> Bool {
  (size, whole) = (amount.abs(), weights.sum())
  shares.size == weights.size and whole > 0 and every up in 0..shares.size {
    every down in 0..shares.size {
      if shares[up].abs() > size * weights[up] / whole
          and shares[down].abs() <= size * weights[down] / whole {
        outranks(size * weights[up] % whole, up, size * weights[down] % whole, down)
      }
    }
  }
}

spec fn outranks(value: Int, at: Int, other: Int, other_at: Int) -> Bool {
  value > other or (value == other and at < other_at)
}
