// Why the leftover cents are few enough to give out one each, and only to shares that lost
// something.
part of split

// Whether `order` has each position in `values` once, from the largest value down.
spec fn is_ranking(order: [Int], values: [i128]) -> Bool {
  order.size == values.size
    and is_permutation(order, range_list(0, values.size))
    and (every at in order { 0 <= at < values.size })
    and every j in 0..order.size {
      every i in 0..j {
        outranks(values[order[i]], order[i], values[order[j]], order[j])
      }
    }
}

proof fn divisions_add_up(
  amount: Int,
  weights: [i128],
  whole: Int,
  shares: [Int],
  remainders: [i128],
) {
  require shares.size == weights.size and remainders.size == weights.size
  require every at, weight in weights { shares[at] * whole + remainders[at] == amount * weight }
  claim shares.sum() * whole + remainders.sum() == amount * weights.sum()
  decreases weights.size

  last = weights.size - 1
  if last >= 0 {
    divisions_add_up(amount, weights[..last], whole, shares[..last], remainders[..last])
  }
}

// Each remainder is less than a cent, so it takes at least `leftover` of them to make that many.
proof fn only_inexact_shares_go_up(remainders: [i128], order: [Int], leftover: Int, whole: Int) {
  require is_ranking(order, remainders) and whole > 0
  require every remainder in remainders { 0 <= remainder < whole }
  require remainders.sum() == leftover * whole
  claim 0 <= leftover <= order.size
  claim every place in 0..leftover { remainders[order[place]] > 0 }

  ranked = order.map(at => remainders.get(at) else 0)
  permutation_sum(order, range_list(0, order.size), at => remainders.get(at) else 0)
  prove range_list(0, order.size).map(at => remainders.get(at) else 0) == remainders
  sum_bounds(ranked, each => each, 0, whole)
  if leftover > 0 and ranked[leftover - 1] == 0 {
    sum_bounds(ranked[..leftover - 1], each => each, 0, whole)
    sum_bounds(ranked[leftover - 1..], each => each, 0, 0)
  }
}
