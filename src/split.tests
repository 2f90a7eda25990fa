test by_weights {
  100, [1, 1, 1]  => [34, 33, 33]
  -100, [1, 1, 1] => [-34, -33, -33]
  10, [1, 2]      => [3, 7]
  2, [1, 3, 3, 3] => [0, 1, 1, 0]
  0, [5, 6]       => [0, 0]
}

test "the largest amount can be split over sales that don't fit an Int" {
  sales = i128(Int.max_value()) * 1000
  expect by_weights(99_999_999_999_999, [sales, sales + 1, 1])
    == [49_999_999_999_999, 50_000_000_000_000, 0]
}

type Money = Decimal(2)
type Weight = Int where 1 <= it <= 12
type Weights = List<Weight> where not it.is_empty()

test "a split agrees with std's" (amount: i32, weights: Weights) {
  expected = Money.units(amount).split_by_weights(weights.map(weight => Int(weight)))
  shares = by_weights(amount, weights.map(weight => i128(weight)))
  expect expected == shares.map(share => Money.units(share))
}
