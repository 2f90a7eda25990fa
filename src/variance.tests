fn trade(quantity: Int, sales: Cents, cost: Cents, rebates: Cents = 0) -> Trade {
  Trade { quantity, money: Profit(sales, rebates, cost) }
}

fn product(base: Trade, current: Trade) -> Product {
  Product { code: "p", name: "P", category: "c", base, current }
}

fn effects(products: [Product]) -> List<Effects> { explain(products).map(each => each.effects) }

test "price and cost are measured on the current quantity" {
  expect effects([product(trade(100, 1000, 600), trade(120, 1320, 840))])
    == [Effects { ..no_effects, volume: 80, price: 120, cost: -120 }]
}

test "a rebate lowers the price" {
  expect effects([product(trade(10, 1000, 600), trade(10, 1000, 600, rebates: 75))])
    == [Effects { ..no_effects, price: -75 }]
}

test "a different blend of the same number of units is all mix" {
  rich = product(trade(100, 1000, 400), trade(50, 500, 200))
  thin = product(trade(100, 2000, 1900), trade(150, 3000, 2850))
  expect effects([rich, thin])
    == [Effects { ..no_effects, mix: -300 }, Effects { ..no_effects, mix: 50 }]
}

test "more of the same blend is all volume, whatever is launched or dropped beside it" {
  rich = product(trade(100, 1000, 400), trade(150, 1500, 600))
  thin = product(trade(10, 200, 190), trade(15, 300, 285))
  launched = product(trade(0, 0, 0), trade(999, 70, 30))
  dropped = product(trade(5, 90, 20), trade(0, 0, 0))
  expect effects([rich, thin, launched, dropped]) == [
    Effects { ..no_effects, volume: 300 },
    Effects { ..no_effects, volume: 5 },
    Effects { ..no_effects, launched: 40 },
    Effects { ..no_effects, dropped: -70 },
  ]
}

test "returns and rebates don't make a product count as sold" {
  returned = product(trade(5, 500, 200), trade(-1, -100, -40, rebates: 10))
  prepaid = product(trade(0, 0, 0, rebates: 30), trade(2, 200, 80))
  long_gone = product(trade(0, 0, 0), trade(0, 0, 0, rebates: 25))
  expect effects([returned, prepaid, long_gone]) == [
    Effects { ..no_effects, dropped: -370 },
    Effects { ..no_effects, launched: 150 },
    Effects { ..no_effects, dropped: -25 },
  ]
}

test "thirds of a cent are rounded, and still add up" {
  expect effects([product(trade(3, 100, 50), trade(1, 34, 16))])
    == [Effects { ..no_effects, volume: -34, price: 1, cost: 1 }]
}

test "a figure that's too large is refused" {
  expect explain([product(trade(1, 1 << 50, 0), trade(1 << 50, 1, 0))]) fails TooLarge {}
  heavy = product(trade(Int.max_value(), 1, 0), trade(1, 1, 0))
  expect explain([heavy, heavy]) fails TooLarge {}
}

// Each of these lines is one unit that costs 12.5 cents, which is rounded to 13, and sells for 20.
fn single_units(lines: Int) -> Trade {
  Trade { ..trade(lines, 20 * lines, 13 * lines), cost_rounding: lines * grains_per_cent / 2 }
}

test "the rounding of lines is put on what changed" {
  expect effects([product(single_units(1000), single_units(2000))])
    == [Effects { ..no_effects, volume: 7000 }]
  shifted = [
    product(single_units(10), single_units(30)),
    product(single_units(30), single_units(10)),
  ]
  expect effects(shifted)
    == [Effects { ..no_effects, mix: 140 }, Effects { ..no_effects, mix: -140 }]
  expect effects([product(single_units(1000), trade(1000, 20_000, 14_000))])
    == [Effects { ..no_effects, cost: -1000 }]
}

data Sample { quantity: i16, sales: i32, rebates: i16, cost: i32, cost_rounding: i32 }

fn Sample.trade(self) -> Trade {
  Trade { ..trade(@quantity, @sales, @cost, @rebates), cost_rounding: @cost_rounding }
}

test "ordinary figures are never refused, and add up" (samples: List<(Sample, Sample)>) {
  products = samples.map(((base, current)) => product(base.trade(), current.trade()))
  for at, each in effects(products) {
    expect each.total() == products[at].current.money.profit - products[at].base.money.profit
  }
}

test "a period compared with itself gives zeros" (samples: List<Sample>) {
  products = samples.map(sample => product(sample.trade(), sample.trade()))
  expect effects(products) == List.filled(samples.size, no_effects)
}
