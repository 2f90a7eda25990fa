// Why one product's shares can be added up without splitting its part among its days, and why a
// search or an index finds just what a pass over everything would.
part of sharing

proof fn own_shares(all: [Share], earner: Earner, period: Period) {
  require every share in all { is_earned(share, earner) }
  claim total_of(all, earner.product, period)
    == all.sum(share => if period.has(share.date) { share.cents } else { 0 })
  claim if earner.days.all(day => period.has(day.date)) {
    total_of(all, earner.product, period) == all.sum(share => share.cents)
  }

  claim every other: Text { other == earner.product or total_of(all, other, period) == 0 }
  decreases all.size

  if all.size > 0 { own_shares(all[..all.size - 1], earner, period) }
}

proof fn dates_never_fall(days: [Day]) {
  require every at in 1..days.size { days[at - 1].date <= days[at].date }
  claim every late in 0..days.size {
    every early in 0..late { days[early].date <= days[late].date }
  }

  decreases days.size

  if days.size > 0 { dates_never_fall(days[..days.size - 1]) }
}

proof fn days_are_a_run(days: [Day], period: Period, start: Int, end: Int) {
  require 0 <= start <= end <= days.size
  require every at, day in days {
    (period.first <= day.date <= period.last) == (start <= at < end)
  }

  claim days.filter(day => period.first <= day.date <= period.last) == days[start..end]
  decreases days.size

  last = days.size - 1
  if last >= 0 {
    days_are_a_run(days[..last], period, min(start, last), min(end, last))
  }
}

// Whether each category has the places of just its own products, each once.
spec fn is_index_of(places: Map<Text, List<Int>>, sold: [Sold]) -> Bool {
  (every category, own in places {
    own.all_distinct(at => at)
      and every at in own { 0 <= at < sold.size and sold[at].category == category }
  }) and every at, product in sold { places.get(product.category) is some(own) and own.has(at) }
}

spec fn is_in_any(product: Text, categories: [Text], sold: Map<Text, Sold>) -> Bool {
  sold.get(product) is some(found) and categories.has(found.category)
}

// `places` are those that the index has for these categories, once they're sorted.
proof fn index_finds_products(sales: Sales, categories: [Text], places: [Int]) {
  spec sold = sales.sold
  spec found = categories.flat_map(category => sales.places.get(category) else [])

  require categories.all_distinct(code => code) and is_permutation(places, found)
  require every late in 0..places.size {
    every early in 0..late { places[early] <= places[late] }
  }

  claim every at in places { 0 <= at < sold.size }
  claim places.map(at => sold.keys().get(at) else "")
    == sold.keys().filter(product => is_in_any(product, categories, sold))

  found_by_index(sales.places, sold.values(), categories)

  // Sorting loses no place and adds none, so they're still just those of the wanted products.
  prove every at in 0..sold.size {
    places.has(at) == is_in_any(sold.keys()[at], categories, sold)
  }

  picked_in_order(sold.keys(), places, product => is_in_any(product, categories, sold))
}

proof fn found_by_index(places: Map<Text, List<Int>>, sold: [Sold], categories: [Text]) {
  require is_index_of(places, sold) and categories.all_distinct(code => code)

  spec found = categories.flat_map(category => places.get(category) else [])
  claim found.all_distinct(at => at)
  claim every at in found { 0 <= at < sold.size and categories.has(sold[at].category) }
  claim every at, product in sold {
    if categories.has(product.category) { found.has(at) }
  }

  decreases categories.size

  if categories.size > 0 {
    found_by_index(places, sold, categories[..categories.size - 1])
  }
}

proof fn picked_in_order(codes: [Text], places: [Int], is_wanted: fn(Text) -> Bool) {
  require every late in 0..places.size {
    every early in 0..late { places[early] < places[late] }
  }

  require every at in places { 0 <= at < codes.size }
  require every at, code in codes { places.has(at) == is_wanted(code) }
  claim places.map(at => codes.get(at) else "") == codes.filter(is_wanted)
  decreases codes.size

  last = codes.size - 1
  if last >= 0 {
    rest = if is_wanted(codes[last]) { places[..places.size - 1] } else { places }
    picked_in_order(codes[..last], rest, is_wanted)
  }
}
