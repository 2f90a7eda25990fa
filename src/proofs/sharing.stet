// Why one product's shares can be added up without splitting its part among its days.
part of sharing

proof fn own_shares(all: [Share], earner: Earner, period: Period) {
  require every share in all { is_earned(share, earner) }
  claim total_of(all, earner.product, period)
    == all.sum(share => if period.has(share.date) { share.cents } else { 0 })
  claim if earner.days.all(day => period.has(day.date)) {
    total_of(all, earner.product, period) == all.sum(share => share.cents)
  }

  claim every other: Text { other == earner.product or total_of(all, other, period) == 0 }
  decreases all.size

  if all.size > 0 { own_shares(all[..all.size - 1], earner, period) }
}
