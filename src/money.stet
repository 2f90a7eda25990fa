// Money as it's loaded. A report gives it in whole cents.

pub type Money = Decimal(2)
pub type Amount = Money where -1_000_000_000_000 <= it <= 1_000_000_000_000
