// Why the causes are each listed once, and in the order that breaks ties, before they're sorted.
part of causes

spec fn is_in_tie_order(causes: [Cause]) -> Bool {
  every j in 0..causes.size {
    every i in 0..j { wins_tie(causes[i], causes[j]) }
  }
}

spec fn own_cause(row: ProductRow, effect: Effect) -> [Cause] {
  amount = row.bridge.value.effects.get(effect)
  if amount == 0 {
    []
  } else {
    [Cause { effect, product: row.code, name: row.name, cents: amount }]
  }
}

spec fn own_causes(row: ProductRow) -> [Cause] {
  own_cause(row, :price)
    + own_cause(row, :cost)
    + own_cause(row, :mix)
    + own_cause(row, :launched)
    + own_cause(row, :dropped)
}

proof fn own_causes_are_right(row: ProductRow) {
  claim is_in_tie_order(own_causes(row))
  claim every cause: Cause { own_causes(row).has(cause) == is_cause_in(cause, row) }
}

spec fn are_product_causes(causes: [Cause], rows: [ProductRow]) -> Bool {
  opaque
  is_in_tie_order(causes) and every cause: Cause {
    causes.has(cause) == rows.any(row => is_cause_in(cause, row))
  }
}

proof fn one_more_product(rows: [ProductRow], at: Int, before: [Cause], causes: [Cause]) {
  require drill.is_in_order(rows), 0 <= at < rows.size
  require are_product_causes(before, rows[..at]), causes == before + own_causes(rows[at])
  claim are_product_causes(causes, rows[..at + 1])

  own_causes_are_right(rows[at])
}

proof fn volume_is_last(rows: [ProductRow], causes: [Cause], volume: Cents) {
  require are_product_causes(causes, rows), volume == volume_of(rows)
  claim is_in_tie_order(causes)
  claim every cause in causes { cause.product is not none }
  claim every cause: Cause {
    causes.has(cause) == (cause.effect != :volume and is_cause(cause, rows))
  }
}

proof fn unchanged_rows_have_no_cause(rows: [ProductRow]) {
  claim if drill.are_unchanged(rows) {
    every cause: Cause { not is_cause(cause, rows) }
  }
}
