// Ranks the causes of a change in profit by their size, whether they raised it or lowered it.
import json { Json }
import ./bridge { Cents, Effect, cents }
import ./drill { ProductRow }

part proofs/causes

// Volume is the growth of the whole, so it's one cause and has no product.
pub data Cause { effect: Effect, product: Text?, name: Text?, cents: Cents }
pub Cause is Json

// `rest_cents` is all the causes that aren't listed.
pub data Ranking { causes: List<Cause>, rest_cents: Cents }
pub Ranking is Json

pub fn rank(rows: [ProductRow], limit: Size) -> Ranking {
  proved require drill.is_in_order(rows)
  claim if succeeds { are_biggest(result.causes, rows, limit) }
  claim if succeeds {
    result.causes.sum(cause => cause.cents) + result.rest_cents
      == rows.sum(row => row.bridge.value.change)
  }

  claim if succeeds and drill.are_unchanged(rows) {
    result.causes.is_empty() and result.rest_cents == 0
  }

  proof unchanged_rows_have_no_cause(rows)
  (causes, rest) = biggest(all_causes(rows), limit)
  Ranking { causes, rest_cents: cents(rest.sum(cause => i128(cause.cents))) }
}

fn all_causes(rows: [ProductRow]) -> List<Cause> {
  proved require drill.is_in_order(rows)
  claim if succeeds { is_in_tie_order(result) }
  claim if succeeds {
    every cause: Cause { result.has(cause) == is_cause(cause, rows) }
  }

  claim if succeeds {
    result.sum(cause => cause.cents) == rows.sum(row => row.bridge.value.change)
  }

  var causes = List<Cause>(), volume: Cents = 0
  for at, row in rows {
    invariant causes.sum(cause => cause.cents) + volume
      == rows[..at].sum(each => each.bridge.value.change)

    // The sort keeps ties in this order, which is by product code.
    invariant are_product_causes(causes, rows[..at])

    volume = cents(volume + row.bridge.value.effects.volume)
    spec before = causes
    add_causes(edit causes, row)
    proof one_more_product(rows, at, before, causes)
  }

  proof volume_is_last(rows, causes, volume)
  if volume != 0 {
    causes.push(Cause { effect: :volume, product: none, name: none, cents: volume })
  }

  causes
}

fn add_causes(edit causes: List<Cause>, row: ProductRow) {
  claim causes == old causes + own_causes(row)
  claim causes.sum(cause => cause.cents) + row.bridge.value.effects.volume
    == (old causes).sum(cause => cause.cents) + row.bridge.value.change

  add_cause(edit causes, row, :price)
  add_cause(edit causes, row, :cost)
  add_cause(edit causes, row, :mix)
  add_cause(edit causes, row, :launched)
  add_cause(edit causes, row, :dropped)
}

fn add_cause(edit causes: List<Cause>, row: ProductRow, effect: Effect) {
  claim causes == old causes + own_cause(row, effect)

  amount = row.bridge.value.effects.get(effect)
  if amount != 0 {
    causes.push(Cause { effect, product: row.code, name: row.name, cents: amount })
  }
}

// Returns the biggest causes and the others. Those of the same size keep their order.
fn biggest(take causes: List<Cause>, limit: Size) -> (List<Cause>, List<Cause>) {
  claim is_permutation(result.0 + result.1, old causes)
  claim result.0.size == min(limit, (old causes).size)
  claim every at in 1..result.0.size { result.0[at - 1].cents.abs() >= result.0[at].cents.abs() }
  claim every listed in result.0 {
    every other in result.1 { listed.cents.abs() >= other.cents.abs() }
  }

  claim if is_in_tie_order(old causes) { is_ranked(result.0 + result.1) }

  causes.sort_by_int(cause => -cause.cents.abs())
  prove if is_in_tie_order(old causes) { is_ranked(causes) }
  rest = causes.split_off(min(limit, causes.size))
  (causes, rest)
}

// ## What the claims mean

// Whether `listed` is the first `limit` of the causes in `rows`, or all of them if there are fewer.
pub spec fn are_biggest(listed: [Cause], rows: [ProductRow], limit: Int) -> Bool {
  listed.size <= limit
    and is_ranked(listed)
    and (every cause in listed { is_cause(cause, rows) })
    and every other: Cause {
      if is_cause(other, rows) and not listed.has(other) {
        listed.size == limit and every cause in listed { outranks(cause, other) }
      }
    }
}

spec fn is_cause(cause: Cause, rows: [ProductRow]) -> Bool {
  if cause.effect == :volume {
    cause.product is none
      and cause.name is none
      and cause.cents == volume_of(rows)
      and cause.cents != 0
  } else {
    rows.any(row => is_cause_in(cause, row))
  }
}

spec fn volume_of(rows: [ProductRow]) -> Int { rows.sum(row => row.bridge.value.effects.volume) }

spec fn is_cause_in(cause: Cause, row: ProductRow) -> Bool {
  effects = row.bridge.value.effects
  cause.product == row.code and cause.name == row.name and cause.cents != 0 and match cause.effect {
    :price => cause.cents == effects.price
    :cost => cause.cents == effects.cost
    :mix => cause.cents == effects.mix
    :launched => cause.cents == effects.launched
    :dropped => cause.cents == effects.dropped
    :volume => false
  }
}

// No cause outranks itself, so none is in such a list twice.
spec fn is_ranked(causes: [Cause]) -> Bool {
  every j in 0..causes.size {
    every i in 0..j { outranks(causes[i], causes[j]) }
  }
}

spec fn outranks(a: Cause, b: Cause) -> Bool {
  a.cents.abs() > b.cents.abs() or (a.cents.abs() == b.cents.abs() and wins_tie(a, b))
}

// Ties go by product code, with volume last, and then in the order of `Effect`.
spec fn wins_tie(a: Cause, b: Cause) -> Bool {
  first = a.product else return false
  second = b.product else return true
  first < second or (first == second and Int(a.effect) < Int(b.effect))
}
