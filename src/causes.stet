// Ranks the causes of a change in profit by their size, whether they raised it or lowered it.
import json { Json }
import ./bridge { Cents, Effect, cents }
import ./drill { ProductRow }

// Volume is the growth of the whole, so it's one cause and has no product.
pub data Cause { effect: Effect, product: Text?, name: Text?, cents: Cents }
pub Cause is Json

// `rest_cents` is all the causes that aren't listed.
pub data Ranking { causes: List<Cause>, rest_cents: Cents }
pub Ranking is Json

pub fn rank(rows: [ProductRow], limit: Size) -> Ranking {
  claim if succeeds {
    result.causes.sum(cause => cause.cents) + result.rest_cents
      == rows.sum(row => row.bridge.value.change)
  }

  (causes, rest) = biggest(all_causes(rows), limit)
  Ranking { causes, rest_cents: cents(rest.sum(cause => i128(cause.cents))) }
}

fn all_causes(rows: [ProductRow]) -> List<Cause> {
  claim if succeeds {
    result.sum(cause => cause.cents) == rows.sum(row => row.bridge.value.change)
  }

  var causes = List<Cause>(), volume: Cents = 0
  for at, row in rows {
    invariant causes.sum(cause => cause.cents) + volume
      == rows[..at].sum(each => each.bridge.value.change)

    volume = cents(volume + row.bridge.value.effects.volume)
    add_cause(edit causes, row, :price)
    add_cause(edit causes, row, :cost)
    add_cause(edit causes, row, :mix)
    add_cause(edit causes, row, :launched)
    add_cause(edit causes, row, :dropped)
  }

  if volume != 0 {
    causes.push(Cause { effect: :volume, product: none, name: none, cents: volume })
  }

  causes
}

fn add_cause(edit causes: List<Cause>, row: ProductRow, effect: Effect) {
  amount = row.bridge.value.effects.get(effect)
  if amount != 0 {
    causes.push(Cause { effect, product: row.code, name: row.name, cents: amount })
  }
}

// Returns the biggest causes and the others. Those of the same size keep their order.
fn biggest(take causes: List<Cause>, limit: Size) -> (List<Cause>, List<Cause>) {
  claim is_permutation(result.0 + result.1, old causes)
  claim result.0.size == min(limit, (old causes).size)
  claim every at in 1..result.0.size { result.0[at - 1].cents.abs() >= result.0[at].cents.abs() }
  claim every listed in result.0 {
    every other in result.1 { listed.cents.abs() >= other.cents.abs() }
  }

  causes.sort_by_int(cause => -cause.cents.abs())
  rest = causes.split_off(min(limit, causes.size))
  (causes, rest)
}
