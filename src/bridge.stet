// A bridge leads from one period's profit to another's, by the effects that explain the change.
// Only this module can make one, so no report can hold effects that don't add up.
import json { Json }

// This is below 2^53, so a client that reads JSON numbers as floats still gets every cent.
const max_cents = 9_000_000_000_000_000

pub type Cents = Int where -max_cents <= it <= max_cents

// A figure is beyond what a report can hold exactly.
pub data TooLarge {}

pub fn cents(amount: i128) -> Cents {
  claim if -max_cents <= amount <= max_cents { succeeds and result == amount } else { fails }

  if amount < -max_cents or amount > max_cents { fail TooLarge {} }
  Int(amount)
}

// The gross profit of one period.
pub type Profit {
  pub readonly sales: Cents,
  pub readonly rebates: Cents,
  pub readonly cost: Cents,
  pub readonly profit: Cents,
}
  claim @profit == @sales - @rebates - @cost

pub Profit is Json

pub fn Profit.new(sales: Cents, rebates: Cents, cost: Cents) -> Profit {
  claim if succeeds {
    result.sales == sales and result.rebates == rebates and result.cost == cost
  }

  Profit { sales, rebates, cost, profit: cents(sales - rebates - cost) }
}

// Each is positive if it raised the profit.
pub data Effects {
  price: Cents,
  cost: Cents,
  volume: Cents,
  mix: Cents,
  launched: Cents,
  dropped: Cents,
}

pub Effects is Json

pub const no_effects = Effects { price: 0, cost: 0, volume: 0, mix: 0, launched: 0, dropped: 0 }

pub type Effect = price | cost | volume | mix | launched | dropped

pub fn Effects.get(self, effect: Effect) -> Cents {
  match effect {
    :price => @price
    :cost => @cost
    :volume => @volume
    :mix => @mix
    :launched => @launched
    :dropped => @dropped
  }
}

pub fn Effects.total(self) -> Int { @price + @cost + @volume + @mix + @launched + @dropped }

pub type Bridge {
  pub readonly base: Profit,
  pub readonly current: Profit,
  pub readonly change: Cents,
  pub readonly effects: Effects,
}
  claim @change == @current.profit - @base.profit
  claim @change
    == @effects.price
      + @effects.cost
      + @effects.volume
      + @effects.mix
      + @effects.launched
      + @effects.dropped

pub Bridge is Json {
  base as "base_cents"
  current as "current_cents"
  change as "change_cents"
  effects as "effects_cents"
}

pub fn Bridge.new(base: Profit, current: Profit, effects: Effects) -> Bridge {
  proved require effects.total() == current.profit - base.profit
  claim if succeeds { result.base == base and result.current == current }
  claim if succeeds { result.effects == effects }

  Bridge { base, current, change: cents(current.profit - base.profit), effects }
}

// ## Adding bridges up

// Whether each profit and each effect of `whole` is the sum of the parts'.
pub spec fn is_sum(whole: Bridge, parts: [Bridge]) -> Bool {
  whole.base.profit == parts.sum(part => part.base.profit)
    and whole.current.profit == parts.sum(part => part.current.profit)
    and whole.change == parts.sum(part => part.change)
    and every effect: Effect {
      whole.effects.get(effect) == parts.sum(part => part.effects.get(effect))
    }
}

pub fn sum(parts: [Bridge]) -> Bridge {
  claim if succeeds { is_sum(result, parts) }

  var whole = Bridge(Profit(0, 0, 0), Profit(0, 0, 0), no_effects)
  for at, part in parts {
    invariant is_sum(whole, parts[..at])

    whole = Bridge(
      whole.base.plus(part.base),
      whole.current.plus(part.current),
      whole.effects.plus(part.effects),
    )
  }

  whole
}

// For parts that were each explained by themselves, as regions are, returns what has to be added to
// their effects to get the whole's. It only moves cents from one effect to another.
pub fn between(whole: Bridge, parts: [Bridge]) -> Effects {
  claim if succeeds { result.total() == 0 }
  claim if succeeds {
    every effect: Effect {
      whole.effects.get(effect) == parts.sum(part => part.effects.get(effect)) + result.get(effect)
    }
  }

  together = sum(parts)
  if together.change != whole.change { panic("each line and rebate is in exactly one part") }
  whole.effects.plus(together.effects.negated())
}

fn Effects.negated(self) -> Effects {
  Effects {
    price: -@price,
    cost: -@cost,
    volume: -@volume,
    mix: -@mix,
    launched: -@launched,
    dropped: -@dropped,
  }
}

fn Profit.plus(self, other: Profit) -> Profit {
  Profit(cents(@sales + other.sales), cents(@rebates + other.rebates), cents(@cost + other.cost))
}

fn Effects.plus(self, other: Effects) -> Effects {
  Effects {
    price: cents(@price + other.price),
    cost: cents(@cost + other.cost),
    volume: cents(@volume + other.volume),
    mix: cents(@mix + other.mix),
    launched: cents(@launched + other.launched),
    dropped: cents(@dropped + other.dropped),
  }
}
