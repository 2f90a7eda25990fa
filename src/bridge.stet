// A bridge leads from one period's profit to another's, by the effects that explain the change.
// Only this module can make one, so no report can hold effects that don't add up.
import json { Json }

// This is below 2^53, so a client that reads JSON numbers as floats still gets every cent.
const max_cents = 9_000_000_000_000_000

pub type Cents = Int where -max_cents <= it <= max_cents

// A figure is beyond what a report can hold exactly.
pub data TooLarge {}

pub fn cents(amount: i128) -> Cents {
  claim if -max_cents <= amount <= max_cents { succeeds and result == amount } else { fails }

  if amount < -max_cents or amount > max_cents { fail TooLarge {} }
  Int(amount)
}

// The gross profit of one period.
pub type Profit {
  pub readonly sales: Cents,
  pub readonly rebates: Cents,
  pub readonly cost: Cents,
  pub readonly profit: Cents,
}
  claim @profit == @sales - @rebates - @cost

pub Profit is Json

pub fn Profit.new(sales: Cents, rebates: Cents, cost: Cents) -> Profit {
  claim if succeeds {
    result.sales == sales and result.rebates == rebates and result.cost == cost
  }

  Profit { sales, rebates, cost, profit: cents(sales - rebates - cost) }
}

// Each is positive if it raised the profit.
pub data Effects {
  price: Cents,
  cost: Cents,
  volume: Cents,
  mix: Cents,
  launched: Cents,
  dropped: Cents,
}

pub Effects is Json

pub const no_effects = Effects { price: 0, cost: 0, volume: 0, mix: 0, launched: 0, dropped: 0 }

pub type Effect = price | cost | volume | mix | launched | dropped

pub fn Effects.get(self, effect: Effect) -> Cents {
  match effect {
    :price => @price
    :cost => @cost
    :volume => @volume
    :mix => @mix
    :launched => @launched
    :dropped => @dropped
  }
}

pub fn Effects.total(self) -> Int { @price + @cost + @volume + @mix + @launched + @dropped }

pub type Bridge {
  pub readonly base: Profit,
  pub readonly current: Profit,
  pub readonly change: Cents,
  pub readonly effects: Effects,
}
  claim @change == @current.profit - @base.profit
  claim @change
    == @effects.price
      + @effects.cost
      + @effects.volume
      + @effects.mix
      + @effects.launched
      + @effects.dropped

pub Bridge is Json {
  base as "base_cents"
  current as "current_cents"
  change as "change_cents"
  effects as "effects_cents"
}

pub fn Bridge.new(base: Profit, current: Profit, effects: Effects) -> Bridge {
  proved require effects.total() == current.profit - base.profit
  claim if succeeds { result.base == base and result.current == current }
  claim if succeeds { result.effects == effects }

  Bridge { base, current, change: cents(current.profit - base.profit), effects }
}

// What comparing a period with itself gives.
pub spec fn Bridge.is_unchanged(self) -> Bool { @change == 0 and @effects == no_effects }

// ## Adding bridges up

// Each amount that a bridge shows.
pub type Figure =
  | base_sales
  | base_rebates
  | base_cost
  | base_profit
  | current_sales
  | current_rebates
  | current_cost
  | current_profit
  | change
  | price
  | cost
  | volume
  | mix
  | launched
  | dropped

pub spec fn Bridge.amount(self, figure: Figure) -> Int {
  match figure {
    :base_sales => @base.sales
    :base_rebates => @base.rebates
    :base_cost => @base.cost
    :base_profit => @base.profit
    :current_sales => @current.sales
    :current_rebates => @current.rebates
    :current_cost => @current.cost
    :current_profit => @current.profit
    :change => @change
    :price => @effects.price
    :cost => @effects.cost
    :volume => @effects.volume
    :mix => @effects.mix
    :launched => @effects.launched
    :dropped => @effects.dropped
  }
}

// A field that's added to a bridge breaks this until it's a Figure too.
pub proof fn figures_are_all_there_is(a: Bridge, b: Bridge) {
  require every figure: Figure { a.amount(figure) == b.amount(figure) }
  claim a == b
}

pub spec fn is_sum(whole: Bridge, parts: [Bridge]) -> Bool {
  every figure: Figure {
    whole.amount(figure) == parts.sum(part => part.amount(figure))
  }
}

pub fn sum(parts: [Bridge]) -> Bridge {
  claim if succeeds { is_sum(result, parts) }
  claim if succeeds and parts.all(part => part.is_unchanged()) { result.is_unchanged() }

  var whole = Bridge(Profit(0, 0, 0), Profit(0, 0, 0), no_effects)
  for at, part in parts {
    invariant is_sum(whole, parts[..at])
    invariant if parts.all(each => each.is_unchanged()) { whole.is_unchanged() }

    whole = Bridge(
      whole.base.plus(part.base),
      whole.current.plus(part.current),
      whole.effects.plus(part.effects),
    )
  }

  whole
}

// For parts that were each explained by themselves, as regions are, returns what has to be added to
// their effects to get the whole's. It only moves cents from one effect to another.
pub fn between(whole: Bridge, parts: [Bridge]) -> Effects {
  claim if succeeds { result.total() == 0 and is_sum_with(whole, parts, result) }
  claim if succeeds and whole.is_unchanged() and parts.all(part => part.is_unchanged()) {
    result == no_effects
  }

  together = sum(parts)
  if together.base != whole.base or together.current != whole.current {
    panic("each line and rebate is in exactly one part")
  }

  whole.effects.plus(together.effects.negated())
}

// Like `is_sum`, with `extra` added to the parts' effects.
pub spec fn is_sum_with(whole: Bridge, parts: [Bridge], extra: Effects) -> Bool {
  every figure: Figure {
    whole.amount(figure) - parts.sum(part => part.amount(figure)) == match figure {
      :price => extra.price
      :cost => extra.cost
      :volume => extra.volume
      :mix => extra.mix
      :launched => extra.launched
      :dropped => extra.dropped
      else => 0
    }
  }
}

fn Effects.negated(self) -> Effects {
  Effects {
    price: -@price,
    cost: -@cost,
    volume: -@volume,
    mix: -@mix,
    launched: -@launched,
    dropped: -@dropped,
  }
}

fn Profit.plus(self, other: Profit) -> Profit {
  Profit(cents(@sales + other.sales), cents(@rebates + other.rebates), cents(@cost + other.cost))
}

fn Effects.plus(self, other: Effects) -> Effects {
  Effects {
    price: cents(@price + other.price),
    cost: cents(@cost + other.cost),
    volume: cents(@volume + other.volume),
    mix: cents(@mix + other.mix),
    launched: cents(@launched + other.launched),
    dropped: cents(@dropped + other.dropped),
  }
}
