// Shares an agreement over the sales that earned it: among regions if it's company-wide, then among
// products, and then among days.
import time { Date }
import ./agreement { Agreement }
import ./codes { Code }
import ./money { Money }
import ./period { Period }
import ./split
import ./tree { Tree }

part proofs/sharing

// `sales` is in cents, net of returns and credit notes.
pub data Day { date: Date, sales: i128 }

// One product's sales in one region.
pub data Sold { category: Text, days: List<Day> } where days.is_sorted_by(day => day.date)

fn Sold.days_in(self, period: Period) -> [Day] {
  claim result == @days.filter(day => period.first <= day.date <= period.last)

  proof dates_never_fall(@days)
  start = @days.partition_point(day => day.date < period.first)
  end = @days.partition_point(day => day.date <= period.last)
  proof days_are_a_run(@days, period, start, end)
  @days[start..end]
}

// One region's sales, in order of product code. They're indexed by category, so that an agreement's
// work goes by what it covers, and not by all that the region sold.
pub type Sales { pub readonly sold: Map<Text, Sold>, places: Map<Text, List<Int>> }
  claim is_index_of(@places, @sold.values())

pub fn Sales.new(take sold: Map<Text, Sold>) -> Sales {
  claim identical(result.sold, old sold)

  var places = Map<Text, List<Int>>()
  for at in 0..sold.size {
    invariant is_index_of(places, sold.values()[..at])

    places.get_or_insert(sold.value_at(at).category, []).push(at)
  }

  Sales { sold, places }
}

fn Sales.products_in(self, categories: [Text]) -> List<Text> {
  proved require categories.all_distinct(code => code)
  claim result == @sold.keys().filter(product => is_in_any(product, categories, @sold))

  var places = categories.flat_map(category => @places.get(category) else [])
  places.sort_by_int(at => at)
  proof index_finds_products(self, categories, places)
  places.map(at => copy @sold.key_at(at))
}

// A covered product whose sales are above zero, and its days in the agreement's period. Those are
// borrowed, since there may be millions in all.
pub type Earner { pub readonly product: Text, pub readonly sales: i128, pub readonly days: [Day] }
  claim @sales > 0 and @sales == @days.sum(day => day.sales)

// `sales` are those of the agreement's region.
pub fn earners_of(agreement: Agreement, sales: Sales, tree: Tree) -> List<Earner> {
  spec sold = sales.sold
  claim every earner in result { earner.days == days_under(agreement, sold, earner.product) }
  claim result.map(earner => earner.product)
    == sold.keys()
      .filter(product => is_covered(product, agreement, sold, tree))
      .filter(product => days_under(agreement, sold, product).sum(day => day.sales) > 0)

  var earners = List<Earner>()
  for product in covered(agreement, sales, tree) {
    days = sales.sold[product].days_in(agreement.period)
    total = days.sum(day => day.sales)
    if total > 0 { earners.push(Earner { product, sales: total, days }) }
  }

  earners
}

fn covered(agreement: Agreement, sales: Sales, tree: Tree) -> List<Text> {
  spec sold = sales.sold
  claim result == sold.keys().filter(product => is_covered(product, agreement, sold, tree))

  if agreement.category is some(top) { return sales.products_in(tree.branch(top)) }
  if agreement.product is some(code) and sales.sold.has(code) { [code] } else { [] }
}

// A region's sales under a company-wide agreement.
pub data Weight { region: Code, sales: i128 } where sales > 0

// What a region's earners sold. It doesn't list them, since every region is weighed for each
// report.
pub fn earning_sales(agreement: Agreement, sales: Sales, tree: Tree) -> i128 {
  spec sold = sales.sold
  claim result == sold.keys()
    .filter(product => is_covered(product, agreement, sold, tree))
    .sum(product => max(days_under(agreement, sold, product).sum(day => day.sales), 0))

  covered(agreement, sales, tree)
    .sum(product => max(sales.sold[product].days_in(agreement.period).sum(day => day.sales), 0))
}

// The region's part of a company-wide agreement, as an agreement of its own. `weights` are in order
// of region code.
pub fn part_in(region: Code, agreement: Agreement, weights: [Weight]) -> Agreement? {
  claim (result is not none) == weights.any(weight => weight.region == region)
  claim if result is some(own) { own == Agreement { ..agreement, region, amount: own.amount } }
  claim if result is some(own) and region_parts(agreement.amount.units, weights) returns all {
    weights.find_where(weight => weight.region == region) is some(at)
      and own.amount.units == all[at]
  }

  at = try weights.find_where(weight => weight.region == region)
  cents = region_parts(agreement.amount.units, weights)[at]
  Agreement { ..agreement, region, amount: Money.units(cents) }
}

fn region_parts(amount: Int, weights: [Weight]) -> List<Int> {
  claim result.size == weights.size and result.sum() == amount
  claim every at, part in result {
    split.is_fair(part, amount, weights[at].sales, weights.sum(weight => weight.sales))
  }

  claim split.is_by_remainders(result, amount, weights.map(weight => weight.sales))

  split.by_weights(amount, weights.map(weight => weight.sales))
}

pub data Share { product: Text, date: Date, cents: Int }

// Each earner's part of the amount.
pub fn parts(amount: Int, earners: [Earner]) -> List<Int> {
  claim result.size == earners.size and result.sum() == amount
  claim every at, part in result {
    split.is_fair(part, amount, earners[at].sales, earners.sum(earner => earner.sales))
  }

  split.by_weights(amount, earners.map(earner => earner.sales))
}

// Some of these may be zero.
pub fn Earner.shares_of(self, part: Int) -> List<Share> {
  spec good = @days.filter(day => day.sales > 0)
  claim result.sum(share => share.cents) == part
  claim every share in result { is_earned(share, self) }
  claim result.size == good.size and every at, share in result {
    share.date == good[at].date
      and split.is_fair(share.cents, part, good[at].sales, good.sum(day => day.sales))
  }

  days = @days.filter(day => day.sales > 0)
  amounts = split.by_weights(part, days.map(day => day.sales))
  List.filled_by(days.size, at => Share {
    product: @product,
    date: days[at].date,
    cents: amounts[at],
  })
}

// What the shares of `part` in `period` come to. Most parts are wholly in a report's period, and
// needn't be split among their days.
fn Earner.cents_in(self, part: Int, period: Period) -> Int {
  claim if @shares_of(part) returns listed {
    every product: Text {
      total_of(listed, product, period) == if product == @product { result } else { 0 }
    }
  } by {
    if @shares_of(part) returns listed { own_shares(listed, self, period) }
  }

  if @days.all(day => period.has(day.date)) { return part }
  @shares_of(part).sum(share => if period.has(share.date) { share.cents } else { 0 })
}

// Each product's shares in one period, and the agreements that had nothing to share over.
pub type Tally { cents: Map<Text, i128> = Map(), pub readonly unshared: List<Text> = [] }

pub fn Tally.new() -> Tally { Tally {} }

pub fn Tally.cents_of(self, product: Text) -> i128 { @cents.get(product) else 0 }

// One agreement can take seconds, so `pause` is called every so many products.
pub fn Tally.add<E>(
  edit self,
  agreement: Agreement,
  earners: [Earner],
  period: Period,
  pause: fn() fails E,
) {
  claim @unshared == old @unshared + if earners.is_empty() { [agreement.agreement] } else { [] }

  // A report gains just the shares that are listed for its period.
  claim if succeeds
      and not earners.is_empty()
      and model_shares(agreement.amount.units, earners) returns listed {
    every product: Text {
      @cents_of(product) == (old self).cents_of(product) + total_of(listed, product, period)
    }
  }

  if earners.is_empty() { return @unshared.push(agreement.agreement) }
  for at, part in parts(agreement.amount.units, earners) {
    invariant @unshared == old @unshared
    invariant if model_shares.given(agreement.amount.units, earners).reaches(at) {
      every product: Text {
        @cents_of(product)
          == (old self).cents_of(product) + total_of(
            model_shares.given(agreement.amount.units, earners).after(at).all,
            product,
            period,
          )
      }
    }

    @cents.get_or_insert(earners[at].product, 0) += earners[at].cents_in(part, period)
    if at % 100 == 0 { pause() }
  }
}

// ## The model that reports are proved against

// All of an agreement's shares in a region. No route calls this, since they can be too many to
// hold. `Tally.add` is proved to agree with it, and `/shares` takes its steps an earner at a time.
fn model_shares(amount: Int, earners: [Earner]) -> List<Share> {
  claim result.sum(share => share.cents) == amount
  claim every share in result { earners.any(earner => is_earned(share, earner)) }

  var all = List<Share>()
  amounts = parts(amount, earners)
  for at, part in amounts { all.append(earners[at].shares_of(part)) }

  all
}

// ## What the claims mean

spec fn is_covered(
  product: Text,
  agreement: Agreement,
  sold: Map<Text, Sold>,
  categories: Tree,
) -> Bool {
  sold.get(product) is some(found)
    and if agreement.category is some(top) {
      tree.is_within(categories.categories, found.category, top)
    } else {
      agreement.product == product
    }
}

spec fn days_under(agreement: Agreement, sold: Map<Text, Sold>, product: Text) -> [Day] {
  found = sold.get(product) else return []
  found.days.filter(day => agreement.period.first <= day.date <= agreement.period.last)
}

spec fn is_earned(share: Share, earner: Earner) -> Bool {
  share.product == earner.product
    and earner.days.any(day => day.date == share.date and day.sales > 0)
}

spec fn total_of(all: [Share], product: Text, period: Period) -> Int {
  all.sum(share => if share.product == product and period.first <= share.date <= period.last {
    share.cents
  } else {
    0
  })
}

// Cutting a period in two loses no cent and counts none twice, and so neither does cutting it
// again.
pub proof fn cuts_add_up(all: [Share], product: Text, whole: Period, early: Period, late: Period) {
  require early.first == whole.first and late.last == whole.last
  require late.first.day_number() == early.last.day_number() + 1
  claim total_of(all, product, early) + total_of(all, product, late)
    == total_of(all, product, whole)
}

// Each region is given its part by itself, and yet no cent is lost or counted twice among them.
pub proof fn regions_add_up(agreement: Agreement, weights: [Weight], owns: [Agreement]) {
  require not weights.is_empty() and weights.all_distinct(weight => weight.region)
  require owns.size == weights.size
    and every at, weight in weights { part_in(weight.region, agreement, weights) == owns[at] }

  claim owns.sum(own => own.amount.units) == agreement.amount.units
  claim every at, own in owns {
    split.is_fair(
      own.amount.units,
      agreement.amount.units,
      weights[at].sales,
      weights.sum(weight => weight.sales),
    )
  }
}
