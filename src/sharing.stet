// Shares an agreement over the sales that earned it: first among products, and then among days.
import json { Json }
import sql { Row }
import time { Date }
import ./ledger { Agreement }
import ./period { Period }
import ./split
import ./tree { Tree }

// `sales` is in cents, net of returns and credit notes.
pub data Day { date: Date, sales: i128 }

// One product's sales in one region, in order of date.
pub data Sold { product: Text, category: Text, days: List<Day> }

// One product's part of an agreement, and its days in that agreement's period.
pub type Part { pub readonly product: Text, pub readonly cents: Int, pub readonly days: List<Day> }

pub data Share { product: Text, date: Date, cents: Int }
pub Share is Json, Row

// `sold` is for the agreement's region, in order of code. The result is empty if there's nothing to
// share over.
pub fn parts(agreement: Agreement, sold: [Sold], tree: Tree) -> List<Part> {
  var found = earners(agreement, sold, tree)
  if found.is_empty() { return found }

  amounts = split.by_weights(agreement.amount.units, found.map(part => sales_on(part.days)))
  for at, cents in amounts { found[at].cents = cents }
  found
}

// Returns a part of no cents for each covered product whose sales are above zero.
fn earners(agreement: Agreement, sold: [Sold], tree: Tree) -> List<Part> {
  categories = Set.of(covered_categories(agreement, tree))
  var found = List<Part>()
  for each in sold {
    if agreement.product == each.product or categories.has(each.category) {
      days = each.days.filter(day => agreement.period.has(day.date))
      if sales_on(days) > 0 { found.push(Part { product: each.product, cents: 0, days }) }
    }
  }

  found
}

pub fn covered_categories(agreement: Agreement, tree: Tree) -> List<Text> {
  if agreement.category is some(top) { tree.branch(top) } else { [] }
}

fn sales_on(days: [Day]) -> i128 { days.sum(day => day.sales) }

// Some of these may be zero.
pub fn Part.shares(self) -> List<Share> {
  days = @days.filter(day => day.sales > 0)
  amounts = split.by_weights(@cents, days.map(day => day.sales))
  List.filled_by(days.size, at => Share {
    product: @product,
    date: days[at].date,
    cents: amounts[at],
  })
}

// What the shares in `period` come to. Most parts are wholly in a report's period, and needn't be
// split among their days.
fn Part.cents_in(self, period: Period) -> Int {
  if @days.all(day => period.has(day.date)) { return @cents }
  @shares().filter(share => period.has(share.date)).sum(share => share.cents)
}

// Each product's shares in one period, and the agreements that had nothing to share over.
pub type Tally { cents: Map<Text, i128> = Map(), pub readonly unshared: List<Text> = [] }

pub fn Tally.new() -> Tally { Tally {} }

pub fn Tally.cents_of(self, product: Text) -> i128 { @cents.get(product) else 0 }

pub fn Tally.add(edit self, agreement: Agreement, sold: [Sold], tree: Tree, period: Period) {
  found = parts(agreement, sold, tree)
  if found.is_empty() { @unshared.push(agreement.agreement) }
  for part in found {
    @cents.get_or_insert(part.product, 0) += part.cents_in(period)
  }
}
