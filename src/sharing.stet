// Shares an agreement over the sales that earned it: first among products, and then among days.
import json { Json }
import sql { Row }
import time { Date }
import ./ledger { Agreement }
import ./period { Period }
import ./split
import ./tree { Tree }

// `sales` is in cents, net of returns and credit notes.
pub data Day { date: Date, sales: i128 }

// One product's sales in one region, in order of date.
pub data Sold { category: Text, days: List<Day> }

// A covered product whose sales are above zero, and its days in the agreement's period.
pub type Earner {
  pub readonly product: Text,
  pub readonly sales: i128,
  pub readonly days: List<Day>,
}

// `sold` is for the agreement's region, in order of product code.
pub fn earners_of(agreement: Agreement, sold: Map<Text, Sold>, tree: Tree) -> List<Earner> {
  var earners = List<Earner>()
  for product in covered(agreement, sold, tree) {
    days = sold[product].days.filter(day => agreement.period.has(day.date))
    sales = days.sum(day => day.sales)
    if sales > 0 { earners.push(Earner { product, sales, days }) }
  }

  earners
}

fn covered(agreement: Agreement, sold: Map<Text, Sold>, tree: Tree) -> List<Text> {
  if agreement.category is some(top) {
    categories = Set.of(tree.branch(top))
    return sold.filter_map((code, each) => if categories.has(each.category) { code } else { none })
  }

  if agreement.product is some(code) and sold.has(code) { [code] } else { [] }
}

pub data Share { product: Text, date: Date, cents: Int }
pub Share is Json, Row

// Some of these may be zero.
pub fn shares(amount: Int, earners: [Earner]) -> List<Share> {
  var all = List<Share>()
  for at, part in parts(amount, earners) { all.append(earners[at].shares_of(part)) }
  all
}

fn parts(amount: Int, earners: [Earner]) -> List<Int> {
  split.by_weights(amount, earners.map(earner => earner.sales))
}

fn Earner.shares_of(self, part: Int) -> List<Share> {
  days = @days.filter(day => day.sales > 0)
  amounts = split.by_weights(part, days.map(day => day.sales))
  List.filled_by(days.size, at => Share {
    product: @product,
    date: days[at].date,
    cents: amounts[at],
  })
}

// What the shares of `part` in `period` come to. Most parts are wholly in a report's period, and
// needn't be split among their days.
fn Earner.cents_in(self, part: Int, period: Period) -> Int {
  if @days.all(day => period.has(day.date)) { return part }
  @shares_of(part).sum(share => if period.has(share.date) { share.cents } else { 0 })
}

// Each product's shares in one period, and the agreements that had nothing to share over.
pub type Tally { cents: Map<Text, i128> = Map(), pub readonly unshared: List<Text> = [] }

pub fn Tally.new() -> Tally { Tally {} }

pub fn Tally.cents_of(self, product: Text) -> i128 { @cents.get(product) else 0 }

pub fn Tally.add(edit self, agreement: Agreement, earners: [Earner], period: Period) {
  if earners.is_empty() { return @unshared.push(agreement.agreement) }
  for at, part in parts(agreement.amount.units, earners) {
    @cents.get_or_insert(earners[at].product, 0) += earners[at].cents_in(part, period)
  }
}
