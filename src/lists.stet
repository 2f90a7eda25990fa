// What the lists read from their query strings.
import sql
import server/http
import server/owned
import ./codes { Code }
import ./period { Period }

// Reads `after` and `limit`.
pub type Paging = owned.Wanted<1000>

pub data Filter { product: Code? = none, period: Period? = none }
pub Filter is http.Query

// The table has the columns `product` and `date`.
pub fn Filter.narrow<Table: sql.Named>(self, take rows: sql.Rows<Table>) -> sql.Rows<Table> {
  if @product is some(product) { rows = rows.where("product = {product}") }
  if @period is some(period) {
    rows = rows.where("date between {period.first} and {period.last}")
  }

  rows
}
