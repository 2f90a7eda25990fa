// What an agreement is. The ledger loads and lists them, and sharing.stet has their arithmetic.
import csv { Csv }
import json { Json }
import sql { Row }
import ./codes { Code }
import ./money { Amount }
import ./period { Period }

// One rebate for a period's sales of either a category or a product. With no region, it covers the
// whole company.
pub data Agreement {
  agreement: Code,
  region: Code?,
  category: Code?,
  product: Code?,
  period: Period,
  amount: Amount,
}

pub Agreement is Csv, Json, Row

// In any one region, agreements with the same terms cover the same sales.
pub data Terms { period: Period, category: Code?, product: Code? }

pub fn Agreement.terms(self) -> Terms {
  Terms { period: @period, category: @category, product: @product }
}
