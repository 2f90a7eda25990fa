// Rows for each kind of file, as JSON. They refer to the catalog in scenes.tests.

// `changed` has the key of `first` and differs in every column that may change. `other` has a new
// key.
pub data Upload { path: Text, first: Text, changed: Text, other: Text }

pub const samples: List<Upload> = [
  Upload {
    path: "/regions",
    first: `{"code":"x","name":"X"}`,
    changed: `{"code":"x","name":"Ex"}`,
    other: `{"code":"y","name":"Y"}`,
  },
  Upload {
    path: "/categories",
    first: `{"code":"x","name":"X","parent":"hot"}`,
    changed: `{"code":"x","name":"Ex"}`,
    other: `{"code":"y","name":"Y","parent":"x"}`,
  },
  Upload {
    path: "/products",
    first: `{"code":"x","name":"X","category":"hot"}`,
    changed: `{"code":"x","name":"Ex","category":"food"}`,
    other: `{"code":"y","name":"X","category":"hot"}`,
  },
  Upload {
    path: "/unit-costs",
    first: `{"product":"tea","valid_from":"2026-01-05","cost":1.000000}`,
    changed: `{"product":"tea","valid_from":"2026-01-05","cost":2.000000}`,
    other: `{"product":"tea","valid_from":"2026-01-06","cost":1.000000}`,
  },
  Upload {
    path: "/invoice-lines",
    first: `{"invoice":"X","line":1,"date":"2026-01-05","region":"north","product":"tea","quantity":1.000,"amount":3.00}`,
    changed: `{"invoice":"X","line":1,"date":"2026-02-05","region":"north","product":"jam","quantity":2.000,"amount":4.00}`,
    other: `{"invoice":"X","line":2,"date":"2026-01-05","region":"north","product":"tea","quantity":1.000,"amount":3.00}`,
  },
  Upload {
    path: "/rebates",
    first: `{"rebate":"X","date":"2026-01-05","region":"north","product":"tea","amount":3.00}`,
    changed: `{"rebate":"X","date":"2026-02-05","region":"north","product":"jam","amount":4.00}`,
    other: `{"rebate":"Y","date":"2026-01-05","region":"north","product":"tea","amount":3.00}`,
  },
  Upload {
    path: "/agreements",
    first: `{"agreement":"X","region":"north","category":"hot","period":"2026-01-01..2026-03-31","amount":3.00}`,
    changed: `{"agreement":"X","region":"north","product":"jam","period":"2026-02-01..2027-01-31","amount":-4.00}`,
    other: `{"agreement":"Y","region":"north","category":"hot","period":"2026-01-01..2026-03-31","amount":3.00}`,
  },
]
