fn days(text: Str) -> Text? { Period.read(text)?.text() }

expect days("2026") == "2026-01-01..2026-12-31"
expect days("2026-Q1") == "2026-01-01..2026-03-31"
expect days("2026-Q2") == "2026-04-01..2026-06-30"
expect days("2026-Q3") == "2026-07-01..2026-09-30"
expect days("9999-Q4") == "9999-10-01..9999-12-31"
expect days("2028-02") == "2028-02-01..2028-02-29"
expect days("2026-03-05..2026-03-05") == "2026-03-05..2026-03-05"
expect days(each("", "26", "2026-Q5", "2026-13", "2026-03-05", "2026-03-05..2026-03-04")) is none
