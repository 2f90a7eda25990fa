import time { Date, YearMonth }

// Both days are included.
pub data Period { first: Date, last: Date } where first <= last

pub Period is Shown, FromText {
  misfit = "must be like 2026, 2026-Q1, 2026-03 or 2026-03-01..2026-03-15"

  fn text(self) -> Text { "{@first}..{@last}" }

  fn read(text: Str) -> Period? {
    if text.cut_text("..") is (first, some(last)) {
      return between(try Date.parse(first), try Date.parse(last))
    }

    match text.cut('-') {
      (year, none) => months("{year}-01", 12)
      (year, some("Q1")) => months("{year}-01", 3)
      (year, some("Q2")) => months("{year}-04", 3)
      (year, some("Q3")) => months("{year}-07", 3)
      (year, some("Q4")) => months("{year}-10", 3)
      else => months(text, 1)
    }
  }
}

pub fn Period.has(self, day: Date) -> Bool { @first <= day <= @last }

fn between(first: Date, last: Date) -> Period? {
  if first <= last { Period { first, last } } else { none }
}

fn months(start: Str, count: Int) -> Period? {
  first = try YearMonth.parse(start)
  last = try first.plus_months(count - 1)
  between(first.first_day(), last.last_day())
}
