// Dates that may give only a year or a month, as the days that they could mean.
import time { Date }

// The days from `first` to `last`, including both.
pub data Span { first: Date, last: Date } where first <= last

pub fn Span.has(self, day: Date) -> Bool { @first <= day <= @last }

pub fn Span.is_before(self, other: Span) -> Bool { @last < other.first }

pub type Year = Int where 1 <= it <= 9998  // Catalogs use 0000 and 9999 to mean "not known".

pub fn whole_year(year: Year) -> Span {
  claim every day: Date { result.has(day) == (day.year == year) }

  Span { first: Date { year, month: 1, day: 1 }, last: Date { year, month: 12, day: 31 } }
}

fn whole_month(month: time.YearMonth) -> Span {
  claim every day: Date {
    result.has(day) == (day.year == month.year and day.month == month.month)
  }

  Span { first: month.first_day(), last: month.last_day() }
}

// What a date could mean when nothing is known about it.
pub fn any_day() -> Span {
  claim every day: Date { result.has(day) }

  Span { first: Date { year: 0, month: 1, day: 1 }, last: Date { year: 9999, month: 12, day: 31 } }
}

fn parse_single(text: Str) -> Span? {
  (digits, rest) = text.cut('-')
  if digits.size != 4 { return none }
  year = try Year.of(try digits.parse_digits(10))
  if rest is none { return whole_year(year) }
  if time.YearMonth.parse(text) is some(month) { return whole_month(month) }
  day = try Date.parse(text)
  Span { first: day, last: day }
}

// Reads 2026, 2026-03 or 2026-03-05, or two of those with a slash between them, as in 2025/2026.
pub fn parse(text: Str) -> Span? {
  (start, some(end)) = text.cut('/') else return parse_single(text)
  first = (try parse_single(start)).first
  last = (try parse_single(end)).last
  if first <= last { Span { first, last } } else { none }
}

// What the records of one edition say about its date, taken together.
pub data Dating { days: Span, is_disputed: Bool }

// Dates that have a day in common narrow each other down, as 2026 and 2026-03 do. Otherwise they
// are in dispute, and the edition may have come out on any day from the earliest to the latest.
pub fn reconcile(stated: [Span]) -> Dating {
  claim result.is_disputed == stated.any(a => stated.any(b => a.is_before(b)))
  claim if not result.is_disputed {
    every day: Date { result.days.has(day) == stated.all(span => span.has(day)) }
  }

  // In a dispute, nobody's date is ruled out.
  claim if result.is_disputed {
    every span in stated {
      result.days.first <= span.first and span.last <= result.days.last
    }
  }

  // Nor does a dispute reach beyond the dates that were given.
  claim if result.is_disputed {
    stated.any(span => span.first == result.days.first)
      and stated.any(span => span.last == result.days.last)
  }

  if stated.is_empty() { return Dating { days: any_day(), is_disputed: false } }
  firsts = stated.map(span => span.first)
  lasts = stated.map(span => span.last)
  if latest(firsts) <= earliest(lasts) {
    Dating { days: Span { first: latest(firsts), last: earliest(lasts) }, is_disputed: false }
  } else {
    Dating { days: Span { first: earliest(firsts), last: latest(lasts) }, is_disputed: true }
  }
}

fn earliest(days: [Date]) -> Date { days.min() else panic("there's at least one day") }

fn latest(days: [Date]) -> Date { days.max() else panic("there's at least one day") }
