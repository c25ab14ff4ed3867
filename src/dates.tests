fn span(text: Str) -> Span { parse(text) else panic("not a date: {text}") }

fn shown(days: Span) -> Text { "{days.first} to {days.last}" }

test "a date means every day of its year, its month or its range" {
  expect shown(span("2026")) == "2026-01-01 to 2026-12-31"
  expect shown(span("2026-02")) == "2026-02-01 to 2026-02-28"
  expect shown(span("2024-02")) == "2024-02-01 to 2024-02-29"
  expect shown(span("2026-03-05")) == "2026-03-05 to 2026-03-05"
  expect shown(span("2025-12/2026")) == "2025-12-01 to 2026-12-31"
}

test "any day, and its month and year, mean just the days that they name" (day: Date, other: Date) {
  if day.year is 0 | 9999 { return }
  written = "{day}"
  for near in [
    other,
    Date { ..other, year: day.year, day: 28 },
    day.plus_days(-1) else day,
    day,
    day.plus_days(1) else day,
  ] {
    for size in [4, 7, 10] {
      expect span(written[..size]).has(near) == "{near}".starts_with(written[..size])
    }
  }
}

test "anything else isn't guessed at" {
  text = each(
    "",
    "26",
    "0000",
    "9999-12-31",
    "+026",
    "2026-",
    "2026-13",
    "2026-02-30",
    "2026-3",
    "c1998",
    "[2026?]",
    "2026/2025",
    "2026/",
    "2024/2025/2026",
    "2026-03-05x",
  )
  expect parse(text) is none
}

test "dates that agree narrow each other down" {
  expect reconcile([span("2026"), span("2026-03")])
    == Dating { days: span("2026-03"), is_disputed: false }
  expect reconcile([]) == Dating { days: any_day(), is_disputed: false }
}

test "a dispute covers both dates, and isn't settled by a majority" {
  expect reconcile([span("2026-01"), span("2025"), span("2026-01")])
    == Dating { days: span("2025/2026-01"), is_disputed: true }
}
