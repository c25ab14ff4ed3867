fn span(text: Str) -> Span { dates.parse(text) else panic("not a date: {text}") }

fn certain(date: Str) -> Appearance { Appearance { days: span(date), is_certain: true } }

fn possible(date: Str) -> Appearance { Appearance { days: span(date), is_certain: false } }

// The period begins and ends in the middle of a month, so that a month can fall on both sides.
fn decided(appearances: [Appearance]) -> (Finding, Int) {
  decision = decide(appearances, span("2025-10-15/2026-10-14"))
  (decision.finding, decision.deciding)
}

test "the period includes its first and last days" {
  expect decided([certain("2025-10-14")]) == (:too_early, 0)
  expect decided([certain("2025-10-15")]) == (:in_period, 0)
  expect decided([certain("2026-10-14")]) == (:in_period, 0)
  expect decided([certain("2026-10-15")]) == (:too_late, 0)
}

test "a vague date settles it only if all of its days agree" {
  expect decided([certain("2024")]) == (:too_early, 0)
  expect decided([certain("2025")]) == (:maybe_early, 0)
  expect decided([certain("2025-10")]) == (:maybe_early, 0)
  expect decided([certain("2025-11")]) == (:in_period, 0)
  expect decided([certain("2026")]) == (:maybe_late, 0)
}

test "a vague date doesn't matter if another edition settles it" {
  expect decided([certain("2026"), certain("2026-03")]) == (:in_period, 1)
  expect decided([certain("2025"), certain("1998")]) == (:too_early, 1)
}

test "an edition that may be another work can raise a doubt, but settles nothing" {
  expect decided([certain("2026-03"), possible("1998")]) == (:maybe_early, 1)
  expect decided([certain("2027"), possible("2026-03")]) == (:maybe_late, 1)
  expect decided([possible("2026-01"), certain("2026-03")]) == (:in_period, 1)
}
