// Decides whether a work first appeared within the prize period.
import time { Date }
import ./dates { Span }

// An edition that came out on one of `days`. Unless `is_certain`, the work may not be in it.
pub data Appearance { days: Span, is_certain: Bool }

pub type Finding = in_period | too_early | too_late | maybe_early | maybe_late

// `deciding` is the position of the appearance to cite.
pub data Decision { finding: Finding, deciding: Size }

pub fn decide(appearances: [Appearance], period: Span) -> Decision {
  require appearances.any(each => each.is_certain)

  claim result.deciding < appearances.size
  spec cited = appearances[result.deciding]
  spec may_be_early = appearances.any(each => each.days.first < period.first)

  // Whatever the dates settle is settled, and not left in doubt.
  claim (result.finding is :too_early)
    == appearances.any(each => each.is_certain and each.days.last < period.first)
  claim (result.finding is :too_late) == appearances.all(each => each.days.first > period.last)
  claim (result.finding is :in_period)
    == (not may_be_early
      and appearances.any(each => each.is_certain and each.days.last <= period.last))

  // When a book may be either too early or too late, the judges are told of the first.
  claim if result.finding is :maybe_late { not may_be_early }

  // The edition that's cited bears the finding out.
  claim match result.finding {
    :in_period => cited.is_certain and period.has(cited.days.first) and period.has(cited.days.last)
    :too_early => cited.is_certain and cited.days.last < period.first
    :too_late => cited.is_certain and cited.days.first > period.last
    :maybe_early => cited.days.first < period.first
    :maybe_late => period.has(cited.days.first)
  }

  // The first appearance is no earlier than `soonest` may be, and no later than `surest` must be.
  soonest = appearances.find_min_by(each => each.days.first) else panic("there's an appearance")
  surest = appearances.find_min_by(each => (not each.is_certain, each.days.last))
    else panic("there's an appearance")
  earliest = appearances[soonest].days.first
  latest = appearances[surest].days.last

  if latest < period.first { return Decision { finding: :too_early, deciding: surest } }
  if earliest > period.last { return Decision { finding: :too_late, deciding: surest } }
  if earliest < period.first { return Decision { finding: :maybe_early, deciding: soonest } }
  if latest > period.last { return Decision { finding: :maybe_late, deciding: soonest } }
  Decision { finding: :in_period, deciding: surest }
}

// Suppose that each edition really came out on its day in `truth`, or has none there because the
// work wasn't in it, and that `first` is the earliest of those days. Whichever days they are, a
// finding that isn't a doubt is true.
pub proof fn holds_for_every_reading(
  appearances: [Appearance],
  period: Span,
  truth: [Date?],
  first: Date,
) {
  require appearances.any(each => each.is_certain), truth.size == appearances.size
  require every at, each in appearances {
    if truth[at] is some(day) { each.days.has(day) and first <= day } else { not each.is_certain }
  }

  require truth.has(some(first))

  claim match decide(appearances, period).finding {
    :in_period => period.has(first)
    :too_early => first < period.first
    :too_late => first > period.last
    :maybe_early | :maybe_late => true
  }
}
