// Turns what was found about each entry into the judges' three lists.
import time
import ./dates { Span }
import ./eligibility { Appearance, Decision, Finding }
import ./entries { Entry }
import ./names
import ./shelf { Edition }
import ./works { Family, Relative }

// What came of the search for one entry. `unanswered` holds what went wrong with a lookup.
pub type Evidence = no_isbn | unanswered(Text) | traced(Family)

pub type Grounds =
  | no_isbn
  | unanswered(Text)
  | not_found
  | other_title(Edition)     // The entry's ISBN is this edition's.
  | dated(Family, Decision)  // The decision cites a position in the family.

pub type Verdict = eligible | ineligible | doubtful

pub data Ruling { entry: Entry, grounds: Grounds }

pub fn Ruling.verdict(self) -> Verdict {
  :dated(_, decision) = @grounds else return :doubtful
  match decision.finding {
    :in_period => :eligible
    :too_early | :too_late => :ineligible
    :maybe_early | :maybe_late => :doubtful
  }
}

// Whether a catalog has the entry's ISBN, under the title that was entered.
spec fn is_identified(entry: Entry, family: Family) -> Bool {
  any record in family[0].edition.records { record.title_key.matches(names.title_key(entry.title)) }
}

spec fn days_of(relative: Relative) -> Span { relative.edition.dating().days }

// Whatever the dates settle is settled. One certain edition makes a book too early, but it takes
// every edition, suspects included, to make it too late.
spec fn finding_for(family: Family, period: Span) -> Finding {
  is_early = any each in family {
    each.tie.kinship.is_certain and days_of(each).last < period.first
  }

  is_late = every each in family { days_of(each).first > period.last }
  may_be_early = any each in family { days_of(each).first < period.first }
  is_in_time = any each in family {
    each.tie.kinship.is_certain and days_of(each).last <= period.last
  }

  if is_early { return :too_early }
  if is_late { return :too_late }
  if may_be_early { return :maybe_early }
  if is_in_time { :in_period } else { :maybe_late }
}

// The edition that's cited gives rise to the finding, even if that's a doubt.
spec fn is_cited_rightly(family: Family, decision: Decision, period: Span) -> Bool {
  cited = family.get(decision.deciding) else return false
  days = days_of(cited)
  match decision.finding {
    :in_period => cited.tie.kinship.is_certain and period.has(days.first) and period.has(days.last)
    :too_early => cited.tie.kinship.is_certain and days.last < period.first
    :too_late => cited.tie.kinship.is_certain and days.first > period.last
    :maybe_early => days.first < period.first
    :maybe_late => period.has(days.first)
  }
}

pub fn rule(entry: Entry, evidence: Evidence, period: Span) -> Ruling {
  claim result.entry == entry

  // The grounds come from the evidence, and a book that's properly identified goes by its dates.
  claim match evidence {
    :no_isbn => result.grounds is :no_isbn
    :unanswered(problem) => result.grounds is :unanswered(reported) and reported == problem
    :traced(family) => match result.grounds {
      :not_found => family[0].edition.records.is_empty()
      :other_title(edition) => edition == family[0].edition
        and not edition.records.is_empty()
        and not is_identified(entry, family)
      :dated(weighed, _) => weighed == family and is_identified(entry, family)
      :no_isbn | :unanswered(_) => false
    }
  }

  claim if result.grounds is :dated(family, decision) {
    decision.finding == finding_for(family, period) and is_cited_rightly(family, decision, period)
  }

  // No book is left in doubt when its dates settle the matter.
  claim if evidence is :traced(family) and is_identified(entry, family) {
    match finding_for(family, period) {
      :in_period => result.verdict() is :eligible
      :too_early | :too_late => result.verdict() is :ineligible
      :maybe_early | :maybe_late => result.verdict() is :doubtful
    }
  }

  // Even a book that looks old is held back, since the missing answer might dispute the date.
  claim if evidence is :unanswered(_) { result.verdict() is :doubtful }

  // No book is let in while any edition that might hold it might be too old.
  claim if result.verdict() is :eligible {
    evidence is :traced(family)
      and family.all(relative => relative.edition.dating().days.first >= period.first)
  }

  // No book is let in or turned away on the strength of a guess or of a date that may be otherwise.
  claim if result.verdict() is not :doubtful {
    result.grounds is :dated(family, decision)
      and family.get(decision.deciding) is some(cited)
      and cited.tie.kinship.is_certain
      and every day: time.Date {
        if cited.edition.dating().days.has(day) {
          period.has(day) == (result.verdict() is :eligible)
        }
      }
  }

  grounds: Grounds = match evidence {
    :no_isbn => :no_isbn
    :unanswered(problem) => :unanswered(problem)
    :traced(family) => weigh(entry.title, family, period)
  }

  Ruling { entry, grounds }
}

fn weigh(title: Str, family: Family, period: Span) -> Grounds {
  claim if result is :dated(_, decision) {
    decision.finding == finding_for(family, period) and is_cited_rightly(family, decision, period)
  }

  entered = family[0].edition
  if entered.records.is_empty() { return :not_found }
  if not entered.is_called(names.title_key(title)) { return :other_title(entered) }

  appearances = family.map(relative => Appearance {
    days: relative.edition.dating().days,
    is_certain: relative.tie.kinship.is_certain,
  })

  prove appearances.size == family.size
  prove every at, each in family {
    appearances[at].days == days_of(each)
      and appearances[at].is_certain == each.tie.kinship.is_certain
  }

  prove every at, each in appearances {
    each.days == days_of(family[at]) and each.is_certain == family[at].tie.kinship.is_certain
  }

  // These put the conditions in `decide`'s claims in terms of the family.
  prove appearances.any(each => each.is_certain and each.days.last < period.first)
    == any each in family {
      each.tie.kinship.is_certain and days_of(each).last < period.first
    }

  prove appearances.all(each => each.days.first > period.last)
    == every each in family { days_of(each).first > period.last }
  prove appearances.any(each => each.days.first < period.first)
    == any each in family { days_of(each).first < period.first }
  prove appearances.any(each => each.is_certain and each.days.last <= period.last)
    == any each in family {
      each.tie.kinship.is_certain and days_of(each).last <= period.last
    }

  :dated(family, eligibility.decide(appearances, period))
}

// Suppose that each edition really came out on its day in `truth`, or has none there because the
// work wasn't in it, and that `first` is the earliest of those days. Whichever days they are, no
// book is wrongly let in or turned away.
pub proof fn no_verdict_is_wrong(
  entry: Entry,
  family: Family,
  period: Span,
  truth: [time.Date?],
  first: time.Date,
) {
  require truth.size == family.size, truth.has(some(first))
  require every at, relative in family {
    if truth[at] is some(day) {
      relative.edition.dating().days.has(day) and first <= day
    } else {
      not relative.tie.kinship.is_certain
    }
  }

  claim match rule(entry, :traced(family), period).verdict() {
    :eligible => period.has(first)
    :ineligible => not period.has(first)
    :doubtful => true
  }

  prove any each in family { days_of(each).has(first) }
  prove every each in family {
    if each.tie.kinship.is_certain { first <= days_of(each).last }
  }

  prove match finding_for(family, period) {
    :in_period => period.has(first)
    :too_early | :too_late => not period.has(first)
    else => true
  }
}

pub data Lists { eligible: List<Ruling>, ineligible: List<Ruling>, doubtful: List<Ruling> }

spec fn times_listed(list: [Ruling], entry: Entry) -> Int {
  list.count(each => each.entry == entry)
}

pub fn judge(submitted: [Entry], evidence: [Evidence], period: Span) -> Lists {
  require evidence.size == submitted.size

  // Each submission appears in exactly one list, and nothing else appears in any.
  claim every entry: Entry {
    times_listed(result.eligible, entry)
        + times_listed(result.ineligible, entry)
        + times_listed(result.doubtful, entry)
      == submitted.count(each => each == entry)
  }

  // Each entry is ruled on its own evidence, and each list keeps the order of the file.
  spec ruled = range_list(0, submitted.size).map(at => rule(submitted[at], evidence[at], period))
  claim result.eligible == ruled.filter(each => each.verdict() is :eligible)
  claim result.ineligible == ruled.filter(each => each.verdict() is :ineligible)
  claim result.doubtful == ruled.filter(each => each.verdict() is :doubtful)

  claim result.eligible.all(each => each.verdict() is :eligible)
  claim result.ineligible.all(each => each.verdict() is :ineligible)
  claim result.doubtful.all(each => each.verdict() is :doubtful)

  var lists = Lists { eligible: [], ineligible: [], doubtful: [] }
  for at, entry in submitted {
    invariant every other: Entry {
      times_listed(lists.eligible, other)
          + times_listed(lists.ineligible, other)
          + times_listed(lists.doubtful, other)
        == submitted[..at].count(each => each == other)
    }

    invariant lists.eligible == ruled[..at].filter(each => each.verdict() is :eligible)
    invariant lists.ineligible == ruled[..at].filter(each => each.verdict() is :ineligible)
    invariant lists.doubtful == ruled[..at].filter(each => each.verdict() is :doubtful)

    ruling = rule(entry, evidence[at], period)
    match ruling.verdict() {
      :eligible => lists.eligible.push(ruling)
      :ineligible => lists.ineligible.push(ruling)
      :doubtful => lists.doubtful.push(ruling)
    }
  }

  lists
}
