// Turns what was found about each entry into the judges' three lists.
import time
import ./dates { Span }
import ./eligibility { Appearance, Decision }
import ./entries { Entry }
import ./names
import ./shelf { Edition }
import ./works { Family }

// What came of the search for one entry. `unanswered` holds what went wrong with a lookup.
pub type Evidence = no_isbn | unanswered(Text) | traced(Family)

pub type Grounds =
  | no_isbn
  | unanswered(Text)
  | not_found
  | other_title(Edition)     // The entry's ISBN is this edition's.
  | dated(Family, Decision)  // The decision cites a position in the family.

pub type Verdict = eligible | ineligible | doubtful

pub data Ruling { entry: Entry, grounds: Grounds }

pub fn Ruling.verdict(self) -> Verdict {
  :dated(_, decision) = @grounds else return :doubtful
  match decision.finding {
    :in_period => :eligible
    :too_early | :too_late => :ineligible
    :maybe_early | :maybe_late => :doubtful
  }
}

pub fn rule(entry: Entry, evidence: Evidence, period: Span) -> Ruling {
  claim result.entry == entry

  // Even a book that looks old is held back, since the missing answer might dispute the date.
  claim if evidence is :unanswered(_) { result.verdict() is :doubtful }

  // No book is let in while any edition that might hold it might be too old.
  claim if result.verdict() is :eligible {
    evidence is :traced(family)
      and family.all(relative => relative.edition.dating().days.first >= period.first)
  }

  // No book is let in or turned away on the strength of a guess or of a date that may be otherwise.
  claim if result.verdict() is not :doubtful {
    result.grounds is :dated(family, decision)
      and family.get(decision.deciding) is some(cited)
      and cited.tie.kinship.is_certain
      and every day: time.Date {
        if cited.edition.dating().days.has(day) {
          period.has(day) == (result.verdict() is :eligible)
        }
      }
  }

  grounds: Grounds = match evidence {
    :no_isbn => :no_isbn
    :unanswered(problem) => :unanswered(problem)
    :traced(family) => weigh(entry.title, family, period)
  }

  Ruling { entry, grounds }
}

fn weigh(title: Str, family: Family, period: Span) -> Grounds {
  entered = family[0].edition
  if entered.records.is_empty() { return :not_found }
  if not entered.is_called(names.title_key(title)) { return :other_title(entered) }

  appearances = family.map(relative => Appearance {
    days: relative.edition.dating().days,
    is_certain: relative.tie.kinship.is_certain,
  })

  :dated(family, eligibility.decide(appearances, period))
}

pub data Lists { eligible: List<Ruling>, ineligible: List<Ruling>, doubtful: List<Ruling> }

spec fn times_listed(list: [Ruling], entry: Entry) -> Int {
  list.count(each => each.entry == entry)
}

pub fn judge(submitted: [Entry], evidence: [Evidence], period: Span) -> Lists {
  require evidence.size == submitted.size

  // Each submission appears in exactly one list, and nothing else appears in any.
  claim every entry: Entry {
    times_listed(result.eligible, entry)
        + times_listed(result.ineligible, entry)
        + times_listed(result.doubtful, entry)
      == submitted.count(each => each == entry)
  }

  claim result.eligible.all(each => each.verdict() is :eligible)
  claim result.ineligible.all(each => each.verdict() is :ineligible)
  claim result.doubtful.all(each => each.verdict() is :doubtful)

  var lists = Lists { eligible: [], ineligible: [], doubtful: [] }
  for at, entry in submitted {
    ruling = rule(entry, evidence[at], period)
    match ruling.verdict() {
      :eligible => lists.eligible.push(ruling)
      :ineligible => lists.ineligible.push(ruling)
      :doubtful => lists.doubtful.push(ruling)
    }
  }

  lists
}
