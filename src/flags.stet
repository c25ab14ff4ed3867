// Finds what the judges should know about a book, whichever list it's in.
import ./records { EditionId }
import ./rulings { Ruling }
import ./shelf { Edition }
import ./works { Family, Relative, Tie }

pub type Flag =
  | reissue(Edition)      // the earliest edition of the same text, if it's before the entered one
  | translation(Edition)  // the same, in another language
  | collected(Edition)    // the same, in a collection
  | retitled(Edition)     // one edition for each other title of the same text
  | disputed(Edition)
  | also_entered(Int)  // the row of another entry of the same work

// The rows in which each edition's work was entered. A link may be found from only one of its ends,
// so two entries are compared by all their editions, and not just the entered ones.
pub type EnteredRows = Map<EditionId, List<Int>>

pub fn entered_rows(all: [Ruling]) -> EnteredRows {
  var rows = EnteredRows()
  for ruling in all {
    :dated(family, _) = ruling.grounds else continue
    for id in work_of(family) { rows.get_or_insert(id, []).push(ruling.entry.row) }
  }

  rows
}

pub fn of(row: Int, family: Family, entered: EnteredRows) -> List<Flag> {
  var flags = List<Flag>()
  if forerunner(family, tie => is_same_text(tie)) is some(edition) { flags.push(:reissue(edition)) }
  if forerunner(family, tie => tie.kinship is :translation and not tie.is_collection)
      is some(edition) {
    flags.push(:translation(edition))
  }

  if forerunner(family, tie => tie.kinship.is_certain and tie.is_collection) is some(edition) {
    flags.push(:collected(edition))
  }

  for edition in retitlings(family) { flags.push(:retitled(edition)) }
  for relative in family {
    if relative.tie.kinship.is_certain and relative.edition.dating().is_disputed {
      flags.push(:disputed(relative.edition))
    }
  }

  rows = Set.of(work_of(family).flat_map(id => entered.get(id) else []))
  for other in rows.keys().sorted() {
    if other != row { flags.push(:also_entered(other)) }
  }

  flags
}

fn work_of(family: Family) -> List<EditionId> {
  family.filter(relative => relative.tie.is_same_work()).map(relative => relative.edition.id)
}

fn is_same_text(tie: Tie) -> Bool { tie.kinship is :same_text and not tie.is_collection }

// Returns the earliest edition with such a tie that certainly came out before the entered one.
fn forerunner(family: Family, is_wanted: fn(Tie) -> Bool) -> Edition? {
  entered = family[0].edition.dating().days
  earlier =
    family.filter(each => is_wanted(each.tie) and each.edition.dating().days.is_before(entered))
  (try earlier.min_by(each => each.edition.dating().days.last)).edition
}

fn retitlings(family: Family) -> List<Edition> {
  var known = family[0].edition.records.map(record => record.title_key), editions = List<Edition>()
  for Relative { edition, tie } in family {
    if not is_same_text(tie) or edition.records.is_empty() { continue }
    if known.any(title => edition.is_called(title)) { continue }
    known += edition.records.map(record => record.title_key)
    editions.push(edition)
  }

  editions
}
