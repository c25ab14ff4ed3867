// Follows the links from an entered edition, to find the other editions that its work may be in.
part proofs/works

import ./isbn { Isbn }
import ./names { TitleKey }
import ./records { EditionId, Link, Relation }
import ./shelf { Edition, Shelf }

// How an edition was reached, from the closest kinship to the loosest.
pub table Kinship | is_certain: Bool {
  same_text       | true
  translation     | true
  other_selection | false  // another edition of a collection, whose contents may differ
  piece           | false  // just a part of the entered book
  namesake        | false  // the same title and author, with no link
  unknown_link    | false
}

// With `is_collection`, the edition isn't the kin itself, but a collection that contains it.
pub data Tie { kinship: Kinship, is_collection: Bool }

pub fn Tie.is_same_work(self) -> Bool {
  claim result == (@kinship is :same_text | :translation and not @is_collection)

  @kinship.is_certain and not @is_collection
}

// A lower rank is a closer tie.
fn Tie.rank(self) -> (Bool, Bool, Int) { (not @kinship.is_certain, @is_collection, Int(@kinship)) }

type Step = link(Relation) | same_title_and_author

// Returns the tie of the edition that `step` leads to, or none if it has no bearing on the entry.
fn Tie.after(self, step: Step) -> Tie? {
  spec is_certain = result is some(next) and next.kinship.is_certain

  // A matching title never makes the same work, and no later link can turn a guess into a fact.
  claim if step is :same_title_and_author { not is_certain }
  claim if not @kinship.is_certain { not is_certain }

  // Nor is the work certain to be in a piece, or in another edition of a collection.
  claim if step is :link(:piece | :unknown) { not is_certain }
  claim if @is_collection and step is :link(:same_text | :translation) { not is_certain }

  // No path goes into a collection and out again, to the other books in it.
  claim if step is :link(:collection) { result is some(next) and next.is_collection }
  claim if @is_collection and result is some(next) { next.is_collection }
  claim if @is_collection and step is :link(:piece) { result is none }

  // Other formats, retitlings and translations of a work are always that work.
  claim if @is_same_work() and step is :link(:same_text | :translation) {
    result is some(next) and next.is_same_work()
  }

  // No doubt is lost. The only steps that lead nowhere are out of a collection, or a guess that
  // starts from something other than the work itself.
  claim (result is none) == match step {
    :link(:same_text | :translation | :collection) => false
    :link(:piece) => @is_collection
    :link(:unknown) | :same_title_and_author => not @is_same_work()
  }

  // No doubt is made up, and the one that the judges are told of is the first on the path.
  claim if result is some(next) {
    next.is_collection == (@is_collection or step is :link(:collection))
      and next.kinship == match step {
        _ if not @kinship.is_certain => @kinship
        :link(:same_text | :translation) if @is_collection => :other_selection
        :link(:same_text | :collection) => @kinship
        :link(:translation) => :translation
        :link(:piece) => :piece
        :link(:unknown) => :unknown_link
        :same_title_and_author => :namesake
      }
  }

  match step {
    :link(:same_text | :translation) if @is_collection => @loosened_to(:other_selection)
    :link(:same_text) => self
    :link(:translation) => @loosened_to(:translation)
    :link(:collection) => Tie { ..self, is_collection: true }
    :link(:piece) => if @is_collection { none } else { @loosened_to(:piece) }
    :link(:unknown) => if @is_same_work() { @loosened_to(:unknown_link) } else { none }
    :same_title_and_author => if @is_same_work() { @loosened_to(:namesake) } else { none }
  }
}

// The first doubt on a path is the one that's kept.
fn Tie.loosened_to(self, kinship: Kinship) -> Tie {
  if @kinship.is_certain { Tie { ..self, kinship } } else { self }
}

// An edition, and the tie that one path gives it. Other paths may give it others.
data Visit { id: EditionId, tie: Tie }

fn entered_visit(entered: Isbn) -> Visit {
  Visit { id: :isbn(entered), tie: Tie { kinship: :same_text, is_collection: false } }
}

// An edition goes by the title on any of its records, with the author on any of them or the
// entrant's.
spec fn goes_by(edition: Edition, entered_author: Str, title: TitleKey, name: Text) -> Bool {
  (any record in edition.records { record.title_key == title })
    and (names.author_key(entered_author) == name
      or any record in edition.records { record.author_keys.has(name) })
}

spec fn is_linked(from: Visit, to: Visit, shelf: Shelf) -> Bool {
  any relation: Relation {
    shelf.has_link(from.id, Link { relation, target: to.id })
      and from.tie.after(:link(relation)) == to.tie
  }
}

spec fn is_namesake(from: Visit, to: Visit, author: Str, shelf: Shelf) -> Bool {
  from.tie.is_same_work()
    and to.tie.kinship is :namesake
    and not to.tie.is_collection
    and any title: TitleKey, name: Text {
      goes_by(shelf.edition(from.id), author, title, name) and shelf.has_called(title, name, to.id)
    }
}

spec fn leads_to(from: Visit, to: Visit, author: Str, shelf: Shelf) -> Bool {
  is_linked(from, to, shelf) or is_namesake(from, to, author, shelf)
}

fn linked_from(from: Visit, shelf: Shelf) -> List<Visit> {
  claim every to: Visit { result.has(to) == is_linked(from, to, shelf) }

  shelf.links_from(from.id)
    .filter_map(link => from.tie.after(:link(link.relation))
      .map(tie => Visit { id: link.target, tie }))
}

fn titles_and_authors(edition: Edition, entered_author: Str) -> List<(TitleKey, Text)> {
  claim every title: TitleKey, name: Text {
    result.has((title, name)) == goes_by(edition, entered_author, title, name)
  }

  var authors = edition.records.flat_map(record => record.author_keys)
  if names.author_key(entered_author) is some(name) { authors.push(name) }
  distinct = Set.of(authors).keys()
  edition.records.flat_map(record => distinct.map(name => (record.title_key, name)))
}

// Returns the namesakes under each title and author that isn't yet in `searched`, and adds those.
fn new_namesakes(
  edition: Edition,
  author: Str,
  shelf: Shelf,
  edit searched: Set<(TitleKey, Text)>,
) -> List<EditionId> {
  claim every title: TitleKey, name: Text {
    searched.has((title, name))
      == ((old searched).has((title, name)) or goes_by(edition, author, title, name))
  }

  claim every id: EditionId {
    result.has(id) == any title: TitleKey, name: Text {
      searched.has((title, name))
        and not (old searched).has((title, name))
        and shelf.has_called(title, name, id)
    }
  }

  var found = List<EditionId>()
  pairs = titles_and_authors(edition, author)
  for at, pair in pairs {
    invariant every other: (TitleKey, Text) {
      searched.has(other) == ((old searched).has(other) or pairs[..at].has(other))
    }

    if searched.add(pair) { found += shelf.editions_called(pair.0, pair.1) }
  }

  found
}

// Returns all that can be reached from the entered edition, and nothing else.
fn walk(entered: Isbn, author: Str, shelf: Shelf) -> List<Visit> {
  claim result.first() == entered_visit(entered)
  claim every from in result {
    every to: Visit {
      if leads_to(from, to, author, shelf) { result.has(to) }
    }
  }

  claim every at in 1..result.size {
    any before in 0..at { leads_to(result[before], result[at], author, shelf) }
  }

  var visits: List<Visit> = [entered_visit(entered)], seen = Set.of(visits)
  var searched = Set<(TitleKey, Text)>(), done = 0
  while done < visits.size {
    invariant 0 <= done <= visits.size and visits.first() == entered_visit(entered)
    invariant every visit: Visit { seen.has(visit) == visits.has(visit) }
    invariant every at in 0..done {
      every to: Visit {
        if leads_to(visits[at], to, author, shelf) { seen.has(to) }
      }
    }

    invariant every at in 1..visits.size {
      any before in 0..at { leads_to(visits[before], visits[at], author, shelf) }
    }

    invariant every title: TitleKey, name: Text, id: EditionId {
      if searched.has((title, name)) and shelf.has_called(title, name, id) {
        seen.has(Visit { id, tie: Tie { kinship: :namesake, is_collection: false } })
      }
    }

    from = visits[done]
    var reached = linked_from(from, shelf)
    if from.tie.after(:same_title_and_author) is some(tie) {
      namesakes = new_namesakes(shelf.edition(from.id), author, shelf, edit searched)
      prove from.tie.is_same_work() and tie == Tie { kinship: :namesake, is_collection: false }
      prove every id in namesakes { is_namesake(from, Visit { id, tie }, author, shelf) }
      prove every title: TitleKey, name: Text, id: EditionId {
        if searched.has((title, name)) and shelf.has_called(title, name, id) {
          seen.has(Visit { id, tie }) or namesakes.has(id)
        }
      }

      reached += namesakes.map(id => Visit { id, tie })
      prove every id in namesakes { reached.has(Visit { id, tie }) }
    }

    prove every to in reached { leads_to(from, to, author, shelf) }
    prove every to: Visit {
      if is_namesake(from, to, author, shelf) { seen.has(to) or reached.has(to) }
    }

    prove every to: Visit {
      if leads_to(from, to, author, shelf) { seen.has(to) or reached.has(to) }
    }

    add_new(reached, edit visits, edit seen)
    done += 1
  }

  visits
}

fn add_new(reached: [Visit], edit visits: List<Visit>, edit seen: Set<Visit>) {
  proved require every visit: Visit { seen.has(visit) == visits.has(visit) }
  claim every visit: Visit { seen.has(visit) == visits.has(visit) }
  claim every visit: Visit {
    seen.has(visit) == ((old seen).has(visit) or reached.has(visit))
  }

  claim (old visits).is_prefix_of(visits)
  claim every at in (old visits).size..visits.size { reached.has(visits[at]) }

  for each in reached {
    if seen.add(each) { visits.push(each) }
  }
}

pub data Relative { edition: Edition, tie: Tie }

// The entered edition, and then every other that bears on it, each once with its closest tie.
pub type Family = List<Relative> where it.size > 0 and it[0].tie.is_same_work()

fn closest_ties(visits: [Visit]) -> Map<EditionId, Tie> {
  claim every id, tie in result { visits.has(Visit { id, tie }) }
  claim every visit in visits {
    result.get(visit.id) is some(tie) and tie.rank() <= visit.tie.rank()
  }

  claim if visits.first() is some(first) { result.keys().first() == first.id }

  var closest = Map<EditionId, Tie>()
  for at, each in visits {
    invariant every id, tie in closest { visits.has(Visit { id, tie }) }
    invariant every visit in visits[..at] {
      closest.get(visit.id) is some(tie) and tie.rank() <= visit.tie.rank()
    }

    invariant if at == 0 { closest.is_empty() } else { closest.keys().first() == visits[0].id }

    edit best = closest.get_or_insert(each.id, each.tie)
    if each.tie.rank() < best.rank() { best = each.tie }
  }

  closest
}

// `author` is the entrant's spelling, which counts beside the catalogs' own.
pub fn family_of(entered: Isbn, author: Str, shelf: Shelf) -> Family {
  spec reached = walk(entered, author, shelf)

  claim result[0].edition.id == :isbn(entered)
  claim every each in result {
    each.edition == shelf.edition(each.edition.id)
      and reached.has(Visit { id: each.edition.id, tie: each.tie })
  }

  claim every visit in reached {
    any each in result {
      each.edition.id == visit.id and each.tie.rank() <= visit.tie.rank()
    }
  }

  claim every at in 0..result.size, before in 0..at {
    result[before].edition.id != result[at].edition.id
  }

  closest = closest_ties(walk(entered, author, shelf))
  relatives = closest.map((id, tie) => Relative { edition: shelf.edition(id), tie })
  Family.of(relatives.sorted_by(relative => relative.tie.rank()))
    else panic("the entered edition has the closest tie")
}
