// Follows the links from an entered edition, to find the other editions that its work may be in.
import ./isbn { Isbn }
import ./names { TitleKey }
import ./records { EditionId, Relation }
import ./shelf { Edition, Shelf }

// How an edition was reached, from the closest kinship to the loosest.
pub table Kinship | is_certain: Bool {
  same_text       | true
  translation     | true
  other_selection | false  // another edition of a collection, whose contents may differ
  piece           | false  // just a part of the entered book
  namesake        | false  // the same title and author, with no link
  unknown_link    | false
}

// With `is_collection`, the edition isn't the kin itself, but a collection that contains it.
pub data Tie { kinship: Kinship, is_collection: Bool }

pub fn Tie.is_same_work(self) -> Bool {
  claim result == (@kinship is :same_text | :translation and not @is_collection)

  @kinship.is_certain and not @is_collection
}

// A lower rank is a closer tie.
fn Tie.rank(self) -> (Bool, Bool, Int) { (not @kinship.is_certain, @is_collection, Int(@kinship)) }

type Step = link(Relation) | same_title_and_author

// Returns the tie of the edition that `step` leads to, or none if it has no bearing on the entry.
fn Tie.after(self, step: Step) -> Tie? {
  spec is_certain = result is some(next) and next.kinship.is_certain

  // A matching title never makes the same work, and no later link can turn a guess into a fact.
  claim if step is :same_title_and_author { not is_certain }
  claim if not @kinship.is_certain { not is_certain }

  // Nor is the work certain to be in a piece, or in another edition of a collection.
  claim if step is :link(:piece | :unknown) { not is_certain }
  claim if @is_collection and step is :link(:same_text | :translation) { not is_certain }

  // No path goes into a collection and out again, to the other books in it.
  claim if step is :link(:collection) { result is some(next) and next.is_collection }
  claim if @is_collection and result is some(next) { next.is_collection }
  claim if @is_collection and step is :link(:piece) { result is none }

  // Other formats, retitlings and translations of a work are always that work.
  claim if @is_same_work() and step is :link(:same_text | :translation) {
    result is some(next) and next.is_same_work()
  }

  // No doubt is lost. The only steps that lead nowhere are out of a collection, or a guess that
  // starts from something other than the work itself.
  claim (result is none) == match step {
    :link(:same_text | :translation | :collection) => false
    :link(:piece) => @is_collection
    :link(:unknown) | :same_title_and_author => not @is_same_work()
  }

  // No doubt is made up, and the one that the judges are told of is the first on the path.
  claim if result is some(next) {
    next.is_collection == (@is_collection or step is :link(:collection))
      and next.kinship == match step {
        _ if not @kinship.is_certain => @kinship
        :link(:same_text | :translation) if @is_collection => :other_selection
        :link(:same_text | :collection) => @kinship
        :link(:translation) => :translation
        :link(:piece) => :piece
        :link(:unknown) => :unknown_link
        :same_title_and_author => :namesake
      }
  }

  match step {
    :link(:same_text | :translation) if @is_collection => @loosened_to(:other_selection)
    :link(:same_text) => self
    :link(:translation) => @loosened_to(:translation)
    :link(:collection) => Tie { ..self, is_collection: true }
    :link(:piece) => if @is_collection { none } else { @loosened_to(:piece) }
    :link(:unknown) => if @is_same_work() { @loosened_to(:unknown_link) } else { none }
    :same_title_and_author => if @is_same_work() { @loosened_to(:namesake) } else { none }
  }
}

// The first doubt on a path is the one that's kept.
fn Tie.loosened_to(self, kinship: Kinship) -> Tie {
  if @kinship.is_certain { Tie { ..self, kinship } } else { self }
}

pub data Relative { edition: Edition, tie: Tie }

// The entered edition, and then every other that bears on it, each once with its closest tie.
pub type Family = List<Relative> where it.size > 0 and it[0].tie.is_same_work()

// `author` is the entrant's spelling, which counts beside the catalogs' own.
pub fn family_of(entered: Isbn, author: Str, shelf: Shelf) -> Family {
  start = (EditionId.isbn(entered), Tie { kinship: :same_text, is_collection: false })
  var waiting = Deque<(EditionId, Tie)>(), seen = Set.of([start])
  var closest = Map<EditionId, Tie>(), searched = Set<(TitleKey, Text)>()
  waiting.push_back(start)
  while waiting.pop_front() is some((id, tie)) {
    edit best = closest.get_or_insert(id, tie)
    if tie.rank() < best.rank() { best = tie }

    var reached = shelf.links_from(id)
      .filter_map(link => tie.after(:link(link.relation)).map(next => (link.target, next)))
    if tie.after(:same_title_and_author) is some(next) {
      for (title, name) in titles_and_authors(shelf.edition(id), author) {
        if not searched.add((title, name)) { continue }
        for namesake in shelf.editions_called(title, name) { reached.push((namesake, next)) }
      }
    }

    for each in reached {
      if seen.add(each) { waiting.push_back(each) }
    }
  }

  relatives = closest.map((id, tie) => Relative { edition: shelf.edition(id), tie })
  Family.of(relatives.sorted_by(relative => relative.tie.rank()))
    else panic("the entered edition has the closest tie")
}

fn titles_and_authors(edition: Edition, entered_author: Str) -> List<(TitleKey, Text)> {
  var authors = edition.records.flat_map(record => record.author_keys)
  if names.author_key(entered_author) is some(name) { authors.push(name) }
  edition.records.flat_map(record => authors.map(name => (record.title_key, name)))
}
