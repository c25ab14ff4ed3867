// Searches the catalogs for every entry in rounds. Each round looks up what the last one's records
// point to, until nothing new turns up.
import tasks
import ./catalog { Answer, Catalog, Query }
import ./entries { Entry }
import ./isbn { Isbn }
import ./names
import ./records { Record, Source }
import ./rulings { Evidence }
import ./shelf { Shelf }
import ./works { Family }

data Lookup { source: Source, query: Query }

// The search for one entry, which is over when nothing is pending. It sees only the answers to its
// own lookups, so that a book's verdict doesn't depend on which other books were entered.
type Search {
  isbn: Isbn?,
  author: Text,
  evidence: Evidence = :no_isbn,
  found: List<Frozen<Record>> = [],
  asked: Set<Lookup> = Set(),
  pending: List<Lookup> = [],
}

fn Search.new(entry: Entry) -> Search {
  var search = Search { isbn: isbn.parse(entry.isbn), author: entry.author }
  search.advance([])
  search
}

// Takes in the answers to the pending lookups, and works out the next ones.
fn Search.advance(edit self, answers: [Answer]) {
  // One failed lookup ends the search, with nothing to judge by.
  claim if answers.any(answer => answer is :failed(_)) {
    @evidence is :unanswered(_) and @pending.is_empty()
  }

  @pending.clear()
  for answer in answers {
    match answer {
      :found(more) => @found.extend(more)
      :failed(problem) => {
        @evidence = :unanswered(problem)
        return
      }
    }
  }

  family = works.family_of(@isbn else return, @author, Shelf.of(@found))
  for lookup in lookups_for(family, @author) {
    if @asked.add(lookup) { @pending.push(lookup) }
  }

  @evidence = :traced(family)
}

fn lookups_for(family: Family, entered_author: Str) -> List<Lookup> {
  var lookups = List<Lookup>(), authors: List<Text> = [entered_author]
  for relative in family {
    match relative.edition.id {
      :isbn(number) => lookups += in_both(:isbn(number))
      :record(source, id) => if relative.edition.records.is_empty() {
        lookups.push(Lookup { source, query: :id(id) })
      }
      :unreadable_link(_, _) => {}
    }

    // An author's books include those that link to this one when it doesn't link back. A
    // collection's authors are left out, since they may be dozens, or "Various".
    if not relative.tie.is_collection {
      for record in relative.edition.records { authors.extend(record.authors) }
    }
  }

  for author in Set.of(authors) {
    if names.author_key(author) is not none { lookups += in_both(:author(author)) }
  }

  lookups
}

fn in_both(query: Query) -> List<Lookup> { Source.all.map(source => Lookup { source, query }) }

// Returns the evidence for each entry, in order.
pub fn investigate(submitted: [Entry], edit catalogs: [Catalog]) -> List<Evidence> {
  var searches = submitted.map(entry => Search(entry))
  loop {
    pending = searches.flat_map(search => search.pending)
    if pending.is_empty() { return searches.map(search => search.evidence) }

    tasks.each(edit catalogs, (_, each) => {
      each.ask(pending.filter(lookup => lookup.source == each.source).map(lookup => lookup.query))
    })

    for edit search in searches {
      if search.pending.is_empty() { continue }
      search.advance(search.pending.map(lookup => answer_to(lookup, catalogs)))
    }
  }
}

fn answer_to(lookup: Lookup, catalogs: [Catalog]) -> Answer {
  asked = catalogs.first_where(each => each.source == lookup.source)
    else panic("there's a catalog for each source")
  asked.answer(lookup.query)
}
