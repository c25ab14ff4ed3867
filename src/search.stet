// Searches the catalogs for every entry in rounds. Each round looks up what the last one's records
// point to, until nothing new turns up.
import tasks
import ./catalog { Answer, Catalog, Query }
import ./entries { Entry }
import ./isbn { Isbn }
import ./names
import ./records { Record, Source }
import ./rulings { Evidence }
import ./shelf { Shelf }
import ./works { Family, Relative }

data Lookup { source: Source, query: Query }

// The search for one entry, which is over when nothing is pending. It sees only the answers to its
// own lookups, so that a book's verdict doesn't depend on which other books were entered.
type Search {
  isbn: Isbn?,
  author: Text,
  evidence: Evidence = :no_isbn,
  found: List<Frozen<Record>> = [],
  asked: Set<Lookup> = Set(),
  pending: List<Lookup> = [],
}

spec fn is_about(evidence: Evidence, entered: Isbn?) -> Bool {
  match evidence {
    :no_isbn => entered is none
    :unanswered(_) => true
    :traced(family) => entered is some(number) and family[0].edition.id == :isbn(number)
  }
}

// A family's lookups have all been made or are pending, and any other search is over.
spec fn Search.is_on_track(self) -> Bool {
  if not is_about(@evidence, @isbn) { return false }
  :traced(family) = @evidence else return @pending.is_empty()
  every lookup: Lookup {
    if is_needed(lookup, family, @author) { @asked.has(lookup) }
  }
}

fn Search.new(entry: Entry) -> Search {
  claim result.isbn == isbn.parse(entry.isbn), result.author == entry.author, result.is_on_track()

  var search = Search { isbn: isbn.parse(entry.isbn), author: entry.author }
  search.advance([])
  search
}

spec fn is_among(record: Frozen<Record>, answers: [Answer]) -> Bool {
  any answer in answers { answer is :found(records) and records.has(record) }
}

// Takes in the answers to the pending lookups, and works out the next ones.
fn Search.advance(edit self, answers: [Answer]) {
  // Each pending lookup gets an answer, and a search that has failed is never taken up again.
  proved require answers.size == @pending.size, @evidence is not :unanswered(_)

  claim @isbn == old @isbn and @author == old @author
  claim if @isbn is not none or old @evidence is :no_isbn { @is_on_track() }

  // One failed lookup ends the search, with nothing to judge by.
  claim if answers.any(answer => answer is :failed(_)) {
    @evidence is :unanswered(_) and @pending.is_empty()
  }

  // Otherwise every record counts, and whatever is needed and hasn't been asked for is asked next.
  claim if not answers.any(answer => answer is :failed(_)) {
    every record: Frozen<Record> {
      @found.has(record) == ((old @found).has(record) or is_among(record, answers))
    }
  }

  claim if not answers.any(answer => answer is :failed(_)) and @isbn is some(number) {
    @evidence is :traced(family)
      and family == works.family_of(number, @author, Shelf.of(records.with_known_isbns(@found)))
      and every lookup: Lookup {
        @pending.has(lookup)
          == (is_needed(lookup, family, @author) and not (old @asked).has(lookup))
      }
  }

  claim every lookup: Lookup {
    @asked.has(lookup) == ((old @asked).has(lookup) or @pending.has(lookup))
  }

  @pending.clear()
  for answer in answers {
    match answer {
      :found(more) => @found.extend(more)
      :failed(problem) => {
        @evidence = :unanswered(problem)
        return
      }
    }
  }

  family = works.family_of(@isbn else return, @author, Shelf.of(records.with_known_isbns(@found)))
  wanted = lookups_for(family, @author)
  for at, lookup in wanted {
    invariant every other: Lookup {
      @pending.has(other) == (wanted[..at].has(other) and not (old @asked).has(other))
    }

    invariant every other: Lookup {
      @asked.has(other) == ((old @asked).has(other) or @pending.has(other))
    }

    if @asked.add(lookup) { @pending.push(lookup) }
  }

  @evidence = :traced(family)
}

// No book is judged on a search that still has something to look up.
fn Search.outcome(self) -> Evidence {
  proved require @is_on_track(), @pending.is_empty()

  @evidence
}

// Whether the answer might add an edition to the family, or a record to one of its editions.
spec fn is_needed(lookup: Lookup, family: [Relative], entered_author: Str) -> Bool {
  match lookup.query {
    :isbn(number) => any each in family { each.edition.id == :isbn(number) }
    :id(id) => any each in family {
      each.edition.id == :record(lookup.source, id) and each.edition.records.is_empty()
    }
    :author(name) =>
      names.author_key(name) is not none and (name == entered_author or is_author(name, family))
  }
}

spec fn is_author(name: Text, family: [Relative]) -> Bool {
  any each in family {
    not each.tie.is_collection and any record in each.edition.records { record.authors.has(name) }
  }
}

fn lookups_for(family: Family, entered_author: Str) -> List<Lookup> {
  claim every lookup: Lookup {
    result.has(lookup) == is_needed(lookup, family, entered_author)
  }

  var lookups = List<Lookup>(), authors: List<Text> = [entered_author]
  for at, relative in family {
    invariant every lookup: Lookup {
      lookups.has(lookup)
        == (lookup.query is not :author(_) and is_needed(lookup, family[..at], entered_author))
    }

    invariant every name: Text {
      authors.has(name) == (name == entered_author or is_author(name, family[..at]))
    }

    match relative.edition.id {
      :isbn(number) => lookups += in_both(:isbn(number))
      :record(source, id) => if relative.edition.records.is_empty() {
        lookups.push(Lookup { source, query: :id(id) })
      }
      :unreadable_link(_, _) => {}
    }

    // An author's books include those that link to this one when it doesn't link back. A
    // collection's authors are left out, since they may be dozens, or "Various".
    if not relative.tie.is_collection {
      authors += relative.edition.records.flat_map(record => record.authors)
    }
  }

  lookups + by_authors(authors)
}

fn by_authors(authors: [Text]) -> List<Lookup> {
  claim every lookup: Lookup {
    result.has(lookup)
      == (lookup.query is :author(name)
        and authors.has(name)
        and names.author_key(name) is not none)
  }

  var lookups = List<Lookup>()
  distinct = Set.of(authors).keys()
  for at, author in distinct {
    invariant every lookup: Lookup {
      lookups.has(lookup)
        == (lookup.query is :author(name)
          and distinct[..at].has(name)
          and names.author_key(name) is not none)
    }

    if names.author_key(author) is not none { lookups += in_both(:author(author)) }
  }

  lookups
}

fn in_both(query: Query) -> List<Lookup> {
  claim every lookup: Lookup { result.has(lookup) == (lookup.query == query) }

  Source.all.map(source => Lookup { source, query })
}

// Returns the evidence for each entry, in order.
pub fn investigate(submitted: [Entry], edit catalogs: [Catalog]) -> List<Evidence> {
  claim result.size == submitted.size
  claim every at, entry in submitted { is_about(result[at], isbn.parse(entry.isbn)) }

  var searches = submitted.map(entry => Search(entry))
  spec numbers = searches.map(search => search.isbn)
  loop {
    invariant every at, search in searches { search.isbn == numbers[at] and search.is_on_track() }

    pending = searches.flat_map(search => search.pending)
    if pending.is_empty() { return searches.map(search => search.outcome()) }

    tasks.each(edit catalogs, (_, each) => {
      each.ask(pending.filter(lookup => lookup.source == each.source).map(lookup => lookup.query))
    })

    for edit search in searches {
      if search.pending.is_empty() { continue }
      search.advance(search.pending.map(lookup => answer_to(lookup, catalogs)))
    }
  }
}

fn answer_to(lookup: Lookup, catalogs: [Catalog]) -> Answer {
  asked = catalogs.first_where(each => each.source == lookup.source)
    else panic("there's a catalog for each source")
  asked.answer(lookup.query)
}
