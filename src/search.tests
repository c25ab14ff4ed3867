import ./model { World }
import ./records { SentRecord }
import ./samples { book, link, link_by_id, number, received }

fn new_search(isbn: Str) -> Search {
  Search(Entry { row: 2, title: "Salt", author: "Ada Marsh", isbn })
}

fn found(books: [SentRecord]) -> Answer { :found(received(books)) }

test "a search begins with the ISBN and the author, in both catalogs" {
  expect new_search(number(1)).pending == in_both(:isbn(number(1))) + in_both(:author("Ada Marsh"))
}

test "an entry with no ISBN isn't searched for" {
  search = new_search("")
  expect search.pending.is_empty() and search.evidence is :no_isbn
}

test "each round asks only for what the last one newly pointed to" {
  var search = new_search(number(1))
  search.advance([found([book(1, "Salt", "2026", [link_by_id("retitled", 2)])])])
  expect search.pending == [Lookup { source: :national, query: :id("2") }]

  search.advance([found([book(2, "Brine", "1998", [link("retitled", 1)], author: "Bo Lind")])])
  expect search.pending == in_both(:isbn(number(2))) + in_both(:author("Bo Lind"))

  search.advance([found([])])
  expect search.pending.is_empty()
  expect search.evidence is :traced(family) and family.size == 2
}

test "a collection's other authors and pieces aren't searched for" {
  var search = new_search(number(1))
  anthology = book(2, "Tales", "2020", [link("contains", 1), link("contains", 3)], "Various")
  search.advance([found([book(1, "Salt", "2026"), anthology])])
  expect search.pending == in_both(:isbn(number(2)))
}

test "each author of a suspected edition is searched for" {
  var search = new_search(number(1))
  namesake = SentRecord { ..book(2, "Salt", "2026"), authors: ["Ada Marsh", "Bo Lind", "Cy Voss"] }
  search.advance([found([book(1, "Salt", "2026"), namesake])])
  expect search.pending
    == in_both(:isbn(number(2))) + in_both(:author("Bo Lind")) + in_both(:author("Cy Voss"))
}

test "a link by id is looked up in the catalog that gave it" {
  var search = new_search(number(1))
  search.advance([:found(received([], [book(1, "Salt", "2026", [link_by_id("reissue", 2)])]))])
  expect search.pending == [Lookup { source: :publishers, query: :id("2") }]
}

// ## Whole searches, in random catalogs

// Returns the finished search, and every lookup that it made.
fn searched(world: World) -> (Search, List<Lookup>) {
  entry = Entry { row: 2, title: "Salt", author: world.entrant.written, isbn: number(0) }
  var search = Search(entry), made = List<Lookup>()
  while not search.pending.is_empty() {
    made += search.pending
    search.advance(search.pending.map(lookup => {
      Answer.found(
        model.received(world.cards.filter(card => card.answers(lookup.source, lookup.query)))
      )
    }))
  }

  (search, made)
}

test "a search makes just the model's lookups, once each, and finds the same editions" (seed: u64) {
  for world in model.worlds(seed) {
    (search, made) = searched(world)
    expected = world.lookups()
    expect Set.of(made.map(lookup => (lookup.source, lookup.query))) == expected
    expect made.size == expected.size
    expect search.evidence is :traced(family)
      and model.ties_in(family) == model.ties(model.found_by(expected, world.cards), world.entrant)
  }
}

// This doesn't rely on the model's idea of what to look up. It reads both catalogs from end to end,
// and looks at the records that the search never saw.
test "no record is missed that belongs to a relative, or is by one of the work's authors" (
  seed: u64,
) {
  for world in model.worlds(seed) {
    (search, _) = searched(world)
    :traced(family) = search.evidence else panic("no lookup fails")
    everything = Shelf.of(model.received(world.cards))
    missed = model.received(world.cards).filter(record => not search.found.has(record))
    for Relative { edition, tie } in family {
      whole = everything.edition(edition.id).records
      expect not whole.any(record => missed.has(record))
      if edition.id is :record(source, id) {
        expect not missed.any(record => record.source == source and record.id == id)
      }

      if tie.is_collection { continue }
      authors = whole.flat_map(record => record.authors).filter(name => name != "-")
      expect not missed.any(record => record.authors.any(name => authors.has(name)))
    }
  }
}
