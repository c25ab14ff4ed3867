import ./records { SentRecord }
import ./samples { book, link, link_by_id, number, received }

fn new_search(isbn: Str) -> Search {
  Search(Entry { row: 2, title: "Salt", author: "Ada Marsh", isbn })
}

fn found(books: [SentRecord]) -> Answer { :found(received(books)) }

test "a search begins with the ISBN and the author, in both catalogs" {
  expect new_search(number(1)).pending == in_both(:isbn(number(1))) + in_both(:author("Ada Marsh"))
}

test "an entry with no ISBN isn't searched for" {
  search = new_search("")
  expect search.pending.is_empty() and search.evidence is :no_isbn
}

test "each round asks only for what the last one newly pointed to" {
  var search = new_search(number(1))
  search.advance([found([book(1, "Salt", "2026", [link_by_id("retitled", 2)])])])
  expect search.pending == [Lookup { source: :national, query: :id("2") }]

  search.advance([found([book(2, "Brine", "1998", [link("retitled", 1)], author: "Bo Lind")])])
  expect search.pending == in_both(:isbn(number(2))) + in_both(:author("Bo Lind"))

  search.advance([found([])])
  expect search.pending.is_empty()
  expect search.evidence is :traced(family) and family.size == 2
}

test "a collection's other authors and pieces aren't searched for" {
  var search = new_search(number(1))
  anthology = book(2, "Tales", "2020", [link("contains", 1), link("contains", 3)], "Various")
  search.advance([found([book(1, "Salt", "2026"), anthology])])
  expect search.pending == in_both(:isbn(number(2)))
}
