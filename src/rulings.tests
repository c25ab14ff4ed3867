import ./records { SentRecord }
import ./samples { book, link, number, received }
import ./shelf { Shelf }

// Rules on book 1, which was entered for 2026 as "Salt".
fn ruling(national: [SentRecord], publishers: [SentRecord] = []) -> Ruling {
  entry = Entry { row: 2, title: "Salt", author: "Ada Marsh", isbn: number(1) }
  family = works.family_of(number(1), entry.author, Shelf.of(received(national, publishers)))
  rule(entry, :traced(family), dates.whole_year(2026))
}

test "a new book is eligible, even if somebody else used its title" {
  expect ruling([book(1, "Salt", "2026"), book(2, "Salt", "1998", author: "Bo Lind")]).verdict()
    == :eligible
}

test "a book that appeared earlier in any form is ineligible" {
  relation = each("other_format", "reissue", "retitled", "translation", "collected_in")
  expect ruling([book(1, "Salt", "2026", [link(relation, 2)]), book(2, "Brine", "2025")]).verdict()
    == :ineligible
}

test "an old namesake or an old piece makes a book doubtful" {
  expect ruling([book(1, "Salt", "2026"), book(2, "Salt", "1998")]).verdict() == :doubtful
  expect ruling([book(1, "Salt", "2026", [link("contains", 2)]), book(2, "Iron", "1998")]).verdict()
    == :doubtful
}

test "a dispute matters only if the dates give different answers" {
  expect ruling([book(1, "Salt", "2025")], [book(1, "Salt", "2026")]).verdict() == :doubtful
  expect ruling([book(1, "Salt", "2026")], [book(1, "Salt", "2025")]).verdict() == :doubtful
  expect ruling([book(1, "Salt", "2026-02")], [book(1, "Salt", "2026-05")]).verdict() == :eligible
  expect ruling([book(1, "Salt", "1998")], [book(1, "Salt", "1999")]).verdict() == :ineligible
}

test "a link to an edition that neither catalog has keeps a book from being eligible" {
  expect ruling([book(1, "Salt", "2026", [link("reissue", 2)])]).verdict() == :doubtful
  expect ruling([book(1, "Salt", "1998", [link("reissue", 2)])]).verdict() == :ineligible
}

test "an ISBN that's unknown, or is another book's, decides nothing" {
  expect ruling([book(2, "Salt", "1998")]).grounds is :not_found
  expect ruling([book(1, "Iron", "1998")]).grounds is :other_title(_)
}

test "a later edition doesn't make a book too late, whichever one was entered" {
  (entered, other) = each(("2026", "2027"), ("2027", "2026"))
  books = [book(1, "Salt", entered, [link("other_format", 2)]), book(2, "Salt", other)]
  expect ruling(books).verdict() == :eligible
}

test "a late book is ineligible, unless a suspected edition may be in time" {
  expect ruling([book(1, "Salt", "2027")]).verdict() == :ineligible
  expect ruling([book(1, "Salt", "2027"), book(2, "Salt", "2026")]).verdict() == :doubtful
}
