import ./records { SentRecord }
import ./samples { book, link, link_by_id, number, received }

fn dating_of(national: Str, publishers: Str) -> Dating {
  shelf = Shelf.of(received([book(1, "Salt", national)], [book(1, "Salt", publishers)]))
  shelf.edition(:isbn(number(1))).dating()
}

test "an edition has each catalog's record of its ISBN, once" {
  salt = book(1, "Salt", "2026")
  shelf = Shelf.of(received([salt, book(2, "Salt", "2026"), salt], [salt]))
  expect shelf.edition(:isbn(number(1))).records.map(record => record.source.name).join(" ")
    == "national publishers"
}

test "a link can be followed from either end" {
  shelf = Shelf.of(received([book(1, "Tales", "2026", [link("contains", 2)])]))
  expect shelf.links_from(:isbn(number(1))) == [Link { relation: :piece, target: :isbn(number(2)) }]
  expect shelf.links_from(:isbn(number(2)))
    == [Link { relation: :collection, target: :isbn(number(1)) }]
}

test "a link by id stays within its own catalog" {
  reissue = book(1, "Salt", "2026", [link_by_id("reissue", 2)])
  unrelated = SentRecord { ..book(3, "Iron", "1970"), id: "2" }
  shelf = Shelf.of(received([reissue, book(2, "Salt", "1998")], [unrelated]))
  expect shelf.links_from(:isbn(number(1)))
    == [Link { relation: :same_text, target: :isbn(number(2)) }]
}

test "a missing date leaves the other catalog's standing, but an unreadable one doesn't" {
  expect dating_of("", "2026").days == dates.whole_year(2026)
  expect dating_of("c1998", "2026").days == dates.any_day()
  expect dating_of("1998", "2026").is_disputed
}

// A catalog may have several records of one ISBN, such as one for each printing.
fn dating_of_printings(published: [Str]) -> Dating {
  printings =
    List.filled_by(published.size, n => SentRecord { ..book(1, "Salt", published[n]), id: "{n}" })
  Shelf.of(received(printings)).edition(:isbn(number(1))).dating()
}

test "each record's date counts, wherever it comes among the edition's records" {
  var published: List<Str> = ["2026", "2026", "", "2026"]
  (odd, days, is_disputed) = each(
    ("2026-03", dates.parse("2026-03"), false),
    ("1998", dates.parse("1998/2026"), true),
    ("c1998", some(dates.any_day()), false),
  )
  published.insert(each(0..=4), odd)
  dating = dating_of_printings(published)
  expect dating.days == days and dating.is_disputed == is_disputed
}
