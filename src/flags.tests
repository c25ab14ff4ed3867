import ./records { SentRecord }
import ./samples { book, link, number, received }
import ./shelf { Shelf }

// Describes the flags of book 1, each with the id of the record that it's about.
fn flagged(national: [SentRecord], publishers: [SentRecord] = []) -> Text {
  family = works.family_of(number(1), "Ada Marsh", Shelf.of(received(national, publishers)))
  described = of(2, family, EnteredRows()).map(flag => match flag {
    :reissue(edition) => "reissue {edition.records[0].id}"
    :translation(edition) => "translation {edition.records[0].id}"
    :collected(edition) => "collected {edition.records[0].id}"
    :retitled(edition) => "retitled {edition.records[0].id}"
    :disputed(edition) => "disputed {edition.records[0].id}"
    :also_entered(row) => "row {row}"
  })

  described.join(", ")
}

test "a reissue names the earliest edition, and a retitling each other title once" {
  expect flagged([
    book(1, "Salt", "2026", [link("reissue", 2), link("retitled", 3), link("retitled", 4)]),
    book(2, "Salt: a novel", "2010"),
    book(3, "Brine", "2001"),
    book(4, "BRINE", "1998"),
  ]) == "reissue 4, retitled 3"
}

test "a translation or a collection isn't a retitling" {
  expect flagged([
    book(1, "Salt", "2026", [link("translation", 2), link("collected_in", 3)]),
    book(2, "Sel", "2010"),
    book(3, "Tales", "2020"),
  ]) == "translation 2, collected 3"
}

test "a later edition, one that may be later, or a namesake doesn't make a reissue" {
  expect flagged([
    book(1, "Salt", "2026-05", [link("other_format", 2), link("other_format", 3)]),
    book(2, "Salt", "2026-09"),
    book(3, "Salt", "2026"),
    book(4, "Salt", "1998"),
  ]) == ""
}

test "a dispute is flagged even if it changes nothing, but a vaguer date isn't one" {
  expect flagged([book(1, "Salt", "2026-02")], [book(1, "Salt", "2026-05")]) == "disputed 1"
  expect flagged([book(1, "Salt", "2026")], [book(1, "Salt", "2026-05")]) == ""
}
