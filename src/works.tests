import ./model
import ./records { SentRecord }
import ./samples { book, link, number, received }

// Describes the relatives of book 1, as in "2 translation, 3 in same_text".
fn relatives(books: [SentRecord]) -> Text {
  family = family_of(number(1), "Ada Marsh", Shelf.of(received(books)))
  numbers = List.filled_by(10, n => number(n))
  described = family[1..].map(relative => {
    n = numbers.find_where(each => relative.edition.id == :isbn(each)) else panic("it is under 10")
    "{n} {if relative.tie.is_collection { "in " } else { "" }}{relative.tie.kinship.name}"
  })

  described.join(", ")
}

test "links are followed in both directions, and around a circle once" {
  expect relatives([
    book(1, "Salt", "2026", [link("other_format", 2)]),
    book(2, "Salt", "2026", [link("other_format", 1)]),
    book(3, "Brine", "1998", [link("retitled", 2)]),
    book(4, "Sel", "1995", [link("translation", 3)]),
    book(5, "Iron", "1990"),
  ]) == "2 same_text, 3 same_text, 4 translation"
}

test "the same title is nothing by another author, and only a suspicion by the same one" {
  expect relatives([
    book(1, "Salt", "2026"),
    book(2, "Salt", "1998", author: "Bo Lind"),
    book(3, "SALT: a novel", "2026", [link("retitled", 4)], author: "Marsh, Ada"),
    book(4, "Brine", "1998"),
  ]) == "3 namesake, 4 namesake"
}

test "a collection holds the work, but its other pieces and editions may not" {
  expect relatives([
    book(1, "Salt", "2026"),
    book(2, "Tales", "2020", [link("contains", 1), link("contains", 3), link("reissue", 4)]),
    book(3, "Iron", "1990"),
    book(4, "Tales", "2001"),
    book(5, "Complete Works", "2022", [link("contains", 2)]),
  ]) == "2 in same_text, 5 in same_text, 4 in other_selection"
}

test "the pieces of an entered collection are traced too" {
  expect relatives([
    book(1, "Tales", "2026", [link("contains", 2)]),
    book(2, "Iron", "2026", [link("collected_in", 3)]),
    book(3, "Best of 2001", "2001", [link("contains", 4)]),
  ]) == "2 piece, 3 in piece"
}

test "a link of an unknown kind is a suspicion, and a second one is nothing" {
  expect relatives([
    book(1, "Salt", "2026", [link("abridges", 2)]),
    book(2, "Brine", "1998", [link("cites", 3)]),
  ]) == "2 unknown_link"
}

test "a translation has namesakes of its own, and a namesake has translations" {
  expect relatives([
    book(1, "Salt", "2026", [link("translation", 2)]),
    book(2, "Sel", "2026"),
    book(3, "Sel", "2026", [link("translation", 4)]),
    book(4, "Salz", "1998"),
  ]) == "2 translation, 3 namesake, 4 namesake"
}

test "a namesake may share any author, even one that only the entrant names" {
  expect relatives([
    book(1, "Salt", "2026", author: "Bo Lind"),
    SentRecord { ..book(2, "Salt", "1998"), authors: ["Cy Voss", "Bo Lind"] },
    book(3, "Salt", "1998", author: "Ada Marsh"),
  ]) == "2 namesake, 3 namesake"
}

test "another volume of a series isn't a namesake" {
  expect relatives([book(1, "Salt: Book Two", "2026"), book(2, "Salt: Book One", "1998")]) == ""
}

// ## Plain models, for any small catalog

type Book = Int where 0 <= it < 5
type Kind = other_format | retitled | translation | contains | collected_in | series | abridges
data Edge { origin: Book, kind: Kind, target: Book }

// Adds each book that one of `pairs` leads to, until there are no more.
fn closure(start: Set<Int>, pairs: [(Int, Int)]) -> Set<Int> {
  var all = copy start
  for _ in 0..5 {
    for (a, b) in pairs {
      if all.has(a) { all.add(b) }
    }
  }

  all
}

test "the work and its collections are just what the links say, whatever the titles" (
  edges: List<Edge>,
  is_called_salt: [Bool; 5],
) {
  var books = List.filled_by(5, n => book(n, if is_called_salt[n] { "Salt" } else { "B{n}" }, ""))
  var same = List<(Int, Int)>(), inside = List<(Int, Int)>()
  for edge in edges.first_items(7) {  // More than this would join everything.
    books[edge.origin].links.push(link(edge.kind.name, edge.target))
    match edge.kind {
      :other_format | :retitled | :translation => {
        same.push((edge.origin, edge.target))
        same.push((edge.target, edge.origin))
      }
      :contains => inside.push((edge.target, edge.origin))
      :collected_in => inside.push((edge.origin, edge.target))
      :series | :abridges => {}
    }
  }

  work = closure(Set.of([1]), same)
  holders = closure(work, inside)
  family = family_of(number(1), "Ada Marsh", Shelf.of(received(books)))
  expect family[0].edition.id == :isbn(number(1))
  for n in 0..5 {
    ties = family.filter(each => each.edition.id == :isbn(number(n))).map(each => each.tie)
    expect ties.size <= 1
    expect ties.any(tie => tie.is_same_work()) == work.has(n)
    expect ties.any(tie => tie.kinship.is_certain) == holders.has(n)
  }
}

test "each edition gets just the tie that the model gives it, doubts included" (seed: u64) {
  for world in model.worlds(seed) {
    family = family_of(number(0), world.entrant.written, Shelf.of(model.received(world.cards)))
    expected = model.ties(world.cards, world.entrant)
    expect model.ties_in(family) == expected
    expect family.size == expected.size
  }
}

test "the random catalogs give rise to every kind of tie" {
  found =
    model.worlds(1, count: 1000).flat_map(world => model.ties(world.cards, world.entrant).values())
  expect Set.of(found).size == 11
}
