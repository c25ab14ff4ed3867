fn read(text: Str) -> Record { json.decode<SentRecord>(text).received_from(:national) }

fn links_of(links: Str) -> List<Link> {
  read(`{"id": "n1", "title": "Salt", "links": [` + links + "]}").links
}

test "a record is the edition with its ISBN, or else an edition of its own" {
  expect read(`{"id": "n1", "title": "Salt", "isbn": "0-306-40615-2"}`).edition_id()
    == :isbn("9780306406157")
  expect read(`{"id": "n1", "title": "Salt", "isbn": "n/a"}`).edition_id()
    == :record(:national, "n1")
}

test "a blank date is no date" {
  expect read(`{"id": "n1", "title": "Salt", "published": " "}`).published is none
}

test "a record needs an id" {
  expect read(`{"id": "", "title": "Salt"}`) fails json.Error { .. }
}

test "a link leads to each edition that it names" {
  expect links_of(`{"relation": "retitled", "id": "n2", "isbn": "0306406152"}`) == [
    Link { relation: :same_text, target: :isbn("9780306406157") },
    Link { relation: :same_text, target: :record(:national, "n2") },
  ]
}

test "a link that can't be read is kept, and one to another work is dropped" {
  expect links_of(`{"relation": "reissue", "isbn": "n/a"}`)
    == [Link { relation: :same_text, target: :unreadable_link(:national, "n1") }]
  expect links_of(`{"relation": "abridges", "id": "n2"}`)
    == [Link { relation: :unknown, target: :record(:national, "n2") }]
  expect links_of(`{"id": "n2", "relation": "` + each("series", "sequel", "adaptation") + `"}`)
    .is_empty()
}
