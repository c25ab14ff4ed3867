const salt = `{"editions": [{"id": "n1", "title": "Salt"}], "next": "p 2"}`
const iron = `{"editions": [{"id": "n2", "title": "Iron"}]}`

// Asks for one author's books twice, and returns their titles or the failure.
fn ask_twice(edit http: web.FakeHttp) -> Text {
  var catalog = at(:national, "https://catalog.example")
  query = Query.author("Ada & Bo")
  with Http = edit http {
    catalog.ask([query, query])
    catalog.ask([query])
  }

  match catalog.answer(query) {
    :found(found) => found.map(record => record.title).join(" ")
    :failed(message) => message
  }
}

test "every page is read, once" {
  var http = web.FakeHttp { replies: [web.reply(200, salt), web.reply(200, iron)] }
  expect ask_twice(edit http) == "Salt Iron"
  expect http.sent.size == 2
}

test "a passing failure is tried again" {
  var http = web.FakeHttp { replies: [web.reply(each(429, 500, 503)), web.reply(200, iron)] }
  expect ask_twice(edit http) == "Iron"
}

test "a bad page spoils the whole answer" {
  bad = each(web.reply(404), web.reply(200, "\{\}"), web.reply(200, "<html>"), web.reply(200, salt))
  var http = web.FakeHttp { replies: [web.reply(200, salt), bad] }
  expect ask_twice(edit http).starts_with("the national catalog failed on the books of Ada & Bo: ")
}

// Returns `count` pages that each have a cursor of their own, and then a last one.
fn pages(count: Size, editions: fn(Int) -> Text) -> web.FakeHttp {
  replies = List.filled_by(
    count,
    n => web.reply(200, "\{\"editions\": [{editions(n)}], \"next\": \"{n}\"\}"),
  )
  web.FakeHttp { replies: replies + [web.reply(200, iron)] }
}

fn tin(id: Int) -> Text { "\{\"id\": \"{id}\", \"title\": \"Tin\"\}" }

test "nine pages in a row may bring nothing new, but not ten" {
  gap = each(9, 10)
  idle = each("", tin(0))
  var http = pages(30, n => if n % (gap + 1) == 0 { tin(n) } else { idle })
  expect ask_twice(edit http).ends_with(if gap == 9 { "Tin Iron" } else { "with nothing new" })
}

test "a lookup may take 10,000 pages, but no more" {
  (before_last, ending) = each((9_999, "Tin Iron"), (10_000, "it has too many pages"))
  var http = pages(before_last, n => tin(n))
  expect ask_twice(edit http).ends_with(ending)
  expect http.sent.size == 10_000
}

test "a catalog that keeps failing is left alone" {
  var http = web.FakeHttp { replies: List.filled_by(100, _ => web.reply(404)) }
  var catalog = at(:publishers, "https://catalog.example")
  with Http = edit http { catalog.ask(List.filled_by(100, n => Query.id("{n}"))) }
  expect http.sent.size == 16
  expect catalog.answer(:id("99")) == :failed("the publishers' database is down")
}

test "it takes 16 failures in a row to be down, wherever they begin" {
  good = each(0, 8, 15, 16)
  bad = each(15, 16)
  replies = List.filled_by(100, n => if good <= n < good + bad {
    web.reply(404)
  } else {
    web.reply(200, iron)
  })

  var http = web.FakeHttp { replies }, catalog = at(:publishers, "https://catalog.example")
  with Http = edit http {
    catalog.ask(List.filled_by(50, n => Query.id("{n}")))
    catalog.ask([:id("last")])
  }

  expect (catalog.answer(:id("last")) is :failed(_)) == (bad == 16)
}

test "lookups that run at the same time each get their own answer, or their own failure" {
  var http = web.FakeHttp {}, catalog = at(:national, "https://catalog.example")
  for n in 0..40 {
    if n % 7 == 3 { continue }  // These get a 404.
    page = `{"editions": [{"title": "Salt", "id": "` + "{n}" + `"}]}`
    http.by_url["https://catalog.example/editions?id={n}"] = web.reply(200, page)
  }

  with Http = edit http {
    simulate(only: [], () => catalog.ask(List.filled_by(40, n => Query.id("{n}"))))
  }

  for n in 0..40 {
    match catalog.answer(:id("{n}")) {
      :found(found) => expect found.map(record => record.id) == ["{n}"]
      :failed(message) => expect n % 7 == 3 and message.contains("on record {n}:")
    }
  }
}
