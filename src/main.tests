// These tests run the real main against two fake catalogs, on a simulated network and clock. Each
// test begins on 2027-03-01.
import json
import server/scenarios {
  CommandResult, FakeResponse, PeerRequest, Peers, peer_address, run_command, set_peer,
  start_command, write_file,
}
import ./model { World }
import ./records { EditionId, SentRecord }
import ./samples { book, link, link_by_id, number }

with scenarios

// ## The fake catalogs

shared type Catalogs {
  national: List<SentRecord> = [],
  publishers: List<SentRecord> = [],
  calls: Int = 0,
  refused_call: Int? = none,
  needs_exact_names: Bool = false,
  leaves_out_isbns: Bool = false,
  always_sends_next: Bool = false,
}

// Each page has two records, so that most searches by author take several.
Catalogs is Peers {
  fn respond(edit self, request: PeerRequest) -> FakeResponse {
    expect request.route is ["GET", "editions"]
    @calls += 1
    if @refused_call == @calls { return FakeResponse { status: 403 } }
    held = if request.peer == "national" { @national } else { @publishers }
    found = held
      .filter(record => is_asked_for(record, request.query, @needs_exact_names))
      .map(record => SentRecord {
        ..record,
        isbn: if @leaves_out_isbns { none } else { record.isbn },
      })

    start = (request.query.get("page") else "0").to_int() else panic("the page is one of ours")
    var page =
      json.object().raw("editions", json.encode(found[min(start, found.size)..].first_items(2)))
    if start + 2 < found.size or @always_sends_next { page = page.put("next", "{start + 2}") }
    FakeResponse { body: page.finish() }
  }
}

with Peers = Catalogs {}

fn is_asked_for(record: SentRecord, query: Map<Text, Text>, needs_exact_names: Bool) -> Bool {
  if query.get("id") is some(id) { return record.id == id }
  if query.get("isbn") is some(isbn) { return (record.isbn else "").starts_with(isbn) }
  author = query.get("author") else panic("a search is by id, ISBN or author")
  if needs_exact_names { return record.authors.has(author) }
  record.authors.any(each => author.words().all(word => each.contains(word)))
}

fn with_catalogs(national: [SentRecord], publishers: [SentRecord], scene: fn()) {
  variables: [Str] = [
    "CATALOG_URL={peer_address("national")}",
    "PUBLISHERS_URL={peer_address("publishers")}",
  ]
  Peers.national = copy national
  Peers.publishers = copy publishers
  scenarios.run(main, autostart: false, settings: variables, scene)
}

// Writes the file "entries", with one of Ada Marsh's books in each row.
fn enter(books: [(Int, Str)]) {
  rows = books.map(((n, title)) => "{title},Ada Marsh,{number(n)}\n")
  write_file("entries", "title,author,isbn\n" + rows.join(""))
}

// Enters book 1 as "Salt", and checks that the report says this about it.
fn expect_said(national: [SentRecord], publishers: [SentRecord], said: Str) {
  with_catalogs(national, publishers, () => {
    enter([(1, "Salt")])
    run = run_command("entries")
    expect run.exit_code == 0
    expect run.stdout.contains(said)
  })
}

// ## Tests

test "the judges get three lists, each book with its deciding edition" {
  national = [
    book(1, "Salt", "2027"),
    book(2, "Iron", "2027-02"),
    SentRecord { ..book(3, "Rust", "1998", author: "Bo Lind"), isbn: none, format: "hardback" },
    book(4, "Iron", "2027-01", [link_by_id("retitled", 3)]),
    book(5, "Tin", "2026"),
  ]
  publishers = [
    book(1, "Salt", "2027-01-20"),
    book(2, "Iron", "", [link("other_format", 4)]),
    book(5, "Tin", "2027-01"),
  ]
  expected = """
    Prize period: 2027-01-01 to 2027-12-31

    ELIGIBLE (1)

    Row 4: "Salt" by Ada Marsh, ISBN 9780000000019
      First published within the prize period.
      Deciding edition: "Salt" by Ada Marsh, ISBN 9780000000019
        national catalog, record 1: 2027
        publishers' database, record 1: 2027-01-20

    INELIGIBLE (1)

    Row 3: "Iron" by Ada Marsh, ISBN 9780000000026
      First published before the prize period.
      Deciding edition: "Rust" by Bo Lind, hardback, record 3 in the national catalog
        national catalog, record 3: 1998
      Reissue: it came out earlier as "Rust" by Bo Lind, hardback, record 3 in the national catalog (national catalog: 1998)
      Retitled: it's also "Rust" by Bo Lind, hardback, record 3 in the national catalog (national catalog: 1998)

    DOUBTFUL (2)

    Row 2: "Tin" by Ada Marsh, ISBN 9780000000057
      May have been published before the prize period.
      Deciding edition: "Tin" by Ada Marsh, ISBN 9780000000057
        national catalog, record 5: 2026
        publishers' database, record 5: 2027-01
      Doubt: the records disagree on that edition's date.
      Disputed date: "Tin" by Ada Marsh, ISBN 9780000000057 (national catalog: 2026; publishers' database: 2027-01)

    Row 5: "Lead" by Ada Marsh, ISBN 9780000000064
      Neither catalog has this ISBN.

    """
  with_catalogs(national, publishers, () => {
    enter([(5, "Tin"), (2, "Iron"), (1, "Salt"), (6, "Lead")])
    expect run_command("entries") == CommandResult { stdout: expected }
  })
}

test "the secretary can name another period, which a vague date may straddle" {
  with_catalogs([book(1, "Salt", "2026-10")], [], () => {
    enter([(1, "Salt")])
    (period, said) = each(
      ("2026", "First published within"),
      ("2026-10/2027-09", "First published within"),
      ("2026-11/2027-10", "First published before"),
      ("2025-10/2026-09", "Not published until after"),
      ("2026-10-02/2027-10-01", "May have been published before"),
      ("2025-10-31/2026-10-30", "May not be published until after"),
    )
    expect run_command("entries --period {period}").stdout.contains(said)
  })
}

test "a period that isn't one is refused" {
  with_catalogs([], [], () => {
    enter([(1, "Salt")])
    run = run_command("entries --period {each("26", "2027/2026", "2026-02-30")}")
    expect run.exit_code == 2 and run.stdout == "" and run.stderr.contains("--period takes")
  })
}

test "each doubt is explained" {
  salt = book(1, "Salt", "2027")
  (other, doubt) = each(
    (book(2, "Salt", "1998"), "only a matching title and author"),
    (book(2, "Iron", "1998", [link("collected_in", 1)]), "holds only a part of this book"),
    (book(2, "Iron", "1998", [link("abridges", 1)]), "doesn't say how"),
    (book(2, "Tales", "2027", [link("contains", 1), link("reissue", 3)]), "but that one may not"),
    (book(1, "Salt", "2027", [link("reissue", 2)]), "no record of it was found"),
    (book(2, "Salt", "c1998", [link("reissue", 1)]), "missing or can't be read"),
    (book(2, "Salt", "2026/2027", [link("reissue", 1)]), "both inside and outside"),
  )
  expect_said([salt], [other], doubt)
}

test "two editions of one work are both listed, and point to each other" {
  with_catalogs(
    [book(1, "Salt", "2027", [link("other_format", 2)]), book(2, "Salt", "2027")],
    [],
    () => {
      enter([(1, "Salt"), (2, "Salt")])
      report = run_command("entries").stdout
      expect report.contains("\nELIGIBLE (2)")
      expect report.contains("Entered twice: row 3 is the same work\n\nRow 3:")
      expect report.contains("Entered twice: row 2 is the same work\n\nINELIGIBLE")
    },
  )
}

test "both rows of a work are flagged, even if only one's search finds the other" {
  paperback = book(2, "Salt", "2027", [link("other_format", 1)], author: "A. Marsh")
  with_catalogs([book(1, "Salt", "2027"), paperback], [], () => {
    enter([(1, "Salt"), (2, "Salt")])
    report = run_command("entries").stdout
    expect report.contains("Entered twice: row 2 is the same work")
    expect report.contains("Entered twice: row 3 is the same work")
  })
}

test "a record that's returned for an ISBN counts, even if its own can't be read" {
  old = SentRecord { ..book(1, "Salt", "1998", author: "Marsh, A."), isbn: "{number(1)} (hbk.)" }
  expect_said([old], [book(1, "Salt", "2027")], "the records disagree on that edition's date")
}

test "a catalog needn't repeat the ISBN that it was asked for" {
  Peers.leaves_out_isbns = true
  national = [book(1, "Salt", "2027"), book(2, "Brine", "1998", [link_by_id("retitled", 1)])]
  expect_said(national, [], "\nINELIGIBLE (1)")
}

test "an old namesake is noticed however its title is punctuated" {
  old = book(2, each("Salt - A Novel", "Salt; a novel", "S.A.L.T."), "1998")
  expect_said([book(1, "Salt: A Novel", "2027"), old], [], "only a matching title and author")
}

test "an old namesake is noticed however its author's birth is written" {
  author = each("Marsh, Ada, b. 1961", "Ada Marsh (born 1961)", "Marsh, Ada, 1961 May 3-")
  old = SentRecord { ..book(2, "Salt", "1998"), authors: [author] }
  expect_said([old], [book(1, "Salt", "2027")], "only a matching title and author")
}

test "a title can't forge a line of the report" {
  forged = book(2, "Iron\nELIGIBLE\u{1b}", "1998", [link("retitled", 1)])
  expect_said([book(1, "Salt", "2027"), forged], [], "\"Iron\u{fffd}ELIGIBLE\u{fffd}\"")
}

test "a run that can't start says why, and prints no lists" {
  with_catalogs([], [], () => {
    write_file("short", "title,author\n")
    (arguments, message) = each(
      ("missing", "can't read the entries: \"missing\": no such file or folder"),
      ("short", "can't read the entries: the first row has no column called isbn"),
      ("CATALOG_URL= short", "CATALOG_URL isn't set"),
    )
    expect run_command(arguments)
      == CommandResult { exit_code: 2, stderr: "eligibility: {message}\n" }
  })
}

test "lists that can't be written aren't taken for a success" {
  with_catalogs([], [], () => {
    enter([(1, "Salt")])
    process = start_command("entries")
    process.close_output()
    expect process.wait_for_exit(1m) == 3
  })
}

// ## Catalogs that fail

// Each of rows 3 to 5 gets its verdict from one record that only one lookup returns.
fn with_tricky_entries(scene: fn()) {
  national = [
    book(1, "Salt", "2027"),
    book(2, "Iron", "2027"),
    book(3, "Tin", "2026"),
    book(4, "Lead", "2027", [link_by_id("translation", 6)]),
    SentRecord { ..book(6, "Plomb", "1998", author: "Bo Lind"), isbn: none },
  ]
  publishers = [
    book(1, "Salt", "2027"),
    book(2, "Iron", "2027"),
    book(3, "Tin", "2027", author: "Cy Voss"),
    book(5, "Rust", "1998", [link("retitled", 2)]),
  ]
  with_catalogs(national, publishers, () => {
    enter([(1, "Salt"), (2, "Iron"), (3, "Tin"), (4, "Lead")])
    scene()
  })
}

// Returns the name of each list that has this row.
fn lists_with(row: Int, report: Str) -> List<Text> {
  var lists = List<Text>(), current = ""
  for line in report.lines() {
    (word, _) = line.cut(' ')
    if word is "ELIGIBLE" | "INELIGIBLE" | "DOUBTFUL" { current = word }
    if line.starts_with("Row {row}:") { lists.push(current) }
  }

  lists
}

// Every book is where it belongs, unless the run admits to a failure and calls the book doubtful.
fn expect_no_wrong_verdict(run: CommandResult) {
  is_unfinished = run.stdout.contains("The search wasn't finished")
  expect run.exit_code == if is_unfinished { 1 } else { 0 }
  for (row, right) in [(2, "ELIGIBLE"), (3, "INELIGIBLE"), (4, "DOUBTFUL"), (5, "INELIGIBLE")] {
    listed = lists_with(row, run.stdout).join(" ")
    expect listed == right or (is_unfinished and listed == "DOUBTFUL")
  }
}

test "a catalog that's down leaves every book doubtful" {
  with_tricky_entries(() => {
    set_peer(each("national", "publishers"), each(:status(404), :status(503), :stall, :drop, :down))
    run = run_command("entries")
    expect run.exit_code == 1 and run.stdout.contains("DOUBTFUL (4)")
    expect run.stderr.ends_with(
      "eligibility: a catalog didn't answer, which left 4 entries doubtful\n"
    )
  })
}

test "a catalog whose pages never end doesn't keep the run from ending" {
  with_catalogs([book(1, "Salt", "2027")], [], () => {
    Peers.always_sends_next = true
    enter([(1, "Salt")])
    expect start_command("entries").wait_for_exit(2s) == 1
    expect Peers.calls < 100
  })
}

test "a catalog that hangs gets four calls at once, and three tries of 10 seconds for each" {
  with_catalogs([], [], () => {
    // There's a lookup for each book, and one for their author.
    (books, waited) = each((3, 30s), (4, 60s))
    enter(List.filled_by(books, n => (n, "Salt")))
    set_peer("national", :stall)
    started = Clock.monotonic()
    expect run_command("entries").exit_code == 1
    expect waited <= Clock.monotonic() - started < waited + 2s
  })
}

test "if any one call is refused, the run says so and no book gets a wrong verdict" {
  with_tricky_entries(() => {
    expect run_command("entries").exit_code == 0
    calls_in_a_run = Peers.calls
    for call in 1..=calls_in_a_run {
      Peers.refused_call = Peers.calls + call
      run = run_command("entries")
      expect run.exit_code == 1
      expect_no_wrong_verdict(run)
    }
  })
}

test "whichever calls fail, no book gets a wrong verdict" {
  with_tricky_entries(() => {
    set_peer(each("national", "publishers"), :flaky(40))
    expect_no_wrong_verdict(simulate(only: [], () => run_command("entries")))

    set_peer("national", :ok)
    set_peer("publishers", :ok)
    run = run_command("entries")
    expect run.exit_code == 0
    expect_no_wrong_verdict(run)
  })
}

// ## Random catalogs

// What the model says of one row.
data Modeled { list: Text, deciding: List<EditionId>, work: Set<EditionId> }

// Enters each ISBN of the world, from row 2 on.
fn enter_all(world: World) -> List<Modeled> {
  var file = "title,author,isbn\n", rows = List<Modeled>()
  for entered in 0..model.isbn_count {
    title = world.cards.last_where(card => card.isbn == entered)?.title else :salt
    file += "{title.written},\"{world.entrant.written}\",{number(entered)}\n"
    own = World { ..world, entered }
    (list, deciding) = own.verdict(title)
    rows.push(Modeled { list, deciding, work: own.work(title) })
  }

  write_file("entries", file)
  rows
}

fn is_flagged_with(other: Int, row: Int, report: Str) -> Bool {
  (_, some(rest)) = report.cut_text("\nRow {row}:") else return false
  rest.cut_text("\n\n").0.contains("Entered twice: row {other} ")
}

fn is_cited(edition: EditionId, row: Int, report: Str) -> Bool {
  (_, some(rest)) = report.cut_text("\nRow {row}:") else return false
  citation = rest.lines().get(2) else return false
  citation.starts_with("  Deciding edition: ") and match edition {
    :isbn(isbn) => citation.ends_with("ISBN {isbn}")
    :record(source, id) => citation.ends_with("record {id} in the {source.label}")
    :unreadable_link(_, _) => false
  }
}

// Serves the world's catalogs for one run, and checks each row's list, citation and twins.
fn expect_as_modeled(world: World) {
  Peers.needs_exact_names = true
  Peers.national = world.cards.filter(card => card.source is :national).map(card => card.sent())
  Peers.publishers = world.cards.filter(card => card.source is :publishers).map(card => card.sent())
  rows = enter_all(world)
  run = run_command("entries --period {model.period}")
  expect run.exit_code == 0
  for at, Modeled { list, deciding, work } in rows {
    expect lists_with(at + 2, run.stdout) == [list]
    expect list == "DOUBTFUL" or deciding.any(edition => is_cited(edition, at + 2, run.stdout))
    for other_at, other in rows {
      is_twin = other_at != at and work.has_any(other.work)
      expect is_flagged_with(other_at + 2, at + 2, run.stdout) == is_twin
    }
  }
}

test "each book is printed once, in the model's list, with an edition that bears that out" (
  seed: u64,
) {
  with_catalogs([], [], () => {
    for world in model.worlds(seed, count: 3) { expect_as_modeled(world) }
  })
}

test "a record counts for its ISBN however else it's found, even if it doesn't show it" (
  seed: u64,
) {
  with_catalogs([], [], () => {
    for world in model.worlds(seed, count: 3) { expect_as_modeled(world.with_hidden_isbns(seed)) }
  })
}

test "the random catalogs give rise to each verdict" {
  lists = model.worlds(1, count: 300).map(world => world.verdict(:salt).0)
  for name in ["ELIGIBLE", "INELIGIBLE", "DOUBTFUL"] {
    expect lists.count(list => list == name) >= 10
  }
}
