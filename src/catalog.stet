// Asks one catalog for records over HTTP, and remembers its answers for the rest of the run.
import error
import json { Json }
import tasks
import web
import ./isbn { Isbn }
import ./records { Record, SentRecord, Source }

const calls_at_once = 4

// After this many lookups fail in a row, the catalog is taken to be down. Otherwise hundreds of
// entries would wait for hours on one that hangs.
const failures_until_down = 16

// A lookup fails rather than read more pages than this, or this many in a row with no new record.
const max_pages = 10_000
const max_idle_pages = 10

pub type Query = isbn(Isbn) | id(Text) | author(Text)

table Query.subject(self) -> Text {
  :isbn(number) => "ISBN {number}"
  :id(id)       => "record {id}"
  :author(name) => "the books of {name}"
}

// `failed` holds a message for the secretary.
pub type Answer = found(List<Frozen<Record>>) | failed(Text)

pub type Catalog {
  pub readonly source: Source,
  api: web.Client,
  answers: Map<Query, Answer> = Map(),
  failures_in_a_row: Int = 0,
}

pub fn at(source: Source, url: Url) -> Catalog {
  retry = web.Retry { max_attempts: 3, statuses: [429, 500, 502, 503, 504] }
  Catalog { source, api: web.Client { site: web.site(url), retry } }
}

fn Catalog.is_down(self) -> Bool { @failures_in_a_row >= failures_until_down }

// Looks up those of the queries that haven't been looked up before.
pub fn Catalog.ask(edit self, queries: [Query]) {
  fresh = Set.of(queries.filter(query => not @answers.has(query))).keys()
  for batch in fresh.chunks(failures_until_down) {
    if @is_down() {
      for query in batch { @answers[query] = :failed("the {@source.label} is down") }
      continue
    }

    answers = tasks.map(batch, max_tasks: calls_at_once, query => @look_up(query))
    for index, answer in answers {
      @answers[batch[index]] = answer
      if @is_down() { continue }
      @failures_in_a_row = if answer is :failed(_) { @failures_in_a_row + 1 } else { 0 }
    }
  }
}

pub fn Catalog.answer(self, query: Query) -> read Answer {
  @answers.get(query) else panic("the query has been asked")
}

fn Catalog.look_up(self, query: Query) -> Answer {
  claim if result is :found(_) { Catalog.all_pages returned _ }

  found = @all_pages(query) catch e {
    return :failed("the {@source.label} failed on {query.subject()}: {e.operator_message()}")
  }

  :found(found)
}

// `editions` has no default, and a 404 is a failure, so that a wrong address or an error page can't
// pass for a search that found nothing.
data Page is Json { editions: List<SentRecord>, next: Text? }

fn Catalog.all_pages(self, query: Query) -> List<Frozen<Record>> {
  // The pages that came before a failure never pass for the whole answer.
  claim if succeeds { web.Client.get_json never failed _ }

  // Whatever a catalog answers, it can't keep a lookup going for ever.
  claim web.Client.get_json.calls.size <= 10_000

  search: Url = match query {
    :isbn(number) => "/editions?isbn={number}"
    :id(id) => "/editions?id={id}"
    :author(name) => "/editions?author={name}"
  }

  var found = List<Frozen<Record>>(), cursors = Set<Text>(), cursor: Text? = none
  var ids = Set<Text>(), idle_pages = 0
  for pages in 0..max_pages {
    invariant web.Client.get_json.calls.size == pages

    page = @api.get_json<Page>(search.add_query_param("page", cursor))
    idle_pages += 1
    for sent in page.editions {
      if ids.add(sent.id) { idle_pages = 0 }
      var record = sent.received_from(@source)

      // A record needn't repeat the ISBN that it was found by.
      if query is :isbn(number) and record.isbn is none { record.isbn = number }
      found.push(Frozen.of(record))
    }

    next = page.next else return found
    if next.is_empty() { return found }
    if not cursors.add(next) { fail error.new(502, "its pages go around in a circle") }
    if idle_pages == max_idle_pages { fail error.new(502, "its pages go on with nothing new") }
    cursor = next
  }

  fail error.new(502, "it has too many pages")
}
