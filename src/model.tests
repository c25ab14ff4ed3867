// Small random catalogs, and a slow, plain model of what the program should make of them. The model
// follows NOTES.md and README.md, and calls none of the code that it checks.
import random
import ./catalog { Query }
import ./records { EditionId, Record, SentLink, SentRecord, Source }
import ./samples { number }
import ./works { Family }

// ## The catalogs

// A volume of 0 means that the title has no subtitle.
pub table Title | written: Str         | main: Int | volume: Int {
  salt          | "Salt"               | 1         | 0
  salt_one      | "The Salt: Book One" | 1         | 1
  salt_two      | "SALT : book two"    | 1         | 2
  brine         | "Brine"              | 2         | 0
  iron          | "Iron"               | 3         | 0
  tin           | "Tin"                | 4         | 0
}

pub table Author | written: Str        | person: Int? {
  ada            | "Ada Marsh"         | 1
  marsh          | "Marsh, Ada, 1961-" | 1
  bo             | "Bo Lind"           | 2
  cy             | "Cy Voss"           | 3
  dee            | "Dee Okafor"        | 4
  nobody         | "-"                 | none
}

// Months are numbered from the start of 2026. `months` is none if the date can't be read.
table Published | written: Str      | months: (Int, Int)? {
  old           | "2025"            | (-11, 0)
  early_year    | "2026"            | (1, 12)
  march         | "2026-03"         | (3, 3)
  april         | "2026-04"         | (4, 4)
  autumn        | "2026-09/2026-11" | (9, 11)
  last_month    | "2027-03"         | (15, 15)
  late_year     | "2027"            | (13, 24)
  too_late      | "2027-04"         | (16, 16)
  unreadable    | "c1998"           | none
}

// The period cuts through two years, so that a year can fall on both sides of either end.
pub const period = "2026-04/2027-03"
const first_month = 4
const last_month = 15

type Kind =
  | other_format
  | reissue
  | retitled
  | translation
  | contains
  | collected_in
  | series
  | abridges

type Target = isbn(Int) | id(Int) | broken

// One record. Both catalogs number theirs from 0, so an id means different books in each.
pub data Card {
  source: Source,
  id: Int,
  isbn: Int?,
  title: Title,
  authors: List<Author>,
  published: Published?,
  links: List<(Kind, Target)>,
  hides_isbn: Bool = false,  // The catalog finds it by its ISBN, but sends one that can't be read.
}

// `entered` is the ISBN of the book that's entered, and `entrant` is the author that's given for
// it.
pub data World { cards: List<Card>, entrant: Author, entered: Int = 0 }

pub const isbn_count = 7
const most_cards = 5  // in each catalog

// These come from a seed, since generated lists seldom link enough records together.
pub fn worlds(seed: u64, count: Size = 30) -> List<World> {
  var rng = random.new(seed)
  List.filled_by(count, _ => {
    var cards = List<Card>()
    for source in Source.all {
      for id in 0..rng.between(2, most_cards) { cards.push(random_card(edit rng, source, id)) }
    }

    cards[rng.below(cards.size)].isbn = 0
    World { cards, entrant: one_of(edit rng, Author.all) }
  })
}

pub fn World.with_hidden_isbns(self, seed: u64) -> World {
  var rng = random.new(seed)
  World { ..self, cards: @cards.map(card => Card { ..card, hides_isbn: rng.chance(0.3) }) }
}

fn one_of<T: Copy>(edit rng: random.Rng, choices: [T]) -> T { choices[rng.below(choices.size)] }

fn random_card(edit rng: random.Rng, source: Source, id: Int) -> Card {
  Card {
    source,
    id,
    isbn: if rng.chance(0.8) { rng.below(isbn_count) } else { none },
    title: one_of(edit rng, Title.all),
    authors: List.filled_by(rng.below(4), _ => one_of(edit rng, Author.all)),
    published: if rng.chance(0.9) { random_date(edit rng) } else { none },
    links: List.filled_by(rng.below(3), _ => (one_of(edit rng, Kind.all), random_target(edit rng))),
  }
}

// Most are within the period, or hardly any book would be eligible.
fn random_date(edit rng: random.Rng) -> Published {
  if rng.chance(0.6) {
    one_of(edit rng, [Published.april, :autumn, :last_month])
  } else {
    one_of(edit rng, Published.all)
  }
}

fn random_target(edit rng: random.Rng) -> Target {
  match rng.below(20) {
    0 => :broken
    1..=8 => :id(rng.below(most_cards))
    else => :isbn(rng.below(isbn_count))
  }
}

pub fn Card.sent(self) -> SentRecord {
  SentRecord {
    id: "{@id}",
    title: @title.written,
    isbn: @isbn.map(n => number(n) + if @hides_isbn { " (hbk.)" } else { "" }),
    authors: @authors.map(author => copy author.written),
    format: none,
    published: @published.map(date => copy date.written),
    links: @links.map(((kind, target)) => match target {
      :isbn(n) => samples.link(kind.name, n)
      :id(n) => samples.link_by_id(kind.name, n)
      :broken => SentLink { relation: kind.name, id: none, isbn: "n/a" }
    }),
  }
}

pub fn received(cards: [Card]) -> List<Frozen<Record>> {
  cards.map(card => Frozen.of(card.sent().received_from(card.source)))
}

// ## Which editions bear on the entry

type Editions = Set<EditionId>
type Pairs = List<(EditionId, EditionId)>

fn Card.edition(self) -> EditionId {
  if @isbn is some(n) { :isbn(number(n)) } else { :record(@source, "{@id}") }
}

fn named_by(card: Card, target: Target, cards: [Card]) -> EditionId {
  match target {
    :isbn(n) => :isbn(number(n))
    :id(id) => {
      named = cards.first_where(other => other.source == card.source and other.id == id)
      named.map(other => other.edition()) else :record(card.source, "{id}")
    }
    :broken => :unreadable_link(card.source, "{card.id}")
  }
}

// Pairs the two ends of each link of the `forward` kinds, and of the `backward` kinds in reverse.
fn linked(cards: [Card], forward: [Kind], backward: [Kind]) -> Pairs {
  var pairs = Pairs()
  for card in cards {
    for (kind, target) in card.links {
      if forward.has(kind) { pairs.push((card.edition(), named_by(card, target, cards))) }
      if backward.has(kind) { pairs.push((named_by(card, target, cards), card.edition())) }
    }
  }

  pairs
}

fn titles_match(a: Title, b: Title) -> Bool {
  a.main == b.main and (a.volume == b.volume or a.volume == 0 or b.volume == 0)
}

// An edition's authors are those on any of its records, and the entrant's.
fn namesakes(cards: [Card], entrant: Author) -> Pairs {
  var pairs = Pairs()
  for card in cards {
    authors = cards.filter(each => each.edition() == card.edition()).flat_map(each => each.authors)
    people = (authors + [entrant]).filter_map(author => author.person)
    for other in cards {
      is_by_them = other.authors.any(author => author.person is some(person) and people.has(person))
      if is_by_them and titles_match(card.title, other.title) {
        pairs.push((card.edition(), other.edition()))
      }
    }
  }

  pairs
}

fn one_step(start: Editions, pairs: Pairs) -> Editions {
  Set.of(pairs.filter(pair => start.has(pair.0)).map(pair => pair.1))
}

fn any_steps(start: Editions, pairs: Pairs) -> Editions {
  next = one_step(start, pairs)
  if start.has_all(next) { start } else { any_steps(start.union(next), pairs) }
}

// Names each edition's closest tie, as in "translation", or "in piece" for a piece's collection.
pub fn ties(cards: [Card], entrant: Author, entered: Int = 0) -> Map<EditionId, Text> {
  same_text =
    linked(cards, [:other_format, :reissue, :retitled], [:other_format, :reissue, :retitled])
  same_work = same_text + linked(cards, [:translation], [:translation])
  to_collection = linked(cards, [:collected_in], [:contains])
  to_piece = linked(cards, [:contains], [:collected_in])
  to_unknown = linked(cards, [:abridges], [:abridges])

  text = any_steps(Set.of([EditionId.isbn(number(entered))]), same_text)
  work = any_steps(text, same_work)
  holders = any_steps(one_step(work, to_collection), to_collection)
  pieces = any_steps(one_step(work, to_piece), same_work + to_piece)
  alike = any_steps(one_step(work, namesakes(cards, entrant)), same_work + to_piece)
  unknown = any_steps(one_step(work, to_unknown), same_work + to_piece)
  outward = same_work + to_collection

  closest_first: List<(Text, Editions)> = [
    ("same_text", text),
    ("translation", work),
    ("in same_text", any_steps(one_step(text, to_collection), to_collection)),
    ("in translation", holders),
    ("piece", pieces),
    ("namesake", alike),
    ("unknown_link", unknown),
    ("in other_selection", any_steps(holders, outward)),
    ("in piece", any_steps(pieces, outward)),
    ("in namesake", any_steps(alike, outward)),
    ("in unknown_link", any_steps(unknown, outward)),
  ]

  var closest = Map<EditionId, Text>()
  for (name, editions) in closest_first {
    for edition in editions {
      if not closest.has(edition) { closest[edition] = name }
    }
  }

  closest
}

// Puts the program's answer in the model's terms.
pub fn ties_in(family: Family) -> Map<EditionId, Text> {
  Map.of(
    family,
    each => (
      each.edition.id,
      "{if each.tie.is_collection { "in " } else { "" }}{each.tie.kinship.name}",
    ),
  )
}

// ## What gets looked up

pub type Asked = Set<(Source, Query)>

// These catalogs know an author only by the exact spelling, so that each one has to be asked for.
pub fn Card.answers(self, source: Source, query: Query) -> Bool {
  @source == source and match query {
    :isbn(wanted) => @isbn is some(n) and number(n) == wanted
    :id(id) => "{@id}" == id
    :author(name) => @authors.any(author => author.written == name)
  }
}

// A hidden ISBN is known once the card's own catalog has been asked for it.
fn Card.as_seen(self, asked: Asked) -> Card {
  is_known = not @hides_isbn or (@isbn is some(n) and asked.has((@source, :isbn(number(n)))))
  Card { ..self, isbn: if is_known { @isbn } else { none } }
}

pub fn found_by(asked: Asked, cards: [Card]) -> List<Card> {
  cards
    .filter(card => asked.any(((source, query)) => card.answers(source, query)))
    .map(card => card.as_seen(asked))
}

fn worth_asking(found: [Card], entrant: Author, entered: Int) -> Asked {
  var asked = Asked(), authors: List<Author> = [entrant]
  for edition, tie in ties(found, entrant, entered) {
    cards = found.filter(card => card.edition() == edition)
    if not tie.starts_with("in ") { authors += cards.flat_map(card => card.authors) }
    if edition is :isbn(wanted) {
      asked.extend([(:national, :isbn(wanted)), (:publishers, :isbn(wanted))])
    }

    if edition is :record(source, id) and cards.is_empty() { asked.add((source, :id(id))) }
  }

  for author in authors.filter(author => author.person is not none) {
    asked.extend([(:national, :author(author.written)), (:publishers, :author(author.written))])
  }

  asked
}

pub fn World.lookups(self) -> Asked {
  var asked = Asked()
  loop {
    wanted = worth_asking(found_by(asked, @cards), @entrant, @entered)
    if asked.has_all(wanted) { return asked }
    asked.add_all(wanted)
  }
}

// ## The verdict

// The months in which an edition with these records may have come out.
fn possible_months(cards: [Card]) -> List<Int> {
  any_month = List.filled_by(40, n => n - 12)
  if cards.any(card => card.published == :unreadable) { return any_month }
  stated = cards.filter_map(card => (try card.published).months)
  agreed = any_month.filter(month => stated.all(((first, last)) => first <= month <= last))
  if not agreed.is_empty() { return agreed }
  any_month.filter(
    month => stated.any(span => span.0 <= month) and stated.any(span => month <= span.1)
  )
}

fn World.is_identified(self, found: [Card], title: Title) -> Bool {
  found.any(card => card.isbn == @entered and titles_match(card.title, title))
}

// The editions that are known to be the work of an entry with this title.
pub fn World.work(self, title: Title) -> Set<EditionId> {
  found = found_by(@lookups(), @cards)
  if not @is_identified(found, title) { return Set() }
  Set.of(
    ties(found, @entrant, @entered)
      .filter_map((id, tie) => if tie is "same_text" | "translation" { some(id) } else { none })
  )
}

// Returns the list for an entry with this title, and the editions that would bear that out.
pub fn World.verdict(self, title: Title) -> (Text, List<EditionId>) {
  found = found_by(@lookups(), @cards)
  if not @is_identified(found, title) { return ("DOUBTFUL", []) }

  editions = ties(found, @entrant, @entered).map((id, tie) => Dated {
    id,
    months: possible_months(found.filter(card => card.edition() == id)),
    is_certain: tie.ends_with("same_text") or tie.ends_with("translation"),
  })

  certain = editions.filter(each => each.is_certain)

  // The work may have first appeared in any month that needn't come after a certain edition.
  firsts = editions
    .flat_map(each => each.months)
    .filter(first => certain.all(each => each.months.any(month => month >= first)))
  for (list, low, high) in [
    ("INELIGIBLE", -99, first_month - 1),
    ("ELIGIBLE", first_month, last_month),
    ("INELIGIBLE", last_month + 1, 99),
  ] {
    if firsts.all(month => low <= month <= high) {
      return (
        list,
        certain.filter(each => each.months.all(month => low <= month <= high)).map(each => each.id),
      )
    }
  }

  ("DOUBTFUL", [])
}

data Dated { id: EditionId, months: List<Int>, is_certain: Bool }
