// Small random catalogs, and a slow, plain model of what the program should make of them. The model
// follows NOTES.md and README.md, and calls none of the code that it checks.
import random
import ./catalog { Query }
import ./records { EditionId, Record, SentLink, SentRecord, Source }
import ./samples { number }
import ./works { Family }

// ## The catalogs

// A volume of 0 means that the title has no subtitle.
pub table Title | written: Str         | main: Int | volume: Int {
  salt          | "Salt"               | 1         | 0
  salt_one      | "The Salt: Book One" | 1         | 1
  salt_two      | "SALT : book two"    | 1         | 2
  brine         | "Brine"              | 2         | 0
  iron          | "Iron"               | 3         | 0
  tin           | "Tin"                | 4         | 0
}

pub table Author | written: Str        | person: Int? {
  ada            | "Ada Marsh"         | 1
  marsh          | "Marsh, Ada, 1961-" | 1
  bo             | "Bo Lind"           | 2
  cy             | "Cy Voss"           | 3
  dee            | "Dee Okafor"        | 4
  nobody         | "-"                 | none
}

type Kind =
  | other_format
  | reissue
  | retitled
  | translation
  | contains
  | collected_in
  | series
  | abridges

type Target = isbn(Int) | id(Int) | broken

// One record. Both catalogs number theirs from 0, so an id means different books in each.
pub data Card {
  source: Source,
  id: Int,
  isbn: Int?,
  title: Title,
  authors: List<Author>,
  links: List<(Kind, Target)>,
}

// The book that's entered is the one with ISBN 0, and `entrant` is the author that's given for it.
pub data World { cards: List<Card>, entrant: Author }

const isbn_count = 7
const most_cards = 5  // in each catalog

// These come from a seed, since generated lists seldom link enough records together.
pub fn worlds(seed: u64, count: Size = 30) -> List<World> {
  var rng = random.new(seed)
  List.filled_by(count, _ => {
    var cards = List<Card>()
    for source in Source.all {
      for id in 0..rng.between(2, most_cards) { cards.push(random_card(edit rng, source, id)) }
    }

    cards[rng.below(cards.size)].isbn = 0
    World { cards, entrant: one_of(edit rng, Author.all) }
  })
}

fn one_of<T: Copy>(edit rng: random.Rng, choices: [T]) -> T { choices[rng.below(choices.size)] }

fn random_card(edit rng: random.Rng, source: Source, id: Int) -> Card {
  Card {
    source,
    id,
    isbn: if rng.chance(0.8) { rng.below(isbn_count) } else { none },
    title: one_of(edit rng, Title.all),
    authors: List.filled_by(rng.below(4), _ => one_of(edit rng, Author.all)),
    links: List.filled_by(rng.below(3), _ => (one_of(edit rng, Kind.all), random_target(edit rng))),
  }
}

fn random_target(edit rng: random.Rng) -> Target {
  match rng.below(20) {
    0 => :broken
    1..=8 => :id(rng.below(most_cards))
    else => :isbn(rng.below(isbn_count))
  }
}

pub fn Card.sent(self) -> SentRecord {
  SentRecord {
    id: "{@id}",
    title: @title.written,
    isbn: @isbn.map(n => number(n)),
    authors: @authors.map(author => copy author.written),
    format: none,
    published: none,
    links: @links.map(((kind, target)) => match target {
      :isbn(n) => samples.link(kind.name, n)
      :id(n) => samples.link_by_id(kind.name, n)
      :broken => SentLink { relation: kind.name, id: none, isbn: "n/a" }
    }),
  }
}

pub fn received(cards: [Card]) -> List<Frozen<Record>> {
  cards.map(card => Frozen.of(card.sent().received_from(card.source)))
}

// ## Which editions bear on the entry

type Editions = Set<EditionId>
type Pairs = List<(EditionId, EditionId)>

fn Card.edition(self) -> EditionId {
  if @isbn is some(n) { :isbn(number(n)) } else { :record(@source, "{@id}") }
}

fn named_by(card: Card, target: Target, cards: [Card]) -> EditionId {
  match target {
    :isbn(n) => :isbn(number(n))
    :id(id) => {
      named = cards.first_where(other => other.source == card.source and other.id == id)
      named.map(other => other.edition()) else :record(card.source, "{id}")
    }
    :broken => :unreadable_link(card.source, "{card.id}")
  }
}

// Pairs the two ends of each link of the `forward` kinds, and of the `backward` kinds in reverse.
fn linked(cards: [Card], forward: [Kind], backward: [Kind]) -> Pairs {
  var pairs = Pairs()
  for card in cards {
    for (kind, target) in card.links {
      if forward.has(kind) { pairs.push((card.edition(), named_by(card, target, cards))) }
      if backward.has(kind) { pairs.push((named_by(card, target, cards), card.edition())) }
    }
  }

  pairs
}

fn titles_match(a: Title, b: Title) -> Bool {
  a.main == b.main and (a.volume == b.volume or a.volume == 0 or b.volume == 0)
}

// An edition's authors are those on any of its records, and the entrant's.
fn namesakes(cards: [Card], entrant: Author) -> Pairs {
  var pairs = Pairs()
  for card in cards {
    authors = cards.filter(each => each.edition() == card.edition()).flat_map(each => each.authors)
    people = (authors + [entrant]).filter_map(author => author.person)
    for other in cards {
      is_by_them = other.authors.any(author => author.person is some(person) and people.has(person))
      if is_by_them and titles_match(card.title, other.title) {
        pairs.push((card.edition(), other.edition()))
      }
    }
  }

  pairs
}

fn one_step(start: Editions, pairs: Pairs) -> Editions {
  Set.of(pairs.filter(pair => start.has(pair.0)).map(pair => pair.1))
}

fn any_steps(start: Editions, pairs: Pairs) -> Editions {
  next = one_step(start, pairs)
  if start.has_all(next) { start } else { any_steps(start.union(next), pairs) }
}

// Names each edition's closest tie, as in "translation", or "in piece" for a piece's collection.
pub fn ties(cards: [Card], entrant: Author) -> Map<EditionId, Text> {
  same_text =
    linked(cards, [:other_format, :reissue, :retitled], [:other_format, :reissue, :retitled])
  same_work = same_text + linked(cards, [:translation], [:translation])
  to_collection = linked(cards, [:collected_in], [:contains])
  to_piece = linked(cards, [:contains], [:collected_in])
  to_unknown = linked(cards, [:abridges], [:abridges])

  text = any_steps(Set.of([EditionId.isbn(number(0))]), same_text)
  work = any_steps(text, same_work)
  holders = any_steps(one_step(work, to_collection), to_collection)
  pieces = any_steps(one_step(work, to_piece), same_work + to_piece)
  alike = any_steps(one_step(work, namesakes(cards, entrant)), same_work + to_piece)
  unknown = any_steps(one_step(work, to_unknown), same_work + to_piece)
  outward = same_work + to_collection

  closest_first: List<(Text, Editions)> = [
    ("same_text", text),
    ("translation", work),
    ("in same_text", any_steps(one_step(text, to_collection), to_collection)),
    ("in translation", holders),
    ("piece", pieces),
    ("namesake", alike),
    ("unknown_link", unknown),
    ("in other_selection", any_steps(holders, outward)),
    ("in piece", any_steps(pieces, outward)),
    ("in namesake", any_steps(alike, outward)),
    ("in unknown_link", any_steps(unknown, outward)),
  ]

  var closest = Map<EditionId, Text>()
  for (name, editions) in closest_first {
    for edition in editions {
      if not closest.has(edition) { closest[edition] = name }
    }
  }

  closest
}

// Puts the program's answer in the model's terms.
pub fn ties_in(family: Family) -> Map<EditionId, Text> {
  Map.of(
    family,
    each => (
      each.edition.id,
      "{if each.tie.is_collection { "in " } else { "" }}{each.tie.kinship.name}",
    ),
  )
}

// ## What gets looked up

pub type Asked = Set<(Source, Query)>

// These catalogs know an author only by the exact spelling, so that each one has to be asked for.
pub fn Card.answers(self, source: Source, query: Query) -> Bool {
  @source == source and match query {
    :isbn(wanted) => @isbn is some(n) and number(n) == wanted
    :id(id) => "{@id}" == id
    :author(name) => @authors.any(author => author.written == name)
  }
}

pub fn found_by(asked: Asked, cards: [Card]) -> List<Card> {
  cards.filter(card => asked.any(((source, query)) => card.answers(source, query)))
}

fn worth_asking(found: [Card], entrant: Author) -> Asked {
  var asked = Asked(), authors: List<Author> = [entrant]
  for edition, tie in ties(found, entrant) {
    cards = found.filter(card => card.edition() == edition)
    if not tie.starts_with("in ") { authors += cards.flat_map(card => card.authors) }
    if edition is :isbn(wanted) {
      asked.extend([(:national, :isbn(wanted)), (:publishers, :isbn(wanted))])
    }

    if edition is :record(source, id) and cards.is_empty() { asked.add((source, :id(id))) }
  }

  for author in authors.filter(author => author.person is not none) {
    asked.extend([(:national, :author(author.written)), (:publishers, :author(author.written))])
  }

  asked
}

pub fn World.lookups(self) -> Asked {
  var asked = Asked()
  loop {
    wanted = worth_asking(found_by(asked, @cards), @entrant)
    if asked.has_all(wanted) { return asked }
    asked.add_all(wanted)
  }
}
