// What the catalogs say about books, and how their JSON is read.
import json { Json }
import ./isbn { Isbn }
import ./names

pub table Source | label: Str {
  national       | "national catalog"
  publishers     | "publishers' database"
}

// Records with the same ISBN are one edition. A record's id only means something in its own
// catalog.
pub type EditionId =
  | isbn(Isbn)
  | record(Source, Text)
  | unreadable_link(Source, Text)  // whatever a broken link in that record was meant to name

// What a link's target is to the edition that has the link.
pub type Relation = same_text | translation | collection | piece | unknown

pub table reversed(relation: Relation) -> Relation {
  :same_text   => :same_text
  :translation => :translation
  :collection  => :piece
  :piece       => :collection
  :unknown     => :unknown
}

// Returns none for a link that's known to lead to another work.
table relation_named(name: Str) -> Relation? {
  "other_format" or "reissue" or "retitled" => :same_text
  "translation"                             => :translation
  "collected_in"                            => :collection
  "contains"                                => :piece
  "series" or "sequel" or "adaptation"      => none
  else                                      => :unknown
}

pub data Link { relation: Relation, target: EditionId }

pub data Record {
  source: Source,
  id: Text,
  isbn: Isbn?,
  title: Text,
  title_key: names.TitleKey,
  authors: List<Text>,
  author_keys: List<Text>,
  format: Text?,
  published: Text?,  // as the catalog wrote it
  links: List<Link>,
}

pub fn Record.edition_id(self) -> EditionId {
  if @isbn is some(number) { :isbn(number) } else { :record(@source, @id) }
}

// One record may come with an ISBN from one lookup, and without it from another. This gives each
// copy that ISBN, so that the record isn't taken for two editions.
pub fn with_known_isbns(all: [Frozen<Record>]) -> List<Frozen<Record>> {
  claim result.size == all.size
  claim every at, record in all {
    result[at] == Frozen.of(Record { ..record, isbn: result[at].isbn })
  }

  claim every at, record in all {
    if record.isbn is none
        and all.any(other => other.key() == record.key() and other.isbn is not none) {
      result[at].isbn is not none
        and all.any(other => other.key() == record.key() and other.isbn == result[at].isbn)
    } else {
      result[at].isbn == record.isbn
    }
  }

  var known = Map<(Source, Text), Isbn>()
  for at, record in all {
    invariant every key, number in known {
      all.any(other => other.key() == key and other.isbn == number)
    }

    invariant every other in all[..at] {
      if other.isbn is not none { known.has(other.key()) }
    }

    if record.isbn is some(number) { known[record.key()] = number }
  }

  all.map(record => {
    if record.isbn is not none { return record }
    Frozen.of(Record { ..record, isbn: known.get(record.key()) })
  })
}

fn Record.key(self) -> (Source, Text) { (@source, @id) }

type Id = Text where not it.is_blank(), "can't be blank"

pub data SentLink is Json { relation: Text, id: Text?, isbn: Text? }

// A record as a catalog sends it.
pub data SentRecord is Json {
  id: Id,
  title: Text,
  isbn: Text?,
  authors: List<Text> = [],
  format: Text?,
  published: Text?,
  links: List<SentLink> = [],
}

fn unless_blank(text: Text?) -> Text? {
  trimmed = (try text).trim()
  if trimmed.is_empty() { none } else { trimmed }
}

pub fn SentRecord.received_from(self, source: Source) -> Record {
  var links = List<Link>()
  for link in @links {
    relation = relation_named(link.relation) else continue
    var targets = List<EditionId>()
    if isbn.parse(link.isbn else "") is some(number) { targets.push(:isbn(number)) }
    if link.id is some(id) and not id.is_blank() { targets.push(:record(source, id)) }

    // A broken link still says that there's another edition, which may be an earlier one.
    if targets.is_empty() { targets.push(:unreadable_link(source, @id)) }
    for target in targets { links.push(Link { relation, target }) }
  }

  Record {
    source,
    id: @id,
    isbn: isbn.parse(@isbn else ""),
    title: @title,
    title_key: names.title_key(@title),
    authors: @authors,
    author_keys: @authors.filter_map(author => names.author_key(author)),
    format: unless_blank(@format),
    published: unless_blank(@published),
    links,
  }
}
