// Groups the records of both catalogs into editions, and indexes the links between those.
import time { Date }
import ./dates { Dating, Span }
import ./names { TitleKey }
import ./records { EditionId, Link, Record, Relation }

// An edition has no records if a link names it but neither catalog has it.
pub data Edition { id: EditionId, records: List<Frozen<Record>> }

pub fn Edition.is_called(self, title: TitleKey) -> Bool {
  @records.any(record => record.title_key.matches(title))
}

// Returns none if the record has no date, or one that can't be read.
spec fn stated_days(record: Record) -> Span? { dates.parse(try record.published) }

pub fn Edition.dating(self) -> Dating {
  spec is_unreadable = any record in @records {
    record.published is not none and stated_days(record) is none
  }

  claim if is_unreadable {
    every day: Date { result.days.has(day) }
  }

  claim result.is_disputed == any a in @records {
    any b in @records {
      stated_days(a) is some(earlier) and stated_days(b) is some(later) and earlier.is_before(later)
    }
  }

  // Dates that agree leave just the days that they all allow, which is any day if there are none.
  claim if not result.is_disputed and not is_unreadable {
    every day: Date {
      result.days.has(day) == every record in @records {
        if stated_days(record) is some(days) { days.has(day) }
      }
    }
  }

  // In a dispute, no record is believed over another.
  claim if result.is_disputed {
    every record in @records {
      if stated_days(record) is some(days) {
        result.days.first <= days.first and days.last <= result.days.last
      }
    }
  }

  claim if result.is_disputed and not is_unreadable {
    @records.any(record => stated_days(record)?.first == result.days.first)
      and @records.any(record => stated_days(record)?.last == result.days.last)
  }

  written = @records.filter_map(record => record.published)
  stated = written.filter_map(text => dates.parse(text))

  prove every days in stated {
    any record in @records { stated_days(record) == days }
  }

  prove every record in @records {
    if stated_days(record) is some(days) { stated.has(days) }
  }

  prove (stated.size < written.size) == is_unreadable
  dating = dates.reconcile(stated)

  // A date that can't be read, such as "c1998", may contradict the others in any way.
  if stated.size < written.size { Dating { ..dating, days: dates.any_day() } } else { dating }
}

pub type Shelf {
  records: Map<EditionId, List<Frozen<Record>>> = Map(),
  links: Map<EditionId, List<Link>> = Map(),
  by_title_and_author: Map<(Text, Text), List<Frozen<Record>>> = Map(),
}

spec fn is_under<K: Key, V: Equal>(index: Map<K, List<V>>, key: K, value: V) -> Bool {
  index.get(key) is some(values) and values.has(value)
}

pub spec fn Shelf.has_link(self, origin: EditionId, link: Link) -> Bool {
  is_under(@links, origin, link)
}

pub spec fn Shelf.has_called(self, title: TitleKey, author_key: Text, id: EditionId) -> Bool {
  any spelling in title.spellings {
    @by_title_and_author.get((spelling, author_key)) is some(candidates)
      and any record in candidates {
        record.title_key.matches(title) and record.edition_id() == id
      }
  }
}

// The shelf has all that the records say, and nothing else.
pub fn Shelf.of(all: [Frozen<Record>]) -> Shelf {
  claim every id: EditionId, record: Frozen<Record> {
    result.edition(id).records.has(record) == (all.has(record) and record.edition_id() == id)
  }

  claim every id: EditionId, link: Link {
    result.has_link(id, link) == is_stated(all, id, link, all)
  }

  claim every title: TitleKey, author: Text, id: EditionId {
    result.has_called(title, author, id) == any record in all {
      record.edition_id() == id
        and record.title_key.matches(title)
        and record.author_keys.has(author)
    }
  }

  Shelf {
    records: by_edition(all),
    links: links_by_edition(all),
    by_title_and_author: by_title_and_author(all),
  }
}

fn by_edition(all: [Frozen<Record>]) -> Map<EditionId, List<Frozen<Record>>> {
  claim every id: EditionId, record: Frozen<Record> {
    is_under(result, id, record) == (all.has(record) and record.edition_id() == id)
  }

  var index = Map<EditionId, List<Frozen<Record>>>()
  for at, each in all {
    invariant every id: EditionId, record: Frozen<Record> {
      is_under(index, id, record) == (all[..at].has(record) and record.edition_id() == id)
    }

    // Several searches may have returned the same record.
    index.get_or_insert(each.edition_id(), []).push_unique(each)
  }

  index
}

spec fn is_filed_under(record: Record, key: (Text, Text)) -> Bool {
  record.title_key.spellings.has(key.0) and record.author_keys.has(key.1)
}

fn index_keys(record: Record) -> List<(Text, Text)> {
  claim every key: (Text, Text) { result.has(key) == is_filed_under(record, key) }

  record.title_key.spellings.flat_map(title => record.author_keys.map(author => (title, author)))
}

fn by_title_and_author(all: [Frozen<Record>]) -> Map<(Text, Text), List<Frozen<Record>>> {
  claim every key: (Text, Text), record: Frozen<Record> {
    is_under(result, key, record) == (all.has(record) and is_filed_under(record, key))
  }

  var index = Map<(Text, Text), List<Frozen<Record>>>()
  for at, each in all {
    keys = index_keys(each)
    for done, next in keys {
      invariant every key: (Text, Text), record: Frozen<Record> {
        is_under(index, key, record)
          == ((all[..at].has(record) and is_filed_under(record, key))
            or (record == each and keys[..done].has(key)))
      }

      index.get_or_insert(next, []).push(each)
    }
  }

  index
}

// The edition that a link's target is. A link by id names a record, which may have an ISBN.
spec fn resolved(target: EditionId, all: [Frozen<Record>]) -> EditionId {
  last = all.last() else return target
  if target is :record(source, id) and last.source == source and last.id == id {
    last.edition_id()
  } else {
    resolved(target, all[..all.size - 1])
  }
}

fn editions_by_id(all: [Frozen<Record>]) -> Map<EditionId, EditionId> {
  claim every target: EditionId { (result.get(target) else target) == resolved(target, all) }

  var index = Map<EditionId, EditionId>()
  for record in all {
    index[:record(record.source, record.id)] = record.edition_id()
  }

  index
}

// Whether `written`, which is one of this record's links, gives `origin` this link.
spec fn gives(
  record: Record,
  written: Link,
  origin: EditionId,
  link: Link,
  all: [Frozen<Record>],
) -> Bool {
  near = record.edition_id()
  far = resolved(written.target, all)
  seen_from_far: Relation = match written.relation {
    :collection => :piece
    :piece => :collection
    else => written.relation
  }

  (origin == near and link.target == far and link.relation == written.relation)
    or (origin == far and link.target == near and link.relation == seen_from_far)
}

// Whether one of the records in `stating` gives `origin` this link.
spec fn is_stated(
  stating: [Frozen<Record>],
  origin: EditionId,
  link: Link,
  all: [Frozen<Record>],
) -> Bool {
  any record in stating {
    any written in record.links { gives(record, written, origin, link, all) }
  }
}

fn links_by_edition(all: [Frozen<Record>]) -> Map<EditionId, List<Link>> {
  claim every id: EditionId, link: Link {
    is_under(result, id, link) == is_stated(all, id, link, all)
  }

  edition_of = editions_by_id(all)
  var index = Map<EditionId, List<Link>>()

  // Often only one of two editions names the other, so each link is indexed from both ends.
  for at, each in all {
    invariant every id: EditionId, link: Link {
      is_under(index, id, link) == is_stated(all[..at], id, link, all)
    }

    origin = each.edition_id()
    for done, out in each.links {
      invariant every id: EditionId, link: Link {
        is_under(index, id, link)
          == (is_stated(all[..at], id, link, all)
            or any written in each.links[..done] { gives(each, written, id, link, all) })
      }

      target = edition_of.get(out.target) else out.target
      back = Link { relation: records.reversed(out.relation), target: origin }
      index.get_or_insert(origin, []).push(Link { relation: out.relation, target })
      index.get_or_insert(target, []).push(back)
    }
  }

  index
}

pub fn Shelf.edition(self, id: EditionId) -> Edition {
  Edition { id, records: @records.get(id) else [] }
}

pub fn Shelf.links_from(self, id: EditionId) -> List<Link> {
  claim every link: Link { result.has(link) == @has_link(id, link) }

  @links.get(id) else []
}

pub fn Shelf.editions_called(self, title: TitleKey, author_key: Text) -> List<EditionId> {
  claim every id: EditionId { result.has(id) == @has_called(title, author_key, id) }

  candidates =
    title.spellings.flat_map(spelling => @by_title_and_author.get((spelling, author_key)) else [])
  candidates.filter(record => record.title_key.matches(title)).map(record => record.edition_id())
}
