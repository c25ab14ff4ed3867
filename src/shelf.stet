// Groups the records of both catalogs into editions, and indexes the links between those.
import time { Date }
import ./dates { Dating, Span }
import ./names { TitleKey }
import ./records { EditionId, Link, Record }

// An edition has no records if a link names it but neither catalog has it.
pub data Edition { id: EditionId, records: List<Frozen<Record>> }

pub fn Edition.is_called(self, title: TitleKey) -> Bool {
  @records.any(record => record.title_key.matches(title))
}

// Returns none if the record has no date, or one that can't be read.
spec fn stated_days(record: Record) -> Span? { dates.parse(try record.published) }

pub fn Edition.dating(self) -> Dating {
  spec is_unreadable = any record in @records {
    record.published is not none and stated_days(record) is none
  }

  claim if is_unreadable {
    every day: Date { result.days.has(day) }
  }

  claim result.is_disputed == any a in @records {
    any b in @records {
      stated_days(a) is some(earlier) and stated_days(b) is some(later) and earlier.is_before(later)
    }
  }

  // Dates that agree leave just the days that they all allow, which is any day if there are none.
  claim if not result.is_disputed and not is_unreadable {
    every day: Date {
      result.days.has(day) == every record in @records {
        if stated_days(record) is some(days) { days.has(day) }
      }
    }
  }

  // In a dispute, no record is believed over another.
  claim if result.is_disputed {
    every record in @records {
      if stated_days(record) is some(days) {
        result.days.first <= days.first and days.last <= result.days.last
      }
    }
  }

  claim if result.is_disputed and not is_unreadable {
    @records.any(record => stated_days(record)?.first == result.days.first)
      and @records.any(record => stated_days(record)?.last == result.days.last)
  }

  written = @records.filter_map(record => record.published)
  stated = written.filter_map(text => dates.parse(text))
  prove every text in written {
    any record in @records { record.published == text }
  }

  prove every record in @records {
    if record.published is some(text) { written.has(text) }
  }

  prove every days in stated {
    any text in written { dates.parse(text) == days }
  }

  prove every text in written {
    if dates.parse(text) is some(days) { stated.has(days) }
  }

  prove (stated.size < written.size) == any text in written { dates.parse(text) is none }
  prove every days in stated {
    any record in @records { stated_days(record) == days }
  }

  prove every record in @records {
    if stated_days(record) is some(days) { stated.has(days) }
  }

  prove (stated.size < written.size) == is_unreadable
  dating = dates.reconcile(stated)

  // A date that can't be read, such as "c1998", may contradict the others in any way.
  if stated.size < written.size { Dating { ..dating, days: dates.any_day() } } else { dating }
}

pub type Shelf {
  records: Map<EditionId, List<Frozen<Record>>> = Map(),
  links: Map<EditionId, List<Link>> = Map(),
  by_title_and_author: Map<(Text, Text), List<Frozen<Record>>> = Map(),
}

pub fn Shelf.of(all: [Frozen<Record>]) -> Shelf {
  var shelf = Shelf {}
  var edition_of = Map<EditionId, EditionId>()
  for record in all {
    // Several searches may have returned the same record.
    shelf.records.get_or_insert(record.edition_id(), []).push_unique(record)
    edition_of[:record(record.source, record.id)] = record.edition_id()
    for author in record.author_keys {
      shelf.by_title_and_author.get_or_insert((record.title_key.main, author), []).push(record)
    }
  }

  // Often only one of two editions names the other, so each link is indexed from both ends.
  for record in all {
    origin = record.edition_id()
    for link in record.links {
      target = edition_of.get(link.target) else link.target
      back = Link { relation: records.reversed(link.relation), target: origin }
      shelf.links.get_or_insert(origin, []).push(Link { relation: link.relation, target })
      shelf.links.get_or_insert(target, []).push(back)
    }
  }

  shelf
}

pub fn Shelf.edition(self, id: EditionId) -> Edition {
  Edition { id, records: @records.get(id) else [] }
}

pub fn Shelf.links_from(self, id: EditionId) -> List<Link> { @links.get(id) else [] }

pub fn Shelf.editions_called(self, title: TitleKey, author_key: Str) -> List<EditionId> {
  candidates = @by_title_and_author.get((title.main, author_key)) else return []
  candidates.filter(record => record.title_key.matches(title)).map(record => record.edition_id())
}
