// Groups the records of both catalogs into editions, and indexes the links between those.
import ./dates { Dating }
import ./names { TitleKey }
import ./records { EditionId, Link, Record }

// An edition has no records if a link names it but neither catalog has it.
pub data Edition { id: EditionId, records: List<Frozen<Record>> }

pub fn Edition.is_called(self, title: TitleKey) -> Bool {
  @records.any(record => record.title_key.matches(title))
}

pub fn Edition.dating(self) -> Dating {
  written = @records.filter_map(record => record.published)
  stated = written.filter_map(text => dates.parse(text))
  dating = dates.reconcile(stated)

  // A date that can't be read, such as "c1998", may contradict the others in any way.
  if stated.size < written.size { Dating { ..dating, days: dates.any_day() } } else { dating }
}

pub type Shelf {
  records: Map<EditionId, List<Frozen<Record>>> = Map(),
  links: Map<EditionId, List<Link>> = Map(),
  by_title_and_author: Map<(Text, Text), List<Frozen<Record>>> = Map(),
}

pub fn Shelf.of(all: [Frozen<Record>]) -> Shelf {
  var shelf = Shelf {}
  var edition_of = Map<EditionId, EditionId>()
  for record in all {
    // Several searches may have returned the same record.
    shelf.records.get_or_insert(record.edition_id(), []).push_unique(record)
    edition_of[:record(record.source, record.id)] = record.edition_id()
    for author in record.author_keys {
      shelf.by_title_and_author.get_or_insert((record.title_key.main, author), []).push(record)
    }
  }

  // Often only one of two editions names the other, so each link is indexed from both ends.
  for record in all {
    origin = record.edition_id()
    for link in record.links {
      target = edition_of.get(link.target) else link.target
      back = Link { relation: records.reversed(link.relation), target: origin }
      shelf.links.get_or_insert(origin, []).push(Link { relation: link.relation, target })
      shelf.links.get_or_insert(target, []).push(back)
    }
  }

  shelf
}

pub fn Shelf.edition(self, id: EditionId) -> Edition {
  Edition { id, records: @records.get(id) else [] }
}

pub fn Shelf.links_from(self, id: EditionId) -> List<Link> { @links.get(id) else [] }

pub fn Shelf.editions_called(self, title: TitleKey, author_key: Str) -> List<EditionId> {
  candidates = @by_title_and_author.get((title.main, author_key)) else return []
  candidates.filter(record => record.title_key.matches(title)).map(record => record.edition_id())
}
