// Short ways to write the books that tests need. Book n has the ISBN `number(n)` and the id "n".
import ./isbn { Isbn }
import ./records { Record, SentLink, SentRecord, Source }

pub fn number(n: Int) -> Isbn {
  isbn.parse(isbn.with_check_digit("978{n.zero_pad(9)}")) else panic("that's an ISBN")
}

pub fn link(relation: Str, n: Int) -> SentLink { SentLink { relation, id: none, isbn: number(n) } }

pub fn link_by_id(relation: Str, n: Int) -> SentLink {
  SentLink { relation, id: "{n}", isbn: none }
}

pub fn book(
  n: Int,
  title: Str,
  published: Str,
  links: [SentLink] = [],
  author: Str = "Ada Marsh",
) -> SentRecord {
  SentRecord {
    id: "{n}",
    title,
    isbn: number(n),
    authors: [author],
    format: none,
    published,
    links: copy links,
  }
}

pub fn received(national: [SentRecord], publishers: [SentRecord] = []) -> List<Frozen<Record>> {
  national.map(sent => Frozen.of(sent.received_from(Source.national)))
    + publishers.map(sent => Frozen.of(sent.received_from(Source.publishers)))
}
