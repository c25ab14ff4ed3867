// What the walk must never do to a book, said in terms of links alone and not of its own steps.
part of works

// Whether `editions` has the target of each link of these kinds from one of its members.
spec fn is_closed(editions: [EditionId], relations: [Relation], shelf: Shelf) -> Bool {
  every id in editions, link: Link {
    if shelf.has_link(id, link) and relations.has(link.relation) { editions.has(link.target) }
  }
}

// Take any `work` that has the entered edition, and that no link between formats, titles or
// languages leads out of. Nothing outside it is taken for the same work, whatever its title and
// whichever collections it shares. Only the collections around it, in `holders`, are also certain.
pub proof fn only_links_make_a_work(
  entered: Isbn,
  author: Str,
  shelf: Shelf,
  work: [EditionId],
  holders: [EditionId],
) {
  require work.has(:isbn(entered)), is_closed(work, [:same_text, :translation], shelf)
  require work.all(id => holders.has(id)), is_closed(holders, [:collection], shelf)

  claim every each in family_of(entered, author, shelf) {
    (if each.tie.is_same_work() { work.has(each.edition.id) })
      and (if each.tie.kinship.is_certain { holders.has(each.edition.id) })
  }

  if walk(entered, author, shelf) returns visits {
    prove every at in 0..visits.size { stays_within(visits[at], work, holders) } by {
      each_visit_stays_within(visits, at, author, shelf, work, holders)
    }
  }
}

spec fn stays_within(visit: Visit, work: [EditionId], holders: [EditionId]) -> Bool {
  (if visit.tie.is_same_work() { work.has(visit.id) })
    and (if visit.tie.kinship.is_certain { holders.has(visit.id) })
}

proof fn each_visit_stays_within(
  visits: [Visit],
  at: Int,
  author: Str,
  shelf: Shelf,
  work: [EditionId],
  holders: [EditionId],
) {
  require 0 <= at < visits.size, work.has(visits[0].id)
  require is_closed(work, [:same_text, :translation], shelf)
  require work.all(id => holders.has(id)), is_closed(holders, [:collection], shelf)
  require every later in 1..visits.size {
    any before in 0..later { leads_to(visits[before], visits[later], author, shelf) }
  }

  decreases at

  claim stays_within(visits[at], work, holders)

  prove every before in 0..at { stays_within(visits[before], work, holders) } by {
    each_visit_stays_within(visits, before, author, shelf, work, holders)
  }
}

// No other format, title or language of the work is taken for less than the work, and no collection
// that contains it for a mere suspect. Whatever else it links to is at least looked at.
pub proof fn links_always_make_a_work(
  entered: Isbn,
  author: Str,
  shelf: Shelf,
  from: Relative,
  link: Link,
) {
  require family_of(entered, author, shelf).has(from),
    from.tie.is_same_work(),
    shelf.has_link(from.edition.id, link)

  claim any each in family_of(entered, author, shelf) {
    each.edition.id == link.target
      and (if link.relation is :same_text | :translation { each.tie.is_same_work() })
      and (if link.relation is :collection { each.tie.kinship.is_certain })
  }

  if from.tie.after(:link(link.relation)) is some(tie) {
    spec to = Visit { id: link.target, tie }
    prove is_linked(Visit { id: from.edition.id, tie: from.tie }, to, shelf)
    prove walk(entered, author, shelf).has(to)
  }
}
