# Book Prize Eligibility
A command for the secretary of a book prize. It looks each entry up in a national catalog and a publishers' database, follows the links between hardbacks, translations, retitled editions and collections, and finds the work's first appearance. It prints eligible, ineligible and doubtful lists that cite each book's deciding edition, and flags reissues, retitlings and disputed dates.

## Running it
Build it, and try it on the made-up catalogs in demo/:

    stet build
    python3 demo/catalogs.py tmp/main demo/entries.csv --period 2026

Part of what that prints:

    Row 5: "Small Hours" by Dee Okafor, ISBN 9781999000073
      May have been published before the prize period.
      Deciding edition: "Small Hours" by Dee Okafor, hardback, ISBN 9781999000073
        national catalog, record N7: 2025-12
        publishers' database, record P7: 2026-01-08
      Doubt: the records disagree on that edition's date.

For real catalogs, set `CATALOG_URL` and `PUBLISHERS_URL` to their addresses, and run `tmp/main` by itself. The entries are a UTF-8 CSV file with the columns `title`, `author` and `isbn`. The prize period is the current year, unless `--period` gives another, such as `2026`, `2025-10/2026-09` or `2025-10-15/2026-10-14`.

| Exit code | Meaning |
|-|-|
| 0 | The lists are complete. |
| 1 | The lists were printed, but some books are doubtful because a catalog didn't answer. Run it again later. |
| 2 | An argument, a setting or the entries file is wrong. |
| 3 | The lists couldn't be written. |

## What a catalog has to answer
Both are asked `GET /editions` with one of `?isbn=` (13 digits), `?id=` or `?author=`, and answer like this. No match is an empty `editions`, and not a 404. If there's a `next`, the search is repeated with that as `&page=`.

    {"editions": [{"id": "N3", "title": "A Winter Crossing", "isbn": "9781999000035",
                   "authors": ["Cy Voss"], "format": "paperback", "published": "2026-05",
                   "links": [{"relation": "retitled", "id": "N4"}]}],
     "next": "50"}

A record needs only its `id` and `title`. `published` is a year, a month, a day, or a range such as `2025/2026`. Records with the same ISBN are one edition. A link names an `isbn`, or an `id` in the same catalog.

| `relation` | The linked edition is |
|-|-|
| `other_format`, `reissue`, `retitled`, `translation` | the same work, whichever of the two came first |
| `collected_in` | a collection that contains this one |
| `contains` | a piece of this one |
| `series`, `sequel`, `adaptation` | another work, which is ignored |
| anything else | perhaps the same work, which can only make a book doubtful |

## What's proved, and what's only tested
Proved:
- Each entry that was read goes into exactly one list. Reading the file and printing the lists are only tested.
- Given the days that each edition could have come out on, "eligible" and "ineligible" are true whichever of those days are the real ones. The edition that's cited is no mere suspect, and each of its possible days bears the verdict out. Turning a written date into days is only tested.
- Dates for one edition are disputed exactly when two of them have no day in common, and then none is ruled out.
- No step from one edition to another makes them the same work by a matching title, turns a suspicion into a certainty, or leads through a collection to its other books. The walk that takes those steps is only tested, against a plain model.
- A search that's handed a failed lookup ends unfinished, and an unfinished search makes its book doubtful. Noticing a failure and passing it on are only tested, with catalogs that refuse, hang and drop calls.

Also only tested: reading ISBNs and records, matching titles and authors, choosing what to look up, and the flags. One test runs a thousand entries through the built program.
