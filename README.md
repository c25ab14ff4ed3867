# Book Prize Eligibility
A command for the secretary of a book prize. It looks each entry up in a national catalog and a publishers' database, follows the links between hardbacks, translations, retitled editions and collections, and finds the work's first appearance. It prints eligible, ineligible and doubtful lists that cite each book's deciding edition, and flags reissues, retitlings and disputed dates.

## Running it
Build it, and try it on the made-up catalogs in demo/:

    stet build
    python3 demo/catalogs.py tmp/main demo/entries.csv --period 2026

Part of what that prints:

    Row 5: "Small Hours" by Dee Okafor, ISBN 9781999000073
      May have been published before the prize period.
      Deciding edition: "Small Hours" by Dee Okafor, hardback, ISBN 9781999000073
        national catalog, record N7: 2025-12
        publishers' database, record P7: 2026-01-08
      Doubt: the records disagree on that edition's date.

For real catalogs, set `CATALOG_URL` and `PUBLISHERS_URL` to their addresses, and run `tmp/main` by itself. The entries are a UTF-8 CSV file with the columns `title`, `author` and `isbn`. The prize period is the current year, unless `--period` gives another, such as `2026`, `2025-10/2026-09` or `2025-10-15/2026-10-14`.

| Exit code | Meaning |
|-|-|
| 0 | The lists are complete. |
| 1 | The lists were printed, but some books are doubtful because a catalog didn't answer. Run it again later. |
| 2 | An argument, a setting or the entries file is wrong. |
| 3 | The lists couldn't be written. |

## What a catalog has to answer
Both are asked `GET /editions` with one of `?isbn=` (13 digits), `?id=` or `?author=`, and answer like this. No match is an empty `editions`, and not a 404. If there's a `next`, the search is repeated with that as `&page=`.

    {"editions": [{"id": "N3", "title": "A Winter Crossing", "isbn": "9781999000035",
                   "authors": ["Cy Voss"], "format": "paperback", "published": "2026-05",
                   "links": [{"relation": "retitled", "id": "N4"}]}],
     "next": "50"}

A record needs only its `id` and `title`. `published` is a year, a month, a day, or a range such as `2025/2026`. Records with the same ISBN are one edition. A link names an `isbn`, or an `id` in the same catalog.

| `relation` | The linked edition is |
|-|-|
| `other_format`, `reissue`, `retitled`, `translation` | the same work, whichever of the two came first |
| `collected_in` | a collection that contains this one |
| `contains` | a piece of this one |
| `series`, `sequel`, `adaptation` | another work, which is ignored |
| anything else | perhaps the same work, which can only make a book doubtful |

## What's proved, and what's only tested
Proved:
- **The lists.** Each entry that was read goes into exactly one list, in the order of the file, and is ruled on its own evidence, which was traced from its own ISBN. Reading the file, handing that evidence to the judging and printing the lists are only tested.
- **The verdicts.** Given the editions that were found and the days that each could have come out on, "eligible" and "ineligible" are true whichever of those days are the real ones. The edition that's cited is no mere suspect, and each of its possible days bears the verdict out.
- **When the dates decide.** If the search was finished and a catalog has the ISBN under the entered title, the dates decide. The book is ineligible if it's certainly in an edition from before the period, or if every edition is from after it. It's eligible if no edition can be from before the period, and it's certainly in one that was out by the end. Any other book is doubtful, even one that could only be too early or too late.
- **An edition's date.** Every one of its records counts. Dates that agree leave just the days that they share. They're disputed exactly when two have no day in common, and then none is ruled out. One that can't be read leaves every day possible. Turning a written date into days, and giving a record the ISBN that it was returned for, are only tested.
- **Which editions are one work.** Among the records that were found, editions are the same work exactly when links between formats, titles or languages join them. A matching title or a shared collection never does it. Only the work and the collections around it are certain.
- **Which editions are suspects.** The walk reaches every piece, namesake, other edition of a collection and target of an unknown link that its steps allow, and no others, and keeps each edition's closest tie. Reading a record and its links from JSON, whether two titles or two authors match, and which of two doubts is the closer, are only tested.
- **What gets looked up.** No book is judged on its dates until its search has asked both catalogs for the ISBN of each edition that was reached, for the entrant's author, and for each author of those editions other than collections. A record that's known only by its id is asked for in its own catalog. Making the calls, and handing each answer to the lookup that it belongs to, are only tested. An edition that none of those lookups returns, such as an anthology that lists only its editor, can still be missed, and the book is then judged without it.
- **Catalogs that fail.** A lookup fails if any of its pages does, and never asks for more than 10,000. A search that's handed a failed lookup ends for good, and makes its book doubtful. Passing the failure from one to the other is only tested, with catalogs that refuse, hang and drop calls.

These proofs are about runs that finish. That the search ends and the program doesn't panic is only tested. It's checked on every call that the editions found for an entry begin with the work itself.

Also only tested: reading ISBNs, the timeouts and retries, the flags and the wording of the report. src/model.tests is a plain model of the whole job. On random catalogs, the tests compare it with the lookups that are made, each edition's tie, and the lists, citations and "Entered twice" flags that are printed. One test runs a thousand entries through the built program.
