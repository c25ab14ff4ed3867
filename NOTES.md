# Notes

## Open questions about the spec
- **Can a catalog be asked what links to an edition?** The protocol has no such search. So an old anthology that names the book, but lists only its editor, is missed, and the book is eligible with no warning. The same goes for an old edition under a pen name. Only a new kind of search would close that.
- **Should one entry's search count for another?** It doesn't, so that no verdict depends on what else was entered. But two rows of one work can then be eligible and ineligible, if only one of them finds the old edition. They're flagged with each other. Sharing the evidence would make both ineligible.
- **What if two different books have one ISBN?** They're taken for one edition, so a reused ISBN, or a placeholder such as 9999999999, can make a new book ineligible by the other's date or links. The entry only has to match one record's title, and the report shows only the first record's. It could be doubtful instead, but then so would a book that a publisher lists under a working title.
- **Does the entered author have to match?** No, since catalogs write names in too many ways. An entry with the ISBN of someone else's book of the same title is judged as that book, whose author is shown in the citation.
- **Is a late book with an old suspect doubtful?** Yes, though it's ineligible whether or not the suspect is the same work. It could be listed as ineligible, without saying which way.
- **Which catalogs?** The spec names no real service, so both are taken to speak one small JSON protocol, which README.md gives. A real catalog needs an adapter in front of it.
- **What is "this year"?** The current calendar year in UTC, unless the secretary names another year, or a first and last day. Someone who runs it in January for last year's books has to say so.
- **Does a translation count as new?** No. The first appearance is that of the work, in any language.
- **Does a new collection of old pieces count as new?** Prizes differ, so it's doubtful, and the old piece is cited.
- **Is an older book with the same title and the same author the same work, if no catalog links them?** It may be, so the entry is doubtful, and never ineligible for that alone.

## Rules that must always hold
1. Each submission appears in exactly one list.
2. A matching title alone never makes two books the same work.
3. A vague date settles eligibility only when every day it could mean gives the same answer.
4. When the catalogs dispute a date, neither is believed over the other.
5. A catalog that fails to answer can make a book doubtful, but never eligible or ineligible.
6. Two books don't become one work by sharing a collection.
7. Every eligible or ineligible book cites an edition that it certainly appeared in, and whose date bears the verdict out.

## Other rules that a user would notice
- An ISBN is written as its digits, with or without plain hyphens and spaces.
- An entry is doubtful, and cites no edition, if it has no valid ISBN, if neither catalog has its ISBN, or if its search wasn't finished. It's also doubtful if every record of its ISBN has another title.
- A record that a catalog returns for an ISBN is that edition's. If it gives another valid ISBN it's that one's, and counts only as a link's target or a namesake.
- A book that first appears after the prize period is ineligible. One that's announced for later in the period is eligible. A late book is doubtful if a suspected edition may not be late, even if that one is too old.
- A book that appeared earlier in a collection is ineligible. If only another edition of that collection is old enough, it's doubtful, since the contents may have changed.
- Dates for one edition that have a day in common narrow each other down, as 2026 and 2026-03-05 do. Disputed dates could mean any day from the earliest to the latest.
- An edition could be from any day if none of its records has a date, if any has one that can't be read (such as c1998, 0000 or 9999), or if a link names it and no record is found. That keeps a book from being eligible.
- Titles match whatever their case, accents, spaces, punctuation and leading "a", "an" or "the". A subtitle begins at a colon, a semicolon, a dash or a "(". It may be left off, but two different subtitles don't match.
- Authors match whatever the order of their names and any dates of birth, such as "1961-", "b. 1961" or "1961 May 3-". Initials don't match full names.
- Namesakes are looked for only for the work itself. An old story that no link leads to doesn't put a new collection of it in doubt.
- A link that only the other edition has is found by searching for the author's books. So it's missed if that edition doesn't list an author of this work.
- A work that's entered twice is listed twice. Each row is flagged with the other if their searches reach an edition of it in common. An entry that isn't judged on its dates gets no flags.
- Each list is in the order of the file, and names entries by their spreadsheet rows. Empty rows and other columns are ignored. Any other row with the wrong number of cells stops the run, and so does a second title, author or isbn column.
- Each catalog gets four calls at once. A call is tried up to three times, for 10 seconds each. Once 16 lookups in a row have failed, that catalog is taken to be down for the rest of the run.
- A lookup fails if its pages go around in a circle, if ten in a row bring no new record and there are still more, or if there are more than 10,000.
