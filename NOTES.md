# Notes

## Open questions about the spec
- **Which catalogs?** The spec names no real service, so both are taken to speak one small JSON protocol, which README.md gives. A real catalog needs an adapter in front of it.
- **What is "this year"?** The current calendar year in UTC, unless the secretary names another year, or a first and last day. Someone who runs it in January for last year's books has to say so.
- **Does a translation count as new?** No. The first appearance is that of the work, in any language.
- **Does a new collection of old pieces count as new?** Prizes differ, so it's doubtful, and the old piece is cited.
- **Is an older book with the same title and the same author the same work, if no catalog links them?** It may be, so the entry is doubtful, and never ineligible for that alone.

## Rules that must always hold
1. Each submission appears in exactly one list.
2. A matching title alone never makes two books the same work.
3. A vague date settles eligibility only when every day it could mean gives the same answer.
4. When the catalogs dispute a date, neither is believed over the other.
5. A catalog that fails to answer can make a book doubtful, but never eligible or ineligible.
6. Two books don't become one work by sharing a collection.
7. Every eligible or ineligible book cites an edition that it certainly appeared in, and whose date bears the verdict out.
