# Notes

## Open questions
None.

## Rules that must always hold
1. Every page that a cover letter promises is counted exactly once: as received, declared withheld or missing. That holds however many copies came, and an audit lists a stamp as delivered twice just when that delivery had more than one page with it.
2. A promised page that no accepted delivery brought is always on the list to request, even below a series' start, and a page that one brought never is. A page on that list is always in `owed`, once, whatever was asked or withdrawn.
3. A replacement never destroys the earlier text. A note always opens the version that it cited, and is flagged once that page is replaced.
4. Two pages with the same stamp and different text always go to the attorney. Nobody and nothing else picks between them.
5. Nobody outside a case's team sees or changes anything in it.
6. A case that's within its limits can be audited, and its notes, its requests and what it's owed can be read.
7. A note never names a new stamp whose text in force has other wording without saying so, and the acceptance that brings this about lists the note.
8. If each of a document's pages has one version, with words that no other page has, and at least half come again once, in order, under unused stamps of one series, each of those ends with its new stamp. That's so however they're cut, in whichever order the parts are accepted, and whatever is slipped in or left out, within a case's limits. "Once" means that no page came twice.
9. A delivery under unused stamps, whose wording is in force nowhere, changes no mark on a version that's in force.
10. Under a stamp with no series, a number of fewer than four digits always counts as part of the page's wording.
11. Whether two pages have the same wording never depends on which build saved either of them.
12. A request is never lost, and its ranges and dates never change. Each of its pages is counted exactly once, and only a delivery that's accepted after it was recorded can answer or refuse it.
13. A start changes nothing about the pages at or above it, or those of another series, and never adds a page to the list to request. Once it's taken away, that list and `owed` are just as if it had never been set, given the same deliveries and requests.

## Other rules
These are the ones that neither SPEC.md nor README.md gives.

### Deliveries and rulings
- A series' own zeros tell it apart from another, and so does where a separator breaks it.
- For a conflict, any difference in text counts, even a space. An old text that's sent again after it was replaced needs a new ruling.
- A decision is final. Its audit goes on comparing the delivery with the record as it was then, apart from `other_versions`.
- The pages of a pending or rejected delivery can be opened and cited. Rejecting a delivery flags no note.
- Where index entries overlap, a page belongs to the one that starts last, or else ends first. Of equal ranges, the last accepted counts, and its last entry. A page in no index is a document by itself.
- A delivery that was saved before the limit of 32 MB on titles, reasons and series takes up none of it.

### Notes and teams
- An acceptance lists the notes that cite a page which it reissued, or any version but the one that it chose for a new or disputed stamp, even one that was replaced earlier. It also lists a note if it rules on a citation's `new_stamp` and leaves other wording in force there, even wording that was in force before. It marks only those citations.
- No case or account can be deleted.
- An attorney can't change or remove their own seat.

### Reissues
- The marks beside a page's own stamp count as wording, apart from any of `[]()-_./` that begin or end its word. A page with only its stamp, and marks that touch it, is blank.
- An earlier part's page counts toward the half if it's in order or in its place, unless the audited delivery brings only other wording under its new stamp. Then it isn't found at all.
  - It's *in order* if it's one of half of the document's pages or more that rise through one series, each in a later delivery than its original. Those keep their stamps in any reissue but a later one, and count only if the audited delivery brings one of them.
  - It's *in its place* if it kept its distance from a page that the audited delivery brings under a new stamp, or is where it would be with all the gaps in the document's numbers closed up.
- Once half of a document's pages have come again, a delivery that repeats one of them under another new stamp begins a later reissue. Until that has half of the pages in order, or is a reissue by the other rules, a page that comes for the first time still adds to the first one.
- Whatever comes under an unused stamp inside a document's index entry is one of its pages. A part's copy of a page isn't counted a second time there, but a slip sheet with words of its own is one more page to find. A page that the document itself repeats in a later upload may be taken for such a copy.
- Blank pages and boilerplate at a document's start go by its first found page if an earlier part brought that. Any such page is looked for in the audited delivery and in earlier parts, and may be missed where gaps were closed up. One that has several versions is found if any of them is.
- A reissue that leaves out the versions in force still needs half of the whole document, and goes by what was in force before its own rulings. A page that's sent again under its own stamp counts as brought again.

### Requests and starts
- A page that comes under a new stamp doesn't answer a request for its old one.
- A withdrawal is final. The withdrawn request's ledger goes on following the deliveries.
- A case that has 200 requests answers `case_full`, even if the pages aren't owed.
- In `owed`, `next` is the stamp at which the list goes on. An item that has since grown back past that stamp is shown from there, so no page comes twice. A `from` that isn't a stamp gets the start of the list.
- A request and an acceptance's `to_request` go by the starts that there are when it's saved.
- A start at 1 gets 200 even if its series has no start, and the case has 100 others.
