# Notes

## Open questions
None.

## Rules that must always hold
1. Every page that a cover letter promises is counted exactly once: as received, declared withheld or missing. That holds however many copies came.
2. A promised page that no accepted delivery brought is always on the list to request, and a page that one brought never is. That holds below a series' start too.
3. A replacement never destroys the earlier text.
4. A note always opens the version that it cited, and is flagged once that page is replaced.
5. Two pages with the same stamp and different text always go to the attorney. Nobody and nothing else picks between them.
6. Nobody outside a case's team sees or changes anything in it.
7. An audit lists a stamp as delivered twice just when that delivery had more than one page with it.
8. A case that's within its limits can be audited, and its notes, its requests and what it's owed can be read.
9. A note never names a new stamp whose text in force has other wording without saying so, and the acceptance that brings this about lists the note.
10. If each of a document's pages has one version, with words that no other page has, and at least half come again once, in order, under unused stamps of one series, each of those ends with its new stamp. That's so however they're cut, in whichever order the parts are accepted, and whatever is slipped in or left out, within a case's limits. "Once" means that no page came twice.
11. Each page of a request is counted exactly once, and only a delivery that's accepted after it was recorded can answer or refuse it.
12. A page on the list to request is always in `owed`, once, whatever was asked or withdrawn.
13. A request is never lost, and its ranges and dates never change.
14. A start changes nothing about the pages at or above it, or those of another series, and never adds a page to the list to request.
15. Once a start is taken away, the list to request and `owed` are just as if it had never been set, given the same deliveries and requests.
16. A delivery under unused stamps, whose wording is in force nowhere, changes no mark on a version that's in force.
17. Under a stamp with no series, a number of fewer than four digits always counts as part of the page's wording.
18. Whether two pages have the same wording never depends on which build saved either of them.

## Other rules
- Case, the number's leading zeros and the choice of separator (space, `-`, `_`, `.`, `/`) don't tell stamps apart: `da 12` and `DA12` are shown as `DA-000012`. Where a series is broken by a separator does, and so do its own zeros.
- A stamp that ends in a letter, such as DA-12A, is refused. DA-12.1 is read as page 1 of the series DA-12.
- A series starts at 1 unless an attorney sets its start, so if the lowest stamp is DA-101, then DA-1 to DA-100 are a gap to request. An audit's `gaps` always go from 1.
- A request and an acceptance's `to_request` go by the starts that there are when it's saved.
- A start at 1 gets 200 even if its series has no start, and the case has 100 others.
- For a conflict, any difference in text counts, even a space. The same text again isn't one.
- A page that came is received, even if a letter says that it's withheld.
- Withheld pages are on the list to request, marked as withheld. Below a start, only those that were also promised are.
- A page that an accepted delivery brought isn't requested, even if a later letter promises it and it doesn't come. It's missing in that later audit, and received in the case's ledger.
- A ruling picks the version in force or one in the delivery. An old text that's sent again after it was replaced needs a new ruling.
- An acceptance is refused if another delivery was accepted since the audit that it names.
- A decision is final. Its audit goes on comparing the delivery with the record as it was then, apart from `other_versions`.
- Pending and rejected deliveries count for nothing in the case's ledger, but their pages can be opened and cited. Rejecting a delivery flags no note.
- A citation has to name its version once a page has more than one.
- An acceptance lists the notes that cite a page which it reissued, or any version but the one that it chose for a new or disputed stamp, even one that was replaced earlier. It also lists a note if it rules on a citation's `new_stamp` and leaves other wording in force there, even wording that was in force before. It marks only those citations. A reissue needs no ruling, and the old stamps stay in force.
- A document is reissued if at least half of its pages that are neither blank nor boilerplate come under new stamps with the same wording, apart from case, spacing and the page's own stamp. Wording that's under more than five stamps, in the record or in the delivery, is taken for boilerplate. So photographs and a one-page document that was also edited are missed, and two-page documents that share a cover are flagged.
- The marks beside a page's own stamp count as wording, apart from any of `[]()-_./` that begin or end its word. A page with only its stamp, and marks that touch it, is blank.
- An earlier part's page is in order if it's one of half of the document's pages or more that rise through one series, each in a later delivery than its original. Those keep their stamps in any reissue but a later one, and count toward the half if the audited delivery brings one of them.
- An earlier part's page is in its place, and counts too, if it kept its distance from a page that the audited delivery brings under a new stamp, or is where it would be with all the gaps in the document's numbers closed up. A page isn't found, and doesn't count, if the audited delivery brings only other wording under its new stamp.
- Once half of a document's pages have come again, a delivery that repeats one of them under another new stamp begins a later reissue. Until that has half of the pages in order, or is a reissue by the other rules, a page that comes for the first time still adds to the first one.
- Whatever comes under an unused stamp inside a document's index entry is one of its pages. A part's copy of a page isn't counted a second time there, but a slip sheet with words of its own is one more page to find. A page that the document itself repeats in a later upload may be taken for such a copy.
- Blank pages and boilerplate at a document's start go by its first found page if an earlier part brought that. Any such page is looked for in the audited delivery and in earlier parts, and may be missed where gaps were closed up. One that has several versions is found if any of them is.
- A reissue that leaves out the versions in force still needs half of the whole document, and goes by what was in force before its own rulings. A page that's sent again under its own stamp counts as brought again.
- After an upgrade, an old delivery's audit and a note's `new_stamp_replaced_by` go by today's wording, but the reissues that were saved stay as they are.
- Where index entries overlap, a page belongs to the one that starts last, or else ends first. Of equal ranges, the last accepted counts, and its last entry. A page in no index is a document by itself.
- What came of a request goes by when it was recorded, and not by `sent_on`, which may be any date. So if a page was accepted before its request was recorded, the request is for a better copy.
- A page that comes under a new stamp doesn't answer a request for its old one.
- An answered page is unanswered again if a ruling brings back the version that was in force when the request was recorded.
- A withdrawal is final. The withdrawn request's ledger goes on following the deliveries.
- A case that has 200 requests answers `case_full`, even if the pages aren't owed.
- In `owed`, `next` is the stamp at which the list goes on. An item that has since grown back past that stamp is shown from there, so no page comes twice. A `from` that isn't a stamp gets the start of the list.
- Notes can't be edited. No note, delivery, case or account can be deleted.
- An attorney can't change or remove their own seat, so a case always has one.
- A delivery takes 32 MiB, and 10,000 each of pages, promised ranges, withheld ranges and index entries. Upload a larger one in parts. A page takes 250 kB, a title or a reason 500 bytes, a stamp 64 characters and 12 digits, and a note 10 kB and 50 citations.
- A case takes 32 MB in all of index titles, reasons for withholding and stamps' series. Deliveries that were saved before this limit count as none.
- A case's accepted reissues list at most 2,500,000 pages in all. An acceptance that would pass that is refused. Each part that's reported as a reissue lists its whole document, or all of it that isn't in force.
- A request takes 1 to 1,000 ranges, and a case takes 200 requests, withdrawn or not.
- A case takes 1,000 deliveries, with 250,000 pages, ranges and index entries in all, 5,000 notes and 100 members. A member opens at most 10,000 cases.
