# Reviews

## 2027-01-08, at 2ab2cdc

There are four bugs, all in finding reissues. None was found in starts, ledgers, conflicts, requests or access.

### What was tried
All of it was on the built server, over HTTP.
- 5,000 random deliveries, rulings, starts, requests and withdrawals, with `to_request`, `owed` and `affected_requests` compared against a model written for this review.
- Odd stamps, dates, cursors and page text, two rulings for one stamp, and reissues with attachments, gaps, photographs and parts.
- A stranger, a paralegal, a removed member, another case's ids, and writes repeated under one `Idempotency-Key`.
- Two acceptances, a repeated request and a start at once. Kills while notes were being written lost none that had been answered. A second server on the same data refused to start, and so did one whose journal or table was cut short.
- Cases near 250,000 pages, 250,000 versions of one stamp, 1,000 deliveries, 5,000 notes of 10 kB and 50 citations, pages of 250 kB, and the limit on reissues. The slowest timed call took 3 s.

### Bugs, worst first
Each starts in a new case, and each delivery is accepted before the next comes.

**1. A reissue is missed without warning if a mark such as `#` or `:` touches the page's own stamp.**
- Input: DA-1 comes as `The car was blue.\nBates #DA-000001`, and a note cites it. DA-21 comes as `The car was blue.\nBates #DA-000021`.
- Right: a reissue of DA-1 as DA-21, and the acceptance lists the note. The texts differ only in the page's own stamp, which README.md says makes no difference.
- Seen: `reissues` and `affected_notes` are empty, and the note isn't `changed`. The same happens with `Bates:DA-000001`, `No.DA-000001`, `CONFIDENTIAL-DA-000001`, `DA-000001,` and `*DA-000001*`. `Bates: DA-000001` and `[DA-000001]` work.

**2. A year or an amount is ignored if it equals the page's number, so the same text doesn't match, and different texts do.** These stamps have no series.
- Input: 002026 comes as `Interview of R. Roe on March 3, 2026. The car was blue.`, and a note cites it. 005026 comes with exactly the same text.
- Right: a reissue, and the note is listed, as happens if the old stamp is 002025.
- Seen: no reissue, no affected note, and the note isn't `changed`. The same happens from 000026 to 002026, and to `He had a 9 mm pistol.` from A-9 to A-109. In a three-page document, the unchanged page is marked `changed_or_dropped`.
- It also breaks rule 9. 000007 comes as `Amount paid:`, is cited, and is reissued as 002500. Then 002500 comes as `Amount paid: 2500`, and the attorney rules for that. The note should be listed, with `new_stamp_replaced_by` 2. It isn't listed, and names 002500 with no such mark.

**3. Pages that came unchanged end as `changed_or_dropped` when a document with an attachment and a gap is reissued in parts.**
- Input: the index has DA-1 to DA-8, and an attachment at DA-4 to DA-5. All but DA-6 come, each with different words, and a note cites DA-8. The seven pages come again in order, as DB-1 to DB-5 and then DB-6 to DB-7.
- Right: the note is `renumbered` to DB-7, by rule 10. It is if the seven come in one delivery, or if the index has no attachment.
- Seen: the last audit has no reissue, and the note stays `changed_or_dropped`. It ends so with the parts in the other order too. It also does with no attachment, if DA-6 arrives between the two parts.

**4. After a page is slipped in or left out, a photograph is reported as dropped, or a note is sent to the wrong one.** This takes only one delivery.
- Input: DA-1 to DA-5 are one document: `alpha`, three pages with no text, and `bravo`. A note cites the three. DA-21 to DA-26 come as `alpha`, `new`, three pages with no text, and `bravo`.
- Right: DA-2 to DA-4 go to DA-23 to DA-25. Each kept its distance from `bravo`, and NOTES.md says that a blank page is found there.
- Seen: DA-2 is `changed_or_dropped`. DA-3 and DA-4 are `renumbered` to DA-23 and DA-24, each one photograph too early, with no warning. Likewise, if `alpha`, `bravo`, a blank and `charlie` come again without `bravo`, the blank is `changed_or_dropped`.

### For the owner to decide
README.md or NOTES.md names each of these, and each was seen. They could still hurt a user.
1. **A start doesn't clear pages that a letter promised.** If the letter promises DA-1 to DA-40001, a start at DA-40001 leaves 40,000 pages `missing`, though the ticket says that they're off the list. This is the open question in NOTES.md.
2. **A slip sheet between a reissue's parts loses pages, though rule 10 makes no such exception.** DA-1 to DA-6 come again as DA-21 to DA-23, and then as a slip sheet and DA-25 to DA-27. A note on DA-1 goes from `renumbered` to `changed_or_dropped`. A last part that has only a blank page leaves that page marked so too.
3. **A later excerpt undoes a complete reissue.** DA-1 and DA-2 are renumbered DA-21 and DA-22. The first page alone then comes as EX-1. A note on DA-2 becomes `changed_or_dropped`, and no longer names DA-22.
4. **A page that keeps its old stamp in its text is never matched,** even if the text is exactly the same, as when `blue DA-000001` comes as DA-1 and then as DA-21. Nothing is flagged.
5. **A promised correction that doesn't come isn't requested,** if an earlier delivery brought that stamp. Only that delivery's audit has it as missing.
6. **`D.A. 1` and `DA-1` with different texts aren't a conflict,** and one stamp such as DA-12A has its whole delivery refused.
7. **A request can be `overdue` with nothing to chase:** if it's recorded after its pages were accepted, or if a start has since taken them out of `owed`.
8. **One long document in many parts can use up the limit on reissues.** With 30,000 pages renumbered in 200 parts, accepting the 183rd gets `case_full`.

## 2027-01-08, second review, at 1f16cb1

There are five more bugs, again all in finding reissues. The code hasn't changed since the review above, so its four still stand.

### What was tried
All of it was on the built server, over HTTP, and where the first review didn't look.
- Reissues that meet a ruling, a late page, boilerplate, repeated wording, a wide index entry or a change of series.
- Cases saved by the builds at 40f77f2 and 8713beb. They opened, took a start, a reissue and a request, and answered just as a new case does.
- Logging out, names that differ in case, paging through 250 cases and 5,000 notes, stamps that resemble a path, and JSON with repeated, misspelled or broken fields.
- Two attorneys removing each other at once, and a note or a rejection racing an acceptance. Each such note was either listed or flagged in its own reply.
- 15 kills during uploads and acceptances, a write that the disk refused, and data reached through a link. Nothing that had been answered was lost, and nothing was half saved.
- 32 MiB uploads of eight kinds of text, 100,000 pages all renumbered, an acceptance that lists 4,990 notes of 10 kB, and notes at the limit on reissues, with up to 16 readers at once. The slowest timed call took under 3 s.

### Bugs, worst first
Each starts in a new case, and each delivery is accepted before the next comes.

**1. A document that's reissued word for word is missed without warning if most of its pages are boilerplate,** such as photographs with a legend, or redacted pages.
- Input: DA-1 to DA-8 are one document: `The car was blue.`, `Signed, R. Roe` and six photographs. Each page's text ends with `CONFIDENTIAL` and its own stamp. A note cites DA-1. The same eight pages come as DA-21 to DA-28.
- Right: a reissue, with the note `renumbered` to DA-21. Every page came under a new stamp with the same wording, and README.md asks for only half. NOTES.md warns that photographs are missed, but not that they hide the report around them. The reissue is found if there are five photographs, or if they have no legend.
- Seen: `reissues` and `affected_notes` are empty, and the note isn't `changed`. The same happens to a document of `statement`, `REDACTED` and `REDACTED`, once four other pages anywhere in the record say `REDACTED`.

**2. When a conflict is cured by restamping one of its texts, the page that stays in force is reported as changed or dropped.**
- Input: DA-1 and DA-2 come as "Police report", and a note cites both. A lab report then comes under the same two stamps, and the attorney rules for the police report. The lab report comes again as DA-3 and DA-4.
- Right: only the lab report's pages move, and the note isn't flagged. The police report is still in force, and none of its pages was changed or sent again.
- Seen: the reissue is titled "Lab report" and is `complete`, but has the police report's pages too, with no `to`. The acceptance lists the note, with both citations `changed_or_dropped`. Sending the police report again doesn't clear that.
- One unindexed page is enough, and it happens whichever text won. It also wipes out a true mark: if the text in force at DA-1 was renumbered DB-1, and the one that lost then comes as DB-2, the note no longer names DB-1.

**3. A missing page that comes late turns a reissue round, and sends notes back to the old stamps.**
- Input: DA-1 to DA-4 are promised and indexed as one document, and DA-4 doesn't come. All four pages come as DB-1 to DB-4, indexed as one document. One note cites DA-1, and another DB-1. DA-4 is still on the list to request, and now comes by itself, with DB-4's text.
- Right: the note on DB-1 isn't flagged. DA-1 came before DB-1, so it can't be that page's new stamp, and the last delivery has neither page.
- Seen: the audit has a `complete` reissue of DB-1 to DB-4 as DA-1 to DA-4, and the acceptance lists the note. DB-1 is then `renumbered` to DA-1, while DA-1 is `renumbered` to DB-1.

**4. A reissue in parts breaks rule 10 if its new stamps are unused ones inside the document's own index entry.**
- Input: the index has DA-1 to DA-20 as one document, and DA-1 to DA-6 come, each with different words. A note cites DA-6. They come again as DA-11 to DA-13, and then as DA-14 to DA-16.
- Right: the note is `renumbered` to DA-16, as it is when the six come in one delivery.
- Seen: the last audit has no reissue, and the note stays `changed_or_dropped`.

**5. If a document has the same page twice and is reissued in parts, a note is moved from the right copy to the wrong one.** The wording there is the same, but its place in the document isn't.
- Input: DA-1 to DA-5 are one document: `a`, `form`, `b`, `form` and `c`. A note cites DA-2. They come again in order, as DA-21 to DA-23 and then DA-24 to DA-25.
- Right: DA-2 stays at DA-22, where it's in its place by NOTES.md.
- Seen: the note names DA-22 after the first part, and DA-24 after the second. The audit has both DA-2 and DA-4 going to DA-24.

### For the owner to decide
These are in addition to the eight above. Each was seen, and follows from README.md or NOTES.md unless it says otherwise.
1. **A reissue in three parts can leave no sign at all.** Nine pages come again in order, three at a time, with one other page after each part, or as VOL1, VOL2 and VOL3. No audit has a reissue, and no note is flagged. README.md warns only that shifted pages are marked as changed or dropped.
2. **The order of acceptance decides which stamps are new.** If an original and its reissue are both pending and the reissue is accepted first, a note on the original isn't flagged, and one on the reissue is sent back to the old stamp.
3. **A slip sheet clears a withheld page.** If DA-2 is declared withheld and comes as `Withheld: privileged`, it's in neither `to_request` nor `owed`.
4. **A better copy of a photograph never answers its request,** since its text is the same. The page stays `overdue` until the whole request is withdrawn.
5. **A corrected index may not take effect.** If B's entry is corrected from DA-11 to DA-20 to start at DA-13, and A's to end at DA-12, `owed` still names B as the `document` of DA-11 and DA-12.
6. **Two unrelated two-page documents that share a cover** leave a note on the first one's second page `changed_or_dropped`.
7. **Rejected uploads use up a case for good.** After 25 of 10,000 pages each were rejected, a one-page delivery got `case_full`.
8. **An acceptance's reply can't be had again if it's over 1 MiB,** as with 1,000 affected notes of 1 kB. A retry under the same `Idempotency-Key` gets 409 `already_done`, and no route says which notes that acceptance affected. This is the server library's limit, and README.md doesn't name it.
