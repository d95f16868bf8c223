# Reviews

## 2027-01-08, at 2ab2cdc

There are four bugs, all in finding reissues. None was found in starts, ledgers, conflicts, requests or access.

### What was tried
All of it was on the built server, over HTTP.
- 5,000 random deliveries, rulings, starts, requests and withdrawals, with `to_request`, `owed` and `affected_requests` compared against a model written for this review.
- Odd stamps, dates, cursors and page text, two rulings for one stamp, and reissues with attachments, gaps, photographs and parts.
- A stranger, a paralegal, a removed member, another case's ids, and writes repeated under one `Idempotency-Key`.
- Two acceptances, a repeated request and a start at once. Kills while notes were being written lost none that had been answered. A second server on the same data refused to start, and so did one whose journal or table was cut short.
- Cases near 250,000 pages, 250,000 versions of one stamp, 1,000 deliveries, 5,000 notes of 10 kB and 50 citations, pages of 250 kB, and the limit on reissues. The slowest timed call took 3 s.

### Bugs, worst first
Each starts in a new case, and each delivery is accepted before the next comes.

**1. A reissue is missed without warning if a mark such as `#` or `:` touches the page's own stamp.**
- Input: DA-1 comes as `The car was blue.\nBates #DA-000001`, and a note cites it. DA-21 comes as `The car was blue.\nBates #DA-000021`.
- Right: a reissue of DA-1 as DA-21, and the acceptance lists the note. The texts differ only in the page's own stamp, which README.md says makes no difference.
- Seen: `reissues` and `affected_notes` are empty, and the note isn't `changed`. The same happens with `Bates:DA-000001`, `No.DA-000001`, `CONFIDENTIAL-DA-000001`, `DA-000001,` and `*DA-000001*`. `Bates: DA-000001` and `[DA-000001]` work.

**2. A year or an amount is ignored if it equals the page's number, so the same text doesn't match, and different texts do.** These stamps have no series.
- Input: 002026 comes as `Interview of R. Roe on March 3, 2026. The car was blue.`, and a note cites it. 005026 comes with exactly the same text.
- Right: a reissue, and the note is listed, as happens if the old stamp is 002025.
- Seen: no reissue, no affected note, and the note isn't `changed`. The same happens from 000026 to 002026, and to `He had a 9 mm pistol.` from A-9 to A-109. In a three-page document, the unchanged page is marked `changed_or_dropped`.
- It also breaks rule 9. 000007 comes as `Amount paid:`, is cited, and is reissued as 002500. Then 002500 comes as `Amount paid: 2500`, and the attorney rules for that. The note should be listed, with `new_stamp_replaced_by` 2. It isn't listed, and names 002500 with no such mark.

**3. Pages that came unchanged end as `changed_or_dropped` when a document with an attachment and a gap is reissued in parts.**
- Input: the index has DA-1 to DA-8, and an attachment at DA-4 to DA-5. All but DA-6 come, each with different words, and a note cites DA-8. The seven pages come again in order, as DB-1 to DB-5 and then DB-6 to DB-7.
- Right: the note is `renumbered` to DB-7, by rule 10. It is if the seven come in one delivery, or if the index has no attachment.
- Seen: the last audit has no reissue, and the note stays `changed_or_dropped`. It ends so with the parts in the other order too. It also does with no attachment, if DA-6 arrives between the two parts.

**4. After a page is slipped in or left out, a photograph is reported as dropped, or a note is sent to the wrong one.** This takes only one delivery.
- Input: DA-1 to DA-5 are one document: `alpha`, three pages with no text, and `bravo`. A note cites the three. DA-21 to DA-26 come as `alpha`, `new`, three pages with no text, and `bravo`.
- Right: DA-2 to DA-4 go to DA-23 to DA-25. Each kept its distance from `bravo`, and NOTES.md says that a blank page is found there.
- Seen: DA-2 is `changed_or_dropped`. DA-3 and DA-4 are `renumbered` to DA-23 and DA-24, each one photograph too early, with no warning. Likewise, if `alpha`, `bravo`, a blank and `charlie` come again without `bravo`, the blank is `changed_or_dropped`.

### For the owner to decide
README.md or NOTES.md names each of these, and each was seen. They could still hurt a user.
1. **A start doesn't clear pages that a letter promised.** If the letter promises DA-1 to DA-40001, a start at DA-40001 leaves 40,000 pages `missing`, though the ticket says that they're off the list. This is the open question in NOTES.md.
2. **A slip sheet between a reissue's parts loses pages, though rule 10 makes no such exception.** DA-1 to DA-6 come again as DA-21 to DA-23, and then as a slip sheet and DA-25 to DA-27. A note on DA-1 goes from `renumbered` to `changed_or_dropped`. A last part that has only a blank page leaves that page marked so too.
3. **A later excerpt undoes a complete reissue.** DA-1 and DA-2 are renumbered DA-21 and DA-22. The first page alone then comes as EX-1. A note on DA-2 becomes `changed_or_dropped`, and no longer names DA-22.
4. **A page that keeps its old stamp in its text is never matched,** even if the text is exactly the same, as when `blue DA-000001` comes as DA-1 and then as DA-21. Nothing is flagged.
5. **A promised correction that doesn't come isn't requested,** if an earlier delivery brought that stamp. Only that delivery's audit has it as missing.
6. **`D.A. 1` and `DA-1` with different texts aren't a conflict,** and one stamp such as DA-12A has its whole delivery refused.
7. **A request can be `overdue` with nothing to chase:** if it's recorded after its pages were accepted, or if a start has since taken them out of `owed`.
8. **One long document in many parts can use up the limit on reissues.** With 30,000 pages renumbered in 200 parts, accepting the 183rd gets `case_full`.
