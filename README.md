# Discovery Page Range Audit

This is an HTTP service for a defense team that gets its evidence in installments of stamped pages. A paralegal uploads each delivery, and the service checks it for gaps, overlaps, conflicting stamps, withheld ranges and old documents under new numbers. The attorney accepts the delivery, and gets the pages to request and the notes that cite changed pages. The service also tracks the requests that the attorney sends, and what came of them.

Use invented cases: anyone who can reach it may sign up, and its files aren't encrypted. Read the [known limits](#known-limits) before you rely on an audit.

## Running it

    stet build
    tmp/main

It listens on 127.0.0.1:8080 and saves to data/. `HOST`, `PORT` and `DATA` change those, and `HOSTS` lists the names that it answers to. If an older build saved your data, read [Upgrading](#upgrading) first.

## An example

Run these in another shell, against a new server. They need curl and jq. Ann opens a case, which makes her its attorney, and seats Pat as paralegal.

```sh
url=http://127.0.0.1:8080
ann=$(curl -s $url/join --json '{"name": "ann", "password": "a long password"}')
pat=$(curl -s $url/join --json '{"name": "pat", "password": "another long one"}')
as() { token=$(echo "$1" | jq -r .token); to=$2; shift 2; curl -s -H "Authorization: Bearer $token" "$url$to" "$@"; }

doe=/cases/$(as "$ann" /cases --json '{"title": "State v. Doe"}' | jq -r .id)
as "$ann" $doe/team/$(echo "$pat" | jq -r .id) -X PUT --json '{"role": "paralegal"}'
```

Pat uploads a delivery whose cover letter promises five pages. Two come, one is withheld and two are missing. Ann reads its audit and accepts it, which gives her the pages to request.

```sh
first=$(as "$pat" $doe/deliveries --json '{
  "title": "First production",
  "promised": [{"first": "DA-1", "last": "DA-5"}],
  "withheld": [{"range": {"first": "DA-3", "last": "DA-3"}, "reason": "Work product"}],
  "index": [{"range": {"first": "DA-1", "last": "DA-2"}, "title": "Witness statement"}],
  "pages": [{"stamp": "DA-1", "text": "The car was blue."}, {"stamp": "DA-2", "text": "Signed, R. Roe"}]
}' | jq -r .id)
as "$ann" $doe/deliveries/$first | jq -c '.ledger | map_values(.count)'
as "$ann" $doe/deliveries/$first/accept --json '{"revision": 0}' | jq -c '.to_request[]'
```
```text
{"promised":5,"received":2,"withheld":1,"missing":2}
{"range":{"first":"DA-000003","last":"DA-000003"},"count":1,"reason":"withheld"}
{"range":{"first":"DA-000004","last":"DA-000005"},"count":2,"reason":"missing"}
```

Ann writes a note on DA-1, and then that page comes again with other text. The audit shows the conflict, and she rules for version 2. The acceptance lists her note, which still opens the text that she cited.

```sh
note=$(as "$ann" $doe/notes --json '{"text": "Our client drives a red car.", "cites": [{"stamp": "DA-1"}]}' | jq -r .id)
second=$(as "$pat" $doe/deliveries --json '{
  "title": "Correction", "promised": [{"first": "DA-1", "last": "DA-1"}], "index": [],
  "pages": [{"stamp": "DA-1", "text": "The car was red."}]
}' | jq -r .id)
as "$ann" $doe/deliveries/$second | jq -c '{revision, conflicts}'
as "$ann" $doe/deliveries/$second/accept --json '{"revision": 1, "rulings": {"DA-1": 2}}' | jq -c '.affected_notes[] | {text, cites}'
as "$ann" $doe/notes/$note | jq -c .pages
```
```text
{"revision":1,"conflicts":[{"stamp":"DA-000001","in_force":1,"offered":[2]}]}
{"text":"Our client drives a red car.","cites":[{"stamp":"DA-000001","version":1,"replaced_by":2}]}
[{"stamp":"DA-000001","version":1,"text":"The car was blue."}]
```

Ann records that she asked for the three absent pages, and for a better copy of DA-2. The date that she set has passed, so Pat sees that all four are overdue.

```sh
as "$ann" $doe/requests --json '{
  "ranges": [{"first": "DA-2", "last": "DA-5"}], "sent_on": "2020-01-06", "due_on": "2020-01-20"
}' | jq -c '{overdue, outstanding: .ledger.outstanding.count}'
as "$pat" $doe/owed | jq -c '.owed[] | {range, reason, status}'
```
```text
{"overdue":true,"outstanding":4}
{"range":{"first":"DA-000002","last":"DA-000002"},"reason":"better_copy","status":"overdue"}
{"range":{"first":"DA-000003","last":"DA-000003"},"reason":"withheld","status":"overdue"}
{"range":{"first":"DA-000004","last":"DA-000005"},"reason":"missing","status":"overdue"}
```

## Reading the answers

A *stamp* is a series and a number, as in DA-000012. Case, the number's leading zeros and the choice of separator (space, `-`, `_`, `.`, `/`) make no difference, so `da 12` and `DA12` are that stamp too. Each different text that comes under a stamp is kept as a numbered *version*, and the one that the attorney last accepted or ruled for is *in force*.

### An audit

An audit compares a delivery with the *record*, which is the deliveries that were accepted. `revision` counts those. An acceptance names its audit's `revision`, and is refused if another delivery has been accepted since.

| Part | What it has |
|-|-|
| `ledger` | The letter's pages as `received`, `withheld` or `missing`. The reasons given are in `withholdings` |
| `findings` | `gaps` in the case's numbering, overlaps within the delivery (`…_twice`) and with the record (`…_before`), and each way in which the letter, the index and the pages disagree |
| `conflicts` | The stamps that need a ruling, with the version `in_force` and those `offered` |
| `other_versions` | Any further texts under its stamps, as in a delivery that's still pending |
| `reissues` | Old documents that are under new numbers, and where each page went. A page with no `to` was changed or dropped |

`delivered_twice` has each stamp that's on two or more of the delivery's pages, whatever their texts are and whether or not it was promised. It counts a stamp once, however many copies came.

### The list to request

Each range in `to_request` has one of these reasons.

| Reason | What it means |
|-|-|
| `withheld` | A delivery declared it withheld |
| `missing` | A cover letter promised it |
| `indexed` | Only an index lists it |
| `gap` | The numbering skips it without a word |

### A note's marks

A note always opens the versions that it cited. It's `changed` if one of its citations has any of these marks.

| Mark | What it means |
|-|-|
| `replaced_by` | This other version is in force under the cited stamp |
| `reissued` | The page's document came again under new stamps, and the page was `renumbered`, or else `changed_or_dropped` |
| `new_stamp` | A renumbered page went here in its latest reissue |
| `new_stamp_replaced_by` | This version is in force under the new stamp, and has other wording than the cited page. It's the version to open |

## Routes

`POST /join`, `/login` and `/logout` are for accounts, `POST` and `GET /cases` open and list cases, and `GET /healthz` says that it's up. The rest are under `/cases/:case`.

| Route | What it does |
|-|-|
| `GET /team` | Lists the team |
| `PUT`, `DELETE /team/:member` | Seats or removes a colleague, by the id that they got from `/join`. Attorneys only |
| `POST`, `GET /deliveries` | Uploads a delivery, or lists them |
| `GET /deliveries/:id` | Its audit |
| `POST /deliveries/:id/accept` | Takes the audit's `revision`, and `rulings` with a version for each conflict. Returns `to_request`, `affected_notes` and `affected_requests`. Attorneys only |
| `POST /deliveries/:id/reject` | Sets a mistaken upload aside, with a `reason`. Attorneys only |
| `GET /ledger` | The count of all accepted deliveries' pages, the `starts`, and what's still `to_request` |
| `POST /starts` | Says that a series starts at this `stamp`, and returns the case's `starts`. Attorneys only |
| `GET /pages/:stamp` | A page's versions, and which is `in_force` |
| `GET /pages/:stamp/versions/:version` | One version's text |
| `POST`, `GET /notes` | Writes a note, or lists them. `?changed=true` keeps those on changed pages |
| `GET /notes/:id` | A note, with the text that it cited |
| `POST /requests` | Records a request for `ranges`, with `sent_on` and `due_on`. Attorneys only |
| `GET /requests`, `/requests/:id` | What came of the requests. The list has counts but no ranges |
| `POST /requests/:id/withdraw` | Sets a mistaken request aside, with a `reason`, and returns it. Attorneys only |
| `GET /owed` | Each range that's owed, what it is and what came of asking. `?status=` keeps one status |

A list of cases, notes or what's owed that goes on has a `next`, to pass as `?from=`. In a path, send a stamp's slash as `%2F`. An error has a code in `error`, a `message` and often a `field`. Send an `Idempotency-Key` header to make a write to a case safe to retry.

## Requests, and what's owed

A request may ask for pages on the list to request, and for a better copy of any page that's in force. If it has any other page, it gets `not_owed`. Its `ledger` has the pages that it `asked` for, each in the first of these that fits:
- `answered`: a version is in force under its stamp, and it isn't the one that was when the request was recorded.
- `refused`: a delivery that was accepted since then declares it withheld.
- `outstanding`. A request with such a page is `overdue` once `due_on` has passed, in UTC.

**So record a request before you accept the delivery that answers it.** Otherwise it's a request for a better copy. `sent_on` may be any date, and plays no part in this.

An acceptance's `affected_requests` are those whose ledgers it changed. A withdrawn request is still shown, with `withdrawn_because`, but is never overdue and counts only toward the case's limit.

`owed` has the list to request, and each page that you hold and that's unanswered in its latest request. They're in order of stamp, in the longest ranges that agree in all of these. A field with no value is left out.

| Field | What it is |
|-|-|
| `reason` | As in `to_request`, or `better_copy` |
| `document` | The title of the index entry that the page belongs to |
| `withheld_because` | The last reason that an accepted delivery gave for withholding it |
| `promised_by` | The first accepted delivery that promised it |
| `request` | Its last recorded request that isn't withdrawn |
| `status` | `not_asked`, or by that request `refused`, `outstanding` or `overdue` |

## Starting a series at a higher number

A series starts at 1, so if its lowest stamp is DA-101, then DA-1 to DA-100 are a gap to request. If your part of a series begins at DA-40001, send `{"stamp": "DA-40001"}` to `/starts`. The pages below it leave the list to request and `owed`, and a new request for them gets `not_owed`. One that you hold can still be opened, cited and asked for as a better copy.

**A page that an accepted cover letter promised stays on the list until it comes, even below a start.** A start takes off the gaps, and the pages that are indexed or withheld but were never promised.

A later start replaces its series' earlier one, and a start at 1 takes it away. Up to 100 series in a case may have one, even before they've come. A start doesn't change `revision`, an audit, a ledger's counts or a request that's already recorded.

## How a reissue is found

Two pages have the same *wording* if they differ only in case, spacing and their own stamps. A document is *reissued* if at least half of its pages come under new stamps with the same wording. Blank pages and *boilerplate*, which is wording that's under more than five stamps in the record or in the delivery, aren't counted on either side. A reissue needs no ruling, and the old stamps stay in force.

A page's own stamp is left out wherever no letter or digit touches it, as in `Bates #DA-000001`. The words beside it still count. If the stamp has no series, a number of fewer than four digits always counts too, even with a leading zero, as in `01/02/2026` or `09:30`. One of four or five digits is left out only if it has a leading zero or is a word by itself.

Blank pages and boilerplate look alike, so they're placed by the found pages on either side that are neither. If those two moved by different distances, the pages between them all move with the one whose distance finds them all. If both or neither do, they're all changed or dropped. Any other such page is only looked for at the distance of one page nearby.

A reissue lists every version of its document's pages. But if a delivery brings again only versions that aren't in force, blanks and boilerplate apart, it leaves out those that are. So when a conflict is cured by restamping the text that lost, notes on the text that won keep their marks.

A reissue's parts add up. If at least half of a document's pages come again once, in order, under unused stamps of one series, each of those ends with its new stamp, whatever is slipped in or left out and in whichever order the parts are accepted. That needs each page to have one version, with words of its own, and no page to come twice. Other documents' parts add up too, by the rules in NOTES.md. Where two reissues of a document share a page, the earlier isn't a part of the later. So the pages that only the earlier one brought are changed or dropped, unless they're in their places in the later one's numbering.

## Known limits

### A reissue may be missed
An empty `reissues` doesn't show that nothing was reissued.
- A page isn't matched if a fresh scan, an added legend or a leftover old stamp changes its words. A document that has only photographs is missed, and so is a one-page document that was also edited.
- A year, an amount or a case number may be taken for the page's own stamp, if it spells that stamp. So `Case 26-0123` under 000123 isn't matched with the same text under 000523. And under 002500, `Amount paid: 2500` passes for the same wording as `Amount paid:`.
- A reissue whose parts are spread over several series may leave no sign. If six pages come again two at a time, as VOL1, VOL2 and VOL3, no audit has a reissue and no note is flagged.
- The audited delivery must itself bring, under a new stamp, one of the document's pages that counts. So a last part that has only blank pages or boilerplate isn't a reissue, and its pages stay marked as changed or dropped.

### A note may get the wrong mark
- The order of acceptance decides which stamps are new. If you accept a reissue before its original, notes on the reissue are sent back to the old stamps, and those on the original aren't flagged.
- A missing page that comes late can turn a reissue round. If DA-1 to DA-3 were reissued in DB-1 to DB-4, and DA-4 then comes at last, a note on DB-1 is `renumbered` to DA-1.
- A later excerpt can undo a reissue. If a two-page document was renumbered, and its first page then comes alone as an exhibit, the second is `changed_or_dropped` and loses its new stamp.
- A page that's twice in a document can go to the wrong copy after a later part.
- A shift can send a note to the wrong photograph, or lose it, if the photograph comes before the first found page or after the last, or if two shifts cancel out.
- If a delivery that restamps a text which lost also brings one page that's in force, every version that it doesn't bring may be marked as changed or dropped, even one that had a new stamp.
- If two unrelated two-page documents share a cover, the later is taken for a reissue of the earlier.
- A reissue that an older build missed shows in its delivery's audit, but flags no note.

### What's owed may mislead
- A slip sheet takes a withheld page off the list to request, since any page that comes counts as received. You can still ask for a better copy.
- A better photograph never answers its request, since its text is the same. It stays owed, and then overdue, until the whole request is withdrawn.
- A corrected index may not take effect, since a page belongs to the entry that starts last. If a document is corrected to start at DA-13 and not DA-11, `owed` still names it for DA-11 and DA-12.
- A promised correction that doesn't come isn't requested, if an accepted delivery already brought that stamp. It's missing in its own delivery's audit, and received in the case's ledger.
- A request may be overdue with nothing to chase, if it was recorded after its pages were accepted, or if a start has since taken them out of `owed`.

### A stamp may be misread
- `D.A. 12` and `DA-12` are in different series, so their texts aren't compared, and a difference between them isn't a conflict. If a letter promises DA-12 and the page is stamped `D.A. 12`, the audit has DA-000012 as `missing`, D-A-000012 in `delivered_not_promised`, and the lower numbers of D-A in `gaps`. If the letter has the same slip, that gap in a series that you don't know may be the only sign, and page 1 leaves none.
- A stamp that ends in a letter, such as DA-12A, has its whole delivery refused. DA-12.1 is read as page 1 of the series DA-12.

### Room and retries
- A delivery takes 32 MiB, and 10,000 each of pages, promised ranges, withheld ranges and index entries. Upload a larger one in parts. A page takes 250 kB, a title or a reason 500 bytes, and a stamp 64 characters and 12 digits. A note takes 10 kB and 50 citations, and a request 1 to 1,000 ranges.
- A case takes 1,000 deliveries, with 250,000 pages, ranges and index entries in all, and 32 MB of index titles, reasons for withholding and stamps' series. It also takes 5,000 notes, 200 requests and 100 members. A member opens at most 10,000 cases.
- Rejected uploads use up a case's room for good, and so do withdrawn requests.
- A case's accepted reissues list at most 2,500,000 pages in all, and an acceptance that would pass that is refused. Each part that's reported as a reissue lists its whole document, or all of it that isn't in force. So one long document in many parts can use this up, as 30,000 pages in 200 parts do.
- A reply of over 1 MiB can't be had again by a retry, which gets 409 `already_done`. No other route says which notes an acceptance affected, so keep its reply.
- An account's storage has no limit, so anyone who can reach the service can fill its memory or its disk.

## What's proved, and what's tested

The counts of pages, the list to request, conflicts, the keeping of earlier texts and who may see or change a case are proved, as far as the lists below say. Finding reissues is only tested. `stet prove --thorough` checks the proofs, and `stet test --thorough --scripts` runs the tests.

### Proved for every route
These are also checked on every write.
- No route changes or removes a saved text, note, delivery, decision, request or withdrawal.
- Only a case's team adds anything to it, apart from fresh fingerprints for a delivery that an older build saved. Only one of its attorneys decides a delivery, puts a version in force, records or withdraws a request, sets a start, or changes the team, and a change to the team always leaves it an attorney.
- Each new revision takes the next number, and nothing is put in force or marked as reissued under an earlier one.

### Proved for every input
- **Uploads.** A delivery is saved with its letter and index as they were sent, and with as many copies of each stamp as came. Each page is saved as a version whose text has its SHA-256, so different texts under a stamp get different versions. A text that's already saved under its stamp gets the version that it had.
- **Ledgers.** An audit's ledger counts each page that the saved delivery promised exactly once, as received, withheld or missing, whichever is right, and counts no other. Each `count` is the number of pages in its ranges. The case's ledger does the same for all the accepted deliveries, and no others.
- **The list to request.** It has just the pages that the accepted deliveries promised, withheld, indexed or skipped, and didn't bring. Below a start, it has just those that were promised. Each is there once, in order, with the right reason. An acceptance's list counts the delivery that's being accepted, and the acceptance is refused if another has overtaken it.
- **Starts.** Setting a start replaces its own series' start, and changes nothing else that's saved. Saving it is refused just when it would be the 101st. Starts never add a page to the list to request or change a page's reason, and take off only pages that are below their own series' start. Once a start is taken away, each page of its series is listed, and may be requested, just as if there had been none. That the rest of `owed` and an audit's `gaps` don't depend on starts is only tested. So is that a request or an acceptance goes by a start that's set while it's being worked out.
- **Overlaps.** A stamp is in the ranges of `delivered_twice` just when more than one of the delivery's pages has it. The same goes for `promised_twice` and its letter's ranges, and for `indexed_twice` and its index entries.
- **Conflicts.** An audit lists a stamp just when the delivery has two texts for it, or one that differs from the text in force, and it shows each version. An acceptance needs a ruling for each such stamp and no other, for a version that's in force or in the delivery. It puts those versions in force, and the delivery's own under its other stamps. Nothing else changes what's in force.
- **Citing a page.** A citation passes just when it names a version that exists, or names none and there's only one. It's given that version. Putting every citation in the saved note is only tested.
- **Opening a note.** It has the saved text of each version that it cites, and is `changed` just when a citation has one of the marks below. The marks in the list of notes and in the reply to a new note are only tested.
  - `replaced_by` is there just when another version is in force, and names that one.
  - `reissued` is there just when a saved reissue says that the cited version was moved or dropped, and `new_stamp` comes from such a reissue. That it's the latest of several is only tested.
  - `new_stamp_replaced_by` is there just when the version in force under the new stamp has other wording, and names that one.
- **Affected notes.** An acceptance lists each note that cites a version which was ruled against, or a page that its reissues moved or dropped. It also lists a note if it rules on a cited page's latest new stamp, and leaves other wording there. Two things are only tested: that it lists a note on a pending or rejected version when another comes into force with no ruling, and that it lists no other notes.
- **Requests.** A request's pages pass just when each is on the list to request or was brought by an accepted delivery. It's saved with the ranges and dates that were sent, and the record's revision. When it's opened, its ledger counts each of its pages exactly once, as answered, refused or outstanding, whichever is right, and counts no other. A page is outstanding unless a later revision put a version of it in force or declared it withheld. The reply to a new request, the list's counts, `overdue` and withdrawing are only tested.
- **Affected requests.** A request counts as affected just when the acceptance's new versions or withheld ranges move one of its pages in its ledger. Working out which versions are new is only tested. So is making the list, which leaves out withdrawn requests and takes in any that were recorded meanwhile.
- **What's owed.** A reply covers the stamps from `from` up to just before `next`, and has 100 items if it has a `next`. With no `?status=`, each page in that stretch that's on the list to request is there exactly once, whatever was asked or withdrawn. Any other page in it is one that you hold. Each item's `reason` is right. Its `request` and `status`, which better copies are listed, and what `?status=` keeps all follow from each page's latest request. Finding that request, telling whether its date has passed, the other fields and the items' order are only tested.
- **Outsiders.** A case's title, team, deliveries, pages, notes and requests are only opened for a member of its team, or to refresh fingerprints at startup. That an outsider learns nothing from an id, a count or a refusal is only tested.

### Where the proofs stop
- They trust sign-in, the store and SHA-256.
- **Nothing proves that a reissue is found, or that its pages get the right new stamps.** The proofs about notes take the reissues as they were found, so a note that isn't `changed` may still cite a reissued page. [Known limits](#known-limits) has the cases that go wrong.
- **"Other wording" means another fingerprint,** which is a hash of a page's words without its own stamp. Making that from the text is only tested, and the known limits include cases where it's wrong. That it's the same whichever build saved the page is also only tested.
- The proofs for every input are about the steps that a route takes, if they finish. Reading the call, passing each step's result to the next and writing the reply are only tested. So is that a valid call is served.
- Some rest on two facts about the saved data: that no row is ahead of its case's latest revision, and that each digest leads to its own text. It's proved that a new store has both and that every route keeps them. Nothing checks them in files that were saved before these proofs were.

### Only tested
These jobs are tested but not proved: reading stamps, an audit's other findings and `other_versions`, finding reissues and adding up their parts, refreshing old fingerprints, joining neighboring ranges, and surviving races, crashes and disk faults.

Three tests compare the service with a plain model, on generated deliveries that are accepted, rejected or left waiting, on notes that cite several pages, on requests that are recorded and withdrawn, and on starts that are set, moved and taken away. After each step they check every audit, the ledger, the list to request, what's owed, and every page, note and request. Where several new pages have an old one's wording, they let a reissue name any of them. Other tests deal a document's pages to several parts, with pages slipped in and left out, and check that each page ends with its new stamp. Others again draw marks around a stamp, short numbers that spell one, boilerplate, shifts beside photographs, rulings whose losing texts are then restamped, and the fingerprints that older builds may have saved.

The limits on sizes are checked at run time. The scripts in test/ and slow/ fill cases up to the limits on entries, titles, reissues, notes, requests, starts and a page's size, and check that they can still be used. One reissues 120,000 pages in parts. A note looks through all of its case's reissues, and so does an acceptance with a ruling, so at that limit they take a few seconds. In a full case, so do the routes for requests and each page of `owed`, and an acceptance if the case has requests.

## Upgrading

Take a backup first, since an older build refuses the data afterward. The first start on an older build's data reads every page's text once before it listens, so that old pages are matched by today's rules. If it's stopped, the next start goes on from there.

An old delivery's audit and a note's `new_stamp_replaced_by` then go by today's rules for wording, but the reissues that acceptances saved stay as they are. So look over the old audits for any reissue that was missed.
