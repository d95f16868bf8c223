// Finds the old documents that a delivery brings again under new stamps. It goes by the pages'
// wording alone, since the new index may rename a document, split it or bundle it with others.
import json { Json }
import ./documents { Document }
import ./fingerprints { Fingerprint }
import ./manifests { Manifest, Page, Scan }
import ./numbers { Number }
import ./stamps { Range, Stamp }

// `to` is none if the page was changed or left out.
pub data Move { from: Page, to: Stamp? }
pub Move is Json

// `range` and `title` are the old document's. It's `complete` if each of its pages was found again.
pub data Reissue is Json { range: Range, title: Text?, complete: Bool, pages: List<Move> }

// Wording that's under more stamps than this, such as a slip sheet's, identifies no document.
const max_copies = 5

// The stamps that each wording is under.
type Places = Map<Fingerprint, Set<Stamp>>

fn places(deliveries: [Manifest]) -> Places {
  var found = Map<Fingerprint, Set<Stamp>>()
  for delivery in deliveries {
    for scan in delivery.scans {
      found.get_or_insert(scan.fingerprint, Set()).add(scan.page.stamp)
    }
  }

  found
}

pub fn find(new: Manifest, earlier: [Manifest]) -> List<Reissue> {
  delivered = places([new])
  var known = places(earlier)
  restamped = new_places(delivered, known)
  if restamped.is_empty() { return [] }

  // Part of a reissue may have come earlier, but not under a stamp that this delivery brings.
  brought = Set.of(new.scans.map(scan => scan.page.stamp))
  for _, edit stamps in known { stamps.retain(stamp => not brought.has(stamp)) }

  documents.assemble(earlier)
    .filter_map(document => as_reissue(document, delivered, restamped, known))
}

// The new stamps of each old wording that's distinctive.
fn new_places(delivered: Places, known: Places) -> Places {
  var found = Map<Fingerprint, Set<Stamp>>()
  for fingerprint, now in delivered {
    before = known.get(fingerprint) else continue
    if fingerprint is :blank or max(before.size, now.size) > max_copies { continue }
    added = now.difference(before)
    if not added.is_empty() { found[fingerprint] = added }
  }

  found
}

// A document is reissued if at least half of its pages that have words are under new stamps.
fn as_reissue(document: Document, delivered: Places, restamped: Places, known: Places) -> Reissue? {
  moved = document.scans.filter(scan => restamped.has(scan.fingerprint))
  rarest = try moved.min_by(scan => restamped[scan.fingerprint].size)
  worded = document.scans.filter(scan => scan.fingerprint is not :blank)
  if 2 * stamp_count(moved) < stamp_count(worded) { return none }

  anchor = Anchor { from: rarest.page.stamp, to: restamped[rarest.fingerprint].keys()[0] }
  pages = follow(document, anchor, delivered, restamped, known)
  found_again = Set.of(pages.filter(move => move.to is not none).map(move => move.from.stamp))
  complete = found_again.size == stamp_count(document.scans)
  Reissue { range: document.range, title: document.title, complete, pages }
}

fn stamp_count(scans: [Scan]) -> Int { Set.of(scans.map(scan => scan.page.stamp)).size }

// A page whose new stamp is known.
data Anchor { from: Stamp, to: Stamp }

// Where another page of the document would be, if it kept its distance from the anchor.
fn Anchor.predict(self, stamp: Stamp) -> Stamp? {
  Stamp { series: @to.series, number: try Number.of(@to.number + stamp.number - @from.number) }
}

// Looks for each page beside the last one that was found, which places even a blank or common one,
// and then anywhere. If the delivery doesn't have it, an earlier one may have put it in its place.
fn follow(
  document: Document,
  take anchor: Anchor,
  delivered: Places,
  restamped: Places,
  known: Places,
) -> List<Move> {
  var moves = List<Move>()
  for Scan { page, fingerprint } in document.scans {
    var to: Stamp? = none
    if anchor.predict(page.stamp) is some(beside) and is_at(delivered, fingerprint, beside) {
      to = beside
    } else if restamped.get(fingerprint) is some(elsewhere) {
      anchor = Anchor { from: page.stamp, to: elsewhere.keys()[0] }
      to = anchor.to
    } else if is_at(delivered, fingerprint, page.stamp) {
      to = page.stamp
    } else if anchor.predict(page.stamp) is some(place) and is_at(known, fingerprint, place) {
      is_old_page = document.range.first <= place <= document.range.last
      if not is_old_page { to = place }
    }

    moves.push(Move { from: page, to })
  }

  moves
}

fn is_at(delivered: Places, fingerprint: Fingerprint, stamp: Stamp) -> Bool {
  delivered.get(fingerprint) is some(found) and found.has(stamp)
}
