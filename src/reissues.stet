// Finds the old documents that a delivery brings again under new stamps. It goes by the pages'
// wording alone, since the new index may rename a document, split it or bundle it with others.
import json { Json }
import ./documents { stamp_count, Document }
import ./manifests { Manifest, Page, Scan, Version }
import ./numbers { Number }
import ./parts { Parts }
import ./searches { Search }
import ./stamps { Range, Stamp }

// `to` is none if the page was changed or left out.
pub data Move { from: Page, to: Stamp? }
pub Move is Json

// `range` and `title` are the old document's. It's `complete` if each of its pages was found again.
pub data Reissue is Json { range: Range, title: Text?, complete: Bool, pages: List<Move> }

// `in_force` gives the version that the earlier deliveries left in force under a stamp.
pub fn find(new: Manifest, earlier: [Manifest], in_force: fn(Stamp) -> Version?) -> List<Reissue> {
  search = Search(new, earlier)
  if search.restamped.is_empty() { return [] }

  documents.assemble(earlier).filter_map(document => as_reissue(document, search, in_force))
}

// A document is reissued if at least half of its distinctive pages are under new stamps. The
// delivery has to bring one of those, and the rest may have come in earlier parts.
fn as_reissue(document: Document, search: Search, in_force: fn(Stamp) -> Version?) -> Reissue? {
  moved = document.scans.filter(scan => search.restamped.has(scan.fingerprint))
  if moved.is_empty() { return none }

  distinctive = document.scans.filter(scan => search.is_distinctive(scan.fingerprint))
  Parts { placed, counted } = parts.add_up(document, distinctive, search)
  if 2 * stamp_count(moved + counted) < stamp_count(distinctive) { return none }

  listed = Document { ..document, scans: concerned(document, search, in_force) }
  var pages = follow(listed, first_anchor(listed, moved, search, placed), search, placed)
  place_across_shifts(edit pages, listed, search)
  found_again = Set.of(pages.filter(move => move.to is not none).map(move => move.from.stamp))
  complete = found_again.size == stamp_count(listed.scans)
  Reissue { range: document.range, title: document.title, complete, pages }
}

// A delivery that brings again only versions that aren't in force, as when a conflict is cured by
// restamping the text that lost, says nothing about those that are.
fn concerned(document: Document, search: Search, in_force: fn(Stamp) -> Version?) -> List<Scan> {
  var set_aside = List<Scan>()
  for versions in document.scans.chunks_by(scan => scan.page.stamp) {
    standing = in_force(versions[0].page.stamp)
    for scan in versions {
      if standing != scan.page.version {
        set_aside.push(scan)
      } else if search.brings_again(scan) {
        return document.scans
      }
    }
  }

  set_aside
}

// A page whose new stamp is known.
data Anchor { from: Stamp, to: Stamp }

// Where another page of the document would be, if it kept its distance from the anchor.
fn Anchor.predict(self, stamp: Stamp) -> Stamp? {
  Stamp { series: @to.series, number: try Number.of(@to.number + stamp.number - @from.number) }
}

// The page by which the document's first ones are placed. If an earlier part began the document,
// the numbering may have shifted since.
fn first_anchor(
  document: Document,
  moved: [Scan],
  search: Search,
  placed: Map<Page, Stamp>,
) -> Anchor {
  for Scan { page, fingerprint } in document.scans {
    if search.restamped.has(fingerprint) { break }
    if placed.get(page) is some(to) { return Anchor { from: page.stamp, to } }
  }

  rarest = moved.min_by(scan => search.restamped[scan.fingerprint].size) else panic("a page moved")
  Anchor { from: rarest.page.stamp, to: search.restamped[rarest.fingerprint][0] }
}

// Looks for each page beside the last one that was found, which places even a blank or common one,
// and then anywhere. If the delivery doesn't have it, an earlier one may have put it in its place.
fn follow(
  document: Document,
  take anchor: Anchor,
  search: Search,
  placed: Map<Page, Stamp>,
) -> List<Move> {
  var moves = List<Move>()
  for Scan { page, fingerprint } in document.scans {
    var to: Stamp? = none
    if anchor.predict(page.stamp) is some(beside) and search.delivers(fingerprint, beside) {
      to = beside
    } else if search.restamped.get(fingerprint) is some(elsewhere) {
      anchor = Anchor { from: page.stamp, to: elsewhere[0] }
      to = anchor.to
    } else if placed.get(page) is some(place) {
      anchor = Anchor { from: page.stamp, to: place }
      to = place
    } else if search.delivers(fingerprint, page.stamp) {
      to = page.stamp
    } else {
      to = anchor.finds(Scan { page, fingerprint }, document, search)
    }

    moves.push(Move { from: page, to })
  }

  moves
}

// Blank pages and boilerplate look alike, so where the numbering shifts between two distinctive
// pages, those between them move only if just one of the two distances finds them all.
fn place_across_shifts(edit moves: List<Move>, document: Document, search: Search) {
  var previous: Anchor? = none, passed = List<Int>()
  for at, scan in document.scans {
    if not search.is_distinctive(scan.fingerprint) {
      passed.push(at)
      continue
    }

    next = Anchor { from: scan.page.stamp, to: moves[at].to else continue }
    if previous is some(last) and last.predict(next.from) != next.to {
      passed.retain(i => last.from < moves[i].from.stamp < next.from)
      between = passed.map(i => document.scans[i])
      fitting = [last, next].filter(anchor => {
        found = between.filter(one => anchor.finds(one, document, search) is not none)
        stamp_count(found) == stamp_count(between)
      })

      for i in passed {
        moves[i].to = if fitting is [only] {
          only.finds(document.scans[i], document, search)
        } else {
          none
        }
      }
    }

    previous = next
    passed.clear()
  }
}

// Where the page is at the anchor's distance, if the delivery or an earlier part has it there.
fn Anchor.finds(self, scan: Scan, document: Document, search: Search) -> Stamp? {
  place = try @predict(scan.page.stamp)
  is_there = search.delivers(scan.fingerprint, place)
    or search.came_earlier(document, scan.fingerprint, place)
  if is_there { place } else { none }
}
