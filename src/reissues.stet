// Finds the old documents that a delivery brings again under new stamps. It goes by the pages'
// wording alone, since the new index may rename a document, split it or bundle it with others.
import json { Json }
import ./documents { Document }
import ./manifests { Manifest, Page, Scan, Version }
import ./numbers { Number }
import ./parts { Duplicate }
import ./searches { Search }
import ./stamps { Range, Stamp }

// `to` is none if the page was changed or left out.
pub data Move { from: Page, to: Stamp? }
pub Move is Json

// `range` and `title` are the old document's. It's `complete` if each of its pages was found again.
pub data Reissue is Json { range: Range, title: Text?, complete: Bool, pages: List<Move> }

// Where later deliveries, this one included, have put a distinctive page's wording.
fn duplicates_of(scan: Scan, search: Search) -> List<Duplicate> {
  Scan { page, fingerprint } = scan
  stamps = search.recorded[fingerprint]
  var found = stamps.filter_map((to, turn) => {
    if turn <= stamps[page.stamp] or search.replaces(fingerprint, to) { return none }
    Duplicate { of: page, to, turn }
  })

  if search.restamped.get(fingerprint) is some(added) {
    found += added.map(to => Duplicate { of: page, to, turn: search.turn })
  }

  found
}

// `in_force` gives the version that the earlier deliveries left in force under a stamp.
pub fn find(new: Manifest, earlier: [Manifest], in_force: fn(Stamp) -> Version?) -> List<Reissue> {
  search = Search(new, earlier)
  if search.restamped.is_empty() { return [] }

  documents.assemble(earlier).filter_map(document => as_reissue(document, search, in_force))
}

// A document is reissued if at least half of its distinctive pages are under new stamps. The
// delivery has to bring one of those, and the rest may have come in earlier parts.
fn as_reissue(document: Document, search: Search, in_force: fn(Stamp) -> Version?) -> Reissue? {
  moved = document.scans.filter(scan => search.restamped.has(scan.fingerprint))
  if moved.is_empty() { return none }

  distinctive = document.scans.filter(scan => search.is_distinctive(scan.fingerprint))
  in_place = parts_in_place(document, search)

  // Pages that came in order keep their stamps, but count only if this delivery adds to them.
  (in_order, is_continued) = parts_in_order(distinctive, search)
  added = distinctive.filter(
    scan => in_place.has(scan.page) or (is_continued and in_order.has(scan.page))
  )
  if 2 * stamp_count(moved + added) < stamp_count(distinctive) { return none }

  var placed = in_order
  for page, to in in_place { placed[page] = to }
  listed = Document { ..document, scans: concerned(document, search, in_force) }
  var pages = follow(listed, first_anchor(listed, moved, search, placed), search, placed)
  place_across_shifts(edit pages, listed, search)
  found_again = Set.of(pages.filter(move => move.to is not none).map(move => move.from.stamp))
  complete = found_again.size == stamp_count(listed.scans)
  Reissue { range: document.range, title: document.title, complete, pages }
}

// A delivery that brings again only versions that aren't in force, as when a conflict is cured by
// restamping the text that lost, says nothing about those that are.
fn concerned(document: Document, search: Search, in_force: fn(Stamp) -> Version?) -> List<Scan> {
  var set_aside = List<Scan>()
  for versions in document.scans.chunks_by(scan => scan.page.stamp) {
    standing = in_force(versions[0].page.stamp)
    for scan in versions {
      if standing != scan.page.version {
        set_aside.push(scan)
      } else if search.brings_again(scan) {
        return document.scans
      }
    }
  }

  set_aside
}

fn stamp_count(scans: [Scan]) -> Int { Set.of(scans.map(scan => scan.page.stamp)).size }

// A way to renumber a document. It adds `shift` to each page's number, or if it closes up the
// document's gaps, to the page's rank among those that came.
data Numbering { series: Text, shift: Int, closes_gaps: Bool }

// The two that would take a page to this stamp.
fn numberings(from: Stamp, rank: Int, to: Stamp) -> [Numbering; 2] {
  [
    Numbering { series: to.series, shift: to.number - from.number, closes_gaps: false },
    Numbering { series: to.series, shift: to.number - rank, closes_gaps: true },
  ]
}

// The distinctive pages that accepted deliveries put in their places, in a numbering that this
// delivery gives the document.
fn parts_in_place(document: Document, search: Search) -> Map<Page, Stamp> {
  var ranks = Map<Stamp, Int>(), in_use = Set<Numbering>()
  for Scan { page, fingerprint } in document.scans {
    if not ranks.has(page.stamp) { ranks[page.stamp] = ranks.size }
    new_stamps = search.restamped.get(fingerprint) else continue
    for to in new_stamps { in_use.extend(numberings(page.stamp, ranks[page.stamp], to)) }
  }

  var placed = Map<Page, Stamp>()
  for Scan { page, fingerprint } in document.scans {
    if not search.is_distinctive(fingerprint) { continue }
    for to, _ in search.recorded[fingerprint] {
      if search.came_earlier(document, fingerprint, to)
          and numberings(page.stamp, ranks[page.stamp], to).any(one => in_use.has(one)) {
        placed[page] = to
      }
    }
  }

  placed
}

// The distinctive pages that kept their order, in this delivery and its earlier parts. Also returns
// whether this delivery has one of them.
fn parts_in_order(distinctive: [Scan], search: Search) -> (Map<Page, Stamp>, Bool) {
  // A part under unused stamps in the document's own index entry has joined its pages. Those
  // aren't more pages to find, and stay where they are.
  var originals = List<Scan>(), joined = Map<Stamp, Page>()
  for _, alike in distinctive.group_by(scan => scan.fingerprint) {
    turns = search.recorded[alike[0].fingerprint]
    first = alike.map(scan => turns[scan.page.stamp]).min()
    for scan in alike {
      if turns[scan.page.stamp] == first {
        originals.push(scan)
      } else {
        joined[scan.page.stamp] = scan.page
      }
    }
  }

  duplicates = originals.flat_map(scan => duplicates_of(scan, search))
  found = parts.add_up(duplicates, stamp_count(originals), search.turn)
  var placed = Map.of(found, one => (one.of, one.to))
  for to in placed.values() {
    if joined.get(to) is some(page) { placed[page] = to }
  }

  (placed, found.any(one => one.turn == search.turn))
}

// A page whose new stamp is known.
data Anchor { from: Stamp, to: Stamp }

// Where another page of the document would be, if it kept its distance from the anchor.
fn Anchor.predict(self, stamp: Stamp) -> Stamp? {
  Stamp { series: @to.series, number: try Number.of(@to.number + stamp.number - @from.number) }
}

// The page by which the document's first ones are placed. If an earlier part began the document,
// the numbering may have shifted since.
fn first_anchor(
  document: Document,
  moved: [Scan],
  search: Search,
  placed: Map<Page, Stamp>,
) -> Anchor {
  for Scan { page, fingerprint } in document.scans {
    if search.restamped.has(fingerprint) { break }
    if placed.get(page) is some(to) { return Anchor { from: page.stamp, to } }
  }

  rarest = moved.min_by(scan => search.restamped[scan.fingerprint].size) else panic("a page moved")
  Anchor { from: rarest.page.stamp, to: search.restamped[rarest.fingerprint][0] }
}

// Looks for each page beside the last one that was found, which places even a blank or common one,
// and then anywhere. If the delivery doesn't have it, an earlier one may have put it in its place.
fn follow(
  document: Document,
  take anchor: Anchor,
  search: Search,
  placed: Map<Page, Stamp>,
) -> List<Move> {
  var moves = List<Move>()
  for Scan { page, fingerprint } in document.scans {
    var to: Stamp? = none
    if anchor.predict(page.stamp) is some(beside) and search.delivers(fingerprint, beside) {
      to = beside
    } else if search.restamped.get(fingerprint) is some(elsewhere) {
      anchor = Anchor { from: page.stamp, to: elsewhere[0] }
      to = anchor.to
    } else if placed.get(page) is some(place) {
      anchor = Anchor { from: page.stamp, to: place }
      to = place
    } else if search.delivers(fingerprint, page.stamp) {
      to = page.stamp
    } else {
      to = anchor.finds(Scan { page, fingerprint }, document, search)
    }

    moves.push(Move { from: page, to })
  }

  moves
}

// Blank pages and boilerplate look alike, so where the numbering shifts between two distinctive
// pages, those between them move only if just one of the two distances finds them all.
fn place_across_shifts(edit moves: List<Move>, document: Document, search: Search) {
  var previous: Anchor? = none, passed = List<Int>()
  for at, scan in document.scans {
    if not search.is_distinctive(scan.fingerprint) {
      passed.push(at)
      continue
    }

    next = Anchor { from: scan.page.stamp, to: moves[at].to else continue }
    if previous is some(last) and last.predict(next.from) != next.to {
      passed.retain(i => last.from < moves[i].from.stamp < next.from)
      between = passed.map(i => document.scans[i])
      fitting = [last, next].filter(anchor => {
        found = between.filter(one => anchor.finds(one, document, search) is not none)
        stamp_count(found) == stamp_count(between)
      })

      for i in passed {
        moves[i].to = if fitting is [only] {
          only.finds(document.scans[i], document, search)
        } else {
          none
        }
      }
    }

    previous = next
    passed.clear()
  }
}

// Where the page is at the anchor's distance, if the delivery or an earlier part has it there.
fn Anchor.finds(self, scan: Scan, document: Document, search: Search) -> Stamp? {
  place = try @predict(scan.page.stamp)
  is_there = search.delivers(scan.fingerprint, place)
    or search.came_earlier(document, scan.fingerprint, place)
  if is_there { place } else { none }
}
