// Finds the old documents that a delivery brings again under new stamps. It goes by the pages'
// wording alone, since the new index may rename a document, split it or bundle it with others.
// searches.stet looks the wordings up, parts.stet adds earlier deliveries' pages to this one's, and
// placements.stet says where each page went.
import json { Json }
import ./documents { stamp_count, Document }
import ./manifests { Manifest, Page, Scan, Version }
import ./parts { Parts }
import ./placements
import ./searches { Search }
import ./stamps { Range, Stamp }

// `to` is none if the page was changed or left out.
pub data Move { from: Page, to: Stamp? }
pub Move is Json

// `range` and `title` are the old document's. It's `complete` if each of its pages was found again.
pub data Reissue is Json { range: Range, title: Text?, complete: Bool, pages: List<Move> }

// `in_force` gives the version that the earlier deliveries left in force under a stamp.
pub fn find(new: Manifest, earlier: [Manifest], in_force: fn(Stamp) -> Version?) -> List<Reissue> {
  search = Search(new, earlier)
  if search.restamped.is_empty() { return [] }

  documents.assemble(earlier).filter_map(document => {
    Parts { placed, .. } = try parts_if_reissued(document, search)
    listed = Document { ..document, scans: versions_to_list(document, search, in_force) }
    Reissue.of(listed, placements.place(listed, search, placed))
  })
}

// A document is reissued if at least half of its distinctive pages are under new stamps. The
// delivery has to bring one of those, and the rest may have come in earlier parts.
fn parts_if_reissued(document: Document, search: Search) -> Parts? {
  moved = document.scans.filter(scan => search.restamped.has(scan.fingerprint))
  if moved.is_empty() { return none }

  distinctive = document.scans.filter(scan => search.is_distinctive(scan.fingerprint))
  added = parts.add_up(document, distinctive, search)
  if 2 * stamp_count(moved + added.counted) >= stamp_count(distinctive) { added } else { none }
}

// Returns every version of the document's pages, or else just those that aren't in force. A
// delivery that brings again only the latter, as when a conflict is cured by restamping the text
// that lost, says nothing about the versions in force.
fn versions_to_list(
  document: Document,
  search: Search,
  in_force: fn(Stamp) -> Version?,
) -> List<Scan> {
  var set_aside = List<Scan>()
  for versions in document.scans.chunks_by(scan => scan.page.stamp) {
    standing = in_force(versions[0].page.stamp)
    for scan in versions {
      if standing != scan.page.version {
        set_aside.push(scan)
      } else if search.brings_again(scan) {
        return document.scans
      }
    }
  }

  set_aside
}

fn Reissue.of(listed: Document, take pages: List<Move>) -> Reissue {
  found_again = Set.of(pages.filter(move => move.to is not none).map(move => move.from.stamp))
  complete = found_again.size == stamp_count(listed.scans)
  Reissue { range: listed.range, title: listed.title, complete, pages }
}
