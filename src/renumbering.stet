// Compares each renumbered page with the text that's in force under its new stamp. It goes by the
// fingerprints that were saved with the deliveries, since a case's texts are too large to read.
import ./access { Viewer }
import ./citations { Moves, Rewordings }
import ./conflicts { Versions }
import ./fingerprints { Fingerprint }
import ./manifests { Page, Scan, Version }
import ./record
import ./stamps { Stamp }
import ./state { State }

// A saved delivery brought the page with this wording.
spec fn has_wording(state: State, viewer: Viewer, page: Page, fingerprint: Fingerprint) -> Bool {
  any delivery: Text {
    record.saved_manifest(state, viewer, delivery) is some(saved)
      and saved.scans.has(Scan { page, fingerprint })
  }
}

// `mark` is the version of `other` if the two pages are worded differently, and else none.
spec fn is_mark(state: State, viewer: Viewer, page: Page, other: Page, mark: Version?) -> Bool {
  any cited: Fingerprint, found: Fingerprint {
    has_wording(state, viewer, page, cited)
      and has_wording(state, viewer, other, found)
      and mark == (if cited == found { none } else { some(other.version) })
  }
}

spec fn will_stand(state: State, viewer: Viewer, page: Page, settled: Versions) -> Bool {
  if settled.has(page.stamp) { return settled.get(page.stamp) == page.version }

  record.is_in_force(state, viewer, page.stamp, record.revision_count(state, viewer), page.version)
}

// Each cited page that has a new stamp is marked just when other wording is in force there.
pub spec fn are_right(
  state: State,
  viewer: Viewer,
  cited: [Page],
  moves: Moves,
  settled: Versions,
  found: Rewordings,
) -> Bool {
  every page in cited {
    if moves.get(page) is some(some(stamp)) {
      any other: Page {
        other.stamp == stamp
          and will_stand(state, viewer, other, settled)
          and is_mark(state, viewer, page, other, found.get(page))
      }
    }
  }
}

// `settled` has the versions that an acceptance is about to leave in force.
pub fn rewordings(
  state: State,
  viewer: Viewer,
  cited: [Page],
  moves: Moves,
  settled: Versions = Map(),
) -> Rewordings {
  claim are_right(state, viewer, cited, moves, settled, result)

  revision = record.latest_revision(state, viewer)
  var successors = Map<Page, Page>(), compared = Set<Page>()
  for at, page in cited {
    invariant every done in cited[..at] {
      if moves.get(done) is some(some(_)) { successors.has(done) }
    }

    invariant every done, other in successors {
      moves.get(done) == some(some(other.stamp)) and will_stand(state, viewer, other, settled)
    }

    some(some(stamp)) = moves.get(page) else continue
    in_force = settled.get(stamp) else record.version_in_force(state, viewer, stamp, revision)
    successor = Page { stamp, version: in_force else panic("a new stamp is in the record") }
    compared.add(page)
    compared.add(successor)
    successors[page] = successor
  }

  wordings = read_wordings(state, viewer, compared)
  var found = Map<Page, Version>()
  for page, successor in successors {
    invariant every done, other in successors {
      if _rest.has(done) {
        not found.has(done)
      } else {
        is_mark(state, viewer, done, other, found.get(done))
      }
    }

    if wordings[page] != wordings[successor] { found[page] = successor.version }
  }

  found
}

// The moves that an acceptance reports. They're found for all pages, and not just the cited ones,
// since a note may be written before the acceptance is saved.
pub data Marks { moves: Moves = Map(), rewordings: Rewordings = Map() }

// It reports its own moves, and each earlier one whose new stamp it rules on and leaves with other
// wording.
pub fn marks(
  state: State,
  viewer: Viewer,
  own: Moves,
  ruled: Set<Stamp>,
  settled: Versions,
) -> Marks {
  claim every page, to in own { result.moves.get(page) == some(to) }
  claim are_right(state, viewer, result.moves.keys(), result.moves, settled, result.rewordings)

  // A ruling on a page's new stamp is only passed over if it leaves the same wording there.
  claim every page: Page, stamp: Stamp, at: Int {
    if record.was_last_moved_at(state, viewer, page, stamp, at)
        and ruled.has(stamp)
        and not own.has(page)
        and settled.get(stamp) is some(version) {
      result.moves.get(page) == some(some(stamp))
        or is_mark(state, viewer, page, Page { stamp, version }, none)
    }
  }

  var moves = record.moves_to(state, viewer, ruled)
  citations.add_later(edit moves, own)
  found = rewordings(state, viewer, moves.keys(), moves, settled)
  moves.retain((page, _) => own.has(page) or found.has(page))
  Marks { moves, rewordings: found }
}

// It reads one delivery at a time, and just those in which these pages first came.
fn read_wordings(state: State, viewer: Viewer, pages: Set<Page>) -> Map<Page, Fingerprint> {
  claim every page, fingerprint in result { has_wording(state, viewer, page, fingerprint) }

  var wordings = Map<Page, Fingerprint>()
  for delivery in first_deliveries(state, viewer, pages) {
    manifest = record.manifest(state, viewer, delivery) catch _ { panic("a delivery is kept") }
    for scan in manifest.scans {
      if pages.has(scan.page) { wordings[scan.page] = scan.fingerprint }
    }
  }

  wordings
}

fn first_deliveries(state: State, viewer: Viewer, pages: Set<Page>) -> Set<Text> {
  var found = Set<Text>()
  for stamp in Set.of(pages.map(page => page.stamp)) {
    for row in state.origins.all().under((viewer.case(), stamp)) {
      origin = viewer.open(row.value())
      if pages.has(Page { stamp, version: origin.version }) { found.add(origin.delivery) }
    }
  }

  found
}
