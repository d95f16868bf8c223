// Reads a case's record: the deliveries that its attorneys have accepted. Each acceptance makes a
// new revision, and revision 0 is the empty record.
import error
import ./access { Viewer }
import ./citations { Moves }
import ./conflicts { Versions }
import ./manifests { Manifest, Page, Version }
import ./stamps { Stamp }
import ./state { Decision, State }

pub fn latest_revision(state: State, viewer: Viewer) -> Int {
  state.revisions.count_under(viewer.case())
}

pub fn manifest(state: State, viewer: Viewer, delivery: Str) -> Manifest {
  stored = error.found(state.manifests.get((viewer.case(), delivery)))
  viewer.open(stored)
}

// The deliveries that make up this revision, in the order they were accepted.
pub fn accepted(state: State, viewer: Viewer, revision: Int) -> List<Manifest> {
  case = viewer.case()
  ids = state.revisions.all().under(case).through((case, revision)).values()
  ids.map(id => manifest(state, viewer, viewer.open(id)))
}

// Returns none while the delivery waits for an attorney.
pub fn decision(state: State, viewer: Viewer, delivery: Str) -> Decision? {
  stored = try state.decisions.get((viewer.case(), delivery))
  viewer.open(stored)
}

pub fn version_in_force(state: State, viewer: Viewer, stamp: Stamp, revision: Int) -> Version? {
  case = viewer.case()
  adoptions = state.adoptions.all().under((case, stamp)).through((case, stamp, revision))
  latest = adoptions.reversed().limit(1).values()
  viewer.open(try latest.first())
}

// The versions that were in force under these pages' stamps.
pub fn standing(state: State, viewer: Viewer, pages: [Page], revision: Int) -> Versions {
  var versions = Map<Stamp, Version>()
  for page in pages {
    if version_in_force(state, viewer, page.stamp, revision) is some(version) {
      versions[page.stamp] = version
    }
  }

  versions
}

// The moves of the revisions after `since`.
pub fn moves(state: State, viewer: Viewer, since: Int = 0) -> Moves {
  case = viewer.case()
  rows = state.moves.all().under(case).after((case, since)).values()
  citations.by_page(rows.flat_map(stored => viewer.open(stored)))
}
