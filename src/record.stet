// Reads a case's record: the deliveries that its attorneys have accepted. Each acceptance makes a
// new revision, and revision 0 is the empty record.
import error
import ./access { Viewer }
import ./citations { Moves }
import ./conflicts { Versions }
import ./manifests { Manifest, Page, Version }
import ./reissues { Move, Reissue }
import ./stamps { Stamp }
import ./state { Decision, State }
import ./upgrade

pub spec fn revision_count(state: State, viewer: Viewer) -> Int {
  state.revisions.count_in(:under(viewer.case()))
}

pub fn latest_revision(state: State, viewer: Viewer) -> Int {
  claim result == revision_count(state, viewer)

  state.revisions.count_under(viewer.case())
}

pub spec fn saved_manifest(state: State, viewer: Viewer, delivery: Str) -> Manifest? {
  uploaded = try viewer.sees(state.manifests.row((viewer.case(), delivery)))
  upgrade.as_upgraded(state, viewer, delivery, uploaded)
}

// The delivery whose acceptance made this revision.
pub spec fn accepted_at(state: State, viewer: Viewer, revision: Int) -> Manifest? {
  saved_manifest(state, viewer, try viewer.sees(state.revisions.row((viewer.case(), revision))))
}

// The list has each delivery that was accepted up to this revision, and no other.
pub spec fn is_record(state: State, viewer: Viewer, revision: Int, deliveries: [Manifest]) -> Bool {
  (every at: Int {
    if at <= revision and accepted_at(state, viewer, at) is some(delivery) {
      deliveries.has(delivery)
    }
  })
    and every delivery in deliveries {
      any at: Int {
        at <= revision and accepted_at(state, viewer, at) == delivery
      }
    }
}

pub fn manifest(state: State, viewer: Viewer, delivery: Str) -> Manifest {
  claim succeeds == (state.manifests.row((viewer.case(), delivery)) is not none)
  claim if succeeds { saved_manifest(state, viewer, delivery) == result }

  stored = error.found(state.manifests.get((viewer.case(), delivery)))
  upgrade.apply(state, viewer, delivery, viewer.open(stored))
}

// The deliveries that make up this revision, in the order they were accepted.
pub fn accepted(state: State, viewer: Viewer, revision: Int) -> List<Manifest> {
  claim if succeeds { is_record(state, viewer, revision, result) }

  case = viewer.case()
  rows = state.revisions.all().under(case).through((case, revision)).to_list()
  prove every row in rows { row.0.0 == case and row.0.1 <= revision }
  prove every row in rows { identical(state.revisions.row((case, row.0.1)), some(row.1)) }
  prove every at: Int {
    if at <= revision and state.revisions.row((case, at)) is not none {
      any row in rows { row.0.1 == at }
    }
  }

  var deliveries = List<Manifest>()
  for done, (_, id) in rows {
    invariant deliveries.size == done
    invariant every i in 0..done { accepted_at(state, viewer, rows[i].0.1) == deliveries[i] }

    deliveries.push(manifest(state, viewer, viewer.open(id)))
  }

  deliveries
}

// The ids of all the accepted deliveries, in the same order.
pub fn accepted_ids(state: State, viewer: Viewer) -> List<Text> {
  state.revisions.all().under(viewer.case()).values().map(stored => copy viewer.open(stored))
}

// Returns none while the delivery waits for an attorney.
pub fn decision(state: State, viewer: Viewer, delivery: Str) -> Decision? {
  stored = try state.decisions.get((viewer.case(), delivery))
  viewer.open(stored)
}

pub spec fn adopted_at(state: State, viewer: Viewer, stamp: Stamp, revision: Int) -> Version? {
  viewer.sees(state.adoptions.row((viewer.case(), stamp, revision)))
}

// It's the last version that was adopted under the stamp up to this revision, or none if none was.
pub spec fn is_in_force(
  state: State,
  viewer: Viewer,
  stamp: Stamp,
  revision: Int,
  version: Version?,
) -> Bool {
  if version is none {
    return every at: Int {
      at > revision or state.adoptions.row((viewer.case(), stamp, at)) is none
    }
  }

  any last: Int {
    last <= revision and adopted_at(state, viewer, stamp, last) == version and every at: Int {
      if last < at <= revision { state.adoptions.row((viewer.case(), stamp, at)) is none }
    }
  }
}

pub fn version_in_force(state: State, viewer: Viewer, stamp: Stamp, revision: Int) -> Version? {
  claim is_in_force(state, viewer, stamp, revision, result)

  // A proof can't follow `through` on a key of three parts, so this skips later revisions itself.
  for row in state.adoptions.all().under((viewer.case(), stamp)).reversed() {
    invariant every at: Int {
      if at <= revision and state.adoptions.row((viewer.case(), stamp, at)) is not none {
        _rest.rows_left().get((viewer.case(), stamp, at)) is not none
      }
    }

    last = row.key().2
    if last > revision { continue }
    version = viewer.open(row.value())
    prove row.key() == (viewer.case(), stamp, last)
    prove adopted_at(state, viewer, stamp, last) == version
    prove every at: Int {
      if last < at <= revision { state.adoptions.row((viewer.case(), stamp, at)) is none }
    }

    return version
  }

  none
}

// `versions` has what was in force under each of these pages' stamps.
pub spec fn is_standing(
  state: State,
  viewer: Viewer,
  pages: [Page],
  revision: Int,
  versions: Versions,
) -> Bool {
  every page in pages {
    is_in_force(state, viewer, page.stamp, revision, versions.get(page.stamp))
  }
}

pub fn standing(state: State, viewer: Viewer, pages: [Page], revision: Int) -> Versions {
  claim is_standing(state, viewer, pages, revision, result)

  var versions = Map<Stamp, Version>()
  for page in pages {
    if version_in_force(state, viewer, page.stamp, revision) is some(version) {
      versions[page.stamp] = version
    }
  }

  versions
}

// What a delivery reissues of the record at this revision, whose deliveries are `earlier`. An
// acceptance has to save just what its audit showed, so both get it here.
pub fn find_reissues(
  state: State,
  viewer: Viewer,
  revision: Int,
  earlier: [Manifest],
  new: Manifest,
) -> List<Reissue> {
  reissues.find(new, earlier, stamp => version_in_force(state, viewer, stamp, revision))
}

spec fn was_moved_at(state: State, viewer: Viewer, move: Move, revision: Int) -> Bool {
  move.to != move.from.stamp
    and viewer.sees(state.moves.row((viewer.case(), revision))) is some(saved)
    and saved.has(move)
}

pub spec fn was_moved(state: State, viewer: Viewer, move: Move, since: Int) -> Bool {
  any at: Int { at > since and was_moved_at(state, viewer, move, at) }
}

// It has each page under these stamps that a revision after `since` moved, with a stamp that it was
// moved to.
pub spec fn has_moves(
  state: State,
  viewer: Viewer,
  cited: [Stamp],
  since: Int,
  found: Moves,
) -> Bool {
  (every move: Move {
    if cited.has(move.from.stamp) and was_moved(state, viewer, move, since) { found.has(move.from) }
  }) and every from, to in found { was_moved(state, viewer, Move { from, to }, since) }
}

// A case's moves may not all fit in a request's memory, so this reads one revision's at a time.
pub fn moves(state: State, viewer: Viewer, cited: [Stamp], since: Int = 0) -> Moves {
  claim has_moves(state, viewer, cited, since, result)

  case = viewer.case()
  wanted = Set.of(cited)
  var found = Map<Page, Stamp?>()
  for row in state.moves.all().under(case).after((case, since)) {
    invariant every at: Int, move: Move {
      if at > since and cited.has(move.from.stamp) and was_moved_at(state, viewer, move, at) {
        found.has(move.from) or _rest.rows_left().get((case, at)) is not none
      }
    }

    invariant every from, to in found { was_moved(state, viewer, Move { from, to }, since) }

    saved = viewer.open(row.value())
    prove row.key() == (case, row.key().1) and row.key().1 > since
    prove viewer.sees(state.moves.row((case, row.key().1))) == saved
    later = citations.by_page(saved.filter(move => wanted.has(move.from.stamp)))
    prove every from, to in later { was_moved_at(state, viewer, Move { from, to }, row.key().1) }
    citations.add_later(edit found, later)
  }

  found
}

// This revision moved the page to the stamp, and nothing has moved it elsewhere since.
pub spec fn was_last_moved_at(
  state: State,
  viewer: Viewer,
  from: Page,
  to: Stamp,
  at: Int,
) -> Bool {
  was_moved_at(state, viewer, Move { from, to }, at) and every later: Int, other: Stamp? {
    if later >= at and was_moved_at(state, viewer, Move { from, to: other }, later) { other == to }
  }
}

// The pages whose latest move is to one of these stamps.
pub fn moves_to(state: State, viewer: Viewer, stamps: Set<Stamp>) -> Moves {
  claim every from: Page, to: Stamp, at: Int {
    if stamps.has(to) and was_last_moved_at(state, viewer, from, to, at) {
      result.get(from) == some(some(to))
    }
  }

  var found = Map<Page, Stamp?>()
  if stamps.is_empty() { return found }

  case = viewer.case()
  for row in state.moves.all().under(case) {
    invariant every done: Int, left: Int {
      if state.moves.row((case, done)) is not none
          and _rest.rows_left().get((case, done)) is none
          and _rest.rows_left().get((case, left)) is not none {
        done < left
      }
    }

    invariant every from: Page, to: Stamp, at: Int {
      if stamps.has(to) and was_last_moved_at(state, viewer, from, to, at) {
        found.get(from) == some(some(to)) or _rest.rows_left().get((case, at)) is not none
      }
    }

    saved = viewer.open(row.value())
    prove row.key() == (case, row.key().1)
    prove viewer.sees(state.moves.row((case, row.key().1))) == saved
    wanted = saved.filter(move => is_among(move.to, stamps) or found.has(move.from))
    later = citations.by_page(wanted)
    prove every from, to in later { was_moved_at(state, viewer, Move { from, to }, row.key().1) }
    citations.add_later(edit found, later)
  }

  found.retain((_, to) => is_among(to, stamps))
  found
}

fn is_among(to: Stamp?, stamps: Set<Stamp>) -> Bool { to is some(stamp) and stamps.has(stamp) }

pub fn move_count(state: State, viewer: Viewer) -> Int {
  var count = 0
  for row in state.moves.all().under(viewer.case()) { count += viewer.open(row.value()).size }
  count
}
