// Brings the fingerprints that older builds saved up to date, before the server takes a request.
// A request couldn't do this, since a case's texts are too large to read. This is the only
// module that reads or writes `State.refreshed`.
import server/private_rows { Private }
import server/rules
import server/store
import ./access { Viewer }
import ./fingerprints
import ./manifests { Fingerprints, Manifest }
import ./pages
import ./record
import ./state { database, State }

// A delivery is up to date once it has this row.
fn key_of(case: Str, delivery: Str) -> (Text, Text, Int) { (case, delivery, fingerprints.edition) }

// The fingerprints that take the place of the delivery's own.
spec fn saved_changes(state: State, viewer: Viewer, delivery: Str) -> Fingerprints? {
  viewer.sees(state.refreshed.row(key_of(viewer.case(), delivery)))
}

pub spec fn as_upgraded(
  state: State,
  viewer: Viewer,
  delivery: Str,
  uploaded: Manifest,
) -> Manifest {
  changed = saved_changes(state, viewer, delivery) else return uploaded
  uploaded.refreshed(changed)
}

// Gives a delivery's manifest today's fingerprints. Until the delivery is up to date, it's left as
// it was uploaded.
pub fn apply(state: State, viewer: Viewer, delivery: Str, take uploaded: Manifest) -> Manifest {
  claim result == as_upgraded(state, viewer, delivery, uploaded)

  changed = state.refreshed.get(key_of(viewer.case(), delivery)) else return uploaded
  uploaded.refreshed(viewer.open(changed))
}

// A new upload already has today's fingerprints. Its empty row says so, or the next start would
// read all of its texts again.
pub fn mark_up_to_date(edit state: State, viewer: Viewer, delivery: Str) {
  claim saved_changes(state, viewer, delivery) is some(changed) and changed.is_empty()

  state.refreshed.insert(key_of(viewer.case(), delivery), Private(viewer.case(), Map()))
}

// Each delivery is saved by itself, so a start that's cut short loses little.
pub fn refresh_fingerprints() {
  waiting = store.read_state(database.state(), state => {
    keys = state.deliveries.all().keys()
    keys.filter(((case, id)) => not state.refreshed.has(key_of(case, id)))
  })

  if not waiting.is_empty() {
    Log.line("refreshing the fingerprints of {waiting.size} deliveries")
  }

  for (case, id) in waiting {
    changed = store.read_state(database.state(), state => changed_fingerprints(state, case, id))
    database.change(rules.no_caller(), (state, _) => {
      if not state.deliveries.has((case, id)) { panic("a delivery is kept") }
      state.refreshed.insert(key_of(case, id), Private(case, changed))
    })
  }
}

// The delivery isn't up to date, so this compares with the fingerprints that it was uploaded with.
fn changed_fingerprints(state: State, case: Str, id: Str) -> Fingerprints {
  viewer = access.viewer_for_upgrade(case)
  var changed: Fingerprints = Map()
  for scan in record.manifest(state, viewer, id).scans {
    saved = pages.open(state, viewer, scan.page) else panic("a page's text is kept")
    fingerprint = fingerprints.of_page(saved.stamp, saved.text)
    if fingerprint != scan.fingerprint { changed[scan.page] = fingerprint }
  }

  changed
}
