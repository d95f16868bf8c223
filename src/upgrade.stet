// Brings the fingerprints that older builds saved up to date, before the server takes a request.
// A request couldn't do this, since a case's texts are too large to read.
import server/private_rows { Private }
import server/rules
import server/store
import ./access
import ./fingerprints
import ./manifests { Fingerprints }
import ./pages
import ./record
import ./state { database, State }

// Each delivery is saved by itself, so a start that's cut short loses little.
pub fn refresh_fingerprints() {
  waiting = store.read_state(database.state(), state => {
    keys = state.deliveries.all().keys()
    keys.filter(((case, id)) => not state.refreshed.has((case, id, fingerprints.edition)))
  })

  if not waiting.is_empty() {
    Log.line("refreshing the fingerprints of {waiting.size} deliveries")
  }

  for (case, id) in waiting {
    changed = store.read_state(database.state(), state => changed_fingerprints(state, case, id))
    database.change(rules.no_caller(), (state, _) => {
      if not state.deliveries.has((case, id)) { panic("a delivery is kept") }
      state.refreshed.insert((case, id, fingerprints.edition), Private(case, changed))
    })
  }
}

// Until the delivery has a row of today's edition, its manifest is read as it was uploaded.
fn changed_fingerprints(state: State, case: Str, id: Str) -> Fingerprints {
  viewer = access.viewer_for_upgrade(case)
  var changed: Fingerprints = Map()
  for scan in record.manifest(state, viewer, id).scans {
    saved = pages.open(state, viewer, scan.page) else panic("a page's text is kept")
    fingerprint = fingerprints.of_page(saved.stamp, saved.text)
    if fingerprint != scan.fingerprint { changed[scan.page] = fingerprint }
  }

  changed
}
