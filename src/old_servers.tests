// An imitation of the older builds, which saves deliveries with the fingerprints that they would
// have given them. upgrade.tests then starts today's build on that data.
import json { Json }
import sha256
import server/http
import server/private_rows { Private }
import server/saved_state
import server/saved_state_disk
import server/scenarios { start }
import server/verbs { Verbs }
import ./access
import ./deliveries
import ./fingerprints { Fingerprint }
import ./main
import ./manifests { Fingerprints, IndexEntry, Manifest, Page, Scan }
import ./pages
import ./scenes { Sheet, Team }
import ./state { database, Delivery }

// `words` is what an older build made the page's fingerprint from.
pub data OldSheet { sheet: Sheet, words: Text }
pub data OldParcel is Json { index: List<IndexEntry> = [], pages: List<OldSheet> }

fn OldSheet.fingerprint(self) -> Fingerprint { :words(sha256.sha256(@words)) }

// Saves a delivery as the first builds did, with no row in `refreshed`.
fn upload_as_before(
  caller: http.SignedIn<Text>,
  request: http.Request,
  case: Str,
  sent: OldParcel,
) -> http.Response {
  database.write(request, caller, (state, tx) => {
    viewer = access.writer_for(state, tx, case)
    id = tx.new_id()
    var scans = List<Scan>()
    for page in sent.pages {
      Sheet { stamp: own, text } = page.sheet
      version = pages.keep(edit state, viewer, id, pages.HashedPage(own, text))
      scans.push(Scan { page: Page { stamp: own, version }, fingerprint: page.fingerprint() })
    }

    manifest = Manifest { promised: [], withheld: [], index: sent.index, scans }
    delivery = Delivery {
      title: "Production",
      uploaded_by: tx.user_id,
      uploaded_at: tx.now,
      entry_count: manifest.entry_count(),
    }

    state.manifests.insert((case, id), Private(case, manifest))
    state.deliveries.insert((case, id), Private(case, delivery))
    http.json_of(201, deliveries.summary(state, viewer, id))
  })
}

// Adds the row that the first edition gave each delivery. The pages have to be first versions.
fn refresh_as_before(
  caller: http.SignedIn<Text>,
  request: http.Request,
  case: Str,
  id: Str,
  sent: OldParcel,
) -> http.Response {
  database.write(request, caller, (state, _) => {
    changed: Fingerprints =
      Map.of(sent.pages, page => (Page { stamp: page.sheet.stamp, version: 1 }, page.fingerprint()))
    state.refreshed.insert((case, id, 1), Private(case, changed))
    http.empty(204)
  })
}

fn add_old_routes(edit router: http.Router<Text>) {
  main.add_routes(edit router)
  router.write("POST /cases/:case/old-uploads", upload_as_before)
  router.write("POST /cases/:case/old-refreshes/:id", refresh_as_before)
}

fn serve_as_before() {
  with saved_state.Store = saved_state_disk.open(database) {
    http.serve(
      "127.0.0.1",
      8090,
      http.Config {},
      main.sign_in,
      http.coded_errors,
      add_old_routes,
      store: database.upkeep(),
    )
  }
}

// It's the old build until `start_new_build` restarts it.
fn old_or_new_main() -> u8 {
  if Env.get("BUILD") is not none { return main.main() }

  serve_as_before() catch _ { return 1 }
  0
}

pub fn with_old_server(scene: fn()) { scenarios.run(old_or_new_main, scene) }

pub fn start_new_build() { start(["BUILD=new"]) }

// Returns the delivery's id.
pub fn upload_old_parcel(team: Team, sent: OldParcel) -> Text {
  team.paralegal.post("{team.case}/old-uploads", json.encode(sent)).text_at("id")
}

// The first builds took a stamp for wording if a mark touched it.
pub fn upload_old(team: Team, page: Sheet) -> Text {
  words = page.text.lower_ascii().words().list().join(" ")
  upload_old_parcel(team, OldParcel { pages: [OldSheet { sheet: page, words }] })
}

pub fn refresh_old(team: Team, id: Str, changed: List<OldSheet>) {
  body = json.encode(OldParcel { pages: changed })
  expect team.paralegal.post("{team.case}/old-refreshes/{id}", body).status() == 204
}
