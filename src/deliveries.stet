// The routes that take a delivery in, and list those that have come.
import error
import json { Json }
import server/http { Created, Reply, Request, Response, SignedIn }
import server/private_rows { Private }
import server/verbs { Verbs }
import ./access { Viewer }
import ./manifests { IndexEntry, Label, Manifest, Page, Scan, Withholding }
import ./pages { HashedPage }
import ./record
import ./stamps { Range, Stamp }
import ./state { database, Delivery, PageText, State }
import ./upgrade

const max_list_size = 10_000
const max_case_deliveries = 1_000
const max_case_entries = 250_000
const max_case_name_bytes = 32_000_000

pub fn add_routes(edit router: http.Router<Text>) {
  router.read("GET /cases/:case/deliveries", list)
  router.with(http.Options { max_body: 32 << 20, memory: 512 << 20, cpu: 5s }, group => {
    group.write("POST /cases/:case/deliveries", upload)
  })
}

data UploadedPage { stamp: Stamp, text: PageText }

data Upload is Json {
  title: Label,
  promised: List<Range> where it.size <= max_list_size,
  withheld: List<Withholding> where it.size <= max_list_size = [],
  index: List<IndexEntry> where it.size <= max_list_size,
  pages: List<UploadedPage> where it.size <= max_list_size,
}

pub type Status = pending | accepted | rejected

pub data Summary is Json {
  id: Text,
  title: Text,
  uploaded_by: Text,
  uploaded_at: Moment,
  status: Status = :pending,
  decided_by: Text? = none,
  decided_at: Moment? = none,
  rejected_because: Text? = none,
}

pub fn summary(state: State, viewer: Viewer, id: Str) -> Summary {
  stored = error.found(state.deliveries.get((viewer.case(), id)))
  Delivery { title, uploaded_by, uploaded_at, .. } = viewer.open(stored)
  pending = Summary { id, title, uploaded_by, uploaded_at }
  decision = record.decision(state, viewer, id) else return pending
  decided = Summary { ..pending, decided_by: decision.attorney, decided_at: decision.at }
  match decision.verdict {
    :accepted(_) => Summary { ..decided, status: :accepted }
    :rejected(reason) => Summary { ..decided, status: :rejected, rejected_because: reason }
  }
}

fn upload(caller: SignedIn<Text>, request: Request, case: Str, sent: Upload) -> Response {
  hashed = request.compute(() => hash(sent.pages))
  database.write(request, caller, (state, tx) => {
    viewer = access.writer_for(state, tx, case)
    id = tx.new_id()
    manifest = save_manifest(edit state, viewer, id, sent, hashed)
    delivery = Delivery {
      title: sent.title,
      uploaded_by: tx.user_id,
      uploaded_at: tx.now,
      entry_count: manifest.entry_count(),
      name_bytes: manifest.name_bytes(),
    }

    check_room(state, viewer, delivery)
    state.deliveries.insert((case, id), Private(case, delivery))
    Created(summary(state, viewer, id)).respond()
  })
}

fn hash(uploaded: [UploadedPage]) -> List<HashedPage> {
  claim result.size == uploaded.size
  claim every i, page in uploaded {
    result[i].stamp == page.stamp and result[i].text == page.text
  }

  uploaded.map(page => HashedPage(page.stamp, page.text))
}

// Saves the letter, the index and the pages, and returns what was saved.
fn save_manifest(
  edit state: State,
  viewer: Viewer,
  id: Str,
  sent: Upload,
  hashed: [HashedPage],
) -> Manifest {
  claim record.saved_manifest(state, viewer, id) == result
  claim result.promised == sent.promised
    and result.withheld == sent.withheld
    and result.index == sent.index

  // No copy of a page is lost or added.
  claim every stamp: Stamp {
    result.scans.count(scan => scan.page.stamp == stamp)
      == hashed.count(page => page.stamp == stamp)
  }

  // Each page is saved as a version that has its text, so pages with different texts have different
  // versions. That goes by SHA-256.
  claim if pages.are_origins_right(old state, viewer) {
    every page in hashed {
      any scan in result.scans {
        scan.page.stamp == page.stamp and pages.has_digest(state, viewer, scan.page, page.digest)
      }
    }
  }

  claim every other: Viewer {
    if pages.are_origins_right(old state, other) { pages.are_origins_right(state, other) }
  }

  var scans = List<Scan>()
  for at, page in hashed {
    invariant every other: Viewer {
      if pages.are_origins_right(old state, other) { pages.are_origins_right(state, other) }
    }

    invariant scans.size == at
    invariant if pages.are_origins_right(old state, viewer) {
      every i in 0..at {
        scans[i].page.stamp == hashed[i].stamp
          and pages.has_digest(state, viewer, scans[i].page, hashed[i].digest)
      }
    }

    invariant every stamp: Stamp {
      scans.count(scan => scan.page.stamp == stamp)
        == hashed[..at].count(done => done.stamp == stamp)
    }

    version = pages.keep(edit state, viewer, id, page)
    scans.push(Scan { page: Page { stamp: page.stamp, version }, fingerprint: page.fingerprint })
  }

  scans.sort_by(scan => scan.page)
  manifest = Manifest { promised: sent.promised, withheld: sent.withheld, index: sent.index, scans }
  state.manifests.insert((viewer.case(), id), Private(viewer.case(), manifest))
  upgrade.mark_up_to_date(edit state, viewer, id)
  manifest
}

// An audit reads all of a case's manifests, so this bounds its time and memory.
fn check_room(state: State, viewer: Viewer, new: Delivery) {
  earlier = state.deliveries.all().under(viewer.case()).values()
  used = earlier.sum(stored => viewer.open(stored).entry_count)
  if earlier.size >= max_case_deliveries or used + new.entry_count > max_case_entries {
    fail error.conflict(
      "a case holds {max_case_deliveries} deliveries, and {max_case_entries} pages and ranges",
      code: "case_full",
    )
  }

  used_bytes = earlier.sum(stored => viewer.open(stored).name_bytes)
  if used_bytes + new.name_bytes > max_case_name_bytes {
    fail error.conflict(
      "a case holds {max_case_name_bytes} bytes of index titles, reasons and stamps' series",
      code: "case_full",
    )
  }
}

data DeliveryList is Json { deliveries: List<Summary> }

fn list(caller: SignedIn<Text>, request: Request, case: Str) -> DeliveryList {
  database.read(request, state => {
    viewer = access.viewer_for(state, caller, case)
    keys = state.deliveries.all().under(case).keys()
    DeliveryList { deliveries: keys.map(((_, id)) => summary(state, viewer, id)) }
  })
}
