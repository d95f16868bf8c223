// The routes for the requests that the defense sends for pages.
import error
import json { Json }
import time { Date }
import server/http { Created, Reply, Request, Response, SignedIn }
import server/private_rows { Private }
import server/verbs { Verbs }
import ./access { Viewer }
import ./findings { Tally }
import ./manifests
import ./page_sets { PageSet }
import ./record
import ./requests
import ./stamps { Range }
import ./state { database, SentRequest, State }

const max_ranges = 1_000
const max_case_requests = 200

pub fn add_routes(edit router: http.Router<Text>) {
  router.with(http.Options { max_body: 2 << 20, memory: 512 << 20, cpu: 5s }, group => {
    group.write("POST /cases/:case/requests", create)
    group.read("GET /cases/:case/requests/:id", show)
  })
}

data RequestLedger { asked: Tally }
data RequestView is Json { id: Text, sent_on: Date, due_on: Date, ledger: RequestLedger }

fn view(id: Str, sent: SentRequest) -> RequestView {
  ledger = RequestLedger { asked: Tally.of(PageSet.of(sent.ranges)) }
  RequestView { id, sent_on: sent.sent_on, due_on: sent.due_on, ledger }
}

data NewRequest {
  ranges: List<Range> where 1 <= it.size <= max_ranges,
  sent_on: Date,
  due_on: Date,
} where sent_on <= due_on, "can't be due before it's sent"

NewRequest is Json

fn create(caller: SignedIn<Text>, request: Request, case: Str, new: NewRequest) -> Response {
  // This reads the whole record, so it's done before the change. A page that may be requested stays
  // so, whatever is accepted in between.
  not_owed = database.read(request, state => {
    find_not_owed(state, access.viewer_for(state, caller, case), new.ranges)
  })

  database.write(request, caller, (state, tx) => {
    viewer = access.attorney_for(state, tx, case)
    if state.requests.count_under(case) >= max_case_requests {
      fail error.conflict("a case holds {max_case_requests} requests", code: "case_full")
    }

    if not not_owed.is_empty() {
      fail error.conflict("a page is neither on the list to request nor in force", code: "not_owed")
    }

    id = tx.new_id()
    Created(view(id, save(edit state, viewer, id, new))).respond()
  })
}

fn find_not_owed(state: State, viewer: Viewer, ranges: [Range]) -> List<Range> {
  accepted = record.accepted(state, viewer, record.latest_revision(state, viewer))
  allowed = requests.may_request(manifests.joint_coverage(accepted))
  PageSet.of(ranges).without(allowed.map(wanted => wanted.range)).ranges()
}

fn save(edit state: State, viewer: Viewer, id: Str, new: NewRequest) -> SentRequest {
  NewRequest { ranges, sent_on, due_on } = new
  sent = SentRequest { ranges, sent_on, due_on, revision: record.latest_revision(state, viewer) }
  state.requests.insert((viewer.case(), id), Private(viewer.case(), sent))
  sent
}

fn show(caller: SignedIn<Text>, request: Request, case: Str, id: Str) -> RequestView {
  database.read(request, state => {
    viewer = access.viewer_for(state, caller, case)
    stored = error.found(state.requests.get((case, id)))
    view(id, viewer.open(stored))
  })
}
