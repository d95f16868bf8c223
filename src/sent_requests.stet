// The routes for the requests that the defense sends for pages.
import error
import json { Json }
import time { Date }
import server/http { Created, Reply, Request, Response, SignedIn }
import server/private_rows { Private }
import server/verbs { Verbs }
import ./access { Viewer }
import ./ledger { Coverage }
import ./manifests { Label, Manifest }
import ./outcomes { History, Outcome }
import ./page_sets { is_in, PageSet }
import ./record
import ./stamps { Range, Stamp }
import ./starts { saved_starts, Starts }
import ./state { database, SentRequest, State }
import ./tallies { Tally }
import ./wanted

const max_ranges = 1_000
const max_case_requests = 200

pub fn add_routes(edit router: http.Router<Text>) {
  // The list can take nearly 4 s, as in test/many_requests.stet.
  router.with(http.Options { max_body: 2 << 20, memory: 512 << 20, cpu: 15s }, group => {
    group.write("POST /cases/:case/requests", create)
    group.read("GET /cases/:case/requests", list)
    group.read("GET /cases/:case/requests/:id", show)
    group.write("POST /cases/:case/requests/:id/withdraw", withdraw)
  })
}

pub spec fn saved_request(state: State, viewer: Viewer, id: Str) -> SentRequest? {
  viewer.sees(state.requests.row((viewer.case(), id)))
}

data RequestLedger<T> { asked: T, answered: T, refused: T, outstanding: T }

// `T` is how a set of pages is shown.
data RequestView<T> {
  id: Text,
  sent_on: Date,
  due_on: Date,
  overdue: Bool,
  withdrawn_because: Text? = none,
  ledger: RequestLedger<T>,
}

RequestView<T: Json> is Json

fn view<T: Owned>(
  id: Str,
  sent: SentRequest,
  outcome: Outcome,
  now: Moment,
  tally: fn(PageSet) -> T,
) -> RequestView<T> {
  RequestView {
    id,
    sent_on: sent.sent_on,
    due_on: sent.due_on,
    overdue: not outcome.outstanding.is_empty() and outcomes.is_past(sent.due_on, now),
    ledger: RequestLedger {
      asked: tally(PageSet.of(sent.ranges)),
      answered: tally(outcome.answered),
      refused: tally(outcome.refused),
      outstanding: tally(outcome.outstanding),
    },
  }
}

// Shows the request as withdrawn, if it has been.
fn RequestView.mark_withdrawal(edit self, state: State, viewer: Viewer) {
  stored = state.withdrawals.get((viewer.case(), @id)) else return
  @set_withdrawn(viewer.open(stored))
}

fn RequestView.set_withdrawn(edit self, reason: Str) {
  @withdrawn_because = reason
  @overdue = false
}

data NewRequest {
  ranges: List<Range> where 1 <= it.size <= max_ranges,
  sent_on: Date,
  due_on: Date,
} where sent_on <= due_on, "can't be due before it's sent"

NewRequest is Json

fn create(caller: SignedIn<Text>, request: Request, case: Str, new: NewRequest) -> Response {
  starts.retry_if_changed(() => {
    // This reads the whole record, so it's done before the change. A page that may be requested
    // stays so, whatever is accepted in between.
    (is_owed, seen_starts) = database.read(request, state => {
      viewer = access.viewer_for(state, caller, case)
      (are_owed(state, viewer, new.ranges), Starts.read(state, viewer))
    })

    database.write(request, caller, (state, tx) => {
      viewer = access.attorney_for(state, tx, case)
      seen_starts.check_unchanged(state, edit tx, viewer)
      if state.requests.count_under(case) >= max_case_requests {
        fail error.conflict("a case holds {max_case_requests} requests", code: "case_full")
      }

      if not is_owed {
        fail error.conflict(
          "a page is neither on the list to request nor in force",
          code: "not_owed",
        )
      }

      id = tx.new_id()
      sent = save(edit state, viewer, id, new)
      outcome = Outcome { outstanding: PageSet.of(sent.ranges) }
      Created(view(id, sent, outcome, tx.now, Tally.of)).respond()
    })
  })
}

fn are_owed(state: State, viewer: Viewer, ranges: [Range]) -> Bool {
  claim if succeeds {
    any deliveries: List<Manifest> {
      record.is_record(state, viewer, record.revision_count(state, viewer), deliveries)
        and any coverage: Coverage {
          manifests.is_gathered(coverage, deliveries)
            and result == have_grounds(ranges, coverage, saved_starts(state, viewer))
        }
    }
  }

  accepted = record.accepted(state, viewer, record.latest_revision(state, viewer))
  may_ask(ranges, manifests.joint_coverage(accepted), Starts.read(state, viewer))
}

spec fn have_grounds(ranges: [Range], coverage: Coverage, starts: Starts) -> Bool {
  every stamp: Stamp {
    if is_in(ranges, stamp) { wanted.ground_for(coverage, starts, stamp) is not none }
  }
}

fn may_ask(ranges: [Range], coverage: Coverage, starts: Starts) -> Bool {
  claim result == have_grounds(ranges, coverage, starts)

  allowed = wanted.may_request(coverage, starts).map(item => item.range)
  prove every stamp: Stamp {
    is_in(allowed, stamp) == (wanted.ground_for(coverage, starts, stamp) is not none)
  }

  PageSet.of(ranges).without(allowed).is_empty()
}

fn save(edit state: State, viewer: Viewer, id: Str, new: NewRequest) -> SentRequest {
  // It's saved as it was sent, and starts from all that has been accepted so far.
  claim saved_request(state, viewer, id) == result
  claim result.ranges == new.ranges
    and result.sent_on == new.sent_on
    and result.due_on == new.due_on
  claim result.revision == record.revision_count(state, viewer)

  NewRequest { ranges, sent_on, due_on } = new
  sent = SentRequest { ranges, sent_on, due_on, revision: record.latest_revision(state, viewer) }
  state.requests.insert((viewer.case(), id), Private(viewer.case(), sent))
  sent
}

fn show(caller: SignedIn<Text>, request: Request, case: Str, id: Str) -> RequestView<Tally> {
  now = Clock.now()
  database.read(request, state => open(state, access.viewer_for(state, caller, case), id, now))
}

fn open(state: State, viewer: Viewer, id: Str, now: Moment) -> RequestView<Tally> {
  // Each page that was asked for is counted once, in the right tally, and no other page is counted.
  claim if succeeds {
    RequestLedger { asked, answered, refused, outstanding } = result.ledger
    [asked, answered, refused, outstanding].all(tally => tally.counts_each_once())
      and saved_request(state, viewer, id) is some(saved)
      and every stamp: Stamp {
        fate = outcomes.fate(state, viewer, stamp, saved.revision)
        asked.has(stamp) == is_in(saved.ranges, stamp)
          and answered.has(stamp) == (asked.has(stamp) and fate is :answered)
          and refused.has(stamp) == (asked.has(stamp) and fate is :refused)
          and outstanding.has(stamp) == (asked.has(stamp) and fate is :outstanding)
      }
  }

  stored = error.found(state.requests.get((viewer.case(), id)))
  sent = viewer.open(stored)
  outcome = History.read(state, viewer).outcome(PageSet.of(sent.ranges), sent.revision)
  var shown = view(id, sent, outcome, now, Tally.of)
  shown.mark_withdrawal(state, viewer)
  shown
}

data Withdrawal is Json { reason: Label }

fn withdraw(
  caller: SignedIn<Text>,
  request: Request,
  case: Str,
  id: Str,
  withdrawal: Withdrawal,
) -> Response {
  // The reply may have half a million ranges, so making it in the change would hold up other
  // writers.
  now = Clock.now()
  reply = database.read(request, state => {
    var shown = open(state, access.viewer_for(state, caller, case), id, now)
    shown.set_withdrawn(withdrawal.reason)
    json.encode(shown)
  })

  database.write(request, caller, (state, tx) => {
    _ = access.attorney_for(state, tx, case)
    if state.withdrawals.has((case, id)) {
      fail error.conflict("the request was already withdrawn", code: "already_withdrawn")
    }

    state.withdrawals.insert((case, id), Private(case, withdrawal.reason))
    http.json(200, reply)
  })
}

data Count is Json { count: Int }
data RequestList is Json { requests: List<RequestView<Count>> }

fn list(caller: SignedIn<Text>, request: Request, case: Str) -> RequestList {
  now = Clock.now()
  database.read(request, state => {
    viewer = access.viewer_for(state, caller, case)
    history = History.read(state, viewer)
    var views = List<RequestView<Count>>()
    for row in state.requests.all().under(case) {
      sent = viewer.open(row.value())
      outcome = history.outcome(PageSet.of(sent.ranges), sent.revision)
      var shown = view(row.key().1, sent, outcome, now, set => Count { count: set.size() })
      shown.mark_withdrawal(state, viewer)
      views.push(shown)
    }

    RequestList { requests: views }
  })
}
