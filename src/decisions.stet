// The routes by which an attorney accepts or rejects a delivery.
import error
import json { Json }
import server/http { Request, Response, SignedIn }
import server/private_rows { Private }
import server/saved_state { Tx }
import server/verbs { Verbs }
import ./access { Viewer }
import ./citations
import ./conflicts { BadRuling, Versions }
import ./deliveries { Summary }
import ./ledger { Coverage }
import ./manifests { Label, Manifest }
import ./notes { NoteView }
import ./record
import ./reissues { Move }
import ./requests { Wanted }
import ./state { database, Decision, State, Verdict }

pub fn add_routes(edit router: http.Router<Text>) {
  router.write("POST /cases/:case/deliveries/:id/reject", reject)
  router.with(http.Options { max_body: 2 << 20, memory: 512 << 20, cpu: 5s }, group => {
    group.write("POST /cases/:case/deliveries/:id/accept", accept)
  })
}

// `revision` is the one that the attorney's audit was made against.
data Acceptance is Json { revision: Size, rulings: Versions = Map() }

data Report is Json { delivery: Summary, to_request: List<Wanted>, affected_notes: List<NoteView> }

// What accepting a delivery at this revision would lead to. It takes reading the whole record, so
// it's worked out before the change, which would hold up other writers.
data Outlook { revision: Int, to_request: List<Wanted>, moves: List<Move> }

fn look_ahead(state: State, viewer: Viewer, id: Str) -> Outlook {
  // The list to request is that of the accepted deliveries, together with this one.
  claim if succeeds { result.revision == record.latest_revision(state, viewer) }
  claim if succeeds {
    record.saved_manifest(state, viewer, id) is some(saved) and any earlier: List<Manifest> {
      record.is_record(state, viewer, result.revision, earlier) and any coverage: Coverage {
        manifests.is_gathered(coverage, earlier + [saved])
          and requests.is_list_for(result.to_request, coverage)
      }
    }
  }

  manifest = record.manifest(state, viewer, id)
  revision = record.latest_revision(state, viewer)
  earlier = record.accepted(state, viewer, revision)
  var coverage = manifests.joint_coverage(earlier)
  coverage.add(manifest.coverage())
  moves = reissues.find(manifest, earlier).flat_map(reissue => reissue.pages)
  Outlook { revision, to_request: requests.to_request(coverage), moves }
}

fn accept(
  caller: SignedIn<Text>,
  request: Request,
  case: Str,
  id: Str,
  sent: Acceptance,
) -> Response {
  outlook =
    database.read(request, state => look_ahead(state, access.viewer_for(state, caller, case), id))

  database.write(request, caller, (state, tx) => {
    viewer = access.attorney_for(state, tx, case)
    decide(edit state, tx, viewer, id, :accepted(sent.rulings))

    // Otherwise a ruling could displace a text that the attorney never saw.
    revision = record.latest_revision(state, viewer)
    if sent.revision != revision or outlook.revision != revision {
      fail error.conflict("the record has changed, so read the audit again", code: "stale_audit")
    }

    chosen = adopt_pages(edit state, viewer, id, revision, sent.rulings)
    state.revisions.insert((case, revision + 1), Private(case, id))
    if not outlook.moves.is_empty() {
      state.moves.insert((case, revision + 1), Private(case, outlook.moves))
    }

    report = Report {
      delivery: deliveries.summary(state, viewer, id),
      to_request: outlook.to_request,
      affected_notes: notes.affected_by(state, viewer, chosen, citations.by_page(outlook.moves)),
    }

    http.json_of(200, report)
  })
}

// Puts the delivery's pages in force, and returns the versions that are new or were ruled on.
fn adopt_pages(
  edit state: State,
  viewer: Viewer,
  id: Str,
  revision: Int,
  rulings: Versions,
) -> Versions {
  case = viewer.case()
  pages = record.manifest(state, viewer, id).pages()
  standing = record.standing(state, viewer, pages, revision)
  settled = conflicts.settle(pages, standing, rulings) catch bad { fail refusal(bad) }
  var chosen = copy rulings
  for stamp, version in settled {
    if standing.get(stamp) == version { continue }
    state.adoptions.insert((case, stamp, revision + 1), Private(case, version))
    chosen[stamp] = version
  }

  chosen
}

fn refusal(bad: BadRuling) -> error.Error {
  failure = match bad.fault {
    :unruled =>
      error.conflict("this stamp has different texts, and needs a ruling", code: "ruling_needed")
    :not_disputed => error.conflict("this stamp isn't in conflict", code: "bad_ruling")
    :not_offered =>
      error.conflict("that version is neither in force nor in this delivery", code: "bad_ruling")
  }

  error.with_field(failure, "rulings.{bad.stamp}")
}

data Rejection is Json { reason: Label }

// This is for a mistaken upload. Its text is kept, but stays out of the record.
fn reject(
  caller: SignedIn<Text>,
  request: Request,
  case: Str,
  id: Str,
  sent: Rejection,
) -> Response {
  database.write(request, caller, (state, tx) => {
    viewer = access.attorney_for(state, tx, case)
    decide(edit state, tx, viewer, id, :rejected(sent.reason))
    http.json_of(200, deliveries.summary(state, viewer, id))
  })
}

fn decide(edit state: State, tx: Tx, viewer: Viewer, id: Str, take verdict: Verdict) {
  case = viewer.case()
  if not state.deliveries.has((case, id)) { fail error.not_found() }
  if state.decisions.has((case, id)) {
    fail error.conflict("the delivery was already accepted or rejected", code: "already_decided")
  }

  revision = record.latest_revision(state, viewer)
  decision = Decision { verdict, revision, attorney: tx.user_id, at: tx.now }
  state.decisions.insert((case, id), Private(case, decision))
}
