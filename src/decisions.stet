// The routes by which an attorney accepts or rejects a delivery.
import error
import json { Json }
import server/http { Request, Response, SignedIn }
import server/private_rows { Private }
import server/saved_state { Tx }
import server/verbs { Verbs }
import ./access { Viewer }
import ./citations
import ./conflicts { BadRuling, Versions }
import ./deliveries { Summary }
import ./forecasts { Forecast }
import ./ledger { Coverage }
import ./manifests { Label, Manifest, Page }
import ./notes { NoteView }
import ./record
import ./reissues { Move }
import ./renumbering { Marks }
import ./stamps { Stamp }
import ./starts { saved_starts, Starts }
import ./state { database, Decision, State, Verdict }
import ./wanted { Wanted }

// A short delivery can reissue a long document, so the quota on uploads doesn't bound the moves
// that are saved, or the time that a note takes to look through them.
const max_case_moves = 2_500_000

pub fn add_routes(edit router: http.Router<Text>) {
  router.write("POST /cases/:case/deliveries/:id/reject", reject)

  // Finding the affected requests alone can take 3 s, as in test/many_requests.stet.
  router.with(http.Options { max_body: 2 << 20, memory: 512 << 20, cpu: 15s }, group => {
    group.write("POST /cases/:case/deliveries/:id/accept", accept)
  })
}

// `revision` is the one that the attorney's audit was made against.
data Acceptance is Json { revision: Size, rulings: Versions = Map() }

data Report is Json {
  delivery: Summary,
  to_request: List<Wanted>,
  affected_notes: List<NoteView>,
  affected_requests: List<Text>,
}

// What accepting a delivery at this revision would lead to. It takes reading the whole record, so
// it's worked out before the change, which would hold up other writers.
data Outlook {
  revision: Int,
  starts: Starts,
  to_request: List<Wanted>,
  moves: List<Move>,
  has_room: Bool,
}

fn look_ahead(state: State, viewer: Viewer, id: Str) -> Outlook {
  // The list to request is that of the accepted deliveries, together with this one.
  claim if succeeds { result.revision == record.revision_count(state, viewer) }
  claim if succeeds { result.starts == saved_starts(state, viewer) }
  claim if succeeds {
    record.saved_manifest(state, viewer, id) is some(saved) and any earlier: List<Manifest> {
      record.is_record(state, viewer, result.revision, earlier) and any coverage: Coverage {
        manifests.is_gathered(coverage, earlier + [saved])
          and wanted.is_list_for(result.to_request, coverage, saved_starts(state, viewer))
      }
    }
  }

  manifest = record.manifest(state, viewer, id)
  revision = record.latest_revision(state, viewer)
  earlier = record.accepted(state, viewer, revision)
  var coverage = manifests.joint_coverage(earlier)
  coverage.add(manifest.coverage())
  found = record.find_reissues(state, viewer, revision, earlier, manifest)
  moves = found.flat_map(reissue => reissue.pages)
  has_room = moves.is_empty() or record.move_count(state, viewer) + moves.size <= max_case_moves
  starts = Starts.read(state, viewer)
  Outlook { revision, starts, to_request: wanted.to_request(coverage, starts), moves, has_room }
}

// What the acceptance would mean for the case's notes, and for its requests.
fn foresee(
  state: State,
  viewer: Viewer,
  id: Str,
  rulings: Versions,
  own: [Move],
) -> (Marks, Forecast) {
  manifest = record.manifest(state, viewer, id)
  pages = manifest.pages()
  standing = record.standing(state, viewer, pages, record.latest_revision(state, viewer))

  // The change refuses bad rulings, after its other checks.
  var settled = conflicts.settle(pages, standing, rulings) catch _ {
    return (Marks {}, Forecast {})
  }

  marks = renumbering.marks(state, viewer, citations.by_page(own), Set.of(rulings.keys()), settled)

  settled.retain((stamp, version) => standing.get(stamp) != version)
  withheld = manifest.withheld.map(withholding => withholding.range)
  (marks, Forecast.of(state, viewer, settled, withheld))
}

fn accept(
  caller: SignedIn<Text>,
  request: Request,
  case: Str,
  id: Str,
  sent: Acceptance,
) -> Response {
  starts.retry_if_changed(() => {
    (outlook, (marks, forecast)) = database.read(request, state => {
      viewer = access.viewer_for(state, caller, case)
      ahead = look_ahead(state, viewer, id)
      effects = foresee(state, viewer, id, sent.rulings, ahead.moves)
      (ahead, effects)
    })

    database.write(request, caller, (state, tx) => {
      viewer = access.attorney_for(state, tx, case)
      outlook.starts.check_unchanged(state, edit tx, viewer)
      chosen = save_acceptance(edit state, tx, viewer, id, sent, outlook)
      report = Report {
        delivery: deliveries.summary(state, viewer, id),
        to_request: outlook.to_request,
        affected_notes: notes.affected_by(state, viewer, chosen, marks.moves, marks.rewordings),
        affected_requests: forecast.affected_requests(state, viewer),
      }

      http.json_of(200, report)
    })
  })
}

// Makes the record's next revision, and returns the versions that are new or were ruled on.
fn save_acceptance(
  edit state: State,
  tx: Tx,
  viewer: Viewer,
  id: Str,
  sent: Acceptance,
  outlook: Outlook,
) -> Versions {
  // It follows the revision that the attorney saw, and is made by this delivery.
  claim if succeeds {
    record.revision_count(old state, viewer) == sent.revision
      and outlook.revision == sent.revision
      and record.revision_count(state, viewer) == sent.revision + 1
      and viewer.sees(state.revisions.row((viewer.case(), sent.revision + 1))) == id
  }

  // Each conflict had a ruling, and what's in force is as the attorney ruled.
  claim if succeeds and (old state).is_in_order() {
    record.saved_manifest(state, viewer, id) is some(saved)
      and are_rulings_good(old state, viewer, sent.revision, saved.pages(), sent.rulings)
      and is_adopted(state, viewer, sent.revision + 1, saved.pages(), sent.rulings)
  }

  // Notes can be flagged by each ruling and each move.
  claim if succeeds {
    every stamp, version in sent.rulings { result.get(stamp) == version }
  }

  claim if succeeds and not outlook.moves.is_empty() {
    viewer.sees(state.moves.row((viewer.case(), sent.revision + 1))) == outlook.moves
  }

  case = viewer.case()
  decide(edit state, tx, viewer, id, :accepted(sent.rulings))

  // Otherwise a ruling could displace a text that the attorney never saw.
  revision = record.latest_revision(state, viewer)
  if sent.revision != revision or outlook.revision != revision {
    fail error.conflict("the record has changed, so read the audit again", code: "stale_audit")
  }

  if not outlook.has_room {
    fail error.conflict("a case's reissues move at most {max_case_moves} pages", code: "case_full")
  }

  pages = record.manifest(state, viewer, id).pages()
  chosen = adopt_pages(edit state, viewer, revision, pages, sent.rulings)
  state.revisions.insert((case, revision + 1), Private(case, id))
  if not outlook.moves.is_empty() {
    state.moves.insert((case, revision + 1), Private(case, outlook.moves))
  }

  chosen
}

// The rulings were good, given what was in force at `revision`.
spec fn are_rulings_good(
  state: State,
  viewer: Viewer,
  revision: Size,
  pages: [Page],
  rulings: Versions,
) -> Bool {
  any standing: Versions {
    record.is_standing(state, viewer, pages, revision, standing)
      and conflicts.are_good(pages, standing, rulings)
  }
}

// At this revision each page's stamp has the version that was ruled for, or else the page's own. No
// other stamp is given a version.
spec fn is_adopted(
  state: State,
  viewer: Viewer,
  revision: Int,
  pages: [Page],
  rulings: Versions,
) -> Bool {
  (every page in pages {
    record.is_in_force(
      state,
      viewer,
      page.stamp,
      revision,
      rulings.get(page.stamp) else page.version,
    )
  })
    and every stamp: Stamp {
      if record.adopted_at(state, viewer, stamp, revision) is not none {
        pages.any(page => page.stamp == stamp)
      }
    }
}

spec fn adopts_only_at(before: State, after: State, case: Str, revision: Int) -> Bool {
  every key: (Text, Stamp, Int) {
    (key.0 == case and key.2 == revision)
      or identical(after.adoptions.row(key), before.adoptions.row(key))
  }
}

// Puts the delivery's pages in force, and returns the versions that are new or were ruled on.
fn adopt_pages(
  edit state: State,
  viewer: Viewer,
  revision: Size,
  pages: [Page],
  rulings: Versions,
) -> Versions {
  claim succeeds == are_rulings_good(old state, viewer, revision, pages, rulings)
  claim if succeeds and every stamp: Stamp {
    (old state).adoptions.row((viewer.case(), stamp, revision + 1)) is none
  } {
    is_adopted(state, viewer, revision + 1, pages, rulings)
  }

  claim adopts_only_at(old state, state, viewer.case(), revision + 1)
  claim if succeeds {
    every stamp, version in rulings { result.get(stamp) == version }
  }

  case = viewer.case()
  standing = record.standing(state, viewer, pages, revision)
  settled = conflicts.settle(pages, standing, rulings) catch bad { fail refusal(bad) }
  var chosen = copy rulings
  for stamp, version in settled {
    invariant adopts_only_at(old state, state, case, revision + 1)
    invariant every done: Stamp {
      key = (case, done, revision + 1)
      if not _rest.has(done) and settled.get(done) is some(new) and standing.get(done) != new {
        viewer.sees(state.adoptions.row(key)) == new
      } else {
        identical(state.adoptions.row(key), (old state).adoptions.row(key))
      }
    }

    if standing.get(stamp) == version { continue }
    state.adopt(case, stamp, revision + 1, version)
    chosen[stamp] = version
  }

  chosen
}

fn refusal(bad: BadRuling) -> error.Error {
  failure = match bad.fault {
    :unruled =>
      error.conflict("this stamp has different texts, and needs a ruling", code: "ruling_needed")
    :not_disputed => error.conflict("this stamp isn't in conflict", code: "bad_ruling")
    :not_offered =>
      error.conflict("that version is neither in force nor in this delivery", code: "bad_ruling")
  }

  error.with_field(failure, "rulings.{bad.stamp}")
}

data Rejection is Json { reason: Label }

// This is for a mistaken upload. Its text is kept, but stays out of the record.
fn reject(
  caller: SignedIn<Text>,
  request: Request,
  case: Str,
  id: Str,
  sent: Rejection,
) -> Response {
  database.write(request, caller, (state, tx) => {
    viewer = access.attorney_for(state, tx, case)
    decide(edit state, tx, viewer, id, :rejected(sent.reason))
    http.json_of(200, deliveries.summary(state, viewer, id))
  })
}

fn decide(edit state: State, tx: Tx, viewer: Viewer, id: Str, take verdict: Verdict) {
  // The delivery's audit goes by this revision from now on.
  claim if succeeds {
    viewer.sees(state.decisions.row((viewer.case(), id))) is some(saved)
      and saved.revision == record.revision_count(old state, viewer)
  }

  case = viewer.case()
  if not state.deliveries.has((case, id)) { fail error.not_found() }
  if state.decisions.has((case, id)) {
    fail error.conflict("the delivery was already accepted or rejected", code: "already_decided")
  }

  revision = record.latest_revision(state, viewer)
  decision = Decision { verdict, revision, attorney: tx.user_id, at: tx.now }
  state.decisions.insert((case, id), Private(case, decision))
}
