// The routes that report on one delivery, and on a whole case.
import json { Json }
import server/http { Request, SignedIn }
import server/verbs { Verbs }
import ./access { Viewer }
import ./conflicts { Versions }
import ./deliveries { Summary }
import ./findings { Findings }
import ./ledger { Coverage, LedgerView }
import ./manifests { Manifest, Page, Version, Withholding }
import ./pages
import ./record
import ./reissues { Reissue }
import ./stamps { Stamp }
import ./starts { saved_starts, Starts }
import ./state { database, State }
import ./wanted { Wanted }

pub fn add_routes(edit router: http.Router<Text>) {
  router.with(http.Options { memory: 512 << 20, cpu: 5s }, group => {
    group.read("GET /cases/:case/deliveries/:id", audit)
    group.read("GET /cases/:case/ledger", case_ledger)
  })
}

data Conflict { stamp: Stamp, in_force: Version?, offered: List<Version> }
data OtherVersions { stamp: Stamp, versions: List<Version> }

data Audit is Json {
  delivery: Summary,
  revision: Int,
  ledger: LedgerView,
  withholdings: List<Withholding>,
  findings: Findings,
  conflicts: List<Conflict>,
  other_versions: List<OtherVersions>,
  reissues: List<Reissue>,
}

fn audit(caller: SignedIn<Text>, request: Request, case: Str, id: Str) -> Audit {
  database.read(request, state => Audit.of(state, access.viewer_for(state, caller, case), id))
}

// Once a delivery is decided, it's compared with the record as the attorney had it then.
fn Audit.of(state: State, viewer: Viewer, id: Str) -> Audit {
  // The ledger is that of this delivery alone.
  claim if succeeds {
    record.saved_manifest(state, viewer, id) is some(saved) and any coverage: Coverage {
      manifests.is_gathered(coverage, [saved]) and result.ledger.accounts_for(coverage)
    }
  }

  // The conflicts are with what was in force then, or is now if the delivery is still waiting.
  claim if succeeds {
    decided = viewer.sees(state.decisions.row((viewer.case(), id)))
    result.revision == (decided?.revision else record.revision_count(state, viewer))
  }

  claim if succeeds {
    record.saved_manifest(state, viewer, id) is some(saved) and any standing: Versions {
      record.is_standing(state, viewer, saved.pages(), result.revision, standing)
        and shows_conflicts(result.conflicts, saved.pages(), standing)
    }
  }

  manifest = record.manifest(state, viewer, id)
  revision = record.decision(state, viewer, id)?.revision else record.latest_revision(state, viewer)
  earlier = record.accepted(state, viewer, revision)
  delivered = manifest.pages()
  standing = record.standing(state, viewer, delivered, revision)
  Audit {
    delivery: deliveries.summary(state, viewer, id),
    revision,
    ledger: LedgerView.of(manifest.coverage()),
    withholdings: manifest.withheld,
    findings: Findings.of(manifest, manifests.joint_coverage(earlier)),
    conflicts: list_conflicts(delivered, standing),
    other_versions: other_versions(state, viewer, delivered, standing),
    reissues: record.find_reissues(state, viewer, revision, earlier, manifest),
  }
}

fn offers(delivered: [Page]) -> Map<Stamp, Set<Version>> {
  claim every page in delivered { result.has(page.stamp) }
  claim every stamp, versions in result {
    every version: Version {
      versions.has(version) == delivered.has(Page { stamp, version })
    }
  }

  var offered = Map<Stamp, Set<Version>>()
  for page in delivered { offered.get_or_insert(page.stamp, Set()).add(page.version) }
  offered
}

// The list has just the stamps that need a ruling, each with every version to choose from.
spec fn shows_conflicts(listed: [Conflict], delivered: [Page], standing: Versions) -> Bool {
  (every stamp: Stamp {
    listed.any(conflict => conflict.stamp == stamp)
      == conflicts.is_disputed(delivered, standing, stamp)
  })
    and every conflict in listed {
      conflict.in_force == standing.get(conflict.stamp) and every version: Version {
        conflict.offered.has(version) == delivered.has(Page { stamp: conflict.stamp, version })
      }
    }
}

fn list_conflicts(delivered: [Page], standing: Versions) -> List<Conflict> {
  claim shows_conflicts(result, delivered, standing)

  disputed = conflicts.disputed(delivered, standing)
  offers(delivered).filter_map((stamp, offered) => {
    if not disputed.has(stamp) { return none }
    versions = offered.keys()
    prove every version: Version { versions.has(version) == offered.has(version) }
    Conflict { stamp, in_force: standing.get(stamp), offered: versions }
  })
}

// The texts under this delivery's stamps that are neither in it nor in force. They need no ruling
// here, but the attorney should know of one that's waiting in another delivery, or was set aside.
fn other_versions(
  state: State,
  viewer: Viewer,
  delivered: [Page],
  standing: Versions,
) -> List<OtherVersions> {
  var found = List<OtherVersions>()
  for stamp, offered in offers(delivered) {
    known = List.filled_by(pages.version_count(state, viewer, stamp), i => Version(i + 1))
    versions = known.filter(version => not offered.has(version) and standing.get(stamp) != version)
    if not versions.is_empty() { found.push(OtherVersions { stamp, versions }) }
  }

  found
}

data CaseLedger is Json {
  revision: Int,
  ledger: LedgerView,
  withholdings: List<Withholding>,
  starts: List<Stamp>,
  to_request: List<Wanted>,
}

fn case_ledger(caller: SignedIn<Text>, request: Request, case: Str) -> CaseLedger {
  database.read(request, state => CaseLedger.of(state, access.viewer_for(state, caller, case)))
}

fn CaseLedger.of(state: State, viewer: Viewer) -> CaseLedger {
  // The ledger and the list to request are those of all the accepted deliveries, and of no others.
  claim if succeeds { result.revision == record.revision_count(state, viewer) }
  claim if succeeds {
    any accepted: List<Manifest> {
      record.is_record(state, viewer, result.revision, accepted) and any coverage: Coverage {
        manifests.is_gathered(coverage, accepted)
          and result.ledger.accounts_for(coverage)
          and wanted.is_list_for(result.to_request, coverage, saved_starts(state, viewer))
      }
    }
  }

  revision = record.latest_revision(state, viewer)
  accepted = record.accepted(state, viewer, revision)
  coverage = manifests.joint_coverage(accepted)
  starts = Starts.read(state, viewer)
  CaseLedger {
    revision,
    ledger: LedgerView.of(coverage),
    withholdings: accepted.flat_map(manifest => manifest.withheld),
    starts: starts.stamps(),
    to_request: wanted.to_request(coverage, starts),
  }
}
