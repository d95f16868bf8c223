// Works out what came of the pages that a request asked for. None of that is saved, since any
// acceptance may change it.
import time { Date }
import ./access { Viewer }
import ./manifests { Version }
import ./page_maps { PageMap }
import ./page_sets { PageSet }
import ./record
import ./stamps { Range, Stamp }
import ./state { State }

data Adoption { revision: Int, version: Version }

// The versions that have been in force under one stamp, oldest first.
data Succession { adoptions: List<Adoption> = [] }

fn Succession.version_at(self, revision: Int) -> Version? {
  @adoptions.last_where(adoption => adoption.revision <= revision)?.version
}

fn Succession.has_changed(self, since: Int) -> Bool {
  @adoptions.last()?.version != @version_at(since)
}

// What the accepted deliveries have done to each page. It's read once for all of a case's requests.
pub type History {
  successions: PageMap<Succession>,
  last_withheld: PageMap<Int>,  // by revision
}

pub fn History.read(state: State, viewer: Viewer) -> History {
  History {
    successions: read_successions(state, viewer),
    last_withheld: read_withheld(state, viewer),
  }
}

fn read_successions(state: State, viewer: Viewer) -> PageMap<Succession> {
  var found = Map<Stamp, Succession>()
  for row in state.adoptions.all().under(viewer.case()) {
    (_, stamp, revision) = row.key()
    adoption = Adoption { revision, version: viewer.open(row.value()) }
    found.get_or_insert(stamp, Succession {}).adoptions.push(adoption)
  }

  PageMap.of(found.map((stamp, succession) => (Range.only(stamp), succession)))
}

fn read_withheld(state: State, viewer: Viewer) -> PageMap<Int> {
  var entries = List<(Range, Int)>()
  for row in state.revisions.all().under(viewer.case()) {
    (_, revision) = row.key()
    manifest = record.manifest(state, viewer, viewer.open(row.value()))
    entries += manifest.withheld.map(withholding => (withholding.range, revision))
  }

  PageMap.of(entries)
}

pub data Outcome {
  answered: PageSet = PageSet {},
  refused: PageSet = PageSet {},
  outstanding: PageSet,
}

// `since` is the revision at which the pages were asked for.
pub fn History.outcome(self, asked: PageSet, since: Int) -> Outcome {
  (answered, unanswered) = @successions.split(asked, succession => succession.has_changed(since))
  (refused, outstanding) = @last_withheld.split(unanswered, revision => revision > since)
  Outcome { answered, refused, outstanding }
}

pub fn is_past(due_on: Date, now: Moment) -> Bool { time.date(now) > due_on }
