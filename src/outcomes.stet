// Works out what came of the pages that a request asked for. None of that is saved, since any
// acceptance may change it.
import time { Date }
import ./access { Viewer }
import ./conflicts { Versions }
import ./manifests { Version }
import ./page_maps { PageMap }
import ./page_sets { PageSet }
import ./record
import ./stamps { Range, Stamp }
import ./state { State }
import ./numbers { Span }

data Adoption { revision: Int, version: Version }

// The versions that have been in force under one stamp, oldest first.
data Succession { adoptions: List<Adoption> = [] }

fn Succession.version_at(self, revision: Int) -> Version? {
  @adoptions.last_where(adoption => adoption.revision <= revision)?.version
}

fn Succession.has_changed(self, since: Int) -> Bool {
  @adoptions.last()?.version != @version_at(since)
}

// What the accepted deliveries have done to each page. It's read once for all of a case's requests.
pub type History {
  successions: PageMap<Succession>,
  last_withheld: PageMap<Int>,  // by revision
}

pub fn History.read(state: State, viewer: Viewer) -> History {
  History {
    successions: read_successions(state, viewer),
    last_withheld: read_withheld(state, viewer),
  }
}

fn read_successions(state: State, viewer: Viewer) -> PageMap<Succession> {
  var found = Map<Stamp, Succession>()
  for row in state.adoptions.all().under(viewer.case()) {
    (_, stamp, revision) = row.key()
    adoption = Adoption { revision, version: viewer.open(row.value()) }
    found.get_or_insert(stamp, Succession {}).adoptions.push(adoption)
  }

  PageMap.of(found.map((stamp, succession) => (Range.only(stamp), succession)))
}

fn read_withheld(state: State, viewer: Viewer) -> PageMap<Int> {
  var entries = List<(Range, Int)>()
  for row in state.revisions.all().under(viewer.case()) {
    (_, revision) = row.key()
    manifest = record.manifest(state, viewer, viewer.open(row.value()))
    entries += manifest.withheld.map(withholding => (withholding.range, revision))
  }

  PageMap.of(entries)
}

pub data Outcome {
  answered: PageSet = PageSet {},
  refused: PageSet = PageSet {},
  outstanding: PageSet,
}

// `since` is the revision at which the pages were asked for.
pub fn History.outcome(self, asked: PageSet, since: Int) -> Outcome {
  (answered, unanswered) = @successions.split(asked, succession => succession.has_changed(since))
  (refused, outstanding) = @last_withheld.split(unanswered, revision => revision > since)
  Outcome { answered, refused, outstanding }
}

pub type Fate = answered | refused | outstanding

// Returns what came of the first page of `span`, and shortens the span to pages that share that.
pub fn History.narrow(self, series: Str, edit span: Span, since: Int) -> Fate {
  if @successions.narrow(series, edit span) is some(succession) and succession.has_changed(since) {
    return :answered
  }

  withheld_at = @last_withheld.narrow(series, edit span)
  if withheld_at is some(revision) and revision > since { :refused } else { :outstanding }
}

// A version that's about to be put in force, after these others.
data Replacement { earlier: Succession, version: Version }

// It answers a page that was unanswered, or brings back the version that a request started with.
fn Replacement.changes_answer(self, since: Int) -> Bool {
  not @earlier.has_changed(since) or @earlier.version_at(since) == @version
}

// A history, and what the next acceptance will add to it.
pub type Prospect { history: History, replacements: PageMap<Replacement>, withheld: PageSet }

pub fn History.followed_by(take self, adopted: Versions, withheld: [Range]) -> Prospect {
  replacements = adopted.map((stamp, version) => {
    earlier = @successions.get(stamp) else Succession {}
    (Range.only(stamp), Replacement { earlier, version })
  })

  Prospect { history: self, replacements: PageMap.of(replacements), withheld: PageSet.of(withheld) }
}

// Whether the acceptance changes what came of any of these pages.
pub fn Prospect.changes(self, asked: PageSet, since: Int) -> Bool {
  (changed, _) = @replacements.split(asked, replacement => replacement.changes_answer(since))
  if not changed.is_empty() { return true }

  (withheld, _) = asked.split(@withheld)
  not @history.outcome(withheld, since).outstanding.is_empty()
}

pub fn is_past(due_on: Date, now: Moment) -> Bool { time.date(now) > due_on }
