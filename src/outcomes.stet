// Works out what came of the pages that a request asked for. None of that is saved, since any
// acceptance may change it.
import time { Date }
import ./access { Viewer }
import ./adoptions { last_revision, Succession }
import ./conflicts { Versions }
import ./manifests { Version }
import ./numbers { Span }
import ./page_maps { PageMap }
import ./page_sets { PageSet }
import ./record
import ./stamps { Range, Stamp }
import ./state { State }

pub type Fate = answered | refused | outstanding

spec fn was_answered(state: State, viewer: Viewer, stamp: Stamp, since: Int) -> Bool {
  any version: Version {
    record.is_in_force(state, viewer, stamp, last_revision, version)
      and not record.is_in_force(state, viewer, stamp, since, version)
  }
}

spec fn was_withheld_at(state: State, viewer: Viewer, stamp: Stamp, revision: Int) -> Bool {
  record.accepted_at(state, viewer, revision) is some(delivery) and delivery.withholds(stamp)
}

spec fn was_withheld(state: State, viewer: Viewer, stamp: Stamp, since: Int) -> Bool {
  any at: Int { at > since and was_withheld_at(state, viewer, stamp, at) }
}

spec fn first_fit(is_answered: Bool, is_withheld: Bool) -> Fate {
  if is_answered { :answered } else if is_withheld { :refused } else { :outstanding }
}

// What came of a page that was asked for when the record was at revision `since`.
pub spec fn fate(state: State, viewer: Viewer, stamp: Stamp, since: Int) -> Fate {
  first_fit(was_answered(state, viewer, stamp, since), was_withheld(state, viewer, stamp, since))
}

// Nothing that the prosecutor did before a request can pass for a reply to it.
pub proof fn only_later_deliveries_reply(state: State, viewer: Viewer, stamp: Stamp, since: Int) {
  require every at: Int {
    at <= since
      or (state.adoptions.row((viewer.case(), stamp, at)) is none
        and not was_withheld_at(state, viewer, stamp, at))
  }

  claim fate(state, viewer, stamp, since) is :outstanding
}

// What the accepted deliveries have done to each page. It's read once for all of a case's requests.
pub type History {
  successions: PageMap<Succession>,
  last_withheld: PageMap<Int>,  // by revision
}

spec fn History.is_answered(self, stamp: Stamp, since: Int) -> Bool {
  adoptions.in_force(@successions, stamp, last_revision) is some(version)
    and adoptions.in_force(@successions, stamp, since) != version
}

spec fn History.is_withheld(self, stamp: Stamp, since: Int) -> Bool {
  @last_withheld.at(stamp) is some(revision) and revision > since
}

pub spec fn History.fate(self, stamp: Stamp, since: Int) -> Fate {
  first_fit(@is_answered(stamp, since), @is_withheld(stamp, since))
}

pub spec fn History.tells(self, state: State, viewer: Viewer) -> Bool {
  every stamp: Stamp, since: Int { @fate(stamp, since) == fate(state, viewer, stamp, since) }
}

pub fn History.read(state: State, viewer: Viewer) -> History {
  claim if succeeds { result.tells(state, viewer) }
  claim if succeeds { adoptions.has_versions(state, viewer, result.successions) }
  claim if succeeds {
    every stamp: Stamp, since: Int {
      result.is_answered(stamp, since) == was_answered(state, viewer, stamp, since)
        and result.is_withheld(stamp, since) == was_withheld(state, viewer, stamp, since)
    }
  }

  History {
    successions: adoptions.read_successions(state, viewer),
    last_withheld: read_withheld(state, viewer),
  }
}

fn read_withheld(state: State, viewer: Viewer) -> PageMap<Int> {
  claim if succeeds {
    every stamp: Stamp, since: Int {
      (result.at(stamp) is some(revision) and revision > since)
        == was_withheld(state, viewer, stamp, since)
    }
  }

  entries = read_withholdings(state, viewer)
  last_withheld = PageMap.of(entries)
  prove every stamp: Stamp {
    if last_withheld.at(stamp) is some(at) {
      lists(entries, stamp, at) and was_withheld_at(state, viewer, stamp, at)
    }
  }

  last_withheld
}

// Each withheld range and the revision that declared it, oldest first.
fn read_withholdings(state: State, viewer: Viewer) -> List<(Range, Int)> {
  claim if succeeds { are_in_order(result) }
  claim if succeeds {
    every stamp: Stamp, at: Int {
      lists(result, stamp, at) == was_withheld_at(state, viewer, stamp, at)
    }
  }

  case = viewer.case()
  var entries = List<(Range, Int)>()
  for row in state.revisions.all().under(case) {
    invariant are_in_order(entries)
    invariant every entry in entries {
      every left: Int {
        _rest.rows_left().get((case, left)) is none or entry.1 < left
      }
    }

    invariant every stamp: Stamp, at: Int {
      lists(entries, stamp, at)
        == (_rest.rows_left().get((case, at)) is none and was_withheld_at(state, viewer, stamp, at))
    }

    (_, revision) = row.key()
    manifest = record.manifest(state, viewer, viewer.open(row.value()))
    prove row.key() == (case, revision)
    prove record.accepted_at(state, viewer, revision) == manifest
    declared = manifest.withheld.map(withholding => (withholding.range, revision))
    prove every stamp: Stamp, at: Int {
      lists(declared, stamp, at) == (at == revision and manifest.withholds(stamp))
    }

    entries += declared
  }

  entries
}

spec fn lists(entries: [(Range, Int)], stamp: Stamp, revision: Int) -> Bool {
  any entry in entries { entry.0.has(stamp) and entry.1 == revision }
}

spec fn are_in_order(entries: [(Range, Int)]) -> Bool {
  every j in 0..entries.size {
    every i in 0..j { entries[i].1 <= entries[j].1 }
  }
}

pub data Outcome {
  answered: PageSet = PageSet {},
  refused: PageSet = PageSet {},
  outstanding: PageSet,
}

// Each page that was asked for is in just one of the sets, and no other page is in any.
pub spec fn Outcome.puts(self, stamp: Stamp, is_asked: Bool, its_fate: Fate) -> Bool {
  @answered.has(stamp) == (is_asked and its_fate is :answered)
    and @refused.has(stamp) == (is_asked and its_fate is :refused)
    and @outstanding.has(stamp) == (is_asked and its_fate is :outstanding)
}

// `since` is the revision at which the pages were asked for.
pub fn History.outcome(self, asked: PageSet, since: Int) -> Outcome {
  claim every stamp: Stamp { result.puts(stamp, asked.has(stamp), @fate(stamp, since)) }

  (answered, unanswered) = @successions.split(asked, succession => succession.has_changed(since))
  (refused, outstanding) = @last_withheld.split(unanswered, revision => revision > since)
  Outcome { answered, refused, outstanding }
}

// Returns what came of the first page of `span`, and shortens the span to pages that share that.
pub fn History.narrow(self, series: Str, edit span: Span, since: Int) -> Fate {
  claim span.is_start_of(old span)
  claim every stamp: Stamp {
    if stamp.series == series and span.has(stamp.number) { @fate(stamp, since) == result }
  }

  if @successions.narrow(series, edit span) is some(succession) and succession.has_changed(since) {
    return :answered
  }

  withheld_at = @last_withheld.narrow(series, edit span)
  if withheld_at is some(revision) and revision > since { :refused } else { :outstanding }
}

// A version that's about to be put in force, after these others.
data Replacement { earlier: Succession, version: Version }

// It answers a page that was unanswered, or brings back the version that a request started with.
fn Replacement.changes_answer(self, since: Int) -> Bool {
  not @earlier.has_changed(since) or @earlier.version_at(since) == @version
}

// A history, and what the next acceptance will add to it.
pub type Prospect { history: History, replacements: PageMap<Replacement>, withheld: PageSet }

// None of these versions is in force yet.
pub spec fn are_new(state: State, viewer: Viewer, adopted: Versions) -> Bool {
  every stamp, version in adopted {
    not record.is_in_force(state, viewer, stamp, last_revision, version)
  }
}

// Whether the page has another fate once these versions are in force and these ranges withheld.
pub spec fn will_change(
  state: State,
  viewer: Viewer,
  adopted: Versions,
  withheld: [Range],
  stamp: Stamp,
  since: Int,
) -> Bool {
  is_answered = match adopted.get(stamp) {
    some(version) => not record.is_in_force(state, viewer, stamp, since, version)
    none => was_answered(state, viewer, stamp, since)
  }

  is_withheld = was_withheld(state, viewer, stamp, since) or page_sets.is_in(withheld, stamp)
  first_fit(is_answered, is_withheld) != fate(state, viewer, stamp, since)
}

pub spec fn Prospect.changes_page(self, stamp: Stamp, since: Int) -> Bool {
  (@replacements.at(stamp) is some(replacement) and replacement.changes_answer(since))
    or (@withheld.has(stamp) and @history.fate(stamp, since) is :outstanding)
}

pub fn Prospect.read(
  state: State,
  viewer: Viewer,
  adopted: Versions,
  withheld: [Range],
) -> Prospect {
  claim if succeeds and are_new(state, viewer, adopted) {
    every stamp: Stamp, since: Int {
      result.changes_page(stamp, since)
        == will_change(state, viewer, adopted, withheld, stamp, since)
    }
  }

  history = History.read(state, viewer)
  replacements = history.replacements(adopted)
  Prospect { history, replacements, withheld: PageSet.of(withheld) }
}

fn History.replacements(self, adopted: Versions) -> PageMap<Replacement> {
  claim every stamp: Stamp { result.at(stamp)?.version == adopted.get(stamp) }
  claim every stamp: Stamp, revision: Int {
    if result.at(stamp) is some(replacement) {
      replacement.earlier.in_force(revision) == adoptions.in_force(@successions, stamp, revision)
    }
  }

  var found = Map<Stamp, Replacement>()
  for stamp, version in adopted {
    invariant every done: Stamp {
      found.get(done)?.version == if _rest.has(done) { none } else { adopted.get(done) }
    }

    invariant every done, replacement in found {
      identical(replacement.earlier, @successions.at(done) else Succession {})
    }

    found[stamp] = Replacement { earlier: @successions.get(stamp) else Succession {}, version }
  }

  PageMap.of_pages(found)
}

// Whether the acceptance changes what came of any of these pages.
pub fn Prospect.changes(self, asked: PageSet, since: Int) -> Bool {
  claim result == any stamp: Stamp { asked.has(stamp) and @changes_page(stamp, since) }

  (changed, _) = @replacements.split(asked, replacement => replacement.changes_answer(since))
  if not changed.is_empty() { return true }

  (withheld, _) = asked.split(@withheld)
  not @history.outcome(withheld, since).outstanding.is_empty()
}

pub fn is_past(due_on: Date, now: Moment) -> Bool { time.date(now) > due_on }
