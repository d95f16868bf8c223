// The route that lists what the defense is owed: what each range is, and what came of asking.
import json { Json }
import time { Date }
import server/http { Request, SignedIn }
import server/verbs { Verbs }
import ./access { Viewer }
import ./descriptions { Descriptions }
import ./ledger { Coverage }
import ./manifests { Manifest }
import ./numbers { Span }
import ./outcomes { History }
import ./page_maps { PageMap }
import ./page_sets { is_in, one_if }
import ./record
import ./stamps { Range, Stamp }
import ./starts { saved_starts, Starts }
import ./state { database, State }
import ./wanted { Reason, Wanted }

const page_size = 100

pub fn add_routes(edit router: http.Router<Text>) {
  // A full case takes over 400 MiB, if each entry and each requested range has a long series of
  // its own.
  router.with(http.Options { memory: 768 << 20, cpu: 15s }, group => {
    group.read("GET /cases/:case/owed", list)
  })
}

type Status = not_asked | refused | outstanding | overdue

data Item {
  range: Range,
  count: Int,
  reason: Reason,
  document: Text?,
  withheld_because: Text?,
  promised_by: Text?,
  request: Text?,
  status: Status,
}

data Filter is http.Query { status: Status?, from: Text = "" }
data OwedList is Json { owed: List<Item> = [], next: Stamp? = none }

fn list(caller: SignedIn<Text>, request: Request, case: Str, filter: Filter) -> OwedList {
  now = Clock.now()
  from = stamps.parse(filter.from)
  database.read(request, state => {
    OwedList.read(state, access.viewer_for(state, caller, case), now, filter.status, from)
  })
}

spec fn times_listed(owed: [Item], stamp: Stamp) -> Int {
  owed.count(item => item.range.has(stamp))
}

spec fn is_between(from: Stamp?, stamp: Stamp, next: Stamp?) -> Bool {
  not (from is some(first) and stamp < first) and not (next is some(end) and stamp >= end)
}

fn OwedList.read(
  state: State,
  viewer: Viewer,
  now: Moment,
  status: Status?,
  from: Stamp?,
) -> OwedList {
  // A page on the list to request is there once, whatever was asked or withdrawn. No other page is,
  // unless we hold it.
  claim if succeeds and status is none {
    any accepted: List<Manifest> {
      record.is_record(state, viewer, record.revision_count(state, viewer), accepted)
        and any coverage: Coverage {
          manifests.is_gathered(coverage, accepted)
            and result.has_list_for(coverage, saved_starts(state, viewer), from)
        }
    }
  }

  accepted = record.accepted(state, viewer, record.latest_revision(state, viewer))
  coverage = manifests.joint_coverage(accepted)
  starts = Starts.read(state, viewer)
  candidates = wanted.may_request(coverage, starts)
  sources = Sources {
    descriptions: Descriptions.of(accepted, record.accepted_ids(state, viewer)),
    latest: latest_requests(state, viewer),
    history: History.read(state, viewer),
    now,
  }

  proof wanted.grounds_are_apart(candidates, coverage, starts)
  page = OwedList.of(candidates, sources, status, from)
  prove if status is none { page.has_list_for(coverage, starts, from) }
  page
}

spec fn OwedList.has_list_for(self, coverage: Coverage, starts: Starts, from: Stamp?) -> Bool {
  every stamp: Stamp {
    if wanted.reason_for(coverage, starts, stamp) is not none {
      times_listed(@owed, stamp) == one_if(is_between(from, stamp, @next))
    } else {
      times_listed(@owed, stamp) == 0 or is_in(coverage.delivered, stamp)
    }
  }
}

data Latest { id: Text, revision: Int, due_on: Date }

fn latest_requests(state: State, viewer: Viewer) -> PageMap<Latest> {
  var entries = List<(Range, Latest)>()
  for row in state.requests.all().under(viewer.case()) {
    if state.withdrawals.has(row.key()) { continue }
    sent = viewer.open(row.value())
    latest = Latest { id: row.key().1, revision: sent.revision, due_on: sent.due_on }
    entries += sent.ranges.map(range => (range, latest))
  }

  PageMap.of(entries)
}

data Sources { descriptions: Descriptions, latest: PageMap<Latest>, history: History, now: Moment }

// A page that we hold is owed only while its latest request is unanswered.
spec fn Sources.is_owed(self, stamp: Stamp, reason: Reason) -> Bool {
  reason is not :better_copy
    or (@latest.at(stamp) is some(latest)
      and @history.fate(stamp, latest.revision) is not :answered)
}

spec fn Sources.status(self, stamp: Stamp) -> Status {
  latest = @latest.at(stamp) else return :not_asked
  if @history.fate(stamp, latest.revision) is :refused { return :refused }
  if outcomes.is_past(latest.due_on, @now) { :overdue } else { :outstanding }
}

spec fn Sources.describes(self, item: Item, stamp: Stamp) -> Bool {
  item.status == @status(stamp) and item.request == @latest.at(stamp)?.id
}

// Shortens `span`, which is part of the candidate, until its pages agree in everything. Returns
// their item, or none if they aren't owed.
fn Sources.narrow(self, candidate: Wanted, edit span: Span) -> Item? {
  claim span.is_start_of(old span)
  claim if result is some(item) {
    item.range == Range.of(candidate.range.first.series, span)
      and item.count == item.range.size()
      and item.reason == candidate.reason
  }

  claim every stamp: Stamp {
    if stamp.series == candidate.range.first.series and span.has(stamp.number) {
      @is_owed(stamp, candidate.reason) == (result is not none)
        and (if result is some(item) { @describes(item, stamp) } else { true })
    }
  }

  series = candidate.range.first.series
  var request: Text? = none, status = Status.not_asked
  if @latest.narrow(series, edit span) is some(latest) {
    fate = @history.narrow(series, edit span, latest.revision)
    if fate is :answered and candidate.reason is :better_copy { return none }

    is_past = outcomes.is_past(latest.due_on, @now)
    status = if fate is :refused { :refused } else if is_past { :overdue } else { :outstanding }
    request = latest.id
  } else if candidate.reason is :better_copy {
    return none
  }

  document = @descriptions.document.narrow(series, edit span)
  withheld_because = @descriptions.withheld_because.narrow(series, edit span)
  promised_by = @descriptions.promised_by.narrow(series, edit span)
  Item {
    range: Range.of(series, span),
    count: span.size(),
    reason: candidate.reason,
    document,
    withheld_because,
    promised_by,
    request,
    status,
  }
}

spec fn Sources.shows(self, candidate: Wanted, status: Status?, stamp: Stamp) -> Bool {
  candidate.range.has(stamp)
    and @is_owed(stamp, candidate.reason)
    and (status is none or status == @status(stamp))
}

spec fn are_right(owed: [Item], candidates: [Wanted], sources: Sources) -> Bool {
  every item in owed {
    item.count == item.range.size() and every stamp: Stamp {
      if item.range.has(stamp) {
        sources.describes(item, stamp) and any candidate in candidates {
          candidate.range.has(stamp) and candidate.reason == item.reason
        }
      }
    }
  }
}

// It stops at the end of a page, since each item has its own copy of a title and a reason, and all
// of a case's wouldn't fit in memory.
fn OwedList.of(candidates: [Wanted], sources: Sources, status: Status?, from: Stamp?) -> OwedList {
  proved require wanted.are_apart(candidates)
  claim result.next is none or result.owed.size == 100
  claim are_right(result.owed, candidates, sources)
  claim every stamp: Stamp {
    times_listed(result.owed, stamp) == one_if(
      is_between(from, stamp, result.next) and any_shows(candidates, sources, status, stamp)
    )
  }

  var owed = List<Item>()
  for at, candidate in candidates {
    invariant every stamp: Stamp {
      times_listed(owed, stamp) == one_if(
        is_between(from, stamp, none) and any_shows(candidates[..at], sources, status, stamp)
      )
    }

    rest = span_from(candidate.range, from) else continue
    var number: Int = rest.first
    while number <= rest.last {
      invariant rest.first <= number
      invariant are_right(owed, candidates, sources)
      invariant every stamp: Stamp {
        is_done = any_shows(candidates[..at], sources, status, stamp)
          or (stamp.number < number and sources.shows(candidate, status, stamp))
        times_listed(owed, stamp) == one_if(is_between(from, stamp, none) and is_done)
      }

      var span = Span { first: number, last: rest.last }
      if sources.narrow(candidate, edit span) is some(item)
          and (status is none or status == item.status) {
        if not add(edit owed, item) { return OwedList { owed, next: item.range.first } }
      }

      number = span.last + 1
    }
  }

  OwedList { owed }
}

spec fn any_shows(candidates: [Wanted], sources: Sources, status: Status?, stamp: Stamp) -> Bool {
  any candidate in candidates { sources.shows(candidate, status, stamp) }
}

// The part of the range that isn't before `from`.
fn span_from(range: Range, from: Stamp?) -> Span? {
  claim if result is some(span) {
    range.first.number <= span.first and span.last == range.last.number
  }

  claim every stamp: Stamp {
    if range.has(stamp) {
      is_between(from, stamp, none) == (result is some(span) and span.has(stamp.number))
    }
  }

  start = if from is some(stamp) and stamp > range.first { stamp } else { range.first }
  if start > range.last { none } else { Span { first: start.number, last: range.last.number } }
}

// Joins the item to the last one if it can. Returns false if it has to go on the next page.
fn add(edit owed: List<Item>, item: Item) -> Bool {
  claim result or (owed == old owed and owed.size == page_size)
  claim every stamp: Stamp {
    times_listed(owed, stamp)
      == times_listed(old owed, stamp) + one_if(result and item.range.has(stamp))
  }

  if owed.last() is some(last) and last.is_continued_by(item) {
    range = Range { first: last.range.first, last: item.range.last }
    owed[owed.size - 1] = Item { ..item, range, count: range.span().size() }
    return true
  }

  if owed.size == page_size { return false }
  owed.push(item)
  true
}

fn Item.is_continued_by(self, other: Item) -> Bool {
  other.range.first.series == @range.last.series
    and other.range.first.number == @range.last.number + 1
    and Item { ..other, range: @range, count: @count } == self
}
