// The route that lists what the defense is owed: what each range is, and what came of asking.
import json { Json }
import time { Date }
import server/http { Request, SignedIn }
import server/verbs { Verbs }
import ./access { Viewer }
import ./descriptions { Descriptions }
import ./manifests
import ./numbers { Span }
import ./outcomes { History }
import ./page_maps { PageMap }
import ./record
import ./requests { Reason, Wanted }
import ./stamps { Range, Stamp }
import ./state { database, State }

const page_size = 100

pub fn add_routes(edit router: http.Router<Text>) {
  // A full case takes over 400 MiB, if each entry and each requested range has a long series of
  // its own.
  router.with(http.Options { memory: 768 << 20, cpu: 15s }, group => {
    group.read("GET /cases/:case/owed", list)
  })
}

type Status = not_asked | refused | outstanding | overdue

data Item {
  range: Range,
  count: Int,
  reason: Reason,
  document: Text?,
  withheld_because: Text?,
  promised_by: Text?,
  request: Text?,
  status: Status,
}

data Filter is http.Query { status: Status?, from: Text = "" }
data OwedList is Json { owed: List<Item> = [], next: Stamp? = none }

fn list(caller: SignedIn<Text>, request: Request, case: Str, filter: Filter) -> OwedList {
  now = Clock.now()
  database.read(request, state => {
    viewer = access.viewer_for(state, caller, case)
    (candidates, descriptions) = read_record(state, viewer)
    sources = Sources {
      descriptions,
      latest: latest_requests(state, viewer),
      history: History.read(state, viewer),
      now,
    }

    OwedList.of(candidates, sources, filter.status, stamps.parse(filter.from))
  })
}

fn read_record(state: State, viewer: Viewer) -> (List<Wanted>, Descriptions) {
  accepted = record.accepted(state, viewer, record.latest_revision(state, viewer))
  candidates = requests.may_request(manifests.joint_coverage(accepted))
  (candidates, Descriptions.of(accepted, record.accepted_ids(state, viewer)))
}

data Latest { id: Text, revision: Int, due_on: Date }

fn latest_requests(state: State, viewer: Viewer) -> PageMap<Latest> {
  var entries = List<(Range, Latest)>()
  for row in state.requests.all().under(viewer.case()) {
    if state.withdrawals.has(row.key()) { continue }
    sent = viewer.open(row.value())
    latest = Latest { id: row.key().1, revision: sent.revision, due_on: sent.due_on }
    entries += sent.ranges.map(range => (range, latest))
  }

  PageMap.of(entries)
}

data Sources { descriptions: Descriptions, latest: PageMap<Latest>, history: History, now: Moment }

// Shortens `span`, which is part of the candidate, until its pages agree in everything. Returns
// their item, or none if they aren't owed.
fn Sources.narrow(self, candidate: Wanted, edit span: Span) -> Item? {
  series = candidate.range.first.series
  var request: Text? = none, status = Status.not_asked
  if @latest.narrow(series, edit span) is some(latest) {
    fate = @history.narrow(series, edit span, latest.revision)
    if fate is :answered and candidate.reason is :better_copy { return none }

    is_past = outcomes.is_past(latest.due_on, @now)
    status = if fate is :refused { :refused } else if is_past { :overdue } else { :outstanding }
    request = latest.id
  } else if candidate.reason is :better_copy {
    return none
  }

  document = @descriptions.document.narrow(series, edit span)
  withheld_because = @descriptions.withheld_because.narrow(series, edit span)
  promised_by = @descriptions.promised_by.narrow(series, edit span)
  Item {
    range: Range.of(series, span),
    count: span.size(),
    reason: candidate.reason,
    document,
    withheld_because,
    promised_by,
    request,
    status,
  }
}

// It stops at the end of a page, since each item has its own copy of a title and a reason, and all
// of a case's wouldn't fit in memory.
fn OwedList.of(candidates: [Wanted], sources: Sources, status: Status?, from: Stamp?) -> OwedList {
  var owed = List<Item>()
  for candidate in candidates {
    Range { first, last } = candidate.range
    start = if from is some(stamp) and stamp > first { stamp } else { first }
    if start > last { continue }

    var number: Int = start.number
    while number <= last.number {
      var span = Span { first: number, last: last.number }
      if sources.narrow(candidate, edit span) is some(item)
          and (status is none or status == item.status) {
        if not add(edit owed, item) { return OwedList { owed, next: item.range.first } }
      }

      number = span.last + 1
    }
  }

  OwedList { owed }
}

// Joins the item to the last one if it can. Returns false if it has to go on the next page.
fn add(edit owed: List<Item>, item: Item) -> Bool {
  if owed.last() is some(last) and last.is_continued_by(item) {
    range = Range { first: last.range.first, last: item.range.last }
    owed[owed.size - 1] = Item { ..item, range, count: range.span().size() }
    return true
  }

  if owed.size == page_size { return false }
  owed.push(item)
  true
}

fn Item.is_continued_by(self, other: Item) -> Bool {
  other.range.first.series == @range.last.series
    and other.range.first.number == @range.last.number + 1
    and Item { ..other, range: @range, count: @count } == self
}
