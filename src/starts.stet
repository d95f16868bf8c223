// Where the defense's part of each series begins, and the route by which an attorney says so.
import error
import json { Json }
import server/http { Request, Response, SignedIn }
import server/private_rows { Private }
import server/saved_state { Tx }
import server/verbs { Verbs }
import ./access { Viewer }
import ./numbers { Number, Span }
import ./page_sets { is_in, PageSet }
import ./stamps { Range, Stamp }
import ./state { database, State }

const max_case_starts = 100

pub fn add_routes(edit router: http.Router<Text>) {
  router.write("POST /cases/:case/starts", set_start)
}

// A start at 1 is the same as none, so it's never kept.
pub type Start = Number where it >= 2

pub data Starts { by_series: Map<Text, Start> = Map() }

pub spec fn saved_starts(state: State, viewer: Viewer) -> Starts {
  viewer.sees(state.starts.row(viewer.case())) else Starts {}
}

pub fn Starts.read(state: State, viewer: Viewer) -> Starts {
  claim identical(result, saved_starts(state, viewer))

  stored = state.starts.get(viewer.case()) else return Starts {}
  viewer.open(stored)
}

pub fn Starts.stamps(self) -> List<Stamp> {
  claim every stamp: Stamp {
    result.has(stamp) == (@by_series.get(stamp.series) is some(start) and start == stamp.number)
  }

  claim result.size == @by_series.size and result.is_sorted()

  @by_series.map((series, number) => Stamp { series, number }).sorted()
}

pub spec fn is_below(stamp: Stamp, starts: Starts) -> Bool {
  starts.by_series.get(stamp.series) is some(start) and stamp.number < start
}

// The pages that are below their series' start, and in none of the `kept` ranges.
pub fn Starts.pages_below(self, kept: [Range]) -> List<Range> {
  claim every stamp: Stamp {
    is_in(result, stamp) == (is_below(stamp, self) and not is_in(kept, stamp))
  }

  below = @by_series.map((series, start) => Range.of(series, Span { first: 0, last: start - 1 }))
  PageSet.of(below).without(kept.filter(range => @by_series.has(range.first.series))).ranges()
}

pub fn Starts.after_setting(self, start: Stamp) -> Starts {
  // It replaces its series' earlier start, whether that was higher or lower.
  claim every stamp: Stamp {
    if stamp.series == start.series {
      is_below(stamp, result) == (start.number > 1 and stamp.number < start.number)
    }
  }

  claim every series: Text {
    series == start.series or result.by_series.get(series) == @by_series.get(series)
  }

  var by_series = copy @by_series
  if start.number > 1 {
    by_series[start.series] = start.number
  } else {
    _ = by_series.swap_remove(start.series)
  }

  Starts { by_series }
}

// Some routes work out the list to request before their change, which would hold up other writers.
// That change calls `check_unchanged`, and this runs the route again if a start was set in between.
pub fn retry_if_changed(attempt: fn() -> Response fails error.Error) -> Response {
  loop {
    return attempt() catch failure {
      if failure.code != "starts_changed" { fail failure }
      continue
    }
  }
}

pub fn Starts.check_unchanged(self, state: State, edit tx: Tx, viewer: Viewer) {
  claim succeeds == (self == saved_starts(state, viewer))

  if Starts.read(state, viewer) == self { return }
  tx.rollback()  // Otherwise the request couldn't write again.
  fail error.conflict("a start was set meanwhile", code: "starts_changed")
}

type FirstStamp = Stamp where it.number >= 1, "must have a number of 1 or more"

data NewStart is Json { stamp: FirstStamp }
data StartList is Json { starts: List<Stamp> }

fn set_start(caller: SignedIn<Text>, request: Request, case: Str, new: NewStart) -> Response {
  database.write(request, caller, (state, tx) => {
    viewer = access.attorney_for(state, tx, case)
    starts = save(edit state, viewer, new.stamp)
    http.json_of(200, StartList { starts: starts.stamps() })
  })
}

fn save(edit state: State, viewer: Viewer, start: Stamp) -> Starts {
  claim if succeeds {
    result == saved_starts(state, viewer)
      and result == saved_starts(old state, viewer).after_setting(start)
  }

  // Only a start for a 101st series is refused.
  claim if saved_starts(old state, viewer).by_series.size <= 100 {
    earlier = saved_starts(old state, viewer).by_series
    fails == (earlier.size == 100 and start.number > 1 and not earlier.has(start.series))
  }

  // No revision, delivery or request is touched.
  claim state.differs_only_in_starts(old state, viewer.case())

  starts = Starts.read(state, viewer).after_setting(start)
  if starts.by_series.size > max_case_starts {
    fail error.conflict("a case holds {max_case_starts} starts", code: "case_full")
  }

  state.starts.put(viewer.case(), Private(viewer.case(), starts))
  starts
}
