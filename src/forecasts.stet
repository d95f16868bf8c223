// Finds the requests whose ledgers an acceptance changes.
import ./access { Viewer }
import ./conflicts { Versions }
import ./outcomes { Prospect }
import ./page_sets { is_in, PageSet }
import ./sent_requests { saved_request }
import ./stamps { Range, Stamp }
import ./state { SentRequest, State }

// It's worked out before the acceptance's change, since it takes reading the whole record.
pub data Forecast {
  is_affected: Map<Text, Bool> = Map(),  // for each request that there was then
  touched: PageSet = PageSet {},  // the pages that get another version, or are declared withheld
}

spec fn is_affected(
  state: State,
  viewer: Viewer,
  adopted: Versions,
  withheld: [Range],
  sent: SentRequest,
) -> Bool {
  any stamp: Stamp {
    is_in(sent.ranges, stamp)
      and outcomes.will_change(state, viewer, adopted, withheld, stamp, sent.revision)
  }
}

// `adopted` has the versions that the acceptance puts in force, and none that are in force already.
pub fn Forecast.of(state: State, viewer: Viewer, adopted: Versions, withheld: [Range]) -> Forecast {
  claim if succeeds and outcomes.are_new(state, viewer, adopted) {
    every id: Text {
      if saved_request(state, viewer, id) is some(sent) {
        result.is_affected.get(id) == is_affected(state, viewer, adopted, withheld, sent)
      }
    }
  }

  var forecast = Forecast { touched: PageSet.of(adopted.keys().map(Range.only) + withheld) }
  if state.requests.count_under(viewer.case()) == 0 { return forecast }

  prospect = Prospect.read(state, viewer, adopted, withheld)
  for row in state.requests.all().under(viewer.case()) {
    invariant if outcomes.are_new(state, viewer, adopted) {
      every id: Text {
        if saved_request(state, viewer, id) is some(done)
            and _rest.rows_left().get((viewer.case(), id)) is none {
          forecast.is_affected.get(id) == is_affected(state, viewer, adopted, withheld, done)
        }
      }
    }

    sent = viewer.open(row.value())
    prove row.key() == (viewer.case(), row.key().1)
    prove saved_request(state, viewer, row.key().1) == sent
    forecast.is_affected[row.key().1] = prospect.changes(PageSet.of(sent.ranges), sent.revision)
  }

  forecast
}

// Returns the requests' ids, in the order they were recorded.
pub fn Forecast.affected_requests(self, state: State, viewer: Viewer) -> List<Text> {
  var affected = List<Text>()
  for row in state.requests.all().under(viewer.case()) {
    if state.withdrawals.has(row.key()) { continue }

    // A request that was recorded since is all outstanding, so any touch changes it.
    is_affected = @is_affected.get(row.key().1) else @touches(viewer.open(row.value()).ranges)
    if is_affected { affected.push(row.key().1) }
  }

  affected
}

fn Forecast.touches(self, ranges: [Range]) -> Bool {
  not PageSet.of(ranges).split(@touched).0.is_empty()
}
