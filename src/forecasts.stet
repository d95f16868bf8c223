// Finds the requests whose ledgers an acceptance changes.
import ./access { Viewer }
import ./conflicts { Versions }
import ./outcomes { History }
import ./page_sets { PageSet }
import ./stamps { Range }
import ./state { State }

// It's worked out before the acceptance's change, since it takes reading the whole record.
pub data Forecast {
  is_affected: Map<Text, Bool> = Map(),  // for each request that there was then
  touched: PageSet = PageSet {},  // the pages that get another version, or are declared withheld
}

// `adopted` has the versions that the acceptance puts in force, and none that are in force already.
pub fn Forecast.of(state: State, viewer: Viewer, adopted: Versions, withheld: [Range]) -> Forecast {
  var forecast = Forecast { touched: PageSet.of(adopted.keys().map(Range.only) + withheld) }
  if state.requests.count_under(viewer.case()) == 0 { return forecast }

  prospect = History.read(state, viewer).followed_by(adopted, withheld)
  for row in state.requests.all().under(viewer.case()) {
    sent = viewer.open(row.value())
    forecast.is_affected[row.key().1] = prospect.changes(PageSet.of(sent.ranges), sent.revision)
  }

  forecast
}

// Returns the requests' ids, in the order they were recorded.
pub fn Forecast.affected_requests(self, state: State, viewer: Viewer) -> List<Text> {
  var affected = List<Text>()
  for row in state.requests.all().under(viewer.case()) {
    if state.withdrawals.has(row.key()) { continue }

    // A request that was recorded since is all outstanding, so any touch changes it.
    is_affected = @is_affected.get(row.key().1) else @touches(viewer.open(row.value()).ranges)
    if is_affected { affected.push(row.key().1) }
  }

  affected
}

fn Forecast.touches(self, ranges: [Range]) -> Bool {
  not PageSet.of(ranges).split(@touched).0.is_empty()
}
