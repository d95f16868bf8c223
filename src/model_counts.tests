// The part of the plain model that goes stamp by stamp: ledgers, findings and the list to request.
import json { Json }
import server/scenarios { Reply }
import ./scenes { Parcel }
import ./stamps { Range, Stamp }

// With so few stamps, deliveries often overlap and conflict.
pub type Series = da | pd
pub type Small = Int where 1 <= it <= 4

pub fn stamp_of(series: Series, number: Small) -> Stamp {
  Stamp { series: series.name.upper_ascii(), number }
}

pub fn times_in(ranges: [Range], stamp: Stamp) -> Int {
  ranges.count(range => range.first <= stamp <= range.last)
}

pub fn all_stamps() -> List<Stamp> {
  Series.all.flat_map(series => List.filled_by(4, i => stamp_of(series, i + 1)))
}

fn status(sent: [Parcel], stamp: Stamp) -> Str {
  if not sent.any(parcel => times_in(parcel.promised, stamp) > 0) { return "unpromised" }
  if sent.any(parcel => parcel.pages.any(sheet => sheet.stamp == stamp)) { return "received" }
  withheld = sent.flat_map(parcel => parcel.withheld.map(withholding => withholding.range))
  if times_in(withheld, stamp) > 0 { "withheld" } else { "missing" }
}

pub fn check_ledger(reply: Reply, sent: [Parcel]) {
  for kind in ["received", "withheld", "missing"] {
    expected = all_stamps().filter(stamp => status(sent, stamp) == kind)
    expect reply.int_at("ledger.{kind}.count") == expected.size
    ranges = json.decode<List<Range>>(reply.json_at("ledger.{kind}.ranges"))
    for stamp in all_stamps() {
      expect times_in(ranges, stamp) == expected.count(other => other == stamp)
    }
  }

  expect reply.int_at("ledger.promised.count")
    == all_stamps().count(stamp => status(sent, stamp) != "unpromised")
}

// How many times some deliveries' letters, indexes and pages have one stamp.
data Mentions { promised: Int, withheld: Int, indexed: Int, delivered: Int }

fn mentions(sent: [Parcel], stamp: Stamp) -> Mentions {
  Mentions {
    promised: sent.sum(parcel => times_in(parcel.promised, stamp)),
    withheld: sent.sum(parcel => times_in(parcel.withheld.map(item => item.range), stamp)),
    indexed: sent.sum(parcel => times_in(parcel.index.map(entry => entry.range), stamp)),
    delivered: sent.sum(parcel => parcel.pages.count(sheet => sheet.stamp == stamp)),
  }
}

fn is_mentioned(sent: [Parcel], stamp: Stamp) -> Bool {
  Mentions { promised, withheld, indexed, delivered } = mentions(sent, stamp)
  promised + withheld + indexed + delivered > 0
}

fn is_gap(sent: [Parcel], stamp: Stamp) -> Bool {
  higher = all_stamps().filter(other => other.series == stamp.series and other > stamp)
  not is_mentioned(sent, stamp) and higher.any(other => is_mentioned(sent, other))
}

fn is_found(finding: Str, parcel: Parcel, earlier: List<Parcel>, stamp: Stamp) -> Bool {
  (now, before) = (mentions([parcel], stamp), mentions(earlier, stamp))
  match finding {
    "gaps" => is_gap(earlier + [parcel], stamp)
    "promised_twice" => now.promised > 1
    "indexed_twice" => now.indexed > 1
    "delivered_twice" => now.delivered > 1
    "promised_before" => now.promised > 0 and before.promised > 0
    "delivered_before" => now.delivered > 0 and before.delivered > 0
    "delivered_not_promised" => now.delivered > 0 and now.promised == 0
    "delivered_not_indexed" => now.delivered > 0 and now.indexed == 0
    "indexed_not_delivered" => now.indexed > 0 and now.delivered == 0
    "withheld_but_delivered" => now.withheld > 0 and now.delivered + before.delivered > 0
    "withheld_not_promised" => now.withheld > 0 and now.promised == 0
    else => panic("the model needs a rule for each finding")
  }
}

// The stamps have to be in order.
pub fn join_neighbors(stamps: [Stamp]) -> List<Range> {
  var ranges = List<Range>()
  for stamp in stamps {
    var first = stamp
    if ranges.last() is some(run) and run.last == Stamp { ..stamp, number: stamp.number - 1 } {
      first = run.first
      _ = ranges.pop()
    }

    ranges.push(Range { first, last: stamp })
  }

  ranges
}

data Counted is Json { count: Int, ranges: List<Range> }

pub fn check_findings(audit: Reply, parcel: Parcel, earlier: List<Parcel>) {
  for finding, reported in json.decode<Map<Text, Counted>>(audit.json_at("findings")) {
    found = all_stamps().filter(stamp => is_found(finding, parcel, earlier, stamp))
    expected = Counted { count: found.size, ranges: join_neighbors(found) }
    expect (finding, reported) == (finding, expected)
  }
}

data Asked is Json { range: Range, count: Int, reason: Text }

// `starts` has every start that was ever set, oldest first.
pub fn reason_to_ask(sent: [Parcel], starts: [Stamp], stamp: Stamp) -> Str? {
  Mentions { promised, withheld, indexed, delivered } = mentions(sent, stamp)
  if delivered > 0 { return none }
  latest = starts.last_where(start => start.series == stamp.series)
  if promised == 0 and latest is some(start) and stamp < start { return none }
  if withheld > 0 { return "withheld" }
  if promised > 0 { return "missing" }
  if indexed > 0 { return "indexed" }
  if is_gap(sent, stamp) { "gap" } else { none }
}

pub fn check_to_request(reply: Reply, sent: [Parcel], starts: [Stamp]) {
  var expected = List<Asked>()
  for reason in ["withheld", "missing", "indexed", "gap"] {
    for range in join_neighbors(
      all_stamps().filter(stamp => reason_to_ask(sent, starts, stamp) == reason)
    ) {
      expected.push(Asked { range, count: range.last.number - range.first.number + 1, reason })
    }
  }

  expected.sort_by(item => item.range.first)
  expect json.decode<List<Asked>>(reply.json_at("to_request")) == expected
}
