// The part of the plain model that follows requests and what's owed, stamp by stamp.
import json { Json }
import server/scenarios { Reply }
import ./manifests { IndexEntry }
import ./model_counts { all_stamps, join_neighbors, reason_to_ask, times_in }
import ./scenes { Parcel, Team }
import ./stamps { Range, Stamp }

// The accepted deliveries and their ids, the version that's in force under each stamp, and the
// starts that were set.
pub data Record {
  sent: List<Parcel> = [],
  ids: List<Text> = [],
  in_force: Map<Stamp, Int> = Map(),
  starts: List<Stamp> = [],
}

// `seen` is the record as it was when the request was recorded.
pub data Letter {
  id: Text,
  ranges: List<Range>,
  is_late: Bool,
  seen: Record,
  is_withdrawn: Bool = false,
}

pub fn may_ask(ranges: [Range], record: Record) -> Bool {
  asked = all_stamps().filter(stamp => times_in(ranges, stamp) > 0)
  asked.all(
    stamp => reason_to_ask(record.sent, record.starts, stamp) is not none
      or record.in_force.has(stamp)
  )
}

fn Letter.fate(self, stamp: Stamp, record: Record) -> Text? {
  if times_in(@ranges, stamp) == 0 { return none }
  if record.in_force.has(stamp) and record.in_force.get(stamp) != @seen.in_force.get(stamp) {
    return "answered"
  }

  since = record.sent[@seen.sent.size..].flat_map(parcel => parcel.withheld)
  if since.any(entry => times_in([entry.range], stamp) > 0) { "refused" } else { "outstanding" }
}

pub fn affected(letters: [Letter], before: Record, after: Record) -> List<Text> {
  letters.filter_map(letter => {
    has_changed = all_stamps().any(stamp => letter.fate(stamp, before) != letter.fate(stamp, after))
    if has_changed and not letter.is_withdrawn { letter.id } else { none }
  })
}

data Counted { count: Int, ranges: List<Range>? }
data Shown is Json { id: Text, overdue: Bool, withdrawn_because: Text?, ledger: Map<Text, Counted> }

fn Letter.shown(self, record: Record, has_ranges: Bool) -> Shown {
  var ledger = Map<Text, Counted>()
  for kind in ["asked", "answered", "refused", "outstanding"] {
    found = all_stamps()
      .filter(stamp => @fate(stamp, record) is some(fate) and (fate == kind or kind == "asked"))
    ledger[kind] = Counted {
      count: found.size,
      ranges: if has_ranges { join_neighbors(found) } else { none },
    }
  }

  Shown {
    id: @id,
    overdue: @is_late and not @is_withdrawn and ledger["outstanding"].count > 0,
    withdrawn_because: if @is_withdrawn { "Sent by mistake" } else { none },
    ledger,
  }
}

pub fn check_reply(reply: Reply, letter: Letter, record: Record) {
  expect json.decode<Shown>(reply.body) == letter.shown(record, has_ranges: true)
}

fn document(record: Record, stamp: Stamp) -> Text? {
  var best: IndexEntry? = none
  for entry in record.sent.flat_map(parcel => parcel.index) {
    if times_in([entry.range], stamp) == 0 { continue }
    if best is some(other) {
      if other.range.first > entry.range.first { continue }
      if other.range.first == entry.range.first and other.range.last < entry.range.last { continue }
    }

    best = entry
  }

  best?.title
}

data Owed is Json {
  range: Range,
  count: Int,
  reason: Text,
  document: Text?,
  withheld_because: Text?,
  promised_by: Text?,
  request: Text?,
  status: Text,
}

fn owed_page(stamp: Stamp, letters: [Letter], record: Record) -> Owed? {
  latest =
    letters.last_where(letter => not letter.is_withdrawn and times_in(letter.ranges, stamp) > 0)
  fate: Text = latest?.fate(stamp, record) else "not_asked"
  reason = reason_to_ask(record.sent, record.starts, stamp)
  is_unanswered = fate == "refused" or fate == "outstanding"
  if reason is none and not (record.in_force.has(stamp) and is_unanswered) { return none }

  withheld = record.sent.flat_map(parcel => parcel.withheld)
  promised_at = record.sent.find_where(parcel => times_in(parcel.promised, stamp) > 0)
  Owed {
    range: Range.only(stamp),
    count: 1,
    reason: reason else "better_copy",
    document: document(record, stamp),
    withheld_because: withheld.last_where(entry => times_in([entry.range], stamp) > 0)?.reason,
    promised_by: promised_at.map(at => record.ids[at]),
    request: latest?.id,
    status: if fate == "outstanding" and latest?.is_late == true { "overdue" } else { fate },
  }
}

fn owed(letters: [Letter], record: Record, from: Stamp) -> List<Owed> {
  var items = List<Owed>()
  for stamp in all_stamps().filter(other => other >= from) {
    var item = owed_page(stamp, letters, record) else continue
    if items.last() is some(last)
        and last.range.last == Stamp { ..stamp, number: stamp.number - 1 }
        and Owed { ..last, range: item.range, count: 1 } == item {
      item = Owed {
        ..item,
        range: Range { first: last.range.first, last: stamp },
        count: last.count + 1,
      }

      _ = items.pop()
    }

    items.push(item)
  }

  items
}

fn listed(team: Team, query: Str) -> List<Owed> {
  json.decode<List<Owed>>(team.get("owed?{query}").json_at("owed"))
}

pub fn check_case(team: Team, letters: [Letter], record: Record) {
  for letter in letters {
    check_reply(team.get("requests/{letter.id}"), letter, record)
  }

  expect json.decode<List<Shown>>(team.get("requests").json_at("requests"))
    == letters.map(letter => letter.shown(record, has_ranges: false))

  expected = owed(letters, record, from: all_stamps()[0])
  expect listed(team, "") == expected
  for status in ["not_asked", "refused", "outstanding", "overdue"] {
    expect listed(team, "status={status}") == expected.filter(item => item.status == status)
  }

  for from in [all_stamps()[2], all_stamps()[5]] {
    expect listed(team, "from={from}") == owed(letters, record, from)
  }
}
