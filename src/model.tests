// A plain model of a case, which goes page by page and compares whole texts. It's written from the
// spec, and takes nothing from the service but the types of its JSON.
import json { Json }
import server/scenarios { Reply }
import ./manifests { IndexEntry, Withholding }
import ./scenes { Parcel, Sheet, Team }
import ./stamps { Range, Stamp }

// With so few stamps and texts, deliveries often overlap and conflict.
pub type Series = da | pd
pub type Small = Int where 1 <= it <= 4
pub type Wording = blue | red | green
pub data Run { series: Series, one_end: Small, other_end: Small }
pub data Leaf { series: Series, number: Small, wording: Wording }

// A delivery, and whether the attorney rules for its texts or for those in force.
pub data Step {
  promised: List<Run>,
  withheld: List<Run>,
  indexed: List<Run>,
  leaves: List<Leaf>,
  takes_new: Bool,
}

fn stamp_of(series: Series, number: Small) -> Stamp {
  Stamp { series: series.name.upper_ascii(), number }
}

fn Run.range(self) -> Range {
  Range {
    first: stamp_of(@series, min(@one_end, @other_end)),
    last: stamp_of(@series, max(@one_end, @other_end)),
  }
}

// No text is under two stamps, so nothing is reissued.
fn Leaf.sheet(self) -> Sheet {
  Sheet { stamp: stamp_of(@series, @number), text: "{@wording.name}:{@number}:{@series.name}" }
}

fn times_in(ranges: [Range], stamp: Stamp) -> Int {
  ranges.count(range => range.first <= stamp <= range.last)
}

fn all_stamps() -> List<Stamp> {
  Series.all.flat_map(series => List.filled_by(4, i => stamp_of(series, i + 1)))
}

fn status(sent: [Parcel], stamp: Stamp) -> Str {
  if not sent.any(parcel => times_in(parcel.promised, stamp) > 0) { return "unpromised" }
  if sent.any(parcel => parcel.pages.any(sheet => sheet.stamp == stamp)) { return "received" }
  withheld = sent.flat_map(parcel => parcel.withheld.map(withholding => withholding.range))
  if times_in(withheld, stamp) > 0 { "withheld" } else { "missing" }
}

fn check_ledger(reply: Reply, sent: [Parcel]) {
  for kind in ["received", "withheld", "missing"] {
    expected = all_stamps().filter(stamp => status(sent, stamp) == kind)
    expect reply.int_at("ledger.{kind}.count") == expected.size
    ranges = json.decode<List<Range>>(reply.json_at("ledger.{kind}.ranges"))
    for stamp in all_stamps() {
      expect times_in(ranges, stamp) == expected.count(other => other == stamp)
    }
  }

  expect reply.int_at("ledger.promised.count")
    == all_stamps().count(stamp => status(sent, stamp) != "unpromised")
}

// How many times some deliveries' letters, indexes and pages have one stamp.
data Mentions { promised: Int, withheld: Int, indexed: Int, delivered: Int }

fn mentions(sent: [Parcel], stamp: Stamp) -> Mentions {
  Mentions {
    promised: sent.sum(parcel => times_in(parcel.promised, stamp)),
    withheld: sent.sum(parcel => times_in(parcel.withheld.map(item => item.range), stamp)),
    indexed: sent.sum(parcel => times_in(parcel.index.map(entry => entry.range), stamp)),
    delivered: sent.sum(parcel => parcel.pages.count(sheet => sheet.stamp == stamp)),
  }
}

fn is_mentioned(sent: [Parcel], stamp: Stamp) -> Bool {
  Mentions { promised, withheld, indexed, delivered } = mentions(sent, stamp)
  promised + withheld + indexed + delivered > 0
}

fn is_gap(sent: [Parcel], stamp: Stamp) -> Bool {
  higher = all_stamps().filter(other => other.series == stamp.series and other > stamp)
  not is_mentioned(sent, stamp) and higher.any(other => is_mentioned(sent, other))
}

fn is_found(finding: Str, parcel: Parcel, earlier: List<Parcel>, stamp: Stamp) -> Bool {
  (now, before) = (mentions([parcel], stamp), mentions(earlier, stamp))
  match finding {
    "gaps" => is_gap(earlier + [parcel], stamp)
    "promised_twice" => now.promised > 1
    "indexed_twice" => now.indexed > 1
    "delivered_twice" => now.delivered > 1
    "promised_before" => now.promised > 0 and before.promised > 0
    "delivered_before" => now.delivered > 0 and before.delivered > 0
    "delivered_not_promised" => now.delivered > 0 and now.promised == 0
    "delivered_not_indexed" => now.delivered > 0 and now.indexed == 0
    "indexed_not_delivered" => now.indexed > 0 and now.delivered == 0
    "withheld_but_delivered" => now.withheld > 0 and now.delivered + before.delivered > 0
    "withheld_not_promised" => now.withheld > 0 and now.promised == 0
    else => panic("the model needs a rule for each finding")
  }
}

// The stamps have to be in order.
fn join_neighbors(stamps: [Stamp]) -> List<Range> {
  var ranges = List<Range>()
  for stamp in stamps {
    var first = stamp
    if ranges.last() is some(run) and run.last == Stamp { ..stamp, number: stamp.number - 1 } {
      first = run.first
      _ = ranges.pop()
    }

    ranges.push(Range { first, last: stamp })
  }

  ranges
}

data Counted is Json { count: Int, ranges: List<Range> }

fn check_findings(audit: Reply, parcel: Parcel, earlier: List<Parcel>) {
  for finding, reported in json.decode<Map<Text, Counted>>(audit.json_at("findings")) {
    found = all_stamps().filter(stamp => is_found(finding, parcel, earlier, stamp))
    expected = Counted { count: found.size, ranges: join_neighbors(found) }
    expect (finding, reported) == (finding, expected)
  }
}

data Asked is Json { range: Range, count: Int, reason: Text }

fn reason_to_ask(sent: [Parcel], stamp: Stamp) -> Str? {
  Mentions { promised, withheld, indexed, delivered } = mentions(sent, stamp)
  if delivered > 0 { return none }
  if withheld > 0 { return "withheld" }
  if promised > 0 { return "missing" }
  if indexed > 0 { return "indexed" }
  if is_gap(sent, stamp) { "gap" } else { none }
}

fn check_requests(reply: Reply, sent: [Parcel]) {
  var expected = List<Asked>()
  for reason in ["withheld", "missing", "indexed", "gap"] {
    for range in join_neighbors(
      all_stamps().filter(stamp => reason_to_ask(sent, stamp) == reason)
    ) {
      expected.push(Asked { range, count: range.last.number - range.first.number + 1, reason })
    }
  }

  expected.sort_by(item => item.range.first)
  expect json.decode<List<Asked>>(reply.json_at("to_request")) == expected
}

data Numbered is Json { version: Int }

// Finds the number that the service gave this text, by opening each of the stamp's versions.
fn version_of(team: Team, sheet: Sheet) -> Int {
  versions = json.decode<List<Numbered>>(team.get("pages/{sheet.stamp}").json_at("versions"))
  matching = versions.filter(
    item => team.get("pages/{sheet.stamp}/versions/{item.version}").text_at("text") == sheet.text
  )
  expect matching.size == 1
  matching[0].version
}

data Identified is Json { id: Text }

data Model {
  sent: List<Parcel> = [],
  in_force: Map<Stamp, Text> = Map(),
  notes: Map<Text, Sheet> = Map(),  // what each one cited, by its id
}

fn Model.check_notes(self, team: Team) {
  replaced = @notes.filter_map((id, cited) => if @in_force[cited.stamp] != cited.text {
    Identified { id }
  } else {
    none
  })

  expect json.decode<List<Identified>>(team.get("notes?changed=true").json_at("notes")) == replaced
  for id, cited in @notes {
    expect team.get("notes/{id}").text_at("pages.0.text") == cited.text
  }
}

fn Model.play(edit self, team: Team, step: Step) {
  parcel = Parcel {
    promised: step.promised.map(run => run.range()),
    withheld: step.withheld.map(run => Withholding { range: run.range(), reason: "Privileged" }),
    index: step.indexed.map(run => IndexEntry { range: run.range(), title: "Report" }),
    pages: step.leaves.map(leaf => leaf.sheet()),
  }

  id = team.upload(parcel)
  audit = team.get("deliveries/{id}")
  check_ledger(audit, [parcel])
  check_findings(audit, parcel, @sent)

  var rulings = Map<Stamp, Int>()
  for stamp in all_stamps() {
    var texts = parcel.pages.filter(sheet => sheet.stamp == stamp).map(sheet => sheet.text)
    if @in_force.get(stamp) is some(text) { texts.push(text) }
    chosen = (if step.takes_new { texts.first() } else { texts.last() }) else continue
    @in_force[stamp] = chosen
    if texts.any(text => text != chosen) {
      expect audit.text_at("conflicts.{rulings.size}.stamp") == "{stamp}"
      rulings[stamp] = version_of(team, Sheet { stamp, text: chosen })
    }
  }

  expect audit.int_at("conflicts.size") == rulings.size
  if not rulings.is_empty() {
    expect team.accept(id, @sent.size).text_at("error") == "ruling_needed"
  }

  report = team.accept(id, @sent.size, json.encode(rulings))
  check_findings(team.get("deliveries/{id}"), parcel, @sent)
  @sent.push(parcel)
  check_requests(report, @sent)
  ledger = team.get("ledger")
  check_ledger(ledger, @sent)
  check_requests(ledger, @sent)

  if parcel.pages.first() is some(sheet) {
    citation =
      json.object().put("stamp", sheet.stamp).put("version", version_of(team, sheet)).finish()
    @notes[team.note("[{citation}]").text_at("id")] = sheet
  }

  @check_notes(team)
}

// Uploads and accepts each delivery, and compares the service's answers with the model's.
pub fn compare(team: Team, steps: [Step]) {
  var model = Model {}
  for step in steps { model.play(team, step) }
}
