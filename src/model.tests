// A plain model of a case, which goes page by page and compares whole texts. It's written from the
// spec, and takes nothing from the service but the types of its JSON.
import json { Json }
import server/scenarios { Reply }
import ./manifests { Withholding }
import ./scenes { Parcel, Sheet, Team }
import ./stamps { Range, Stamp }

// With so few stamps and texts, deliveries often overlap and conflict.
pub type Series = da | pd
pub type Small = Int where 1 <= it <= 4
pub type Wording = blue | red | green
pub data Run { series: Series, one_end: Small, other_end: Small }
pub data Leaf { series: Series, number: Small, wording: Wording }

// A delivery, and whether the attorney rules for its texts or for those in force.
pub data Step { promised: List<Run>, withheld: List<Run>, leaves: List<Leaf>, takes_new: Bool }

fn stamp_of(series: Series, number: Small) -> Stamp {
  Stamp { series: series.name.upper_ascii(), number }
}

fn Run.range(self) -> Range {
  Range {
    first: stamp_of(@series, min(@one_end, @other_end)),
    last: stamp_of(@series, max(@one_end, @other_end)),
  }
}

// No text is under two stamps, so nothing is reissued.
fn Leaf.sheet(self) -> Sheet {
  Sheet { stamp: stamp_of(@series, @number), text: "{@wording.name}:{@number}:{@series.name}" }
}

fn times_in(ranges: [Range], stamp: Stamp) -> Int {
  ranges.count(range => range.first <= stamp <= range.last)
}

fn all_stamps() -> List<Stamp> {
  Series.all.flat_map(series => List.filled_by(4, i => stamp_of(series, i + 1)))
}

fn status(sent: [Parcel], stamp: Stamp) -> Str {
  if not sent.any(parcel => times_in(parcel.promised, stamp) > 0) { return "unpromised" }
  if sent.any(parcel => parcel.pages.any(sheet => sheet.stamp == stamp)) { return "received" }
  withheld = sent.flat_map(parcel => parcel.withheld.map(withholding => withholding.range))
  if times_in(withheld, stamp) > 0 { "withheld" } else { "missing" }
}

fn check_ledger(reply: Reply, sent: [Parcel]) {
  for kind in ["received", "withheld", "missing"] {
    expected = all_stamps().filter(stamp => status(sent, stamp) == kind)
    expect reply.int_at("ledger.{kind}.count") == expected.size
    ranges = json.decode<List<Range>>(reply.json_at("ledger.{kind}.ranges"))
    for stamp in all_stamps() {
      expect times_in(ranges, stamp) == expected.count(other => other == stamp)
    }
  }

  expect reply.int_at("ledger.promised.count")
    == all_stamps().count(stamp => status(sent, stamp) != "unpromised")
}

data Asked is Json { range: Range, reason: Text }

fn check_requests(report: Reply, sent: [Parcel]) {
  asked = json.decode<List<Asked>>(report.json_at("to_request"))
  for stamp in all_stamps() {
    reasons = asked.filter(item => times_in([item.range], stamp) > 0).map(item => item.reason)
    match status(sent, stamp) {
      "unpromised" => expect reasons.size <= 1 and not reasons.has("missing")
      "received" => expect reasons.is_empty()
      absence => expect reasons.join(" ") == absence
    }
  }
}

data Numbered is Json { version: Int }

// Finds the number that the service gave this text, by opening each of the stamp's versions.
fn version_of(team: Team, sheet: Sheet) -> Int {
  versions = json.decode<List<Numbered>>(team.get("pages/{sheet.stamp}").json_at("versions"))
  matching = versions.filter(
    item => team.get("pages/{sheet.stamp}/versions/{item.version}").text_at("text") == sheet.text
  )
  expect matching.size == 1
  matching[0].version
}

data Identified is Json { id: Text }

data Model {
  sent: List<Parcel> = [],
  in_force: Map<Stamp, Text> = Map(),
  notes: Map<Text, Sheet> = Map(),  // what each one cited, by its id
}

fn Model.check_notes(self, team: Team) {
  replaced = @notes.filter_map((id, cited) => if @in_force[cited.stamp] != cited.text {
    Identified { id }
  } else {
    none
  })

  expect json.decode<List<Identified>>(team.get("notes?changed=true").json_at("notes")) == replaced
  for id, cited in @notes {
    expect team.get("notes/{id}").text_at("pages.0.text") == cited.text
  }
}

fn Model.play(edit self, team: Team, step: Step) {
  parcel = Parcel {
    promised: step.promised.map(run => run.range()),
    withheld: step.withheld.map(run => Withholding { range: run.range(), reason: "Privileged" }),
    pages: step.leaves.map(leaf => leaf.sheet()),
  }

  id = team.upload(parcel)
  audit = team.get("deliveries/{id}")
  check_ledger(audit, [parcel])

  var rulings = Map<Stamp, Int>()
  for stamp in all_stamps() {
    var texts = parcel.pages.filter(sheet => sheet.stamp == stamp).map(sheet => sheet.text)
    if @in_force.get(stamp) is some(text) { texts.push(text) }
    chosen = (if step.takes_new { texts.first() } else { texts.last() }) else continue
    @in_force[stamp] = chosen
    if texts.any(text => text != chosen) {
      expect audit.text_at("conflicts.{rulings.size}.stamp") == "{stamp}"
      rulings[stamp] = version_of(team, Sheet { stamp, text: chosen })
    }
  }

  expect audit.int_at("conflicts.size") == rulings.size
  if not rulings.is_empty() {
    expect team.accept(id, @sent.size).text_at("error") == "ruling_needed"
  }

  report = team.accept(id, @sent.size, json.encode(rulings))
  @sent.push(parcel)
  check_requests(report, @sent)
  check_ledger(team.get("ledger"), @sent)

  if parcel.pages.first() is some(sheet) {
    citation =
      json.object().put("stamp", sheet.stamp).put("version", version_of(team, sheet)).finish()
    @notes[team.note("[{citation}]").text_at("id")] = sheet
  }

  @check_notes(team)
}

// Uploads and accepts each delivery, and compares the service's answers with the model's.
pub fn compare(team: Team, steps: [Step]) {
  var model = Model {}
  for step in steps { model.play(team, step) }
}
