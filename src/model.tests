// A plain model of a case, which goes page by page and compares whole texts. It's written from the
// spec, and takes nothing from the service but the types of its JSON.
import json { Json }
import ./manifests { IndexEntry, Withholding }
import ./model_counts {
  Series, Small, all_stamps, check_findings, check_ledger, check_requests, stamp_of,
}
import ./scenes { Parcel, Sheet, Team }
import ./stamps { Range, Stamp }

pub type Wording = blue | red | green
pub data Run { series: Series, one_end: Small, other_end: Small }
pub data Leaf { series: Series, number: Small, wording: Wording }

// A delivery, and whether the attorney rules for its texts or for those in force.
pub data Step {
  promised: List<Run>,
  withheld: List<Run>,
  indexed: List<Run>,
  leaves: List<Leaf>,
  takes_new: Bool,
}

fn Run.range(self) -> Range {
  Range {
    first: stamp_of(@series, min(@one_end, @other_end)),
    last: stamp_of(@series, max(@one_end, @other_end)),
  }
}

// No text is under two stamps, so nothing is reissued.
fn Leaf.sheet(self) -> Sheet {
  Sheet { stamp: stamp_of(@series, @number), text: "{@wording.name}:{@number}:{@series.name}" }
}

data Numbered is Json { version: Int }

// Finds the number that the service gave this text, by opening each of the stamp's versions.
fn version_of(team: Team, sheet: Sheet) -> Int {
  versions = json.decode<List<Numbered>>(team.get("pages/{sheet.stamp}").json_at("versions"))
  matching = versions.filter(
    item => team.get("pages/{sheet.stamp}/versions/{item.version}").text_at("text") == sheet.text
  )
  expect matching.size == 1
  matching[0].version
}

data Identified is Json { id: Text }

data Model {
  sent: List<Parcel> = [],
  in_force: Map<Stamp, Text> = Map(),
  notes: Map<Text, Sheet> = Map(),  // what each one cited, by its id
}

fn Model.check_notes(self, team: Team) {
  replaced = @notes.filter_map((id, cited) => if @in_force[cited.stamp] != cited.text {
    Identified { id }
  } else {
    none
  })

  expect json.decode<List<Identified>>(team.get("notes?changed=true").json_at("notes")) == replaced
  for id, cited in @notes {
    expect team.get("notes/{id}").text_at("pages.0.text") == cited.text
  }
}

fn Model.play(edit self, team: Team, step: Step) {
  parcel = Parcel {
    promised: step.promised.map(run => run.range()),
    withheld: step.withheld.map(run => Withholding { range: run.range(), reason: "Privileged" }),
    index: step.indexed.map(run => IndexEntry { range: run.range(), title: "Report" }),
    pages: step.leaves.map(leaf => leaf.sheet()),
  }

  id = team.upload(parcel)
  audit = team.get("deliveries/{id}")
  check_ledger(audit, [parcel])
  check_findings(audit, parcel, @sent)

  var rulings = Map<Stamp, Int>()
  for stamp in all_stamps() {
    var texts = parcel.pages.filter(sheet => sheet.stamp == stamp).map(sheet => sheet.text)
    if @in_force.get(stamp) is some(text) { texts.push(text) }
    chosen = (if step.takes_new { texts.first() } else { texts.last() }) else continue
    @in_force[stamp] = chosen
    if texts.any(text => text != chosen) {
      expect audit.text_at("conflicts.{rulings.size}.stamp") == "{stamp}"
      rulings[stamp] = version_of(team, Sheet { stamp, text: chosen })
    }
  }

  expect audit.int_at("conflicts.size") == rulings.size
  if not rulings.is_empty() {
    expect team.accept(id, @sent.size).text_at("error") == "ruling_needed"
  }

  report = team.accept(id, @sent.size, json.encode(rulings))
  check_findings(team.get("deliveries/{id}"), parcel, @sent)
  @sent.push(parcel)
  check_requests(report, @sent)
  ledger = team.get("ledger")
  check_ledger(ledger, @sent)
  check_requests(ledger, @sent)

  if parcel.pages.first() is some(sheet) {
    citation =
      json.object().put("stamp", sheet.stamp).put("version", version_of(team, sheet)).finish()
    @notes[team.note("[{citation}]").text_at("id")] = sheet
  }

  @check_notes(team)
}

// Uploads and accepts each delivery, and compares the service's answers with the model's.
pub fn compare(team: Team, steps: [Step]) {
  var model = Model {}
  for step in steps { model.play(team, step) }
}
