// A plain model of a case, which goes page by page and compares whole texts. It's written from the
// spec, and takes nothing from the service but the types of its JSON.
import json { Json }
import server/scenarios { Reply }
import ./manifests { IndexEntry, Withholding }
import ./model_counts {
  Series, Small, all_stamps, check_findings, check_ledger, check_requests, stamp_of,
}
import ./scenes { Parcel, Sheet, Team }
import ./stamps { Range, Stamp }

pub type Wording = blue | red | green
pub data Run { series: Series, one_end: Small, other_end: Small }
pub data Leaf { series: Series, number: Small, wording: Wording }

// Chooses among whatever there is at the time, such as the versions to rule for.
pub type Pick = Int where 0 <= it <= 23

// What the attorney does with the deliveries that are waiting.
pub type Choice = accept_newest | accept_oldest | accept_all | reject_newest | wait

// A delivery is uploaded, a note is written, and then the attorney acts.
pub data Step {
  promised: List<Run>,
  withheld: List<Run>,
  indexed: List<Run>,
  leaves: List<Leaf>,
  cites: List<Pick> where it.size <= 50,
  choice: Choice,
  ruling: Pick,
}

fn Run.range(self) -> Range {
  Range {
    first: stamp_of(@series, min(@one_end, @other_end)),
    last: stamp_of(@series, max(@one_end, @other_end)),
  }
}

// No text is under two stamps, so nothing is reissued.
fn Leaf.sheet(self) -> Sheet {
  Sheet { stamp: stamp_of(@series, @number), text: "{@wording.name}:{@number}:{@series.name}" }
}

fn Step.parcel(self) -> Parcel {
  Parcel {
    promised: @promised.map(run => run.range()),
    withheld: @withheld.map(run => Withholding { range: run.range(), reason: "Privileged" }),
    index: @indexed.map(run => IndexEntry { range: run.range(), title: "Report" }),
    pages: @leaves.map(leaf => leaf.sheet()),
  }
}

// The accepted deliveries, and the version that's in force under each stamp.
data Record { sent: List<Parcel> = [], in_force: Map<Stamp, Int> = Map() }

// `seen` is the record as it was when the delivery was decided.
data Upload { id: Text, parcel: Parcel, status: Text = "pending", seen: Record? = none }

data Written { id: Text, cites: List<Sheet> }

data Model {
  record: Record = Record {},
  uploads: List<Upload> = [],
  sheets: List<Sheet> = [],  // each different one, in the order they first came
  notes: List<Written> = [],
}

fn Model.sheets_under(self, stamp: Stamp) -> List<Sheet> {
  @sheets.filter(sheet => sheet.stamp == stamp)
}

fn Model.version(self, sheet: Sheet) -> Int {
  (@sheets_under(sheet.stamp).find(sheet) else panic("the sheet was uploaded")) + 1
}

fn Model.versions_in(self, sheets: [Sheet], stamp: Stamp) -> List<Int> {
  @sheets_under(stamp).filter(sheet => sheets.has(sheet)).map(sheet => @version(sheet))
}

data Conflict is Json { stamp: Stamp, in_force: Int?, offered: List<Int> }

fn Conflict.choices(self) -> List<Int> {
  var choices = copy @offered
  if @in_force is some(version) { choices.push_unique(version) }
  choices
}

fn Model.conflicts(self, parcel: Parcel, record: Record) -> List<Conflict> {
  candidates = all_stamps().map(stamp => Conflict {
    stamp,
    in_force: record.in_force.get(stamp),
    offered: @versions_in(parcel.pages, stamp),
  })

  candidates.filter(conflict => conflict.choices().size > 1)
}

data OtherVersions is Json { stamp: Stamp, versions: List<Int> }

fn Model.other_versions(self, parcel: Parcel, record: Record) -> List<OtherVersions> {
  all_stamps().filter_map(stamp => {
    offered = @versions_in(parcel.pages, stamp)
    versions = @versions_in(@sheets, stamp)
      .filter(version => not offered.has(version) and record.in_force.get(stamp) != version)
    if offered.is_empty() or versions.is_empty() { none } else { OtherVersions { stamp, versions } }
  })
}

fn Model.check_audit(self, team: Team, upload: Upload) {
  audit = team.get("deliveries/{upload.id}")
  record = upload.seen else @record
  expect audit.text_at("delivery.status") == upload.status
  expect audit.int_at("revision") == record.sent.size
  check_ledger(audit, [upload.parcel])
  check_findings(audit, upload.parcel, record.sent)
  expect audit.json_at("conflicts") == json.encode(@conflicts(upload.parcel, record))
  expect audit.json_at("other_versions") == json.encode(@other_versions(upload.parcel, record))
}

data History is Json { in_force: Int? }

fn Model.check_page(self, team: Team, stamp: Stamp) {
  (history, sheets) = (team.get("pages/{stamp}"), @sheets_under(stamp))
  if sheets.is_empty() {
    expect history.status() == 404
    return
  }

  expect json.decode<History>(history.body).in_force == @record.in_force.get(stamp)
  expect history.int_at("versions.size") == sheets.size
  for at, sheet in sheets {
    expect team.get("pages/{stamp}/versions/{at + 1}").text_at("text") == sheet.text
    first = @uploads.first_where(upload => upload.parcel.pages.has(sheet))
    expect first?.id == history.text_at("versions.{at}.delivery")
  }
}

data Cited is Json { stamp: Stamp, version: Int, replaced_by: Int? = none }
data Marked is Json { id: Text, changed: Bool, cites: List<Cited> }

fn Model.mark(self, note: Written, in_force: Map<Stamp, Int>) -> Marked {
  cites = note.cites.map(sheet => {
    var cited = Cited { stamp: sheet.stamp, version: @version(sheet) }
    if in_force.get(sheet.stamp) != cited.version { cited.replaced_by = in_force.get(sheet.stamp) }
    cited
  })

  Marked { id: note.id, changed: cites.any(cited => cited.replaced_by is not none), cites }
}

fn Model.mark_now(self, note: Written) -> Marked { @mark(note, @record.in_force) }

fn notes_at(reply: Reply, path: Str) -> List<Marked> {
  json.decode<List<Marked>>(reply.json_at(path))
}

fn Model.check_notes(self, team: Team) {
  marked = @notes.map(note => @mark_now(note))
  expect notes_at(team.get("notes"), "notes") == marked
  expect notes_at(team.get("notes?changed=true"), "notes") == marked.filter(note => note.changed)
  for note in @notes {
    opened = team.get("notes/{note.id}")
    expect json.decode<Marked>(opened.json_at("note")) == @mark_now(note)
    expect json.decode<List<Sheet>>(opened.json_at("pages")) == note.cites
  }
}

fn Model.check_case(self, team: Team) {
  ledger = team.get("ledger")
  expect ledger.int_at("revision") == @record.sent.size
  check_ledger(ledger, @record.sent)
  check_requests(ledger, @record.sent)
  for upload in @uploads { @check_audit(team, upload) }
  for stamp in all_stamps() { @check_page(team, stamp) }
  @check_notes(team)
}

fn Model.upload(edit self, team: Team, parcel: Parcel) {
  upload = Upload { id: team.upload(parcel), parcel }
  for sheet in parcel.pages { @sheets.push_unique(sheet) }
  @uploads.push(upload)
  @check_audit(team, upload)
}

// A page that's cited twice is kept once.
fn Model.write_note(edit self, team: Team, sheets: [Sheet]) {
  sent = sheets.map(sheet => Cited { stamp: sheet.stamp, version: @version(sheet) })
  reply = team.note(json.encode(sent))
  var note = Written { id: reply.text_at("id"), cites: [] }
  for sheet in sheets { note.cites.push_unique(sheet) }
  expect json.decode<Marked>(reply.body) == @mark_now(note)
  @notes.push(note)
}

// Each of these is refused, and `check_case` would see if it had changed anything.
fn Model.try_bad_rulings(self, team: Team, upload: Upload, rulings: Map<Stamp, Int>) {
  revision = @record.sent.size
  expect team.accept(upload.id, revision + 1, json.encode(rulings)).text_at("error")
    == "stale_audit"
  for conflict in @conflicts(upload.parcel, @record) {
    var bad = copy rulings
    _ = bad.swap_remove(conflict.stamp)
    expect team.accept(upload.id, revision, json.encode(bad)).text_at("error") == "ruling_needed"

    for version in 1..=@sheets_under(conflict.stamp).size + 1 {
      if conflict.choices().has(version) { continue }
      bad[conflict.stamp] = version
      expect team.accept(upload.id, revision, json.encode(bad)).text_at("error") == "bad_ruling"
    }
  }
}

fn Model.accept(edit self, team: Team, at: Int, pick: Pick) {
  upload = @uploads[at]
  rulings = Map.of(@conflicts(upload.parcel, @record), conflict => {
    choices = conflict.choices()
    (conflict.stamp, choices[(pick + conflict.stamp.number) % choices.size])
  })

  @try_bad_rulings(team, upload, rulings)
  report = team.accept(upload.id, @record.sent.size, json.encode(rulings))
  @uploads[at] = Upload { ..upload, status: "accepted", seen: @record }

  // The report is about the stamps that were ruled on, or had nothing in force.
  var chosen = copy rulings
  for sheet in upload.parcel.pages {
    if not rulings.has(sheet.stamp) and not @record.in_force.has(sheet.stamp) {
      chosen[sheet.stamp] = @version(sheet)
    }
  }

  for stamp, version in chosen { @record.in_force[stamp] = version }
  @record.sent.push(upload.parcel)
  check_requests(report, @record.sent)
  expect notes_at(report, "affected_notes")
    == @notes.map(note => @mark(note, chosen)).filter(note => note.changed)
}

fn Model.reject(edit self, team: Team, at: Int) {
  expect team.reject(@uploads[at].id).status() == 200
  @uploads[at].status = "rejected"
  @uploads[at].seen = @record
}

fn Model.oldest_waiting(self) -> Int? { @uploads.find_where(upload => upload.seen is none) }

fn Model.play(edit self, team: Team, step: Step) {
  parcel = step.parcel()
  @upload(team, parcel)
  if not @sheets.is_empty() {
    @write_note(team, step.cites.map(pick => @sheets[pick % @sheets.size]))
  }

  newest = @uploads.size - 1
  match step.choice {
    :accept_newest => @accept(team, newest, step.ruling)
    :accept_oldest => @accept(team, @oldest_waiting() else newest, step.ruling)
    :accept_all => while @oldest_waiting() is some(at) { @accept(team, at, step.ruling) }
    :reject_newest => @reject(team, newest)
    :wait => {}
  }

  // This one is written after the attorney has acted.
  if parcel.pages.first() is some(sheet) { @write_note(team, [sheet]) }
  @check_case(team)
}

// Takes each step, and compares the service's answers with the model's.
pub fn compare(team: Team, steps: [Step]) {
  var model = Model {}
  for step in steps { model.play(team, step) }
}
