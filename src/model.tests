// A plain model of a case, which goes page by page and compares whole texts. It's written from the
// spec, and takes nothing from the service but the types of its JSON.
import json { Json }
import server/scenarios { Reply }
import ./manifests { IndexEntry, Withholding }
import ./model_counts {
  Series, Small, all_stamps, check_findings, check_ledger, check_to_request, stamp_of,
}
import ./model_reissues { Moved }
import ./model_requests { Letter, Record }
import ./scenes { Parcel, Sheet, Team }
import ./stamps { Range, Stamp }

// A page has one of its own three texts, or none. Or it copies one of another page's, as it is or
// in capitals.
pub type Wording = blue | red | green | blank | copied(from: Small, is_loud: Bool)

// It's an index entry's title, or the reason for a withholding.
pub type Topic = report | photo | informant

pub data Run { series: Series, one_end: Small, other_end: Small, topic: Topic = :report }
pub data Leaf { series: Series, number: Small, wording: Wording }

// Chooses among whatever there is at the time, such as the versions to rule for.
pub type Pick = Int where 0 <= it <= 23

// What the attorney does with the deliveries that are waiting.
pub type Choice = accept_newest | accept_oldest | accept_all | reject_newest | wait

pub type Errand = ask(run: Run, other: Run, is_late: Bool) | withdraw(Pick)

// A delivery is uploaded and a note is written. The attorney may set a start, sees to requests, and
// then acts.
pub data Step {
  promised: List<Run>,
  withheld: List<Run>,
  indexed: List<Run>,
  leaves: List<Leaf>,
  cites: List<Pick> where it.size <= 50,
  start: (Series, Small)? = none,
  errands: List<Errand> where it.size <= 2 = [],
  choice: Choice,
  ruling: Pick,
}

fn Run.range(self) -> Range {
  Range {
    first: stamp_of(@series, min(@one_end, @other_end)),
    last: stamp_of(@series, max(@one_end, @other_end)),
  }
}

fn Leaf.sheet(self) -> Sheet {
  text = match @wording {
    :blue | :red | :green => "{@wording}:{@number}:{@series.name}"
    :blank => ""
    :copied(from, is_loud) => if is_loud { "BLUE:{from}:DA" } else { "blue:{from}:da" }
  }

  Sheet { stamp: stamp_of(@series, @number), text }
}

fn Step.parcel(self) -> Parcel {
  Parcel {
    promised: @promised.map(run => run.range()),
    withheld: @withheld.map(run => Withholding { range: run.range(), reason: run.topic.name }),
    index: @indexed.map(run => IndexEntry { range: run.range(), title: run.topic.name }),
    pages: @leaves.map(leaf => leaf.sheet()),
  }
}

// `seen` is the record as it was when the delivery was decided.
data Upload { id: Text, parcel: Parcel, status: Text = "pending", seen: Record? = none }

data Written { id: Text, cites: List<Sheet> }

data Model {
  record: Record = Record {},
  uploads: List<Upload> = [],
  sheets: List<Sheet> = [],  // each different one, in the order they first came
  notes: List<Written> = [],
  letters: List<Letter> = [],
  moves: List<Moved> = [],  // those of the accepted deliveries, oldest first
}

fn Model.sheets_under(self, stamp: Stamp) -> List<Sheet> {
  @sheets.filter(sheet => sheet.stamp == stamp)
}

fn Model.version(self, sheet: Sheet) -> Int {
  (@sheets_under(sheet.stamp).find(sheet) else panic("the sheet was uploaded")) + 1
}

fn Model.versions_in(self, sheets: [Sheet], stamp: Stamp) -> List<Int> {
  @sheets_under(stamp).filter(sheet => sheets.has(sheet)).map(sheet => @version(sheet))
}

data Conflict is Json { stamp: Stamp, in_force: Int?, offered: List<Int> }

fn Conflict.choices(self) -> List<Int> {
  var choices = copy @offered
  if @in_force is some(version) { choices.push_unique(version) }
  choices
}

fn Model.conflicts(self, parcel: Parcel, record: Record) -> List<Conflict> {
  candidates = all_stamps().map(stamp => Conflict {
    stamp,
    in_force: record.in_force.get(stamp),
    offered: @versions_in(parcel.pages, stamp),
  })

  candidates.filter(conflict => conflict.choices().size > 1)
}

data OtherVersions is Json { stamp: Stamp, versions: List<Int> }

fn Model.other_versions(self, parcel: Parcel, record: Record) -> List<OtherVersions> {
  all_stamps().filter_map(stamp => {
    offered = @versions_in(parcel.pages, stamp)
    versions = @versions_in(@sheets, stamp)
      .filter(version => not offered.has(version) and record.in_force.get(stamp) != version)
    if offered.is_empty() or versions.is_empty() { none } else { OtherVersions { stamp, versions } }
  })
}

data Move { from: Cited, to: Stamp? }
data Reissue is Json { range: Range, complete: Bool, pages: List<Move> }

// Returns what became of each page of the reissued documents.
fn Model.check_reissues(self, audit: Reply, parcel: Parcel, record: Record) -> List<Moved> {
  reported = json.decode<List<Reissue>>(audit.json_at("reissues"))
  in_force = @sheets.filter(sheet => record.in_force.get(sheet.stamp) == @version(sheet))
  expected = model_reissues.reissued(parcel, record.sent, in_force)
  expect reported.map(reissue => reissue.range) == expected.map(document => document.range)

  var moves = List<Moved>()
  for at, reissue in reported {
    listed = reissue.pages.map(move => Moved {
      sheet: @sheets_under(move.from.stamp)[move.from.version - 1],
      to: move.to,
    })

    sheets = @sheets.filter(sheet => expected[at].listed.has(sheet)).sorted_by(sheet => sheet.stamp)
    expect listed.map(move => move.sheet) == sheets
    for move in listed {
      expect expected[at].allows(move, listed, parcel, record.sent)
    }

    found_again = listed.filter(move => move.to is not none).map(move => move.sheet.stamp)
    expect reissue.complete == sheets.all(sheet => found_again.has(sheet.stamp))
    moves += listed
  }

  moves
}

fn Model.check_audit(self, team: Team, upload: Upload) {
  audit = team.get("deliveries/{upload.id}")
  record = upload.seen else @record
  expect audit.text_at("delivery.status") == upload.status
  expect audit.int_at("revision") == record.sent.size
  check_ledger(audit, [upload.parcel])
  check_findings(audit, upload.parcel, record.sent)
  expect audit.json_at("conflicts") == json.encode(@conflicts(upload.parcel, record))
  expect audit.json_at("other_versions") == json.encode(@other_versions(upload.parcel, record))
  _ = @check_reissues(audit, upload.parcel, record)
}

data VersionList is Json { in_force: Int? }

fn Model.check_page(self, team: Team, stamp: Stamp) {
  (history, sheets) = (team.get("pages/{stamp}"), @sheets_under(stamp))
  if sheets.is_empty() {
    expect history.status() == 404
    return
  }

  expect json.decode<VersionList>(history.body).in_force == @record.in_force.get(stamp)
  expect history.int_at("versions.size") == sheets.size
  for at, sheet in sheets {
    expect team.get("pages/{stamp}/versions/{at + 1}").text_at("text") == sheet.text
    first = @uploads.first_where(upload => upload.parcel.pages.has(sheet))
    expect first?.id == history.text_at("versions.{at}.delivery")
  }
}

data Cited is Json {
  stamp: Stamp,
  version: Int,
  replaced_by: Int? = none,
  reissued: Text? = none,
  new_stamp: Stamp? = none,
  new_stamp_replaced_by: Int? = none,
}

data Marked is Json { id: Text, changed: Bool, cites: List<Cited> }

// The version that's in force under the stamp, if it isn't worded like this sheet.
fn Model.other_wording(self, sheet: Sheet, stamp: Stamp) -> Int? {
  version = try @record.in_force.get(stamp)
  text = @sheets_under(stamp)[version - 1].text
  if text.lower_ascii() == sheet.text.lower_ascii() { none } else { version }
}

fn latest_move(moves: [Moved], sheet: Sheet) -> Moved? {
  moves.last_where(move => move.sheet == sheet and move.to != sheet.stamp)
}

fn Model.mark(self, note: Written, in_force: Map<Stamp, Int>, moves: [Moved]) -> Marked {
  cites = note.cites.map(sheet => {
    var cited = Cited { stamp: sheet.stamp, version: @version(sheet) }
    if in_force.get(sheet.stamp) != cited.version { cited.replaced_by = in_force.get(sheet.stamp) }
    if latest_move(moves, sheet) is some(latest) {
      cited.reissued = if latest.to is none { "changed_or_dropped" } else { "renumbered" }
      cited.new_stamp = latest.to
      if latest.to is some(stamp) { cited.new_stamp_replaced_by = @other_wording(sheet, stamp) }
    }

    cited
  })

  changed = cites.any(cited => cited.replaced_by is not none or cited.reissued is not none)
  Marked { id: note.id, changed, cites }
}

fn Model.mark_now(self, note: Written) -> Marked { @mark(note, @record.in_force, @moves) }

fn notes_at(reply: Reply, path: Str) -> List<Marked> {
  json.decode<List<Marked>>(reply.json_at(path))
}

fn Model.check_notes(self, team: Team) {
  marked = @notes.map(note => @mark_now(note))
  expect notes_at(team.get("notes"), "notes") == marked
  expect notes_at(team.get("notes?changed=true"), "notes") == marked.filter(note => note.changed)
  for note in @notes {
    opened = team.get("notes/{note.id}")
    expect json.decode<Marked>(opened.json_at("note")) == @mark_now(note)
    expect json.decode<List<Sheet>>(opened.json_at("pages")) == note.cites
  }
}

fn Model.check_starts(self, reply: Reply) {
  expected = all_stamps().filter(stamp => {
    stamp.number > 1 and @record.starts.last_where(start => start.series == stamp.series) == stamp
  })

  expect reply.json_at("starts") == json.encode(expected)
}

fn Model.check_case(self, team: Team) {
  ledger = team.get("ledger")
  expect ledger.int_at("revision") == @record.sent.size
  check_ledger(ledger, @record.sent)
  check_to_request(ledger, @record.sent, @record.starts)
  @check_starts(ledger)
  for upload in @uploads { @check_audit(team, upload) }
  for stamp in all_stamps() { @check_page(team, stamp) }
  @check_notes(team)
  model_requests.check_case(team, @letters, @record)
}

fn Model.upload(edit self, team: Team, parcel: Parcel) {
  upload = Upload { id: team.upload(parcel), parcel }
  for sheet in parcel.pages { @sheets.push_unique(sheet) }
  @uploads.push(upload)
  @check_audit(team, upload)
}

// A page that's cited twice is kept once.
fn Model.write_note(edit self, team: Team, sheets: [Sheet]) {
  sent = sheets.map(sheet => Cited { stamp: sheet.stamp, version: @version(sheet) })
  reply = team.note(json.encode(sent))
  var note = Written { id: reply.text_at("id"), cites: [] }
  for sheet in sheets { note.cites.push_unique(sheet) }
  expect json.decode<Marked>(reply.body) == @mark_now(note)
  @notes.push(note)
}

fn Model.set_start(edit self, team: Team, start: Stamp) {
  @record.starts.push(start)
  @check_starts(team.set_start("{start}"))
}

fn Model.ask(edit self, team: Team, ranges: List<Range>, is_late: Bool) {
  reply = team.ask(ranges, due_on: if is_late { "2020-01-20" } else { "2999-01-01" })
  if not model_requests.may_ask(ranges, @record) {
    expect reply.text_at("error") == "not_owed"
    return
  }

  letter = Letter { id: reply.text_at("id"), ranges, is_late, seen: @record }
  model_requests.check_reply(reply, letter, @record)
  @letters.push(letter)
}

fn Model.withdraw(edit self, team: Team, at: Int) {
  reply = team.withdraw(@letters[at].id)
  if @letters[at].is_withdrawn {
    expect reply.text_at("error") == "already_withdrawn"
    return
  }

  @letters[at].is_withdrawn = true
  model_requests.check_reply(reply, @letters[at], @record)
}

// Each of these is refused, and `check_case` would see if it had changed anything.
fn Model.try_bad_rulings(self, team: Team, upload: Upload, rulings: Map<Stamp, Int>) {
  revision = @record.sent.size
  expect team.accept(upload.id, revision + 1, json.encode(rulings)).text_at("error")
    == "stale_audit"
  for conflict in @conflicts(upload.parcel, @record) {
    var bad = copy rulings
    _ = bad.swap_remove(conflict.stamp)
    expect team.accept(upload.id, revision, json.encode(bad)).text_at("error") == "ruling_needed"

    for version in 1..=@sheets_under(conflict.stamp).size + 1 {
      if conflict.choices().has(version) { continue }
      bad[conflict.stamp] = version
      expect team.accept(upload.id, revision, json.encode(bad)).text_at("error") == "bad_ruling"
    }
  }
}

fn Model.accept(edit self, team: Team, at: Int, pick: Pick) {
  upload = @uploads[at]
  rulings = Map.of(@conflicts(upload.parcel, @record), conflict => {
    choices = conflict.choices()
    (conflict.stamp, choices[(pick + conflict.stamp.number) % choices.size])
  })

  moves = @check_reissues(team.get("deliveries/{upload.id}"), upload.parcel, @record)
  @try_bad_rulings(team, upload, rulings)
  report = team.accept(upload.id, @record.sent.size, json.encode(rulings))
  @uploads[at] = Upload { ..upload, status: "accepted", seen: @record }

  // The report is about the stamps that were ruled on, or had nothing in force.
  var chosen = copy rulings
  for sheet in upload.parcel.pages {
    if not rulings.has(sheet.stamp) and not @record.in_force.has(sheet.stamp) {
      chosen[sheet.stamp] = @version(sheet)
    }
  }

  before = copy @record
  for stamp, version in chosen { @record.in_force[stamp] = version }
  @record.sent.push(upload.parcel)
  @record.ids.push(upload.id)
  @moves += moves
  check_to_request(report, @record.sent, @record.starts)
  expect scenes.affected_requests(report) == model_requests.affected(@letters, before, @record)

  // It's also about each page whose new stamp was ruled on, and is left with other wording.
  overruled = @sheets.filter_map(sheet => latest_move(@moves, sheet)).filter(move => {
    move.to is some(stamp) and rulings.has(stamp) and @other_wording(move.sheet, stamp) is not none
  })

  expect notes_at(report, "affected_notes")
    == @notes.map(note => @mark(note, chosen, moves + overruled)).filter(note => note.changed)
}

fn Model.reject(edit self, team: Team, at: Int) {
  expect team.reject(@uploads[at].id).status() == 200
  @uploads[at].status = "rejected"
  @uploads[at].seen = @record
}

fn Model.oldest_waiting(self) -> Int? { @uploads.find_where(upload => upload.seen is none) }

fn Model.play(edit self, team: Team, step: Step) {
  parcel = step.parcel()
  @upload(team, parcel)
  if not @sheets.is_empty() {
    @write_note(team, step.cites.map(pick => @sheets[pick % @sheets.size]))
  }

  if step.start is some((series, number)) { @set_start(team, stamp_of(series, number)) }
  for errand in step.errands {
    match errand {
      :ask(run, other, is_late) => @ask(team, [run.range(), other.range()], is_late)
      :withdraw(pick) => if not @letters.is_empty() { @withdraw(team, pick % @letters.size) }
    }
  }

  newest = @uploads.size - 1
  match step.choice {
    :accept_newest => @accept(team, newest, step.ruling)
    :accept_oldest => @accept(team, @oldest_waiting() else newest, step.ruling)
    :accept_all => while @oldest_waiting() is some(at) { @accept(team, at, step.ruling) }
    :reject_newest => @reject(team, newest)
    :wait => {}
  }

  // This one is written after the attorney has acted.
  if parcel.pages.first() is some(sheet) { @write_note(team, [sheet]) }
  @check_case(team)
}

// Takes each step, and compares the service's answers with the model's.
pub fn compare(team: Team, steps: [Step]) {
  var model = Model {}
  for step in steps { model.play(team, step) }
}
