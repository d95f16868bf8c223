// Steps that the scenario tests share. They run the real server on a simulated network, disk and
// clock.
import json { Json }
import server/scenarios { Reply, TestClient, anonymous, as_user }
import ./main
import ./manifests { IndexEntry, Withholding }
import ./reissues { Reissue }
import ./samples { range }
import ./stamps { Range, Stamp }

pub fn with_server(scene: fn()) { scenarios.run(main.main, scene) }

// Returns the new member's client and id.
pub fn sign_up(name: Str) -> (TestClient, Text) {
  joined = anonymous().post("/join", "name={name}&password={name}+password", :form)
  (as_user(name).with_login(joined), joined.text_at("id"))
}

// `case` is the case's path.
pub data Team { case: Text, attorney: TestClient, paralegal: TestClient }

pub fn open_case(name: Str = "ann") -> Team {
  (attorney, _) = sign_up(name)
  (paralegal, paralegal_id) = sign_up("{name}-paralegal")
  id = attorney.post("/cases", "\{\"title\":\"{name}'s case\"}").text_at("id")
  team = Team { case: "/cases/{id}", attorney, paralegal }
  team.seat(paralegal_id, "paralegal")
  team
}

// A case whose attorney does a paralegal's work too.
pub fn open_alone(attorney: TestClient) -> Team {
  id = attorney.post("/cases", `{"title":"State v. Roe"}`).text_at("id")
  Team { case: "/cases/{id}", attorney, paralegal: attorney }
}

pub fn Team.seat(self, member: Str, role: Str) {
  expect @attorney.put("{@case}/team/{member}", "\{\"role\":\"{role}\"}").status() == 204
}

pub fn Team.get(self, path: Str) -> Reply { @attorney.get("{@case}/{path}") }

pub data Sheet is Json { stamp: Stamp, text: Text }

// A delivery as it's uploaded.
pub data Parcel is Json {
  title: Text = "Production",
  promised: List<Range> = [],
  withheld: List<Withholding> = [],
  index: List<IndexEntry> = [],
  pages: List<Sheet> = [],
}

pub fn sheet(number: Int, text: Str, series: Str = "DA") -> Sheet {
  Sheet { stamp: Stamp { series, number }, text }
}

pub fn sheets(first: Int, texts: [Str], series: Str = "DA") -> List<Sheet> {
  List.filled_by(texts.size, i => sheet(first + i, texts[i], series))
}

// A faultless delivery of one document.
fn document(pages: List<Sheet>) -> Parcel {
  whole = Range { first: pages[0].stamp, last: pages[pages.size - 1].stamp }
  Parcel { promised: [whole], index: [IndexEntry { range: whole, title: "Report" }], pages }
}

pub fn parcel(first: Int, texts: [Str]) -> Parcel { document(sheets(first, texts)) }

// Returns the delivery's id.
pub fn Team.upload(self, sent: Parcel) -> Text {
  @paralegal.post("{@case}/deliveries", json.encode(sent)).text_at("id")
}

pub fn Team.accept(self, id: Str, revision: Int, rulings: Str = `{}`) -> Reply {
  @attorney.post(
    "{@case}/deliveries/{id}/accept",
    "\{\"revision\":{revision},\"rulings\":{rulings}}",
  )
}

pub fn Team.reject(self, id: Str) -> Reply {
  @attorney.post("{@case}/deliveries/{id}/reject", `{"reason":"Uploaded by mistake"}`)
}

// Uploads and accepts a delivery, and returns the attorney's report.
pub fn Team.admit(self, sent: Parcel, revision: Int, rulings: Str = `{}`) -> Reply {
  report = @accept(@upload(sent), revision, rulings)
  expect report.status() == 200
  report
}

pub data Listed is Json { id: Text }

// A delivery's audit had these reissues, and its acceptance gave this report.
pub data Delivered { reissues: List<Reissue>, report: Reply }

// The ids of the notes that the acceptance listed.
pub fn Delivered.listed(self) -> List<Text> {
  json.decode<List<Listed>>(@report.json_at("affected_notes")).map(note => note.id)
}

// Uploads some pages with no letter or index, reads their audit and accepts them.
pub fn Team.deliver(self, pages: List<Sheet>, rulings: Str = `{}`) -> Delivered {
  id = @upload(Parcel { pages })
  audit = @get("deliveries/{id}")
  report = @accept(id, audit.int_at("revision"), rulings)
  expect report.status() == 200
  Delivered { reissues: json.decode<List<Reissue>>(audit.json_at("reissues")), report }
}

data Conflict is Json { stamp: Stamp, in_force: Int?, offered: List<Int> }

// Rulings on all of a delivery's conflicts, each for the version in force or the first one offered.
pub fn Team.rulings_on(self, id: Str, keeps_old: Bool) -> Text {
  conflicts = json.decode<List<Conflict>>(@get("deliveries/{id}").json_at("conflicts"))
  json.encode(Map.of(conflicts, conflict => match conflict.in_force {
    some(version) if keeps_old => (conflict.stamp, version)
    else => (conflict.stamp, conflict.offered[0])
  }))
}

pub fn Team.note(self, cites: Str, text: Str = "Check this") -> Reply {
  @paralegal.post("{@case}/notes", "\{\"text\":{json.quote(text)},\"cites\":{cites}}")
}

pub data Cite is Json { stamp: Stamp, version: Int? }

// Writes a note on these pages, and returns its id.
pub fn Team.cite(self, pages: [Sheet], version: Int? = none) -> Text {
  @note(json.encode(pages.map(page => Cite { stamp: page.stamp, version }))).text_at("id")
}

// The pages have come as one document, and a note cites them all, or else just the `cited` ones.
// Returns the note's id too.
pub fn case_with(pages: List<Sheet>, cited: List<Sheet>? = none) -> (Team, Text) {
  team = open_case()
  _ = team.admit(document(pages), 0)
  note = team.cite(cited else pages)
  (team, note)
}

// The JSON of a citation of version 1 of a page that was renumbered.
pub fn renumbered(from: Int, to: Int, replaced_by: Int? = none, series: Str = "DA") -> Text {
  prefix: Text = if series.is_empty() { "" } else { "{series}-" }
  var cited = json.object().put("stamp", prefix + from.zero_pad(6)).put("version", 1)
  cited = cited.put("reissued", "renumbered").put("new_stamp", prefix + to.zero_pad(6))
  if replaced_by is some(version) { cited = cited.put("new_stamp_replaced_by", version) }
  cited.finish()
}

// The acceptance listed one note, which has just this citation.
pub fn expect_listed(report: Reply, citation: Str) {
  expect report.int_at("affected_notes.size") == 1
  expect report.json_at("affected_notes.0.cites") == "[{citation}]"
}

// The note has just this citation, when it's opened and as the first in the list of changed notes.
pub fn expect_shown(team: Team, note: Str, citation: Str) {
  expect team.get("notes/{note}").json_at("note.cites") == "[{citation}]"
  expect team.get("notes?changed=true").json_at("notes.0.cites") == "[{citation}]"
}

pub fn request_body(
  ranges: List<Range>,
  sent_on: Str = "2020-01-06",
  due_on: Str = "2020-01-20",
) -> Text {
  json.object().put("ranges", ranges).put("sent_on", sent_on).put("due_on", due_on).finish()
}

pub fn Team.ask(
  self,
  ranges: List<Range>,
  sent_on: Str = "2020-01-06",
  due_on: Str = "2020-01-20",
) -> Reply {
  @attorney.post("{@case}/requests", request_body(ranges, sent_on, due_on))
}

pub fn Team.withdraw(self, id: Str, reason: Str = "Sent by mistake") -> Reply {
  @attorney.post("{@case}/requests/{id}/withdraw", json.object().put("reason", reason).finish())
}

pub fn Team.set_start(self, start: Str) -> Reply {
  @attorney.post("{@case}/starts", json.object().put("stamp", start).finish())
}

pub fn affected_requests(report: Reply) -> List<Text> {
  json.decode<List<Text>>(report.json_at("affected_requests"))
}

// It leaves pages to request for every reason, and DA-2 is a slip sheet.
pub fn short_parcel() -> Parcel {
  Parcel {
    promised: [range(1, 6)],
    withheld: [Withholding { range: range(2, 3), reason: "Informant" }],
    index: [
      IndexEntry { range: range(1, 4), title: "Police report" },
      IndexEntry { range: range(5, 6), title: "Lab report" },
      IndexEntry { range: range(9, 9), title: "Photo log" },
    ],
    pages: sheets(1, ["The car was blue.", "PAGE WITHHELD"]),
  }
}

// It follows `short_parcel`. It repeats the slip sheet, brings DA-4 and withholds DA-5.
pub fn answering_parcel() -> Parcel {
  Parcel {
    promised: [range(2, 5)],
    withheld: [Withholding { range: range(5, 5), reason: "Work product" }],
    pages: sheets(2, ["PAGE WITHHELD"]) + sheets(4, ["Page four"]),
  }
}

pub fn loose_page(number: Int, text: Str) -> Parcel {
  Parcel { ..parcel(number, [text]), index: [] }
}
