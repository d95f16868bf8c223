// Steps that the scripts share. The built server's path is in PROGRAM, and its address in URL.
import exec
import json { Json }
import settings
import system
import web

data Login is Json { name: Text, password: Text }
data Joined is Json { token: Text }
pub data Saved is Json { id: Text }
pub data Range { first: Text, last: Text }
pub data Entry { range: Range, title: Text }
pub data Withholding { range: Range, reason: Text }
pub data Page is Json { stamp: Text, text: Text }

pub data Upload is Json {
  title: Text,
  promised: List<Range>,
  withheld: List<Withholding> = [],
  index: List<Entry>,
  pages: List<Page>,
}

pub data Acceptance is Json { revision: Int, rulings: Map<Text, Int> = Map() }
pub data Wanted { count: Int }

pub data Report is Json {
  to_request: List<Wanted>,
  affected_notes: List<Saved>,
  affected_requests: List<Text>,
}

pub data OpenNote is Json { pages: List<Page> }

// Starts the server, and waits until it says that it's ready.
pub fn start() -> exec.Child {
  program = settings.program("PROGRAM") else panic("PROGRAM isn't set")
  options = exec.Start { output: :pipe, error: :inherit, overrides: exec.any_environment() }
  :started(server) = exec.start(program, options) else panic("the server didn't start")
  if Exec.stream(server, :output)?.next() is none { panic("the server didn't start") }
  server
}

// Returns a client for a new member.
pub fn join() -> web.Client {
  url = settings.url("URL") else panic("URL isn't set")
  var api = web.Client { site: web.site(url) }
  login = Login { name: "ann", password: "a long password" }
  token = api.post_json<Joined>("/join", json.encode(login)).token
  api.auth = web.bearer_from_secret(copy token, url)
  api
}

pub fn open_case(api: web.Client) -> Text {
  api.post_json<Saved>("/cases", `{"title":"State v. Doe"}`).id
}

// Returns the delivery's id.
pub fn upload(api: web.Client, case: Str, sent: Upload) -> Text {
  api.post_json<Saved>("/cases/{case}/deliveries", json.encode(sent)).id
}

// Returns the report, however long it is, or none if the case has no room for this.
pub fn accept_if_room(api: web.Client, case: Str, id: Str, acceptance: Acceptance) -> Report? {
  reply = try post_if_room(api, "/cases/{case}/deliveries/{id}/accept", json.encode(acceptance))
  reply.parse_json<Report>()
}

// Uploads and accepts a delivery that fits.
pub fn admit(api: web.Client, case: Str, sent: Upload, acceptance: Acceptance) -> Report {
  accept_if_room(api, case, upload(api, case, sent), acceptance)
    else panic("a delivery that fits was refused")
}

data NewRequest is Json { ranges: List<Range>, sent_on: Text, due_on: Text }

// Records a request that's long past due, and returns its id.
pub fn ask(api: web.Client, case: Str, ranges: List<Range>) -> Text {
  body = json.encode(NewRequest { ranges, sent_on: "2020-01-06", due_on: "2020-01-20" })
  api.post_json<Saved>("/cases/{case}/requests", body).id
}

data NewStart is Json { stamp: Text }
data StartList is Json { starts: List<Text> }

// Returns how many starts the case then has.
pub fn set_start(api: web.Client, case: Str, stamp: Str) -> Int {
  api.post_json<StartList>("/cases/{case}/starts", json.encode(NewStart { stamp })).starts.size
}

data Refusal is Json { error: Text }

// Returns the reply, or none if the case has no room for this. Any other refusal is a fault.
pub fn post_if_room(api: web.Client, path: Url, body: json.Whole) -> web.Response? {
  request = web.Request { method: "POST", body: :json(body), max_body: system.no_limit }
  :response(reply) = api.send(path, request) else panic("no reply came")
  if reply.ok() { return reply }

  if json.decode<Refusal>(reply.body).error != "case_full" { panic("a valid write failed") }
  none
}

data Deliveries is Json { deliveries: List<Saved> }

// However much a case has been allowed to hold, its team can still write a note, record a request
// and read it all.
pub fn check_usable(api: web.Client, case: Str) {
  body = `{"text":"Check","cites":[{"stamp":"DA-1","version":1}]}`
  note = api.post_json<Saved>("/cases/{case}/notes", body)
  request = ask(api, case, [Range { first: "DA-1", last: "DA-1" }])
  deliveries = api.get_json<Deliveries>("/cases/{case}/deliveries").deliveries
  paths: List<Url> = [
    "/cases/{case}/deliveries/{deliveries[deliveries.size - 1].id}",
    "/cases/{case}/ledger",
    "/cases/{case}/pages/DA-1",
    "/cases/{case}/notes",
    "/cases/{case}/notes?changed=true",
    "/cases/{case}/notes/{note.id}",
    "/cases/{case}/requests",
    "/cases/{case}/requests/{request}",
    "/cases/{case}/owed",
    "/cases/{case}/owed?status=outstanding",
  ]

  for path in paths {
    _ = api.request(path, web.Request { max_body: system.no_limit })
  }
}
