// Fills a case on the built server with the largest requests, and then with pages and withholdings
// that break each request's ledger into half a million ranges.
import exec
import json { Json }
import system
import web
import ./support/built { Acceptance, Page, Range, Upload, Withholding, admit }

const request_count = 200
const range_count = 1_000
const part_count = 13
const part_size = 9_615  // of pages, and of withholdings
const wide_size = 1_000_000

data Count { count: Int }
data Ledger { asked: Count, answered: Count, refused: Count, outstanding: Count }
data Shown is Json { ledger: Ledger }
data Listing is Json { requests: List<Shown> }
data Owed is Json { owed: List<Count> }

fn stamp(number: Int) -> Text { "A".repeat(64) + "-{number}" }
fn range(first: Int, last: Int) -> Range { Range { first: stamp(first), last: stamp(last) } }

// One wide range that every request shares, and single pages of its own.
fn asked_ranges(request: Int) -> List<Range> {
  List.filled_by(range_count, i => {
    number = wide_size + 2 * (i * request_count + request)
    if i == 0 { range(1, wide_size) } else { range(number, number) }
  })
}

fn part(at: Int) -> Upload {
  var upload = Upload { title: "Production", promised: [], index: [], pages: [] }
  for i in at * part_size..(at + 1) * part_size {
    upload.pages.push(Page { stamp: stamp(4 * i + 2), text: "page {i}x" })
    upload.withheld.push(Withholding { range: range(4 * i + 4, 4 * i + 4), reason: "Informant" })
  }

  upload
}

fn check_counts(shown: Shown) {
  Ledger { asked, answered, refused, outstanding } = shown.ledger
  (all, came) = (wide_size + range_count - 1, part_count * part_size)
  if [asked.count, answered.count, refused.count, outstanding.count]
      != [all, came, came, all - 2 * came] {
    panic("a request is miscounted")
  }
}

fn main() {
  server = built.start()
  var api = built.join()

  // The list takes nearly 4 s alone, and over the client's usual 10 s beside the other scripts. So
  // this waits as long as the server allows, and leaves the judging to the routes' own limits.
  api.timeout = 30s
  case = built.open_case(api)
  whole = range(1, 999_999_999_999)
  letter = Upload { title: "Letter", promised: [whole], index: [], pages: [] }
  _ = admit(api, case, letter, Acceptance { revision: 0 })

  ids = List.filled_by(request_count, i => built.ask(api, case, asked_ranges(i)))
  for at in 0..part_count {
    report = admit(api, case, part(at), Acceptance { revision: at + 1 })
    if report.affected_requests != ids { panic("an acceptance missed a request") }
  }

  for shown in api.get_json<Listing>("/cases/{case}/requests").requests { check_counts(shown) }

  path: Url = "/cases/{case}/requests/{ids[0]}"
  check_counts(api.request(path, web.Request { max_body: system.no_limit }).parse_json<Shown>())
  withdrawn =
    built.post_if_room(api, "/cases/{case}/requests/{ids[0]}/withdraw", `{"reason":"Sent twice"}`)
  check_counts((withdrawn else panic("a withdrawal needs no room")).parse_json<Shown>())

  // They're all overdue, so the second of these looks at every range.
  if api.get_json<Owed>("/cases/{case}/owed").owed.size != 100
      or api.get_json<Owed>("/cases/{case}/owed?status=outstanding").owed.size != 0 {
    panic("the wrong pages are owed")
  }

  refusal = Upload { ..letter, withheld: [Withholding { range: whole, reason: "Work product" }] }
  last = admit(api, case, refusal, Acceptance { revision: part_count + 1 })
  if last.affected_requests != ids[1..] { panic("a refusal missed a request") }

  _ = exec.stop(server, :kill, 0s)
}
