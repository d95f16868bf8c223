// Runs the built server on the largest deliveries and the fullest case that it allows, with real
// sockets and files. The program's path is in PROGRAM, and its address in URL.
import exec
import json { Json }
import unix
import web
import ./support/built { Acceptance, Entry, OpenNote, Page, Range, Saved, Upload, Wanted, admit }

data Tally { count: Int, ranges: List<Range> }
data Findings { delivered_twice: Tally }
data Audit is Json { findings: Findings }

const most_pages = 10_000
const highest_number = 999_999_999_999
const words_per_page = 400  // which brings a delivery close to 32 MiB

fn page_text(edition: Str, i: Int, words: Int) -> Text {
  "{edition}-{i}x" + " witness".repeat(words)
}

// One document, under a letter that promises every number there is.
fn delivery(first: Int, edition: Str, words: Int = words_per_page) -> Upload {
  Upload {
    title: "Production",
    promised: [Range { first: "DA-1", last: "DA-{highest_number}" }],
    index: [
      Entry {
        range: Range { first: "DA-{first}", last: "DA-{first + most_pages - 1}" },
        title: "Records",
      },
    ],
    pages: List.filled_by(most_pages, i => Page {
      stamp: "DA-{first + i}",
      text: page_text(edition, i, words),
    }),
  }
}

// Each stamp comes twice, and none is beside another, so each is a range of its own.
fn audit_doubled_pages(api: web.Client, case: Str, stamp_count: Int) {
  once = List.filled_by(stamp_count, i => Page { stamp: "DA-{2 * i + 1}", text: "copy" })
  upload = Upload { title: "Doubled", promised: [], index: [], pages: once + once }
  id = built.upload(api, case, upload)
  twice = api.get_json<Audit>("/cases/{case}/deliveries/{id}").findings.delivered_twice
  if twice.count != stamp_count or twice.ranges.size != stamp_count {
    panic("the wrong pages are reported as delivered twice")
  }
}

fn main() {
  var server = built.start()
  api = built.join()
  case = built.open_case(api)

  first = admit(api, case, delivery(1, "old"), Acceptance { revision: 0 })
  if first.to_request != [Wanted { count: highest_number - most_pages }] {
    panic("the wrong pages are requested")
  }

  note = api.post_json<Saved>("/cases/{case}/notes", `{"text":"Check","cites":[{"stamp":"DA-1"}]}`)
  rulings = Map.of_pairs(List.filled_by(most_pages, i => ("DA-{i + 1}", 2)))
  replaced = admit(api, case, delivery(1, "new"), Acceptance { revision: 1, rulings })
  if replaced.affected_notes != [note] { panic("the replacement missed the note") }

  reissued = admit(api, case, delivery(most_pages + 1, "old"), Acceptance { revision: 2 })
  if reissued.affected_notes != [note] { panic("the reissue missed the note") }

  // With their ranges, 24 such deliveries fit in a case, and 25 don't.
  for revision in 3..24 {
    _ = admit(api, case, delivery(revision * most_pages, "part{revision}", words: 1), Acceptance {
      revision,
    })
  }

  extra = json.encode(delivery(1, "extra", words: 1))
  refused = api.send("/cases/{case}/deliveries", web.Request { method: "POST", body: :json(extra) })
  if refused.status() != 409 { panic("the case went over its quota") }

  audit_doubled_pages(api, case, stamp_count: 4_976)  // which takes all the room that's left

  // The replaced text is really on the disk.
  _ = exec.stop(server, :kill, 0s)
  server = built.start()
  opened = api.get_json<OpenNote>("/cases/{case}/notes/{note.id}")
  if opened.pages[0].text != page_text("old", 0, words_per_page) { panic("the cited text is lost") }

  // On Windows, :term is a kill.
  stopped = exec.stop(server, :term, 10s)
  if stopped is not :exited(0) and Process.system() is not :windows {
    panic("the server didn't stop cleanly")
  }
}
