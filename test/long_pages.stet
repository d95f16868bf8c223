// Fills a case with notes that each cite 50 of the longest pages, which are then renumbered and
// replaced. Reading those texts for each citation would take the built server minutes.
import exec
import json { Json }
import system
import web
import ./support/built { Acceptance, OpenNote, Page, Saved, Upload, admit }

const cite_count = 50
const note_count = 5_000
const page_size = 250_000

data Cite { stamp: Text }
data NewNote is Json { text: Text, cites: List<Cite> }
data Marked { new_stamp_replaced_by: Int? }
data Note is Json { cites: List<Marked> }
data Listing is Json { notes: List<Note> }

fn page_text(edition: Str, i: Int) -> Text {
  ("{edition}-{i}x" + " a".repeat(page_size / 2)).first_bytes(page_size)
}

fn delivery(series: Str, edition: Str) -> Upload {
  pages = List.filled_by(cite_count, i => {
    Page { stamp: "{series}-{i + 1}", text: page_text(edition, i) }
  })

  Upload { title: "Transcripts", promised: [], index: [], pages }
}

fn check_marked(note: Note) {
  if note.cites.count(cited => cited.new_stamp_replaced_by == 2) != cite_count {
    panic("a note doesn't say that its new stamps have other wording")
  }
}

fn main() {
  server = built.start()
  api = built.join()
  case = built.open_case(api)
  _ = admit(api, case, delivery("DA", "old"), Acceptance { revision: 0 })
  _ = admit(api, case, delivery("PD", "old"), Acceptance { revision: 1 })

  cites = List.filled_by(cite_count, i => Cite { stamp: "DA-{i + 1}" })
  body = json.encode(NewNote { text: "Check", cites })
  notes = List.filled_by(note_count - 1, _ => api.post_json<Saved>("/cases/{case}/notes", body))

  rulings = Map.of_pairs(List.filled_by(cite_count, i => ("PD-{i + 1}", 2)))
  report = admit(api, case, delivery("PD", "new"), Acceptance { revision: 2, rulings })
  if report.affected_notes != notes { panic("the ruling missed a note") }

  check_marked(api.post_json<Note>("/cases/{case}/notes", body))
  for note in api.get_json<Listing>("/cases/{case}/notes?changed=true").notes { check_marked(note) }

  opened =
    api.request("/cases/{case}/notes/{notes[0].id}", web.Request { max_body: system.no_limit })
  for i, page in opened.parse_json<OpenNote>().pages {
    if page.text != page_text("old", i) { panic("the cited text is lost") }
  }

  _ = exec.stop(server, :kill, 0s)
}
