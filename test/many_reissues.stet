// Reissues a long album of photographs again and again, by sending just its cover. Each time, the
// built server has to save what became of all its pages.
import exec
import json
import web
import ./support/built { Acceptance, Entry, OpenNote, Page, Range, Saved, Upload, admit }

const part_count = 10
const part_size = 10_000
const album_size = part_count * part_size

fn album_part(part: Int) -> Upload {
  pages = List.filled_by(part_size, i => {
    number = part * part_size + i + 1
    Page { stamp: "DA-{number}", text: if number == 1 { "cover 0" } else { "" } }
  })

  album = Entry { range: Range { first: "DA-1", last: "DA-{album_size}" }, title: "Album" }
  Upload { title: "Photographs", promised: [], index: [album], pages }
}

// The cover comes under a new stamp. It's also reworded under its own, so that it's never taken for
// boilerplate.
fn reissue(api: web.Client, case: Str, round: Int) -> web.SendResult {
  pages: List<Page> = [
    Page { stamp: "DA-{album_size + round + 1}", text: "cover {round}" },
    Page { stamp: "DA-1", text: "cover {round + 1}" },
  ]

  upload = Upload { title: "Cover", promised: [], index: [], pages }
  id = api.post_json<Saved>("/cases/{case}/deliveries", json.encode(upload)).id
  rulings: Map<Text, Int> = Map.of_pairs([("DA-1", round + 2)])
  body = json.encode(Acceptance { revision: part_count + round, rulings })
  api.send("/cases/{case}/deliveries/{id}/accept", web.Request {
    method: "POST",
    body: :json(body),
  })
}

fn main() {
  server = built.start()
  api = built.join()
  case = built.open_case(api)
  for revision in 0..part_count {
    _ = admit(api, case, album_part(revision), Acceptance { revision })
  }

  note = api.post_json<Saved>("/cases/{case}/notes", `{"text":"Check","cites":[{"stamp":"DA-1"}]}`)

  for round in 0..15 {
    if reissue(api, case, round).status() != 200 { panic("a reissue was refused") }
  }

  opened = api.get_json<OpenNote>("/cases/{case}/notes/{note.id}")
  if opened.pages[0].text != "cover 0" { panic("the cited text is lost") }

  _ = exec.stop(server, :kill, 0s)
}
