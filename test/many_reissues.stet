// Reissues a long album of photographs again and again, by sending just its cover. Each time, the
// built server has to save what became of all its pages.
import exec
import web
import ./support/built { Acceptance, Entry, OpenNote, Page, Range, Saved, Upload, admit }

const part_count = 10
const part_size = 10_000
const album_size = part_count * part_size
const most_moves = 2_500_000

fn album_part(part: Int) -> Upload {
  pages = List.filled_by(part_size, i => {
    number = part * part_size + i + 1
    Page { stamp: "DA-{number}", text: if number == 1 { "cover 0" } else { "" } }
  })

  album = Entry { range: Range { first: "DA-1", last: "DA-{album_size}" }, title: "Album" }
  Upload { title: "Photographs", promised: [], index: [album], pages }
}

// The cover comes under a new stamp. It's also reworded under its own, so that it's never taken for
// boilerplate. Returns false if the case has no room to accept it.
fn reissue(api: web.Client, case: Str, round: Int) -> Bool {
  pages: List<Page> = [
    Page { stamp: "DA-{album_size + round + 1}", text: "cover {round}" },
    Page { stamp: "DA-1", text: "cover {round + 1}" },
  ]

  upload = Upload { title: "Cover", promised: [], index: [], pages }
  id = built.upload(api, case, upload)
  rulings: Map<Text, Int> = Map.of_pairs([("DA-1", round + 2)])
  acceptance = Acceptance { revision: part_count + round, rulings }
  built.accept_if_room(api, case, id, acceptance) is not none
}

fn main() {
  server = built.start()
  api = built.join()
  case = built.open_case(api)
  for revision in 0..part_count {
    _ = admit(api, case, album_part(revision), Acceptance { revision })
  }

  note = api.post_json<Saved>("/cases/{case}/notes", `{"text":"Check","cites":[{"stamp":"DA-1"}]}`)

  // Each version of the cover counts as a page.
  var rounds = 0, moved = 0
  while reissue(api, case, rounds) {
    moved += album_size + rounds
    rounds += 1
    if rounds % 5 == 0 { built.check_usable(api, case) }
    if moved > most_moves { panic("the case went over its quota") }
  }

  if moved + album_size + rounds <= most_moves { panic("a reissue that fits was refused") }

  // A delivery that reissues nothing is still accepted.
  other = Upload {
    title: "Map",
    promised: [],
    index: [],
    pages: [Page { stamp: "PD-1", text: "map" }],
  }

  _ = admit(api, case, other, Acceptance { revision: part_count + rounds })

  opened = api.get_json<OpenNote>("/cases/{case}/notes/{note.id}")
  if opened.pages[0].text != "cover 0" { panic("the cited text is lost") }

  _ = exec.stop(server, :kill, 0s)
}
