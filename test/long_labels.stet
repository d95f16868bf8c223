// Fills a case on the built server with index entries that have the longest titles and stamps.
import exec
import json
import ./support/built { Acceptance, Entry, Page, Range, Saved, Upload }

fn delivery(revision: Int) -> Upload {
  index = List.filled_by(9_999, i => {
    stamp = "{"A".repeat(64)}-{revision * 9_999 + i + 1}"
    Entry { range: Range { first: stamp, last: stamp }, title: "t".repeat(500) }
  })

  // Every other one is a reissue.
  page = Page { stamp: "DA-{revision + 1}", text: "memo {revision / 2}" }
  Upload { title: "Production", promised: [], index, pages: [page] }
}

fn main() {
  server = built.start()
  api = built.join()
  case = built.open_case(api)
  for revision in 0..25 {
    body = json.encode(delivery(revision))
    reply = built.post_if_room(api, "/cases/{case}/deliveries", body) else break
    id = reply.parse_json<Saved>().id
    _ = built.post_if_room(api, "/cases/{case}/deliveries/{id}/accept", json.encode(Acceptance {
      revision,
    }))
  }

  built.check_usable(api, case)
  _ = exec.stop(server, :kill, 0s)
}
