// Reissues a document that takes up half of a case, in parts with a gap after every page. Each
// audit has to put all the earlier parts in order.
import exec
import json { Json }
import system
import web
import ./support/built { Acceptance, Entry, Page, Range, Upload, admit }

const part_count = 12
const part_size = 10_000
const page_count = part_count * part_size

data Move { to: Text? }
data Reissue { pages: List<Move> }
data Audit is Json { reissues: List<Reissue> }

fn part(series: Str, at: Int, step: Int) -> Upload {
  pages = List.filled_by(part_size, i => {
    number = at * part_size + i + 1
    Page { stamp: "{series}-{number * step}", text: "page {number}" }
  })

  Upload { title: "Records", promised: [], index: [], pages }
}

fn main() {
  server = built.start()
  api = built.join()
  case = built.open_case(api)
  (old_series, new_series) = ("A".repeat(64), "B".repeat(64))
  whole = Range { first: "{old_series}-1", last: "{old_series}-{page_count}" }
  for at in 0..part_count {
    upload = Upload {
      ..part(old_series, at, step: 1),
      index: [Entry { range: whole, title: "Records" }],
    }

    _ = admit(api, case, upload, Acceptance { revision: at })
  }

  for at in 1..part_count {
    _ = admit(api, case, part(new_series, at, step: 2), Acceptance {
      revision: part_count + at - 1,
    })
  }

  last = built.upload(api, case, part(new_series, 0, step: 2))
  reply = api.request("/cases/{case}/deliveries/{last}", web.Request { max_body: system.no_limit })
  [reissue] = reply.parse_json<Audit>().reissues else panic("the parts didn't add up")
  if reissue.pages.size != page_count { panic("a page isn't listed") }
  for i, move in reissue.pages {
    if move.to != "{new_series}-{(2 * i + 2).zero_pad(6)}" { panic("a page lost its new stamp") }
  }

  _ = exec.stop(server, :kill, 0s)
}
