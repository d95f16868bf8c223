// Fills a case with the entries that cost the most to audit. Each has a series of its own, with a
// gap before it, and a label that's six times as long in JSON.
import json
import web
import ./built { Acceptance, Entry, Page, Range, Saved, Upload, Withholding }

pub type Kind = promised | withheld | indexed | page
pub data Shape { kind: Kind, series_size: Int, label_size: Int = 0 }

const entry_count = 9_000  // which keeps a delivery under 32 MiB

fn Shape.stamp(self, revision: Int, i: Int) -> Text {
  "{revision * entry_count + i}".pad_start(@series_size, 'A') + "-2"
}

fn Shape.delivery(self, revision: Int) -> Upload {
  // Every other one is a reissue.
  memo = Page { stamp: "DA-{revision + 1}", text: "memo {revision / 2}" }
  var upload = Upload { title: "Production", promised: [], index: [], pages: [memo] }
  label = "\u{1}".repeat(@label_size)
  for i in 0..entry_count {
    stamp = @stamp(revision, i)
    range = Range { first: stamp, last: stamp }
    match @kind {
      :promised => upload.promised.push(range)
      :withheld => upload.withheld.push(Withholding { range, reason: label })
      :indexed => upload.index.push(Entry { range, title: label })
      :page => upload.pages.push(Page { stamp, text: "page {i} of part {revision % 5}" })
    }
  }

  upload
}

// Accepts deliveries until a new case is full, checks that it's usable with no starts and with the
// most, and returns how many fit.
pub fn fill_case(api: web.Client, shape: Shape) -> Int {
  case = built.open_case(api)
  var revision = 0
  loop {
    upload = json.encode(shape.delivery(revision))
    reply = built.post_if_room(api, "/cases/{case}/deliveries", upload) else break
    id = reply.parse_json<Saved>().id
    if built.accept_if_room(api, case, id, Acceptance { revision }) is none {
      panic("a delivery that fits was refused")
    }

    asked = List.filled_by(1_000, i => shape.stamp(revision, i))
    _ = built.ask(api, case, asked.map(stamp => Range { first: stamp, last: stamp }))
    revision += 1
  }

  built.check_usable(api, case)
  for i in 0..100 {
    if built.set_start(api, case, shape.stamp(0, i)) != i + 1 { panic("a start is lost") }
  }

  built.check_usable(api, case)
  revision
}
