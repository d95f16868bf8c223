import ./manifests { IndexEntry, Withholding }
import ./samples { range, stamp }

// It promises, withholds and indexes each range, with its label as the reason and the title.
fn delivery(entries: [(Range, Str)]) -> Manifest {
  Manifest {
    promised: entries.map(entry => entry.0),
    withheld: entries.map(entry => Withholding { range: entry.0, reason: entry.1 }),
    index: entries.map(entry => IndexEntry { range: entry.0, title: entry.1 }),
    scans: [],
  }
}

fn by_page(labels: PageMap<Text>) -> Text {
  List.filled_by(8, i => labels.get(stamp(i + 1)) else "-").join("")
}

test "a page has its innermost index entry, its last withholding and its first promise" {
  first = delivery([(range(2, 3), "a"), (range(2, 6), "b"), (range(5, 5), "c")])
  second =
    delivery([(range(5, 5), "d"), (range(5, 5), "e"), (range(1, 4), "f"), (range(6, 7), "g")])
  descriptions = Descriptions.of([first, second], ["1", "2"])
  expect by_page(descriptions.document) == "faabegg-"
  expect by_page(descriptions.withheld_because) == "ffffegg-"
  expect by_page(descriptions.promised_by) == "2111112-"
}
