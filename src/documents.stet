// Sorts pages into the documents that the indexes list.
import ./manifests { IndexEntry, Manifest, Scan }
import ./stamps { Range }

// A page that no index lists is a document by itself, with no title. `scans` is in order, and has
// each version of each page that came.
pub data Document { range: Range, title: Text?, scans: List<Scan> = [] }

// A page counts once, however many versions it has.
pub fn stamp_count(scans: [Scan]) -> Int { Set.of(scans.map(scan => scan.page.stamp)).size }

// A page belongs to the last of these entries that has it. That's the one that starts last, or else
// ends first, as an attachment does inside a message. Equal ranges stay in the order they came.
pub fn joint_index(deliveries: [Manifest]) -> List<IndexEntry> {
  var index = deliveries.flat_map(delivery => delivery.index)
  index.sort_by(entry => (entry.range.first, -entry.range.last.number))
  index
}

// A document's pages may have come in any of the deliveries.
pub fn assemble(deliveries: [Manifest]) -> List<Document> {
  var scans = deliveries.flat_map(delivery => delivery.scans)
  scans.sort_by(scan => scan.page)
  scans.dedup()
  index = joint_index(deliveries)

  var documents = Map<Range, Document>(), begun = List<IndexEntry>(), next = 0
  for scan in scans {
    stamp = scan.page.stamp
    while next < index.size and index[next].range.first <= stamp {
      begun.push(index[next])
      next += 1
    }

    while begun.last() is some(entry) and entry.range.last < stamp { _ = begun.pop() }
    owner = match begun.last() {
      some(entry) => Document { range: entry.range, title: entry.title }
      none => Document { range: Range.only(stamp), title: none }
    }

    documents.get_or_insert(owner.range, owner).scans.push(scan)
  }

  documents.values()
}
