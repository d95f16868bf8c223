// What the accepted deliveries' letters and indexes say of each page.
import ./documents
import ./manifests { Manifest }
import ./page_maps { PageMap }
import ./stamps { Range }

pub data Descriptions {
  document: PageMap<Text>,
  withheld_because: PageMap<Text>,
  promised_by: PageMap<Text>,
}

// The deliveries and their ids are in the order they were accepted.
pub fn Descriptions.of(deliveries: [Manifest], ids: [Text]) -> Descriptions {
  document =
    PageMap.of<Text>(documents.joint_index(deliveries).map(entry => (entry.range, entry.title)))
  withheld = deliveries.flat_map(delivery => delivery.withheld)
  withheld_because = PageMap.of<Text>(withheld.map(entry => (entry.range, entry.reason)))

  // It's the first promise that counts, so that goes last.
  var promises = List<(Range, Text)>()
  for at, delivery in reverse deliveries {
    promises += delivery.promised.map(range => (range, ids[at]))
  }

  Descriptions { document, withheld_because, promised_by: PageMap.of(promises) }
}
