// All that a delivery said and brought, apart from its pages' text.
import json { Json }
import ./fingerprints { Fingerprint }
import ./ledger { Coverage }
import ./page_sets { times_in, PageSet }
import ./stamps { Range, Stamp }

pub type Label = Text where not it.is_blank() and it.size <= 500, "must be 1 to 500 bytes"

// The different texts that come under one stamp are numbered in the order they were uploaded. So
// two pages with that stamp have the same text just when they have the same version.
pub type Version = Int where it >= 1

pub data Page { stamp: Stamp, version: Version }
pub Page is Ordered, Json

pub data Scan { page: Page, fingerprint: Fingerprint }
pub data Withholding is Json { range: Range, reason: Label }
pub data IndexEntry is Json { range: Range, title: Label }

pub data Manifest {
  promised: List<Range>,
  withheld: List<Withholding>,
  index: List<IndexEntry>,
  scans: List<Scan>,  // in order of stamp and version
}

pub fn Manifest.pages(self) -> List<Page> { @scans.map(scan => scan.page) }

// One range for each page that came, so a stamp that came twice is in two of them.
pub fn Manifest.page_ranges(self) -> List<Range> {
  claim every stamp: Stamp {
    times_in(result, stamp) == @scans.count(scan => scan.page.stamp == stamp)
  }

  @scans.map(scan => Range.only(scan.page.stamp))
}

// How much this counts toward its case's quota.
pub fn Manifest.entry_count(self) -> Int {
  @promised.size + @withheld.size + @index.size + @scans.size
}

// The pages are merged into runs, which keeps a whole case's coverage small but hides any copies.
pub fn Manifest.coverage(self) -> Coverage {
  Coverage {
    promised: @promised,
    withheld: @withheld.map(withholding => withholding.range),
    indexed: @index.map(entry => entry.range),
    delivered: PageSet.of(@page_ranges()).ranges(),
  }
}

pub fn joint_coverage(manifests: [Manifest]) -> Coverage {
  var joint = Coverage {}
  for manifest in manifests { joint.add(manifest.coverage()) }
  joint
}
