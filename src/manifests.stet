// All that a delivery said and brought, apart from its pages' text.
import json { Json }
import ./fingerprints { Fingerprint }
import ./ledger { Coverage }
import ./page_sets { is_in, times_in, PageSet }
import ./stamps { Range, Stamp }

pub type Label = Text where not it.is_blank() and it.size <= 500, "must be 1 to 500 bytes"

// The different texts that come under one stamp are numbered in the order they were uploaded. So
// two pages with that stamp have the same text just when they have the same version.
pub type Version = Int where it >= 1

pub data Page { stamp: Stamp, version: Version }
pub Page is Ordered, Json

pub data Scan { page: Page, fingerprint: Fingerprint }
pub data Withholding is Json { range: Range, reason: Label }
pub data IndexEntry is Json { range: Range, title: Label }

pub data Manifest {
  promised: List<Range>,
  withheld: List<Withholding>,
  index: List<IndexEntry>,
  scans: List<Scan>,  // in order of stamp and version
}

pub type Fingerprints = Map<Page, Fingerprint>

pub fn Manifest.refreshed(take self, changed: Fingerprints) -> Manifest {
  // Only fingerprints change.
  claim result.promised == @promised and result.withheld == @withheld and result.index == @index
  claim result.scans.size == @scans.size
  claim every i, scan in @scans { result.scans[i].page == scan.page }

  if changed.is_empty() { return self }

  scans =
    @scans.map(scan => Scan { ..scan, fingerprint: changed.get(scan.page) else scan.fingerprint })
  Manifest { ..self, scans }
}

pub fn Manifest.pages(self) -> List<Page> {
  claim every page: Page { result.has(page) == @scans.any(scan => scan.page == page) }

  @scans.map(scan => scan.page)
}

// One range for each page that came, so a stamp that came twice is in two of them.
pub fn Manifest.page_ranges(self) -> List<Range> {
  claim every stamp: Stamp {
    times_in(result, stamp) == @scans.count(scan => scan.page.stamp == stamp)
  }

  @scans.map(scan => Range.only(scan.page.stamp))
}

// This and `name_bytes` count toward the case's quotas.
pub fn Manifest.entry_count(self) -> Int {
  @promised.size + @withheld.size + @index.size + @scans.size
}

// The size of its titles and reasons, and of the series in each of its stamps.
pub fn Manifest.name_bytes(self) -> Int {
  @promised.sum(series_bytes)
    + @withheld.sum(withholding => series_bytes(withholding.range) + withholding.reason.size)
    + @index.sum(entry => series_bytes(entry.range) + entry.title.size)
    + @scans.sum(scan => scan.page.stamp.series.size)
}

fn series_bytes(range: Range) -> Int { range.first.series.size + range.last.series.size }

pub spec fn Manifest.promises(self, stamp: Stamp) -> Bool { is_in(@promised, stamp) }

pub spec fn Manifest.withholds(self, stamp: Stamp) -> Bool {
  any withholding in @withheld { withholding.range.has(stamp) }
}

pub spec fn Manifest.indexes(self, stamp: Stamp) -> Bool {
  any entry in @index { entry.range.has(stamp) }
}

pub spec fn Manifest.brings(self, stamp: Stamp) -> Bool {
  any scan in @scans { scan.page.stamp == stamp }
}

// The coverage has just the stamps that these deliveries have, each in the right list.
pub spec fn is_gathered(coverage: Coverage, manifests: [Manifest]) -> Bool {
  every stamp: Stamp {
    is_in(coverage.promised, stamp) == manifests.any(manifest => manifest.promises(stamp))
      and is_in(coverage.withheld, stamp) == manifests.any(manifest => manifest.withholds(stamp))
      and is_in(coverage.indexed, stamp) == manifests.any(manifest => manifest.indexes(stamp))
      and is_in(coverage.delivered, stamp) == manifests.any(manifest => manifest.brings(stamp))
  }
}

// The pages are merged into runs, which keeps a whole case's coverage small but hides any copies.
pub fn Manifest.coverage(self) -> Coverage {
  claim every stamp: Stamp { is_in(result.promised, stamp) == @promises(stamp) }
  claim every stamp: Stamp { is_in(result.withheld, stamp) == @withholds(stamp) }
  claim every stamp: Stamp { is_in(result.indexed, stamp) == @indexes(stamp) }
  claim every stamp: Stamp { is_in(result.delivered, stamp) == @brings(stamp) }

  // The letter's and the index's ranges keep their repeats.
  claim result.promised == @promised
  claim every stamp: Stamp {
    times_in(result.indexed, stamp) == @index.count(entry => entry.range.has(stamp))
  }

  Coverage {
    promised: @promised,
    withheld: @withheld.map(withholding => withholding.range),
    indexed: @index.map(entry => entry.range),
    delivered: PageSet.of(@page_ranges()).ranges(),
  }
}

pub fn joint_coverage(manifests: [Manifest]) -> Coverage {
  claim is_gathered(result, manifests)

  var joint = Coverage {}
  for at, manifest in manifests {
    invariant is_gathered(joint, manifests[..at])

    joint.add(manifest.coverage())
  }

  joint
}
