// A set of pages as it's reported, in findings, ledgers and requests.
import json { Json }
import ./page_sets { is_in, times_in, PageSet }
import ./stamps { Range, Stamp }

pub data Tally is Json { count: Int, ranges: List<Range> }

pub spec fn Tally.has(self, stamp: Stamp) -> Bool { is_in(@ranges, stamp) }

// No stamp is in two of the ranges, so the count is the number of stamps that it has.
pub spec fn Tally.counts_each_once(self) -> Bool {
  @count == @ranges.sum(range => range.size())
    and every stamp: Stamp { times_in(@ranges, stamp) <= 1 }
}

pub fn Tally.of(set: PageSet) -> Tally {
  claim every stamp: Stamp { result.has(stamp) == set.has(stamp) }
  claim result.counts_each_once()

  ranges = set.ranges()
  Tally { count: ranges.sum(range => range.span().size()), ranges }
}
