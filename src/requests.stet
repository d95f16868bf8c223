// Works out which pages the defense should ask for.
import json { Json }
import ./ledger { Coverage }
import ./page_sets { is_in, PageSet }
import ./stamps { Range, Stamp }

// A page is listed under the first of these that fits.
pub type Reason = withheld | missing | indexed | gap

pub data Wanted is Json { range: Range, count: Int, reason: Reason }

spec fn asks_for(wanted: [Wanted], stamp: Stamp) -> Bool {
  any item in wanted { item.range.has(stamp) }
}

// The list is in order of stamp.
pub fn to_request(coverage: Coverage) -> List<Wanted> {
  // Every page that we've been told of and don't have is asked for.
  claim every stamp: Stamp {
    if coverage.mentions(stamp) and not is_in(coverage.delivered, stamp) { asks_for(result, stamp) }
  }

  // No page that we have is.
  claim every stamp: Stamp {
    if is_in(coverage.delivered, stamp) { not asks_for(result, stamp) }
  }

  Coverage { promised, withheld, indexed, delivered } = coverage
  var wanted = List<Wanted>()
  add(edit wanted, PageSet.of(withheld).without(delivered), :withheld)
  add(edit wanted, coverage.ledger().missing, :missing)
  add(
    edit wanted,
    PageSet.of(indexed).without(delivered).without(withheld).without(promised),
    :indexed,
  )
  add(edit wanted, coverage.gaps(), :gap)
  wanted
}

fn add(edit wanted: List<Wanted>, set: PageSet, reason: Reason) {
  claim every stamp: Stamp {
    asks_for(wanted, stamp) == (asks_for(old wanted, stamp) or set.has(stamp))
  }

  wanted += set.ranges().map(range => Wanted { range, count: range.span().size(), reason })
  wanted.sort_by(item => item.range.first)
}
