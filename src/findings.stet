// Compares a delivery's letter, index and pages with each other, and with what came before.
import json { Json }
import ./ledger { Coverage }
import ./manifests { Manifest }
import ./page_sets { is_in, times_in, PageSet }
import ./stamps { Range, Stamp }

// A set of pages as it's reported.
pub data Tally is Json { count: Int, ranges: List<Range> }

pub spec fn Tally.has(self, stamp: Stamp) -> Bool { is_in(@ranges, stamp) }

// No stamp is in two of the ranges, so the count is the number of stamps that it has.
pub spec fn Tally.counts_each_once(self) -> Bool {
  @count == @ranges.sum(range => range.size())
    and every stamp: Stamp { times_in(@ranges, stamp) <= 1 }
}

pub fn Tally.of(set: PageSet) -> Tally {
  claim every stamp: Stamp { result.has(stamp) == set.has(stamp) }
  claim result.counts_each_once()

  ranges = set.ranges()
  Tally { count: ranges.sum(range => range.span().size()), ranges }
}

pub data LedgerView is Json { promised: Tally, received: Tally, withheld: Tally, missing: Tally }

// Each promised page is counted once, in the right tally, and no other page is counted.
pub spec fn LedgerView.accounts_for(self, coverage: Coverage) -> Bool {
  [@promised, @received, @withheld, @missing].all(tally => tally.counts_each_once())
    and every stamp: Stamp {
      is_promised = is_in(coverage.promised, stamp)
      came = is_in(coverage.delivered, stamp)
      is_excused = is_in(coverage.withheld, stamp)
      @promised.has(stamp) == is_promised
        and @received.has(stamp) == (is_promised and came)
        and @withheld.has(stamp) == (is_promised and not came and is_excused)
        and @missing.has(stamp) == (is_promised and not came and not is_excused)
    }
}

pub fn LedgerView.of(coverage: Coverage) -> LedgerView {
  claim result.accounts_for(coverage)

  ledger = coverage.ledger()
  LedgerView {
    promised: Tally.of(PageSet.of(coverage.promised)),
    received: Tally.of(ledger.received),
    withheld: Tally.of(ledger.withheld),
    missing: Tally.of(ledger.missing),
  }
}

pub data Findings is Json {
  gaps: Tally,
  promised_twice: Tally,
  indexed_twice: Tally,
  delivered_twice: Tally,
  promised_before: Tally,
  delivered_before: Tally,
  delivered_not_promised: Tally,
  delivered_not_indexed: Tally,
  indexed_not_delivered: Tally,
  withheld_but_delivered: Tally,
  withheld_not_promised: Tally,
}

pub fn Findings.of(delivery: Manifest, earlier: Coverage) -> Findings {
  // A stamp is listed as an overlap just when the letter, the index or the pages repeat it.
  claim every stamp: Stamp {
    is_in(result.promised_twice.ranges, stamp)
      == (delivery.promised.count(range => range.has(stamp)) > 1)
  }

  claim every stamp: Stamp {
    is_in(result.indexed_twice.ranges, stamp)
      == (delivery.index.count(entry => entry.range.has(stamp)) > 1)
  }

  claim every stamp: Stamp {
    is_in(result.delivered_twice.ranges, stamp)
      == (delivery.scans.count(scan => scan.page.stamp == stamp) > 1)
  }

  new = delivery.coverage()
  var together = copy earlier
  together.add(new)
  Findings {
    gaps: Tally.of(together.gaps()),
    promised_twice: Tally.of(PageSet.repeated_in(new.promised)),
    indexed_twice: Tally.of(PageSet.repeated_in(new.indexed)),
    delivered_twice: Tally.of(PageSet.repeated_in(delivery.page_ranges())),
    promised_before: in_both(new.promised, earlier.promised),
    delivered_before: in_both(new.delivered, earlier.delivered),
    delivered_not_promised: only_in_first(new.delivered, new.promised),
    delivered_not_indexed: only_in_first(new.delivered, new.indexed),
    indexed_not_delivered: only_in_first(new.indexed, new.delivered),
    withheld_but_delivered: in_both(new.withheld, together.delivered),
    withheld_not_promised: only_in_first(new.withheld, new.promised),
  }
}

fn in_both(first: [Range], second: [Range]) -> Tally {
  Tally.of(PageSet.of(first).split(PageSet.of(second)).0)
}

fn only_in_first(first: [Range], second: [Range]) -> Tally {
  Tally.of(PageSet.of(first).without(second))
}
