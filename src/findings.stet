// Compares a delivery's letter, index and pages with each other, and with what came before.
import json { Json }
import ./ledger { Coverage }
import ./manifests { Manifest }
import ./page_sets { is_in, PageSet }
import ./stamps { Range, Stamp }
import ./tallies { Tally }

pub data Findings is Json {
  gaps: Tally,
  promised_twice: Tally,
  indexed_twice: Tally,
  delivered_twice: Tally,
  promised_before: Tally,
  delivered_before: Tally,
  delivered_not_promised: Tally,
  delivered_not_indexed: Tally,
  indexed_not_delivered: Tally,
  withheld_but_delivered: Tally,
  withheld_not_promised: Tally,
}

pub fn Findings.of(delivery: Manifest, earlier: Coverage) -> Findings {
  // A stamp is listed as an overlap just when the letter, the index or the pages repeat it.
  claim every stamp: Stamp {
    is_in(result.promised_twice.ranges, stamp)
      == (delivery.promised.count(range => range.has(stamp)) > 1)
  }

  claim every stamp: Stamp {
    is_in(result.indexed_twice.ranges, stamp)
      == (delivery.index.count(entry => entry.range.has(stamp)) > 1)
  }

  claim every stamp: Stamp {
    is_in(result.delivered_twice.ranges, stamp)
      == (delivery.scans.count(scan => scan.page.stamp == stamp) > 1)
  }

  new = delivery.coverage()
  var together = copy earlier
  together.add(new)
  Findings {
    gaps: Tally.of(together.gaps()),
    promised_twice: Tally.of(PageSet.repeated_in(new.promised)),
    indexed_twice: Tally.of(PageSet.repeated_in(new.indexed)),
    delivered_twice: Tally.of(PageSet.repeated_in(delivery.page_ranges())),
    promised_before: in_both(new.promised, earlier.promised),
    delivered_before: in_both(new.delivered, earlier.delivered),
    delivered_not_promised: only_in_first(new.delivered, new.promised),
    delivered_not_indexed: only_in_first(new.delivered, new.indexed),
    indexed_not_delivered: only_in_first(new.indexed, new.delivered),
    withheld_but_delivered: in_both(new.withheld, together.delivered),
    withheld_not_promised: only_in_first(new.withheld, new.promised),
  }
}

fn in_both(first: [Range], second: [Range]) -> Tally {
  Tally.of(PageSet.of(first).split(PageSet.of(second)).0)
}

fn only_in_first(first: [Range], second: [Range]) -> Tally {
  Tally.of(PageSet.of(first).without(second))
}
