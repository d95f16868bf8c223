// Accounts for every promised page.
import json { Json }
import ./numbers { Span }
import ./page_sets { is_in, one_if, PageSet }
import ./stamps { Range, Stamp }
import ./tallies { Tally }

// What one delivery, or several together, said and brought. Ranges may overlap, in any order.
pub data Coverage {
  promised: List<Range> = [],
  withheld: List<Range> = [],
  indexed: List<Range> = [],
  delivered: List<Range> = [],
}

pub fn Coverage.add(edit self, other: Coverage) {
  claim @promised == old @promised + other.promised
  claim @withheld == old @withheld + other.withheld
  claim @indexed == old @indexed + other.indexed
  claim @delivered == old @delivered + other.delivered

  @promised.extend(other.promised)
  @withheld.extend(other.withheld)
  @indexed.extend(other.indexed)
  @delivered.extend(other.delivered)
}

pub data Ledger { received: PageSet, withheld: PageSet, missing: PageSet }

spec fn Ledger.times_counted(self, stamp: Stamp) -> Int {
  one_if(@received.has(stamp)) + one_if(@withheld.has(stamp)) + one_if(@missing.has(stamp))
}

pub fn Coverage.ledger(self) -> Ledger {
  // Every promised page is counted exactly once, and no other page is counted.
  claim every stamp: Stamp {
    result.times_counted(stamp) == one_if(is_in(@promised, stamp))
  }

  // A page is received if it came, even if the letter says that it's withheld.
  claim every stamp: Stamp {
    result.received.has(stamp) == (is_in(@promised, stamp) and is_in(@delivered, stamp))
  }

  // A page that's absent with no excuse is never passed off as anything but missing.
  claim every stamp: Stamp {
    result.missing.has(stamp)
      == (is_in(@promised, stamp) and not is_in(@delivered, stamp) and not is_in(@withheld, stamp))
  }

  (received, absent) = PageSet.of(@promised).split(PageSet.of(@delivered))
  (withheld, missing) = absent.split(PageSet.of(@withheld))
  Ledger { received, withheld, missing }
}

// A ledger as it's reported.
pub data LedgerView is Json { promised: Tally, received: Tally, withheld: Tally, missing: Tally }

// Each promised page is counted once, in the right tally, and no other page is counted.
pub spec fn LedgerView.accounts_for(self, coverage: Coverage) -> Bool {
  [@promised, @received, @withheld, @missing].all(tally => tally.counts_each_once())
    and every stamp: Stamp {
      is_promised = is_in(coverage.promised, stamp)
      came = is_in(coverage.delivered, stamp)
      is_excused = is_in(coverage.withheld, stamp)
      @promised.has(stamp) == is_promised
        and @received.has(stamp) == (is_promised and came)
        and @withheld.has(stamp) == (is_promised and not came and is_excused)
        and @missing.has(stamp) == (is_promised and not came and not is_excused)
    }
}

pub fn LedgerView.of(coverage: Coverage) -> LedgerView {
  claim result.accounts_for(coverage)

  ledger = coverage.ledger()
  LedgerView {
    promised: Tally.of(PageSet.of(coverage.promised)),
    received: Tally.of(ledger.received),
    withheld: Tally.of(ledger.withheld),
    missing: Tally.of(ledger.missing),
  }
}

pub spec fn Coverage.mentions(self, stamp: Stamp) -> Bool {
  is_in(@promised, stamp)
    or is_in(@withheld, stamp)
    or is_in(@indexed, stamp)
    or is_in(@delivered, stamp)
}

// Nothing mentions the stamp, though something mentions a higher one in its series. A series is
// taken to start at 1.
pub spec fn Coverage.skips(self, stamp: Stamp) -> Bool {
  stamp.number >= 1 and not @mentions(stamp) and any higher: Stamp {
    higher.series == stamp.series and higher.number > stamp.number and @mentions(higher)
  }
}

pub fn Coverage.gaps(self, ignored: [Range] = []) -> PageSet {
  claim every stamp: Stamp {
    result.has(stamp) == (@skips(stamp) and not is_in(ignored, stamp))
  }

  mentioned = PageSet.of(@promised + @withheld + @indexed + @delivered).ranges()
  from_start = mentioned.map(range => {
    Range.of(range.first.series, Span {
      first: min(1, range.first.number),
      last: range.last.number,
    })
  })

  PageSet.of(from_start).without(mentioned + ignored)
}
