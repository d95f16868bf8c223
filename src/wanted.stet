// Works out the list to request: the pages that the defense should ask for. The requests that it
// then sends are in sent_requests.stet.
import json { Json }
import ./ledger { Coverage }
import ./page_sets { is_in, one_if, PageSet }
import ./stamps { Range, Stamp }
import ./starts { is_below, Starts }

// A page is listed under the first of these that fits. `better_copy` is for one that we hold.
pub type Reason = better_copy | withheld | missing | indexed | gap

pub data Wanted is Json { range: Range, count: Int, reason: Reason }

spec fn asks_for(wanted: [Wanted], stamp: Stamp) -> Bool {
  any item in wanted { item.range.has(stamp) }
}

spec fn times_asked(wanted: [Wanted], stamp: Stamp) -> Int {
  wanted.count(item => item.range.has(stamp))
}

// Why a page has to be asked for, or none if it doesn't.
pub spec fn reason_for(coverage: Coverage, starts: Starts, stamp: Stamp) -> Reason? {
  if is_in(coverage.delivered, stamp) { return none }
  if is_below(stamp, starts) and not is_in(coverage.promised, stamp) { return none }
  if is_in(coverage.withheld, stamp) { return :withheld }
  if is_in(coverage.promised, stamp) { return :missing }
  if is_in(coverage.indexed, stamp) { return :indexed }
  if coverage.skips(stamp) { :gap } else { none }
}

// A page is asked for once, with its reason, if there is one, and otherwise not at all. The list is
// in order of stamp.
pub spec fn is_list_for(wanted: [Wanted], coverage: Coverage, starts: Starts) -> Bool {
  (every stamp: Stamp {
    times_asked(wanted, stamp) == one_if(reason_for(coverage, starts, stamp) is not none)
  })
    and (every item in wanted {
      item.count == item.range.size() and every stamp: Stamp {
        if item.range.has(stamp) { reason_for(coverage, starts, stamp) == item.reason }
      }
    })
    and every i in 1..wanted.size { wanted[i - 1].range.first <= wanted[i].range.first }
}

pub fn to_request(coverage: Coverage, starts: Starts) -> List<Wanted> {
  claim is_list_for(result, coverage, starts)

  // Every page that we've been told of and don't have is asked for, unless it's below a start.
  claim every stamp: Stamp {
    if coverage.mentions(stamp) and not is_in(coverage.delivered, stamp) {
      asks_for(result, stamp) or is_below(stamp, starts)
    }
  }

  // One that was promised is asked for wherever its series starts.
  claim every stamp: Stamp {
    if is_in(coverage.promised, stamp) and not is_in(coverage.delivered, stamp) {
      asks_for(result, stamp)
    }
  }

  // No page that we have is.
  claim every stamp: Stamp {
    if is_in(coverage.delivered, stamp) { not asks_for(result, stamp) }
  }

  Coverage { promised, withheld, indexed, delivered } = coverage
  not_ours = starts.pages_below(kept: promised)
  unwanted = delivered + not_ours
  var wanted = List<Wanted>()
  add(edit wanted, PageSet.of(withheld).without(unwanted), :withheld)
  add(edit wanted, coverage.ledger().missing, :missing)
  add(
    edit wanted,
    PageSet.of(indexed).without(unwanted).without(withheld).without(promised),
    :indexed,
  )
  add(edit wanted, coverage.gaps(ignored: not_ours), :gap)
  wanted
}

// Why a page may be asked for, or none if it may not.
pub spec fn ground_for(coverage: Coverage, starts: Starts, stamp: Stamp) -> Reason? {
  if is_in(coverage.delivered, stamp) { :better_copy } else { reason_for(coverage, starts, stamp) }
}

pub proof fn start_changes_only_lower_pages(
  coverage: Coverage,
  starts: Starts,
  start: Stamp,
  stamp: Stamp,
) {
  // Lowering a start brings back the pages that the earlier one took off.
  require stamp.series != start.series
    or (stamp.number >= start.number and not is_below(stamp, starts))
  claim ground_for(coverage, starts.after_setting(start), stamp)
    == ground_for(coverage, starts, stamp)
}

pub proof fn starts_only_take_pages_off(coverage: Coverage, starts: Starts, stamp: Stamp) {
  claim ground_for(coverage, starts, stamp) == ground_for(coverage, Starts {}, stamp)
    or (ground_for(coverage, starts, stamp) is none and is_below(stamp, starts))
}

// This holds whichever starts were set before.
pub proof fn removed_start_leaves_no_trace(coverage: Coverage, starts: Starts, stamp: Stamp) {
  claim ground_for(coverage, starts.after_setting(Stamp { ..stamp, number: 1 }), stamp)
    == ground_for(coverage, Starts {}, stamp)
}

// Each page that may be asked for is listed once, with its reason, and in order of stamp.
pub spec fn lists_grounds(wanted: [Wanted], coverage: Coverage, starts: Starts) -> Bool {
  (every stamp: Stamp {
    times_asked(wanted, stamp) == one_if(ground_for(coverage, starts, stamp) is not none)
  })
    and (every item in wanted {
      every stamp: Stamp {
        if item.range.has(stamp) { ground_for(coverage, starts, stamp) == item.reason }
      }
    })
    and every i in 1..wanted.size { wanted[i - 1].range.first <= wanted[i].range.first }
}

// Each range ends before any later one starts.
pub spec fn are_apart(wanted: [Wanted]) -> Bool {
  every j in 0..wanted.size {
    every i in 0..j { wanted[i].range.last < wanted[j].range.first }
  }
}

pub proof fn grounds_are_apart(wanted: [Wanted], coverage: Coverage, starts: Starts) {
  require lists_grounds(wanted, coverage, starts)
  claim are_apart(wanted)
}

// All that a request may ask for, in order of stamp: the list to request, and the pages we hold.
pub fn may_request(coverage: Coverage, starts: Starts) -> List<Wanted> {
  claim lists_grounds(result, coverage, starts)

  var wanted = to_request(coverage, starts)
  add(edit wanted, PageSet.of(coverage.delivered), :better_copy)
  wanted
}

spec fn Wanted.is_part_of(self, set: PageSet, reason: Reason) -> Bool {
  @reason == reason and @count == @range.size() and every stamp: Stamp {
    if @range.has(stamp) { set.has(stamp) }
  }
}

fn add(edit wanted: List<Wanted>, set: PageSet, reason: Reason) {
  claim every stamp: Stamp {
    asks_for(wanted, stamp) == (asks_for(old wanted, stamp) or set.has(stamp))
  }

  claim every stamp: Stamp {
    times_asked(wanted, stamp) == times_asked(old wanted, stamp) + one_if(set.has(stamp))
  }

  claim every item in wanted { (old wanted).has(item) or item.is_part_of(set, reason) }
  claim every i in 1..wanted.size { wanted[i - 1].range.first <= wanted[i].range.first }

  wanted += set.ranges().map(range => Wanted { range, count: range.span().size(), reason })
  wanted.sort_by(item => item.range.first)
}
