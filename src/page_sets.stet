// Sets of stamps, across any number of series.
import ./numbers { covers, times_covered, Numbers, Span }
import ./stamps { Range, Stamp }

pub data PageSet { series: Map<Text, Numbers> = Map() }

pub spec fn PageSet.has(self, stamp: Stamp) -> Bool {
  @series.get(stamp.series) is some(numbers) and numbers.has(stamp.number)
}

pub spec fn is_in(ranges: [Range], stamp: Stamp) -> Bool {
  any range in ranges { range.has(stamp) }
}

pub spec fn times_in(ranges: [Range], stamp: Stamp) -> Int {
  ranges.count(range => range.has(stamp))
}

pub spec fn one_if(holds: Bool) -> Int {
  if holds { 1 } else { 0 }
}

fn spans_by_series(ranges: [Range]) -> Map<Text, List<Span>> {
  claim every stamp: Stamp {
    (result.get(stamp.series) is some(spans) and covers(spans, stamp.number))
      == is_in(ranges, stamp)
  }

  claim every stamp: Stamp {
    times_covered(result.get(stamp.series) else [], stamp.number) == times_in(ranges, stamp)
  }

  var grouped = Map<Text, List<Span>>()
  for at, range in ranges {
    invariant every stamp: Stamp {
      (grouped.get(stamp.series) is some(spans) and covers(spans, stamp.number))
        == is_in(ranges[..at], stamp)
    }

    invariant every stamp: Stamp {
      times_covered(grouped.get(stamp.series) else [], stamp.number)
        == times_in(ranges[..at], stamp)
    }

    grouped.get_or_insert(range.first.series, []).push(range.span())
  }

  grouped
}

// The ranges may overlap, and be in any order.
pub fn PageSet.of(ranges: [Range]) -> PageSet {
  claim every stamp: Stamp { result.has(stamp) == is_in(ranges, stamp) }

  grouped = spans_by_series(ranges)
  var set = PageSet {}
  for name, spans in grouped {
    invariant every stamp: Stamp {
      set.has(stamp) == (not _rest.has(stamp.series) and is_in(ranges, stamp))
    }

    set.series[name] = Numbers.of(spans)
  }

  set
}

// The stamps that are in more than one of the ranges.
pub fn PageSet.repeated_in(ranges: [Range]) -> PageSet {
  claim every stamp: Stamp { result.has(stamp) == (times_in(ranges, stamp) > 1) }

  grouped = spans_by_series(ranges)
  var set = PageSet {}
  for name, spans in grouped {
    invariant every stamp: Stamp {
      set.has(stamp) == (not _rest.has(stamp.series) and times_in(ranges, stamp) > 1)
    }

    set.series[name] = Numbers.repeated_in(spans)
  }

  set
}

// Returns those of the stamps that are in `other`, and those that aren't.
pub fn PageSet.split(self, other: PageSet) -> (PageSet, PageSet) {
  claim every stamp: Stamp { result.0.has(stamp) == (@has(stamp) and other.has(stamp)) }
  claim every stamp: Stamp {
    result.1.has(stamp) == (@has(stamp) and not other.has(stamp))
  }

  var inside = PageSet {}, outside = PageSet {}
  for name, numbers in @series {
    invariant every stamp: Stamp {
      inside.has(stamp) == (not _rest.has(stamp.series) and @has(stamp) and other.has(stamp))
    }

    invariant every stamp: Stamp {
      outside.has(stamp) == (not _rest.has(stamp.series) and @has(stamp) and not other.has(stamp))
    }

    (shared, rest) = numbers.split(other.series.get(name) else Numbers.of([]))
    inside.series[name] = shared
    outside.series[name] = rest
  }

  (inside, outside)
}

pub fn PageSet.without(self, ranges: [Range]) -> PageSet {
  claim every stamp: Stamp {
    result.has(stamp) == (@has(stamp) and not is_in(ranges, stamp))
  }

  @split(PageSet.of(ranges)).1
}

pub fn PageSet.size(self) -> Int {
  var size = 0
  for _, numbers in @series { size += numbers.spans.sum(span => span.size()) }
  size
}

pub fn PageSet.is_empty(self) -> Bool {
  claim result == every stamp: Stamp { not @has(stamp) }

  prove every series, numbers in @series {
    if numbers.spans.first() is some(span) { @has(Stamp { series, number: span.first }) }
  }

  @series.all((_, numbers) => numbers.spans.is_empty())
}

// The unbroken runs of stamps, in order.
pub fn PageSet.ranges(self) -> List<Range> {
  claim every stamp: Stamp { is_in(result, stamp) == @has(stamp) }
  claim every stamp: Stamp { times_in(result, stamp) == one_if(@has(stamp)) }

  var ranges = List<Range>()
  for name, numbers in @series {
    invariant every stamp: Stamp {
      is_in(ranges, stamp) == (not _rest.has(stamp.series) and @has(stamp))
    }

    invariant every stamp: Stamp {
      times_in(ranges, stamp) == one_if(not _rest.has(stamp.series) and @has(stamp))
    }

    ranges += ranges_of(name, numbers)
  }

  ranges.sort_by(range => range.first)
  ranges
}

fn ranges_of(series: Str, numbers: Numbers) -> List<Range> {
  claim every stamp: Stamp {
    is_in(result, stamp) == (stamp.series == series and numbers.has(stamp.number))
  }

  claim every stamp: Stamp {
    times_in(result, stamp) == one_if(stamp.series == series and numbers.has(stamp.number))
  }

  numbers.spans.map(span => Range.of(series, span))
}
