// Gives values to stamps by the range, so that a billion pages cost no more than one.
import ./numbers { Number, Span }
import ./page_sets { PageSet }
import ./skylines { Block, Skyline }
import ./stamps { Range, Stamp }

// A stamp's height is the position of its value, counting from 1.
pub type PageMap<V> { series: Map<Text, Skyline>, values: List<V> }

spec fn PageMap.height_at(self, stamp: Stamp) -> Int {
  @series.get(stamp.series)?.height_at(stamp.number) else 0
}

pub spec fn PageMap.at<V: Copy + Owned>(self, stamp: Stamp) -> V? {
  @values.get(@height_at(stamp) - 1)
}

// It's the value of the last entry that has the stamp, or none if none has.
pub spec fn is_last<V: Copy + Owned>(entries: [(Range, V)], stamp: Stamp, value: V?) -> Bool {
  found = value else return every entry in entries { not entry.0.has(stamp) }
  any at in 0..entries.size {
    entries[at].0.has(stamp)
      and identical(entries[at].1, found)
      and every later in at + 1..entries.size { not entries[later].0.has(stamp) }
  }
}

// Where ranges overlap, a stamp has the value of the last one.
pub fn PageMap.of<V: Copy + Owned>(entries: [(Range, V)]) -> PageMap<V> {
  claim every stamp: Stamp { is_last(entries, stamp, result.at(stamp)) }

  grouped = blocks_by_series(entries)
  var series = Map<Text, Skyline>()
  for name, blocks in grouped {
    invariant every stamp: Stamp {
      if series.get(stamp.series) is some(skyline) {
        is_last_at(entries, stamp, skyline.height_at(stamp.number))
      } else {
        _rest.has(stamp.series) or not grouped.has(stamp.series)
      }
    }

    series[name] = Skyline.of(blocks)
  }

  map = PageMap { series, values: entries.map(entry => entry.1) }
  prove every stamp: Stamp { is_last_at(entries, stamp, map.height_at(stamp)) }
  map
}

pub fn PageMap.of_pages<V: Copy + Owned>(pages: Map<Stamp, V>) -> PageMap<V> {
  claim every stamp: Stamp { identical(result.at(stamp), pages.get(stamp)) }

  PageMap.of(pages.map((stamp, value) => (Range.only(stamp), value)))
}

spec fn is_last_at<V: Copy + Owned>(entries: [(Range, V)], stamp: Stamp, height: Int) -> Bool {
  0 <= height <= entries.size
    and (height == 0 or entries[height - 1].0.has(stamp))
    and every later in height..entries.size { not entries[later].0.has(stamp) }
}

fn blocks_by_series<V: Copy + Owned>(entries: [(Range, V)]) -> Map<Text, List<Block>> {
  claim are_grouped(entries, entries.size, result)

  var grouped = Map<Text, List<Block>>()
  for at, (range, _) in entries {
    invariant are_grouped(entries, at, grouped)

    grouped.get_or_insert(range.first.series, []).push(Block { span: range.span(), height: at + 1 })
  }

  grouped
}

// There's a block for each of the first `count` entries, and no other.
spec fn are_grouped<V: Copy + Owned>(
  entries: [(Range, V)],
  count: Int,
  grouped: Map<Text, List<Block>>,
) -> Bool {
  (every at, (range, _) in entries {
    at >= count
      or (grouped.get(range.first.series) is some(blocks)
        and blocks.any(block => block.span == range.span() and block.height == at + 1))
  })
    and every name, blocks in grouped {
      every block in blocks {
        block.height <= count
          and entries.get(block.height - 1) is some((range, _))
          and range.first.series == name
          and range.span() == block.span
      }
    }
}

// Returns the value at the start of `span`, and shortens the span so that all of it has that value.
pub fn PageMap.narrow<V: Copy + Owned>(self, series: Str, edit span: Span) -> V? {
  claim span.is_start_of(old span)
  claim every stamp: Stamp {
    if stamp.series == series and span.has(stamp.number) { identical(@at(stamp), result) }
  }

  part = (try @series.get(series)).leading_part(span)
  span = part.span
  if part.height == 0 { none } else { @values[part.height - 1] }
}

pub fn PageMap.get<V: Copy + Owned>(self, stamp: Stamp) -> V? {
  claim identical(result, @at(stamp))

  var span = Range.only(stamp).span()
  @narrow(stamp.series, edit span)
}

// Returns those of the stamps that have a value which passes the test, and the rest.
pub fn PageMap.split<V: Copy + Owned>(
  self,
  set: PageSet,
  passes: pure fn(V) -> Bool,
) -> (PageSet, PageSet) {
  claim every stamp: Stamp {
    does_pass = @at(stamp) is some(value) and passes(value)
    result.0.has(stamp) == (set.has(stamp) and does_pass)
      and result.1.has(stamp) == (set.has(stamp) and not does_pass)
  }

  var passed = PageSet {}, rest = PageSet {}
  for name, numbers in set.series {
    invariant every stamp: Stamp {
      is_done = not _rest.has(stamp.series) and set.has(stamp)
      does_pass = @at(stamp) is some(value) and passes(value)
      passed.has(stamp) == (is_done and does_pass)
        and rest.has(stamp) == (is_done and not does_pass)
    }

    if @series.get(name) is some(skyline) {
      (inside, outside) =
        skyline.split(numbers, height => @values.get(height - 1) is some(value) and passes(value))
      prove every stamp: Stamp {
        does_pass = @at(stamp) is some(value) and passes(value)
        if stamp.series == name {
          inside.has(stamp.number) == (set.has(stamp) and does_pass)
            and outside.has(stamp.number) == (set.has(stamp) and not does_pass)
        }
      }

      passed.series[name] = inside
      rest.series[name] = outside
    } else {
      rest.series[name] = numbers
    }
  }

  (passed, rest)
}
