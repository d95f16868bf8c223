// Gives values to stamps by the range, so that a billion pages cost no more than one.
import ./numbers { Number, Span }
import ./page_sets { PageSet }
import ./skylines { Block, Skyline }
import ./stamps { Range, Stamp }

// A stamp's height is the position of its value, counting from 1.
pub type PageMap<V> { series: Map<Text, Skyline>, values: List<V> }

// Where ranges overlap, a stamp has the value of the last one.
pub fn PageMap.of<V: Copy + Owned>(entries: [(Range, V)]) -> PageMap<V> {
  var grouped = Map<Text, List<Block>>()
  for at, (range, _) in entries {
    grouped.get_or_insert(range.first.series, []).push(Block { span: range.span(), height: at + 1 })
  }

  var series = Map<Text, Skyline>()
  for name, blocks in grouped { series[name] = Skyline.of(blocks) }
  PageMap { series, values: entries.map(entry => entry.1) }
}

// Returns the value at the start of `span`, and shortens the span so that all of it has that value.
pub fn PageMap.narrow<V: Copy + Owned>(self, series: Str, edit span: Span) -> V? {
  part = (try @series.get(series)).leading_part(span)
  span = part.span
  if part.height == 0 { none } else { @values[part.height - 1] }
}

pub fn PageMap.get<V: Copy + Owned>(self, stamp: Stamp) -> V? {
  var span = Range.only(stamp).span()
  @narrow(stamp.series, edit span)
}

// Returns those of the stamps that have a value which passes the test, and the rest.
pub fn PageMap.split<V: Copy + Owned>(
  self,
  set: PageSet,
  passes: pure fn(V) -> Bool,
) -> (PageSet, PageSet) {
  var passed = PageSet {}, rest = PageSet {}
  for name, numbers in set.series {
    if @series.get(name) is some(skyline) {
      (inside, outside) =
        skyline.split(numbers, height => height > 0 and passes(@values[height - 1]))
      passed.series[name] = inside
      rest.series[name] = outside
    } else {
      rest.series[name] = numbers
    }
  }

  (passed, rest)
}
