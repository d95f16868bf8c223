import ./numbers { max_number }
import ./samples { range }

// With so few numbers, ranges often overlap or touch.
type Small = Int where 0 <= it <= 15

fn ranges_of(ends: [(Small, Small)]) -> List<Range> {
  ends.map(((a, b)) => range(min(a, b), max(a, b)))
}

fn by_position(ranges: [Range]) -> PageMap<Int> {
  PageMap.of(List.filled_by(ranges.size, at => (ranges[at], Int(at))))
}

fn last_with(ranges: [Range], number: Int) -> Int? {
  ranges.find_last_where(own => own.first.number <= number <= own.last.number)
}

test "a stamp has the value of the last range that it's in" (ends: List<(Small, Small)>) {
  ranges = ranges_of(ends)
  map = by_position(ranges)
  for first in 0..=16 {
    var span = Span { first, last: 16 }
    value = map.narrow("DA", edit span)
    expect span.first == first and span.last <= 16
    for number in first..=span.last { expect value == last_with(ranges, number) }
  }
}

test "a set is split by its stamps' values" (
  ends: List<(Small, Small)>,
  set_ends: List<(Small, Small)>,
) {
  (ranges, set) = (ranges_of(ends), ranges_of(set_ends))
  (even, rest) = by_position(ranges).split(PageSet.of(set), at => at % 2 == 0)
  for number in 0..=16 {
    is_in_set = last_with(set, number) is not none
    is_even = last_with(ranges, number) is some(at) and at % 2 == 0
    expect (last_with(even.ranges(), number) is not none) == (is_in_set and is_even)
    expect (last_with(rest.ranges(), number) is not none) == (is_in_set and not is_even)
  }
}

test "a huge range is split without visiting its stamps, and says nothing of another series" {
  map = by_position([range(0, max_number), range(3, 4)])
  (passed, rest) = map.split(PageSet.of([range(0, max_number), range(1, 2, "PD")]), at => at == 0)
  expect passed.ranges() == [range(0, 2), range(5, max_number)]
  expect rest.ranges() == [range(3, 4), range(1, 2, "PD")]

  var span = Span { first: 1, last: 9 }
  expect map.narrow("PD", edit span) is none
  expect span.last == 9
}
