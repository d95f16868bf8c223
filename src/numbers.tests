// With so few numbers, spans often overlap or touch.
type Small = Int where 0 <= it <= 15

fn spans_of(ends: [(Small, Small)]) -> List<Span> {
  ends.map(((a, b)) => Span { first: min(a, b), last: max(a, b) })
}

fn times_in(spans: [Span], number: Int) -> Int {
  spans.count(span => span.first <= number <= span.last)
}

test "spans that overlap or touch are joined" {
  expect Numbers.of(spans_of([(9, 9), (4, 7), (0, 3), (5, 6)])).spans == spans_of([(0, 7), (9, 9)])
}

test "a huge span is split without visiting its numbers" {
  all = Numbers.of([Span { first: 0, last: 999_999_999_999 }])
  (inside, outside) = all.split(Numbers.of(spans_of([(3, 4)])))
  expect inside.spans == spans_of([(3, 4)])
  expect outside.spans.map(span => span.size()) == [3, 999_999_999_995]
}

test "a number is repeated if it's in two spans" (ends: List<(Small, Small)>) {
  spans = spans_of(ends)
  repeated = Numbers.repeated_in(spans)
  for number in 0..=16 {
    expect times_in(repeated.spans, number) == if times_in(spans, number) > 1 { 1 } else { 0 }
  }
}
