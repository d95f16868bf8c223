// Sets of page numbers within one series. They're kept as spans, so that a promise of a billion
// pages costs no more than a promise of one.

pub type Number = Int where 0 <= it <= 999_999_999_999
pub const max_number: Number = 999_999_999_999

// Both ends are included.
pub data Span { first: Number, last: Number } where first <= last

pub fn Span.size(self) -> Int { @last - @first + 1 }

pub spec fn Span.has(self, number: Int) -> Bool { @first <= number <= @last }

pub spec fn Span.is_start_of(self, other: Span) -> Bool {
  @first == other.first and @last <= other.last
}

pub spec fn covers(spans: [Span], number: Int) -> Bool {
  any span in spans { span.first <= number <= span.last }
}

pub spec fn times_covered(spans: [Span], number: Int) -> Int {
  spans.count(span => span.first <= number <= span.last)
}

pub type Numbers { pub readonly spans: List<Span> = [] }
  // The spans are in order, and no number is in two of them.
  claim every j in 0..@spans.size {
    every i in 0..j { @spans[i].last < @spans[j].first }
  }

pub spec fn Numbers.has(self, number: Int) -> Bool { covers(@spans, number) }

// The spans may overlap, and be in any order.
pub fn Numbers.of(spans: [Span]) -> Numbers {
  claim every number: Int { result.has(number) == covers(spans, number) }

  sorted = spans.sorted_by(span => span.first)
  var numbers = Numbers {}
  for at, span in sorted {
    invariant every number: Int { numbers.has(number) == covers(sorted[..at], number) }

    numbers.append(span)
  }

  numbers
}

// The numbers that are in more than one of the spans.
pub fn Numbers.repeated_in(spans: [Span]) -> Numbers {
  claim every number: Int { result.has(number) == (times_covered(spans, number) > 1) }

  sorted = spans.sorted_by(span => span.first)
  var repeats = List<Span>(), highest: Number? = none
  for at, span in sorted {
    invariant every seen in sorted[..at] { highest is some(last) and seen.last <= last }
    invariant if highest is some(last) {
      any seen in sorted[..at] { seen.last == last }
    }

    invariant every number: Int {
      covers(repeats, number) == (times_covered(sorted[..at], number) > 1)
    }

    if highest is some(last) and span.first <= last {
      repeats.push(Span { first: span.first, last: min(span.last, last) })
    }

    highest = max(span.last, highest else span.last)
  }

  Numbers.of(repeats)
}

spec fn Numbers.starts_by(self, number: Int) -> Bool {
  every span in @spans { span.first <= number }
}

fn Numbers.append(edit self, span: Span) {
  proved require @starts_by(span.first)
  claim @starts_by(span.first)
  claim every number: Int {
    @has(number) == ((old self).has(number) or span.first <= number <= span.last)
  }

  if @spans.last() is some(previous) and span.first <= previous.last + 1 {
    @spans[@spans.size - 1] = Span { first: previous.first, last: max(previous.last, span.last) }
  } else {
    @spans.push(span)
  }
}

// Returns the start of `span` that's wholly in this set or wholly out of it, and whether it's in.
fn Numbers.leading_part(self, span: Span) -> (Span, Bool) {
  claim result.0.first == span.first and result.0.last <= span.last
  claim every number in span.first..=result.0.last { @has(number) == result.1 }

  at = @spans.partition_point(own => own.last < span.first)
  next = @spans.get(at) else return (span, false)
  is_inside = next.first <= span.first
  last = if is_inside { next.last } else { next.first - 1 }
  (Span { first: span.first, last: min(span.last, last) }, is_inside)
}

// Returns those of the numbers that are in `other`, and those that aren't.
pub fn Numbers.split(self, other: Numbers) -> (Numbers, Numbers) {
  claim every number: Int { result.0.has(number) == (@has(number) and other.has(number)) }
  claim every number: Int {
    result.1.has(number) == (@has(number) and not other.has(number))
  }

  var inside = List<Span>(), outside = List<Span>()
  for at, span in @spans {
    invariant every number: Int {
      covers(inside, number) == (covers(@spans[..at], number) and other.has(number))
    }

    invariant every number: Int {
      covers(outside, number) == (covers(@spans[..at], number) and not other.has(number))
    }

    other.divide(span, edit inside, edit outside)
  }

  (Numbers.of(inside), Numbers.of(outside))
}

// Adds the parts of `span` that are in this set to `inside`, and the rest to `outside`.
fn Numbers.divide(self, span: Span, edit inside: List<Span>, edit outside: List<Span>) {
  claim every number: Int {
    covers(inside, number)
      == (covers(old inside, number) or (span.first <= number <= span.last and @has(number)))
  }

  claim every number: Int {
    covers(outside, number)
      == (covers(old outside, number) or (span.first <= number <= span.last and not @has(number)))
  }

  var next: Int = span.first
  while next <= span.last {
    (part, is_inside) = @leading_part(Span { first: next, last: span.last })
    if is_inside { inside.push(part) } else { outside.push(part) }
    next = part.last + 1
  }
}
