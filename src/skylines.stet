// Finds the highest of some overlapping spans at each page number, within one series.
import ./numbers { covers, max_number, Number, Numbers, Span }

pub data Block { span: Span, height: Size }

// The steps run from 0 up to `end`, with no break or overlap.
spec fn run_up_to(steps: [Block], end: Int) -> Bool {
  if steps.size == 0 { return end == 0 }

  steps[0].span.first == 0
    and steps[steps.size - 1].span.last + 1 == end
    and (every i in 1..steps.size { steps[i - 1].span.last + 1 == steps[i].span.first })
    and every j in 0..steps.size {
      every i in 0..j { steps[i].span.last < steps[j].span.first }
    }
}

// The height is 0 where there's no block.
pub type Skyline { steps: List<Block> }
  claim run_up_to(@steps, max_number + 1)

pub spec fn Skyline.height_at(self, number: Number) -> Size {
  claim any step in @steps { step.span.has(number) }
  claim every step in @steps {
    if step.span.has(number) { step.height == result }
  }

  @steps[@steps.partition_point(step => step.span.last < number)].height
}

pub spec fn is_highest(blocks: [Block], number: Int, height: Int) -> Bool {
  (every block in blocks {
    if block.span.has(number) { block.height <= height }
  }) and (height == 0 or any block in blocks { block.span.has(number) and block.height == height })
}

// The blocks may overlap, and be in any order.
pub fn Skyline.of(blocks: [Block]) -> Skyline {
  claim terminates
  claim every number: Number { is_highest(blocks, number, result.height_at(number)) }

  if blocks.size <= 1 {
    return Skyline.only(blocks.first()
      else Block { span: Span { first: 0, last: max_number }, height: 0 })
  }

  half = blocks.size / 2

  // allow(deep-input): each call has half of the blocks.
  Skyline.of(blocks[..half]).merged(Skyline.of(blocks[half..]))
}

fn Skyline.only(block: Block) -> Skyline {
  claim every number: Number {
    result.height_at(number) == if block.span.has(number) { block.height } else { 0 }
  }

  Span { first, last } = block.span
  var steps = List<Block>()
  if first > 0 {
    steps.push(Block { span: Span { first: 0, last: first - 1 }, height: 0 })
  }

  steps.push(block)
  if last < max_number {
    steps.push(Block { span: Span { first: last + 1, last: max_number }, height: 0 })
  }

  Skyline { steps }
}

fn Skyline.merged(self, other: Skyline) -> Skyline {
  claim every number: Number {
    result.height_at(number) == max(@height_at(number), other.height_at(number))
  }

  var steps = List<Block>(), next = 0, own_at = 0, other_at = 0
  while next <= max_number {
    invariant run_up_to(steps, next)
    invariant if next <= max_number {
      @steps.get(own_at)?.span.has(next) == true
        and other.steps.get(other_at)?.span.has(next) == true
    }

    invariant every step in steps {
      every number: Number {
        if step.span.has(number) {
          step.height == max(@height_at(number), other.height_at(number))
        }
      }
    }

    (own, others) = (@steps[own_at], other.steps[other_at])
    last = min(own.span.last, others.span.last)
    steps.push(Block { span: Span { first: next, last }, height: max(own.height, others.height) })
    if own.span.last == last { own_at += 1 }
    if others.span.last == last { other_at += 1 }
    next = last + 1
  }

  Skyline { steps }
}

// Returns a start of `span` that's all at one height, and that height.
pub fn Skyline.leading_part(self, span: Span) -> Block {
  claim result.span.is_start_of(span)
  claim every number: Number {
    if result.span.has(number) { @height_at(number) == result.height }
  }

  step = @steps[@steps.partition_point(own => own.span.last < span.first)]
  Block { ..step, span: Span { first: span.first, last: min(span.last, step.span.last) } }
}

// Returns those of the numbers whose height passes the test, and the rest.
pub fn Skyline.split(self, set: Numbers, passes: pure fn(Size) -> Bool) -> (Numbers, Numbers) {
  claim every number: Number {
    result.0.has(number) == (set.has(number) and passes(@height_at(number)))
  }

  claim every number: Number {
    result.1.has(number) == (set.has(number) and not passes(@height_at(number)))
  }

  var passed = List<Span>(), rest = List<Span>()
  for done, span in set.spans {
    // A span may cross a whole case's steps, so this searches only for the first of them.
    var next: Int = span.first, at = @steps.partition_point(own => own.span.last < span.first)
    while next <= span.last {
      invariant if next <= span.last { @steps.get(at)?.span.has(next) == true }
      invariant every number: Number {
        is_done = covers(set.spans[..done], number) or span.first <= number < next
        covers(passed, number) == (is_done and passes(@height_at(number)))
          and covers(rest, number) == (is_done and not passes(@height_at(number)))
      }

      part = Span { first: next, last: min(span.last, @steps[at].span.last) }
      if passes(@steps[at].height) { passed.push(part) } else { rest.push(part) }
      next = part.last + 1
      at += 1
    }
  }

  (Numbers.of(passed), Numbers.of(rest))
}
