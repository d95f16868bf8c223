// Finds the highest of some overlapping spans at each page number, within one series.
import ./numbers { max_number, Numbers, Span }

pub data Block { span: Span, height: Size }

// The steps run from 0 to the last number with no break. The height is 0 where there's no block.
pub type Skyline { steps: List<Block> }

// The blocks may overlap, and be in any order.
pub fn Skyline.of(blocks: [Block]) -> Skyline {
  claim terminates

  if blocks.size <= 1 {
    return Skyline.only(blocks.first()
      else Block { span: Span { first: 0, last: max_number }, height: 0 })
  }

  half = blocks.size / 2

  // allow(deep-input): each call has half of the blocks.
  Skyline.of(blocks[..half]).merged(Skyline.of(blocks[half..]))
}

fn Skyline.only(block: Block) -> Skyline {
  Span { first, last } = block.span
  var steps = List<Block>()
  if first > 0 {
    steps.push(Block { span: Span { first: 0, last: first - 1 }, height: 0 })
  }

  steps.push(block)
  if last < max_number {
    steps.push(Block { span: Span { first: last + 1, last: max_number }, height: 0 })
  }

  Skyline { steps }
}

fn Skyline.merged(self, other: Skyline) -> Skyline {
  var steps = List<Block>(), next = 0, own_at = 0, other_at = 0
  while next <= max_number {
    (own, others) = (@steps[own_at], other.steps[other_at])
    last = min(own.span.last, others.span.last)
    steps.push(Block { span: Span { first: next, last }, height: max(own.height, others.height) })
    if own.span.last == last { own_at += 1 }
    if others.span.last == last { other_at += 1 }
    next = last + 1
  }

  Skyline { steps }
}

// Returns a start of `span` that's all at one height, and that height.
pub fn Skyline.leading_part(self, span: Span) -> Block {
  step = @steps[@steps.partition_point(own => own.span.last < span.first)]
  Block { ..step, span: Span { first: span.first, last: min(span.last, step.span.last) } }
}

// Returns those of the numbers whose height passes the test, and the rest.
pub fn Skyline.split(self, set: Numbers, passes: pure fn(Size) -> Bool) -> (Numbers, Numbers) {
  var passed = List<Span>(), rest = List<Span>()
  for span in set.spans {
    // A span may cross a whole case's steps, so this searches only for the first of them.
    var next: Int = span.first, at = @steps.partition_point(own => own.span.last < span.first)
    while next <= span.last {
      part = Span { first: next, last: min(span.last, @steps[at].span.last) }
      if passes(@steps[at].height) { passed.push(part) } else { rest.push(part) }
      next = part.last + 1
      at += 1
    }
  }

  (Numbers.of(passed), Numbers.of(rest))
}
