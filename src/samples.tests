// Short ways to write stamps and ranges in tests.
import ./numbers { Number, Span }
import ./stamps { Range, Stamp }

pub fn stamp(number: Number) -> Stamp { Stamp { series: "DA", number } }

pub fn range(first: Number, last: Number, series: Str = "DA") -> Range {
  Range.of(series, Span { first, last })
}
