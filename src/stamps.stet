// The serial numbers that are stamped on pages, such as DA-000123, and ranges of them.
import json { Json }
import ./numbers { Number, Span }

// `series` is all that comes before the number, in capitals and with single hyphens. It may be
// empty.
pub data Stamp { series: Text, number: Number }
pub Stamp is Ordered

pub Stamp is Shown {
  fn text(self) -> Text {
    if @series.is_empty() { @number.zero_pad(6) } else { "{@series}-{@number.zero_pad(6)}" }
  }
}

pub Stamp is FromText {
  misfit = "must be a stamp that ends in a number, such as DA-000123"
  fn read(text: Str) -> Stamp? { parse(text) }
}

const max_series_size = 64
const separators = ascii_set(" -_./")

// Letters, indexes and pages seldom spell a stamp alike, and a conflict mustn't hide behind that.
// So case, leading zeros and the choice of separator make no difference.
pub fn parse(text: Str) -> Stamp? {
  if not text.bytes.all(c => c.is_letter() or c.is_digit() or separators.has(c)) { return none }

  (prefix, digits) = cut_number(text.trim())
  number = try Number.of(try digits.to_int())
  words = prefix.split_in(separators).filter(word => not word.is_empty())
  series = words.join("-").upper_ascii()
  if series.size > max_series_size { return none }

  Stamp { series, number }
}

// Cuts the text just before the digits that it ends with.
pub fn cut_number(text: Str) -> (Str, Str) {
  at = text.bytes.find_last_where(c => not c.is_digit()).map(last => last + 1) else 0
  (text[..at], text[at..])
}

// Both ends are included.
pub data Range { first: Stamp, last: Stamp }
  where first.series == last.series and first.number <= last.number,
    "must run upward within one series"

pub Range is Json

pub fn Range.of(series: Str, span: Span) -> Range {
  Range { first: Stamp { series, number: span.first }, last: Stamp { series, number: span.last } }
}

pub fn Range.only(stamp: Stamp) -> Range { Range { first: stamp, last: stamp } }

pub fn Range.span(self) -> Span { Span { first: @first.number, last: @last.number } }

pub spec fn Range.has(self, stamp: Stamp) -> Bool {
  stamp.series == @first.series and @first.number <= stamp.number <= @last.number
}

pub spec fn Range.size(self) -> Int { @last.number - @first.number + 1 }
