// Recognizes a page's wording under another stamp.
import sha256
import unicode
import ./stamps { Stamp }

pub type Fingerprint = blank | words([u8; 32])

// It leaves out case, spacing and the page's own stamp, which is often in text that was scanned.
pub fn of_page(stamp: Stamp, text: Str) -> Fingerprint {
  series = stamp.series.replace("-", "").lower_ascii()
  lowered = unicode.lower(text)
  var words = List<Str>(), letters = Letters {}
  for word in unicode.words(lowered) {
    words.push(word)
    letters.add(word)
    digit_count = own_digit_count(word, stamp) else continue
    first = letters.first_word_of(series, digit_count) else continue
    words.truncate(first)
    letters.remove_from(first)
  }

  if words.is_empty() { :blank } else { :words(sha256.sha256(words.join(" "))) }
}

const punctuation = ascii_set("[]()-_./")

// If the word ends with the stamp's number, returns how many digits that's written with.
fn own_digit_count(word: Str, stamp: Stamp) -> Int? {
  (_, digits) = stamps.cut_number(word.trim_chars(punctuation))
  if digits.to_int() != stamp.number { return none }

  // A short, bare number is likelier to be part of the text, as in "page 1 of 3".
  if stamp.series.is_empty() and digits.size < 4 { return none }

  digits.size
}

// The words so far, run together without their punctuation, and where each starts. A stamp may take
// several words, as in "DA - 000123", and this finds it without reading earlier words again.
data Letters { bytes: List<u8> = [], starts: List<Int> = [] }

fn Letters.add(edit self, word: Str) {
  @starts.push(@bytes.size)
  for byte in word.bytes {
    if not punctuation.has(byte) { @bytes.push(byte) }
  }
}

fn Letters.remove_from(edit self, word: Int) {
  @bytes.truncate(@starts[word])
  @starts.truncate(word)
}

// If the last words are just the series and then that many digits, returns the first of them.
fn Letters.first_word_of(self, series: Str, digit_count: Int) -> Int? {
  start = (try @bytes[..@bytes.size - digit_count].strip_suffix(series)).size
  word = @starts.partition_point(at => at <= start) - 1
  if @starts[word] == start { word } else { none }
}
