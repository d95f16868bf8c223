// Recognizes a page's wording under another stamp.
import sha256
import unicode
import ./stamps { Stamp }

pub type Fingerprint = blank | words([u8; 32])

// It leaves out case, spacing and the page's own stamp, which is often in text that was scanned.
pub fn of_page(stamp: Stamp, text: Str) -> Fingerprint {
  lowered = unicode.lower(text)
  var words = List<Str>()
  for word in unicode.words(lowered) {
    words.push(word)
    words.truncate(words.size - stamp_words_at_end(words, stamp))
  }

  if words.is_empty() { :blank } else { :words(sha256.sha256(words.join(" "))) }
}

const punctuation = ascii_set("[]()-_./")

// How many of the last words spell the stamp, as three do in "DA - 000123", or 0 if they don't.
// This runs for every word, so it compares in place, and doesn't join and parse them.
fn stamp_words_at_end(words: [Str], stamp: Stamp) -> Int {
  last = (words.last() else return 0).trim_chars(punctuation)
  (prefix, digits) = stamps.cut_number(last)
  if digits.to_int() != stamp.number { return 0 }

  // A short, bare number is likelier to be part of the text, as in "page 1 of 3".
  if stamp.series.is_empty() and digits.size < 4 { return 0 }

  var unmatched = size_before(stamp.series, prefix) else return 0
  var count = 1
  while unmatched > 0 {
    count += 1
    word = words.get(words.size - count) else return 0
    unmatched = size_before(stamp.series.bytes[..unmatched], word) else return 0
  }

  count
}

// If the series ends with this word, apart from case and punctuation, returns the size of the rest.
fn size_before(series: [u8], word: [u8]) -> Int? {
  var size = series.size
  for byte in reverse word {
    if punctuation.has(byte) { continue }
    if series.get(size - 1) == '-' { size -= 1 }
    if (try series.get(size - 1)).lower_ascii() != byte { return none }
    size -= 1
  }

  size
}
