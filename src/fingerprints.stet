// Recognizes a page's wording under another stamp.
import sha256
import unicode
import ./stamps { Stamp }

pub type Fingerprint = blank | words([u8; 32])

// It leaves out case, spacing and the page's own stamp, which is often in text that was scanned.
pub fn of_page(stamp: Stamp, text: Str) -> Fingerprint {
  lowered = unicode.lower(text)
  var words = List<Str>()
  for word in unicode.words(lowered) {
    words.push(word)
    words.truncate(words.size - stamp_words_at_end(words, stamp))
  }

  if words.is_empty() { :blank } else { :words(sha256.sha256(words.join(" "))) }
}

const brackets = ascii_set("[]()")

// How many of the last words spell the stamp, or 0 if they don't.
fn stamp_words_at_end(words: [Str], stamp: Stamp) -> Int {
  last = (words.last() else return 0).trim_chars(brackets)
  if not (last.bytes.last() is some('0'..='9')) { return 0 }

  // A short, bare number is likelier to be part of the text, as in "page 1 of 3".
  if stamp.series.is_empty() and last.size < 4 { return 0 }
  if stamps.parse(last)?.number != stamp.number { return 0 }

  // Each part and each separator may be a word of its own, as in "DA - 000123".
  most = 2 * stamp.series.count("-") + 3
  for count in 1..=min(most, words.size) {
    if stamps.parse(words.last_items(count).join(" ").trim_chars(brackets)) == stamp {
      return count
    }
  }

  0
}
