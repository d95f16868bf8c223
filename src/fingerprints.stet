// Recognizes a page's wording under another stamp.
import sha256
import unicode
import ./stamps { Stamp }

pub type Fingerprint = blank | words([u8; 32])

// Fingerprints are saved, so raise this whenever `of_page` gives any page another one. The next
// start then makes them all again (upgrade.stet).
pub const edition = 2

// It leaves out case, spacing and the page's own stamp, which is often in text that was scanned.
pub fn of_page(stamp: Stamp, text: Str) -> Fingerprint {
  series = stamp.series.replace("-", "").lower_ascii()
  lowered = unicode.lower(text)
  var kept = Wording {}, has_lone_marks = false
  for word in unicode.words(lowered) {
    var rest = word, starts_word = true
    while not rest.is_empty() {
      (marks, from_run) = unicode.split_prefix_where(rest, c => not is_letter_or_digit(c))
      (run, after) = unicode.split_prefix_where(from_run, is_letter_or_digit)
      if marks.size == word.size { has_lone_marks = true }
      kept.add(marks, run, starts_word)
      rest = after
      starts_word = false

      (_, digits) = stamps.cut_number(run)
      if digits.to_int() != stamp.number { continue }
      first = kept.first_run_of(series, digits.size) else continue
      ends_word = is_punctuation(rest)
      is_whole_word = kept.runs[first].opens_word and ends_word
      if series.is_empty() and is_ordinary_number(digits, is_whole_word) { continue }

      kept.remove_from(first)
      if ends_word { break }
      starts_word = true
    }
  }

  // A photograph may have nothing but its stamp and the marks that touch it.
  if kept.text.is_empty() or (kept.runs.is_empty() and not has_lone_marks) { return :blank }

  :words(sha256.sha256(kept.text))
}

fn is_letter_or_digit(c: Char) -> Bool { unicode.is_letter(c) or unicode.is_digit(c) }

// These may break up a stamp. They're left out with it if they begin or end its word.
const punctuation = ascii_set("[]()-_./")

fn is_punctuation(text: Str) -> Bool { text.bytes.skip(0, punctuation) == text.size }

// A short, bare number is likelier to be part of the text, as in "09:30" or "$2500".
fn is_ordinary_number(digits: Str, is_whole_word: Bool) -> Bool {
  digits.size < 4 or (digits.size < 6 and not digits.starts_with("0") and not is_whole_word)
}

// Some letters and digits that touch. It opens its word if only punctuation comes before it there.
data Run { text_start: Int, letters_start: Int, opens_word: Bool }

// `text` is the words so far, with single spaces. `letters` is the same with no spaces or
// punctuation. A stamp may take several runs, as in "DA - 000123", and this finds it without
// reading earlier ones again.
data Wording { text: Text = "", letters: List<u8> = [], runs: List<Run> = [] }

fn Wording.add(edit self, marks: Str, run: Str, starts_word: Bool) {
  word_start = @text.size
  if starts_word and word_start > 0 { @text.push(' ') }
  @text.add(marks)
  for byte in marks.bytes {
    if not punctuation.has(byte) { @letters.push(byte) }
  }

  if run.is_empty() { return }

  opens_word = starts_word and is_punctuation(marks)
  text_start = if opens_word { word_start } else { @text.size }
  @runs.push(Run { text_start, letters_start: @letters.size, opens_word })
  @text.add(run)
  @letters.extend(run)
}

fn Wording.remove_from(edit self, run: Int) {
  @text.truncate(@runs[run].text_start)
  @letters.truncate(@runs[run].letters_start)
  @runs.truncate(run)
}

// If the last runs are just the series and then that many digits, returns the first of them.
fn Wording.first_run_of(self, series: Str, digit_count: Int) -> Int? {
  start = (try @letters[..@letters.size - digit_count].strip_suffix(series)).size
  first = @runs.partition_point(run => run.letters_start < start)
  if @runs.get(first)?.letters_start == start { first } else { none }
}
