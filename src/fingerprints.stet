// Recognizes a page's wording under another stamp.
import sha256
import unicode
import ./stamps { Stamp }

pub type Fingerprint = blank | words([u8; 32])

// Fingerprints are saved, so raise this whenever `of_page` gives any page another one. The next
// start then makes them all again (upgrade.stet).
pub const edition = 2

// It leaves out case, spacing and the page's own stamp, which is often in text that was scanned.
pub fn of_page(stamp: Stamp, text: Str) -> Fingerprint {
  own = OwnStamp.of(stamp)
  lowered = unicode.lower(text)
  var kept = Wording {}
  for word in unicode.words(lowered) { kept.add_word(word, own) }
  if kept.is_blank() { :blank } else { :words(sha256.sha256(kept.text)) }
}

// The series is spelled as it would be in a Wording's `letters`.
data OwnStamp { series: Text, number: Int }

fn OwnStamp.of(stamp: Stamp) -> OwnStamp {
  OwnStamp { series: stamp.series.replace("-", "").lower_ascii(), number: stamp.number }
}

// Returns the marks that the text begins with, the letters and digits after them, and the rest.
inline fn split_run(text: Str) -> (Str, Str, Str) {
  (marks, from_run) = unicode.split_prefix_where(text, c => not is_letter_or_digit(c))
  (run, rest) = unicode.split_prefix_where(from_run, is_letter_or_digit)
  (marks, run, rest)
}

fn is_letter_or_digit(c: Char) -> Bool { unicode.is_letter(c) or unicode.is_digit(c) }

// These may break up a stamp. They're left out with it if they begin or end its word.
const punctuation = ascii_set("[]()-_./")

fn is_punctuation(text: Str) -> Bool { text.bytes.skip(0, punctuation) == text.size }

// A short, bare number is likelier to be part of the text, as in "09:30" or "$2500".
fn is_ordinary_number(digits: Str, is_whole_word: Bool) -> Bool {
  digits.size < 4 or (digits.size < 6 and not digits.starts_with("0") and not is_whole_word)
}

// Some letters and digits that touch. It opens its word if only punctuation comes before it there.
data Run { text_start: Int, letters_start: Int, opens_word: Bool }

// `text` is the words so far, with single spaces. `letters` is the same with no spaces or
// punctuation. A stamp may take several runs, as in "DA - 000123", and this finds it without
// reading earlier ones again.
data Wording {
  text: Text = "",
  letters: List<u8> = [],
  runs: List<Run> = [],
  has_lone_marks: Bool = false,  // a word with no letter or digit
}

// A photograph may have nothing but its stamp and the marks that touch it.
fn Wording.is_blank(self) -> Bool {
  @text.is_empty() or (@runs.is_empty() and not @has_lone_marks)
}

// Adds the word a run at a time, and takes the stamp out again wherever a run completes it.
inline fn Wording.add_word(edit self, word: Str, own: OwnStamp) {
  var rest = word, starts_word = true
  while not rest.is_empty() {
    (marks, run, after) = split_run(rest)
    if marks.size == word.size { @has_lone_marks = true }
    @add(marks, run, starts_word)
    rest = after
    starts_word = false

    first = @find_stamp(own, run, after) else continue
    @remove_from(first)
    if is_punctuation(after) { return }
    starts_word = true
  }
}

// If the run that was just added ends the page's own stamp, returns the run that begins it.
// `after` is the rest of its word.
inline fn Wording.find_stamp(self, own: OwnStamp, run: Str, after: Str) -> Int? {
  (_, digits) = stamps.cut_number(run)
  if digits.to_int() != own.number { return none }

  first = try @first_run_of(own.series, digits.size)
  is_whole_word = @runs[first].opens_word and is_punctuation(after)
  if own.series.is_empty() and is_ordinary_number(digits, is_whole_word) { none } else { first }
}

fn Wording.add(edit self, marks: Str, run: Str, starts_word: Bool) {
  word_start = @text.size
  if starts_word and word_start > 0 { @text.push(' ') }
  @text.add(marks)
  for byte in marks.bytes {
    if not punctuation.has(byte) { @letters.push(byte) }
  }

  if run.is_empty() { return }

  opens_word = starts_word and is_punctuation(marks)
  text_start = if opens_word { word_start } else { @text.size }
  @runs.push(Run { text_start, letters_start: @letters.size, opens_word })
  @text.add(run)
  @letters.extend(run)
}

fn Wording.remove_from(edit self, run: Int) {
  @text.truncate(@runs[run].text_start)
  @letters.truncate(@runs[run].letters_start)
  @runs.truncate(run)
}

// If the last runs are just the series and then that many digits, returns the first of them.
fn Wording.first_run_of(self, series: Str, digit_count: Int) -> Int? {
  start = (try @letters[..@letters.size - digit_count].strip_suffix(series)).size
  first = @runs.partition_point(run => run.letters_start < start)
  if @runs.get(first)?.letters_start == start { first } else { none }
}
