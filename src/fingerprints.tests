import codec
import tasks
import ./samples { stamp }

test "case, spacing and the page's own stamp make no difference" {
  text = each("A  BLUE\ncar", "a blue car DA-000021", "DA - 21 a blue car", "a blue [DA 0021] car")
  expect of_page(stamp(21), text) == of_page(stamp(1), "a blue car\nDA-000001")
}

test "any other word makes one" {
  text = each("a red car", "a blue car 21", "a blue car DA-000022", "a blue car PD-21", "ablue car")
  expect of_page(stamp(21), text) != of_page(stamp(1), "a blue car")
}

test "a stamp with no series isn't confused with a small number" {
  (one, nine) = (Stamp { series: "", number: 1 }, Stamp { series: "", number: 9 })
  expect of_page(one, "page 1 of 3 000001") == of_page(nine, "page 1 of 3 000009")
  expect of_page(one, "1 gram") != of_page(nine, "9 gram")
}

fn bare(number: Int, form: Str) -> Fingerprint {
  of_page(Stamp { series: "", number }, form.replace("@", "{number}"))
}

test "a bare number needs six digits, or four if it has a leading zero or is a word by itself" {
  expect bare(12, "blue #00@") == bare(13, "blue #00@")
  expect bare(12, "blue #0@") != bare(13, "blue #0@")
  expect bare(100_001, "blue #@") == bare(100_002, "blue #@")
  expect bare(2_500, "blue (@).") == bare(2_600, "blue")
  expect bare(250, "blue @") != bare(260, "blue @")

  form = each("$@", "@,", "no.@", "@-b")
  expect bare(25_000, form) != bare(26_000, form)
}

test "the marks beside a stamp count, however they're spaced" {
  expect of_page(stamp(1), "Bates #DA-1") == of_page(stamp(21), each("Bates # DA-21", "Bates #"))
  expect of_page(stamp(1), "Bates #DA-1") != of_page(stamp(21), "Bates ?DA-21")
}

test "a page with only its stamp, and marks that touch it, is blank" {
  expect of_page(stamp(1), each(" DA-000001\n", "#DA-000001", "*DA-000001*")) == :blank
  expect of_page(stamp(1), "*** DA-000001") == of_page(stamp(2), "***")
  expect of_page(stamp(2), "***") != :blank
}

test "a series of several parts is recognized however it's spaced" {
  long = Stamp { series: "24CR12-BWC", number: 7 }
  expect of_page(long, each("car 24CR12_BWC-0007", "car 24cr12 - bwc 7"))
    == of_page(stamp(1), "car")
  expect of_page(long, "car bwc 7") != of_page(stamp(1), "car")
}

test "a page that's full of its own number keeps it" {
  text = "1 ".repeat(125_000)
  expect of_page(Stamp { series: "A-".repeat(31) + "A", number: 1 }, text)
    == of_page(stamp(2), text)
}

// The largest page takes about 10 ms.
fn of_page_in_time(stamp: Stamp, text: Str) -> Fingerprint {
  tasks.isolated(limits: tasks.Limits { cpu: :total(1s) }, () => of_page(stamp, text))
}

test "a page of dashes and then copies of its stamp is read in time" {
  dashes = "- ".repeat(62_500)
  expect of_page_in_time(Stamp { series: "1", number: 1 }, dashes + "1 ".repeat(62_500))
    == of_page(stamp(2), dashes)
}

// Each run is a third of the largest page.
test "a page takes little time, whatever runs of its stamp's parts it has" {
  parts = ["1", "a", "-", "a-1", "#a-1"]
  own = Stamp { series: each("", "1", "A-1", "A" + "1".repeat(63)), number: 1 }
  runs = [parts[each(0..5)], parts[each(0..5)] + " ", parts[each(0..5)] + " "]
  expect of_page_in_time(own, runs.map(run => run.repeat(83_000 / run.size)).join("")) succeeds
}

table Piece | text: Str {
  one       | "1"
  zero      | "0"
  zeros     | "000"
  letter    | "a"
  dash      | "-"
  hash      | "#"
  gap       | " "
  number    | " 1 "
}

// The text is the series and then the number 1, apart from dashes and spaces.
fn spells(text: Str, series: Str) -> Bool {
  digits = text.split_in(ascii_set("a#- ")).last() else ""
  digits.to_int() == 1
    and (digits.size >= 4 or not series.is_empty())
    and text.replace("-", "").replace(" ", "") == series.replace("-", "").lower_ascii() + digits
}

const marks_and_space = ascii_set("#- ")

fn is_solid_at(text: Str, at: Int) -> Bool {
  text.get(at) is some(byte) and not marks_and_space.has(byte)
}

// Takes out the first stamp to end, with the dashes that begin or end its word, and then the rest.
fn without_stamps(text: Str, series: Str) -> Text {
  for end in 1..=text.size {
    for start in reverse 0..end {
      if is_solid_at(text, start - 1) or not is_solid_at(text, start) { continue }
      if is_solid_at(text, end) or not spells(text[start..end], series) { continue }

      var before = " " + text[..start], after = text[end..] + " "
      while before.ends_with("-") { before.truncate(before.size - 1) }
      if not before.ends_with(" ") { before = copy text[..start] }
      dashes = after.bytes.skip(0, "-")
      if after[dashes] == ' ' { after = copy after[dashes..] }
      return without_stamps("{before} {after}", series)
    }
  }

  text
}

// Fingerprints are saved, so a faster way to make them has to give the same ones.
test "the least text that spells the stamp is left out" (pieces: List<Piece>) {
  series = each("", "1", "A", "A-1", "1A", "1-1")
  text = pieces.map(piece => piece.text).join("")
  kept = without_stamps(text, series).words().list().join(" ")
  has_only_stamps = kept.trim_chars(marks_and_space).is_empty()
    and text.words().all(word => not word.trim_chars(marks_and_space).is_empty())
  expected: Fingerprint = if kept.is_empty() or has_only_stamps {
    :blank
  } else {
    :words(sha256.sha256(kept))
  }

  expect of_page(Stamp { series, number: 1 }, text) == expected
}

// What a page may have around its stamp. A mark is any ASCII punctuation.
type Bit = own_stamp | word | accent | digit | space | em_dash | mark(MarkIndex)
type MarkIndex = Int where 0 <= it < 32

const ascii_marks = "!\"#$%&'()*+,-./:;<=>?@[\\]^_`\{|}~"

fn Bit.is_solid(self) -> Bool { self is :own_stamp | :word | :accent | :digit }

fn wording(bits: [Bit], own: Stamp, word: Str = "car") -> Fingerprint {
  texts: List<Text> = bits.map(bit => match bit {
    :own_stamp => "{own}"
    :word => word
    :accent => "é"
    :digit => "7"
    :space => " "
    :em_dash => "—"
    :mark(at) => ascii_marks[at..at + 1]
  })

  of_page(own, texts.join(""))
}

test "a page's own stamp counts just where a letter or a digit touches it" (bits: List<Bit>) {
  series = each("", "DA", "24CR12-BWC")
  (before, after) = (Stamp { series, number: each(1, 123_456) }, Stamp { series, number: 21 })
  var is_touched = false
  for at in 1..max(bits.size, 1) {
    pair = bits[at - 1..at + 1]
    if pair.has(:own_stamp) and pair.all(bit => bit.is_solid()) { is_touched = true }
  }

  expect (wording(bits, before) != wording(bits, after)) == is_touched

  // No word is lost with it.
  expect (wording(bits, before) != wording(bits, before, word: "bus")) == bits.has(:word)
}

type ShortNumber = Int where 1 <= it <= 998

// Here each `word` is a number of one to three digits, such as a day, an hour or some cents.
test "with no series, a short number is wording whichever stamp it's under" (
  drawn: List<Bit>,
  number: ShortNumber,
) {
  var bits = List<Bit>()
  for bit in drawn {
    if bit.is_solid() and bits.last() is some(last) and last.is_solid() { bits.push(:space) }
    bits.push(bit)
  }

  width = each(1..=3)
  (own, next) = (Stamp { series: "", number }, Stamp { series: "", number: number + 1 })
  page = wording(bits, own, word: number.zero_pad(width))
  expect page == wording(bits, each(next, stamp(1_000)), word: number.zero_pad(width))
  expect (page != wording(bits, next, word: next.number.zero_pad(width))) == bits.has(:word)
}

// If the digest changes, saved pages no longer match new ones. Raise `edition`, and then put both
// here.
test "fingerprints change only with their edition" {
  pieces: List<Str> = ["", "1", "0", "000", "2500", "Da", "É", "-", "/", "#", " ", "\n"]
  var texts: List<Text> = [""]
  for _ in 0..4 {
    texts = texts.flat_map(text => pieces.map(piece => text + piece))
  }

  var made = List<u8>()
  for own in ["1", "10", "2500", "25001", "125001", "DA-1", "DA-1-1"].filter_map(stamps.parse) {
    for text in texts {
      match of_page(own, text) {
        :blank => made.push(0)
        :words(digest) => made.extend(digest)
      }
    }
  }

  expect (edition, codec.hex(sha256.sha256(made)))
    == (2, "024324144798fc03d3ceee93ac0c0b5b7a35fa0bf5165792ace1959a25b7e1e2")
}
