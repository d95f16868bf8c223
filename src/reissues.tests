// Which documents `find` takes for reissued, and where it puts their pages. These cover
// searches.stet, parts.stet and placements.stet too. What a note then says is in
// reissued_notes.tests.
import ./citations
import ./manifests { IndexEntry }
import ./samples { range, stamp }
import ./fingerprints

// A delivery of one document.
fn delivery(first: Int, texts: [Str], version: Int = 1) -> Manifest {
  scans = List.filled_by(texts.size, i => {
    page = Page { stamp: stamp(first + i), version }
    Scan { page, fingerprint: fingerprints.of_page(page.stamp, texts[i]) }
  })

  entry = IndexEntry { range: range(first, first + texts.size - 1), title: "Report" }
  Manifest { promised: [], withheld: [], index: [entry], scans }
}

// The highest version under each stamp is the one in force.
fn audit(new: Manifest, earlier: [Manifest]) -> List<Reissue> {
  pages = earlier.flat_map(sent => sent.pages())
  find(new, earlier, under => pages.filter(page => page.stamp == under).max()?.version)
}

// Each reissue, as its pages' old and new numbers.
fn moves(new: Manifest, earlier: [Manifest]) -> List<Text> {
  audit(new, earlier).map(reissue => {
    reissue.pages
      .map(move => "{move.from.stamp.number}>{move.to.map(to => "{to.number}") else "?"}")
      .join(" ")
  })
}

test "a document is found under new numbers, even inside a bundle" {
  (first, bundle) = (delivery(1, ["", "a", "b"]), delivery(20, ["", "x", "y", "", "a", "b", "z"]))
  expect moves(bundle, [first]) == ["1>23 2>24 3>25"]
  expect audit(bundle, [first])[0].complete
}

test "a page that was changed or dropped on the way is pointed out" {
  (first, again) = (delivery(1, ["a", "b", "c", "d"]), delivery(20, ["a", "x", "d"]))
  expect moves(again, [first]) == ["1>20 2>? 3>? 4>22"]
  expect not audit(again, [first])[0].complete
}

test "a page isn't matched if a fresh scan, a legend or its old stamp changes its words" {
  first = delivery(1, ["blue car DA-1"])
  expect moves(delivery(20, ["blue car DA-20"]), [first]) == ["1>20"]

  text = each("b1ue car DA-20", "blue car CONFIDENTIAL DA-20", "blue car DA-1 DA-20")
  expect moves(delivery(20, [text]), [first]).is_empty()
}

test "a page that's slipped in shifts the rest" {
  expect moves(delivery(1, ["a", "x", "b", "c"]), [delivery(1, ["a", "b", "c"])]) == ["1>1 2>3 3>4"]
}

test "a shared cover, blank pages and slip sheets aren't a reissue" {
  expect moves(delivery(20, ["cover", "x", "y"]), [delivery(1, ["cover", "a", "b"])]).is_empty()
  expect moves(delivery(20, ["", ""]), [delivery(1, ["", ""])]).is_empty()

  copies = each(5, 6)
  sheets = List.filled_by(copies, i => delivery(i + 1, ["see disc"]))
  expect moves(delivery(20, ["see disc"]), sheets).size == if copies == 5 { 5 } else { 0 }
}

test "blank pages don't count toward the half that has to be found again" {
  expect moves(delivery(20, ["a"]), [delivery(1, ["a", "b", "", ""])]) == ["1>20 2>? 3>? 4>?"]
}

test "each earlier copy is reissued, but not by sending one again under its own stamps" {
  earlier = [delivery(20, ["a", "b"]), delivery(1, ["a", "b"])]
  expect moves(delivery(40, ["a", "b"]), earlier) == ["1>40 2>41", "20>40 21>41"]
  expect moves(delivery(1, ["a", "b"]), earlier).is_empty()
}

test "each version of a replaced page is followed by itself" {
  earlier = [delivery(1, ["blue"]), delivery(1, ["red"], version: 2)]
  expect moves(delivery(9, ["red"]), earlier) == ["1>? 1>9"]
  expect moves(delivery(9, ["blue"]), earlier) == ["1>9"]
}

test "versions in force are left out unless one that counts comes too, under any stamp" {
  earlier = [delivery(1, ["a", "b", ""]), unindexed(delivery(1, ["x", "y"], version: 2).scans)]
  expect moves(delivery(21, ["a", "b", ""]), earlier) == ["1>21 2>22"]

  both = unindexed(earlier[1].scans + delivery(21, ["a", "b"]).scans)
  expect moves(both, earlier) == ["1>21 1>1 2>22 2>2 3>?"]
}

test "an attachment, and a page that no index lists, are documents of their own" {
  index: List<IndexEntry> = [
    IndexEntry { range: range(2, 2), title: "Attachment" },
    IndexEntry { range: range(1, 4), title: "Message" },
  ]

  first = Manifest { ..delivery(1, ["a", "b", "c", "d", "e"]), index }
  expect moves(delivery(20, ["e", "b"]), [first]) == ["2>21", "5>20"]
  expect moves(delivery(20, ["a", "c", "d"]), [first]) == ["1>20 3>21 4>22"]
}

type Fate = kept | changed | photograph
type Fates = List<Fate> where 2 <= it.size <= 8

test "a reissue's pages go to the same stamps, wherever it's cut in two" (fates: Fates) {
  var before = List<Text>(), after = List<Text>()
  for i, fate in fates {
    before.push(if fate is :photograph { "" } else { "page {i}" })
    after.push(if fate is :changed { "new page {i}" } else { before[i] })
  }

  first = delivery(1, before.map(text => text[..]))
  texts = after.map(text => text[..])
  whole = audit(delivery(20, texts), [first])
  for cut in 1..texts.size {
    parts = [delivery(20, texts[..cut]), delivery(20 + cut, texts[cut..])]
    for last in 0..2 {
      // The part that comes last has to bring a page that counts.
      brought = if last == 0 { fates[..cut] } else { fates[cut..] }
      found = audit(parts[last], [first, parts[1 - last]])
      if brought.has(:kept) { expect found == whole } else { expect found.is_empty() }
    }
  }
}

// A form is boilerplate because the record has many, and a legend because the delivery has.
type Kind = same | reworded | empty | form | legend

fn Kind.text(self, i: Int, is_reissue: Bool) -> Text {
  match self {
    :reworded if is_reissue => "new page {i}"
    :same | :reworded => "page {i}"
    :empty => ""
    :form | :legend => @name
  }
}

fn texts_of(kinds: [Kind], is_reissue: Bool) -> List<Text> {
  List.filled_by(kinds.size, i => kinds[i].text(i, is_reissue))
}

fn strs(texts: [Text]) -> List<Str> { texts.map(text => text[..]) }

type Kinds = List<Kind> where 1 <= it.size <= 30

test "only pages that are neither blank nor boilerplate decide whether it's a reissue" (
  kinds: Kinds,
) {
  earlier = [delivery(1, strs(texts_of(kinds, false))), delivery(50, ["form"; 6])]
  scans = delivery(101, strs(texts_of(kinds, true))).scans + delivery(200, ["legend"; 6]).scans
  same_count = kinds.count(kind => kind is :same)
  expect audit(unindexed(scans), earlier).size
    == if same_count >= max(1, kinds.count(kind => kind is :reworded)) { 1 } else { 0 }
}

// What a reissue does to some photographs that lie between two pages with words.
type Upset =
  | untouched
  | slip_before
  | slip_after
  | slips_around
  | cut_before
  | cut_after
  | one_more
  | one_fewer

type PhotoCount = Int where 1 <= it <= 4
data Spread { count: PhotoCount, is_form: Bool, upset: Upset }
type Spreads = List<Spread> where it.size <= 8

test "a photograph goes to its own copy, or to none if the pages around it don't tell which" (
  spreads: Spreads,
) {
  var before: List<Text> = ["first"], after: List<Text> = ["first"]
  var expected = Map<Stamp, Stamp?>()
  for i, Spread { count, is_form, upset } in spreads {
    photo = if is_form { "form" } else { "" }
    if upset is :cut_before { before.push("cut {i}") }
    if upset is :slip_before | :slips_around { after.push("slip") }
    if upset is :one_more { after.push(photo) }
    for at in 0..count {
      before.push(photo)
      if at > 0 or upset is not :one_fewer { after.push(photo) }
      is_unclear = upset is :slips_around | :one_more | :one_fewer
      expected[stamp(before.size)] = if is_unclear { none } else { stamp(200 + after.size) }
    }

    if upset is :cut_after { before.push("cut {i}") }
    if upset is :slip_after | :slips_around { after.push("slip") }
    before.push("page {i}")
    after.push("page {i}")
  }

  found = audit(delivery(201, strs(after)), [delivery(1, strs(before)), delivery(100, ["form"; 6])])
  placed = Map.of(found[0].pages, move => (move.from.stamp, move.to))
  for from, to in expected { expect placed[from] == to }
}

type Turn = Int where 0 <= it < 5

// A page of a document, and the parts of its reissue that bring it. The number before it may have
// been withheld, or be an attachment's.
data Leaf { follows_gap: Bool, part: Turn, again_in: Turn? }
type Leaves = List<Leaf> where it.size <= 12

fn scan_of(under: Stamp, text: Str) -> Scan {
  Scan { page: Page { stamp: under, version: 1 }, fingerprint: fingerprints.of_page(under, text) }
}

fn unindexed(scans: [Scan]) -> Manifest {
  Manifest { promised: [], withheld: [], index: [], scans }
}

// Where each page has got to, once these have been accepted in turn after the first.
fn final_moves(first: Manifest, later: [List<Scan>]) -> citations.Moves {
  var accepted: List<Manifest> = [first], saved = List<Move>()
  for scans in later {
    part = unindexed(scans.sorted_by(scan => scan.page))
    saved += audit(part, accepted).flat_map(reissue => reissue.pages)
    accepted.push(part)
  }

  citations.by_page(saved)
}

test "each page ends with its new stamp, however its document is cut" (
  leaves: Leaves,
  closes_gaps: Bool,
) {
  start = each(stamp(1), stamp(200), Stamp { series: "PD", number: 100 })
  var before = List<Scan>(), after = List<Scan>(), gap_count = 0
  for i, leaf in leaves {
    if leaf.follows_gap { gap_count += 1 }
    before.push(scan_of(stamp(100 + i + gap_count), "page {i}"))
    number = start.number + i + (if closes_gaps { 0 } else { gap_count })
    after.push(scan_of(Stamp { ..start, number }, "page {i}"))
  }

  entry = IndexEntry { range: range(100, 130), title: "Report" }
  var parts = List.filled(5, List<Scan>())
  for i, leaf in leaves {
    parts[leaf.part].push(after[i])
    if leaf.again_in is some(turn) and turn != leaf.part { parts[turn].push(after[i]) }
  }

  latest = final_moves(Manifest { ..unindexed(before), index: [entry] }, parts)
  expect latest.size == leaves.size
  for i, scan in before { expect latest[scan.page] == after[i].page.stamp }
}

// A page of a document. It may be left out of the reissue, or follow a gap or a slip sheet there.
type Slip = nothing | gap | sheet
data Loose { follows_gap: Bool, slip: Slip, part: Turn, is_left_out: Bool }
type LoosePages = List<Loose> where it.size <= 12

// Deals the pages to five parts, in order from `start`, and returns each one's new stamp too. At
// least half of them come.
fn deal(pages: [Loose], start: Stamp, sheet: Str = "slip") -> (List<List<Scan>>, List<Stamp?>) {
  var parts = List.filled(5, List<Scan>()), places = List<Stamp?>(), next = copy start
  for i, page in pages {
    if page.slip is :sheet { parts[page.part].push(scan_of(next, sheet)) }
    if page.slip is not :nothing { next.number += 1 }
    if page.is_left_out and 2 * (places.count(place => place is none) + 1) <= pages.size {
      places.push(none)
      continue
    }

    parts[page.part].push(scan_of(next, "page {i}"))
    places.push(next)
    next.number += 1
  }

  (parts, places)
}

// The document's index entry runs from DA-100 to DA-199.
fn original(pages: [Loose]) -> Manifest {
  scans = List.filled_by(pages.size, i => {
    scan_of(stamp(100 + i + pages[..i + 1].count(page => page.follows_gap)), "page {i}")
  })

  Manifest { ..unindexed(scans), index: [IndexEntry { range: range(100, 199), title: "Report" }] }
}

fn expect_ends(first: Manifest, later: [List<Scan>], places: [Stamp?]) {
  latest = final_moves(first, later)
  for i, scan in first.scans { expect latest.get(scan.page) == some(places[i]) }
}

test "pages that come again in order end with their new stamps, whatever is slipped in or left out" (
  pages: LoosePages,
) {
  start = each(stamp(1), stamp(150), stamp(200), Stamp { series: "PD", number: 100 })

  // A sheet with words inside the index entry would be one more of the document's pages.
  (parts, places) = deal(pages, start, sheet: if start == stamp(150) { "" } else { "slip" })
  expect_ends(original(pages), parts, places)
}

test "a later reissue takes no page from a whole one before it, however both are cut" (
  both: List<(Loose, Loose)>,
) {
  pairs = both.first_items(12)
  previous = pairs.map(((page, _)) => Loose { ..page, is_left_out: false })
  (old_parts, _) = deal(previous, each(stamp(1), stamp(200), Stamp { series: "PD", number: 1 }))
  (parts, places) = deal(pairs.map(((_, page)) => page), stamp(50))
  expect_ends(original(previous), old_parts + parts, places)
}

test "another copy, a page that's being replaced and an old page aren't an earlier part" {
  first = delivery(1, ["a", "b"])
  expect moves(delivery(41, ["b"]), [first, delivery(20, ["a", "b"])]) == ["1>? 2>41", "20>? 21>41"]
  expect moves(delivery(20, ["x", "b"]), [first, delivery(20, ["a"])]) == ["1>? 2>21"]
  expect moves(delivery(2, ["a"]), [delivery(1, ["a", "", ""])]) == ["1>2 2>? 3>?"]
}

test "a blank page or boilerplate in an earlier part is found, but doesn't count toward the half" {
  filler = each("", "see disc")
  slips = delivery(50, ["see disc"; 4])
  earlier = [delivery(1, [filler, "a", "b", "c"]), slips, delivery(21, [filler])]
  expect moves(delivery(22, ["a"]), earlier).is_empty()
  expect moves(delivery(22, ["a", "b"]), earlier) == ["1>21 2>22 3>23 4>?"]
}

test "a part has to bring a page that counts, under a new stamp" {
  texts: List<Str> = ["a", "b", "", "see disc"]
  earlier = [delivery(1, texts), delivery(50, ["see disc"; 5]), delivery(21, texts[..2])]
  expect moves(delivery(23, texts[2..]), earlier).is_empty()
  expect moves(delivery(21, texts[..2]), earlier).is_empty()
}

test "a page that's being replaced, or is out of order, doesn't count toward the half" {
  first = delivery(1, ["a", "b", "c", "d"])
  expect moves(delivery(21, ["a", "b"]), [first, delivery(21, ["a"])]) == ["1>21 2>22 3>? 4>?"]
  expect moves(delivery(21, ["x", "b"]), [first, delivery(21, ["a"])]).is_empty()
  expect moves(delivery(20, ["b"]), [first, delivery(21, ["a"])]).is_empty()
  expect moves(delivery(23, ["b"]), [first, delivery(21, ["a"])]) == ["1>21 2>23 3>? 4>?"]
}

test "a stray copy of a page in the last part doesn't hide the earlier parts" {
  earlier = [delivery(1, ["a", "b", "c", "d"]), delivery(21, ["a", "b", "c"])]
  stray = each(stamp(10), stamp(30))
  last = unindexed([scan_of(stamp(24), "d"), scan_of(stray, "d")].sorted_by(scan => scan.page))
  expect moves(last, earlier) == ["1>21 2>22 3>23 4>24"]
}

test "a page that's sent again under its old stamp still goes where an earlier part put it" {
  earlier = [delivery(1, ["a", "b", "c"]), delivery(21, ["a"])]
  last = unindexed(delivery(1, ["a"]).scans + delivery(22, ["b", "c"]).scans)
  expect moves(last, earlier) == ["1>21 2>22 3>23"]
}

test "a page that was left out of an earlier part doesn't lose those before it" {
  earlier = [delivery(1, ["a", "b", "c", "d", "e"]), delivery(21, ["a", "c", "d"])]
  expect moves(delivery(24, ["e"]), earlier) == ["1>21 2>? 3>22 4>23 5>24"]
}

fn loose(first: Int, texts: [Str]) -> Manifest { unindexed(delivery(first, texts).scans) }

// The original is listed before any copy of it that's reissued too.
fn original_moves(new: Manifest, earlier: [Manifest]) -> Text { moves(new, earlier)[0] }

const six: List<Str> = ["a", "b", "c", "d", "e", "f"]

test "a page that came out of order or in another series isn't a part" {
  stray = unindexed([scan_of(each(stamp(50), Stamp { series: "EX", number: 1 }), "a")])
  expect moves(loose(22, six[1..]), [delivery(1, six), stray]) == ["1>? 2>22 3>23 4>24 5>25 6>26"]
}

test "half of the pages keep their stamps if they came in order, wherever the rest go" {
  earlier = [delivery(1, six), loose(21, six[..3])]
  expect moves(loose(11, six[3..]), earlier) == ["1>21 2>22 3>23 4>11 5>12 6>13"]
  expect moves(loose(11, six[3..5]), earlier).is_empty()
}

test "a page that comes twice doesn't stop a first reissue's parts from adding up" {
  earlier = [delivery(1, six), loose(21, six[..4])]
  expect original_moves(loose(25, ["d", "e"]), earlier) == "1>21 2>22 3>23 4>25 5>26 6>?"
  expect original_moves(loose(26, six[4..]), earlier + [loose(90, ["a"])])
    == "1>21 2>22 3>23 4>24 5>26 6>27"
}

test "a partial reissue isn't a part of a later one that repeats some of it" {
  earlier = [delivery(1, six), loose(21, six[..3])]
  expect original_moves(loose(43, six[2..]), earlier) == "1>? 2>? 3>43 4>44 5>45 6>46"
}

test "the photographs that begin a document stay with the part that brought them" {
  earlier = [delivery(1, ["", "", "a", "b", "c"]), loose(21, ["", "", "a", "b"])]
  expect moves(loose(25, ["slip", "c"]), earlier) == ["1>21 2>22 3>23 4>24 5>26"]
}

test "a photograph in an earlier part is found across a shift" {
  earlier = [delivery(1, ["a", "", "", "b", "c"]), loose(21, ["a", "slip", "", ""])]
  expect moves(loose(25, ["b", "c"]), earlier) == ["1>21 2>23 3>24 4>25 5>26"]
}

test "a part inside the document's own index entry isn't said to have moved" {
  first = Manifest {
    ..delivery(1, six[..4]),
    index: [IndexEntry { range: range(1, 20), title: "Report" }],
  }

  expect moves(loose(13, six[2..4]), [first, loose(11, six[..2])])
    == ["1>11 2>12 3>13 4>14 11>11 12>12"]
}

test "another version's copy isn't a part" {
  earlier = [delivery(1, ["police"]), delivery(1, ["lab"], version: 2), loose(11, ["police"])]
  expect moves(loose(12, ["lab"]), earlier) == ["1>? 1>12"]
}
