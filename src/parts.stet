// Adds up a reissue that comes in several deliveries. An earlier part's page belongs with the
// audited delivery if it's in its place in that delivery's numbering, or else if it's in order with
// half of the document, which survives whatever is slipped in or left out.
import ./documents { stamp_count, Document }
import ./manifests { Page, Scan }
import ./searches { Search }
import ./stamps { Stamp }

pub data Parts {
  placed: Map<Page, Stamp>,  // the new stamps that the parts give the distinctive pages
  counted: List<Scan>,       // those of them that count toward the half that makes a reissue
}

// `distinctive` has the document's pages that are neither blank nor boilerplate.
pub fn add_up(document: Document, distinctive: [Scan], search: Search) -> Parts {
  in_place = pages_in_place(document, distinctive, search)

  // Pages that came in order keep their stamps, but count only if this delivery adds to them.
  (in_order, is_continued) = pages_in_order(distinctive, search)
  counted = distinctive.filter(
    scan => in_place.has(scan.page) or (is_continued and in_order.has(scan.page))
  )

  var placed = in_order
  for page, to in in_place { placed[page] = to }
  Parts { placed, counted }
}

// A way to renumber a document. It adds `shift` to each page's number, or if it closes up the
// document's gaps, to the page's rank among those that came.
data Numbering { series: Text, shift: Int, closes_gaps: Bool }

// The two that would take a page to this stamp.
fn numberings(from: Stamp, rank: Int, to: Stamp) -> [Numbering; 2] {
  [
    Numbering { series: to.series, shift: to.number - from.number, closes_gaps: false },
    Numbering { series: to.series, shift: to.number - rank, closes_gaps: true },
  ]
}

// The distinctive pages that accepted deliveries put in their places, in a numbering that this
// delivery gives the document.
fn pages_in_place(document: Document, distinctive: [Scan], search: Search) -> Map<Page, Stamp> {
  var ranks = Map<Stamp, Int>(), in_use = Set<Numbering>()
  for Scan { page, fingerprint } in document.scans {
    if not ranks.has(page.stamp) { ranks[page.stamp] = ranks.size }
    new_stamps = search.restamped.get(fingerprint) else continue
    for to in new_stamps { in_use.extend(numberings(page.stamp, ranks[page.stamp], to)) }
  }

  var placed = Map<Page, Stamp>()
  for Scan { page, fingerprint } in distinctive {
    for to, _ in search.recorded[fingerprint] {
      if search.came_earlier(document, fingerprint, to)
          and numberings(page.stamp, ranks[page.stamp], to).any(one => in_use.has(one)) {
        placed[page] = to
      }
    }
  }

  placed
}

// The distinctive pages that kept their order, in this delivery and its earlier parts. Also returns
// whether this delivery has one of them.
fn pages_in_order(distinctive: [Scan], search: Search) -> (Map<Page, Stamp>, Bool) {
  // A part under unused stamps in the document's own index entry has joined its pages. Those
  // aren't more pages to find, and stay where they are.
  var originals = List<Scan>(), joined = Map<Stamp, Page>()
  for _, alike in distinctive.group_by(scan => scan.fingerprint) {
    turns = search.recorded[alike[0].fingerprint]
    first = alike.map(scan => turns[scan.page.stamp]).min()
    for scan in alike {
      if turns[scan.page.stamp] == first {
        originals.push(scan)
      } else {
        joined[scan.page.stamp] = scan.page
      }
    }
  }

  duplicates = originals.flat_map(scan => duplicates_of(scan, search))
  found = same_reissue(duplicates, stamp_count(originals), search.turn)
  var placed = Map.of(found, one => (one.of, one.to))
  for to in placed.values() {
    if joined.get(to) is some(page) { placed[page] = to }
  }

  (placed, found.any(one => one.turn == search.turn))
}

// One of a document's pages has come again under another stamp, in the delivery at this turn.
data Duplicate { of: Page, to: Stamp, turn: Int }

// Where later deliveries, this one included, have put a distinctive page's wording.
fn duplicates_of(scan: Scan, search: Search) -> List<Duplicate> {
  Scan { page, fingerprint } = scan
  stamps = search.recorded[fingerprint]
  var found = stamps.filter_map((to, turn) => {
    if turn <= stamps[page.stamp] or search.replaces(fingerprint, to) { return none }
    Duplicate { of: page, to, turn }
  })

  if search.restamped.get(fingerprint) is some(added) {
    found += added.map(to => Duplicate { of: page, to, turn: search.turn })
  }

  found
}

// The duplicates that belong with the delivery at this turn, in a document with this many pages.
// Of a page's several, the likeliest is last.
fn same_reissue(take all: List<Duplicate>, page_count: Int, turn: Int) -> List<Duplicate> {
  if all.all(one => one.turn == turn) { return [] }

  all.sort_by_int(one => one.turn)
  var first_turns = Map<Stamp, Int>()
  for one in all { _ = first_turns.get_or_insert(one.of.stamp, one.turn) }
  latest = half_in_order(since_last_reissue(all, page_count), page_count)
  if latest.any(one => one.turn != first_turns[one.of.stamp]) { return latest }

  // A page that came twice may have been a stray, while the first reissue goes on.
  first = half_in_order(all.filter(one => one.turn == first_turns[one.of.stamp]), page_count)
  if first.any(one => one.turn == turn) { first } else { latest }
}

// Once half of the pages have come, a delivery that repeats one of them begins another reissue.
fn since_last_reissue(all: [Duplicate], page_count: Int) -> List<Duplicate> {
  var current = List<Duplicate>(), seen = Set<Stamp>()
  for part in all.chunks_by(one => one.turn) {
    if 2 * seen.size >= page_count and part.any(one => seen.has(one.of.stamp)) {
      current.clear()
      seen = Set()
    }

    current.extend(part)
    for one in part { seen.add(one.of.stamp) }
  }

  current
}

// Those that are among half of the pages or more that kept their order in one series. They're
// listed by how many pages they're in order with, and then by turn.
fn half_in_order(duplicates: [Duplicate], page_count: Int) -> List<Duplicate> {
  var found = List<(Int, Duplicate)>()
  for _, series in duplicates.group_by(one => one.to.series) {
    // A page's own duplicates go downward, so that no rising sequence has two of them.
    sorted = series.sorted_by(one => (one.of.stamp.number, -one.to.number))
    up_to = rising_lengths(sorted.map(one => Int(one.to.number)))
    onward = rising_lengths(sorted.map(one => -one.to.number).reversed()).reversed()
    for at, one in sorted {
      length = up_to[at] + onward[at] - 1
      if 2 * length >= page_count { found.push((length, one)) }
    }
  }

  found.sort_by(((length, one)) => (length, one.turn))
  found.map(((_, one)) => one)
}

// For each number, the length of the longest rising sequence that ends with it.
fn rising_lengths(numbers: [Int]) -> List<Int> {
  var lowest_ends = List<Int>(), lengths = List<Int>()
  for number in numbers {
    at = lowest_ends.partition_point(end => end < number)
    if at == lowest_ends.size { lowest_ends.push(number) } else { lowest_ends[at] = number }
    lengths.push(at + 1)
  }

  lengths
}
