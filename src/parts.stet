// Adds up a reissue's parts by the order of their pages, which survives whatever is slipped in or
// left out.
import ./manifests { Page }
import ./stamps { Stamp }

// One of a document's pages has come again under another stamp. `turn` is its delivery's place in
// the order of acceptance.
pub data Duplicate { of: Page, to: Stamp, turn: Int }

// The duplicates that belong with the delivery at this turn, in a document with this many pages.
// Of a page's several, the likeliest is last.
pub fn add_up(take all: List<Duplicate>, page_count: Int, turn: Int) -> List<Duplicate> {
  if all.all(one => one.turn == turn) { return [] }

  all.sort_by_int(one => one.turn)
  var first_turns = Map<Stamp, Int>()
  for one in all { _ = first_turns.get_or_insert(one.of.stamp, one.turn) }
  latest = in_order(since_last_reissue(all, page_count), page_count)
  if latest.any(one => one.turn != first_turns[one.of.stamp]) { return latest }

  // A page that came twice may have been a stray, while the first reissue goes on.
  first = in_order(all.filter(one => one.turn == first_turns[one.of.stamp]), page_count)
  if first.any(one => one.turn == turn) { first } else { latest }
}

// Once half of the pages have come, a delivery that repeats one of them begins another reissue.
fn since_last_reissue(all: [Duplicate], page_count: Int) -> List<Duplicate> {
  var current = List<Duplicate>(), seen = Set<Stamp>()
  for part in all.chunks_by(one => one.turn) {
    if 2 * seen.size >= page_count and part.any(one => seen.has(one.of.stamp)) {
      current.clear()
      seen = Set()
    }

    current.extend(part)
    for one in part { seen.add(one.of.stamp) }
  }

  current
}

// Those that are among half of the pages or more that kept their order in one series. They're
// listed by how many pages they're in order with, and then by turn.
fn in_order(duplicates: [Duplicate], page_count: Int) -> List<Duplicate> {
  var found = List<(Int, Duplicate)>()
  for _, series in duplicates.group_by(one => one.to.series) {
    // A page's own duplicates go downward, so that no rising sequence has two of them.
    sorted = series.sorted_by(one => (one.of.stamp.number, -one.to.number))
    up_to = rising_lengths(sorted.map(one => Int(one.to.number)))
    onward = rising_lengths(sorted.map(one => -one.to.number).reversed()).reversed()
    for at, one in sorted {
      length = up_to[at] + onward[at] - 1
      if 2 * length >= page_count { found.push((length, one)) }
    }
  }

  found.sort_by(((length, one)) => (length, one.turn))
  found.map(((_, one)) => one)
}

// For each number, the length of the longest rising sequence that ends with it.
fn rising_lengths(numbers: [Int]) -> List<Int> {
  var lowest_ends = List<Int>(), lengths = List<Int>()
  for number in numbers {
    at = lowest_ends.partition_point(end => end < number)
    if at == lowest_ends.size { lowest_ends.push(number) } else { lowest_ends[at] = number }
    lengths.push(at + 1)
  }

  lengths
}
