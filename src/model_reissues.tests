// The part of the plain model that finds reissued documents, by the rules in README.md and
// NOTES.md.
import ./model_counts { all_stamps, times_in }
import ./numbers { Number }
import ./scenes { Parcel, Sheet }
import ./stamps { Range, Stamp }

// The model's texts have no spaces, and never spell a stamp.
fn Sheet.wording(self) -> Text { @text.lower_ascii() }

// The stamps under which these sheets have the same wording as that one.
fn stamps_like(sheets: [Sheet], like: Sheet) -> List<Stamp> {
  all_stamps().filter(stamp => {
    sheets.any(sheet => sheet.stamp == stamp and sheet.wording() == like.wording())
  })
}

fn is_blank_or_boilerplate(sheet: Sheet, new: [Sheet], known: [Sheet]) -> Bool {
  sheet.text.is_empty() or stamps_like(new, sheet).size > 5 or stamps_like(known, sheet).size > 5
}

fn is_restamped(sheet: Sheet, new: [Sheet], known: [Sheet]) -> Bool {
  not is_blank_or_boilerplate(sheet, new, known)
    and stamps_like(new, sheet).any(stamp => not stamps_like(known, sheet).has(stamp))
}

fn document_of(stamp: Stamp, earlier: [Parcel]) -> Range {
  entries = earlier.flat_map(parcel => parcel.index.map(entry => entry.range))
  around = entries.filter(range => times_in([range], stamp) > 0)
  around.max_by(range => (range.first, -range.last.number)) else Range { first: stamp, last: stamp }
}

fn stamp_count(sheets: [Sheet]) -> Int {
  all_stamps().count(stamp => sheets.any(sheet => sheet.stamp == stamp))
}

// A delivery was the first to put a sheet's wording under another stamp. `turn` is its position.
data Again { sheet: Sheet, to: Stamp, turn: Int }

fn first_turn(sent: [Parcel], stamp: Stamp, like: Sheet) -> Int? {
  sent.find_where(parcel => stamps_like(parcel.pages, like).has(stamp))
}

fn page_count(came: [Again]) -> Int { stamp_count(came.map(one => one.sheet)) }

// The most pages in one rising sequence from this one on, going forward or else backward.
fn longest(from: Again, came: [Again], step: Int) -> Int {
  next = came.filter(one => {
    one.to.series == from.to.series
      and step * (one.sheet.stamp.number - from.sheet.stamp.number) > 0
      and step * (one.to.number - from.to.number) > 0
  })

  1 + (next.map(one => longest(one, came, step)).max() else 0)
}

fn half_in_order(came: [Again], size: Int) -> List<Again> {
  came.filter(one => 2 * (longest(one, came, 1) + longest(one, came, -1) - 1) >= size)
}

// The copies of these pages that add up by their order. The last parcel is the audited one.
fn in_order(counting: [Sheet], sent: [Parcel]) -> List<Again> {
  now = sent.size - 1
  originals = counting.filter(sheet => {
    counting.all(other => {
      other.wording() != sheet.wording()
        or (first_turn(sent, other.stamp, other) else now)
          >= (first_turn(sent, sheet.stamp, sheet) else now)
    })
  })

  came = originals.flat_map(sheet => all_stamps().filter_map(to => {
    turn = try first_turn(sent, to, sheet)
    is_replaced = sent[now].pages.any(other => other.stamp == to)
      and not stamps_like(sent[now].pages, sheet).has(to)
    if is_replaced or turn <= try first_turn(sent, sheet.stamp, sheet) { return none }
    Again { sheet, to, turn }
  }))

  if came.all(one => one.turn == now) { return [] }

  size = stamp_count(originals)
  var start = 0
  for turn in 0..=now {
    before = came.filter(one => start <= one.turn < turn)
    repeats = came.any(
      one => one.turn == turn and before.any(other => other.sheet.stamp == one.sheet.stamp)
    )
    if repeats and 2 * page_count(before) >= size { start = turn }
  }

  firsts = came.filter(
    one => came.all(other => other.sheet.stamp != one.sheet.stamp or other.turn >= one.turn)
  )
  (latest, first) =
    (half_in_order(came.filter(one => one.turn >= start), size), half_in_order(firsts, size))
  if latest.all(one => firsts.has(one)) and first.any(one => one.turn == now) {
    first
  } else {
    latest
  }
}

// `sheets` has each version of its pages that an accepted delivery brought, and `listed` has those
// that its reissue lists.
pub data Document { range: Range, sheets: List<Sheet>, listed: List<Sheet>, in_order: List<Again> }

// The stamps that the order of the parts gives a sheet, which may be one of those parts itself.
fn Document.places_in_order(self, sheet: Sheet) -> List<Stamp> {
  @in_order
    .filter(
      one => one.sheet == sheet
        or (one.to == sheet.stamp and one.sheet.wording() == sheet.wording())
    )
    .map(one => one.to)
}

// How many of the document's stamps come before this sheet's.
fn Document.rank(self, sheet: Sheet) -> Int {
  stamp_count(@sheets.filter(other => other.stamp < sheet.stamp))
}

// An accepted delivery put the sheet under this stamp, and the parcel doesn't replace it.
fn Document.came_at(self, place: Stamp, sheet: Sheet, new: [Sheet], known: [Sheet]) -> Bool {
  is_being_replaced =
    new.any(other => other.stamp == place) and not stamps_like(new, sheet).has(place)
  stamps_like(known, sheet).has(place) and times_in([@range], place) == 0 and not is_being_replaced
}

fn Document.is_at(self, place: Stamp?, sheet: Sheet, new: [Sheet], known: [Sheet]) -> Bool {
  place is some(stamp)
    and (stamps_like(new, sheet).has(stamp) or @came_at(stamp, sheet, new, known))
}

// An accepted delivery put the sheet under this stamp, and that's in one numbering with another of
// the document's pages, which the parcel brings under a new stamp.
fn Document.was_put_at(self, place: Stamp, sheet: Sheet, new: [Sheet], known: [Sheet]) -> Bool {
  @came_at(place, sheet, new, known) and @sheets.any(other => {
    distances = [other.stamp.number - sheet.stamp.number, @rank(other) - @rank(sheet)]
    is_restamped(other, new, known) and stamps_like(new, other).any(stamp => {
      not stamps_like(known, other).has(stamp)
        and stamp.series == place.series
        and distances.has(stamp.number - place.number)
    })
  })
}

fn Document.has_part_with(self, sheet: Sheet, new: [Sheet], known: [Sheet]) -> Bool {
  not is_blank_or_boilerplate(sheet, new, known)
    and all_stamps().any(place => @was_put_at(place, sheet, new, known))
}

pub fn reissued(parcel: Parcel, earlier: [Parcel], in_force: [Sheet]) -> List<Document> {
  known = earlier.flat_map(sent => sent.pages).sorted_by(sheet => sheet.stamp)
  var documents = List<Document>()
  for range, sheets in known.group_by(sheet => document_of(sheet.stamp, earlier)) {
    again = sheets.filter(sheet => {
      is_resent = stamps_like(parcel.pages, sheet).has(sheet.stamp)
      is_restamped(sheet, parcel.pages, known)
        or (is_resent and not is_blank_or_boilerplate(sheet, parcel.pages, known))
    })

    is_cure = not again.any(sheet => in_force.has(sheet))
    listed = sheets.filter(sheet => not (is_cure and in_force.has(sheet)))
    counting = sheets.filter(sheet => not is_blank_or_boilerplate(sheet, parcel.pages, known))
    document = Document { range, sheets, listed, in_order: in_order(counting, earlier + [parcel]) }
    is_continued = document.in_order.any(one => one.turn == earlier.size)
    moved = sheets.filter(sheet => is_restamped(sheet, parcel.pages, known))
    added = sheets.filter(sheet => {
      document.has_part_with(sheet, parcel.pages, known)
        or (is_continued and not document.places_in_order(sheet).is_empty())
    })

    if not moved.is_empty() and 2 * stamp_count(moved + added) >= stamp_count(counting) {
      documents.push(document)
    }
  }

  documents
}

// `to` is none if the page was changed or dropped.
pub data Moved { sheet: Sheet, to: Stamp? }

// Where the sheet would be if it went as far as this page did.
fn Moved.carry(self, sheet: Sheet) -> Stamp? {
  to = try @to
  number = try Number.of(to.number + sheet.stamp.number - @sheet.stamp.number)
  Stamp { series: to.series, number }
}

// For a blank page or boilerplate between two found pages that went different distances, returns
// the one place that it may go to, or that it has none.
fn Document.across_shift(
  self,
  sheet: Sheet,
  listed: [Moved],
  new: [Sheet],
  known: [Sheet],
) -> Stamp?? {
  found = listed.filter(
    move => move.to is not none and not is_blank_or_boilerplate(move.sheet, new, known)
  )
  if not is_blank_or_boilerplate(sheet, new, known) { return none }
  before = try found.last_where(move => move.sheet.stamp <= sheet.stamp)
  after = try found.first_where(move => move.sheet.stamp >= sheet.stamp)
  if before.sheet.stamp == sheet.stamp or before.carry(sheet) == after.carry(sheet) { return none }

  between = @listed.filter(other => {
    is_blank_or_boilerplate(other, new, known)
      and before.sheet.stamp < other.stamp < after.sheet.stamp
  })

  fitting = [before, after].filter(move => {
    stamp_count(between.filter(other => @is_at(move.carry(other), other, new, known)))
      == stamp_count(between)
  })

  place = if fitting is [only] { only.carry(sheet) } else { none }
  some(if @is_at(place, sheet, new, known) { place } else { none })
}

// Where several new pages have an old one's wording, the rules let it go to any of them. If it has
// no new stamp that tells, and didn't stay under its own, it came in an earlier part, or is lost.
pub fn Document.allows(
  self,
  move: Moved,
  listed: [Moved],
  parcel: Parcel,
  earlier: [Parcel],
) -> Bool {
  Moved { sheet, to } = move
  known = earlier.flat_map(sent => sent.pages)
  if @across_shift(sheet, listed, parcel.pages, known) is some(only) { return to == only }

  found = stamps_like(parcel.pages, sheet)
  if to is some(stamp) and found.has(stamp) { return true }
  if is_restamped(sheet, parcel.pages, known) { return false }

  places = @places_in_order(sheet)
  if to is some(stamp) and places.has(stamp) { return true }

  is_in_part =
    @has_part_with(sheet, parcel.pages, known) or @in_order.any(one => one.sheet == sheet)
  if found.has(sheet.stamp) and not is_in_part { return false }

  place = to else return not is_in_part
  is_beside_part = listed.any(other => {
    other.to is some(stamp)
      and @places_in_order(other.sheet).has(stamp)
      and other.carry(sheet) == place
  })

  @was_put_at(place, sheet, parcel.pages, known)
    or (is_beside_part and @came_at(place, sheet, parcel.pages, known))
}
