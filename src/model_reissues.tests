// The part of the plain model that finds reissued documents, by the rules in NOTES.md.
import ./model_counts { all_stamps, times_in }
import ./scenes { Parcel, Sheet }
import ./stamps { Range, Stamp }

// The model's texts have no spaces, and never spell a stamp.
fn Sheet.wording(self) -> Text { @text.lower_ascii() }

// The stamps under which these sheets have the same wording as that one.
fn stamps_like(sheets: [Sheet], like: Sheet) -> List<Stamp> {
  all_stamps().filter(stamp => {
    sheets.any(sheet => sheet.stamp == stamp and sheet.wording() == like.wording())
  })
}

fn is_restamped(sheet: Sheet, new: [Sheet], known: [Sheet]) -> Bool {
  (now, before) = (stamps_like(new, sheet), stamps_like(known, sheet))
  is_boilerplate = now.size > 5 or before.size > 5
  not sheet.text.is_empty() and not is_boilerplate and now.any(stamp => not before.has(stamp))
}

fn document_of(stamp: Stamp, earlier: [Parcel]) -> Range {
  entries = earlier.flat_map(parcel => parcel.index.map(entry => entry.range))
  around = entries.filter(range => times_in([range], stamp) > 0)
  around.max_by(range => (range.first, -range.last.number)) else Range { first: stamp, last: stamp }
}

fn stamp_count(sheets: [Sheet]) -> Int {
  all_stamps().count(stamp => sheets.any(sheet => sheet.stamp == stamp))
}

// `sheets` has each version of its pages that an accepted delivery brought.
pub data Document { range: Range, sheets: List<Sheet> }

pub fn reissued(parcel: Parcel, earlier: [Parcel]) -> List<Document> {
  known = earlier.flat_map(sent => sent.pages).sorted_by(sheet => sheet.stamp)
  var documents = List<Document>()
  for range, sheets in known.group_by(sheet => document_of(sheet.stamp, earlier)) {
    moved = stamp_count(sheets.filter(sheet => is_restamped(sheet, parcel.pages, known)))
    worded = stamp_count(sheets.filter(sheet => not sheet.text.is_empty()))
    if moved > 0 and 2 * moved >= worded { documents.push(Document { range, sheets }) }
  }

  documents
}

// Where several new pages have an old one's wording, the rules let it go to any of them. If it has
// no new stamp that tells, and didn't stay under its own, it's lost, or came in an earlier part.
pub fn Document.may_go_to(
  self,
  to: Stamp?,
  sheet: Sheet,
  parcel: Parcel,
  earlier: [Parcel],
) -> Bool {
  found = stamps_like(parcel.pages, sheet)
  if to is some(stamp) and found.has(stamp) { return true }

  known = earlier.flat_map(sent => sent.pages)
  if is_restamped(sheet, parcel.pages, known) or found.has(sheet.stamp) { return false }

  place = to else return true
  stamps_like(known, sheet).has(place)
    and times_in([@range], place) == 0
    and not parcel.pages.any(new => new.stamp == place)
    and @sheets.any(other => {
      number = place.number + other.stamp.number - sheet.stamp.number
      is_restamped(other, parcel.pages, known)
        and stamps_like(parcel.pages, other)
          .any(new => new.series == place.series and new.number == number)
    })
}
