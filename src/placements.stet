// Says where each page of a reissued document went. A distinctive page is found by its wording.
// Blank pages and boilerplate are look-alikes, so they go by the distinctive pages around them.
import ./documents { stamp_count, Document }
import ./manifests { Page, Scan }
import ./numbers { Number }
import ./reissues { Move }
import ./searches { Search }
import ./stamps { Stamp }

// A page whose new stamp is known.
data Anchor { from: Stamp, to: Stamp }

// Where another page of the document would be, if it kept its distance from the anchor.
fn Anchor.predict(self, stamp: Stamp) -> Stamp? {
  Stamp { series: @to.series, number: try Number.of(@to.number + stamp.number - @from.number) }
}

// The look-alikes from one distinctive page that was found to the next.
data Stretch {
  anchor: Anchor,             // the one in use when the stretch began
  previous: Anchor? = none,   // the found page before it, unless it begins the document
  positions: List<Int> = [],  // in the document's `scans`
}

data Placer { document: read Document, search: read Search, in_parts: read Map<Page, Stamp> }

// Returns a move for each of the document's pages, one of which has to be in `search.restamped`.
// `in_parts` has the new stamps that the reissue's earlier parts give them.
pub fn place(document: Document, search: Search, in_parts: Map<Page, Stamp>) -> List<Move> {
  placer = Placer { document, search, in_parts }
  var moves = document.scans.map(scan => Move { from: scan.page, to: none })
  var anchor = placer.first_anchor()
  var stretch = Stretch { anchor }
  for at, scan in document.scans {
    if not search.is_distinctive(scan.fingerprint) {
      stretch.positions.push(at)
    } else if placer.follow(scan, edit anchor) is some(to) {
      moves[at].to = to
      found = Anchor { from: scan.page.stamp, to }
      placer.place_look_alikes(edit moves, stretch, next: found)
      stretch = Stretch { anchor, previous: found }
    }
  }

  placer.place_look_alikes(edit moves, stretch, next: none)
  moves
}

// The page by which the document's first ones are placed. If an earlier part began the document,
// the numbering may have shifted since.
fn Placer.first_anchor(self) -> Anchor {
  restamped = @search.restamped
  for Scan { page, fingerprint } in @document.scans {
    if restamped.has(fingerprint) { break }
    if @in_parts.get(page) is some(to) { return Anchor { from: page.stamp, to } }
  }

  moved = @document.scans.filter(scan => restamped.has(scan.fingerprint))
  rarest = moved.min_by(scan => restamped[scan.fingerprint].size) else panic("a page moved")
  Anchor { from: rarest.page.stamp, to: restamped[rarest.fingerprint][0] }
}

// Looks for a distinctive page at the anchor's distance. If it's under another new stamp instead,
// in the delivery or an earlier part, it becomes the anchor.
fn Placer.follow(self, scan: Scan, edit anchor: Anchor) -> Stamp? {
  if @delivered_beside(scan, anchor) is some(beside) { return beside }

  elsewhere = @search.restamped.get(scan.fingerprint)?.first() else @in_parts.get(scan.page)
  to = elsewhere else return @unmoved_or_beside(scan, anchor)
  anchor = Anchor { from: scan.page.stamp, to }
  to
}

// `next` is the found page that ends the stretch, unless the document does.
fn Placer.place_look_alikes(self, edit moves: List<Move>, stretch: Stretch, next: Anchor?) {
  if stretch.positions.is_empty() { return }

  shift = @shift_across(stretch, next)
  for at in stretch.positions {
    scan = @document.scans[at]
    moves[at].to = if shift is some(across) and across.spans(scan) {
      if across.fitting is some(anchor) { @beside(scan, anchor) } else { none }
    } else {
      @delivered_beside(scan, stretch.anchor) else @unmoved_or_beside(scan, stretch.anchor)
    }
  }
}

// Two neighboring found pages, by their old stamps, that moved by different distances. The
// look-alikes between them move only if just one of the two distances finds them all.
data Shift { after: Stamp, before: Stamp, fitting: Anchor? = none }

// This leaves out a look-alike that's another version of one of the two pages.
fn Shift.spans(self, scan: Scan) -> Bool { @after < scan.page.stamp < @before }

fn Placer.shift_across(self, stretch: Stretch, next: Anchor?) -> Shift? {
  (first, last) = (try stretch.previous, try next)
  if first.predict(last.from) == last.to { return none }

  var shift = Shift { after: first.from, before: last.from }
  between = stretch.positions.map(at => @document.scans[at]).filter(scan => shift.spans(scan))
  fitting = [first, last].filter(anchor => {
    stamp_count(between.filter(scan => @beside(scan, anchor) is not none)) == stamp_count(between)
  })

  if fitting is [only] { shift.fitting = only }
  shift
}

// Where the page is at the anchor's distance, if the delivery has it there.
fn Placer.delivered_beside(self, scan: Scan, anchor: Anchor) -> Stamp? {
  stamp = try anchor.predict(scan.page.stamp)
  if @search.delivers(scan.fingerprint, stamp) { stamp } else { none }
}

// The same, if the delivery or an earlier part has it there.
fn Placer.beside(self, scan: Scan, anchor: Anchor) -> Stamp? {
  stamp = try anchor.predict(scan.page.stamp)
  is_there = @search.delivers(scan.fingerprint, stamp)
    or @search.came_earlier(@document, scan.fingerprint, stamp)
  if is_there { stamp } else { none }
}

// The last resort for a page. It stays where it is if the delivery has it under its own stamp.
fn Placer.unmoved_or_beside(self, scan: Scan, anchor: Anchor) -> Stamp? {
  own = scan.page.stamp
  if @search.delivers(scan.fingerprint, own) { own } else { @beside(scan, anchor) }
}
