// Says where each wording is, in the delivery that's being audited and in the record before it.
import ./documents { Document }
import ./fingerprints { Fingerprint }
import ./manifests { Manifest, Scan }
import ./stamps { Stamp }

// Wording that's under more stamps than this, such as a slip sheet's, identifies no document.
const max_copies = 5

// The stamps that each wording is under, each with the turn of the first delivery to put it there.
// A delivery's turn is its place in the order of acceptance.
pub type Places = Map<Fingerprint, Map<Stamp, Int>>

fn places_in(deliveries: [Manifest]) -> Places {
  var found: Places = Map()
  for turn, delivery in deliveries {
    for scan in delivery.scans {
      _ = found.get_or_insert(scan.fingerprint, Map()).get_or_insert(scan.page.stamp, turn)
    }
  }

  found
}

fn is_at(places: Places, fingerprint: Fingerprint, stamp: Stamp) -> Bool {
  places.get(fingerprint) is some(found) and found.has(stamp)
}

pub type Search {
  delivered: Places,
  brought: Set<Stamp>,  // all of the delivery's stamps
  pub readonly recorded: Places,
  pub readonly turn: Int,  // the delivery's

  // The new stamps under which the delivery has each old wording that's distinctive.
  pub readonly restamped: Map<Fingerprint, List<Stamp>> = Map(),
}

pub fn Search.new(new: Manifest, earlier: [Manifest]) -> Search {
  var search = Search {
    delivered: places_in([new]),
    brought: Set.of(new.scans.map(scan => scan.page.stamp)),
    recorded: places_in(earlier),
    turn: earlier.size,
  }

  search.restamped = search.find_restamped()
  search
}

fn Search.find_restamped(self) -> Map<Fingerprint, List<Stamp>> {
  var restamped = Map<Fingerprint, List<Stamp>>()
  for fingerprint, now in @delivered {
    before = @recorded.get(fingerprint) else continue
    if not @is_distinctive(fingerprint) { continue }
    added = now.keys().filter(stamp => not before.has(stamp))
    if not added.is_empty() { restamped[fingerprint] = added }
  }

  restamped
}

// It's neither blank nor boilerplate.
pub fn Search.is_distinctive(self, fingerprint: Fingerprint) -> Bool {
  copies = max(@recorded.get(fingerprint)?.size else 0, @delivered.get(fingerprint)?.size else 0)
  fingerprint is not :blank and copies <= max_copies
}

// The delivery has the wording under this stamp.
pub fn Search.delivers(self, fingerprint: Fingerprint, stamp: Stamp) -> Bool {
  is_at(@delivered, fingerprint, stamp)
}

// The delivery has only other wording under this stamp.
pub fn Search.replaces(self, fingerprint: Fingerprint, stamp: Stamp) -> Bool {
  @brought.has(stamp) and not @delivers(fingerprint, stamp)
}

// The page is distinctive, and the delivery has it under a new stamp or its own.
pub fn Search.brings_again(self, scan: Scan) -> Bool {
  Scan { page, fingerprint } = scan
  @restamped.has(fingerprint)
    or (@is_distinctive(fingerprint) and @delivers(fingerprint, page.stamp))
}

// The record has the wording under this stamp, which isn't one of the old document's, and the
// delivery doesn't replace it.
pub fn Search.came_earlier(
  self,
  document: Document,
  fingerprint: Fingerprint,
  stamp: Stamp,
) -> Bool {
  is_old_page = document.range.first <= stamp <= document.range.last
  is_at(@recorded, fingerprint, stamp) and not is_old_page and not @replaces(fingerprint, stamp)
}
