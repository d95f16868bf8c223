// Finds the stamps that have more than one text, and settles them by the attorney's rulings.
import ./manifests { Page, Version }
import ./stamps { Stamp }

// One version for each of some stamps.
pub type Versions = Map<Stamp, Version>

// `standing` has the version that's in force for each stamp that has one.
pub spec fn is_disputed(pages: [Page], standing: Versions, stamp: Stamp) -> Bool {
  any page in pages {
    page.stamp == stamp and is_contradicted(pages, standing, page)
  }
}

spec fn is_contradicted(pages: [Page], standing: Versions, page: Page) -> Bool {
  (standing.get(page.stamp) is some(version) and version != page.version)
    or any other in pages { other.stamp == page.stamp and other.version != page.version }
}

pub fn disputed(pages: [Page], standing: Versions) -> Set<Stamp> {
  claim every stamp: Stamp { result.has(stamp) == is_disputed(pages, standing, stamp) }

  offered = one_version_each(pages)
  differing = pages.filter(page => differs(offered, page) or differs(standing, page))
  prove every page in differing { pages.has(page) and is_contradicted(pages, standing, page) }
  Set.of(differing.map(page => page.stamp))
}

fn differs(versions: Versions, page: Page) -> Bool {
  versions.get(page.stamp) is some(version) and version != page.version
}

fn one_version_each(pages: [Page]) -> Versions {
  claim every page in pages { result.has(page.stamp) }
  claim every stamp, version in result { pages.has(Page { stamp, version }) }

  var versions = Map<Stamp, Version>()
  for page in pages { versions[page.stamp] = page.version }
  versions
}

pub type Fault = unruled | not_disputed | not_offered
pub data BadRuling { stamp: Stamp, fault: Fault }

// There's a ruling for each conflict and no other, and each is for the version in force or for one
// that's in the delivery.
pub spec fn are_good(pages: [Page], standing: Versions, rulings: Versions) -> Bool {
  (every stamp: Stamp { rulings.has(stamp) == is_disputed(pages, standing, stamp) })
    and every stamp, version in rulings {
      standing.get(stamp) == version or pages.has(Page { stamp, version })
    }
}

// Returns the version that will be in force for each of the delivery's stamps.
pub fn settle(pages: [Page], standing: Versions, rulings: Versions) -> Versions {
  claim succeeds == are_good(pages, standing, rulings)

  // Each of the delivery's stamps is settled, and no other.
  claim if succeeds {
    every stamp: Stamp { result.has(stamp) == pages.any(page => page.stamp == stamp) }
  }

  // Every conflict goes to the attorney, and ends as they ruled.
  claim if succeeds {
    every stamp: Stamp {
      if is_disputed(pages, standing, stamp) {
        rulings.has(stamp) and result.get(stamp) == rulings.get(stamp)
      }
    }
  }

  // Without a ruling, no delivered text is passed over, and no text that's in force is displaced.
  claim if succeeds {
    every page in pages {
      if not rulings.has(page.stamp) {
        result.get(page.stamp) == page.version
          and (standing.get(page.stamp) else page.version) == page.version
      }
    }
  }

  check_rulings(pages, standing, rulings)
  var settled = one_version_each(pages)
  for stamp, version in rulings { settled[stamp] = version }
  settled
}

fn check_rulings(pages: [Page], standing: Versions, rulings: Versions) {
  claim succeeds == are_good(pages, standing, rulings)

  in_dispute = disputed(pages, standing)
  for stamp in in_dispute {
    if not rulings.has(stamp) { fail BadRuling { stamp, fault: :unruled } }
  }

  offered = Set.of(pages)
  for stamp, version in rulings {
    if not in_dispute.has(stamp) { fail BadRuling { stamp, fault: :not_disputed } }
    if standing.get(stamp) != version and not offered.has(Page { stamp, version }) {
      fail BadRuling { stamp, fault: :not_offered }
    }
  }
}
