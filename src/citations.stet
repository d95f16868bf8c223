// Says what has become of the pages that a note cites.
import json { Json }
import ./conflicts { Versions }
import ./manifests { Page, Version }
import ./reissues { Move }
import ./stamps { Stamp }

// The new stamp of each page of a reissued document, or none if it was changed or left out.
pub type Moves = Map<Page, Stamp?>

pub type Reissued = renumbered | changed_or_dropped

pub data Citation is Json {
  stamp: Stamp,
  version: Version,
  replaced_by: Version? = none,  // another version that's in force under the stamp
  reissued: Reissued? = none,
  new_stamp: Stamp? = none,
}

pub fn Citation.is_changed(self) -> Bool { @replaced_by is not none or @reissued is not none }

pub fn review(cited: [Page], in_force: Versions, moves: Moves) -> List<Citation> {
  // A citation is never moved to another version.
  claim result.size == cited.size
  claim every i in 0..cited.size {
    result[i].stamp == cited[i].stamp and result[i].version == cited[i].version
  }

  // A note is flagged just when a page that it cites has another text in force, or was reissued.
  claim result.any(citation => citation.is_changed()) == any page in cited {
    (in_force.get(page.stamp) is some(version) and version != page.version) or moves.has(page)
  }

  cited.map(page => review_page(page, in_force, moves))
}

fn review_page(page: Page, in_force: Versions, moves: Moves) -> Citation {
  var citation = Citation { stamp: page.stamp, version: page.version }
  if in_force.get(page.stamp) != page.version { citation.replaced_by = in_force.get(page.stamp) }
  if moves.get(page) is some(new_stamp) {
    citation.reissued = if new_stamp is none { :changed_or_dropped } else { :renumbered }
    citation.new_stamp = new_stamp
  }

  citation
}

// A page that kept both its stamp and its text hasn't changed. Of two moves, the later one counts.
pub fn by_page(moves: [Move]) -> Moves {
  Map.of(moves.filter(move => move.to != move.from.stamp), move => (move.from, move.to))
}
