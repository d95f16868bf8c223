// Says what has become of the pages that a note cites.
import json { Json }
import ./conflicts { Versions }
import ./manifests { Page, Version }
import ./reissues { Move }
import ./stamps { Stamp }

// The new stamp of each page of a reissued document, or none if it was changed or left out.
pub type Moves = Map<Page, Stamp?>

// The version that's in force under each page's new stamp, if it has other wording than the page.
pub type Rewordings = Map<Page, Version>

pub type Reissued = renumbered | changed_or_dropped

pub data Citation is Json {
  stamp: Stamp,
  version: Version,
  replaced_by: Version? = none,  // another version that's in force under the stamp
  reissued: Reissued? = none,
  new_stamp: Stamp? = none,
  new_stamp_replaced_by: Version? = none,
}

pub fn Citation.is_changed(self) -> Bool { @replaced_by is not none or @reissued is not none }

// The citation is of this page, and says just what has become of it.
spec fn Citation.describes(
  self,
  page: Page,
  in_force: Versions,
  moves: Moves,
  rewordings: Rewordings,
) -> Bool {
  is_displaced = in_force.get(page.stamp) is some(version) and version != page.version
  @stamp == page.stamp
    and @version == page.version
    and @replaced_by == (if is_displaced { in_force.get(page.stamp) } else { none })
    and match moves.get(page) {
      none => @reissued is none and @new_stamp is none
      some(none) => @reissued == Reissued.changed_or_dropped and @new_stamp is none
      some(some(stamp)) => @reissued == Reissued.renumbered and @new_stamp == stamp
    }
    and @new_stamp_replaced_by == (if @new_stamp is none { none } else { rewordings.get(page) })
}

pub spec fn is_review(
  citations: [Citation],
  cited: [Page],
  in_force: Versions,
  moves: Moves,
  rewordings: Rewordings,
) -> Bool {
  citations.size == cited.size and every i in 0..cited.size {
    citations[i].describes(cited[i], in_force, moves, rewordings)
  }
}

// Another text is in force under the page's stamp, or the page was reissued.
pub spec fn has_changed(page: Page, in_force: Versions, moves: Moves) -> Bool {
  (in_force.get(page.stamp) is some(version) and version != page.version) or moves.has(page)
}

pub fn review(
  cited: [Page],
  in_force: Versions,
  moves: Moves,
  rewordings: Rewordings,
) -> List<Citation> {
  claim is_review(result, cited, in_force, moves, rewordings)

  cited.map(page => review_page(page, in_force, moves, rewordings))
}

fn review_page(page: Page, in_force: Versions, moves: Moves, rewordings: Rewordings) -> Citation {
  var citation = Citation { stamp: page.stamp, version: page.version }
  if in_force.get(page.stamp) != page.version { citation.replaced_by = in_force.get(page.stamp) }
  if moves.get(page) is some(new_stamp) {
    citation.reissued = if new_stamp is none { :changed_or_dropped } else { :renumbered }
    citation.new_stamp = new_stamp
    if new_stamp is not none { citation.new_stamp_replaced_by = rewordings.get(page) }
  }

  citation
}

// A page that kept both its stamp and its text hasn't changed. Of two moves, the later one counts.
pub fn by_page(moves: [Move]) -> Moves {
  claim every page: Page {
    result.has(page) == moves.any(move => move.from == page and move.to != page.stamp)
  }

  claim every page, to in result {
    moves.last_where(move => move.from == page and move.to != page.stamp) is some(last)
      and last.to == to
  }

  var latest = Map<Page, Stamp?>()
  for at, move in moves {
    invariant every page, to in latest {
      moves[..at].last_where(done => done.from == page and done.to != page.stamp) is some(last)
        and last.to == to
    }

    if move.to != move.from.stamp { latest[move.from] = move.to }
  }

  latest
}

pub fn add_later(edit moves: Moves, later: Moves) {
  claim every page: Page {
    moves.get(page) == if later.has(page) { later.get(page) } else { (old moves).get(page) }
  }

  for page, to in later { moves[page] = to }
}
