// Says what has become of the pages that a note cites.
import json { Json }
import ./conflicts { Versions }
import ./manifests { Page, Version }
import ./stamps { Stamp }

// `version` is the one that was cited, and `replaced_by` is another that's in force in its place.
pub data Citation is Json { stamp: Stamp, version: Version, replaced_by: Version? }

pub fn Citation.is_changed(self) -> Bool { @replaced_by is not none }

pub fn review(cited: [Page], in_force: Versions) -> List<Citation> {
  // A citation is never moved to another version.
  claim result.size == cited.size
  claim every i in 0..cited.size {
    result[i].stamp == cited[i].stamp and result[i].version == cited[i].version
  }

  // A note is flagged just when another text is in force under a stamp that it cites.
  claim result.any(citation => citation.is_changed()) == any page in cited {
    in_force.get(page.stamp) is some(version) and version != page.version
  }

  cited.map(page => {
    latest = in_force.get(page.stamp)
    replaced_by = if latest == page.version { none } else { latest }
    Citation { stamp: page.stamp, version: page.version, replaced_by }
  })
}
