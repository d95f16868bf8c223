// Reads every version that has been in force in a case, so that many requests can each look back to
// their own revision.
import ./access { Viewer }
import ./manifests { Version }
import ./page_maps { PageMap }
import ./record
import ./stamps { Stamp }
import ./state { State }

// No revision is later, so what's in force at this one is in force now.
pub const last_revision = Int.max_value()

data Adoption { revision: Int, version: Version }

// The versions that have been in force under one stamp, oldest first.
pub data Succession { adoptions: List<Adoption> = [] }

pub spec fn Succession.in_force(self, revision: Int) -> Version? {
  @adoptions.last_where(adoption => adoption.revision <= revision)?.version
}

pub fn Succession.version_at(self, revision: Int) -> Version? {
  claim result == @in_force(revision)

  @adoptions.last_where(adoption => adoption.revision <= revision)?.version
}

pub fn Succession.has_changed(self, since: Int) -> Bool {
  claim result
    == (@in_force(last_revision) is not none and @in_force(last_revision) != @in_force(since))

  @adoptions.last()?.version != @version_at(since)
}

pub spec fn in_force(successions: PageMap<Succession>, stamp: Stamp, revision: Int) -> Version? {
  (try successions.at(stamp)).in_force(revision)
}

pub spec fn has_versions(state: State, viewer: Viewer, successions: PageMap<Succession>) -> Bool {
  every stamp: Stamp, revision: Int, version: Version {
    record.is_in_force(state, viewer, stamp, revision, version)
      == (in_force(successions, stamp, revision) == version)
  }
}

// Each of its adoptions is a saved one of this stamp, and they're in order.
spec fn Succession.is_saved(self, state: State, viewer: Viewer, stamp: Stamp) -> Bool {
  (every adoption in @adoptions {
    record.adopted_at(state, viewer, stamp, adoption.revision) == adoption.version
  })
    and every j in 0..@adoptions.size {
      every i in 0..j { @adoptions[i].revision < @adoptions[j].revision }
    }
}

spec fn Succession.has(self, revision: Int) -> Bool {
  @adoptions.any(adoption => adoption.revision == revision)
}

proof fn whole_succession_is_right(
  state: State,
  viewer: Viewer,
  stamp: Stamp,
  whole: Succession,
  revision: Int,
  version: Version,
) {
  require whole.is_saved(state, viewer, stamp)
  require every at: Int {
    state.adoptions.row((viewer.case(), stamp, at)) is none or whole.has(at)
  }

  claim record.is_in_force(state, viewer, stamp, revision, version)
    == (whole.in_force(revision) == version)
}

pub fn read_successions(state: State, viewer: Viewer) -> PageMap<Succession> {
  claim has_versions(state, viewer, result)

  found = read_adoptions(state, viewer)
  successions = PageMap.of_pages(found)
  prove every stamp: Stamp, revision: Int, version: Version {
    record.is_in_force(state, viewer, stamp, revision, version)
      == (in_force(successions, stamp, revision) == version)
  } by {
    whole_succession_is_right(
      state,
      viewer,
      stamp,
      found.get(stamp) else Succession {},
      revision,
      version,
    )
  }

  successions
}

fn read_adoptions(state: State, viewer: Viewer) -> Map<Stamp, Succession> {
  claim every stamp, succession in result { succession.is_saved(state, viewer, stamp) }
  claim every stamp: Stamp, at: Int {
    state.adoptions.row((viewer.case(), stamp, at)) is none or result.get(stamp)?.has(at) == true
  }

  case = viewer.case()
  var found = Map<Stamp, Succession>()
  for row in state.adoptions.all().under(case) {
    invariant every done, succession in found { succession.is_saved(state, viewer, done) }
    invariant every done: Stamp, at: Int {
      state.adoptions.row((case, done, at)) is none
        or _rest.rows_left().get((case, done, at)) is not none
        or found.get(done)?.has(at) == true
    }

    invariant every done, succession in found {
      every adoption in succession.adoptions {
        every left: Int {
          _rest.rows_left().get((case, done, left)) is none or adoption.revision < left
        }
      }
    }

    (_, stamp, revision) = row.key()
    prove row.key() == (case, stamp, revision)
    prove record.adopted_at(state, viewer, stamp, revision) == viewer.sees(some(row.value()))
    adoption = Adoption { revision, version: viewer.open(row.value()) }
    found.get_or_insert(stamp, Succession {}).adoptions.push(adoption)
  }

  found
}
