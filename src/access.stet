// Who may do what. Handlers look inside a case's rows only through a Viewer, and don't test the
// caller themselves.
import error
import server/http { SignedIn }
import server/private_rows { Private, Reader }
import server/saved_state { Tx }
import ./state { Role, State }

// A member of one case's team.
pub check Viewer { reader: Reader }

// Anyone who isn't on the team gets 404, as if the case didn't exist.
pub fn viewer_for(state: State, caller: SignedIn<Text>, case: Str) -> Viewer {
  claim succeeds == (state.role(case, caller.id) is not none)
  claim if succeeds { result.reader.owner == case }

  _ = error.found(state.role(case, caller.id))
  Viewer { reader: private_rows.read_as(case) }
}

// The same inside a change, for the member whom the change is for.
pub fn writer_for(state: State, tx: Tx, case: Str) -> Viewer {
  claim succeeds == (state.role(case, tx.user_id) is not none)
  claim if succeeds { result.reader.owner == case }

  _ = error.found(state.role(case, tx.user_id))
  Viewer { reader: private_rows.read_as(case) }
}

// For a change that only an attorney may make.
pub fn attorney_for(state: State, tx: Tx, case: Str) -> Viewer {
  claim succeeds == (state.role(case, tx.user_id) == Role.attorney)
  claim if succeeds { result.reader.owner == case }

  viewer = writer_for(state, tx, case)
  if state.role(case, tx.user_id) != Role.attorney {
    fail error.forbidden("only an attorney on the case may do this", code: "attorney_only")
  }

  viewer
}

// main.stet lets only the upgrade at startup call this, which shows nobody what it reads.
pub fn viewer_for_upgrade(case: Str) -> Viewer { Viewer { reader: private_rows.read_as(case) } }

pub fn Viewer.case(self) -> Str { @reader.owner }

// What a claim sees in a row that may not exist.
pub spec fn Viewer.sees<T: Copy>(self, row: Private<T>?) -> T? { (try row).read(@reader) }

// Looks inside a row that was found under the viewer's case.
pub fn Viewer.open<T>(self, stored: Private<T>) -> read T {
  claim stored.owner == @reader.owner

  stored.read(@reader) else panic("the row belongs to another case")
}
