// The routes for cases and their teams.
import error
import json { Json }
import server/http { Created, Reply, Request, Response, SignedIn }
import server/private_rows { Private }
import server/saved_state { Tx }
import server/verbs { Verbs }
import ./access
import ./manifests { Label }
import ./state { Case, database, Role }

pub fn add_routes(edit router: http.Router<Text>) {
  router.write("POST /cases", open)
  router.read("GET /cases", list)
  router.read("GET /cases/:case/team", list_team)
  router.write("PUT /cases/:case/team/:member", seat)
  router.write("DELETE /cases/:case/team/:member", unseat)
}

data NewCase is Json { title: Label }
data CaseView is Json { id: Text, title: Text, role: Role }

fn open(caller: SignedIn<Text>, request: Request, new: NewCase) -> Response {
  database.write(request, caller, (state, tx) => {
    id = tx.new_id()
    case = Case { title: new.title, opened_by: tx.user_id, opened_at: tx.now }
    state.cases.insert(id, Private(id, case))
    state.set_role(id, tx.user_id, :attorney)
    Created(CaseView { id, title: new.title, role: :attorney }).respond()
  })
}

data Cursor is http.Query { from: Text = "" }
data CaseList is Json { cases: List<CaseView>, next: Text? }

fn list(caller: SignedIn<Text>, request: Request, cursor: Cursor) -> CaseList {
  database.read(request, state => {
    page = state.cases_of(caller, cursor.from)
    cases = page.items.map(((id, role)) => {
      viewer = access.viewer_for(state, caller, id)
      stored = state.cases.get(id) else panic("a seat's case exists")
      CaseView { id, title: viewer.open(stored).title, role }
    })

    CaseList { cases, next: page.next }
  })
}

data SeatView is Json { id: Text, name: Text, role: Role }
data TeamView is Json { team: List<SeatView> }

fn list_team(caller: SignedIn<Text>, request: Request, case: Str) -> TeamView {
  seats = database.read(request, state => state.team(access.viewer_for(state, caller, case)))

  accounts = database.members()
  team = seats.map(((id, role)) => {
    member = accounts.get(id) else panic("accounts are never deleted")
    SeatView { id, name: member.name, role }
  })

  TeamView { team }
}

data NewSeat is Json { role: Role }

// A colleague is seated by their id, which can't be guessed, so they have to hand it over. By name,
// a slip would show the case to a stranger, and a stranger could put a false case in anyone's list.
fn seat(
  caller: SignedIn<Text>,
  request: Request,
  case: Str,
  member: Str,
  new: NewSeat,
) -> Response {
  database.write(request, caller, (state, tx) => {
    _ = access.attorney_for(state, tx, case)
    check_colleague(tx, member)
    state.set_role(case, member, new.role)
    http.empty(204)
  })
}

fn unseat(caller: SignedIn<Text>, request: Request, case: Str, member: Str) -> Response {
  database.write(request, caller, (state, tx) => {
    viewer = access.attorney_for(state, tx, case)
    check_colleague(tx, member)
    if not state.team(viewer).any(((id, _)) => id == member) { fail error.not_found() }
    state.set_role(case, member, none)
    tx.withhold_stored_responses(member)
    http.empty(204)
  })
}

// An attorney can't change their own seat, so a case always keeps one.
fn check_colleague(tx: Tx, member: Str) {
  _ = error.found(tx.members.get(member))
  if member == tx.user_id {
    fail error.conflict("another attorney has to change your own seat", code: "own_seat")
  }
}
