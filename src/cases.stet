// The routes for cases.
import json { Json }
import server/http { Created, Reply, Request, Response, SignedIn }
import server/private_rows { Private }
import server/verbs { Verbs }
import ./state { Case, database, Title }

pub fn add_routes(edit router: http.Router<Text>) { router.write("POST /cases", open) }

data NewCase is Json { title: Title }
data CaseView is Json { id: Text, title: Text }

fn open(caller: SignedIn<Text>, request: Request, new: NewCase) -> Response {
  database.write(request, caller, (state, tx) => {
    id = tx.new_id()
    case = Case { title: new.title, opened_by: tx.user_id, opened_at: tx.now }
    state.cases.insert(id, Private(id, case))
    Created(CaseView { id, title: new.title }).respond()
  })
}
