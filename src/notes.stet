// The routes for the defense's notes, each of which cites exact versions of pages.
import error
import json { Json }
import server/http { Created, Reply, Request, Response, SignedIn }
import server/private_rows { Private }
import server/verbs { Verbs }
import ./access { Viewer }
import ./citations { Citation, Moves, Rewordings }
import ./conflicts { Versions }
import ./manifests { Page, Version }
import ./pages { PageView }
import ./record
import ./renumbering
import ./stamps { Stamp }
import ./state { database, Note, NoteText, State }

pub fn add_routes(edit router: http.Router<Text>) {
  router.write("POST /cases/:case/notes", create)
  router.read("GET /cases/:case/notes", list)
  router.read("GET /cases/:case/notes/:id", open)
}

pub data NoteView is Json {
  id: Text,
  text: Text,
  author: Text,
  written_at: Moment,
  changed: Bool,
  cites: List<Citation>,
}

spec fn NoteView.shows(
  self,
  note: Note,
  in_force: Versions,
  moves: Moves,
  rewordings: Rewordings,
) -> Bool {
  @text == note.text
    and citations.is_review(@cites, note.cites, in_force, moves, rewordings)
    and @changed == is_changed(note, in_force, moves)
}

spec fn is_changed(note: Note, in_force: Versions, moves: Moves) -> Bool {
  any page in note.cites { citations.has_changed(page, in_force, moves) }
}

fn view(id: Str, note: Note, in_force: Versions, moves: Moves, rewordings: Rewordings) -> NoteView {
  claim result.id == id and result.shows(note, in_force, moves, rewordings)

  cites = citations.review(note.cites, in_force, moves, rewordings)
  changed = cites.any(citation => citation.is_changed())
  NoteView { id, text: note.text, author: note.author, written_at: note.written_at, changed, cites }
}

spec fn NoteView.shows_now(
  self,
  state: State,
  viewer: Viewer,
  note: Note,
  moves: Moves,
  rewordings: Rewordings,
) -> Bool {
  any in_force: Versions {
    record.is_standing(state, viewer, note.cites, record.revision_count(state, viewer), in_force)
      and @shows(note, in_force, moves, rewordings)
  }
}

fn view_now(
  state: State,
  viewer: Viewer,
  id: Str,
  note: Note,
  moves: Moves,
  rewordings: Rewordings,
) -> NoteView {
  claim result.shows_now(state, viewer, note, moves, rewordings)

  in_force = record.standing(state, viewer, note.cites, record.latest_revision(state, viewer))
  view(id, note, in_force, moves, rewordings)
}

spec fn saved_note(state: State, viewer: Viewer, id: Str) -> Note? {
  viewer.sees(state.notes.row((viewer.case(), id)))
}

// The notes that cite a page which is displaced by one of these versions, or has one of these
// moves.
pub fn affected_by(
  state: State,
  viewer: Viewer,
  chosen: Versions,
  moves: Moves,
  rewordings: Rewordings,
) -> List<NoteView> {
  claim every id: Text {
    if saved_note(state, viewer, id) is some(note) and is_changed(note, chosen, moves) {
      any listed in result { listed.id == id }
    }
  }

  claim every listed in result {
    listed.changed
      and saved_note(state, viewer, listed.id) is some(note)
      and listed.shows(note, chosen, moves, rewordings)
  }

  var affected = List<NoteView>()
  for row in state.notes.all().under(viewer.case()) {
    invariant every id: Text {
      if saved_note(state, viewer, id) is some(saved) and is_changed(saved, chosen, moves) {
        _rest.rows_left().get((viewer.case(), id)) is not none
          or any listed in affected { listed.id == id }
      }
    }

    invariant every listed in affected {
      listed.changed
        and saved_note(state, viewer, listed.id) is some(saved)
        and listed.shows(saved, chosen, moves, rewordings)
    }

    prove row.key() == (viewer.case(), row.key().1)
    note = view(row.key().1, viewer.open(row.value()), chosen, moves, rewordings)
    if note.changed { affected.push(note) }
  }

  affected
}

data NewCitation { stamp: Stamp, version: Version? }
data NewNote is Json { text: NoteText, cites: List<NewCitation> where it.size <= 50 }

fn create(caller: SignedIn<Text>, request: Request, case: Str, new: NewNote) -> Response {
  cited = new.cites.map(citation => citation.stamp)

  // A case may have many moves, so the change reads only those that come after this.
  (revision, earlier_moves) = database.read(request, state => {
    viewer = access.viewer_for(state, caller, case)
    (record.latest_revision(state, viewer), record.moves(state, viewer, cited))
  })

  database.write(request, caller, (state, tx) => {
    viewer = access.writer_for(state, tx, case)
    var cites = List<Page>()
    for at, citation in new.cites {
      page = pin(state, viewer, citation) catch e { fail error.with_field(e, "cites[{at}]") }
      cites.push_unique(page)
    }

    id = tx.new_id()
    note = Note { text: new.text, cites, author: tx.user_id, written_at: tx.now }
    state.notes.insert((case, id), Private(case, note))

    var moves = copy earlier_moves
    citations.add_later(edit moves, record.moves(state, viewer, cited, since: revision))
    rewordings = renumbering.rewordings(state, viewer, cites, moves)
    Created(view_now(state, viewer, id, note, moves, rewordings)).respond()
  })
}

// The version may be left out only if there's just one. The one in force would be a guess, since it
// may have changed after the author read the page.
fn pin(state: State, viewer: Viewer, citation: NewCitation) -> Page {
  claim if succeeds {
    result == Page { stamp: citation.stamp, version: citation.version else 1 }
  }

  claim succeeds == match citation.version {
    some(named) => named <= pages.saved_version_count(state, viewer, citation.stamp)
    none => pages.saved_version_count(state, viewer, citation.stamp) == 1
  }

  count = pages.version_count(state, viewer, citation.stamp)
  if citation.version is none and count > 1 {
    fail error.conflict("the page has {count} versions, so name one", code: "version_needed")
  }

  version = citation.version else 1
  if version > count {
    fail error.conflict("no such page was delivered", code: "unknown_page")
  }

  Page { stamp: citation.stamp, version }
}

data Filter is http.Query { changed: Bool = false, from: Text = "" }
data NoteList is Json { notes: List<NoteView>, next: Text? }

fn list(caller: SignedIn<Text>, request: Request, case: Str, filter: Filter) -> NoteList {
  database.read(request, state => {
    viewer = access.viewer_for(state, caller, case)
    moves = record.moves(state, viewer, all_cited(state, viewer))
    rows = state.notes.all().under(case)
    page = rows.page<(Text, Note)>(filter.from, 100, ((_, id), stored) => {
      note = viewer.open(stored)
      is_wanted = not filter.changed or view_now(state, viewer, id, note, moves, Map()).changed
      if is_wanted { (id, note) } else { none }
    })

    // This reads deliveries from the disk, so it's done once, for just the notes that are shown.
    cited = page.items.flat_map(((_, note)) => note.cites)
    rewordings = renumbering.rewordings(state, viewer, cited, moves)
    notes = page.items.map(((id, note)) => view_now(state, viewer, id, note, moves, rewordings))
    NoteList { notes, next: page.next }
  })
}

fn all_cited(state: State, viewer: Viewer) -> List<Stamp> {
  var cited = List<Stamp>()
  for row in state.notes.all().under(viewer.case()) { cited += cited_by(viewer.open(row.value())) }
  cited
}

fn cited_by(note: Note) -> List<Stamp> {
  claim every page in note.cites { result.has(page.stamp) }

  note.cites.map(page => page.stamp)
}

data OpenNote is Json { note: NoteView, pages: List<PageView> }

fn open(caller: SignedIn<Text>, request: Request, case: Str, id: Str) -> OpenNote {
  database.read(request, state => OpenNote.of(state, access.viewer_for(state, caller, case), id))
}

fn OpenNote.of(state: State, viewer: Viewer, id: Str) -> OpenNote {
  // Each page has the text that was saved for the version that the note cited.
  claim succeeds == (state.notes.row((viewer.case(), id)) is not none)
  claim if succeeds {
    saved_note(state, viewer, id) is some(note)
      and result.pages.size == note.cites.size
      and every i, page in note.cites { result.pages[i].shows(state, viewer, page) }
  }

  // Its citations are marked by what's in force now, by all the saved moves of its pages, and by
  // the wording that's in force under their new stamps.
  claim if succeeds {
    saved_note(state, viewer, id) is some(note) and any moves: Moves {
      record.has_moves(state, viewer, cited_by(note), 0, moves) and any rewordings: Rewordings {
        renumbering.are_right(state, viewer, note.cites, moves, Map(), rewordings)
          and result.note.shows_now(state, viewer, note, moves, rewordings)
      }
    }
  }

  stored = error.found(state.notes.get((viewer.case(), id)))
  note = viewer.open(stored)
  moves = record.moves(state, viewer, cited_by(note))
  rewordings = renumbering.rewordings(state, viewer, note.cites, moves)
  OpenNote {
    note: view_now(state, viewer, id, note, moves, rewordings),
    pages: note.cites.map(
      page => pages.open(state, viewer, page) else panic("a cited page is kept")
    ),
  }
}
