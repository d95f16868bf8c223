// Writing, listing and opening notes, and marking those whose pages are replaced. A note on a
// reissued page is in reissued_notes.tests.
import tasks
import server/scenarios
import ./scenes { Listed, open_case, parcel, with_server }

with scenarios

test "a note on a replaced page is reported, and still opens what it cited" {
  with_server(() => {
    team = open_case()
    _ = team.admit(parcel(1, ["blue car", "signed"]), 0)
    id = team.note(`[{"stamp":"DA-2"},{"stamp":"DA-1"}]`).text_at("id")
    expect team.note(`[{"stamp":"DA-2"}]`).status() == 201

    report = team.admit(parcel(1, ["red car", "signed"]), 1, `{"DA-1":2}`)
    expect report.int_at("affected_notes.size") == 1 and report.text_at("affected_notes.0.id") == id
    expect team.get("notes?changed=true").json_at("notes") == report.json_at("affected_notes")
    expect team.get("notes").int_at("notes.size") == 2

    opened = team.get("notes/{id}")
    expect opened.text_at("pages.1.text") == "blue car"
    expect opened.json_at("note.cites.1") == `{"stamp":"DA-000001","version":1,"replaced_by":2}`
  })
}

test "when the attorney keeps the old text, only notes on the new one are reported" {
  with_server(() => {
    team = open_case()
    _ = team.admit(parcel(1, ["blue car"]), 0)
    delivery = team.upload(parcel(1, ["red car"]))
    expect team.note(`[{"stamp":"DA-1","version":1}]`).status() == 201
    id = team.note(`[{"stamp":"DA-1","version":2}]`).text_at("id")
    report = team.accept(delivery, 1, `{"DA-1":1}`)
    expect report.int_at("affected_notes.size") == 1 and report.text_at("affected_notes.0.id") == id
  })
}

test "a citation has to name exactly one text that was delivered" {
  with_server(() => {
    team = open_case()
    for text in ["blue car", "red car"] { _ = team.upload(parcel(1, [text])) }
    expect team.note(`[{"stamp":"DA-1"}]`).text_at("error") == "version_needed"
    expect team.note(`[{"stamp":"DA-1","version":3}]`).text_at("error") == "unknown_page"
    expect team.note(`[{"stamp":"DA-1","version":1},{"stamp":"DA-2"}]`).text_at("field")
      == "cites[1]"
  })
}

test "a note that's written during a replacement is flagged to its author or to the attorney" {
  with_server(() => {
    team = open_case()
    _ = team.admit(parcel(1, ["blue car"]), 0)
    id = team.upload(parcel(1, ["red car"]))
    replies = simulate(only: [], () => tasks.map_index(2, i => {
      if i == 0 {
        team.accept(id, 1, `{"DA-1":2}`)
      } else {
        team.note(`[{"stamp":"DA-1","version":1}]`)
      }
    }))

    expect (replies[0].int_at("affected_notes.size") == 1)
      != (replies[1].json_at("changed") == "true")
  })
}

data Listing is Json { notes: List<Listed>, next: Text? }

test "every flagged note is listed once, however many pages the list takes" {
  with_server(() => {
    team = open_case()
    _ = team.admit(parcel(1, ["blue car", "signed"]), 0)
    var flagged = List<Listed>()
    for _ in 0..101 {
      expect team.note(`[{"stamp":"DA-2"}]`).status() == 201
      flagged.push(Listed { id: team.note(`[{"stamp":"DA-1"}]`).text_at("id") })
    }

    report = team.admit(parcel(1, ["red car"]), 1, `{"DA-1":2}`)
    expect report.int_at("affected_notes.size") == flagged.size

    var listed = List<Listed>(), from: Text? = ""
    while from is some(cursor) {
      page = json.decode<Listing>(team.get("notes?changed=true&from={cursor}").body)
      listed += page.notes
      from = page.next
    }

    expect listed == flagged
  })
}

test "rejecting a delivery flags no note" {
  with_server(() => {
    team = open_case()
    id = team.upload(parcel(1, ["blue car"]))
    note = team.note(`[{"stamp":"DA-1"}]`).text_at("id")
    expect team.reject(id).status() == 200
    expect team.get("notes/{note}").json_at("note.changed") == "false"
  })
}
