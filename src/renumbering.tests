// What a renumbered note says of the wording that's in force under its new stamp. Which stamp it
// gets is in reissued_notes.tests.
import json { Json }
import tasks
import server/scenarios { Reply, kill, start }
import ./scenes {
  Parcel, Sheet, Team, case_with, expect_listed, expect_shown, open_case, parcel, renumbered, sheet,
  sheets, with_server,
}

with scenarios

test "a note says that its new stamp has other wording, for as long as that's in force" {
  with_server(() => {
    (team, note) = case_with(sheets(1, ["The car was blue."]))
    expect_listed(team.admit(parcel(11, ["The car was blue."]), 1), renumbered(1, 11))

    replaced = renumbered(1, 11, replaced_by: 2)
    expect_listed(team.admit(parcel(11, ["The car was red."]), 2, `{"DA-11":2}`), replaced)
    expect_shown(team, note, replaced)
    kill()
    start([])
    expect_shown(team, note, replaced)
    expect team.get("notes/{note}").text_at("pages.0.text") == "The car was blue."

    report = team.admit(parcel(11, ["THE CAR WAS BLUE."]), 3, `{"DA-11":3}`)
    expect report.int_at("affected_notes.size") == 0
    expect_shown(team, note, renumbered(1, 11))
  })
}

test "a ruling that keeps the cited wording under the new stamp lists no note" {
  with_server(() => {
    (team, note) = case_with(sheets(1, ["The car was blue."]))
    _ = team.admit(parcel(11, ["The car was blue."]), 1)
    report = team.admit(parcel(11, ["The car was red."]), 2, `{"DA-11":1}`)
    expect report.int_at("affected_notes.size") == 0
    expect_shown(team, note, renumbered(1, 11))
  })
}

test "a note says so if the attorney rules against its reissued page" {
  with_server(() => {
    (team, note) = case_with(sheets(1, ["The car was blue."]))
    _ = team.admit(parcel(11, ["Lab report"]), 1)
    ruling = each(1, 2)
    cited = renumbered(1, 11, replaced_by: if ruling == 1 { 1 } else { none })
    expect_listed(team.admit(parcel(11, ["The car was blue."]), 2, "\{\"DA-11\":{ruling}}"), cited)
    expect_shown(team, note, cited)
  })
}

test "a ruling that keeps other wording under the new stamp lists the note again" {
  with_server(() => {
    (team, _) = case_with(sheets(1, ["The car was blue."]))
    _ = team.admit(parcel(11, ["The car was blue."]), 1)
    _ = team.admit(parcel(11, ["The car was red."]), 2, `{"DA-11":2}`)
    replaced = renumbered(1, 11, replaced_by: 2)
    expect_listed(team.admit(parcel(11, ["The car was green."]), 3, `{"DA-11":2}`), replaced)

    // The same text again needs no ruling.
    expect team.admit(parcel(11, ["The car was red."]), 4).int_at("affected_notes.size") == 0
    expect team.note(`[{"stamp":"DA-1"}]`).json_at("cites.0") == replaced
  })
}

test "after several reissues, only a ruling on the latest new stamp lists a note" {
  with_server(() => {
    (team, note) = case_with(sheets(1, ["The car was blue."]))
    _ = team.admit(parcel(11, ["The car was blue."]), 1)
    _ = team.admit(parcel(21, ["The car was blue."]), 2)
    report = team.admit(parcel(11, ["The car was red."]), 3, `{"DA-11":2}`)
    expect report.int_at("affected_notes.size") == 0
    expect_shown(team, note, renumbered(1, 21))

    last = team.admit(parcel(21, ["The car was green."]), 4, `{"DA-21":2}`)
    expect_listed(last, renumbered(1, 21, replaced_by: 2))
  })
}

test "spacing and each page's own stamp aren't other wording" {
  with_server(() => {
    team = open_case()
    _ = team.admit(parcel(1, ["blue car DA-000001"]), 0)
    note = team.note(`[{"stamp":"DA-1"}]`).text_at("id")
    _ = team.admit(parcel(11, ["blue car"]), 1)
    report = team.admit(parcel(11, ["DA-000011\nblue   car"]), 2, `{"DA-11":2}`)
    expect report.int_at("affected_notes.size") == 0
    expect_shown(team, note, renumbered(1, 11))
  })
}

test "cents that spell a note's new stamp are other wording there" {
  with_server(() => {
    (team, note) = case_with(sheets(21, ["Paid $12."], series: ""))
    _ = team.deliver(sheets(5, ["Paid $12."], series: ""))
    expect team.deliver(sheets(5, ["Paid $12.05"], series: ""), `{"000005":2}`).listed() == [note]

    opened = team.get("notes/{note}")
    expect opened.text_at("note.cites.0.new_stamp") == "000005"
    expect opened.int_at("note.cites.0.new_stamp_replaced_by") == 2
  })
}

test "a note that's written during a ruling on its new stamp is flagged to one of the two" {
  with_server(() => {
    team = open_case()
    _ = team.admit(parcel(1, ["blue car"]), 0)
    _ = team.admit(parcel(11, ["blue car"]), 1)
    id = team.upload(parcel(11, ["red car"]))
    replies = simulate(only: [], () => tasks.map_index(2, i => {
      if i == 0 { team.accept(id, 2, `{"DA-11":2}`) } else { team.note(`[{"stamp":"DA-1"}]`) }
    }))

    expect (replies[0].int_at("affected_notes.size") == 1)
      != (replies[1].json_at("cites.0") == renumbered(1, 11, replaced_by: 2))
  })
}

// With so few stamps and texts, most deliveries are a reissue, a conflict or both.
table Saying | text: Str {
  blue       | "blue car"
  loud_blue  | "BLUE CAR"
  red        | "red car"
}

type Slot = Int where 1 <= it <= 3
data Round { pages: List<(Slot, Saying)> where 1 <= it.size <= 2, keeps_old: Bool }
type Rounds = List<Round> where it.size <= 8

data Cited { new_stamp: Stamp?, new_stamp_replaced_by: Int? }
data Marked is Json { id: Text, cites: List<Cited> }

// Follows each note to its new stamp, as a reader would, and returns those that lead to other
// wording. Just those have to say so.
fn misleading_notes(team: Team) -> List<Marked> {
  json.decode<List<Marked>>(team.get("notes").json_at("notes")).filter(note => {
    new_stamp = note.cites[0].new_stamp else return false
    version = team.get("pages/{new_stamp}").int_at("in_force")
    found = team.get("pages/{new_stamp}/versions/{version}").text_at("text")
    differs =
      found.lower_ascii() != team.get("notes/{note.id}").text_at("pages.0.text").lower_ascii()
    expect note.cites[0].new_stamp_replaced_by == if differs { version } else { none }
    differs
  })
}

test "no note leads to other wording without saying so, or without being listed" (rounds: Rounds) {
  set_time_limit(5m)
  with_server(() => {
    team = open_case()
    var cited = List<Sheet>(), misleading = List<Marked>()
    for revision, round in rounds {
      pages = round.pages.map(((slot, saying)) => sheet(slot, saying.text))
      id = team.upload(Parcel { pages })
      for page in pages {
        if cited.has(page) { continue }
        cited.push(page)
        version = cited.count(other => other.stamp == page.stamp)
        expect team.note("[\{\"stamp\":\"{page.stamp}\",\"version\":{version}}]").status() == 201
      }

      report = team.accept(id, revision, team.rulings_on(id, round.keeps_old))
      listed = json.decode<List<Marked>>(report.json_at("affected_notes"))
      now = misleading_notes(team)
      for note in now { expect misleading.has(note) or listed.has(note) }
      misleading = now
    }
  })
}
