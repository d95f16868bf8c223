// Whether a note's page is marked as reissued, and with which new stamp, as an attorney meets it.
// Other wording under that stamp is in renumbering.tests, and notes with no reissue in notes.tests.
import json { Json }
import tasks
import server/scenarios
import ./citations { Citation }
import ./manifests { IndexEntry, Page }
import ./reissues { Reissue }
import ./samples { range, stamp }
import ./scenes {
  Cite, Parcel, Sheet, Team, case_with, expect_listed, expect_shown, open_case, parcel, renumbered,
  sheets, with_server,
}

with scenarios

// Each citation's new stamp, "?" if it's changed or dropped, or "-" if it wasn't reissued.
fn marks(team: Team, note: Str) -> Text {
  cites = json.decode<List<Citation>>(team.get("notes/{note}").json_at("note.cites"))
  words = cites.map(cited => match cited.new_stamp {
    some(to) => "{to.series}{to.number}"
    none => if cited.reissued is none { "-" } else { "?" }
  })

  words.join(" ")
}

test "notes on a reissued document learn where its pages went, once that's accepted" {
  with_server(() => {
    team = open_case()
    _ = team.admit(parcel(1, ["Statement DA-000001", "blue car", "signed"]), 0)
    note = team.note(`[{"stamp":"DA-1"},{"stamp":"DA-2"}]`).text_at("id")
    id = team.upload(parcel(4, ["Statement DA-000004", "red car", "signed"]))
    expect team.get("deliveries/{id}").json_at("reissues.0.range")
      == `{"first":"DA-000001","last":"DA-000003"}`
    expect team.get("notes?changed=true").int_at("notes.size") == 0

    report = team.accept(id, 1)
    expect report.json_at("affected_notes.0.cites.0")
      == `{"stamp":"DA-000001","version":1,"reissued":"renumbered","new_stamp":"DA-000004"}`
    expect report.json_at("affected_notes.0.cites.1")
      == `{"stamp":"DA-000002","version":1,"reissued":"changed_or_dropped"}`
    expect team.get("notes?changed=true").json_at("notes") == report.json_at("affected_notes")
    expect team.get("notes/{note}").text_at("pages.1.text") == "blue car"
    expect team.note(`[{"stamp":"DA-3"}]`).text_at("cites.0.new_stamp") == "DA-000006"

    // A later delivery reports only the notes that it affects.
    expect team.admit(parcel(7, ["map"]), 2).int_at("affected_notes.size") == 0
  })
}

test "a note that's written during a reissue is flagged to its author or to the attorney" {
  with_server(() => {
    team = open_case()
    _ = team.admit(parcel(1, ["blue car"]), 0)
    id = team.upload(parcel(5, ["blue car"]))
    replies = simulate(only: [], () => tasks.map_index(2, i => {
      if i == 0 { team.accept(id, 1) } else { team.note(`[{"stamp":"DA-1"}]`) }
    }))

    expect (replies[0].int_at("affected_notes.size") == 1)
      != (replies[1].json_at("changed") == "true")
  })
}

test "a mark that touches the stamp doesn't hide a reissue" {
  form = each("Bates #@", "Bates:@", "No.@", "CONFIDENTIAL-@", "@,", "*@*")
  text = "The car was blue.\n{form}"
  with_server(() => {
    (team, note) = case_with(sheets(1, [text.replace("@", "DA-000001")]))
    expect team.deliver(sheets(21, [text.replace("@", "DA-000021")])).listed() == [note]
    expect marks(team, note) == "DA21"
  })
}

test "nor does one that touches a stamp with no series" {
  with_server(() => {
    (team, note) = case_with(sheets(1, ["blue #000001"], series: ""))
    expect team.deliver(sheets(21, ["blue #000021"], series: "")).listed() == [note]
    expect marks(team, note) == "21"
  })
}

test "a letter or a digit on the stamp, the words beside it and an amount still count" {
  (before, after) = each(
    (sheets(1, ["blue XDA-000001"]), sheets(21, ["blue XDA-000021"])),
    (sheets(1, ["blue DA-0000017"]), sheets(21, ["blue DA-0000217"])),
    (sheets(1, ["blue DRAFT-DA-000001"]), sheets(21, ["blue FINAL-DA-000021"])),
    (sheets(2500, ["Paid $2500"], series: ""), sheets(2600, ["Paid $2600"], series: "")),
  )

  with_server(() => {
    (team, note) = case_with(before)
    expect team.deliver(after).reissues.is_empty()
    expect marks(team, note) == "-"
  })
}

test "a date on each page doesn't hide a reissue" {
  texts: List<Str> = ["Report of 01/02/2026", "Interview of 01/02/2026", "Signed on 01/02/2026"]
  with_server(() => {
    (team, note) = case_with(sheets(1, texts, series: ""))
    again = team.deliver(sheets(21, texts, series: ""))
    expect again.reissues.map(reissue => reissue.complete) == [true] and again.listed() == [note]
    expect marks(team, note) == "21 22 23"
  })
}

test "nor does a time or an amount, under the old stamp or the new one" {
  dated = "Arrested on 01/02/2026."
  (before, after) = each(
    (sheets(9, ["Called at 09:30."], series: ""), sheets(29, ["Called at 09:30."], series: "")),
    (sheets(5, ["Paid $1,005"], series: ""), sheets(25, ["Paid $1,005"], series: "")),
    (sheets(21, [dated]), sheets(1, [dated], series: "")),
    (sheets(1, ["{dated} #000001"], series: ""), sheets(21, ["{dated} #000021"], series: "")),
  )

  with_server(() => {
    (team, note) = case_with(before)
    expect team.deliver(after).listed() == [note]
    expect marks(team, note) == "{after[0].stamp.number}"
  })
}

test "a short number is other wording, even if it changes with the stamp" {
  (before, after) = each(
    (sheets(1, ["Called at 01:30."], series: ""), sheets(2, ["Called at 02:30."], series: "")),
    (sheets(1, ["blue 001"], series: ""), sheets(21, ["blue 021"], series: "")),
  )

  with_server(() => {
    (team, note) = case_with(before)
    expect team.deliver(after).reissues.is_empty()
    expect marks(team, note) == "-"
  })
}

test "four digits or a series make a number the page's own stamp, even in a case number" {
  (before, after, is_reissue) = each(
    (sheets(1, ["blue #0001"], series: ""), sheets(21, ["blue #0021"], series: ""), true),
    (sheets(1, ["blue #DA-01"]), sheets(21, ["blue #DA-21"]), true),
    (sheets(123, ["Case 26-0123"], series: ""), sheets(523, ["Case 26-0123"], series: ""), false),
  )

  to = after[0].stamp
  with_server(() => {
    (team, note) = case_with(before)
    expect team.deliver(after).reissues.is_empty() != is_reissue
    expect marks(team, note) == (if is_reissue { "{to.series}{to.number}" } else { "-" })
  })
}

// Two pages and six photographs, each marked with a legend and its own stamp.
fn report_with_photographs(first: Int, words: [Str]) -> List<Sheet> {
  List.filled_by(8, i => {
    own = stamp(first + i)
    Sheet { stamp: own, text: "{words.get(i) else ""}\nCONFIDENTIAL {own}" }
  })
}

test "boilerplate doesn't hide the report around it" {
  words: List<Str> = ["The car was blue.", "Signed, R. Roe"]
  is_same = each(true, false)
  with_server(() => {
    (team, note) = case_with(report_with_photographs(1, words))
    again =
      team.deliver(report_with_photographs(21, if is_same { words } else { ["Lab", "report"] }))
    if is_same {
      expect again.reissues.map(reissue => reissue.complete) == [true] and again.listed() == [note]
      expect marks(team, note) == "DA21 DA22 DA23 DA24 DA25 DA26 DA27 DA28"
    } else {
      expect again.reissues.is_empty() and again.listed().is_empty()
    }
  })
}

test "photographs move with the one page beside them whose distance finds them all" {
  cases: List<(List<Str>, Str)> = [
    (["alpha", "new", "", "", "", "bravo"], "DA21 DA23 DA24 DA25 DA26"),
    (["alpha", "", "", "bravo"], "DA21 ? ? ? DA24"),
    (["alpha", "", "", "", "", "bravo"], "DA21 ? ? ? DA26"),
    (["alpha", "", "new", "", "bravo"], "DA21 DA22 ? DA24 DA25"),
  ]

  (texts, expected) = cases[each(0..cases.size)]
  with_server(() => {
    (team, note) = case_with(sheets(1, ["alpha", "", "", "", "bravo"]))
    again = team.deliver(sheets(21, texts))
    expect marks(team, note) == expected
    expect again.reissues.map(reissue => reissue.complete) == [not expected.has('?')]
  })
}

test "a photograph is found after a page that was left out" {
  with_server(() => {
    (team, note) = case_with(sheets(1, ["alpha", "bravo", "", "charlie"]))
    _ = team.deliver(sheets(21, ["alpha", "", "charlie"]))
    expect marks(team, note) == "DA21 ? DA22 DA23"
  })
}

test "curing a conflict flags only the text that's restamped" {
  reports: List<List<Str>> = [["police 1", "police 2"], ["lab 1", "lab 2"]]
  (winner, loser) = each((1, 2), (2, 1))
  with_server(() => {
    (team, first) = case_with(sheets(1, reports[0]))
    _ = team.deliver(sheets(1, reports[1]), "\{\"DA-1\":{winner},\"DA-2\":{winner}}")
    notes = [first, team.cite(sheets(1, reports[1]), version: 2)]

    cure = team.deliver(sheets(3, reports[loser - 1]))
    expect cure.reissues.size == 1 and cure.reissues[0].complete
    expect cure.reissues[0].pages.map(move => (move.from.version, move.to))
      == [(loser, some(stamp(3))), (loser, some(stamp(4)))]
    expect cure.listed() == [notes[loser - 1]]
    expect marks(team, notes[loser - 1]) == "DA3 DA4"
    expect team.get("notes/{notes[winner - 1]}").json_at("note.changed") == "false"
  })
}

test "restamping the text that lost leaves the winner its new stamp" {
  with_server(() => {
    (team, note) = case_with(sheets(1, ["police"]))
    _ = team.deliver(sheets(1, ["lab"]), `{"DA-1":1}`)
    _ = team.deliver(sheets(1, ["police"], series: "DB"))
    expect team.deliver(sheets(2, ["lab"], series: "DB")).listed().is_empty()
    expect marks(team, note) == "DB1"
  })
}

test "a reissue that goes back on a correction still flags it" {
  with_server(() => {
    (team, _) = case_with(sheets(1, ["alpha", "bravo"]))
    corrected = sheets(1, ["corrected"])
    _ = team.deliver(corrected, `{"DA-1":2}`)
    note = team.cite(corrected, version: 2)
    expect team.deliver(sheets(21, ["alpha", "bravo"])).listed().has(note)
    expect marks(team, note) == "?"
  })
}

// With so few stamps and texts, most deliveries are a reissue, a conflict or both.
type Slot = Int where 1 <= it <= 5
type Saying = police | lab | memo | map | nothing
data Round { first: Slot, sayings: List<Saying> where 1 <= it.size <= 3, keeps_old: Bool }
type Rounds = List<Round> where it.size <= 5

test "wording that's in force nowhere changes no mark on a version that's in force" (
  rounds: Rounds,
) {
  set_time_limit(5m)
  with_server(() => {
    team = open_case()
    for revision, round in rounds {
      texts: List<Str> =
        round.sayings.map(saying => if saying is :nothing { "" } else { saying.name })
      id = team.upload(parcel(round.first, texts))
      expect team.accept(id, revision, team.rulings_on(id, round.keeps_old)).status() == 200
    }

    var cites = List<Cite>(), unused = Set.of(Saying.all.map(saying => copy saying.name))
    for number in 1..=7 {
      history = team.get("pages/{stamp(number)}")
      if history.status() == 404 { continue }
      version = history.int_at("in_force")
      cites.push(Cite { stamp: stamp(number), version })
      _ = unused.swap_remove(team.get("pages/{stamp(number)}/versions/{version}").text_at("text"))
    }

    note = team.note(json.encode(cites))
    for at, text in unused.keys() {
      expect team.deliver(sheets(21 + at, [text])).listed().is_empty()
      expect team.get("notes/{note.text_at("id")}").json_at("note") == note.body
    }
  })
}

test "the second half of a reissue doesn't say that the first half was dropped" {
  with_server(() => {
    team = open_case()
    _ = team.admit(parcel(1, ["a", "b", "c", "d"]), 0)
    note = team.note(`[{"stamp":"DA-1"}]`).text_at("id")
    _ = team.admit(parcel(20, ["a", "b"]), 1)
    _ = team.admit(parcel(22, ["c", "d"]), 2)
    expect team.get("notes/{note}").json_at("note.cites.0")
      == `{"stamp":"DA-000001","version":1,"reissued":"renumbered","new_stamp":"DA-000020"}`
  })
}

const six_texts: List<Str> = ["alpha", "bravo", "charlie", "delta", "echo", "foxtrot"]
const sixth_dropped = `{"stamp":"DA-000006","version":1,"reissued":"changed_or_dropped"}`

// The document is the only reissue, and just its first `count` pages go to DA-21 and on.
fn expect_reissued(found: [Reissue], count: Int) {
  expect found.size == 1 and found[0].range == range(1, 6) and found[0].complete == (count == 6)
  expect found[0].pages.map(move => move.to)
    == List.filled_by(6, i => if i < count { some(stamp(21 + i)) } else { none })
}

test "a reissue's short last part gives its pages their new stamps" {
  with_server(() => {
    (team, note) = case_with(sheets(1, six_texts), cited: sheets(6, six_texts[5..]))
    expect_listed(team.deliver(sheets(21, six_texts[..4])).report, sixth_dropped)

    last = team.deliver(sheets(25, six_texts[4..]))
    expect_reissued(last.reissues, 6)
    expect_listed(last.report, renumbered(6, 26))
    expect_shown(team, note, renumbered(6, 26))
  })
}

test "a document that comes in thirds is reissued from the second on" {
  with_server(() => {
    (team, note) = case_with(sheets(1, six_texts), cited: sheets(6, six_texts[5..]))
    expect team.deliver(sheets(21, six_texts[..2])).reissues.is_empty()
    expect_reissued(team.deliver(sheets(23, six_texts[2..4])).reissues, 4)
    expect_shown(team, note, sixth_dropped)

    last = team.deliver(sheets(25, six_texts[4..]))
    expect_reissued(last.reissues, 6)
    expect_listed(last.report, renumbered(6, 26))
    expect_shown(team, note, renumbered(6, 26))
  })
}

test "parts that aren't in order don't add up" {
  with_server(() => {
    (team, note) = case_with(sheets(1, six_texts), cited: sheets(6, six_texts[5..]))
    expect team.deliver(sheets(43, six_texts[..2])).reissues.is_empty()
    expect team.deliver(sheets(21, six_texts[2..4])).reissues.is_empty()
    expect team.get("notes/{note}").json_at("note.changed") == "false"
  })
}

test "a document with an attachment and a gap loses no page between its parts" {
  (has_attachment, is_reversed) = each((true, false), (true, true), (false, false))
  texts: List<Str> = ["one", "two", "three", "four", "five", "seven", "eight"]
  var parts = [sheets(1, texts[..5], series: "DB"), sheets(6, texts[5..], series: "DB")]
  if is_reversed { parts.reverse() }
  var index: List<IndexEntry> = [IndexEntry { range: range(1, 8), title: "Report" }]
  if has_attachment {
    index.push(IndexEntry { range: range(4, 5), title: "Attachment" })
  }

  with_server(() => {
    team = open_case()
    pages = sheets(1, texts[..5]) + sheets(7, texts[5..])
    _ = team.admit(Parcel { index, pages }, 0)
    note = team.cite(pages)
    _ = team.deliver(parts[0])
    if not has_attachment { _ = team.deliver(sheets(6, ["six"])) }
    _ = team.deliver(parts[1])
    expect marks(team, note) == "DB1 DB2 DB3 DB4 DB5 DB6 DB7"
  })
}

const five_texts: List<Str> = ["alpha", "bravo", "charlie", "delta", "echo"]

test "a page that's left out of a part loses no other" {
  with_server(() => {
    (team, note) = case_with(sheets(1, five_texts))
    _ = team.deliver(sheets(21, ["alpha", "charlie", "delta"]))
    _ = team.deliver(sheets(24, ["echo"]))
    expect marks(team, note) == "DA21 ? DA22 DA23 DA24"
  })
}

test "a slip sheet between two parts loses no page" {
  with_server(() => {
    (team, note) = case_with(sheets(1, five_texts))
    _ = team.deliver(sheets(21, five_texts[..3]))
    _ = team.deliver(sheets(24, ["slip sheet", "delta", "echo"]))
    expect marks(team, note) == "DA21 DA22 DA23 DA25 DA26"
  })
}

test "the copy from a previous reissue isn't a part of a later one" {
  with_server(() => {
    (team, note) = case_with(sheets(1, five_texts))
    _ = team.deliver(sheets(21, five_texts))
    _ = team.deliver(sheets(41, ["other", "bravo", "charlie", "delta", "echo"]))
    expect marks(team, note) == "? DA42 DA43 DA44 DA45"
  })
}

test "nor is a partial reissue that shares a page with the later one" {
  with_server(() => {
    (team, note) = case_with(sheets(1, five_texts))
    _ = team.deliver(sheets(21, five_texts[..3]))
    _ = team.deliver(sheets(43, five_texts[2..]))
    expect marks(team, note) == "? ? DA43 DA44 DA45"
  })
}

// The rest hold the service to its present answers in awkward cases. README.md lists most of them
// as known limits.

test "a reissue that's spread over several series is found if one has half of it" {
  with_server(() => {
    (team, note) = case_with(sheets(1, six_texts))
    _ = team.deliver(sheets(1, six_texts[..3], series: "VOL1"))
    _ = team.deliver(sheets(1, six_texts[3..], series: "VOL2"))
    expect marks(team, note) == "VOL11 VOL12 VOL13 VOL21 VOL22 VOL23"
  })
}

test "it leaves no sign if no series has half of it" {
  with_server(() => {
    (team, note) = case_with(sheets(1, six_texts))
    for i in 0..3 {
      expect team.deliver(sheets(1, six_texts[2 * i..2 * i + 2], series: "VOL{i + 1}")).reissues
        .is_empty()
    }

    expect team.get("notes/{note}").json_at("note.changed") == "false"
  })
}

test "a later excerpt undoes a reissue" {
  with_server(() => {
    (team, note) = case_with(sheets(1, ["alpha", "bravo"]))
    _ = team.deliver(sheets(21, ["alpha", "bravo"]))
    expect team.deliver(sheets(1, ["alpha"], series: "EX")).listed() == [note]
    expect marks(team, note) == "EX1 ?"
  })
}

test "the order of acceptance decides which stamps are new" {
  texts: List<Str> = ["alpha", "bravo"]
  with_server(() => {
    team = open_case()
    ids = [1, 21].map(first => team.upload(parcel(first, texts)))
    notes = [1, 21].map(first => team.cite(sheets(first, texts[..1])))
    expect team.accept(ids[1], 0).status() == 200
    expect team.accept(ids[0], 1).status() == 200
    expect marks(team, notes[1]) == "DA1"
    expect team.get("notes/{notes[0]}").json_at("note.changed") == "false"
  })
}

test "a shift loses a photograph that's before the first found page or after the last" {
  with_server(() => {
    (team, note) = case_with(sheets(1, ["", "alpha", "bravo", ""]))
    _ = team.deliver(sheets(21, ["", "slip", "alpha", "bravo", "slip", ""]))
    expect marks(team, note) == "? DA23 DA24 ?"
  })
}

test "a photograph is found across a shift, though the version that replaced it isn't" {
  with_server(() => {
    (team, note) = case_with(sheets(1, ["alpha", "", "", "bravo"]))
    _ = team.deliver(sheets(51, ["form"; 6]))
    _ = team.deliver(sheets(2, ["form"]), `{"DA-2":2}`)
    _ = team.deliver(sheets(21, ["alpha", "slip", "", "", "bravo"]))
    expect marks(team, note) == "DA21 DA23 DA24 DA25"
  })
}

test "a later ruling doesn't change which versions an earlier reissue lists" {
  with_server(() => {
    (team, note) = case_with(sheets(1, ["police"]))
    _ = team.deliver(sheets(1, ["lab"]), `{"DA-1":1}`)
    cure = team.upload(Parcel { pages: sheets(1, ["lab"], series: "DB") })
    reissues = team.get("deliveries/{cure}").json_at("reissues")
    expect json.decode<List<Reissue>>(reissues).map(found => found.pages.map(move => move.from))
      == [[Page { stamp: stamp(1), version: 2 }]]
    expect team.accept(cure, 2).status() == 200

    _ = team.deliver(sheets(1, ["lab"]), `{"DA-1":2}`)
    expect team.get("deliveries/{cure}").json_at("reissues") == reissues
    expect team.get("notes/{note}").json_at("note.cites")
      == `[{"stamp":"DA-000001","version":1,"replaced_by":2}]`
  })
}
