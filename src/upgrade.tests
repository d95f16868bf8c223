// Today's build, started on data that older ones saved.
import json
import server/scenarios { power_loss, start }
import ./manifests { IndexEntry }
import ./old_servers {
  OldParcel, OldSheet, refresh_old, start_new_build, upload_old, upload_old_parcel, with_old_server,
}
import ./reissues { Reissue }
import ./samples { range, stamp }
import ./scenes { Parcel, Sheet, open_case, renumbered, sheet }

with scenarios

fn blue_car(number: Int) -> Sheet { sheet(number, "The car was blue.\nBates #{stamp(number)}") }

test "a page that an older build saved is found again under a new stamp" {
  with_old_server(() => {
    team = open_case()
    expect team.accept(upload_old(team, blue_car(1)), 0).status() == 200
    note = team.note(`[{"stamp":"DA-1"}]`).text_at("id")
    start_new_build()

    report = team.admit(Parcel { pages: [blue_car(21)] }, 1)
    expect report.int_at("affected_notes.size") == 1
    opened = team.get("notes/{note}")
    expect opened.json_at("note.cites.0")
      == `{"stamp":"DA-000001","version":1,"reissued":"renumbered","new_stamp":"DA-000021"}`
    expect opened.text_at("pages.0.text") == blue_car(1).text
  })
}

test "whatever fails in an upgrade, old pages are compared by today's rules, and old marks stay" {
  set_time_limit(5m)
  with_old_server(() => {
    team = open_case()
    expect team.accept(upload_old(team, blue_car(1)), 0).status() == 200
    missed = upload_old(team, blue_car(11))
    expect team.accept(missed, 1).status() == 200
    waiting = upload_old(team, blue_car(21))
    note = team.note(`[{"stamp":"DA-1"}]`).text_at("id")
    simulate(() => start_new_build())

    power_loss()
    start([])
    expect team.get("deliveries/{missed}").int_at("reissues.size") == 1
    expect team.get("notes/{note}").json_at("note.changed") == "false"

    expect team.accept(waiting, 2).int_at("affected_notes.size") == 1
    expect team.get("notes/{note}").json_at("note.cites.0")
      == `{"stamp":"DA-000001","version":1,"reissued":"renumbered","new_stamp":"DA-000021"}`
  })
}

test "pages that were saved with a date taken for their stamp are found again" {
  saved: List<OldSheet> = [
    OldSheet { sheet: sheet(1, "Report of 01/02/2026", series: ""), words: "report of /02/2026" },
    OldSheet {
      sheet: sheet(2, "Interview of 01/02/2026", series: ""),
      words: "interview of 01/ /2026",
    },
    OldSheet { sheet: sheet(3, "Signed on 01/02/2026", series: ""), words: "signed on 01/02/2026" },
  ]

  with_old_server(() => {
    team = open_case()
    index: List<IndexEntry> = [IndexEntry { range: range(1, 3, ""), title: "Report" }]
    first = upload_old_parcel(team, OldParcel { index, pages: saved })
    refresh_old(team, first, [])
    expect team.accept(first, 0).status() == 200
    note = team.note(`[{"stamp":"1"},{"stamp":"2"},{"stamp":"3"}]`).text_at("id")
    start_new_build()

    again = saved.map(page => sheet(page.sheet.stamp.number + 20, page.sheet.text, series: ""))
    second = team.upload(Parcel { pages: again })
    audit = team.get("deliveries/{second}")
    expect audit.int_at("reissues.size") == 1 and audit.json_at("reissues.0.complete") == "true"
    expect team.accept(second, 1).text_at("affected_notes.0.id") == note

    opened = team.get("notes/{note}")
    for i, page in saved {
      expect opened.json_at("note.cites.{i}") == renumbered(i + 1, i + 21, series: "")
      expect opened.text_at("pages.{i}.text") == page.sheet.text
    }
  })
}

test "a renumbered note loses the false mark that an earlier upgrade gave it" {
  text = "Arrested on 01/02/2026."
  was_refreshed = each(false, true)
  with_old_server(() => {
    team = open_case()
    first = upload_old(team, sheet(1, text, series: ""))
    expect team.accept(first, 0).status() == 200
    note = team.note(`[{"stamp":"1"}]`).text_at("id")
    second = upload_old(team, sheet(21, text, series: ""))
    expect team.accept(second, 1).int_at("affected_notes.size") == 1
    if was_refreshed {
      misread = OldSheet { sheet: sheet(1, text, series: ""), words: "arrested on /02/2026." }
      refresh_old(team, first, [misread])
      refresh_old(team, second, [])
    }

    start_new_build()
    expect team.get("notes/{note}").json_at("note.cites.0") == renumbered(1, 21, series: "")
  })
}

// Whatever a page says, an older build may have saved any wording for it, and a later one any
// other.
type Saying = police | lab | memo
type Refresh = not_yet | unchanged | changed(Saying)
data Relic { says: Saying, saved_as: Saying, refresh: Refresh }
type Relics = List<Relic> where it.size <= 4

test "pages have the same wording just when their texts do, whichever builds saved them" (
  relics: Relics,
  latest: Saying,
) {
  set_time_limit(5m)
  with_old_server(() => {
    team = open_case()
    var ids = List<Text>()
    for at, relic in relics {
      page = sheet(at + 1, relic.says.name, series: "")
      ids.push(upload_old_parcel(team, OldParcel {
        pages: [OldSheet { sheet: page, words: relic.saved_as.name }],
      }))

      match relic.refresh {
        :not_yet => {}
        :unchanged => refresh_old(team, ids[at], [])
        :changed(saying) =>
          refresh_old(team, ids[at], [OldSheet { sheet: page, words: saying.name }])
      }
    }

    start_new_build()
    ids.push(team.upload(Parcel { pages: [sheet(relics.size + 1, latest.name, series: "")] }))
    sayings = relics.map(relic => relic.says) + [latest]
    for at, id in ids {
      found = json.decode<List<Reissue>>(team.get("deliveries/{id}").json_at("reissues"))
      alike = List.filled_by(at, i => i + 1).filter(number => sayings[number - 1] == sayings[at])
      expect found.map(reissue => Int(reissue.range.first.number)) == alike
      expect team.accept(id, at).status() == 200
    }
  })
}
