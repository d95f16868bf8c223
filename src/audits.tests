import server/scenarios { Reply, kill, start }
import ./samples { range }
import ./scenes { Parcel, Sheet, Team, open_case, parcel, sheets, short_parcel, with_server }
import ./tallies { Tally }

with scenarios

test "an audit accounts for the letter's promise" {
  with_server(() => {
    team = open_case()
    reply = team.get("deliveries/{team.upload(short_parcel())}")
    counts = ["promised", "received", "withheld"].map(kind => reply.int_at("ledger.{kind}.count"))
    expect counts == [6, 2, 1]
    expect reply.json_at("ledger.missing") == json.encode(Tally { count: 3, ranges: [range(4, 6)] })
    expect reply.text_at("withholdings.0.reason") == "Informant"
  })
}

test "a pending audit follows the record, and a decided one stays with its revision" {
  with_server(() => {
    team = open_case()
    first = team.upload(parcel(1, ["blue car", "signed"]))
    second = team.upload(parcel(1, ["red car", "signed"]))
    expect team.get("deliveries/{first}").json_at("other_versions")
      == `[{"stamp":"DA-000001","versions":[2]}]`

    expect team.accept(first, 0).status() == 200
    conflict = `[{"stamp":"DA-000001","in_force":1,"offered":[2]}]`
    expect team.get("deliveries/{second}").json_at("conflicts") == conflict
    expect team.get("deliveries/{second}").int_at("findings.delivered_before.count") == 2

    expect team.accept(second, 1, `{"DA-1":2}`).status() == 200
    expect team.get("deliveries/{second}").json_at("conflicts") == conflict
    expect team.get("deliveries/{first}").json_at("conflicts") == "[]"
    expect team.get("deliveries/{first}").int_at("findings.delivered_before.count") == 0
  })
}

test "pages stay on the list to request until an accepted delivery brings them" {
  with_server(() => {
    team = open_case()
    unpromised: List<Wanted> = [
      Wanted { range: range(7, 8), count: 2, reason: :gap },
      Wanted { range: range(9, 9), count: 1, reason: :indexed },
    ]

    withheld = Wanted { range: range(3, 3), count: 1, reason: :withheld }
    missing = Wanted { range: range(4, 6), count: 3, reason: :missing }
    at_first = json.encode([withheld, missing] + unpromised)

    expect team.admit(short_parcel(), 0).json_at("to_request") == at_first
    id = team.upload(parcel(3, ["memo", "lab report"]))
    expect team.get("ledger").json_at("to_request") == at_first

    at_last = json.encode([Wanted { range: range(5, 6), count: 2, reason: :missing }] + unpromised)
    expect team.accept(id, 1).json_at("to_request") == at_last
    expect team.get("ledger").json_at("to_request") == at_last
    expect team.get("ledger").int_at("ledger.promised.count") == 6
  })
}

fn tally_at(reply: Reply, path: Str) -> Tally { json.decode<Tally>(reply.json_at(path)) }

fn delivered_twice(team: Team, id: Str) -> Tally {
  tally_at(team.get("deliveries/{id}"), "findings.delivered_twice")
}

fn one_page(number: Int) -> Tally { Tally { count: 1, ranges: [range(number, number)] } }

test "a page that's in the record isn't requested, though it's missing from a later delivery" {
  with_server(() => {
    team = open_case()
    _ = team.admit(parcel(1, ["blue car"]), 0)
    id = team.upload(Parcel { promised: [range(1, 1)] })
    expect team.accept(id, 1).json_at("to_request") == "[]"
    expect tally_at(team.get("deliveries/{id}"), "ledger.missing") == one_page(1)
    expect tally_at(team.get("ledger"), "ledger.received") == one_page(1)
  })
}

// It promises and brings pages 1 and 2, and then brings one of them again.
fn parcel_with_copy(number: Int, text: Str) -> Parcel {
  Parcel { promised: [range(1, 2)], pages: sheets(1, ["A", "B"]) + sheets(number, [text]) }
}

test "a page that comes twice with the same text is reported, and received once" {
  with_server(() => {
    team = open_case()
    id = team.upload(parcel_with_copy(1, "A"))
    expect delivered_twice(team, id) == one_page(1)
    reply = team.get("deliveries/{id}")
    expect reply.int_at("ledger.received.count") == 2
    expect reply.json_at("conflicts") == "[]"

    expect team.accept(id, 0).json_at("to_request") == "[]"
    expect team.get("pages/DA-1").int_at("versions.size") == 1
  })
}

test "a page that comes twice with different texts is reported, and is a conflict too" {
  with_server(() => {
    team = open_case()
    id = team.upload(parcel_with_copy(1, "C"))
    expect delivered_twice(team, id) == one_page(1)
    expect team.get("deliveries/{id}").json_at("conflicts")
      == `[{"stamp":"DA-000001","offered":[1,2]}]`

    refused = team.accept(id, 0)
    expect refused.status() == 409 and refused.text_at("error") == "ruling_needed"
  })
}

test "a repeated stamp counts once however it's spelled, and neighbors join in order" {
  with_server(() => {
    team = open_case()
    spellings = ["DA-5", "DA-2", "DA-3", "da 2", "DA-1", "DA_0003", "DA-4", "DA.002", "DA-5"]
    copies = spellings.map(stamp => json.object().put("stamp", stamp).put("text", "A").finish())
    without_pages = json.encode(Parcel { promised: [range(1, 6)] })
    body = without_pages.replace(`"pages":[]`, "\"pages\":[{copies.join(",")}]")
    id = team.paralegal.post("{team.case}/deliveries", body).text_at("id")

    expect delivered_twice(team, id) == Tally { count: 3, ranges: [range(2, 3), range(5, 5)] }
    reply = team.get("deliveries/{id}")
    expect reply.int_at("ledger.received.count") == 5
    expect tally_at(reply, "ledger.missing") == one_page(6)
  })
}

test "the same number and text in two series isn't a repeat" {
  with_server(() => {
    team = open_case()
    promised = [range(1, 1), range(1, 1, "PD")]
    copies = promised.map(only => Sheet { stamp: only.first, text: "A" })
    id = team.upload(Parcel { promised, pages: copies })
    expect delivered_twice(team, id) == Tally { count: 0, ranges: [] }
  })
}

test "a repeat within a delivery is told apart from a repeat of the record" {
  with_server(() => {
    team = open_case()
    first = team.upload(parcel_with_copy(1, "A"))
    expect team.accept(first, 0).status() == 200
    second = team.upload(parcel_with_copy(2, "B"))

    expect delivered_twice(team, second) == one_page(2)
    expect tally_at(team.get("deliveries/{second}"), "findings.delivered_before")
      == Tally { count: 2, ranges: [range(1, 2)] }
    expect delivered_twice(team, first) == one_page(1)
  })
}

test "a repeat that wasn't promised is reported, even after a rejection and a restart" {
  with_server(() => {
    team = open_case()
    id = team.upload(Parcel { pages: sheets(9, [""]) + sheets(9, [""]) })
    pending = team.get("deliveries/{id}")
    expect team.reject(id).status() == 200
    kill()
    start([])

    for reply in [pending, team.get("deliveries/{id}")] {
      expect tally_at(reply, "findings.delivered_twice") == one_page(9)
      expect tally_at(reply, "findings.delivered_not_promised") == one_page(9)
      expect reply.int_at("ledger.received.count") == 0
    }
  })
}

test "a stamp whose series is broken differently isn't a conflict, and shows as a stray page" {
  with_server(() => {
    team = open_case()
    _ = team.admit(parcel(12, ["blue car"]), 0)
    body = json.encode(parcel(12, ["red car"])).replace(`"stamp":"DA-000012"`, `"stamp":"D.A. 12"`)
    id = team.paralegal.post("{team.case}/deliveries", body).text_at("id")

    reply = team.get("deliveries/{id}")
    expect reply.int_at("conflicts.size") == 0
    expect tally_at(reply, "ledger.missing") == one_page(12)
    expect tally_at(reply, "findings.delivered_not_promised").ranges == [range(12, 12, "D-A")]
    expect tally_at(reply, "findings.gaps").ranges.has(range(1, 11, "D-A"))
  })
}
