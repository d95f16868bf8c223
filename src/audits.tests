import server/scenarios
import ./findings { Tally }
import ./samples { range }
import ./scenes { Parcel, numbered, open_case, parcel, with_server }

with scenarios

// It promises pages 1 to 6, brings 1 and 2, and withholds 3.
fn short_parcel() -> Parcel {
  Parcel {
    ..parcel(1, ["blue car", "signed"]),
    promised: [range(1, 6)],
    withheld: [Withholding { range: range(3, 3), reason: "Work product" }],
  }
}

test "an audit accounts for the letter's promise" {
  with_server(() => {
    team = open_case()
    reply = team.get("deliveries/{team.upload(short_parcel())}")
    counts = ["promised", "received", "withheld"].map(kind => reply.int_at("ledger.{kind}.count"))
    expect counts == [6, 2, 1]
    expect reply.json_at("ledger.missing") == json.encode(Tally { count: 3, ranges: [range(4, 6)] })
    expect reply.text_at("withholdings.0.reason") == "Work product"
  })
}

test "a pending audit follows the record, and a decided one stays with its revision" {
  with_server(() => {
    team = open_case()
    first = team.upload(parcel(1, ["blue car", "signed"]))
    second = team.upload(parcel(1, ["red car", "signed"]))
    expect team.get("deliveries/{first}").json_at("other_versions")
      == `[{"stamp":"DA-000001","versions":[2]}]`

    expect team.accept(first, 0).status() == 200
    conflict = `[{"stamp":"DA-000001","in_force":1,"offered":[2]}]`
    expect team.get("deliveries/{second}").json_at("conflicts") == conflict
    expect team.get("deliveries/{second}").int_at("findings.delivered_before.count") == 2

    expect team.accept(second, 1, `{"DA-1":2}`).status() == 200
    expect team.get("deliveries/{second}").json_at("conflicts") == conflict
    expect team.get("deliveries/{first}").json_at("conflicts") == "[]"
    expect team.get("deliveries/{first}").int_at("findings.delivered_before.count") == 0
  })
}

test "pages stay on the list to request until an accepted delivery brings them" {
  with_server(() => {
    team = open_case()
    at_first = json.encode([
      Wanted { range: range(3, 3), count: 1, reason: :withheld },
      Wanted { range: range(4, 6), count: 3, reason: :missing },
    ])

    expect team.admit(short_parcel(), 0).json_at("to_request") == at_first
    id = team.upload(parcel(3, ["memo", "lab report"]))
    expect team.get("ledger").json_at("to_request") == at_first

    at_last = json.encode([Wanted { range: range(5, 6), count: 2, reason: :missing }])
    expect team.accept(id, 1).json_at("to_request") == at_last
    expect team.get("ledger").json_at("to_request") == at_last
    expect team.get("ledger").int_at("ledger.promised.count") == 6
  })
}
