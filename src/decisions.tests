import tasks
import server/scenarios
import ./samples { range }
import ./scenes { Parcel, open_case, parcel, sheets, with_server }

with scenarios

test "only an attorney decides, and only once" {
  with_server(() => {
    team = open_case()
    id = team.upload(parcel(1, ["blue car"]))
    expect team.paralegal.post("{team.case}/deliveries/{id}/accept", `{"revision":0}`).status()
      == 403
    expect team.get("deliveries").text_at("deliveries.0.status") == "pending"
    expect team.accept(id, 0).text_at("delivery.status") == "accepted"
    expect team.accept(id, 1).text_at("error") == "already_decided"
    expect team.reject(id).text_at("error") == "already_decided"
  })
}

test "new text needs a ruling, and both texts stay" {
  with_server(() => {
    team = open_case()
    _ = team.admit(parcel(1, ["blue car", "signed"]), 0)
    id = team.upload(parcel(1, ["red car", "signed"]))
    refused = team.accept(id, 1)
    expect refused.text_at("error") == "ruling_needed"
    expect refused.text_at("field") == "rulings.DA-000001"
    expect team.accept(id, 1, `{"DA-1":3}`).text_at("error") == "bad_ruling"
    expect team.accept(id, 1, `{"DA-1":1,"da 01":2}`).status() == 400
    expect team.get("pages/DA-1").int_at("in_force") == 1

    ruling = each(1, 2)
    expect team.accept(id, 1, "\{\"DA-1\":{ruling}}").status() == 200
    expect team.get("pages/DA-1").int_at("in_force") == ruling
    expect team.get("pages/DA-1/versions/1").text_at("text") == "blue car"
    expect team.get("pages/DA-1/versions/2").text_at("text") == "red car"
  })
}

test "two texts under one stamp in one delivery need a ruling" {
  with_server(() => {
    team = open_case()
    id = team.upload(Parcel { pages: sheets(1, ["blue car"]) + sheets(1, ["red car"]) })
    expect team.accept(id, 0).text_at("error") == "ruling_needed"
  })
}

test "a rejected delivery keeps its text, but stays out of the record" {
  with_server(() => {
    team = open_case()
    expect team.reject(team.upload(parcel(1, ["wrong case"]))).text_at("status") == "rejected"
    _ = team.admit(parcel(1, ["blue car"]), 0)
    expect team.get("pages/DA-1").int_at("in_force") == 2
    expect team.get("pages/DA-1/versions/1").text_at("text") == "wrong case"
  })
}

test "two deliveries that are uploaded and accepted at the same time can't hide a conflict" {
  with_server(() => {
    team = open_case()
    outcomes = simulate(only: [], () => tasks.map_index(2, i => {
      id = team.upload(parcel(1, ["text {i}"]))
      (team.accept(id, 0).status(), id)
    })).sorted()

    expect outcomes.map(((status, _)) => status) == [200, 409]
    expect team.accept(outcomes[1].1, 0, `{"DA-1":1}`).text_at("error") == "stale_audit"
    expect team.accept(outcomes[1].1, 1).text_at("error") == "ruling_needed"
  })
}

test "an acceptance that's overtaken by another is refused, or asks for what the ledger does" {
  with_server(() => {
    team = open_case()
    ids = [team.upload(Parcel { promised: [range(1, 2)] }), team.upload(parcel(1, ["blue car"]))]

    // The second guesses its revision, so it may look ahead before the first is saved.
    replies = simulate(only: [], () => tasks.map_index(2, i => team.accept(ids[i], i)))
    expect replies[0].status() == 200
    if replies[1].status() == 200 {
      expect replies[1].json_at("to_request") == team.get("ledger").json_at("to_request")
    } else {
      expect replies[1].text_at("error") == "stale_audit"
    }
  })
}
