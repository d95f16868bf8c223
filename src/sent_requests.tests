import tasks
import server/scenarios { power_loss, start }
import ./samples { range }
import ./scenes { Parcel, open_case, parcel, request_body, short_parcel, sign_up, with_server }

with scenarios

test "a request is kept, counts each page once, and leaves the case's ledger alone" {
  with_server(() => {
    team = open_case()
    delivery = team.admit(short_parcel(), 0).text_at("delivery.id")
    (ledger, audit) = (team.get("ledger").body, team.get("deliveries/{delivery}").body)
    sent = team.ask([range(2, 5), range(5, 7)])
    expect sent.status() == 201
    expect sent.text_at("sent_on") == "2020-01-06" and sent.text_at("due_on") == "2020-01-20"
    expect sent.json_at("ledger.asked") == json.encode(Tally { count: 6, ranges: [range(2, 7)] })

    power_loss()
    start([])
    expect team.paralegal.get("{team.case}/requests/{sent.text_at("id")}").body == sent.body
    expect team.get("ledger").body == ledger and team.get("deliveries/{delivery}").body == audit
    expect team.get("requests/{delivery}").status() == 404
  })
}

test "a request is only for pages that are on the list to request or in force" {
  with_server(() => {
    team = open_case()
    expect team.ask([range(1, 1)]).text_at("error") == "not_owed"
    _ = team.admit(short_parcel(), 0)
    refused = team.ask([range(8, 10)])
    expect refused.status() == 409 and refused.text_at("error") == "not_owed"

    _ = team.upload(parcel(10, ["Page ten"]))
    for stray in [range(8, 10), range(0, 0), range(1, 1, "PD")] {
      expect team.ask([range(1, 9), stray]).text_at("error") == "not_owed"
    }

    expect team.get("requests").int_at("requests.size") == 0
    expect team.ask([range(1, 9)]).status() == 201
  })
}

test "a request needs real dates that are in order, and an attorney" {
  with_server(() => {
    team = open_case()
    _ = team.admit(short_parcel(), 0)
    for date in ["2027-02-30", "2027-02-29", "2027-2-3", "20270203", "2027-02-03T00:00:00Z", ""] {
      expect team.ask([range(3, 3)], date, "2999-01-01").status() == 400
      expect team.ask([range(3, 3)], "2020-01-06", date).status() == 400
    }

    expect team.ask([range(3, 3)], "2020-01-06", "2020-01-05").status() == 400

    (outsider, _) = sign_up("bo")
    for body in [request_body([range(3, 3)]), request_body([range(8, 10)])] {
      expect team.paralegal.post("{team.case}/requests", body).status() == 403
      expect outsider.post("{team.case}/requests", body).status() == 404
    }

    expect outsider.get("{team.case}/requests").status() == 404
    expect team.get("requests").int_at("requests.size") == 0
    expect team.ask([range(3, 3)], "2028-02-29", "2028-02-29").status() == 201
  })
}

test "a request has 1 to 1,000 ranges, even with the longest stamps" {
  with_server(() => {
    team = open_case()
    longest = range(999_999_999_998, 999_999_999_999, "A".repeat(64))
    _ = team.admit(Parcel { promised: [longest] }, 0)
    statuses = [0, 1, 1_000, 1_001].map(size => team.ask(List.filled(size, longest)).status())
    expect statuses == [400, 201, 201, 400]
  })
}

test "a case takes 200 requests, withdrawn or not, even if the last ones come at the same time" {
  set_time_limit(2m)
  with_server(() => {
    team = open_case()
    _ = team.admit(short_parcel(), 0)
    expect team.withdraw(team.ask([range(3, 3)]).text_at("id")).status() == 200
    for _ in 1..199 { expect team.ask([range(3, 3)]).status() == 201 }

    statuses = simulate(only: [], () => tasks.map_index(2, _ => team.ask([range(3, 3)]).status()))
    expect statuses.sorted() == [201, 409]
    expect team.ask([range(3, 3)]).text_at("error") == "case_full"
    expect team.get("requests").int_at("requests.size") == 200
  })
}

test "a withdrawn request is still shown, and is never overdue" {
  with_server(() => {
    team = open_case()
    _ = team.admit(short_parcel(), 0)
    (kept, sent) = (team.ask([range(2, 7)]), team.ask([range(5, 6)]))
    id = sent.text_at("id")
    expect team.paralegal.post("{team.case}/requests/{id}/withdraw", `{"reason":"No"}`).status()
      == 403
    expect team.withdraw(id, " ").status() == 400
    expect team.withdraw("unknown").status() == 404

    withdrawn = team.withdraw(id, "Sent twice")
    expect withdrawn.text_at("withdrawn_because") == "Sent twice"
    expect sent.json_at("overdue") == "true" and withdrawn.json_at("overdue") == "false"
    expect withdrawn.json_at("ledger") == sent.json_at("ledger")

    power_loss()
    start([])
    again = team.withdraw(id)
    expect again.status() == 409 and again.text_at("error") == "already_withdrawn"
    expect team.get("requests/{id}").body == withdrawn.body
    expect team.get("requests/{kept.text_at("id")}").body == kept.body
    expect team.get("ledger").int_at("revision") == 1

    listed = team.get("requests")
    expect listed.text_at("requests.0.id") == kept.text_at("id")
    expect listed.text_at("requests.1.withdrawn_because") == "Sent twice"
    expect listed.json_at("requests.1.overdue") == "false"
  })
}

test "of two withdrawals at the same time, one is saved" {
  with_server(() => {
    team = open_case()
    _ = team.admit(short_parcel(), 0)
    id = team.ask([range(3, 3)]).text_at("id")
    statuses = simulate(only: [], () => tasks.map_index(2, i => team.withdraw(id, "{i}").status()))
    expect statuses.sorted() == [200, 409]
    expect team.get("requests/{id}").text_at("withdrawn_because").to_int() == statuses.find(200)
  })
}
