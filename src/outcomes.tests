import json
import server/scenarios { day, wait }
import ./manifests { Withholding }
import ./numbers { max_number }
import ./samples { range }
import ./scenes {
  Parcel, Team, affected_requests, answering_parcel, loose_page, open_case, short_parcel,
  with_server,
}

with scenarios

fn pages_in(team: Team, id: Str, kind: Str) -> List<Range> {
  json.decode<List<Range>>(team.get("requests/{id}").json_at("ledger.{kind}.ranges"))
}

fn withholding(withheld: Range) -> Parcel {
  Parcel { withheld: [Withholding { range: withheld, reason: "Privileged" }] }
}

test "a delivery answers or refuses a request only once it's accepted" {
  with_server(() => {
    team = open_case()
    _ = team.admit(short_parcel(), 0)
    sent = team.ask([range(2, 5), range(5, 7)])
    id = sent.text_at("id")
    expect sent.json_at("ledger.outstanding") == sent.json_at("ledger.asked")
    expect sent.json_at("overdue") == "true"

    expect team.reject(team.upload(answering_parcel())).status() == 200
    delivery = team.upload(answering_parcel())
    expect team.get("requests/{id}").body == sent.body

    expect affected_requests(team.accept(delivery, 1)) == [id]
    expect pages_in(team, id, "answered") == [range(4, 4)]
    expect pages_in(team, id, "refused") == [range(5, 5)]
    expect pages_in(team, id, "outstanding") == [range(2, 3), range(6, 7)]
    expect team.get("requests").json_at("requests.0.ledger")
      == `{"asked":{"count":6},"answered":{"count":1},"refused":{"count":1},`
        + `"outstanding":{"count":4}}`
  })
}

test "a better copy is an answer only while it's in force" {
  with_server(() => {
    team = open_case()
    _ = team.admit(short_parcel(), 0)
    id = team.ask([range(2, 5), range(5, 7)]).text_at("id")
    _ = team.admit(answering_parcel(), 1)

    better = loose_page(2, "The informant is R. Roe.")
    expect affected_requests(team.admit(better, 2, `{"DA-2":1}`)).is_empty()
    expect pages_in(team, id, "outstanding") == [range(2, 3), range(6, 7)]

    expect affected_requests(team.admit(better, 3, `{"DA-2":2}`)) == [id]
    expect pages_in(team, id, "answered") == [range(2, 2), range(4, 4)]

    expect affected_requests(team.admit(loose_page(2, "PAGE WITHHELD"), 4, `{"DA-2":1}`)) == [id]
    expect pages_in(team, id, "outstanding") == [range(2, 3), range(6, 7)]
  })
}

test "a third version affects only the request that the second hadn't answered" {
  with_server(() => {
    team = open_case()
    _ = team.admit(short_parcel(), 0)
    first = team.ask([range(2, 2)]).text_at("id")
    expect affected_requests(team.admit(loose_page(2, "R. ███"), 1, `{"DA-2":2}`)) == [first]

    second = team.ask([range(2, 2)]).text_at("id")
    expect affected_requests(team.admit(loose_page(2, "R. Roe"), 2, `{"DA-2":3}`)) == [second]
  })
}

test "an answer outweighs a refusal, whichever comes first" {
  with_server(() => {
    team = open_case()
    _ = team.admit(short_parcel(), 0)
    id = team.ask([range(3, 4)]).text_at("id")
    expect affected_requests(team.admit(withholding(range(3, 4)), 1)) == [id]
    expect affected_requests(team.admit(loose_page(3, "Page three"), 2)) == [id]
    expect affected_requests(team.admit(withholding(range(3, 4)), 3)).is_empty()
    expect pages_in(team, id, "answered") == [range(3, 3)]
    expect pages_in(team, id, "refused") == [range(4, 4)]
    expect team.get("requests/{id}").json_at("overdue") == "false"
  })
}

test "a request is overdue from midnight in UTC at the end of its due date" {
  with_server(() => {
    team = open_case()
    _ = team.admit(short_parcel(), 0)
    today = time.date(Clock.now())
    id = team.ask([range(3, 3)], due_on: "{today}").text_at("id")
    wait(today.start_of_day() + day - Clock.now() - 1m)
    for is_overdue in ["false", "true"] {
      expect team.get("requests/{id}").json_at("overdue") == is_overdue
      expect team.get("requests").json_at("requests.0.overdue") == is_overdue
      wait(2m)
    }
  })
}

test "a request may ask for every number there is" {
  with_server(() => {
    team = open_case()
    _ = team.admit(Parcel { promised: [range(1, max_number)] }, 0)
    id = team.ask([range(1, max_number)]).text_at("id")
    _ = team.admit(loose_page(500, "Page five hundred"), 1)
    shown = team.get("requests/{id}")
    expect shown.int_at("ledger.answered.count") == 1
    expect shown.int_at("ledger.outstanding.count") == 999_999_999_998
  })
}
