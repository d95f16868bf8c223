import tasks
import server/scenarios { Reply, power_loss, start }
import ./scenes { open_case, sign_up, with_server }

with scenarios

fn starts_in(reply: Reply) -> List<Text> {
  expect reply.status() == 200
  json.decode<List<Text>>(reply.json_at("starts"))
}

test "starts are kept in order of stamp, and a later one replaces its series' earlier one" {
  with_server(() => {
    team = open_case()
    expect starts_in(team.set_start("PD-3")) == ["PD-000003"]
    expect starts_in(team.set_start("DA-101")) == ["DA-000101", "PD-000003"]
    expect starts_in(team.set_start("da 46")) == ["DA-000046", "PD-000003"]
    expect starts_in(team.set_start("PD-999999999999")) == ["DA-000046", "PD-999999999999"]
    expect starts_in(team.set_start("2")) == ["000002", "DA-000046", "PD-999999999999"]
    expect starts_in(team.set_start("PD-1")) == ["000002", "DA-000046"]

    power_loss()
    start([])
    expect starts_in(team.paralegal.get("{team.case}/ledger")) == ["000002", "DA-000046"]
    expect starts_in(scenes.open_alone(team.attorney).get("ledger")).is_empty()
  })
}

test "a start needs an attorney, and a number of 1 or more" {
  with_server(() => {
    team = open_case()
    body = `{"stamp":"DA-101"}`
    expect team.paralegal.post("{team.case}/starts", body).status() == 403
    expect sign_up("bo").0.post("{team.case}/starts", body).status() == 404
    for bad in ["DA-0", "DA"] {
      refused = team.set_start(bad)
      expect refused.status() == 400 and refused.text_at("field") == "stamp"
    }

    expect starts_in(team.get("ledger")).is_empty()
  })
}

test "100 series may have a start at once" {
  with_server(() => {
    team = open_case()
    for i in 0..100 { expect team.set_start("S{i}-5").status() == 200 }
    refused = team.set_start("DA-5")
    expect refused.status() == 409 and refused.text_at("error") == "case_full"
    expect starts_in(team.set_start("DA-1")).size == 100
    expect starts_in(team.set_start("S7-9")).has("S7-000009")
    expect starts_in(team.set_start("S8-1")).size == 99
    expect starts_in(team.set_start("DA-5")).has("DA-000005")
  })
}

test "starts that are set at the same time are all kept, as far as there's room" {
  set_time_limit(2m)
  with_server(() => {
    team = open_case()
    for i in 0..98 { expect team.set_start("S{i}-5").status() == 200 }
    statuses = simulate(only: [], () => tasks.map_index(3, i => team.set_start("T{i}-5").status()))
    expect statuses.sorted() == [200, 200, 409]

    kept = starts_in(team.get("ledger"))
    for i, status in statuses { expect kept.has("T{i}-000005") == (status == 200) }
  })
}
