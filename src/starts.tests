import tasks
import server/scenarios { Reply, power_loss, start }
import ./manifests { IndexEntry, Withholding }
import ./samples { range }
import ./scenes { Parcel, Sheet, Team, loose_page, open_case, sheets, sign_up, with_server }
import ./wanted { Wanted }

with scenarios

fn starts_in(reply: Reply) -> List<Text> {
  expect reply.status() == 200
  json.decode<List<Text>>(reply.json_at("starts"))
}

test "starts are kept in order of stamp, and a later one replaces its series' earlier one" {
  with_server(() => {
    team = open_case()
    expect starts_in(team.set_start("PD-3")) == ["PD-000003"]
    expect starts_in(team.set_start("DA-101")) == ["DA-000101", "PD-000003"]
    expect starts_in(team.set_start("da 46")) == ["DA-000046", "PD-000003"]
    expect starts_in(team.set_start("PD-999999999999")) == ["DA-000046", "PD-999999999999"]
    expect starts_in(team.set_start("2")) == ["000002", "DA-000046", "PD-999999999999"]
    expect starts_in(team.set_start("PD-1")) == ["000002", "DA-000046"]

    power_loss()
    start([])
    expect starts_in(team.paralegal.get("{team.case}/ledger")) == ["000002", "DA-000046"]
    expect starts_in(scenes.open_alone(team.attorney).get("ledger")).is_empty()
  })
}

test "a start needs an attorney, and a number of 1 or more" {
  with_server(() => {
    team = open_case()
    body = `{"stamp":"DA-101"}`
    expect team.paralegal.post("{team.case}/starts", body).status() == 403
    expect sign_up("bo").0.post("{team.case}/starts", body).status() == 404
    for bad in ["DA-0", "DA"] {
      refused = team.set_start(bad)
      expect refused.status() == 400 and refused.text_at("field") == "stamp"
    }

    expect starts_in(team.get("ledger")).is_empty()
  })
}

test "100 series may have a start at once" {
  with_server(() => {
    team = open_case()
    for i in 0..100 { expect team.set_start("S{i}-5").status() == 200 }
    refused = team.set_start("DA-5")
    expect refused.status() == 409 and refused.text_at("error") == "case_full"
    expect starts_in(team.set_start("DA-1")).size == 100
    expect starts_in(team.set_start("S7-9")).has("S7-000009")
    expect starts_in(team.set_start("S8-1")).size == 99
    expect starts_in(team.set_start("DA-5")).has("DA-000005")
  })
}

test "starts that are set at the same time are all kept, as far as there's room" {
  set_time_limit(2m)
  with_server(() => {
    team = open_case()
    for i in 0..98 { expect team.set_start("S{i}-5").status() == 200 }
    statuses = simulate(only: [], () => tasks.map_index(3, i => team.set_start("T{i}-5").status()))
    expect statuses.sorted() == [200, 200, 409]

    kept = starts_in(team.get("ledger"))
    for i, status in statuses { expect kept.has("T{i}-000005") == (status == 200) }
  })
}

test "of two starts for a series at the same time one is kept, and another series' isn't lost" {
  with_server(() => {
    team = open_case()
    sent = ["DA-5", "DA-9", "PD-3"]
    statuses = simulate(only: [], () => tasks.map_index(3, i => team.set_start(sent[i]).status()))
    expect statuses == [200, 200, 200]
    expect starts_in(team.get("ledger")) is ["DA-000005" | "DA-000009", "PD-000003"]
  })
}

// Our part begins at DA-101, and the index also lists a co-defendant's pages.
fn shared_parcel() -> Parcel {
  Parcel {
    promised: [range(101, 106)],
    withheld: [Withholding { range: range(104, 104), reason: "Informant" }],
    index: [
      IndexEntry { range: range(41, 50), title: "Co-defendant's interview" },
      IndexEntry { range: range(101, 106), title: "Police report" },
    ],
    pages: sheets(101, ["blue car", "red bus", "signed"]),
  }
}

fn open_shared_case() -> Team {
  team = open_case()
  _ = team.admit(shared_parcel(), 0)
  team
}

fn describe(pages: Range, count: Int) -> Text {
  expect count == pages.span().size()
  "{pages.first.series} {pages.first.number}-{pages.last.number}"
}

fn list_in(reply: Reply) -> List<Text> {
  json.decode<List<Wanted>>(reply.json_at("to_request"))
    .map(item => "{describe(item.range, item.count)} {item.reason.name}")
}

data Owed is Json { range: Range, count: Int, reason: Text, status: Text }

fn owed_to(team: Team) -> List<Text> {
  json.decode<List<Owed>>(team.get("owed").json_at("owed"))
    .map(item => "{describe(item.range, item.count)} {item.reason}: {item.status}")
}

const our_list: List<Text> = ["DA 104-104 withheld", "DA 105-106 missing"]

test "a start takes pages off the list to request, and leaves the ledger and the audit alone" {
  with_server(() => {
    team = open_case()
    id = team.admit(shared_parcel(), 0).text_at("delivery.id")
    audit = team.get("deliveries/{id}")
    expect audit.int_at("findings.gaps.count") == 90
    expect starts_in(team.set_start("DA-101")) == ["DA-000101"]
    if each(false, true) {
      power_loss()
      start([])
    }

    ledger = team.get("ledger")
    expect starts_in(ledger) == ["DA-000101"] and list_in(ledger) == our_list
    expect owed_to(team) == our_list.map(item => "{item}: not_asked")
    expect ledger.int_at("revision") == 1
    expect ["received", "withheld", "missing"].map(kind => ledger.int_at("ledger.{kind}.count"))
      == [3, 1, 2]
    expect team.get("deliveries/{id}").body == audit.body
  })
}

test "a range is cut at the start, and is whole again once that's taken away" {
  with_server(() => {
    team = open_shared_case()
    (ledger, owed) = (team.get("ledger"), team.get("owed"))
    expect list_in(ledger)[..3] == ["DA 1-40 gap", "DA 41-50 indexed", "DA 51-100 gap"]
    expect list_in(ledger)[3..] == our_list

    _ = team.set_start("DA-101")
    expect starts_in(team.set_start("da 46")) == ["DA-000046"]
    expect list_in(team.get("ledger")) == ["DA 46-50 indexed", "DA 51-100 gap"] + our_list
    expect starts_in(team.set_start("DA-1")).is_empty()
    expect team.get("ledger").body == ledger.body and team.get("owed").body == owed.body
  })
}

test "an acceptance's list goes by each series' own start" {
  with_server(() => {
    team = open_shared_case()
    _ = team.set_start("DA-101")
    promised = [range(109, 109), range(3, 3, "PD")]
    pages = promised.map(page => Sheet { stamp: page.first, text: "A {page.first.series} memo" })
    ours = our_list + ["DA 107-108 gap"]
    expect list_in(team.admit(Parcel { promised, pages }, 1)) == ours + ["PD 1-2 gap"]
    expect starts_in(team.set_start("PD-3")) == ["DA-000101", "PD-000003"]
    expect list_in(team.get("ledger")) == ours
  })
}

test "a request that's already recorded keeps its pages below a start, though they aren't owed" {
  with_server(() => {
    team = open_shared_case()
    sent = team.ask([range(99, 100), range(105, 105)])
    expect sent.int_at("ledger.outstanding.count") == 3
    _ = team.set_start("DA-101")
    expect team.get("requests/{sent.text_at("id")}").body == sent.body
    expect owed_to(team) == [
      "DA 104-104 withheld: not_asked",
      "DA 105-105 missing: overdue",
      "DA 106-106 missing: not_asked",
    ]

    refused = team.ask([range(100, 100)])
    expect refused.status() == 409 and refused.text_at("error") == "not_owed"

    _ = team.set_start("DA-1")
    expect owed_to(team)[3] == "DA 99-100 gap: overdue"
    expect team.get("owed").text_at("owed.3.request") == sent.text_at("id")
  })
}

test "a page that we hold below a start can be opened, cited and asked for again" {
  with_server(() => {
    team = open_shared_case()
    _ = team.set_start("DA-101")
    expect list_in(team.admit(loose_page(7, "Page seven"), 1)) == our_list
    expect team.get("pages/DA-7/versions/1").text_at("text") == "Page seven"
    expect team.note(`[{"stamp":"DA-7"}]`).status() == 201
    expect team.ask([range(7, 7)]).status() == 201
    expect owed_to(team)
      == ["DA 7-7 better_copy: overdue"] + our_list.map(item => "{item}: not_asked")
  })
}

test "a start may be set before its series has come" {
  with_server(() => {
    team = open_case()
    expect starts_in(team.set_start("DA-501")) == ["DA-000501"]
    expect list_in(team.get("ledger")).is_empty()
    expect list_in(team.admit(loose_page(503, "blue car"), 0)) == ["DA 501-502 gap"]
  })
}

test "a promised page that hasn't come is still owed below a start" {
  with_server(() => {
    team = open_shared_case()
    log = Parcel { withheld: [Withholding { range: range(106, 108), reason: "Work product" }] }
    _ = team.admit(log, 1)
    _ = team.set_start("DA-200")
    promised: List<Text> = ["DA 104-104 withheld", "DA 105-105 missing", "DA 106-106 withheld"]
    expect list_in(team.get("ledger")) == promised
    expect owed_to(team) == promised.map(item => "{item}: not_asked")
    expect team.ask([range(104, 106)]).status() == 201
    expect team.ask([range(106, 107)]).text_at("error") == "not_owed"

    // So is one that's promised after the start was set.
    expect list_in(team.admit(Parcel { promised: [range(45, 46)] }, 2))
      == ["DA 45-46 missing"] + promised
  })
}

// Posts the body while the start DA-101 is being set. Returns the reply, and what `watched` showed
// just after the start was saved.
fn race_with_start(team: Team, path: Str, body: Str, watched: Str) -> (Reply, Reply) {
  attorney = team.attorney.with_header("idempotency-key", "race")
  replies = simulate(only: [], () => tasks.map_index(2, i => {
    if i == 1 { return attorney.post("{team.case}/{path}", body) }
    expect team.set_start("DA-101").status() == 200
    team.get(watched)
  }))

  (replies[1], replies[0])
}

test "a request that's overtaken by a start is refused" {
  with_server(() => {
    body = scenes.request_body([range(100, 100)])
    (reply, seen) = race_with_start(open_shared_case(), "requests", body, watched: "requests")
    if seen.int_at("requests.size") == 0 {
      expect reply.text_at("error") == "not_owed"
    } else {
      expect reply.status() == 201
    }
  })
}

test "an acceptance that's overtaken by a start goes by it" {
  with_server(() => {
    team = open_case()
    path = "deliveries/{team.upload(shared_parcel())}/accept"
    (report, seen) = race_with_start(team, path, `{"revision":0}`, watched: "ledger")
    expect report.status() == 200
    if seen.int_at("revision") == 0 { expect list_in(report) == our_list }
  })
}
