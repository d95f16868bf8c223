// These tests run the real server on a simulated network, disk and clock. For more steps, see
// `stet doc SCENARIO-TESTS.restarts SCENARIO-TESTS.did SCENARIO-TESTS.services`.
import json { Json }
import tasks
import server/access_test { Customer }
import server/request_search
import server/scenarios {
  Reply, TestClient, anonymous, as_user, day, kill, power_loss, start, wait,
}
import server/two_worlds

import ./manifests { Withholding }
import ./model { Choice, Errand, Leaf, Pick, Run, Step, Wording }
import ./model_counts { Small }
import ./samples { range }
import ./scenes { Parcel, Team, open_case, parcel, sign_up, with_server }

test "a case needs a title" with scenarios {
  with_server(() => {
    (ann, _) = sign_up("ann")
    expect ann.post("/cases", `{"title":"State v. Doe"}`).text_at("title") == "State v. Doe"
    expect ann.post("/cases", `{"title":" "}`).status() == 400
  })
}

test "an attorney seats and removes colleagues, and a case always keeps one" with scenarios {
  with_server(() => {
    team = open_case()
    ann_id = team.attorney.get("{team.case}/team").text_at("team.0.id")
    (bo, bo_id) = sign_up("bo")
    expect bo.get("{team.case}/team").status() == 404
    expect team.paralegal.put("{team.case}/team/{bo_id}", `{"role":"attorney"}`).status() == 403
    expect team.attorney.put("{team.case}/team/{ann_id}", `{"role":"paralegal"}`).status() == 409
    expect team.attorney.delete("{team.case}/team/{ann_id}").status() == 409
    expect team.attorney.delete("{team.case}/team/{bo_id}").status() == 404

    team.seat(bo_id, "attorney")
    expect bo.get("/cases").text_at("cases.0.role") == "attorney"
    expect bo.get("{team.case}/team").int_at("team.size") == 3

    // The two attorneys remove each other at the same time.
    statuses = simulate(only: [], () => tasks.map_index(2, i => {
      if i == 0 {
        bo.delete("{team.case}/team/{ann_id}").status()
      } else {
        team.attorney.delete("{team.case}/team/{bo_id}").status()
      }
    }))

    expect statuses.sorted() == [204, 404]
  })
}

test "a member's list of cases goes on to a second page" with scenarios {
  with_server(() => {
    (ann, _) = sign_up("ann")
    ids = List.filled_by(101, _ => ann.post("/cases", `{"title":"State v. Doe"}`).text_at("id"))
    first = ann.get("/cases")
    expect first.int_at("cases.size") == 100
    second = ann.get("/cases?from={first.text_at("next")}")
    expect second.int_at("cases.size") == 1 and second.text_at("cases.0.id") == ids[100]
  })
}

type Steps = List<Step> where it.size <= 8

test "the service agrees with a plain model" (steps: Steps) with scenarios {
  set_time_limit(5m)
  with_server(() => model.compare(open_case(), steps))
}

// Some of a reissue's pages. One with no wording of its own copies the old page with its number.
data Part { pages: List<(Small, Wording?)> where 1 <= it.size <= 2, choice: Choice, ruling: Pick }
type Parts = List<Part> where it.size <= 8

// The steps above seldom reissue a page and then rule on it. Here DA is reissued as PD.
test "the service agrees with the model on a document that's reissued" (parts: Parts)
    with scenarios {
  set_time_limit(5m)
  original = Step {
    promised: [],
    withheld: [],
    indexed: [Run { series: :da, one_end: 1, other_end: 4 }],
    leaves: List.filled_by(4, i => Leaf { series: :da, number: i + 1, wording: :blue }),
    cites: [0, 1, 2, 3],
    choice: :accept_newest,
    ruling: 0,
  }

  steps = parts.map(part => {
    leaves = part.pages.map(((number, wording)) => {
      Leaf { series: :pd, number, wording: wording else Wording.copied(number, false) }
    })

    Step { ..original, indexed: [], leaves, cites: [], choice: part.choice, ruling: part.ruling }
  })

  with_server(() => model.compare(open_case(), [original] + steps))
}

// A short delivery under DA. Each of its pages has one of three texts.
data Answer {
  pages: List<(Small, Pick)> where it.size <= 2,
  withheld: Run?,
  start: Small?,
  errand: Errand?,
  ruling: Pick,
}

type Answers = List<Answer> where it.size <= 8

// The steps above seldom change one requested page several times, and nothing else.
test "the service agrees with the model on pages that are chased" (answers: Answers)
    with scenarios {
  set_time_limit(5m)
  whole = Run { series: :da, one_end: 1, other_end: 4 }
  original = Step {
    promised: [whole, Run { ..whole, series: :pd }],
    withheld: [],
    indexed: [],
    leaves: List.filled_by(3, i => Leaf { series: :da, number: i + 1, wording: :blue }),
    cites: [],
    choice: :accept_newest,
    ruling: 0,
  }

  asking = Step { ..original, errands: [:ask(whole, whole, true)] }
  wordings: [Wording] = [:blue, :red, :green]
  steps = answers.map(answer => {
    leaves = answer.pages.map(((number, pick)) => Leaf {
      series: :da,
      number,
      wording: wordings[pick % 3],
    })

    var step = Step { ..original, leaves, ruling: answer.ruling }
    if answer.withheld is some(run) { step.withheld = [run] }
    if answer.start is some(number) { step.start = (:da, number) }
    if answer.errand is some(errand) { step.errands = [errand] }
    step
  })

  with_server(() => model.compare(open_case(), [original, asking] + steps))
}

// Uploads and accepts a replacement, under idempotency keys. Returns whether both were
// acknowledged.
fn replace_page(team: Team) -> Bool {
  body = json.encode(parcel(1, ["red car"]))
  uploaded =
    team.paralegal.with_header("idempotency-key", "upload").post("{team.case}/deliveries", body)
  if uploaded.end is not :status(201) { return false }

  path = "{team.case}/deliveries/{uploaded.text_at("id")}/accept"
  attorney = team.attorney.with_header("idempotency-key", "accept")
  attorney.post(path, `{"revision":1,"rulings":{"DA-1":2}}`).end is :status(200)
}

test "whatever fails, a replacement is saved whole and once, and the earlier text stays"
    with scenarios {
  set_time_limit(5m)
  with_server(() => {
    team = open_case()
    _ = team.admit(parcel(1, ["blue car"]), 0)
    note = team.note(`[{"stamp":"DA-1"}]`).text_at("id")
    was_acknowledged = simulate(() => replace_page(team))

    revision = team.get("ledger").int_at("revision")
    expect team.get("pages/DA-1").int_at("in_force") == revision
    if was_acknowledged { expect revision == 2 }

    expect replace_page(team)
    power_loss()
    start([])
    expect team.get("deliveries").int_at("deliveries.size") == 2
    expect team.get("pages/DA-1/versions/2").text_at("text") == "red car"
    expect team.get("notes/{note}").text_at("pages.0.text") == "blue car"
    expect team.get("notes/{note}").int_at("note.cites.0.replaced_by") == 2
  })
}

test "whatever fails, a request is saved whole and once" with scenarios {
  set_time_limit(5m)
  with_server(() => {
    team = open_case()
    _ = team.admit(scenes.short_parcel(), 0)
    attorney = team.attorney.with_header("idempotency-key", "ask")
    body = scenes.request_body([range(2, 7)])
    first = simulate(() => attorney.post("{team.case}/requests", body))

    power_loss()
    start([])
    if first.end is :status(201) {
      expect team.get("requests/{first.text_at("id")}").body == first.body
    }

    expect attorney.post("{team.case}/requests", body).status() == 201
    expect team.get("requests").int_at("requests.size") == 1
    expect team.get("requests").int_at("requests.0.ledger.outstanding.count") == 6
  })
}

// A customer is one case's team. The next three tests find each route by themselves. If one of them
// can't make a request work, send that route one here.
fn set_up_customer(name: Str) -> Customer {
  team = open_case(name)
  (spare, spare_id) = sign_up("{name}-spare")
  team.seat(spare_id, "attorney")
  ids = ["blue car", "bus", "red car"].map(seen => {
    withholding = Withholding { range: range(2, 2), reason: "It names {name}" }
    team.upload(Parcel { ..parcel(1, ["{name} saw a {seen}"]), withheld: [withholding] })
  })

  expect team.note(`[{"stamp":"DA-1","version":1}]`, "Ask {name}").status() == 201
  _ = team.get("pages/DA-1")
  _ = team.get("pages/DA-1/versions/1")
  expect team.accept(ids[0], 0).status() == 200
  expect team.reject(ids[1]).status() == 200
  requests = List.filled_by(2, _ => team.ask([range(1, 2)]).text_at("id"))
  expect team.withdraw(requests[0], "{name} sent it twice").status() == 200
  _ = team.get("requests/{requests[0]}")

  // It's spelled as it's shown, or a reply with the caller's own stamp would pass for a leak.
  expect team.set_start("{name.upper_ascii()}-000005").status() == 200
  Customer {
    people: [team.attorney, team.paralegal],
    refused: [
      (team.paralegal, "PUT DELETE /cases/:case/team/*"),
      (team.paralegal, "POST /cases/:case/deliveries/:id/*"),
      (team.paralegal, "POST /cases/:case/requests/*"),
      (team.paralegal, "POST /cases/:case/starts"),
    ],
    leavers: [(spare, team.attorney.new_request("DELETE", "{team.case}/team/{spare_id}", ""))],
  }
}

// This fails if one customer can see or change another's data (`stet doc ACCESS-TEST`).
test "each route keeps customers apart" with scenarios {
  set_time_limit(5m)

  // Whoever has been given a member's id may seat them.
  access_test.run(with_server, set_up_customer, [
    :shared_input("PUT /cases/:case/team/:member", "member"),
  ])
}

// This sends thousands of generated requests, and fails if one breaks a rule in state.stet, causes
// a panic or gets a 500 (`stet doc ACCESS-TEST.searching`).
test "no sequence of requests breaks a rule" (seed: request_search.Seed) with scenarios {
  request_search.run(with_server, seed, set_up_customer)
}

// This runs in two worlds, and Ann opens her case in only one. Then Bo and a guest try every
// route, and the test fails if they're sent anything different (`stet doc HIDDEN-DATA.testing`).
test "nobody else can tell that Ann has a case" with scenarios {
  set_time_limit(5m)
  two_worlds.run(with_server, worlds => {
    // Every id in the scene is tried in every input of every route, so the scene has to be small.
    (ann, bo) = (sign_up("ann").0, sign_up("bo").0)
    opened = worlds.secretly(
      owner: ann,
      outsiders: [bo, anonymous()],
      () => ann.post("/cases", `{"title":"State v. Doe"}`),
    )

    _ = bo.post("/cases/{opened.text_at("id")}/deliveries/1/accept", `{"revision":0}`)
    _ = bo.post("/cases/{opened.text_at("id")}/requests", scenes.request_body([range(1, 1)]))
    _ = bo.post("/cases/{opened.text_at("id")}/starts", `{"stamp":"DA-2"}`)
  })
}

// Bo has a case with the same stamp, so a version's number, a conflict, a revision or a reissue
// that looked beyond his own case would give hers away.
test "nobody else can tell what's in Ann's case, or who is on its team" with scenarios {
  set_time_limit(5m)
  two_worlds.run(with_server, worlds => {
    (ann, (bo, _), (_, cy_id)) = (sign_up("ann").0, sign_up("bo"), sign_up("cy"))
    (hers, his) = (scenes.open_alone(ann), scenes.open_alone(bo))
    _ = worlds.secretly(owner: ann, outsiders: [bo], () => {
      hers.seat(cy_id, "paralegal")
      _ = hers.admit(parcel(1, ["blue car", "signed"]), 0)
      expect hers.ask([range(1, 2)]).status() == 201
      expect hers.set_start("DA-9").status() == 200
      hers.note(`[{"stamp":"DA-1"}]`)
    })

    _ = his.admit(parcel(1, ["signed"]), 0)
    _ = his.get("pages/DA-1/versions/1")
    _ = his.ask([range(1, 2)])
    _ = his.set_start("PD-2")
  })
}
