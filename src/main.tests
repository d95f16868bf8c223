// These tests run the real server on a simulated network, disk and clock. For more steps, see
// `stet doc SCENARIO-TESTS.restarts SCENARIO-TESTS.did SCENARIO-TESTS.services`.
import tasks
import server/access_test { Customer }
import server/request_search
import server/scenarios { Reply, TestClient, anonymous, as_user, day, kill, start, wait }

// Pass any settings that the server needs here.
fn with_server(scenario: fn()) { scenarios.run(main, scenario) }

fn sign_up(name: Str) -> TestClient {
  as_user(name).with_login(anonymous().post("/join", "name={name}&password={name}+password", :form))
}

fn log_in(name: Str) -> TestClient {
  as_user(name)
    .with_login(anonymous().post("/login", "name={name}&password={name}+password", :form))
}

test "a case needs a title" with scenarios {
  with_server(() => {
    ann = sign_up("ann")
    expect ann.post("/cases", `{"title":"State v. Doe"}`).text_at("title") == "State v. Doe"
    expect ann.post("/cases", `{"title":" "}`).status() == 400
  })
}

// Creates one customer, which here is a single member. Add a person for each role. The next three
// tests find each route by themselves, including any that you add. If one of them can't make a
// request work, send that route one here.
fn set_up_customer(name: Str) -> Customer {
  (owner, spare) = (sign_up(name), log_in(name))
  Customer { people: [owner], leavers: [(spare, spare.new_request("POST", "/logout", ""))] }
}

// This fails if one customer can see or change another's data (`stet doc ACCESS-TEST`).
test "each route keeps customers apart" with scenarios {
  set_time_limit(5m)
  access_test.run(with_server, set_up_customer)
}

// This sends thousands of generated requests, and fails if one breaks a rule in state.stet, causes
// a panic or gets a 500 (`stet doc ACCESS-TEST.searching`).
test "no sequence of requests breaks a rule" (seed: request_search.Seed) with scenarios {
  request_search.run(with_server, seed, set_up_customer)
}
