// These tests break each rule in `State.rules` on purpose. The routes never do, so nothing else
// would notice if a rule were weakened or removed.
import ./forecasts { Forecast }
import ./samples { range, stamp }

fn add_case(edit state: State, id: Str, opened_by: Str) {
  state.cases.put(id, Private(id, Case {
    title: "State v. Doe",
    opened_by,
    opened_at: Moment.epoch(),
  }))
}

fn add_delivery(edit state: State, id: Str) {
  delivery = Delivery {
    title: "Production",
    uploaded_by: "pat",
    uploaded_at: Moment.epoch(),
    entry_count: 0,
  }

  state.deliveries.put(("doe", id), Private("doe", delivery))
}

fn add_note(edit state: State, id: Int, version: Version = 1) {
  note = Note {
    text: "Check",
    cites: [Page { stamp: stamp(1), version }],
    author: "ann",
    written_at: Moment.epoch(),
  }

  state.notes.put(("doe", "{id}"), Private("doe", note))
}

fn add_request(edit state: State, id: Str, asked: Range) {
  day = time.date(Moment.epoch())
  sent = SentRequest { ranges: [asked], sent_on: day, due_on: day, revision: 0 }
  state.requests.put(("doe", id), Private("doe", sent))
}

// Returns whether the rules let `user_id` make this edit, starting from the case "doe", where Ann
// is the attorney and Pat the paralegal.
fn is_allowed(user_id: Str, make_edit: fn(edit State)) -> Bool {
  var before = State {}
  add_case(edit before, "doe", "ann")
  before.seats.put(("doe", "ann"), :attorney)
  before.seats.put(("doe", "pat"), :paralegal)
  before.texts.put(("doe", stamp(1), 1), Private("doe", "blue car"))
  add_delivery(edit before, "old")
  refresh(edit before, "first")
  before.revisions.put(("doe", 1), Private("doe", "first"))
  before.adoptions.put(("doe", stamp(1), 1), Private("doe", 1))
  add_note(edit before, 0, version: 1)
  add_request(edit before, "sent", range(1, 1))
  before.withdrawals.put(("doe", "mistaken"), Private("doe", "Wrong pages"))
  before.starts.put("doe", Private("doe", Starts {}.after_setting(stamp(5))))
  var after = copy before, tx = saved_state.fake_tx(user_id, Moment.epoch())
  make_edit(edit after)
  saved_state.run_rules(before, after, edit tx)
  tx.broken_rule is none
}

test "a case is never changed or removed" {
  expect not is_allowed("ann", state => state.cases.remove("doe"))
  expect not is_allowed("ann", state => add_case(edit state, "doe", "bo"))
}

test "a member opens at most 10,000 cases" {
  expect is_allowed("ann", state => for i in 1..10_000 { add_case(edit state, "{i}", "ann") })
  expect not is_allowed("ann", state => for i in 0..10_000 { add_case(edit state, "{i}", "ann") })
}

test "only an attorney changes the team" {
  user = each("ann", "pat", "bo")
  expect is_allowed(user, state => state.seats.put(("doe", "pat"), :attorney)) == (user == "ann")
}

test "an attorney can't leave a case or step down, and whoever opens one seats only themselves" {
  expect not is_allowed("ann", state => state.seats.remove(("doe", "ann")))
  expect not is_allowed("ann", state => state.seats.put(("doe", "ann"), :paralegal))
  expect not is_allowed("bo", state => state.seats.put(("roe", "bo"), :attorney))

  seated = each("bo", "bo pat")
  expect is_allowed("bo", state => {
    add_case(edit state, "roe", "bo")
    for member in seated.words() { state.seats.put(("roe", member), :attorney) }
  }) == (seated == "bo")
}

type Addition = delivery | manifest | origin | text | note

fn add(edit state: State, addition: Addition) {
  match addition {
    :delivery => add_delivery(edit state, "new")
    :manifest => {
      manifest = Manifest { promised: [], withheld: [], index: [], scans: [] }
      state.manifests.put(("doe", "new"), Private("doe", manifest))
    }
    :origin => {
      origin = Origin { version: 1, delivery: "new" }
      state.origins.put(("doe", stamp(2), [0; 32]), Private("doe", origin))
    }
    :text => state.texts.put(("doe", stamp(2), 1), Private("doe", "signed"))
    :note => add_note(edit state, 1)
  }
}

test "only its team adds to a case" {
  (user, addition) = (each("ann", "pat", "bo", ""), each(Addition.all))
  expect is_allowed(user, state => add(edit state, addition)) == (user == "ann" or user == "pat")
}

fn refresh(edit state: State, id: Str, edition: Int = fingerprints.edition) {
  state.refreshed.put(("doe", id, edition), Private("doe", Map()))
}

test "only its team or an upgrade gives a delivery fingerprints, and only once" {
  user = each("ann", "pat", "bo", "")
  expect is_allowed(user, state => refresh(edit state, "new")) == (user == "ann" or user == "pat")
  expect is_allowed(user, state => refresh(edit state, "old")) == (user != "bo")
  expect not is_allowed(
    user,
    state => state.refreshed.remove(("doe", "first", fingerprints.edition)),
  )
  expect not is_allowed(user, state => {
    changed: Fingerprints = Map.of_pairs([(Page { stamp: stamp(1), version: 1 }, :blank)])
    state.refreshed.put(("doe", "first", fingerprints.edition), Private("doe", changed))
  })
}

test "an upgrade adds fingerprints of today's edition alone" {
  edition = fingerprints.edition + each(-1, 1)
  expect not is_allowed("", state => refresh(edit state, "old", edition))
}

test "a row that was saved with no edition is out of date" {
  expect in_first_edition(("doe", "old")) is some(("doe", "old", edition))
    and edition < fingerprints.edition
}

test "only an attorney decides a delivery, or records what it reissued" {
  user = each("ann", "pat", "bo", "")
  decision = Decision {
    verdict: :rejected("Mistake"),
    revision: 0,
    attorney: user,
    at: Moment.epoch(),
  }

  expect is_allowed(user, state => state.decisions.put(("doe", "new"), Private("doe", decision)))
    == (user == "ann")
  expect is_allowed(user, state => {
    revise(edit state, 2, adopted_at: 2)
    add_moves(edit state, 2)
  }) == (user == "ann")
}

test "a team has at most 100 members" {
  size = each(100, 101)
  expect is_allowed(
    "ann",
    state => for i in 2..size { state.seats.put(("doe", "{i}"), :paralegal) },
  ) == (size == 100)
}

test "a page's text is never changed or removed" {
  expect is_allowed("pat", state => state.texts.put(("doe", stamp(1), 2), Private("doe", "red")))
  expect not is_allowed(
    "ann",
    state => state.texts.put(("doe", stamp(1), 1), Private("doe", "red")),
  )
  expect not is_allowed("ann", state => state.texts.remove(("doe", stamp(1), 1)))
}

fn revise(edit state: State, revision: Int, adopted_at: Int) {
  state.revisions.put(("doe", revision), Private("doe", "new"))
  state.adopt("doe", stamp(2), adopted_at, 1)
}

fn add_moves(edit state: State, revision: Int) {
  state.moves.put(("doe", revision), Private("doe", List<Move>()))
}

test "the record changes only by its next revision" {
  (revision, adopted_at) = (each(0..=3), each(0..=3))
  expect is_allowed("ann", state => revise(edit state, revision, adopted_at))
    == (revision == 2 and adopted_at == 2)
  expect not is_allowed("ann", state => state.adopt("doe", stamp(2), adopted_at, 1))
  expect not is_allowed("ann", state => add_moves(edit state, revision))
}

test "only an attorney puts a version in force, and nobody rewrites what was in force" {
  user = each("ann", "pat", "bo", "")
  expect is_allowed(user, state => {
    state.revisions.put(("doe", 2), Private("doe", "new"))
    state.adopt("doe", stamp(1), 2, 2)
  }) == (user == "ann")

  expect not is_allowed(user, state => state.adoptions.put(("doe", stamp(1), 1), Private("doe", 2)))
}

test "a note can't be pointed at another version" {
  expect not is_allowed("ann", state => add_note(edit state, 0, version: 2))
}

test "a case has at most 5,000 notes" {
  size = each(5_000, 5_001)
  expect is_allowed("ann", state => for i in 1..size { add_note(edit state, i) }) == (size == 5_000)
}

test "only an attorney records a request, and nobody changes or removes one" {
  user = each("ann", "pat", "bo", "")
  expect is_allowed(user, state => add_request(edit state, "new", range(1, 2))) == (user == "ann")
  expect not is_allowed(user, state => add_request(edit state, "sent", range(1, 2)))
  expect not is_allowed(user, state => state.requests.remove(("doe", "sent")))
}

test "only an attorney withdraws a request, and that's final" {
  user = each("ann", "pat", "bo", "")
  reason = Private("doe", Label("Sent twice"))
  expect is_allowed(user, state => state.withdrawals.put(("doe", "sent"), reason))
    == (user == "ann")
  expect not is_allowed(user, state => state.withdrawals.put(("doe", "mistaken"), reason))
  expect not is_allowed(user, state => state.withdrawals.remove(("doe", "mistaken")))
}

test "only an attorney sets a start or takes it away" {
  user = each("ann", "pat", "bo", "")
  moved = Starts {}.after_setting(stamp(9))
  expect is_allowed(user, state => state.starts.put("doe", Private("doe", moved)))
    == (user == "ann")
  expect is_allowed(user, state => state.starts.remove("doe")) == (user == "ann")
  expect not is_allowed(user, state => state.starts.put("roe", Private("roe", moved)))
}

// This tests forecasts.stet. It's here because only this module can make a State.
test "a request may be recorded or withdrawn between the forecast and the acceptance" {
  var state = State {}
  state.set_role("doe", "ann", :attorney)
  viewer = access.writer_for(state, saved_state.fake_tx("ann", Moment.epoch()), "doe")
  add_request(edit state, "a", range(1, 1))
  add_request(edit state, "b", range(1, 1))
  forecast = Forecast.of(state, viewer, Map.of_pairs([(stamp(1), 1)]), [range(2, 2)])

  state.withdrawals.insert(("doe", "a"), Private("doe", "Sent twice"))
  add_request(edit state, "c", range(1, 1))
  add_request(edit state, "d", range(2, 3))
  add_request(edit state, "e", range(3, 3))
  expect forecast.affected_requests(state, viewer) == ["b", "c", "d"]
}
