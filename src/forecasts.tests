import tasks
import server/scenarios
import ./samples { range }
import ./scenes { affected_requests, loose_page, open_case, short_parcel, with_server }

test "an acceptance that races with requests lists just those that it answers" with scenarios {
  with_server(() => {
    team = open_case()
    _ = team.admit(short_parcel(), 0)
    delivery = team.upload(loose_page(4, "Page four"))
    replies = simulate(only: [], () => tasks.map_index(3, i => {
      if i == 0 { team.accept(delivery, 1) } else { team.ask([range(4, 4)]) }
    }))

    ids = replies[1..].map(reply => reply.text_at("id")).sorted()
    answered = ids.filter(id => team.get("requests/{id}").int_at("ledger.answered.count") == 1)
    expect affected_requests(replies[0]) == answered
  })
}
