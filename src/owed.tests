import server/scenarios { Reply, power_loss, start }
import ./manifests { IndexEntry }
import ./numbers { max_number }
import ./samples { range, stamp }
import ./scenes {
  Parcel, Sheet, Team, affected_requests, answering_parcel, loose_page, open_case, short_parcel,
  sign_up, with_server,
}

with scenarios

fn read_list(team: Team, query: Str = "") -> OwedList {
  reply = team.paralegal.get("{team.case}/owed?{query}")
  expect reply.status() == 200 and not reply.contains("null")
  json.decode_strict<OwedList>(reply.body)
}

// A case that has accepted delivery A. It has a short name for each id.
data Story { team: Team, names: Map<Text, Text> }

fn Story.new() -> Story {
  team = open_case()
  id = team.admit(short_parcel(), 0).text_at("delivery.id")
  Story { team, names: Map.of_pairs([(id, "A")]) }
}

fn Story.name(edit self, name: Str, sent: Reply) -> Text {
  @names[sent.text_at("id")] = name
  sent.text_at("id")
}

fn Story.lines(self, query: Str = "") -> List<Text> {
  read_list(@team, query).owed.map(item => {
    expect item.count == item.range.span().size()
    var line = "{item.range.first.number}-{item.range.last.number} {item.reason.name}"
    if item.document is some(title) { line += ", {title}" }
    if item.withheld_because is some(reason) { line += ", for {reason}" }
    if item.promised_by is some(id) { line += ", by {@names[id]}" }
    line += ": {item.status.name}"
    if item.request is some(id) { line += " in {@names[id]}" }
    line
  })
}

test "each range that's owed says what it is, and whether it was asked for" {
  with_server(() => {
    var story = Story()
    expect story.lines() == [
      "3-3 withheld, Police report, for Informant, by A: not_asked",
      "4-4 missing, Police report, by A: not_asked",
      "5-6 missing, Lab report, by A: not_asked",
      "7-8 gap: not_asked",
      "9-9 indexed, Photo log: not_asked",
    ]

    _ = story.name("R", story.team.ask([range(2, 5), range(5, 7)]))
    lines = story.lines()
    expect lines == [
      "2-2 better_copy, Police report, for Informant, by A: overdue in R",
      "3-3 withheld, Police report, for Informant, by A: overdue in R",
      "4-4 missing, Police report, by A: overdue in R",
      "5-6 missing, Lab report, by A: overdue in R",
      "7-7 gap: overdue in R",
      "8-8 gap: not_asked",
      "9-9 indexed, Photo log: not_asked",
    ]

    expect story.lines("status=not_asked") == lines[5..]
    expect story.lines("status=overdue") == lines[..5]
    expect story.lines("status=outstanding").is_empty()
    expect story.team.get("owed?status=answered").status() == 400
    expect sign_up("bo").0.get("{story.team.case}/owed").status() == 404
  })
}

test "a page that we hold is owed whenever its request is unanswered" {
  with_server(() => {
    var story = Story()
    _ = story.name("R", story.team.ask([range(2, 5), range(5, 7)]))
    _ = story.team.admit(answering_parcel(), 1)
    lines = story.lines()
    expect lines[..4] == [
      "2-2 better_copy, Police report, for Informant, by A: overdue in R",
      "3-3 withheld, Police report, for Informant, by A: overdue in R",
      "5-5 withheld, Lab report, for Work product, by A: refused in R",
      "6-6 missing, Lab report, by A: overdue in R",
    ]

    better = loose_page(2, "The informant is R. Roe.")
    _ = story.team.admit(better, 2, `{"DA-2":1}`)
    expect story.lines() == lines
    _ = story.team.admit(better, 3, `{"DA-2":2}`)
    expect story.lines() == lines[1..]
    _ = story.team.admit(loose_page(2, "PAGE WITHHELD"), 4, `{"DA-2":1}`)
    expect story.lines() == lines
  })
}

test "a page goes by its latest request, until that's withdrawn" {
  with_server(() => {
    var story = Story()
    team = copy story.team
    first = story.name("R", team.ask([range(2, 5), range(5, 7)]))
    _ = team.admit(answering_parcel(), 1)
    before = story.lines()

    second = story.name("S", team.ask([range(5, 6)], "2020-02-03", "2999-01-01"))
    expect team.get("requests/{second}").int_at("ledger.outstanding.count") == 2
    expect team.get("requests/{second}").json_at("overdue") == "false"
    expect team.get("requests/{first}").json_at("ledger.refused.ranges.0")
      == json.encode(range(5, 5))
    expect story.lines()[2..4] == [
      "5-5 withheld, Lab report, for Work product, by A: outstanding in S",
      "6-6 missing, Lab report, by A: outstanding in S",
    ]

    expect team.withdraw(second).status() == 200
    expect story.lines() == before
    listed = team.get("requests").body
    power_loss()
    start([])
    expect story.lines() == before and team.get("requests").body == listed
    expect team.withdraw(second).status() == 409
    expect affected_requests(team.admit(loose_page(6, "Page six"), 2)) == [first]
  })
}

test "every number there is may be owed" {
  with_server(() => {
    team = open_case()
    expect team.get("owed").body == `{"owed":[]}`
    _ = team.admit(Parcel { promised: [range(1, max_number)] }, 0)
    expect team.ask([range(1, max_number)]).status() == 201
    _ = team.admit(loose_page(500, "Page five hundred"), 1)
    expect read_list(team).owed.map(item => item.range) == [range(1, 499), range(501, max_number)]
  })
}

fn even_pages(count: Int) -> List<Sheet> {
  List.filled_by(count, i => Sheet { stamp: stamp(2 * i + 2), text: "Page {i}" })
}

test "items come 100 at a time" {
  with_server(() => {
    team = open_case()
    _ = team.admit(Parcel { promised: [range(1, 500)], pages: even_pages(250) }, 0)
    var from = ""
    for (first, size) in [(1, 100), (201, 100), (401, 50)] {
      page = read_list(team, "from={from}")
      expect page.owed.map(item => item.range)
        == List.filled_by(size, i => range(first + 2 * i, first + 2 * i))
      expect (page.next is none) == (size == 50)
      if page.next is some(next) { from = "{next}" }
    }

    expect read_list(team, "from=nonsense") == read_list(team)
  })
}

test "the hundredth item is whole, and there's a next only if another has the status" {
  with_server(() => {
    team = open_case()
    index = [range(199, 200), range(201, 202)].map(part => IndexEntry { range: part, title: "Log" })
    _ = team.admit(Parcel { promised: [range(1, 210)], index, pages: even_pages(99) }, 0)
    id = team.ask([range(203, 210)]).text_at("id")
    first = read_list(team)
    expect first.owed[99].range == range(199, 202) and first.next == stamp(203)
    expect read_list(team, "status=not_asked") == OwedList { owed: first.owed }
    expect read_list(team, "status=overdue").owed.map(item => item.request) == [some(id)]
    expect read_list(team, "from=DA-205").owed.map(item => item.range) == [range(205, 210)]
  })
}

test "a better copy of a photograph never answers its request" {
  with_server(() => {
    team = open_case()
    _ = team.admit(scenes.parcel(1, [""]), 0)
    expect team.ask([range(1, 1)]).status() == 201
    expect affected_requests(team.admit(loose_page(1, ""), 1)).is_empty()
    expect read_list(team).owed.map(item => (item.range, item.reason, item.status))
      == [(range(1, 1), :better_copy, :overdue)]
  })
}

// It has DA-1 to DA-20 as two documents.
fn index_cut_after(last: Int) -> List<IndexEntry> {
  [
    IndexEntry { range: range(1, last), title: "A" },
    IndexEntry { range: range(last + 1, 20), title: "B" },
  ]
}

test "a corrected index doesn't take pages from an entry that starts later" {
  with_server(() => {
    team = open_case()
    _ = team.admit(Parcel { ..loose_page(1, "alpha"), index: index_cut_after(10) }, 0)
    _ = team.admit(Parcel { index: index_cut_after(12) }, 1)
    expect read_list(team).owed.map(item => (item.range, item.reason, item.document))
      == [(range(2, 10), :indexed, "A"), (range(11, 20), :indexed, "B")]
  })
}
