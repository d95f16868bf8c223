import server/scenarios { kill, start }
import ./samples { range }
import ./scenes { Parcel, open_case, parcel, sheets, with_server }

with scenarios

test "each text under a stamp is kept once, and outlasts a crash" {
  with_server(() => {
    team = open_case()
    ids = ["blue car", "red car", "blue car", "blue  car"].map(text => team.upload(parcel(1, [
      text,
    ])))

    kill()
    start([])
    expect team.get("deliveries").int_at("deliveries.size") == 4
    history = team.get("pages/da1")
    expect history.int_at("versions.size") == 3
    expect history.text_at("versions.2.delivery") == ids[3]
    expect team.get("pages/DA-1/versions/1").text_at("text") == "blue car"
    expect team.get("pages/DA-1/versions/2").text_at("text") == "red car"
    expect team.get("pages/DA-1/versions/4").status() == 404
    expect team.get("pages/DA-2").status() == 404
  })
}

test "a bad upload is refused whole, and the reply names the field" {
  with_server(() => {
    team = open_case()
    good = json.encode(Parcel { promised: [range(1, 9)], pages: sheets(2, ["a", "b"]) })
    for (stamp, slip, field) in [
      ("DA-000003", "DA-3x", "pages[1].stamp"),
      ("DA-000009", "PD-9", "promised[0]"),
    ] {
      reply = team.paralegal.post("{team.case}/deliveries", good.replace(stamp, slip))
      expect reply.status() == 400 and reply.text_at("field") == field
    }

    expect team.get("deliveries").int_at("deliveries.size") == 0
  })
}

test "a page opens by its stamp, with any separator that it can be uploaded with" {
  with_server(() => {
    team = open_case()
    _ = team.upload(parcel(7, ["blue car"]))
    for separator in ["", "%20", "-", "_", ".", "%2F"] {
      expect team.get("pages/DA{separator}7").status() == 200
      expect team.get("pages/DA{separator}7/versions/1").text_at("text") == "blue car"
    }

    expect team.get("pages/DA-7A").status() == 404
  })
}
