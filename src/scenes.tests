// Steps that the scenario tests share. They run the real server on a simulated network, disk and
// clock.
import server/scenarios { TestClient, anonymous, as_user }

// Returns the new member's client and id.
pub fn sign_up(name: Str) -> (TestClient, Text) {
  joined = anonymous().post("/join", "name={name}&password={name}+password", :form)
  (as_user(name).with_login(joined), joined.text_at("id"))
}

// `case` is the case's path.
pub data Team { case: Text, attorney: TestClient, paralegal: TestClient }

pub fn open_case(name: Str = "ann") -> Team {
  (attorney, _) = sign_up(name)
  (paralegal, paralegal_id) = sign_up("{name}-paralegal")
  id = attorney.post("/cases", "\{\"title\":\"{name}'s case\"}").text_at("id")
  team = Team { case: "/cases/{id}", attorney, paralegal }
  team.seat(paralegal_id, "paralegal")
  team
}

pub fn Team.seat(self, member: Str, role: Str) {
  expect @attorney.put("{@case}/team/{member}", "\{\"role\":\"{role}\"}").status() == 204
}
