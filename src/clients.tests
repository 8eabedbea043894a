// The people that the scenes are played by.
import json
import server/scenarios { TestClient, anonymous, as_user }

pub fn sign_up(name: Str) -> TestClient {
  as_user(name).with_login(anonymous().post("/join", "name={name}&password={name}+password", :form))
}

pub fn log_in(name: Str) -> TestClient {
  as_user(name)
    .with_login(anonymous().post("/login", "name={name}&password={name}+password", :form))
}

// Returns the new team's path.
pub fn found_team(lead: TestClient) -> Text {
  reply = lead.post("/teams", json.object().put("name", "{lead.name}'s team").finish())
  "/teams/{reply.text_at("id")}"
}

// Puts `joiner` in the team, and returns the path of their membership.
pub fn add_member(lead: TestClient, team: Str, joiner: TestClient, role: Str = "member") -> Text {
  seat = "{team}/members/{joiner.get("/me").text_at("id")}"
  expect lead.put(seat, json.object().put("role", role).finish()).status() == 200
  seat
}
