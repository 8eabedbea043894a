// The people that the scenes are played by.
import json
import multipart
import server/scenarios { Checkpoint, Reply, TestClient, anonymous, as_user, becomes_true }

pub fn sign_up(name: Str) -> TestClient {
  as_user(name).with_login(anonymous().post("/join", "name={name}&password={name}+password", :form))
}

pub fn log_in(name: Str) -> TestClient {
  as_user(name)
    .with_login(anonymous().post("/login", "name={name}&password={name}+password", :form))
}

pub fn under(key: Str, client: TestClient) -> TestClient {
  client.with_header("idempotency-key", key)
}

pub fn in_browser(client: TestClient) -> TestClient {
  client.with_header("accept", "text/html,application/xhtml+xml,application/xml;q=0.9,*/*;q=0.8")
}

// Returns the new team's path.
pub fn found_team(lead: TestClient) -> Text {
  reply = lead.post("/teams", json.object().put("name", "{lead.name}'s team").finish())
  "/teams/{reply.text_at("id")}"
}

// Puts `joiner` in the team, and returns the path of their membership.
pub fn add_member(lead: TestClient, team: Str, joiner: TestClient, role: Str = "member") -> Text {
  seat = "{team}/members/{joiner.get("/me").text_at("id")}"
  expect lead.put(seat, json.object().put("role", role).finish()).status() == 200
  seat
}

// Posts the upload form, as a browser does.
pub fn upload(
  member: TestClient,
  team: Str,
  file: Str,
  spacing: Str = "30",
  kind: Str = "bedding",
  name: Str? = none,
) -> Reply {
  usual_name = "{member.name}'s outcrop"
  post_form(member, team, [
    :field("name", name else usual_name),
    :field("kind", kind),
    :field("spacing", spacing),
    :file("file", "outcrop.csv", "text/csv", file),
  ])
}

// Each form gets a boundary of its own.
pub fn post_form(member: TestClient, team: Str, parts: [multipart.Part]) -> Reply {
  form = multipart.encode(parts) catch _ { panic("these parts can be encoded") }
  member.with_header("content-type", form.content_type)
    .call_with_bytes("POST", "{team}/datasets", form.body)
}

// Returns the path of the dataset that a submission made.
pub fn path_of(team: Str, submitted: Reply) -> Text { "{team}/datasets/{submitted.text_at("id")}" }

pub fn id_of(path: Str) -> Text { path.cut_last('/').1 else panic("it ends in an id") }

pub fn await_done(member: TestClient, dataset: Str) {
  expect becomes_true(15m, () => member.get(dataset).text_at("status") == "done")
}

// Uploads a file, waits for it to be contoured, and returns the dataset's path.
pub fn contoured(
  member: TestClient,
  team: Str,
  file: Str,
  spacing: Str = "30",
  kind: Str = "bedding",
) -> Text {
  dataset = path_of(team, upload(member, team, file, spacing, kind))
  await_done(member, dataset)
  dataset
}

pub fn jobs_run(since: Checkpoint) -> Int {
  since.log_lines().count(line => line.contains("contoured"))
}

// Returns a file that has each row so many times.
pub fn file_of(rows: [(Int, Str)]) -> Text {
  "dip_direction,dip\n" + rows.map(((times, row)) => "{row}\n".repeat(times)).join("")
}

pub const three_beds = "dip_direction,dip\n90,30\n100,35\n270,80\n"

pub fn create_key(lead: TestClient, team: Str) -> Reply {
  body = json.object().put("label", "{lead.name}'s tablet").put("password", "{lead.name} password")
  lead.post("{team}/keys", body.finish())
}

pub fn tablet_with(name: Str, key: Reply) -> TestClient {
  as_user("{name}-tablet").with_header("authorization", "Bearer {key.text_at("key")}")
}

// Sends the same readings as `three_beds` has.
pub fn end_day(tablet: TestClient, last_dip: Int = 80) -> Reply {
  beds = [(90, 30), (100, 35), (270, last_dip)].map(((direction, dip)) => {
    json.object().put("dip_direction", direction).put("dip", dip).finish()
  })

  tablet.post(
    "/tablet/datasets",
    """
      \{"name":"{tablet.name}'s day","kind":"bedding","spacing":30,"readings":[{beds.join(",")}]}
      """,
  )
}
