// Scenes in a browser: signing out, and the pages that show refusals.
import server/scenarios { BrowserClient, Reply, TestClient, anonymous, as_user }
import ./clients { contoured, found_team, sign_up, three_beds, upload }
import ./main

with scenarios

// Ann leads a team, which has one finished dataset.
fn with_net(scene: fn(TestClient, Str, Str)) {
  scenarios.run(main.main, () => {
    ann = sign_up("ann")
    team = found_team(ann)
    scene(ann, team, contoured(ann, team, three_beds))
  })
}

fn in_browser(client: TestClient) -> TestClient {
  client.with_header("accept", "text/html,application/xhtml+xml,application/xml;q=0.9,*/*;q=0.8")
}

fn anns_browser() -> BrowserClient {
  var browser = in_browser(anonymous()).with_cookies()
  expect browser.post("/login", "name=ann&password=ann+password").status() == 200
  expect browser.path == "/"
  browser
}

const sign_out_button = `<form method="post" action="/logout"><button>Sign out</button></form>`

fn has_sign_in_form(page: Reply) -> Bool { page.body.contains(`action="/login"`) }

// Checks that `send` is refused with JSON, and that a browser gets a page that says the same.
// Returns that page.
fn refused(client: TestClient, status: Int, send: fn(TestClient) -> Reply) -> Reply {
  (plain, page) = (send(client.with_header("accept", "*/*")), send(in_browser(client)))
  expect plain.status() == status and plain.header("content-type") == "application/json"
  expect page.status() == status and page.header("content-type").starts_with("text/html")
  expect page.contains(plain.text_at("message")) and page.body.contains(`<a href="/">`)
  expect has_sign_in_form(page) == (status == 401)
  page
}

test "the button on each page signs out just that browser" {
  with_net((ann, team, dataset) => {
    var first = anns_browser(), second = anns_browser()
    for path in ["/", "{team}/upload", "{dataset}/view"] {
      expect first.get(path).body.contains(sign_out_button)
    }

    old_cookie = as_user("ann").with_header("cookie", "s={first.cookie("s") else ""}")
    expect old_cookie.get("/me").status() == 200
    ended = first.post("/logout", "")
    expect ended.status() == 200 and has_sign_in_form(ended) and first.path == "/"
    expect old_cookie.get("/me").status() == 401 and second.get("/me").status() == 200
    expect ann.post("/logout", "").status() == 204
  })
}

test "a browser's mistakes get pages, and an outsider's says nothing of the team" {
  with_net((ann, team, dataset) => {
    expect refused(anonymous(), 401, it => it.post("/login", "name=ann&password=not+hers", :form))
      .contains("those details don't match an account")
    _ = refused(anonymous(), 401, it => it.get("{dataset}/view"))
    expect refused(ann, 400, it => upload(it, team, "dip_direction,dip\n120,95\n"))
      .contains("line 2 needs a dip direction of 0 to 360 and a dip of 0 to 90")

    (bob, made_up) = (sign_up("bob"), "0".repeat(32))
    expect refused(bob, 404, it => it.get("{dataset}/view")).body
      == refused(bob, 404, it => it.get("/teams/{made_up}/datasets/{made_up}/view")).body
  })
}
