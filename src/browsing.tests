// Scenes in a browser: signing in and out, and the pages that show refusals.
import server/scenarios { BrowserClient, Reply, TestClient, anonymous, as_user, set_disk_fault }
import ./clients { await_done, contoured, id_of, in_browser, sign_up, three_beds, under, upload }
import ./replies { values_after }
import ./scenes { with_server, with_team }

with scenarios

// Ann leads a team, which has one finished dataset.
fn with_net(scene: fn(TestClient, Str, Str)) {
  with_team((ann, team) => scene(ann, team, contoured(ann, team, three_beds)))
}

fn anns_browser() -> BrowserClient {
  var browser = in_browser(anonymous()).with_cookies()
  expect browser.post("/login", "name=ann&password=ann+password").status() == 200
  expect browser.path == "/"
  browser
}

const sign_out_button = `<form method="post" action="/logout"><button>Sign out</button></form>`

fn has_sign_in_form(page: Reply) -> Bool { page.body.contains(`action="/login"`) }

// Checks that `send` is refused with JSON, and that a browser gets a page that says the same.
// Returns that page.
fn refused(client: TestClient, status: Int, send: fn(TestClient) -> Reply) -> Reply {
  (plain, page) = (send(client.with_header("accept", "*/*")), send(in_browser(client)))
  expect plain.status() == status and plain.header("content-type") == "application/json"
  expect page.status() == status and page.header("content-type").starts_with("text/html")
  expect page.contains(plain.text_at("message")) and page.body.contains(`<a href="/">`)
  expect has_sign_in_form(page) == (status == 401)
  page
}

test "a browser signs in, posts the upload form, and is shown the download" {
  with_server(() => {
    ann = sign_up("ann")
    team = "/teams/{ann.post("/teams", `{"name":"<Moine>"}`).text_at("id")}"
    var browser = anonymous().with_header("accept", "text/html,*/*;q=0.8").with_cookies()
    expect browser.get("/").contains(`action="/login"`)
    expect browser.post("/login", "name=ann&password=ann+password").contains("{team}/upload")

    posted = upload(ann.with_header("accept", "text/html,*/*;q=0.8"), team, three_beds)
    expect posted.status() == 303 and posted.header("location") == "{team}/upload"
    dataset = "{team}/datasets/{ann.get("{team}/datasets").text_at("datasets.0.id")}"
    await_done(ann, dataset)
    shown = browser.get("{team}/upload").body
    expect shown.contains("<h1>&lt;Moine&gt;</h1>") and shown.contains("{dataset}/grid.csv")

    // Another site's form can't use the cookie.
    expect browser.post_cross_site("/logout", "").status() == 403
  })
}

test "the button on each page signs out just that browser" {
  with_net((ann, team, dataset) => {
    var first = anns_browser(), second = anns_browser()
    for path in ["/", "{team}/upload", "{dataset}/view"] {
      expect first.get(path).body.contains(sign_out_button)
    }

    old_cookie = as_user("ann").with_header("cookie", "s={first.cookie("s") else ""}")
    expect old_cookie.get("/me").status() == 200
    ended = first.post("/logout", "")
    expect ended.status() == 200 and has_sign_in_form(ended) and first.path == "/"
    expect old_cookie.get("/me").status() == 401 and second.get("/me").status() == 200
    expect ann.post("/logout", "").status() == 204
  })
}

test "a browser's mistakes get pages, and an outsider's says nothing of the team" {
  with_net((ann, team, dataset) => {
    expect refused(anonymous(), 401, it => it.post("/login", "name=ann&password=not+hers", :form))
      .contains("those details don't match an account")
    _ = refused(anonymous(), 401, it => it.get("{dataset}/view"))
    expect refused(ann, 400, it => upload(it, team, "dip_direction,dip\n120,95\n"))
      .contains("line 2 needs a dip direction of 0 to 360 and a dip of 0 to 90")

    (bob, made_up) = (sign_up("bob"), "0".repeat(32))
    expect refused(bob, 404, it => it.get("{dataset}/view")).body
      == refused(bob, 404, it => it.get("/teams/{made_up}/datasets/{made_up}/view")).body
  })
}

// This finds a new page or download by itself, so long as a page links to it.
test "every page has the button, and no link is a dead end for anyone" {
  with_net((ann, team, dataset) => {
    bob = sign_up("bob")
    var paths: List<Text> = ["/", "{dataset}/readings.csv", "{dataset}/view?interval=0"], next = 0
    while next < paths.size {
      path = copy paths[next]
      next += 1
      shown = in_browser(ann).get(path)
      if shown.header("content-type").starts_with("text/html") {
        expect shown.body.contains(sign_out_button)
        expect path == "/" or shown.body.contains(`<a href="/">`)
        for link in values_after(shown.body, `href="`) { paths.push_unique(link) }
      }

      if path == "/" { continue }
      _ = refused(anonymous(), 401, it => it.get(path))
      made_up = path.replace(id_of(team), "0".repeat(32)).replace(id_of(dataset), "1".repeat(32))
      expect refused(bob, 404, it => it.get(path)).body
        == refused(bob, 404, it => it.get(made_up)).body
    }

    for part in ["view", "grid.csv", "levels.csv", "net.svg"] {
      expect paths.any(path => path.cut('?').0 == "{dataset}/{part}")
    }
  })
}

test "a form's refusal is a page, whichever check makes it" {
  with_net((ann, team, dataset) => {
    _ = refused(anonymous(), 400, it => it.post("/login", "name=ann", :form))
    _ = refused(anonymous(), 413, it => it.post("/login", "x".repeat(70_000), :form))
    _ = refused(anonymous(), 401, it => it.post("/logout", "", :form))
    _ = refused(
      ann.with_header("origin", "https://other.example"),
      403,
      it => it.post("/logout", ""),
    )
    _ = refused(ann, 400, it => it.get("{dataset}/view?dots=yes"))

    _ = refused(anonymous(), 401, it => upload(it, team, three_beds))
    _ = refused(sign_up("bob"), 404, it => upload(it, team, three_beds))
    _ = refused(ann, 400, it => upload(it, team, three_beds, spacing: "0"))

    script = under("u1", ann)
    expect upload(script, team, three_beds).status() == 201
    _ = refused(script, 409, it => upload(it, team, three_beds, kind: "joint"))

    set_disk_fault(:full)
    _ = refused(ann, 507, it => upload(it, team, three_beds))
  })
}

test "a net's page shows a bad interval above its form, but bad dots are refused first" {
  with_net((ann, _, dataset) => {
    options_form = `<form method="get"`
    for client in [ann, in_browser(ann)] {
      page = client.get("{dataset}/view?interval=0")
      expect page.status() == 400
      for part in ["Not drawn", options_form, sign_out_button] { expect page.body.contains(part) }
    }

    path = "{dataset}/view?interval=0&dots=yes"
    expect ann.get(path).text_at("message") == "dots must be 1, or empty"
    expect not refused(ann, 400, it => it.get(path)).body.contains(options_form)
  })
}

test "a HEAD is refused as its GET is" {
  with_net((_, team, dataset) => {
    stranger = in_browser(anonymous())
    for path in ["{team}/upload", "{dataset}/grid.csv", "{team}/datasets"] {
      expect stranger.call("HEAD", path, "").header("content-type")
        == stranger.get(path).header("content-type")
    }
  })
}

test "the routes for programs refuse with JSON, even in a browser" {
  with_net((_, team, dataset) => {
    for path in ["/me", "/teams", "{team}/datasets", dataset, "{dataset}/result", "/nowhere"] {
      expect in_browser(anonymous()).get(path).body == anonymous().get(path).body
    }
  })
}
