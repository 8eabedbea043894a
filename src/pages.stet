// Plain pages for a browser: signing in, each team's upload form and latest datasets, a net, and
// refusals.
import error
import json { Json }
import markup
import server/http { IfSignedIn, Request, Response, SignedIn }
import server/page
import server/verbs { Verbs }
import ./access
import ./details { Details }
import ./nets { Options }
import ./picture { Net }
import ./state { State, database }

const datasets_shown = 50

pub fn add_routes(edit router: http.Router<Text>) {
  router.read("GET /", home)
  router.read("GET /teams/:team/upload", upload_page)
  router.read("GET /teams/:team/datasets/:id/view", view_page)
}

// A browser that has posted a form or been refused gets a page, where a program gets JSON.
pub fn is_wanted_by(request: Request) -> Bool {
  preferred = request.accepts(["application/json", "text/html"]) catch _ { return false }
  preferred == "text/html"
}

// These are the forms, the pages and the downloads. The other routes are for programs.
fn is_for_browsers(request: Request) -> Bool {
  match request.route() {
    "/login" | "/logout" | "/" | "/teams/:team/upload" => true
    "/teams/:team/datasets" => request.method == "POST"
    route => route.strip_prefix("/teams/:team/datasets/:id/")
      is some("view" | "net.svg" | "grid.csv" | "levels.csv" | "readings.csv")
  }
}

data Refusal is Json { message: Text }

// Makes the reply to every failure. A page takes its words from the JSON, so it tells no more, and
// has the sentence that the library gives only there for a wrong password.
pub fn refuse(request: Request, failure: error.Error) -> Response {
  coded = http.coded_errors(request, failure)
  if not (is_for_browsers(request) and is_wanted_by(request)) { return coded }

  body = coded.bytes() else panic("it has a body")
  refusal = json.decode<Refusal>(body) catch _ { panic("it has a message") }
  (title, form): (Str, Html) = if coded.status == 401 {
    ("Sign in", sign_in_form)
  } else {
    ("That didn't work", "")
  }

  respond(
    title,
    """
      <p role="alert">{refusal.message}</p>
      {form}
      <p><a href="/">Home</a></p>
      """,
    coded.status,
  )
}

fn respond(title: Str, body: Html, status: u16 = 200) -> Response {
  page.html(status, """
    <!doctype html>
    <html lang="en">
    <meta charset="utf-8">
    <meta name="viewport" content="width=device-width">
    <title>{title}</title>
    <style>
      body \{ font: 16px/1.5 system-ui, sans-serif; max-width: 50rem; margin: 2rem auto }
      label \{ display: block; margin: 0.5rem 0 }
      img \{ max-width: 100% }
      th, td \{ text-align: left; padding: 0.2rem 1rem 0.2rem 0 }
    </style>
    <h1>{title}</h1>
    {body}
    </html>
    """)
}

fn respond_signed_in(title: Str, body: Html, status: u16 = 200) -> Response {
  respond(
    title,
    """
      {body}
      <form method="post" action="/logout"><button>Sign out</button></form>
      """,
    status,
  )
}

const sign_in_form: Html = """
  <form method="post" action="/login">
    <label>Name <input name="name" autocomplete="username" required></label>
    <label>Password <input name="password" type="password" required></label>
    <button>Sign in</button>
  </form>
  """

fn home(visitor: IfSignedIn<Text>, request: Request) -> Response {
  caller = visitor.caller else return respond("Sign in", sign_in_form)
  var links = List<Html>()
  for (id, team) in database.read(request, state => state.teams_of(caller.id)) {
    links.push("<li><a href='/teams/{id}/upload'>{team.name}</a></li>")
  }

  respond_signed_in(
    "Your teams",
    "<ul>{links}</ul><p>A team's lead can add you by your id, {caller.id}.</p>",
  )
}

fn upload_page(caller: SignedIn<Text>, request: Request, team: Str) -> Response {
  database.read(request, state => {
    viewer = access.viewer_for(state, caller, team)
    latest = details.newest(state, viewer, "", datasets_shown).items
    respond_signed_in(state.team(viewer).name, """
      <form method="post" action="/teams/{team}/datasets" enctype="multipart/form-data">
        <label>Name <input name="name" required></label>
        <label>Kind <select name="kind">
          <option value="bedding">Bedding</option>
          <option value="joint">Joints</option>
          <option value="fold_axis">Fold axes</option>
        </select></label>
        <label>Grid spacing in degrees
          <input name="spacing" type="number" min="1" max="90" value="5" required></label>
        <label>CSV with dip_direction and dip columns
          <input name="file" type="file" required></label>
        <button>Contour</button>
      </form>
      <h2>Latest datasets</h2>
      <table>
        <tr><th>Name</th><th>Kind</th><th>Readings</th><th>Spacing</th><th>Status</th><th></th></tr>
        {latest.map(dataset => row(team, dataset))}
      </table>
      <p><a href="/teams/{team}/upload">Refresh</a> · <a href="/">Your teams</a></p>
      """)
  })
}

fn row(team_id: Str, dataset: Details) -> Html {
  var links: Html = ""
  if dataset.status is :done {
    links = """
      <a href="/teams/{team_id}/datasets/{dataset.id}/view">Net</a>
      <a href="/teams/{team_id}/datasets/{dataset.id}/grid.csv">Grid</a>
      <a href="/teams/{team_id}/datasets/{dataset.id}/levels.csv">Levels</a>
      """
  }

  warning = if dataset.coarse_grid { " (Coarse grid)" } else { "" }
  """
    <tr>
      <td>{dataset.name}</td><td>{dataset.kind.name}</td><td>{dataset.reading_count}</td>
      <td>{dataset.spacing}°{warning}</td><td>{dataset.status.name}</td><td>{links}</td>
    </tr>
    """
}

fn view_page(
  caller: SignedIn<Text>,
  request: Request,
  team: Str,
  id: Str,
  options: Options,
) -> Response {
  database.read(request, state => view_for(state, caller, team, id, options))
}

pub fn view_for(
  state: State,
  caller: SignedIn<Text>,
  team: Str,
  id: Str,
  options: Options,
) -> Response {
  viewer = access.viewer_for(state, caller, team)
  shown = nets.nets_of(state, viewer, id, options)
  view_reply(team, id, shown, details.newest(state, viewer, "", datasets_shown).items, options)
}

fn view_reply(team: Str, id: Str, shown: [Net], latest: [Details], options: Options) -> Response {
  title = shown.map(net => net.dataset.name).join(" beside ")
  form: Html = """
    <form method="get" action="/teams/{team}/datasets/{id}/view">
      <label>Interval in sigmas <input name="interval" type="number" min="1" max="100000"
        placeholder="auto" value="{options.interval}"></label>
      <label><input name="dots" type="checkbox" value="1" checked={options.has_dots()}>
        A dot for each reading</label>
      <label>Beside <select name="beside">{beside_choices(shown, latest, options.beside)}</select></label>
      <button>Draw</button>
    </form>
    <p><a href="/teams/{team}/upload">The team's datasets</a> · <a href="/">Your teams</a></p>
    """

  _ = nets.shared_interval(shown, options) catch refusal {
    return respond_signed_in(
      title,
      "<p role='alert'>Not drawn: {refusal.public_message()}.</p>{form}",
      400,
    )
  }

  Options { interval, dots, beside } = options
  address: Url =
    "/teams/{team}/datasets/{id}/net.svg?interval={interval}&dots={dots}&beside={beside}"
  respond_signed_in(title, """
    <img src="{address}" alt="The contoured net of {title}">
    <p><a href="{address}" download="{title}.svg">Download the picture</a></p>
    {form}
    """)
}

fn beside_choices(shown: [Net], latest: [Details], beside: Str) -> List<Html> {
  var choices: List<Html> = ["<option value=''>Nothing</option>"]
  for dataset in latest {
    if dataset.status is not :done { continue }
    Details { id, name, spacing, .. } = dataset
    choices.push(choice(id, name, spacing, id == beside))
  }

  // An older one stays chosen, or changing another option would drop it.
  if shown.get(1) is some(net) and not latest.any(dataset => dataset.id == beside) {
    choices.push(choice(beside, net.dataset.name, net.dataset.spacing, true))
  }

  choices
}

fn choice(id: Str, name: Str, spacing: Int, is_chosen: Bool) -> Html {
  "<option value=\"{id}\" selected={is_chosen}>{name}, spacing {spacing}°</option>"
}
