// The home page, and each team's page, which has its upload form and its latest datasets.
import markup
import server/http { IfSignedIn, Request, Response, SignedIn }
import server/verbs { Verbs }
import ./access
import ./browser
import ./details { Details }
import ./state { database }

const home_route = "GET /"
const team_route = "GET /teams/:team/upload"
pub const browser_routes: List<Text> = [home_route, team_route]

pub fn add_routes(edit router: http.Router<Text>) {
  router.read(home_route, home)
  router.read(team_route, upload_page)
}

fn home(visitor: IfSignedIn<Text>, request: Request) -> Response {
  caller = visitor.caller else return browser.respond("Sign in", browser.sign_in_form)
  var links = List<Html>()
  for (id, team) in database.read(request, state => state.teams_of(caller.id)) {
    links.push("<li><a href='/teams/{id}/upload'>{team.name}</a></li>")
  }

  browser.respond_signed_in(
    "Your teams",
    "<ul>{links}</ul><p>A team's lead can add you by your id, {caller.id}.</p>",
  )
}

fn upload_page(caller: SignedIn<Text>, request: Request, team: Str) -> Response {
  database.read(request, state => {
    viewer = access.viewer_for(state, caller, team)
    latest = details.latest(state, viewer)
    browser.respond_signed_in(state.team(viewer).name, """
      <form method="post" action="/teams/{team}/datasets" enctype="multipart/form-data">
        <label>Name <input name="name" required></label>
        <label>Kind <select name="kind">
          <option value="bedding">Bedding</option>
          <option value="joint">Joints</option>
          <option value="fold_axis">Fold axes</option>
        </select></label>
        <label>Grid spacing in degrees
          <input name="spacing" type="number" min="1" max="90" value="5" required></label>
        <label>CSV with dip_direction and dip columns
          <input name="file" type="file" required></label>
        <button>Contour</button>
      </form>
      <h2>Latest datasets</h2>
      <table>
        <tr><th>Name</th><th>Kind</th><th>Readings</th><th>Spacing</th><th>Status</th><th></th></tr>
        {latest.map(dataset => row(team, dataset))}
      </table>
      <p><a href="/teams/{team}/upload">Refresh</a> · <a href="/">Your teams</a></p>
      """)
  })
}

fn row(team_id: Str, dataset: Details) -> Html {
  var links: Html = ""
  if dataset.status is :done {
    links = """
      <a href="/teams/{team_id}/datasets/{dataset.id}/view">Net</a>
      <a href="/teams/{team_id}/datasets/{dataset.id}/grid.csv">Grid</a>
      <a href="/teams/{team_id}/datasets/{dataset.id}/levels.csv">Levels</a>
      """
  }

  warning = if dataset.coarse_grid { " (Coarse grid)" } else { "" }
  """
    <tr>
      <td>{dataset.name}</td><td>{dataset.kind.name}</td><td>{dataset.reading_count}</td>
      <td>{dataset.spacing}°{warning}</td><td>{dataset.status.name}</td><td>{links}</td>
    </tr>
    """
}
