// The page that shows a net, with a form for its options.
import markup
import server/http { Request, Response, SignedIn }
import server/verbs { Verbs }
import ./access
import ./browser
import ./details { Details }
import ./nets { Options }
import ./picture { Net }
import ./state { database }

const view_route = "GET /teams/:team/datasets/:id/view"
pub const browser_routes: List<Text> = [view_route]

pub fn add_routes(edit router: http.Router<Text>) { router.read(view_route, show) }

fn show(
  caller: SignedIn<Text>,
  request: Request,
  team: Str,
  id: Str,
  options: Options,
) -> Response {
  database.read(request, state => {
    viewer = access.viewer_for(state, caller, team)
    shown = nets.nets_of(state, viewer, id, options)

    // The form can't send a bad `dots`, so that's a plain refusal, and comes before a bad interval.
    has_dots = options.read_dots()
    choices = beside_choices(shown, details.latest(state, viewer), options.beside)
    form = options_form(team, id, options.interval, has_dots, choices)
    page_of(team, id, shown, options, form)
  })
}

// If the interval is refused, the page has the reason in place of the picture.
fn page_of(team: Str, id: Str, shown: [Net], options: Options, form: Html) -> Response {
  title = shown.map(net => net.dataset.name).join(" beside ")
  _ = nets.shared_interval(shown, options) catch refusal {
    return browser.respond_signed_in(
      title,
      "<p role='alert'>Not drawn: {refusal.public_message()}.</p>{form}",
      400,
    )
  }

  Options { interval, dots, beside } = options
  address: Url =
    "/teams/{team}/datasets/{id}/net.svg?interval={interval}&dots={dots}&beside={beside}"
  browser.respond_signed_in(title, """
    <img src="{address}" alt="The contoured net of {title}">
    <p><a href="{address}" download="{title}.svg">Download the picture</a></p>
    {form}
    """)
}

fn options_form(team: Str, id: Str, interval: Str, has_dots: Bool, choices: List<Html>) -> Html {
  """
    <form method="get" action="/teams/{team}/datasets/{id}/view">
      <label>Interval in sigmas <input name="interval" type="number" min="1" max="100000"
        placeholder="auto" value="{interval}"></label>
      <label><input name="dots" type="checkbox" value="1" checked={has_dots}>
        A dot for each reading</label>
      <label>Beside <select name="beside">{choices}</select></label>
      <button>Draw</button>
    </form>
    <p><a href="/teams/{team}/upload">The team's datasets</a> · <a href="/">Your teams</a></p>
    """
}

fn beside_choices(shown: [Net], latest: [Details], beside: Str) -> List<Html> {
  var choices: List<Html> = ["<option value=''>Nothing</option>"]
  for dataset in latest {
    if dataset.status is not :done { continue }
    Details { id, name, spacing, .. } = dataset
    choices.push(choice(id, name, spacing, id == beside))
  }

  // An older one stays chosen, or changing another option would drop it.
  if shown.get(1) is some(net) and not latest.any(dataset => dataset.id == beside) {
    choices.push(choice(beside, net.dataset.name, net.dataset.spacing, true))
  }

  choices
}

fn choice(id: Str, name: Str, spacing: Int, is_chosen: Bool) -> Html {
  "<option value=\"{id}\" selected={is_chosen}>{name}, spacing {spacing}°</option>"
}
