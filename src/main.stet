// A service that contours mapping teams' orientation data. NOTES.md lists the rules that it keeps.
import cores
import settings
import system
import server/auth
import server/config
import server/http
import server/jobs
import server/members
import server/private_rows
import server/saved_state
import server/saved_state_disk
import ./access
import ./accounts
import ./catalog
import ./datasets
import ./downloads
import ./kamb
import ./net_page
import ./nets
import ./pages
import ./privacy
import ./receipts
import ./refusals
import ./results
import ./state { database }
import ./tablets
import ./tally
import ./team_code { TeamCode }
import ./teams
import ./workers

// A team's rows can only be read for one of its members, or by the job that contours them.
claim never uses private_rows.read_as except [
  access.viewer_for,
  access.writer_for,
  access.input_for,
]

// A route could get hold of a waiting job, and `input_for` doesn't ask whose it is.
claim never uses access.input_for except [workers.contour]

// No route or job founds a team, unless the code that it was sent has been admitted.
claim before state.State.found_team(_, _, _, _) inside teams.create {
  TeamCode.admits returned true
}

// No route or job can queue a job, except by submitting or correcting a dataset. Their claims say
// when they do.
claim never uses jobs.Queue.add except [catalog.queue_job]
claim never uses catalog.queue_job except [catalog.submit, catalog.correct]

// Nothing is counted outside a job.
claim never uses tally.Tally.new except [workers.contour]
claim never uses kamb.Circle.holds except [workers.count_batch]

fn add_routes(edit router: http.Router<Text>) {
  accounts.add_routes(edit router)
  teams.add_routes(edit router)
  datasets.add_routes(edit router)
  results.add_routes(edit router)
  downloads.add_routes(edit router)
  nets.add_routes(edit router)
  tablets.add_routes(edit router)
  pages.add_routes(edit router)
  net_page.add_routes(edit router)
  workers.start(edit router)
  receipts.start_expiring(edit router)
  router.health("/healthz", () => true)
}

// The forms, the pages and the downloads, whose refusals a browser is shown as pages. A group's
// `with_errors` wouldn't do, since it never sees a 401, a 413 or a 5xx.
const browser_routes: List<Text> = accounts.browser_routes
  + datasets.browser_routes
  + downloads.browser_routes
  + nets.browser_routes
  + pages.browser_routes
  + net_page.browser_routes

fn sign_in(request: http.SignInRequest) -> auth.SignIn<Text> {
  members.identify_caller(request, database.members())
}

// HOSTS lists the names that the server answers to, DATA is the folder for its data, and TEAM_CODE
// is what it asks of anyone who founds a team.
fn main() {
  system.private_file_modes()  // so that this machine's other users can't read what it saves
  host = settings.host("HOST") else "127.0.0.1"
  port = settings.port("PORT") else 8080
  team_code = TeamCode.from_settings()
  http_config = http.Config { max_body: 65_536, logged_params: ["team", "id"] }

  store_options = saved_state.Options {
    // A session is a cookie, so that a browser can post the upload form and follow download links.
    members: members.Options { token_transport: :cookie },
    idempotency_key_ttl: receipts.key_lifetime,
  }

  // Check the settings first, since opening the data may upgrade it, and that can't be undone.
  http_config.validate(host)
  with saved_state.Store = saved_state_disk.open(database, store_options),
      workers.Counting = workers.new_queue(),
      settings.Given = settings.give(team_code) {
    cores.each(config.core_count(port), _ => {
      http.serve(
        host,
        port,
        http_config,
        sign_in,
        (request, failure) => refusals.refuse(request, failure, browser_routes),
        add_routes,
        store: database.upkeep(),
      )
    })
  }
}
