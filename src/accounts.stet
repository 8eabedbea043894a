// Signing up, logging in and logging out.
import error
import server/http { Anyone, NoLimit, Request, Response, SignedIn }
import server/members
import server/verbs { Verbs }
import ./browser
import ./state { database }

const login_route = "POST /login"
const logout_route = "POST /logout"
pub const browser_routes: List<Text> = [login_route, logout_route]

pub fn add_routes(edit router: http.Router<Text>) {
  router.write(logout_route, log_out)
  router.read("GET /me", show_account)

  // These hash a password, so they get a longer time limit.
  router.with(members.slow, group => {
    group.write("POST /join", join)
    group.write(login_route, log_in)
  })
}

// server/members limits these two itself.
fn join(_: Anyone<NoLimit>, request: Request) -> Response {
  members.sign_up_by_name(request, database)
}

fn log_in(_: Anyone<NoLimit>, request: Request) -> Response {
  wants_page = browser.wants_page(request)
  members.log_in(request, members.login_in(request, "name"), database, (_, member) => {
    if wants_page { http.redirect("/") } else { member.to_response() }
  })
}

fn log_out(caller: SignedIn<Text>, request: Request) -> Response {
  reply = if browser.wants_page(request) { http.redirect("/") } else { http.empty(204) }
  members.log_out(request, caller, database, reply)
}

fn show_account(caller: SignedIn<Text>) -> Response {
  error.found(database.members().get(caller.id)).to_response()
}
