// The reply to every failure in the service, which is JSON or a page.
import error
import json { Json }
import markup
import server/http { Request, Response }
import ./browser

// These are the forms, the pages and the downloads. The other routes are for programs.
fn is_for_browsers(request: Request) -> Bool {
  match request.route() {
    "/login" | "/logout" | "/" | "/teams/:team/upload" => true
    "/teams/:team/datasets" => request.method == "POST"
    route => route.strip_prefix("/teams/:team/datasets/:id/")
      is some("view" | "net.svg" | "grid.csv" | "levels.csv" | "readings.csv")
  }
}

data Refusal is Json { message: Text }

// A page takes its words from the JSON, so it tells no more, and has the sentence that the library
// gives only there for a wrong password.
pub fn refuse(request: Request, failure: error.Error) -> Response {
  coded = http.coded_errors(request, failure)
  if not (is_for_browsers(request) and browser.wants_page(request)) { return coded }

  body = coded.bytes() else panic("it has a body")
  refusal = json.decode<Refusal>(body) catch _ { panic("it has a message") }
  (title, form): (Str, Html) = if coded.status == 401 {
    ("Sign in", browser.sign_in_form)
  } else {
    ("That didn't work", "")
  }

  browser.respond(
    title,
    """
      <p role="alert">{refusal.message}</p>
      {form}
      <p><a href="/">Home</a></p>
      """,
    coded.status,
  )
}
