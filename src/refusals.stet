// The reply to every failure in the service, which is JSON or a page.
import error
import json { Json }
import markup
import server/http { Request, Response }
import ./browser

data Refusal is Json { message: Text }

// A page takes its words from the JSON, so it tells no more, and has the sentence that the library
// gives only there for a wrong password.
pub fn refuse(request: Request, failure: error.Error, browser_routes: [Text]) -> Response {
  coded = http.coded_errors(request, failure)
  if not (browser_routes.has(route_of(request)) and browser.wants_page(request)) { return coded }

  body = coded.bytes() else panic("it has a body")
  refusal = json.decode<Refusal>(body) catch _ { panic("it has a message") }
  (title, form): (Str, Html) = if coded.status == 401 {
    ("Sign in", browser.sign_in_form)
  } else {
    ("That didn't work", "")
  }

  browser.respond(
    title,
    """
      <p role="alert">{refusal.message}</p>
      {form}
      <p><a href="/">Home</a></p>
      """,
    coded.status,
  )
}

// Returns the request's route as it was added. A GET's route also answers HEAD.
fn route_of(request: Request) -> Text {
  if request.method == "HEAD" {
    "GET {request.route()}"
  } else {
    "{request.method} {request.route()}"
  }
}
