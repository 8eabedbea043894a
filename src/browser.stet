// How a browser is told from a program, and the frame that every page is sent in.
import markup
import server/http { Request, Response }
import server/page

// A browser that has posted a form or been refused gets a page, where a program gets JSON.
pub fn wants_page(request: Request) -> Bool {
  preferred = request.accepts(["application/json", "text/html"]) catch _ { return false }
  preferred == "text/html"
}

pub fn respond(title: Str, body: Html, status: u16 = 200) -> Response {
  page.html(status, """
    <!doctype html>
    <html lang="en">
    <meta charset="utf-8">
    <meta name="viewport" content="width=device-width">
    <title>{title}</title>
    <style>
      body \{ font: 16px/1.5 system-ui, sans-serif; max-width: 50rem; margin: 2rem auto }
      label \{ display: block; margin: 0.5rem 0 }
      img \{ max-width: 100% }
      th, td \{ text-align: left; padding: 0.2rem 1rem 0.2rem 0 }
    </style>
    <h1>{title}</h1>
    {body}
    </html>
    """)
}

pub fn respond_signed_in(title: Str, body: Html, status: u16 = 200) -> Response {
  respond(
    title,
    """
      {body}
      <form method="post" action="/logout"><button>Sign out</button></form>
      """,
    status,
  )
}

pub const sign_in_form: Html = """
  <form method="post" action="/login">
    <label>Name <input name="name" autocomplete="username" required></label>
    <label>Password <input name="password" type="password" required></label>
    <button>Sign in</button>
  </form>
  """
