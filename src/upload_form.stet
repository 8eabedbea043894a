// Reads the form that a dataset is uploaded with.
import error
import multipart
import server/http { Request }
import ./dataset { Submission }
import ./grid { Spacing }
import ./orientation { Kind }
import ./readings_file
import ./retries { Attempt }
import ./team { Name }

// Fails with a 400 that names the first bad part. There's an attempt if the request has an
// idempotency key.
pub fn read(request: Request, body: http.Later<multipart.Form>) -> (Submission, Attempt?) {
  key = request.header("idempotency-key")
  request.compute(() => read_parts(body.read(), key))
}

fn read_parts(form: multipart.Form, key: Str?) -> (Submission, Attempt?) {
  name = error.check_field("name", Name.of(field(form, "name")), "must have 1 to 200 bytes")
  kind = error.check_field(
    "kind",
    Kind.from_name(field(form, "kind")),
    "must be bedding, joint or fold_axis",
  )
  spacing = error.check_field(
    "spacing",
    spacing_of(field(form, "spacing")),
    "must be a whole number from 1 to 90",
  )
  file = error.check_field("file", form.file("file"), "is needed")
  submission = Submission(name, kind, spacing, readings_file.parse(file.content, kind))
  attempt = key.map(sent => Attempt(sent, submission, file.content))
  (submission, attempt)
}

fn field(form: multipart.Form, name: Str) -> Str {
  error.check_field(name, form.fields.get(name), "is needed")
}

fn spacing_of(text: Str) -> Spacing? { Spacing.of(try text.to_int()) }
