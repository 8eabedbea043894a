# Shared Contouring Service

This is an HTTP service for structural geologists on a mapping team. You upload the orientations
that you've measured of bedding, joints or fold axes, and it contours them on a lower-hemisphere net
in the background. Your teammates can then see the net, download its grid as a spreadsheet, and
compare two datasets. A field tablet can send in readings by itself.

## Contouring a file

Build the server and start it. It listens at 127.0.0.1:8080 and keeps its data in data/, unless you
set `HOST`, `PORT` or `DATA`.

    stet build
    tmp/main

Your readings go in a CSV file with a header row, and columns named `dip_direction` and `dip`, in
degrees. Fold axes may be headed `trend` and `plunge`. In another terminal, make a small one:

    printf 'dip_direction,dip\n120,30\n115,34\n300,72\n' > /tmp/beds.csv

Then sign up, found a team and upload the file. Its `kind` is `bedding` or `joint`, which are plotted
as poles, or `fold_axis`. Its `spacing` is how far apart the grid's nodes are, from 1 to 90 whole
degrees.

    url=http://127.0.0.1:8080
    id() { cut -d'"' -f4; }
    curl -s -w '\n' -c /tmp/jar $url/join --json '{"name": "ann", "password": "a long password"}'
    team=$url/teams/$(curl -s -b /tmp/jar $url/teams --json '{"name": "Moine"}' | id)
    dataset=$team/datasets/$(curl -s -b /tmp/jar $team/datasets \
      -F name=Ridge -F kind=bedding -F spacing=10 -F file=@/tmp/beds.csv | id)

This one is contoured in a moment. Until a dataset's `status` is `done`, whatever needs its result
gets 409. Download its grid, a picture of its net and its levels:

    sleep 1
    curl -s -b /tmp/jar $dataset/grid.csv > /tmp/grid.csv
    curl -s -b /tmp/jar "$dataset/net.svg?dots=1" > /tmp/net.svg
    curl -s -b /tmp/jar $dataset/levels.csv

The last command prints each contour level, and the count of readings that it stands for:

```text
level,count
1,0.75
2,1.5
3,2.25
4,3
```

Once you're in a team, you can also sign in and upload from a browser, at `/`. The home page, the
team's page and a net's page have a "Sign out" button, which ends just that session. If a request
that prefers HTML is refused at signing in or out, an upload, a page or a download, it gets a page
with the message and a link to `/`. With 401, that has the sign-in form. Other callers get JSON.

### What a file may have

A file may have up to 100,000 readings, and a submission up to 20 MB. Cells may be separated by
commas, semicolons, tabs or bars. Other columns and blank rows are ignored. One bad row refuses the
whole file with 400, and the message names the first bad line.

Every row is one line, so a quoted cell has to be closed on the line where it opens. Take out any
ditto mark ("), and any line break in a note. A CR with no LF after it refuses the file too, wherever
it is.

### Reading the result

The service uses Kamb's method. At each node of the grid, it counts the readings that are within a
circle. The circle is sized so that a uniform fabric would expect three standard deviations, or
sigmas, and the contour levels are the multiples of sigma. For n readings, the circle covers
9 / (n + 9) of the hemisphere, and sigma is 3n / (n + 9). A node's `x` and `y` are its place on an
equal-area net of radius 1, east and north.

The circle shrinks as a dataset grows, and a reading can fall between the circles of a coarse grid.
So keep the spacing under the result's `radius_degrees`, which is 14 for 300 readings and 2.4 for
10,000. If it's over that, `coarse_grid` is true in the dataset's details, at any status, and in the
`parameters` of its result or its side of a comparison. Its net and its row of the team's table then
say "Coarse grid". The spreadsheets have no warning.

A net shows the levels that are multiples of the interval, and level 3, which is dashed. `interval`
is 1 to 100,000 sigmas, and gets 400 if it has over 40 multiples among the levels. The default is the
smallest of 1, 2, 5, 10, 20, 50 and so on that has at most 10. `dots=1` plots each reading, and
`beside` is the id of another of the team's datasets, to draw on the right. An empty option is as if
absent.

In `/contours`, a line is a list of `[x, y]`, with the higher counts on its right. It either repeats
its first point or has both ends on the rim. Where a level meets the rim, it also meets it directly
opposite.

### Correcting a dataset

If its net says "Coarse grid", or its name or kind is wrong, correct it. It keeps its link, and it's
contoured again if it needs a new result.

    curl -s -b /tmp/jar -X PATCH $dataset --json '{"name": "North ridge", "spacing": 5}'

### Tablets and retries

To set up a tablet, make it a key, which is shown only once:

    key=$(curl -s -b /tmp/jar $team/keys --json '{"label": "Tablet 1", "password": "a long password"}' |
      sed 's/.*"key":"\([^"]*\)".*/\1/')
    curl -s $url/tablet/datasets -H "Authorization: Bearer $key" -H 'Idempotency-Key: monday' --json \
      '{"name": "Monday", "kind": "joint", "spacing": 5, "readings": [{"dip_direction": 40, "dip": 85}]}'

To retry an upload safely, send it with an `Idempotency-Key`. For a day, your upload with the same
key, team, name, kind, spacing and file contents gets the first reply, and adds nothing. The server
keeps a receipt of the upload for that. Any other upload of yours under that key gets 409
`key_reused`. One that's refused doesn't use up its key.

## Serving a team

**Set `TEAM_CODE` before you let strangers reach it.** Anyone can sign up, and a team can store
gigabytes, so without a code anyone can fill the disk. With one, `POST /teams` gets 403 unless its
`code` is exactly that text, and nothing else needs it. Choose one that can't be guessed. If it has
under 16 bytes, or is empty, the server won't start. Setting or changing it leaves existing teams as
they are.

**To serve it under a host name, set both `HOSTS` and `STET_BEHIND_PROXY`.** Without `HOSTS`, a
request to contours.example.org gets 421. With `HOSTS` alone the server won't start, since its
session cookies would be sent unencrypted. So put it behind a proxy that handles HTTPS, passes on
`Host` and adds `X-Forwarded-For`, and start it like this:

```sh
export TEAM_CODE=$(python3 -c 'import secrets; print(secrets.token_hex(16))')
echo "The team code is $TEAM_CODE"
HOSTS=contours.example.org STET_BEHIND_PROXY=https tmp/main
```

On a network that you trust with passwords, `STET_BEHIND_PROXY=http` is for a proxy without HTTPS,
and `none` is for no proxy, where you also set `HOST` to an address that the team can reach.

**`STET_MEMORY` limits its memory,** as in `STET_MEMORY=2G`. Otherwise the limit is its container's,
or the whole machine's. What it needs depends on the size of the files. When 64 teams each uploaded a
19 MB file at once, it took about 500 MB with no limit, and with `512M` several of those uploads
failed. So allow well over that if you expect many large files together.

## Routes

| Route | What it does |
|-|-|
| `POST /join`, `/login`, `/logout`, `GET /me` | Accounts. A session is a cookie, and `/me` has your id |
| `POST /teams`, `GET /teams` | Founds a team, which you then lead, from a `name` and any team `code`, and lists yours |
| `GET /teams/:team/members` | Lists its members |
| `PUT`, `DELETE /teams/:team/members/:id` | A lead gives someone a `role`, `lead` or `member`, or removes them |
| `POST`, `GET /teams/:team/keys`, `DELETE …/keys/:id` | A lead makes, lists and revokes tablets' keys |
| `POST /teams/:team/datasets` | Uploads a form with `name`, `kind`, `spacing` and `file` |
| `POST /tablet/datasets` | The same from a tablet, as JSON with `readings` |
| `GET /teams/:team/datasets` | Lists them, newest first. Pass `next` as `?from=` for the next page |
| `GET`, `DELETE /teams/:team/datasets/:id` | One dataset, whose `status` is `queued`, `running` or `done` |
| `PATCH /teams/:team/datasets/:id` | Its submitter or a lead changes any of its `name`, `kind` and `spacing` |
| `GET …/:id/events` | Sends a `changed` event at once, and when the status, name, kind or spacing changes |
| `GET …/:id/result` | The parameters, the levels and the node counts |
| `GET …/:id/grid.csv`, `levels.csv`, `readings.csv` | Spreadsheets |
| `GET …/:id/compare/:other` | Two results of the same spacing, node by node, in counts and in sigmas |
| `GET …/:id/contours` | The `interval`, and the `lines` of each level that's drawn. It takes `?interval=` |
| `GET …/:id/net.svg` | A standalone picture of those lines. It also takes `?dots=1` and `?beside=` |
| `GET …/:id/view` | A page with that picture, a link to download it and a form for the three options |

## How it's checked

In short:
- **It's proved** that the circle and the levels follow Kamb's rule, that no count is negative or over
  the number of readings, and that no job is queued for a dataset that the team already has. It's
  also proved that only a dataset's submitter or a lead changes it, and that its details, result and
  downloads don't depend on another team's datasets.
- **It's only tested** that files are read correctly, that the trigonometry and the drawn lines are
  right, that an accepted dataset is contoured through crashes, that teams take turns, and that
  retries and pages work.
- **No test covers** the removal of expired receipts, which was only checked by hand.

The proofs stop short of HTTP. Signing in, reading a request or a setting, passing on the right
caller and values, and writing a reply as JSON, CSV or a picture are only tested. The rest of this
page says exactly where each proof ends. To run all the checks:

```sh
stet prove --thorough
stet test --thorough --scripts
```

### What's proved
**Of the counts and levels,** for every size of dataset:
- The count that a uniform fabric expects in the circle is exactly three binomial standard
  deviations.
- Every level is a whole multiple of that deviation, and the levels are just those that the highest
  count reaches. This rule and the first are about exact fractions, which are sent as decimals.
- A reading adds at most one to each node, so no count is negative or over the number of readings.
- An axis that's in the circle or on its edge is counted, with room for rounding of a part in 1e14 of
  the hemisphere. None is counted from more than a part in 1e11 outside it. The trigonometry before
  that step, and where the grid puts its nodes, are only tested.
- Datasets are "the same" if they have the same spacing and plot as the same axes, in any order,
  however a vertical or horizontal axis is written. Those get the same fingerprint, and any others
  get a hash of different bytes. That the hash is their whole SHA-256 is only tested.
- Looking up a dataset's result gives every node of the grid for its present spacing, with the counts
  of its own readings as its present kind, unless two hashes collide. That each route shows the
  result that it looked up is only tested.

**Of a net:**
- The levels that are traced are the result's own multiples of the interval, and its level 3 if it has
  one. The share of the way between two nodes at which a level falls is exact. Turning those shares
  into points and lines is only tested.
- Choosing an interval refuses one that has over 40 multiples on either net, and the default has at
  most 10.
- Each of up to 41 bands gets a darker gray than the one below, and none gets white. Painting each
  band with its own gray is only tested.

**Of a correction:**
- It gives its dataset the name, kind and spacing that were sent, keeps those that weren't, and
  changes no other dataset.
- If the kind and spacing stay, so does every status, finishing time and result.
- A correction with good values is made just if the dataset is there and the member may change it.
  That the checks on saving, such as a full quota, then let it through is only tested. So are its
  events.

**Of every route and job,** including any that's added later:
- A dataset's number of readings and its fingerprint are those of its saved readings. A saved result
  was counted from readings that have the fingerprint that it's saved under.
- Only a submission or a correction queues a job, which waits in its own team's line. It queues one
  if the team has no such result, finished or on its way, and none if the team already has the same
  dataset. Nothing is counted outside a job. That the job is for the right readings, that it runs,
  and that one left by a deleted or changed dataset counts nothing twice, are only tested.
- A dataset's readings, its team, its submitter and its time of submission are never edited. Nor is a
  finished result, which stays for as long as a dataset uses it.
- A dataset is changed or removed only by its submitter or one of the team's leads. That the right
  submitter and time are recorded in the first place is only tested.
- Only a lead changes who is in a team, apart from members who take themselves out. Who may manage
  keys is only tested.
- A team's datasets, readings and results can be opened only for one of its members, or for a
  contouring job.

These rules trust the store to keep what it's given. They're proved to hold of an empty store and
after each change, so nothing checks them of data that an earlier release saved.

**Of the team code:** a server that has one admits exactly that text, and one without admits
anything. Founding a team needs a code to have been admitted in the same request, and changing a
team's members never makes a new team. No proof stops later code from adding a team in another way.

**Of privacy:** what you're sent about a dataset, or how you're refused, doesn't depend on the
datasets, readings, statuses or results of any other team. If you aren't in its team, it doesn't
depend on that team's either. This covers its details, what `/events` watches, its result, a
comparison, the three spreadsheets, its lines and its picture, with any options. For `/view`, it
covers only fetching the one or two results. It says nothing of timing: teams share the workers, so
how long a dataset takes can show that others are busy.

### What's checked as it runs
Every change is checked before it's saved: only a team or its tablets add its datasets, a team has a
lead, a team has a job whenever it asks for a new result, an upload's receipt is saved only along
with a new dataset, and the quotas hold.

### What's only tested
- The trigonometry and the grid, against a plain model. That includes counting a reading on the edge,
  despite rounding in the arithmetic, and not one a millionth of a degree outside it: for every size
  of dataset, and through an upload for sizes from 3 to 100,000. That's the reading as it's stored,
  to six places.
- That an accepted dataset is contoured through crashes, power losses and a full disk, that
  teammates who submit at once share a job, and that teams take turns.
- That uploads and their retries are saved once, repeated or refused as a plain list expects: in
  generated orders, ten at once, and through those failures.
- That a retry goes by its sender's role in that team alone, and tells someone who has left it
  nothing, through generated changes of role in two teams.
- That a correction is made whole or not at all through those failures, and that corrections which
  race each other, a job or a deletion leave the right result. That watchers hear of each one, even
  if it's changed straight back.
- That the other routes, such as the list, the pages and an upload, show and change nothing of
  another team's. One scene is played with and without another team's dataset of the same readings,
  and every reply has to be the same.
- That two teams' submissions, corrections and deletions, in generated orders, get the statuses, jobs
  and counts that a plain list expects, and that a result goes with the last dataset that uses it.
- Reading files, with generated separators, other columns, blank rows, ditto marks and CRs. That
  includes that each row of an accepted file gives its own reading, however it ends.
- That a short team code stops the server before it opens its data, and that the code is in no
  reply, log line or stored file. test/team_code.py also tries that on the built server.
- That just the nodes that reach a level are within or on its outline, that lines don't cross, and
  that they close or meet the rim at opposite points. Those use generated counts. The triangles that
  lines are traced through are checked at every spacing.
- A picture's lines, shades, key, dots and captions, which are read back from the SVG. That odd names
  give well-formed XML is tried on the built server.
- That each warning of a coarse grid agrees with the plain model's radius.
- The downloads, the comparison and the pages. That includes signing out, that a refusal's page has
  the JSON's status and message, and that an outsider's is the same as for made-up ids.
- The largest datasets, and that no large body, reply, correction or retry holds up other callers.
  Those run on the built server, by test/largest.py, which needs Python 3.

`stet test` notes that the access test can't judge /events, /contours, grid.csv and levels.csv, whose
bodies name no team. src/privacy.stet, src/secrecy.tests and src/drawing.tests cover those.
