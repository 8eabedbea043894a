# Notes

## Open questions
None.

## Rules that must always hold
1. The counting circle is sized so that a uniform fabric of as many readings as mine would expect
   exactly three standard deviations in it.
2. Every contour level is a whole multiple of that standard deviation.
3. No node's count is negative or larger than my number of readings, and a reading on the circle's
   edge counts once.
4. Submitting the same readings and spacing again gives the same counts and levels, and no other
   job runs.
5. A dataset that was accepted gets contoured, even if the server stops, and another team's large
   uploads don't starve it.
6. Only my team sees or changes our datasets, or sees our nets. Our tablets can add datasets, and do
   nothing else.
7. However its rows end, in LF, CR LF or CR, an accepted file gives exactly one reading for each row
   below the header, apart from blank rows, and both angles come from that row.
8. When the server has a team code, no team is founded without it. The code is never in a reply, a
   log line or the stored data.
9. Apart from rounding to six places, every node that reaches a drawn level is within or on that
   level's outline, and every other node is outside it.
10. Every line is at a whole multiple of its own dataset's sigma, even beside another.
11. A change never alters a dataset's readings, its team, who submitted it or when.
12. A dataset never shows counts, lines or a picture for a kind or spacing that it no longer has.
13. Only its submitter or one of the team's leads changes a dataset.
14. An upload is answered as a success only if those readings were saved, and a retry never adds a
    second dataset.
15. Neither a refusal's page nor a retry tells anyone outside a team anything about it.

## Other rules
- Angles are rounded to a millionth of a degree as they come in, and a dip direction of 360 is 0.
  A reading is counted as it's stored, even if rounding took it just outside a circle.
- The edge in rule 3 is both the counting circle's and the net's. A reading exactly on the first is
  inside the circle. A horizontal one, which lies on the second at both its ends, adds only one to a
  node.
- A file needs a header row. Case, spaces, hyphens and underscores in headings don't matter, and
  other columns and blank rows are ignored. Fold axes may be headed `trend` and `plunge`.
- Cells may be separated by commas, semicolons, tabs or bars, and may have a decimal comma. One bad
  row refuses the whole file, and the reply names the first bad line.
- Even in a column that's ignored, a row is bad if it lacks a cell, or has a quote that CSV doesn't
  allow, as in `6" bed`.
- Lines end in LF or CR LF, and are counted by LF. One that has any other CR is bad, even if that's
  between quotes.
- A row of ditto marks between tabs isn't blank, and is refused. So is an empty row in which a cell
  really is a tab.
- A tablet's readings have just `dip_direction` and `dip`, even for fold axes. Any other field
  refuses the submission.
- A spacing is in whole degrees of arc on the hemisphere.
- Nodes lie on rings at each multiple of the spacing in plunge, about one spacing apart along the
  ring, with one more at the center. The rim has both ends of each horizontal axis.
- Every multiple of sigma from 1 up to the highest count is a level. If no node's count reaches one
  sigma, there are no levels.
- In grid.csv, `level` is the highest contour that the node reaches, in sigmas, or 0.
- Readings are "the same" if they plot as the same axes, in any order. Submitting them again adds a
  dataset, which shares the first one's status and result.
- Results are shared only within a team, and only until the last dataset that uses one is deleted,
  or changed so that it needs another. After that, the same readings are contoured again.
- A team's datasets are contoured one at a time. There's no failed status: a job is tried until it's
  done.
- Up to 64 teams share the workers at once. A further team waits its turn for one of those places,
  behind at most one dataset of each other team.
- Asking for a result, a grid, levels, a net or a comparison before it's done gets 409, and so does
  comparing different spacings. Another team's routes get 404.
- A net's caller and datasets are checked before its options. `/contours` ignores `dots` and
  `beside`. An interval is written in digits alone.
- A line crosses between neighboring nodes where the count, changing evenly across the net, equals
  its level. Between two nodes of the rim, it changes evenly along the arc. Lines aren't smoothed,
  and never cross, apart from rounding.
- A node that's exactly at a level reaches it, so a line may shrink to a point, which is given
  twice. A level that every node reaches has no lines.
- Where a level meets the rim, it also meets it directly opposite. If a line only touches the rim,
  at a node that's exactly at its level, that may be as a single point.
- In a picture, north is up and east is right. Level 3 is dashed, each band is a darker gray than
  the one below, and below the lowest level is white. A horizontal reading has one dot.
- A caption has the name, kind, number of readings, spacing, interval and highest count in sigmas.
  It warns "Coarse grid" if the spacing is over the counting circle's radius, and says "No
  contours" if no level is drawn. A long name is shortened, and a character that XML forbids is
  shown as U+FFFD.
- Nets side by side share one interval and one key. The higher peak in sigmas decides the default
  interval and the smallest one. Their spacings may differ, and a dataset may be beside itself.
- The form at `/view` offers the finished datasets among the team's latest 50, and any older one
  that's already beside.
- A dataset's submitter or a lead may delete it, or change its name, kind or spacing, at any status.
  Only a lead may do so for a tablet's. The caller and the dataset are checked before the values.
- A changed dataset keeps its id and its place in the list, and takes no more of the quotas. A new
  name alone leaves its status, finishing time and result. A new kind doesn't convert its angles.
- With a new kind or spacing, a dataset shares the status, finishing time and result of any in its
  team that's then "the same", so it may be done at once. Bedding and joints plot alike, so changing
  one to the other contours nothing.
- Changes that are sent at once are made one after the other, each to just the fields that it names.
- `/events` sends `changed` for a new name, kind or spacing, even one that's changed straight back.
  Changes that come close together may share one event.
- Anyone may sign up. Anyone who's signed in may found a team, with the team code if the server has
  one. A `code` that isn't text is a wrong one. With no team code, any `code` is ignored.
- If `POST /teams` has an `Idempotency-Key`, a hash of the whole request, which covers the code, is
  kept for a day, so that a retry gets the same team.
- A retry goes by its sender's present role in that team alone. Founding it, changing others' roles
  and revoking a key need a lead, and stepping down and deleting a dataset need a member. Anyone else
  gets 409 `already_done`. Leaving can always be retried.
- A retry of an upload or a correction gets 404 or 403 if a new one would.
- Under an `Idempotency-Key`, an upload's caller and form are checked first, as a tablet's are, so a
  bad one gets 404 or 400 even if the key has been used. File contents are compared byte for byte.
- A retry of an upload gets the first reply even if its dataset has since been changed or deleted.
  Whether it gets that as JSON or is sent on to the team's page goes by its own `Accept`.
- An upload under a key that an earlier release's upload used gets 409 `already_done` for the rest of
  that key's day, since nothing was kept to compare it with.
- A lead may add someone to a team without their consent. Anyone may leave one, except its last
  lead. Accounts and teams can't be deleted.
- A tablet's key ends when it's revoked, or when its maker stops being a lead of the team.
- The downloads whose refusals are pages are the three spreadsheets and `net.svg`. Any other route,
  such as `/result`, and an address that has no route, refuse with JSON even in a browser.
- Limits: 20 teams founded by one member; 1,000 members, 100 keys, 10,000 datasets and 10,000,000
  readings in a team; 20 MB in a submission; 1,000 columns in a file; 200 bytes in a name. There's
  no quota on nodes. A change whose body is over 64 KiB gets 413, whatever is in it.
