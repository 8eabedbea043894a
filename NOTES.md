# Notes

## Open questions
None.

## Rules that must always hold
1. The counting circle is sized so that a uniform fabric of as many readings as mine would expect
   exactly three standard deviations in it.
2. Every contour level is a whole multiple of that standard deviation.
3. No node's count is negative or larger than my number of readings, and a reading on the circle's
   edge counts once.
4. Submitting the same readings and spacing again gives the same counts and levels, and no other
   job runs.
5. A dataset that was accepted gets contoured, even if the server stops, and another team's large
   uploads don't starve it.
6. Only my team sees or changes our datasets, or sees our nets. Our tablets can add datasets, and do
   nothing else.
7. However its rows end, in LF, CR LF or CR, an accepted file gives exactly one reading for each row
   below the header, apart from blank rows, and both angles come from that row.
8. When the server has a team code, no team is founded without it. The code is never in a reply, a
   log line or the stored data.
9. Apart from rounding to six places, every node that reaches a drawn level is within or on that
   level's outline, and every other node is outside it.
10. Every line is at a whole multiple of its own dataset's sigma, even beside another.
11. A change never alters a dataset's readings, its team, who submitted it or when.
12. A dataset never shows counts, lines or a picture for a kind or spacing that it no longer has.
13. Only its submitter or one of the team's leads changes a dataset.
14. An upload is answered as a success only if those readings were saved, and a retry never adds a
    second dataset.
15. Neither a refusal's page nor a retry tells anyone outside a team anything about it.

## Other rules
These add to what SPEC.md and README.md say.

### Readings and files
- Angles are rounded to a millionth of a degree as they come in, and a dip direction of 360 is 0.
  A reading is counted as it's stored, even if rounding took it just outside a circle.
- Case, spaces, hyphens and underscores in a file's headings don't matter, and an angle may have a
  decimal comma.
- A row is bad if it doesn't have a cell for each heading, or has a quote that CSV doesn't allow, as
  in `6" bed`, even in a column that's ignored. Ditto marks between tabs, or a cell that really is a
  tab, don't make a blank row. Lines are counted by LF.
- A tablet's readings have just `dip_direction` and `dip`, even for fold axes. Any other field
  refuses the submission.

### Counts and levels
- The edge in rule 3 is both the counting circle's and the net's. A horizontal reading lies on the
  net's at both its ends, and adds only one to a node.
- Nodes lie on rings at each multiple of the spacing in plunge, about one spacing of arc apart along
  the ring, with one more at the center. The rim has both ends of each horizontal axis.
- The levels start at one sigma, so there are none if no node reaches that. In grid.csv, `level` is
  the highest one that the node reaches, in sigmas, or 0.

### Jobs and corrections
- A team's datasets that are "the same" share a status, a finishing time and a result, whether they
  were submitted or corrected to be so. Bedding and joints plot alike. The result goes when the last
  of them is deleted or changed, and the same readings are then contoured again.
- A team's datasets are contoured one at a time, and a job is tried until it's done. Up to 64 teams
  share the workers at once. A further team waits behind at most one dataset of each other team.
- A dataset may be corrected or deleted at any status, and a tablet's only by a lead. A correction
  keeps its place in the list and takes no more of the quotas. A new kind doesn't convert its angles.
- Corrections that are sent at once are made one after the other, and may share one `changed` event.

### Nets
- A line crosses between neighboring nodes where the count, changing evenly across the net or along
  the rim's arc, equals its level. Lines aren't smoothed, and never cross, apart from rounding.
- A node that's exactly at a level reaches it, so a line may shrink to a point, which is given
  twice, even on the rim. A level that every node reaches has no lines.
- In a picture, north is up and east is right. Below the lowest level is white. A horizontal reading
  has one dot.
- A caption has the name, kind, number of readings, spacing, interval and highest count in sigmas,
  and says "No contours" if no level is drawn. A long name is shortened, and a character that XML
  forbids is shown as U+FFFD.
- Nets side by side share one interval and one key. The higher peak in sigmas decides the default
  interval and the smallest one. Their spacings may differ, and a dataset may be beside itself.
- The form at `/view` offers the finished datasets among the team's latest 50, and any older one
  that's already beside.

### Teams
- With no team code, any `code` is ignored. With one, a `code` that isn't text is a wrong one.
- A lead may add someone to a team without their consent. Anyone may leave one, except its last
  lead. Accounts and teams can't be deleted.
- A tablet's key ends when its maker stops being a lead of the team.

### Retries
- A write's `Idempotency-Key` is kept for a day. For `POST /teams`, so is a hash of the whole request,
  which covers the team code.
- A retry goes by its sender's present role in that team alone. Founding it, changing others' roles
  and revoking a key need a lead, and stepping down and deleting a dataset need a member. Anyone else
  gets 409 `already_done`. Leaving can always be retried.
- A retry of an upload, a tablet's submission or a correction is first checked as a new one is, so it
  may get 404, 403 or 400 even if its key has been used.
- A retry of an upload has to have the same file byte for byte. It gets the first reply even if its
  dataset has since been changed or deleted, and its own `Accept` says whether that's JSON or the
  redirect to the team's page. If a release that kept no receipts used the key, it gets 409
  `already_done`.

### Refusals
- Another team's routes get 404. A correction's caller and dataset are checked before its values.
  Comparing different spacings gets 409.
- A net's option that's sent twice gets 400 before the caller's team or the datasets are looked at.
  Those are checked before the options' values. An interval is written in digits alone, and
  `/contours` ignores `dots` and `beside`.
- The downloads whose refusals are pages are the three spreadsheets and `net.svg`. Any other route,
  such as `/result`, and an address that has no route, refuse with JSON even in a browser.
- Limits: 20 teams founded by one member; 1,000 members, 100 keys, 10,000 datasets and 10,000,000
  readings in a team; 1,000 columns in a file; 200 bytes in a name. There's no quota on nodes. A
  correction whose body is over 64 KiB gets 413, whatever is in it.
