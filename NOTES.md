# Notes

## Open questions
- **Which multiples of sigma are levels?** SPEC.md says only that levels are whole multiples. Every
  multiple from 1 up to the highest count is one here, so Kamb's usual steps of two are among them.
- **Which circle's edge is meant?** Both are covered. A reading exactly on the edge of a counting
  circle is inside it, and a horizontal one, which lies on the net's edge at both its ends, adds
  only one to a node.
- **What is a grid spacing measured in?** Here it's whole degrees of arc on the hemisphere.

## Rules that must always hold
1. The counting circle is sized so that a uniform fabric of as many readings as mine would expect
   exactly three standard deviations in it.
2. Every contour level is a whole multiple of that standard deviation.
3. No node's count is negative or larger than my number of readings, and a reading on the circle's
   edge counts once.
4. Submitting the same readings and spacing again gives the same counts and levels, and no other
   job runs.
5. A dataset that was accepted gets contoured, even if the server stops, and another team's large
   uploads don't starve it.
6. Only my team sees or changes our datasets. Our tablets can add to them, and do nothing else.

## Other rules
- Angles are rounded to a millionth of a degree as they come in, and a dip direction of 360 is 0.
- A file needs a header row. Case, spaces, hyphens and underscores in headings don't matter, and
  other columns and blank rows are ignored. Fold axes may be headed `trend` and `plunge`.
- Cells may be separated by commas, semicolons, tabs or bars, and may have a decimal comma. One bad
  row refuses the whole file, and the reply names its line.
- Nodes lie on rings at each multiple of the spacing in plunge, about one spacing apart along the
  ring, with one more at the center. The rim has both ends of each horizontal axis.
- If no node's count reaches one sigma, there are no levels.
- In grid.csv, `level` is the highest contour that the node reaches, in sigmas, or 0.
- Readings are "the same" if they plot as the same axes, in any order. Submitting them again adds a
  dataset, which shares the first one's status and result.
- Results are shared only within a team, and only until the last dataset that uses one is deleted.
  After that, the same readings are contoured again.
- A team's datasets are contoured one at a time. There's no failed status: a job is tried until it's
  done.
- Asking for a result, a grid, levels or a comparison before it's done gets 409, and so does
  comparing different spacings. Another team's routes get 404.
- A dataset can't be edited. Its submitter or a lead may delete it.
- Anyone may sign up and found a team. Anyone may leave one, except its last lead. Accounts and teams
  can't be deleted.
- A tablet's key ends when it's revoked, or when its maker stops being a lead of the team.
- Limits: 20 teams founded by one member; 1,000 members, 100 keys, 10,000 datasets and 10,000,000
  readings in a team; 20 MB in a submission; 1,000 columns in a file; 200 bytes in a name.
