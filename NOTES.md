# Notes

## Open questions
- **Which multiples of sigma are levels?** SPEC.md says only that levels are whole multiples. Every
  multiple from 1 up to the highest count is one here, so Kamb's usual steps of two are among them.
- **Which circle's edge is meant?** Both are covered. A reading exactly on the edge of a counting
  circle is inside it, and a horizontal one, which lies on the net's edge at both its ends, adds
  only one to a node.
- **What is a grid spacing measured in?** Here it's whole degrees of arc on the hemisphere.

## Rules that must always hold
1. The counting circle is sized so that a uniform fabric of as many readings as mine would expect
   exactly three standard deviations in it.
2. Every contour level is a whole multiple of that standard deviation.
3. No node's count is negative or larger than my number of readings, and a reading on the circle's
   edge counts once.
4. Submitting the same readings and spacing again gives the same counts and levels, and no other
   job runs.
5. A dataset that was accepted gets contoured, even if the server stops, and another team's large
   uploads don't starve it.
6. Only my team sees or changes our datasets. Our tablets can add to them, and do nothing else.
