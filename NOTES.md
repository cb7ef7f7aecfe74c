# Notes

## Open questions
- SPEC.md doesn't say what happens when time runs out. Here the parade still finishes, and loses
  points for being late, so that the player sees all of it. The gates could shut instead.
- SPEC.md gives "a few changes" between rehearsals, and no end. Here it's three changes, and three
  rehearsals before a carnival night whose score counts.

## Rules that must always hold
1. My groups never overlap, pass through one another or walk backward.
2. The same order always gives me the same parade and the same score.
3. Every point that I lose for a gap names the two groups and the judge who saw it, and that judge
   really could see that gap. No gap that a judge sees goes unmarked.
4. My score is 100 less the points on the scorecard. Nothing else is taken off.
5. However I rearrange them, every group parades exactly once.
6. After a rehearsal I get my few changes, and no more.
7. Every parade ends, and every carnival can be won.
