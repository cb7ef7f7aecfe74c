# Notes

## Open questions
- SPEC.md doesn't say what happens when time runs out. Here the parade still finishes, and loses
  points for being late, so that the player sees all of it. The gates could shut instead. As it is,
  a parade that's up to 50 seconds late can still win.
- Should a parade win with its story out of sequence? One chapter back costs 4 points and 95 wins, so
  45 of the first carnival's 51 winning orders tell it wrongly. At 6 points, none would.
- SPEC.md gives "a few changes" between rehearsals, and no end. Here it's three changes, and three
  rehearsals before a carnival night whose score counts.
- Should a stray key be able to lose a result? `q` quits at once, with nothing saved. Enter skips a
  parade, and on carnival night a second Enter starts a new year, which drops that scorecard for
  good. Either could ask first.
- Should the faster speed last? It's kept for replays and later parades, until the player looks at
  the moment of a mark, which goes back to normal speed.

## Rules that must always hold
1. My groups never overlap, pass through one another or walk backward.
2. The same order always gives me the same parade and the same score.
3. Every point that I lose for a gap names the two groups and the judge who saw it, and that judge
   really could see that gap. No gap that a judge sees goes unmarked.
4. My score is 100 less the points on the scorecard. Nothing else is taken off.
5. However I rearrange them, every group parades exactly once.
6. After a rehearsal I get my few changes, and no more.
7. Every parade ends, and every carnival can be won.
8. I can read all of the game's text in a window of 80 columns by 24 rows.

## Other rules
The help screen gives the scoring. Beyond that:
- A judge sees 15 m each way, and sees a gap if any part of it is in that stretch. Gaps count in
  whole meters, rounded down. Each judge marks each pair of groups once, at the widest that they saw.
- Groups like to be 4 m apart, and bunch up to 1 m. The leader never waits for anyone.
- Only dancers tire, and only once they've entered the avenue. They recover within earshot of the
  drums. With no energy left they make four fifths of their pace.
- The story is compared with the last group that had a chapter, so one group that's out of place
  gets one mark.
- Part of ten seconds late costs as much as all ten.
- A score can go below zero, so that the marks always add up.
- A change is one group moved any distance. Putting it back where it was picked up is free, undo
  gives a change back, and unused changes don't carry over.
- "Lost last time" counts a group's tired marks and those for the gap ahead of it, and not the story
  or the time.
- The rival schools always score 95, 90, 80 and 65, and the player wins a tie.
- Trying a carnival again starts from the last lineup. Seasons and best scores last until the player
  quits, and nothing is saved.
