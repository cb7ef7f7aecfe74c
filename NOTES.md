# Notes

## Open questions
None.

## Rules that must always hold
1. My groups never overlap, pass through one another or walk backward.
2. The same order always gives me the same parade and the same score.
3. Every point that I lose for a gap names the two groups and the judge who saw it, and that judge
   really could see that gap. No gap that a judge sees goes unmarked.
4. My score is 100 less the points on the scorecard. Nothing else is taken off.
5. However I rearrange them, every group parades exactly once.
6. After a rehearsal I get my few changes, and no more.
7. Every parade ends, and every carnival can be won.
8. I can read all of the game's text in a window of 80 columns by 24 rows.
9. A parade that's late, or that tells its story out of sequence, never wins.
10. Looking back at carnival night, or being asked about quitting and staying, never changes my
    lineup, my changes left, my rehearsals or my best score.

## Other rules
The help screen gives the scoring. Beyond that:
- A judge sees 15 m each way, and sees a gap if any part of it is in that stretch. Gaps count in
  whole meters, rounded down. Each judge marks each pair of groups once, at the widest that they saw.
- Groups like to be 4 m apart, and bunch up to 1 m. The leader never waits for anyone.
- Only dancers tire, and only once they've entered the avenue. They recover within earshot of the
  drums. With no energy left they make four fifths of their pace.
- The story is compared with the last group that had a chapter, so one group that's out of place
  gets one mark. It costs 6 points for each chapter that it goes back.
- A late parade still finishes, and gets one mark for the time: 5 points, plus 1 for each ten seconds
  or part of them. Finishing exactly on the limit isn't late.
- A score can go below zero, so that the marks always add up.
- A change is one group moved any distance. Putting it back where it was picked up is free, undo
  gives a change back, and unused changes don't carry over.
- "Lost last time" counts a group's tired marks and those for the gap ahead of it, and not the story
  or the time.
- The rival schools always score 95, 90, 80 and 65, and the player wins a tie.
- Trying a carnival again starts from the last lineup. Seasons and best scores last until the player
  quits, and nothing is saved.
- Until a new year's first rehearsal, carnival night counts as the last parade. "Lost last time"
  shows its marks, and `s` opens its scorecard as it was. Its replay and its moments show the order
  that paraded that night. Enter there goes back to the lineup, and starts no further year.
- Once any parade has been started, in any carnival, `q` asks before it quits, on every screen and in
  a window that's too small. A parade stands still meanwhile. `y` quits, and any other key, even `q`,
  `Y` or Ctrl-Z, only closes the question. Before the first parade `q` quits at once, and Ctrl-C
  always does.
- Only `f` changes the speed, and each carnival has its own. The moment of a mark opens paused.
