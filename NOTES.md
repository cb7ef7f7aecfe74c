# Notes

## Rules that must always hold
1. No two groups on the avenue come within a meter or pass through one another, and nobody walks
   backward.
2. The same order and number always give me the same parade and the same score. With 0, the bay
   makes no difference.
3. Every point that I lose for a gap names the judge who saw it and two groups that really were
   neighbors then, and that judge really could see that gap. No gap that's too wide for a judge who
   sees it goes unmarked.
4. My score is 100 less the points on the scorecard. Nothing else is taken off.
5. However I rearrange them, every group parades exactly once.
6. After a rehearsal I get my few changes, and no more.
7. Every parade ends, and every carnival can be won.
8. I can read all of the game's text in a window of 80 columns by 24 rows.
9. A parade that's late, or that tells its story out of sequence, never wins.
10. Looking back at carnival night, or being asked about quitting and staying, never changes my
    lineup, my changes left, my rehearsals or my best score.
11. The drummers leave the avenue only at the bay, once at most, and come back right behind exactly
    the groups that I let by. Nobody else changes places.
12. An order that `r` brings back is exactly the one that paraded, number included, and scores the
    same again.
13. `r` never changes an earlier parade, its scorecard, the rehearsals that I have left or the menu's
    best score.

## Other rules
The help screen gives the scoring. Beyond that:
- A judge sees 15 m each way, and sees a gap if any part of it is in that stretch. Gaps count in
  whole meters, rounded down. Each judge marks each pair of groups once, at the widest that they saw.
  Two groups that have changed places are a new pair, though no carnival has a judge who could see
  them both ways round.
- A gap lies between neighbors on the avenue at that second, so drummers in the bay neither fill one
  nor are named in one. A judge may mark two gaps ahead of one group, if its neighbor changes.
- The bay runs from 10 m to 28 m in the first and third carnivals, and from 80 m to 98 m in the second
  and fourth. The fifth's is out of every judge's sight, and no order wins there without it.
- The drummers cut their last step short to stop level with the bay, and are off the avenue from that
  second. Earshot is measured along the avenue from there. If they were leading, the next group leads.
- While they're in the bay, the last group to go by holds back for nobody, and the one after it stops
  1 m short of the bay. They're back from the first second when that last group is wholly 1 m or more
  beyond the bay. The clock waits for them too.
- The number of groups that the drummers let by is part of the order. It starts at 0, is kept from
  parade to parade and into a new year, and a replay uses the number that paraded.
- `b` opens nothing while a group is being carried, or with no changes left. If nobody is behind the
  drummers, it says so until the next key, even with no changes left.
- In that choice ↓ lets one more group by and ↑ one fewer, going round at either end. The Drums column
  and the street below show the order after rejoining, and `u`, `r`, `g` and `s` do nothing.
- In a parade, ↑ and ↓ follow the groups in their order at that second.
- Groups like to be 4 m apart, and bunch up to 1 m. The leader never waits for anyone.
- Only dancers tire, and only once they've entered the avenue. They recover within earshot of the
  drums. With no energy left they make four fifths of their pace.
- The story is compared with the last group that had a chapter, so one group that's out of place
  gets one mark. It costs 6 points for each chapter that it goes back.
- A late parade still finishes, and gets one mark for the time: 5 points, plus 1 for each ten seconds
  or part of them. Finishing exactly on the limit isn't late.
- A score can go below zero, so that the marks always add up.
- A change is one group moved any distance, or a different number for the bay. Putting a group back
  where it was picked up is free, and so is accepting the same number. Undo gives a change back, and
  unused changes don't carry over.
- A move that leaves too few groups behind the drummers lowers the number to fit, as part of that one
  change. Undo restores both.
- In the lineup, `r` brings back the order of this year's best rehearsal, which of equal scores is the
  latest. It takes back my changes, and then makes as few as I could have by hand. They count as
  mine, and `u` takes them back one at a time. The cursor stays on its row.
- Until a new year's first rehearsal, `r` chooses among last year's four parades, however many changes
  that takes. It does nothing before a carnival's first parade, or while a group is being carried.
- What `r` did is said in place of the carnival's advice, until the next key, which does its usual job.
- "Lost last time" counts a group's tired marks and those for the gaps ahead of it, and not the story
  or the time.
- The rival schools always score 95, 90, 80 and 65, and the player wins a tie.
- Trying a carnival again starts from the last order. Seasons and best scores last until the player
  quits, and nothing is saved.
- Until a new year's first rehearsal, carnival night counts as the last parade. "Lost last time"
  shows its marks, and `s` opens its scorecard as it was. Its replay and its moments show the order
  that paraded that night. Enter there goes back to the lineup, and starts no further year.
- Once any parade has been started, in any carnival, `q` asks before it quits, on every screen and in
  a window that's too small. A parade stands still meanwhile. `y` quits, and any other key, even `q`,
  `Y` or Ctrl-Z, only closes the question. Before the first parade `q` quits at once, and Ctrl-C
  always does.
- Only `f` changes the speed, and each carnival has its own. The moment of a mark opens paused.
