# Notes

## Rules that must always hold
1. No two groups on the avenue come within a meter, and nobody walks backward. Nobody passes anyone,
   except that the drummers may leave the avenue once, only at the bay, and come back right behind
   exactly the groups that I let by.
2. The same order and number always give me the same parade and the same score. An order that `r`
   brings back is exactly the one that paraded, number included.
3. Every point that I lose for a gap names the judge who saw it and two groups that really were
   neighbors then, and that judge really could see that gap. No gap that's too wide for a judge who
   sees it goes unmarked.
4. My score is 100 less the points on the scorecard. Nothing else is taken off.
5. However I rearrange them, every group parades exactly once.
6. After a rehearsal I get three changes, and no more.
7. Every parade ends, and every carnival can be won.
8. I can read all of the game's text in a window of 80 columns by 24 rows.
9. A parade that's late, or that tells its story out of sequence, never wins.
10. Using `r`, looking back at carnival night, or staying when I'm asked about quitting never changes
    an earlier parade, its scorecard, the rehearsals that I have left or my best score. Of the three,
    only `r` changes my lineup or my changes left.

## Other rules
### The parade
- Groups like to be 4 m apart. The leader never waits for anyone.
- Dancers with no energy left make four fifths of their pace.
- The bay runs from 10 m to 28 m in the first and third carnivals, and from 80 m to 98 m in the second
  and fourth. The fifth's is out of every judge's sight.
- The drummers cut their last step short to stop level with the bay, and are off the avenue from that
  second. Earshot is measured along the avenue from there. If they were leading, the next group leads.
  While they're in the bay, the last group to go by holds back for nobody.

### The score
- A judge sees 15 m each way, and sees a gap if any part of it is in that stretch. Gaps count in whole
  meters, rounded down.
- A judge may mark two gaps ahead of one group, if its neighbor changes. Two groups that have changed
  places are a new pair, though no carnival has a judge who could see them both ways round.
- The story is compared with the last group that had a chapter, so one group that's out of place gets
  one mark.
- Finishing exactly on the time limit isn't late.
- A score can go below zero.
- The rival schools always score 95, 90, 80 and 65, and I win a tie.
- The menu's best score counts only carnival nights, and each only once its scorecard has opened.

### The lineup
- Putting a group back where it was picked up is free, and so is accepting the same number. Unused
  changes don't carry over.
- The number for the bay starts at 0, and is kept from parade to parade.
- `b`, `u`, `r`, `g` and `s` do nothing while a group is being carried or the bay's choice is open.
  `r` and `s` also do nothing before a carnival's first parade, and `b` opens nothing with no changes
  left.
- In the bay's choice, ↓ lets one more group by and ↑ one fewer, going round at either end. The Drums
  column and the street below show the order after rejoining.
- If nobody is behind the drummers, `b` says so in place of the line about the bay, even with no
  changes left. `r` says what it did in place of the carnival's advice, and leaves the cursor on its
  row. Either notice lasts until the next key, which does its usual job.
- "Lost last time" counts a group's tired marks and those for the gaps ahead of it, and not the story
  or the time. Until a new year's first rehearsal, it shows carnival night's marks.

### The other screens
- A replay, or the moment of a mark, shows the order and number that paraded. A moment opens paused.
- In a parade, ↑ and ↓ follow the groups in their order at that second.
- Each carnival has its own speed, season and best score, which last until I quit.
- When I look back at carnival night's scorecard from a new year, Enter starts no further year.
- A parade in any carnival is enough to make `q` ask, even in a window that's too small. Any key but
  `y`, even `q`, `Y` or Ctrl-Z, only closes the question. Before the first parade `q` quits at once,
  and Ctrl-C always does.
