# Reviews

## 2027-01-09, a second review, of 3332dd8
No bug found. This one looked where the review below didn't.

### What I tried
- Every order and number of all five carnivals, which is 23,771,160 parades, marched and scored by the
  game's code. None panicked, and the longest took 20:49. Every carnival can score 100, and the fifth
  can't be won without the bay. The ways to win number 8, 30, 7, 144 and 25, in the menu's order.
- The same parades in a model of my own, with paces, stops, energy, the bay and the judges. For each
  carnival the two agreed on the wins, the totals of scores and times, and a checksum of each mark's
  second, points and group. The spec gives no paces, so the model took them from the code: it would
  catch a slip in applying them, but not a badly chosen one.
- Each carnival's extremes, typed into the built program at 80 by 24 and taken to carnival night: the
  lowest score (down to -83), the longest parade, the most marks (up to 32), the widest gap (up to
  67 m), the most that one group loses for gaps, and a perfect order. The marks added up, "Lost last
  time" matched them, and each of the 430 moments showed its groups and any judge that it names.
- A parade on the real clock: with a key held down, behind the help, the menu, the question and a
  window that's too small, wound past both ends, and with the terminal not reading for 20 seconds.
  Leaving carnival night halfway, playing another carnival and coming back.
- 300 years in one sitting, and then 1,000 free moves and `r`. It stayed quick, and under 16 MB.
- Function and keypad keys, a terminal's own replies, other alphabets, broken UTF-8 and Ctrl-S.
  NO_COLOR, TERM=dumb and the C locale. Closing the terminal during a parade, and at the question.

### For the owner to decide
The two questions in the review below are still open. This one follows the ticket's case 7 and NOTES.md.

1. **One rehearsal in a new year forgets the order that won.** Take order A with 1 through a year,
   which it wins with 99. In the new year, move the Drummers to fifth place and rehearse, for 88. `r`
   now says "Back to rehearsal 1, which scored 88." The menu still says "best 99 ★", but no key or
   screen gives that order again. So a champion who tries for 100 still needs paper, and winning
   orders are rare: the third carnival has 7 in 1,814,400. Should the game keep the order behind the
   menu's best score?

## 2027-01-09, of b9b37df
No bug found.

### What I tried
- 1,500 random moves, numbers, undos, parades and presses of `r`, in the built program and in all five
  carnivals, against a model written for this review. The order, the number, the cursor, the changes
  left and `r`'s notice always agreed. After a rehearsal `r` took the fewest changes, and `u` led back
  to the last parade. Each score was 100 less its marks, and a repeated order scored the same.
- 200,000 shuffles with a random number for the bay, with every mark's moment drawn in 80 columns. Each
  showed the groups and the judge that it names. The longest parade took 20:49.
- 50,000 random keys, pastes and mouse reports, in windows from 1 by 1 to 400 by 150. Nothing crashed.
- `r` twice, and `r` followed by help, the menu, `q`, Esc and unused keys. The largest carnival in the
  largest window, Ctrl-Z during a parade, Ctrl-C, SIGTERM, and starting with no terminal.

### For the owner to decide
Both follow NOTES.md, but could cost a player an order that they wanted. Order A is Raindrops, Paddle
Steamer, Leaping Fish, Drummers, Whirlpool, Coral Queens, in the first carnival.

1. **One bad experiment can put the best order out of `r`'s reach.** Rehearse A with 1, for 99. Move
   the Drummers to last place, the Raindrops to last and the Paddle Steamer to fifth, and rehearse, for
   70. `r` says "Can't go back to rehearsal 1, which scored 99: it takes more than 3 changes." The first
   move lowered the number for free, and raising it again would be a fourth change. Of the 774 orders
   and numbers that three moves lead to from there, 161 are like this. Nothing warns of it before the
   rehearsal, and no lineup screen shows the best order, so the player still needs paper to get part
   of the way back. `r` works again in the new year. Should `r` be allowed more than three changes, or
   show the order that it can't reach? This is the open question in NOTES.md.
2. **In a new year, `r` throws away a lineup that hasn't paraded yet.** Finish a year, move as many
   groups as you like, and press `r`. Those moves are gone: `u` leads only to carnival night's order.
   The ticket asks for this, but here there's no limit to the work that one key loses, and on the
   scorecard, one key away, `r` is a harmless replay. Should `u` bring that lineup back while changes
   are free?
