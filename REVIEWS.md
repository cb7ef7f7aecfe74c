# Reviews

## 2027-01-09, of b9b37df
No bug found.

### What I tried
- 1,500 random moves, numbers, undos, parades and presses of `r`, in the built program and in all five
  carnivals, against a model written for this review. The order, the number, the cursor, the changes
  left and `r`'s notice always agreed. After a rehearsal `r` took the fewest changes, and `u` led back
  to the last parade. Each score was 100 less its marks, and a repeated order scored the same.
- 200,000 shuffles with a random number for the bay, with every mark's moment drawn in 80 columns. Each
  showed the groups and the judge that it names. The longest parade took 20:49.
- 50,000 random keys, pastes and mouse reports, in windows from 1 by 1 to 400 by 150. Nothing crashed.
- `r` twice, and `r` followed by help, the menu, `q`, Esc and unused keys. The largest carnival in the
  largest window, Ctrl-Z during a parade, Ctrl-C, SIGTERM, and starting with no terminal.

### For the owner to decide
Both follow NOTES.md, but could cost a player an order that they wanted. Order A is Raindrops, Paddle
Steamer, Leaping Fish, Drummers, Whirlpool, Coral Queens, in the first carnival.

1. **One bad experiment can put the best order out of `r`'s reach.** Rehearse A with 1, for 99. Move
   the Drummers to last place, the Raindrops to last and the Paddle Steamer to fifth, and rehearse, for
   70. `r` says "Can't go back to rehearsal 1, which scored 99: it takes more than 3 changes." The first
   move lowered the number for free, and raising it again would be a fourth change. Of the 774 orders
   and numbers that three moves lead to from there, 161 are like this. Nothing warns of it before the
   rehearsal, and no lineup screen shows the best order, so the player still needs paper to get part
   of the way back. `r` works again in the new year. Should `r` be allowed more than three changes, or
   show the order that it can't reach? This is the open question in NOTES.md.
2. **In a new year, `r` throws away a lineup that hasn't paraded yet.** Finish a year, move as many
   groups as you like, and press `r`. Those moves are gone: `u` leads only to carnival night's order.
   The ticket asks for this, but here there's no limit to the work that one key loses, and on the
   scorecard, one key away, `r` is a harmless replay. Should `u` bring that lineup back while changes
   are free?
