# Down the Avenue

A carnival puzzle for the terminal. You direct a samba school, the Unidos do Vaga-Lume. Put its
dancers and floats in order, watch the column stretch and bunch as performers stop for the judges,
and make three changes before the next rehearsal. After three rehearsals comes carnival night,
where 95 points out of 100 wins. There are five carnivals, and each has a perfect order.

Dancers far from the drums fade, so the drummers can pull into a bay beside the avenue, play while
some groups go by, and rejoin behind them. That leaves a hole to close. The fifth carnival can't be
won without it.

```text
ô ô °ô°oo••ôoooo o•oo•° •  Dona Célia    ooôô °°o oooô•ooô  ••  ••o oo  Seu Otáv
ôo•°ô o o ô ooooo o o  oo    A gap!     • •o ôôo°ooôooo°oôo•ooô° o°ô•   allows 1
─────────────────────────▀▀▀▀▀▀▀▀▀▀▀▀▀▀▀──────────────────────────────▀▀▀▀▀▀▀▀▀▀
               ♫   ♫          * + *      ° o
             ♪   ♪   ♪ ><>><>  @ @         ▐▌ ▄▄     °  °    Ψ  Ψ
              o_ o_ o_ ~o~~o~ (o o)       ▗██▄██▖   ~o~~o~  .o..o.
             [▓][▓][▓]  █  █   █ ▲  13m  ▜█(*)███▛   │  │   ▟█▙▟█▙
              |\ |\ |\  |\ |\ / ^ \←────→▀⊗▀▀▀▀▀⊗▀   |\ |\   |\ |\
               Drums    Fish  Whirl       Steamer    Rain   Coral
                       ━━━━━━ ━━━━━                 ━━━━━·  ━·····
─────────────────┴ 40 m ─────────────┴ 80 m ─────────────┴ 120 m ────────────┴ 1
```

## Running it
It needs a UTF-8 terminal of at least 80 columns by 24 rows. It reads and writes no files.

    stet build
    tmp/main

| Where | Keys |
|-|-|
| In a carnival | `?` explains the rules, on two pages that `← →` turn, `m` opens the menu and `q` quits. `h j k l` work as arrows |
| Lineup | `↑ ↓` choose, Space picks a group up or puts it down, `b` opens the choice for the bay, `u` undoes, `r` brings back the best order, `g` starts the parade, `s` shows the last marks |
| Bay | `↑ ↓` choose how many groups the drummers let by, Space or Enter accepts, Esc cancels |
| Parade | Space pauses, `← →` wind, `f` goes faster, `↑ ↓` follow a group, Enter skips to the scorecard |
| Scorecard | `↑ ↓` choose a mark, Space shows the moment that it was given, `r` replays, Enter goes on |

In the lineup, `r` brings back the order and number of this year's best rehearsal, or of equal scores,
the latest. It takes back your changes, and then makes as few as it can. Those count as yours, and `u`
takes them back one at a time.

Enter on carnival night's scorecard starts a new year from the same lineup and number. Until its
first rehearsal, `s` goes back to that scorecard, and `r` chooses among last year's four parades.
Nothing is saved, so once you've started a parade, `q` asks first, and `y` quits.

`r` has three limits:
- If the best order is more than three changes from the last parade's, `r` says so, changes nothing
  and keeps your changes.
- Otherwise `r` discards the changes that haven't paraded, even in a new year, and `u` doesn't bring
  them back.
- A new year's first rehearsal forgets last year's orders. The menu keeps only the best score.

## What's proved
These hold for any lineup, any number for the bay and any avenue.

The parade:
- Every parade ends, since its groups can't hold each other up forever. The clock stops at the first
  second when every group is over the line.
- No two groups on the avenue ever come within a meter of each other, and none walks backward.
- Only the drummers leave the avenue, only when they're exactly level with the bay, and once at most.
  With 0 they never do, and with any other number they do, and are back before the clock stops.
- They stay until the first second when the last group to go by is a meter beyond the bay, and the
  groups after that one keep a meter short of it. They come back behind exactly the groups that they
  let by, and nobody else changes places.
- Once they've entered the avenue, even past the finish, dancers lose energy while the drummers are
  over 30 m away, and get it back while they're nearer, in the bay or not. Nobody else tires.

The score:
- Every mark for a gap names a judge who had that gap in sight, and two groups that were on the avenue
  then with nobody on it between them. It gives the widest that the judge saw it, and costs a point
  for each whole meter too many, up to ten. Every gap that's a meter or more too wide for a judge who
  sees it gets such a mark.
- A judge marks a group as tired, for two points, if and only if it has under half of its energy as
  it comes level with them.
- The story is marked if and only if its chapters are out of sequence. Each step back costs six
  points for each chapter.
- The time is marked if and only if the parade is late, at five points, plus one for each ten
  seconds or part of them.
- Nothing is marked twice. Each judge marks the gap between the same two groups once at most, and
  likewise a tired group. A step back in the story gets one mark, and so does being late.
- The score is 100 less the points of the marks. Every mark costs something, so only a parade with
  no marks scores 100.
- A parade that's late, or that tells its story out of sequence, scores under the 95 that wins, and
  never tops the standings.

The season:
- Moving and undoing never lose or repeat a group. A change either sets a different number, or moves
  just one group and lowers the number no more than it must. The season allows exactly three after
  each rehearsal. Undo restores the order and number before the latest change, and gives that change
  back.
- Each rehearsal, and carnival night, is the parade of the lineup and number as they stood, with that
  parade's own scorecard. Going out, making changes and undoing leave the earlier ones as they were.
- The same order and number always give the same parade and marks, whatever came before them.
- A new year keeps the last one's four parades and scorecards as they were, through any changes and
  undos, until its first rehearsal. It starts from the same lineup and number.
- In a new year, looking back at carnival night's scorecard, replay or moments leaves the lineup, the
  number, the changes left, the rehearsals and the best score as they were.

Bringing back the best order with `r`:
- It chooses the parade with the highest score, and the latest of equals. That's among this year's
  rehearsals, or before the first of them, last year's four parades.
- It either brings back exactly that lineup and number, which then give the same parade and scorecard
  again, or refuses and changes nothing. Its changes count like any others, three at most after a
  rehearsal.
- It never refuses while changes are free. If the latest rehearsal is the best, it never refuses, and
  spends no change.
- Otherwise it searches for a way back, and refuses if it finds none. It's only tested that it finds
  the shortest way, and finds one whenever three changes are enough.
- It leaves the earlier parades and scorecards, the rehearsals left and the best score as they were.

### Where the proofs stop
They're about the parade, the scorecard and the season as the program keeps them. Which key does what,
and what the screen shows, are only tested. The proofs don't say how soon a parade ends. Nor do they
rule out a panic, which is the program stopping at an error, such as an overflow on an absurdly long
avenue. A parade that panicked would count as having ended.

## What's checked as it runs
- Sums and indexes are in range, wherever the compiler couldn't prove it.
- An avenue's judges are in order, between the start and the finish, and have different names. Its
  bay is between the start and the finish too. Only performers have a pause. The five carnivals are
  checked for these when the program is built.
- The drummers are never asked to let by more groups than are behind them.
- The screens don't ask the season for a fourth change or a fifth parade.

## What's only tested
- That each carnival can score 100, and so can be won.
- That the fifth has at least ten ways to win, and none without the bay. `stet test` tries every order
  of it that's in sequence, with every number.
- That a parade is marched and scored with no panic, and lasts under half an hour: for every order and
  number of every carnival, by slow/every_order.stet, which is run by hand. `stet test` tries all 720
  orders of the first carnival without the bay, and shuffles of each with and without it.
- Paces and stops, and how fast energy is lost or regained. Who leads, follows and holds back around
  the bay is compared with a plain model of a parade, with 0 too.
- That `r` makes the fewest changes, and finds a way whenever three are enough. It's compared with a
  search of all that could be done by hand: between any two orders of six groups, and for samples of ten.
- The keys, and everything on the screen. The order, the number, the changes left, the scorecard,
  our score in the standings and the best score are compared with a plain model of a season.
- That `q` asks on every kind of screen once there's been a parade, that a parade stands still for
  the question, and that staying changes nothing.
- That only `f` changes the speed.
- That the text fits in 80 columns by 24 rows: each screen of one season of each carnival, all of a
  carnival's own text, and every mark that it could give. The street is wider, and scrolls.
- That the moment of a mark shows the groups that it names, and the judge who gave it.

## The code
In src/, parade.stet marches a lineup, bay.stet takes its drummers through the bay, judging.stet
scores it, and season.stet counts rehearsals and changes. way_back.stet brings back the best order.
carnivals.stet has the five puzzles, and screens/ draws the game. rulebook.stet has the rules that the
scoring is proved against, and proofs/ has the bay's rules and the argument that every parade ends.
