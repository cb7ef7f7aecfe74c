# Down the Avenue

A carnival puzzle for the terminal. You direct a samba school, the Unidos do Vaga-Lume. Put its
dancers and floats in order, watch the column stretch and bunch as performers stop for the judges,
and make three changes before the next rehearsal. After three rehearsals comes carnival night,
where 95 points out of 100 wins. There are four carnivals, and each has a perfect order.

```text
ô ô °ô°oo••ôoooo o•oo•° •  Dona Célia    ooôô °°o oooô•ooô  ••  ••o oo  Seu Otáv
ôo•°ô o o ô ooooo o o  oo    A gap!     • •o ôôo°ooôooo°oôo•ooô° o°ô•   allows 1
─────────────────────────▀▀▀▀▀▀▀▀▀▀▀▀▀▀▀──────────────────────────────▀▀▀▀▀▀▀▀▀▀
               ♫   ♫          * + *      ° o
             ♪   ♪   ♪ ><>><>  @ @         ▐▌ ▄▄     °  °    Ψ  Ψ
              o_ o_ o_ ~o~~o~ (o o)       ▗██▄██▖   ~o~~o~  .o..o.
             [▓][▓][▓]  █  █   █ ▲  13m  ▜█(*)███▛   │  │   ▟█▙▟█▙
              |\ |\ |\  |\ |\ / ^ \←────→▀⊗▀▀▀▀▀⊗▀   |\ |\   |\ |\
               Drums    Fish  Whirl       Steamer    Rain   Coral
                       ━━━━━━ ━━━━━                 ━━━━━·  ━·····
─────────────────┴ 40 m ─────────────┴ 80 m ─────────────┴ 120 m ────────────┴ 1
```

## Running it
It needs a UTF-8 terminal of at least 80 columns by 24 rows. It reads and writes no files.

    stet build
    tmp/main

| Where | Keys |
|-|-|
| In a carnival | `?` explains the rules, `m` opens the menu and `q` quits. `h j k l` work as arrows |
| Lineup | `↑ ↓` choose, Space picks a group up or puts it down, `u` undoes, `g` starts the parade, `s` shows the last marks |
| Parade | Space pauses, `← →` wind, `f` goes faster, `↑ ↓` follow a group, Enter skips to the scorecard |
| Scorecard | `↑ ↓` choose a mark, Space shows the moment that it was given, `r` replays, Enter goes on |

Enter on carnival night's scorecard starts a new year from the same lineup. Until its first rehearsal,
`s` goes back to that scorecard. Nothing is saved, so once you've started a parade, `q` asks first,
and `y` quits.

## What's proved
These hold for any lineup and any avenue.

The parade:
- Every parade ends, since its groups can't hold each other up forever. The clock stops at the first
  second when every group is over the line.
- No two groups ever come within a meter of each other or change places, and none walks backward.
- Once they've entered the avenue, even past the finish, dancers lose energy while the drummers are
  over 30 m away, and get it back while they're nearer. Nobody else tires.

The score:
- Every mark for a gap names two neighboring groups and a judge who had that gap in sight. It gives
  the widest that the judge saw it, and costs a point for each meter too many, up to ten. Every gap
  that's too wide for a judge who sees it gets such a mark.
- A judge marks a group as tired, for two points, if and only if it has under half of its energy as
  it comes level with them.
- The story is marked if and only if its chapters are out of sequence. Each step back costs six
  points for each chapter.
- The time is marked if and only if the parade is late, at five points, plus one for each ten
  seconds or part of them.
- Nothing is marked twice: not a pair of groups or a tired group by one judge, nor a step back in the
  story, nor the time.
- The score is 100 less the points of the marks. Every mark costs something, so only a parade with
  no marks scores 100.
- A parade that's late, or that tells its story out of sequence, scores under the 95 that wins, and
  never tops the standings.

The season:
- Moving and undoing never lose or repeat a group. A change moves just one group, and the season
  allows exactly three after each rehearsal. Undo restores the order before the latest change, and
  gives that change back.
- Each rehearsal, and carnival night, is the parade of the lineup as it stood, with that parade's own
  scorecard. Going out, moving and undoing leave the earlier ones as they were.
- The same order always gives the same parade and marks, whatever came before it.
- A new year keeps the last one's four parades and scorecards as they were, through any moves and
  undos, until its first rehearsal.
- Opening that carnival night's scorecard again, choosing a mark, starting its replay or a moment and
  going back to the lineup leave the lineup, the changes left, the rehearsals and the best score as
  they were. That the keys do no more than this is only tested.

### Where the proofs stop
They're about the parade, the scorecard and the season as the program keeps them, and not about how
those are drawn. They don't say how soon a parade ends. Nor do they rule out a panic, such as an
overflow on an absurdly long avenue, which would count as an end.

## What's checked as it runs
- Sums and indexes are in range, wherever the compiler couldn't prove it.
- An avenue's judges are in order, between the start and the finish, and have different names. Only
  performers have a pause. The four carnivals are checked for these when the program is built.
- The screens don't ask the season for a fourth change or a fifth parade.

## What's only tested
- That each carnival can score 100, and so can be won.
- That a parade is marched and scored with no panic, and lasts under half an hour: for every order of
  every carnival, by slow/every_order.stet, which is run by hand. `stet test` tries all 720 orders of
  the first carnival, and shuffles of the others.
- Paces and stops, and how fast energy is lost or regained.
- The keys, and everything on the screen. The order, the changes left, the scorecard, our score in
  the standings and the best score are compared with a plain model of a season.
- That `q` asks on every kind of screen once there's been a parade, that a parade stands still for
  the question, and that staying changes nothing.
- That only `f` changes the speed.
- That the text fits in 80 columns by 24 rows: each screen of one season of each carnival, all of a
  carnival's own text, and every mark that it could give. The street is wider, and scrolls.
- That the moment of a mark shows the groups that it names, and the judge who gave it.

## The code
In src/, parade.stet marches a lineup, judging.stet scores it, and season.stet counts rehearsals and
changes. carnivals.stet has the four puzzles, and screens/ draws the game. rulebook.stet has the
rules that the scoring is proved against, and proofs/ has the argument that every parade ends.
