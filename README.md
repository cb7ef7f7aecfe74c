# Down the Avenue

This is a carnival puzzle for the terminal. You direct a samba school, the Unidos do Vaga-Lume, and
your job is to put its dancers and floats in an order that keeps the parade in one piece. The column
stretches and bunches as performers stop for the judges, and dancers who are far from the drums get
tired. A parade starts with 100 points, and loses some for wide gaps, for tired dancers, for telling
its story out of sequence and for finishing late. It takes 95 to win on carnival night. There are
five carnivals, and each has a perfect order.

The drummers can pull into a bay beside the avenue, play while some groups go by, and rejoin behind
them. That brings the drums nearer to the dancers at the back, but leaves a hole to close. In this
screen the drummers are in the bay, and the hole is 22 m wide.

```text
 The River Who Ran Away to Sea                                 Rehearsal 3 of 3
  3:10 of 11:00  paused                                               Score 100
ôooo•  ••o°oo oo oô│♫o_♪o_♫o_│oooo o•oo•° •  Dona Célia    ooôô °°o oooô•ooô  ••
 ooooô ooo•• oo •oô│[▓][▓][▓]│ooooo o o  oo  allows 11 m  • •o ôôo°ooôooo°oôo•oo
───────────────────┘  Drums  └ bay ────────▀▀▀▀▀▀▀▀▀▀▀▀▀▀▀──────────────────────
               ┊                                ° o
               Ψ  Ψ            ><>><>    @ @      ▐▌ ▄▄     °  °
              ~o~~o~           ~o~~o~   ~o_o~    ▗██▄██▖   ~o~~o~
              ▟█▙▟█▙    22m     █  █     █ ▲    ▜█(*)███▛   │  │
               |\ |\←─────────→ |\ |\    |\|\   ▀⊗▀▀▀▀▀⊗▀   |\ |\
              Coral             Fish    Whirl    Steamer    Rain
              ━━━━━━           ━━━━━━   ━━━━━              ━━━━━·
──────── start ┴───────────────────┴ 40 m ─────────────┴ 80 m ─────────────┴ 120
                         ▾ Dona Célia                    ▾ Seu Otávio
├■■■■·······■■■■■··■■■··■■■■■■■·■■■■···········································┤
     ♫♫♫♫♫♫ bay
 Press ↑ or ↓ to follow a group.






 Space play  ←→ wind  f faster  Enter scorecard  ? help  m menu  q quit
```

## Running it
The game needs a UTF-8 terminal of at least 80 columns by 24 rows. It reads and writes no files.
These commands build it and start it.

    stet build
    tmp/main

## A first game
1. Press Enter to open the first carnival. Its lineup lists the groups from first to last.
2. Press `g` to rehearse them as they are. Watch the parade, or press Enter to skip to its end.
3. The scorecard shows **54 points**, and gives a reason for each point that was lost. The Coral
   Queens lead, but they belong to the story's last chapter, and they're slow.
4. Press Enter to go back to the lineup. Press Space to pick up the Coral Queens, `↓` five times to
   carry them to last place, and Space to put them down. You have 2 changes left.
5. Press `g` to rehearse again, and Enter to skip to the end. The scorecard shows **88 points**. All
   that the judges still mark is a gap behind the Paddle Steamer, which is yours to close.

## How to play
A year has three rehearsals, and then carnival night. Until the first rehearsal you can rearrange
the groups as much as you like, and after each one you get three changes. A change either moves one
group any distance, or sets a different number of groups for the drummers to let by in the bay. With
0 they skip the bay. The fifth carnival can't be won without it.

| Where | Keys |
|-|-|
| Anywhere | `?` explains the rules, on two pages that `← →` turn. `q` quits, and `h j k l` work as arrows. In a carnival, `m` opens the menu. |
| Menu | `↑ ↓` choose a carnival, and Enter opens it. |
| Lineup | `↑ ↓` choose a group, and Space or Enter picks it up or puts it down. Esc puts it back. `b` opens the choice for the bay, `u` undoes a change, `r` brings back the best order, `g` starts the parade and `s` shows the last scorecard. |
| Bay | `↑ ↓` choose how many groups the drummers let by. Space or Enter accepts the number, and Esc cancels. |
| Parade | Space pauses, `← →` wind back and on, `f` changes the speed and `↑ ↓` follow a group. Enter or Esc skips to the scorecard. |
| Scorecard | `↑ ↓` choose a mark, and Space shows the moment when it was given. `r` replays the parade, and Enter goes back to the lineup. |

Enter on carnival night's scorecard starts a new year from the same lineup and number. Until its
first rehearsal, `s` goes back to that scorecard, and `r` chooses among last year's four parades.
Nothing is saved, so once you've started a parade, `q` asks first, and `y` quits.

In the lineup, `r` brings back the order and number of this year's best rehearsal. Of equal scores,
it takes the latest. It goes back to the order that last paraded, and from there makes as few changes
as it can. Those count as yours, and `u` takes them back one at a time. It has three limits:
- If the best order is more than three changes from the last parade's, `r` says so, changes nothing
  and keeps your changes. That can't happen while changes are free.
- Otherwise `r` discards the changes that haven't paraded, even in a new year, and `u` doesn't bring
  them back.
- A new year's first rehearsal forgets last year's orders. The menu keeps only the best score.

## What's proved
The compiler proves these rules for any lineup, any number for the bay and any avenue.

### The parade
- Every parade ends, since its groups can't hold each other up forever. The clock stops at the first
  second when every group is over the line.
- No two groups on the avenue ever come within a meter of each other, and none walks backward.
- Only the drummers leave the avenue, only when they're exactly level with the bay, and once at most.
  With 0 they never do, and with any other number they do, and are back before the clock stops.
- They stay until the first second when the last group to go by is a meter beyond the bay, and the
  groups after that one keep a meter short of it. They come back behind exactly the groups that they
  let by, and nobody else changes places.
- Once they've entered the avenue, even past the finish, dancers lose energy while the drummers are
  over 30 m away, and get it back while they're nearer, in the bay or not. Nobody else tires.

### The score
- Every mark for a gap names a judge who had that gap in sight, and two groups that were on the avenue
  then with nobody on it between them. It gives the widest that the judge saw it, and costs a point
  for each whole meter too many, up to ten. Every gap that's a meter or more too wide for a judge who
  sees it gets such a mark.
- A judge marks a group as tired, for two points, if and only if it has under half of its energy as
  it comes level with them.
- The story is marked if and only if its chapters are out of sequence. Each step back costs six
  points for each chapter.
- The time is marked if and only if the parade is late, at five points, plus one for each ten
  seconds or part of them.
- Nothing is marked twice. Each judge marks the gap between the same two groups once at most, and
  likewise a tired group. A step back in the story gets one mark, and so does being late.
- The score is 100 less the points of the marks. Every mark costs something, so only a parade with
  no marks scores 100.
- A parade that's late, or that tells its story out of sequence, scores under the 95 that wins, and
  never tops the standings.

### The season
- Moving and undoing never lose or repeat a group. A change either sets a different number, or moves
  just one group and lowers the number no more than it must. The season allows exactly three after
  each rehearsal. Undo restores the order and number before the latest change, and gives that change
  back.
- Each rehearsal, and carnival night, is the parade of the lineup and number as they stood, with that
  parade's own scorecard. Going out, making changes and undoing leave the earlier ones as they were.
- The same order and number always give the same parade and marks, whatever came before them.
- A new year keeps the last one's four parades and scorecards as they were, through any changes and
  undos, until its first rehearsal. It starts from the same lineup and number.
- In a new year, looking back at carnival night's scorecard, replay or moments leaves the lineup, the
  number, the changes left, the rehearsals and the best score as they were.

### Bringing back the best order
- `r` chooses the parade with the highest score, and the latest of equals. It looks at this year's
  rehearsals, or before the first of them, last year's four parades.
- It either brings back exactly that lineup and number, which then give the same parade and scorecard
  again, or refuses and changes nothing. Its changes count like any others, three at most after a
  rehearsal.
- It never refuses while changes are free. If the latest rehearsal is the best, it never refuses, and
  spends no change.
- Otherwise it searches for a way back, and refuses if it finds none. It's only tested that it finds
  the shortest way, and finds one whenever three changes are enough.
- It leaves the earlier parades and scorecards, the rehearsals left and the best score as they were.

### Where the proofs stop
They're about the parade, the scorecard and the season as the program keeps them. Which key does what,
and what the screen shows, are only tested. The proofs don't say how soon a parade ends. Nor do they
rule out a panic, which is the program stopping at an error, such as an overflow on an absurdly long
avenue. A parade that panicked would count as having ended.

## What's checked as it runs
- Sums and indexes are in range, wherever the compiler couldn't prove it.
- An avenue's judges are in order, between the start and the finish, and have different names. Its
  bay is between the start and the finish too. Only performers have a pause. The five carnivals are
  checked for these when the program is built.
- The drummers are never asked to let by more groups than are behind them.
- The screens don't ask the season for a fourth change or a fifth parade.

## What's only tested
- Each carnival can score 100, and so can be won.
- The fifth has at least ten ways to win, and none without the bay. `stet test` tries every order of
  it that's in sequence, with every number.
- A parade is marched and scored with no panic, and lasts under half an hour. `stet test` tries all
  720 orders of the first carnival without the bay, and shuffles of each carnival with and without it.
  slow/every_order.stet, which is run by hand, tries every order and number of every carnival.
- Examples check the paces and stops, and how fast energy is lost or regained. Who leads, follows and
  holds back around the bay is compared with a plain model of a parade, with 0 too.
- `r` makes the fewest changes, and finds a way whenever three are enough. It's compared with a search
  of all that could be done by hand, between any two orders of six groups and for samples of ten.
- Tests type the keys and read the screens. They compare the order, the number, the changes left, the
  scorecard, our score in the standings and the best score with a plain model of a season.
- `q` asks on every kind of screen once there's been a parade. A parade stands still for the question,
  and staying changes nothing.
- Only `f` changes the speed.
- The text fits in 80 columns by 24 rows. Tests look at each screen of one season of each carnival,
  all of a carnival's own text, and every mark that it could give. The street is wider, and scrolls.
- The moment of a mark shows the groups that it names, and the judge who gave it.
- The first game above gives the scores that it shows, and the picture is a real screen.

## The code
The game is in src/.

| Where | What it does |
|-|-|
| school.stet, carnivals.stet, looks.stet | These say what a carnival is made of, and give the five puzzles and their costumes. |
| parade.stet | This marches a lineup. gaps.stet finds neighbors and the gaps between them, and bay.stet takes the drummers through the bay. |
| judging.stet | This scores a parade. rulebook.stet states the rules again, and the scoring is proved against them. |
| season.stet | This counts rehearsals and changes. way_back.stet brings back the best order. |
| league.stet | This has the rival schools and the standings. |
| app.stet, play.stet, playback.stet | These keep what the player is doing in the whole game, in one carnival and in one parade. |
| main.stet, view.stet, screens/ | These take over the terminal, choose the screen, read the keys and draw. |
| proofs/ | bay_rules.stet has the bay's rules, ending.stet shows that every parade ends, and same_again.stet shows that an order always parades the same. |
| testing/ | This has what the tests share. player.tests types keys and reads screens, orders.tests names and lists orders, reports.tests puts a parade into words, and samples.tests has small groups and avenues. |

The tests of x.stet are beside it, in x.tests, and season.tests covers way_back.stet too. In
screens/, the other .tests files are each named for a subject, such as best_order.tests and
new_year.tests, and season_model.tests has the plain model of a season. Outside src/, test/run.stet
plays the built program in a terminal. Be warned that the tests give away winning orders.

`stet prove --thorough` proves the claims, and `stet test --thorough --scripts` runs the tests.
