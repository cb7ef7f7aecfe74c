import ./carnivals
import ./testing/orders { drummers_last, order_a, order_b, perfect_river }
import ./testing/player {
  Player, down, enter, escape, expect_order, left, line_with, player_after,
  player_on_carnival_night, player_with, quit_question, right, squeezed, up,
}

test "the menu lists the carnivals, and Enter opens the chosen one" {
  var player = Player.new()
  expect player.screen().contains("▸ The River Who Ran Away to Sea")
  expect player.screen().count(" groups") == 5
  expect player.press(up).contains("▸ The Kite Who Borrowed the Wind")
  expect player.press(up).contains("▸ The Firefly Who Lit the City")
  expect player.press(enter).contains("Shadow Troupe")
}

test "a visit to the menu keeps the lineup" {
  var player = Player.new()
  before = player.press("{enter} j ")
  expect player.press("mj{enter}mk{enter}") == before
}

test "a window that's too small says so, and q still quits" {
  var player = Player.new(each((79, 24), (80, 23)))
  expect player.screen().contains("needs 80 columns and 24 rows")
  _ = player.press("q")
  expect player.session.has_quit()
}

test "the scorecard gives the reason for every point that was lost" {
  var player = Player.new()
  _ = player.press(enter)
  screen = player.go_out()
  expect screen.contains("Rehearsal 1 of 3") and screen.contains("54 points")
  expect screen.contains("-12  The story runs backward: Coral Queens, then Raindrops")
  expect screen.contains("-2  Dona Célia saw 13 m between Paddle Steamer and Whirlpool")
  expect screen.contains("-3  Seu Otávio saw 13 m between Paddle Steamer and Whirlpool")
  expect screen.contains("-2  Dona Célia saw Coral Queens go by looking tired")
  expect screen.contains("-2  Seu Otávio saw Coral Queens go by looking tired")
  expect screen.contains("-25  The parade ran 3:15 over its time")
}

test "carnival night ranks the school, and then another year begins" {
  var player = player_with(0, perfect_river)
  for _ in 0..3 {
    expect player.go_out().contains("100 points")
    _ = player.press(enter)
  }

  screen = player.go_out()
  expect screen.contains("Champions!") and screen.contains("1. Unidos do Vaga-Lume")
  expect player.press(enter).contains("Move as many groups as you like")
  expect line_with(player.press("m"), "The River").contains("best 100 ★")
}

test "a scorecard that's longer than the screen scrolls, and cuts off no reason" {
  var player = Player.new()
  _ = player.press("{up}{up}{enter}{up}{up}{up} jjj ")
  for _ in 0..3 {
    _ = player.go_out()
    _ = player.press(enter)
  }

  _ = player.go_out()
  marks = copy player.app.plays[3].latest().card.marks
  expect marks.size > 15
  for mark in marks {
    expect player.screen().contains(mark.reason())
    _ = player.press(down)
  }
}

test "the parade plays by itself, can be paused, wound and sped up, and ends at its scorecard" {
  var player = Player.new()
  expect player.press(enter + "g").contains("0:00 of 11:00")
  expect player.wait(20).contains("0:20 of 11:00")
  _ = player.press(" ")
  expect player.wait(20).contains("0:20 of 11:00")
  expect player.press(right).contains("0:30 of 11:00")
  expect player.press(left.repeat(4)).contains("0:00 of 11:00")
  _ = player.press(" f")
  expect player.wait(20).contains("1:20 of 11:00")
  expect player.wait(200).contains("54 points")
}

test "a mark appears when it's given, and not before" {
  var player = Player.new()
  expect player.press(enter + "g").contains("Score 100")
  expect not player.screen().contains("runs backward")
  screen = player.press(right.repeat(6))
  expect screen.contains("Score 88") and screen.contains("runs backward")
}

// Each choice is a key that the screen is listening for, or else a moment's wait.
test "no keys crash the game, lose a group or get an extra parade" (choices: List<u8>) {
  var player = Player.new()
  _ = player.screen()
  for choice in choices.first_items(60) {
    events = player.session.active_events().filter(event => event is not :key(:char('q'), _))
    if events.get(choice % (events.size + 1)) is some(event) { player.session.send_event(event) }
    _ = player.wait(1)
    for play in player.app.plays {
      names = play.shown_order().lineup.map(group => group.name)
      expect names.sorted() == play.season.carnival.groups.map(group => group.name).sorted()
      expect play.season.outings.size <= 4
    }
  }
}

test "each carnival's parade can be drawn from start to finish, on a small screen or a large one" {
  var player = Player.new(each((80, 24), (213, 57)))
  _ = player.press(down.repeat(each(0..carnivals.all.size)) + enter + "g" + " ")
  duration = player.play().latest().parade.duration()
  expect player.screen().contains("start")
  for _ in 0..=duration by 30 {
    expect player.press(right.repeat(3) + down).contains("Score")
  }

  // A camera that's following the leader can't see the finish line.
  while player.play().playback.focus is not none { _ = player.press(down) }
  expect player.screen().contains("finish")
}

test "the whole of the help fits, and the parade waits for it" {
  var player = Player.new()
  _ = player.press(enter + "g")
  before = player.wait(5)
  screen = player.press("?")
  expect screen.contains("95 of 100 points wins carnival night.")
  expect screen.contains("In the lineup, r takes back your changes, and then spends as few as")
  expect screen.contains("it can to bring back the best rehearsal's order, if 3 are enough.")
  expect screen.contains("Going back costs 6 points for each chapter.")
  expect screen.contains("Being late costs 5 points, plus 1 for each 10 seconds or part of them.")
  expect screen.contains("The same order always gives the same parade.")
  _ = player.wait(20)
  expect player.press(escape) == before
}

test "the help's second page explains the bay, and the help opens at its first" {
  var player = Player.new()
  first = player.press("?")
  second = player.press(each(right, left, "l", "h"))
  expect second.contains("page 2 of 2") and second.contains("a bay beside it, 18 m long")
  expect second.contains("may mark two gaps ahead of one group.")
  expect player.press(right) == first

  // Sent together, Esc and ? would be one key, Alt-?.
  _ = player.press(right + escape)
  expect player.press("?") == first
}

test "holding Enter down spends no rehearsal" {
  var player = Player.new()
  _ = player.press(enter + "g" + enter.repeat(20))
  expect player.app.plays[0].season.outings.size == 1
}

test "a perfect scorecard has no mark to choose or to show" {
  var player = player_with(0, perfect_river)
  card = player.go_out()
  expect card.contains("The judges found nothing to mark.")
  expect player.press("{down} {up} ") == card
}

test "r replays the parade from its start, and spends no rehearsal" {
  var player = Player.new()
  start = player.press(enter + "g")
  card = player.press(right + enter)
  expect player.press("r") == start
  expect player.press(enter) == card
}

test "following a group shows its gap, its energy and how far it is from the drums" {
  var player = Player.new()
  screen = player.press(enter + "g" + down + down)
  expect line_with(screen, "Raindrops:").trim()
    == "Raindrops: keeping step, 4 m gap ahead, energy 100%, drums 56 m"
}

test "only f changes the speed, and each carnival has its own" {
  var player = Player.new()
  moment = player.press("{enter}gf{enter} ")
  expect moment.contains("paused") and moment.contains("f slower")
  expect player.press("{enter}r").contains("f slower")
  expect player.press("{enter}{enter}g").contains("f slower")
  expect player.wait(20).contains("1:20 of 11:00")

  expect player.press("m{down}{enter}g").contains("f faster")
  expect player.press("{enter} ").contains("f faster")
}

test "carnival night is the last parade until the new year's first rehearsal" {
  var player = player_on_carnival_night()
  expect player.screen().contains("Enter try again")
  screen = player.press(enter)
  expect screen.contains("Next: Rehearsal 1 of 3") and screen.contains("s marks")
  expect screen.contains("Move as many groups as you like.")
  expect line_with(screen, "Alley Cats").trim().ends_with("gap -17 tired -4")

  lineup = player.press("{up} {down} ")
  expect lineup.lines()[3].contains("Alley Cats") and lineup.lines()[3].contains("gap -17 tired -4")
  card = player.press("s")
  expect card.lines()[0].contains("Carnival night") and card.contains("52 points")
  expect card.contains("52 → 52 → 52 → 52") and card.contains("Last place.")

  moment = player.press("{down}{down} ")
  expect moment.lines()[2].contains("Dona Célia")
  expect moment.contains("Dona Célia saw 16 m between Full Moon and Alley Cats")
  expect line_with(moment, "Alley Cats:").contains("16 m gap ahead")

  expect player.press(enter + enter) == lineup
  expect line_with(player.press("m"), "the Moon").trim().ends_with("best 52")

  next = player.press("{enter}g{enter}{enter}s")
  expect next.contains("Rehearsal 1 of 3") and next.contains("Enter make changes")
  expect not next.contains("→") and not next.contains("Unidos")
}

test "carnival night looks just as it did, whatever has been moved since" {
  // The scorecard, a mark's moment, and the replay from its start to its end.
  tour = ["", "{down} ", "{enter}{up}r", right.repeat(40) + down, right.repeat(90), enter]
  var player = player_on_carnival_night()
  that_night = tour.map(keys => player.press(keys))

  lineup = player.press(enter + " jjj k".repeat(5))
  _ = player.press("s")
  for step, keys in tour {
    expect player.press(keys).trim()
      == that_night[step].trim().replace("Enter try again", "Enter back to lineup")
  }

  // The moves made since can still be undone.
  expect player.press(enter) == lineup
  _ = player.press("uuuuu")
  expect player.order() == carnivals.all[1].groups.map(group => group.name)
}

test "before the first parade, q quits at once" {
  var player = Player.new()
  _ = player.press(each("", "?", "{enter} j ", "{enter} j"))
  expect not player.press("q").contains(quit_question) and player.session.has_quit()
}

test "after a rehearsal q asks, any other key only closes the question, and y quits" {
  var player = Player.new()
  carrying = player.press("{enter}g{enter}{enter} j")
  expect carrying.contains("↕") and carrying.contains("3 changes left")
  asking = player.press("q")
  expect asking.contains(quit_question) and asking.contains("y quits, any other key stays")
  expect player.press("u") == carrying

  menu = player.press(" m")
  expect player.press("q").contains(quit_question)
  expect player.press("q") == menu and not player.session.has_quit()
  _ = player.press("qy")
  expect player.session.has_quit()
}

// From the end of carnival night, these keys lead to every kind of screen. The last goes to a
// carnival that has had no parade.
const ways_from_carnival_night: List<Text> = [
  "",
  " ",
  "r",
  "?",
  "m",
  enter,
  "{enter} j  j",
  "{enter}s",
  "{enter}bjj",
  "{enter}g{enter}{enter} j ",
  "mj{enter}",
]

test "q asks on every screen and in any window, and staying changes nothing" {
  var player = player_on_carnival_night()
  _ = player.press(each(ways_from_carnival_night))
  player.session.resize(each((80, 24), (79, 24), (80, 23), (30, 2)))
  (screen, app) = (player.screen(), copy player.app)

  ctrl_z = "\x1a"
  keys = "qnYugsbrfm?hjkl \t".char_list().map(key => "{key}")
  for key in keys + [enter, escape, up, down, left, right, ctrl_z] {
    asking = player.press("q")
    expect asking.contains(quit_question) and asking.contains("y quits, any other key stays")
    expect player.press(key) == screen and player.app == app

    // The same goes for keys that arrive together.
    expect player.press("q" + key) == screen and player.app == app
  }

  _ = player.press("y")
  expect not player.session.has_quit()
  _ = player.press("qy")
  expect player.session.has_quit()
}

test "a parade stands still for the question, and then plays on" {
  var player = Player.new()
  _ = player.press(enter + "g")
  before = player.wait(20)
  asking = player.press("q")
  expect player.wait(100) == asking
  expect player.press(" ") == before and not before.contains("paused")
  expect player.wait(20).contains("0:40 of 11:00")
}

test "the question outlasts a change in the window's size" {
  var player = Player.new()
  before = player.press(enter + "g")
  _ = player.press("q")
  for size in [(20, 5), (80, 24)] {
    player.session.resize(size)
    expect squeezed(player.wait(5)).contains(quit_question)
  }

  expect player.press("n") == before
}

test "the number is kept into a new year, and a replay uses the one that paraded" {
  var player = player_with(0, order_a)
  _ = player.accept(1)
  _ = player.press("g{enter}{enter}".repeat(3))
  expect player.go_out().contains("Champions!")
  expect player.press(enter).contains("let 1 by, and rejoin behind Whirlpool.")

  expect player.accept(0).contains("let 0 by")
  expect player.press("s").contains("99 points")
  replay = player.press("r " + right.repeat(18) + down.repeat(4))
  expect replay.contains("3:00 of 11:00") and replay.contains("┘  Drums  └ bay")
  expect line_with(replay, "Drummers:").trim() == "Drummers: playing in the bay"
  expect replay.lines()[15].contains("♫♫♫♫♫")

  expect player.press("m{down}{enter}").contains("Bay at 80 m: the drummers let 0 by")
}

test "r brings back the best rehearsal, by changes that u takes back one at a time" {
  var player = player_after(0, order_a, [(1, 99)])
  player.move("Coral Queens", 0)
  _ = player.accept(0)
  player.parade_for(58)
  last = player.order().join(", ")

  screen = player.press("r")
  expect_order(screen, order_a, 1, "1 change left.")
  expect screen.contains("Back to rehearsal 1, which scored 99.")
  expect player.press("s").contains("58 points")
  expect player.press(enter + "u").contains("2 changes left.")
  expect last.starts_with("Coral Queens")
  expect_order(player.press("u"), last, 0, "3 changes left.")

  card = player.press("rg" + enter)
  expect card.contains("Rehearsal 3 of 3") and squeezed(card).contains("99 points in 10:34")
}

test "r works with no changes left, and again changes nothing more" {
  var player = player_after(0, order_a, [(1, 99)])
  for number in [2, 0] { _ = player.accept(number) }
  player.move("Coral Queens", 0)
  expect player.screen().contains("No changes left.")

  screen = player.press("r")
  expect_order(screen, order_a, 1, "3 changes left.")
  expect player.press("r") == screen
  undone = player.press("u")
  expect_order(undone, order_a, 1, "3 changes left.")
  expect not undone.contains("Back to")
}

test "r spends a change on a number that a move had lowered" {
  var player = player_after(0, order_a, [(1, 99)])
  player.move("Drummers", 5)
  expect player.let_by() == 0
  player.parade_for(94)
  expect_order(player.press("r"), order_a, 1, "1 change left.")
}

test "r spends no change on a number that its move lowers" {
  var player = player_with(0, drummers_last)
  player.parade_for(94)
  player.move("Drummers", 1)
  _ = player.accept(3)
  player.parade_for(92)
  expect_order(player.press("r"), drummers_last, 0, "2 changes left.")
}

test "of equal scores, r brings back the latest" {
  var player = player_after(1, order_b, [(0, 100), (1, 100), (5, 92)])
  screen = player.press("r")
  expect_order(screen, order_b, 1, "2 changes left.")
  expect screen.contains("Back to rehearsal 2, which scored 100.")
  card = player.go_out()
  expect card.contains("Carnival night") and squeezed(card).contains("100 points in 14:45")
}

test "r may spend all three changes" {
  var player = player_after(1, order_b, [(0, 100)])
  player.move("Full Moon", 7)
  player.move("Great Rooster", 0)
  player.move("Alley Cats", 4)
  expect player.order().join(", ")
    == "Great Rooster, Flag Couple, Drummers, Lamplighters, Alley Cats, Fruit Sellers, "
      + "Sleepwalkers, Full Moon"
  player.parade_for(42)
  _ = player.accept(2)
  expect_order(player.press("r"), order_b, 0, "No changes left.")
}

test "r chooses among last year's parades, until the new year's first rehearsal" {
  var player = player_after(0, order_a, [(0, 85), (1, 99), (2, 92), (0, 85)])
  player.move("Coral Queens", 0)
  screen = player.press("r")
  expect_order(screen, order_a, 1, "Move as many groups as you like.")
  expect screen.contains("Back to rehearsal 2, which scored 99.")
  expect player.press("s").contains("85 points")
  expect line_with(player.press(enter + "m"), "The River").trim().ends_with("best 85")

  _ = player.press(enter)
  _ = player.accept(2)
  player.parade_for(92)
  later = player.press("r")
  expect_order(later, order_a, 2, "3 changes left.")
  expect later.contains("Back to rehearsal 1, which scored 92.")
}

test "r may bring back carnival night" {
  var player = player_after(0, order_a, [(0, 85), (2, 92), (0, 85), (1, 99)])
  player.move("Coral Queens", 0)
  screen = player.press("r")
  expect_order(screen, order_a, 1, "Move as many groups as you like.")
  expect screen.contains("Back to carnival night, which scored 99.")
}

test "r does nothing before a parade, with a group in the air or with the bay's choice open" {
  var player = Player.new()
  moved = player.press("{up}{up}{enter} j ")
  expect player.press("r") == moved
  rehearsed = player.order().join(", ")

  _ = player.press("g{enter}{enter}jj j ")
  for opening in [" j", "bj"] {
    busy = player.press(opening)
    expect busy.contains("Esc")
    expect player.press("r") == busy
    expect player.press(escape).contains("2 changes left.")
  }

  screen = player.press("r")
  expect player.order().size == 10
  expect_order(screen, rehearsed, 0, "3 changes left.")
  score = player.app.plays[3].latest().card.score()
  expect screen.lines()[15].trim() == "Back to rehearsal 1, which scored {score}."
  player.expect_nothing_cut_off()
}

test "r leaves the cursor on its row, and the next key clears the notice and does its usual job" {
  var player = player_after(0, order_a, [(1, 99)])
  var twin = player_after(0, order_a, [(1, 99)])
  _ = twin.press("jj")
  expect player.press(" jj r").lines()[5].contains("▸ ██ Leaping Fish")

  for key in each("j", " ", "b", "x", "s{enter}", "??", "m{enter}", "qn").chars {
    expect player.press("{key}") == twin.press("{key}") and player.app == twin.app
  }
}

test "r says so if the best order is more than three changes away, and keeps my changes" {
  var player = player_after(0, order_a, [(1, 99)])
  for (first, second, to) in [("Coral Queens", "Whirlpool", 0), ("Drummers", "Leaping Fish", 2)] {
    player.move(first, to)
    player.move(second, to + 1)
    _ = player.press("g{enter}{enter}")
  }

  before = player.press(" j ")
  screen = player.press("r")
  expect screen.lines()[15].trim()
    == "Can't go back to rehearsal 1, which scored 99: it takes more than 3 changes."
  expect screen.lines()[..15] == before.lines()[..15] and screen.contains("2 changes left.")
  player.expect_nothing_cut_off()
  expect player.press("x") == before
}
