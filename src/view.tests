import ./testing/orders { perfect_river }
import ./testing/player {
  Player, down, enter, escape, left, line_with, player_on_carnival_night, player_with,
  quit_question, right, squeezed, up,
}
import ./carnivals

test "the menu lists the carnivals, and Enter opens the chosen one" {
  var player = Player.new()
  expect player.screen().contains("▸ The River Who Ran Away to Sea")
  expect player.screen().count(" groups") == 5
  expect player.press(up).contains("▸ The Kite Who Borrowed the Wind")
  expect player.press(up).contains("▸ The Firefly Who Lit the City")
  expect player.press(enter).contains("Shadow Troupe")
}

test "a visit to the menu keeps the lineup" {
  var player = Player.new()
  before = player.press("{enter} j ")
  expect player.press("mj{enter}mk{enter}") == before
}

test "a window that's too small says so, and q still quits" {
  var player = Player.new(each((79, 24), (80, 23)))
  expect player.screen().contains("needs 80 columns and 24 rows")
  _ = player.press("q")
  expect player.session.has_quit()
}

test "the scorecard gives the reason for every point that was lost" {
  var player = Player.new()
  _ = player.press(enter)
  screen = player.go_out()
  expect screen.contains("Rehearsal 1 of 3") and screen.contains("54 points")
  expect screen.contains("-12  The story runs backward: Coral Queens, then Raindrops")
  expect screen.contains("-2  Dona Célia saw 13 m between Paddle Steamer and Whirlpool")
  expect screen.contains("-3  Seu Otávio saw 13 m between Paddle Steamer and Whirlpool")
  expect screen.contains("-2  Dona Célia saw Coral Queens go by looking tired")
  expect screen.contains("-2  Seu Otávio saw Coral Queens go by looking tired")
  expect screen.contains("-25  The parade ran 3:15 over its time")
}

test "a scorecard that's longer than the screen scrolls, and cuts off no reason" {
  var player = Player.new()
  _ = player.press("{up}{up}{enter}{up}{up}{up} jjj ")
  for _ in 0..3 {
    _ = player.go_out()
    _ = player.press(enter)
  }

  _ = player.go_out()
  marks = copy player.app.plays[3].latest().card.marks
  expect marks.size > 15
  for mark in marks {
    expect player.screen().contains(mark.reason())
    _ = player.press(down)
  }
}

test "the parade plays by itself, can be paused, wound and sped up, and ends at its scorecard" {
  var player = Player.new()
  expect player.press(enter + "g").contains("0:00 of 11:00")
  expect player.wait(20).contains("0:20 of 11:00")
  _ = player.press(" ")
  expect player.wait(20).contains("0:20 of 11:00")
  expect player.press(right).contains("0:30 of 11:00")
  expect player.press(left.repeat(4)).contains("0:00 of 11:00")
  _ = player.press(" f")
  expect player.wait(20).contains("1:20 of 11:00")
  expect player.wait(200).contains("54 points")
}

test "a mark appears when it's given, and not before" {
  var player = Player.new()
  expect player.press(enter + "g").contains("Score 100")
  expect not player.screen().contains("runs backward")
  screen = player.press(right.repeat(6))
  expect screen.contains("Score 88") and screen.contains("runs backward")
}

// Each choice is a key that the screen is listening for, or else a moment's wait.
test "no keys crash the game, lose a group or get an extra parade" (choices: List<u8>) {
  var player = Player.new()
  _ = player.screen()
  for choice in choices.first_items(60) {
    events = player.session.active_events().filter(event => event is not :key(:char('q'), _))
    if events.get(choice % (events.size + 1)) is some(event) { player.session.send_event(event) }
    _ = player.wait(1)
    for play in player.app.plays {
      names = play.shown_order().lineup.map(group => group.name)
      expect names.sorted() == play.season.carnival.groups.map(group => group.name).sorted()
      expect play.season.outings.size <= 4
    }
  }
}

test "each carnival's parade can be drawn from start to finish, on a small screen or a large one" {
  var player = Player.new(each((80, 24), (213, 57)))
  _ = player.press(down.repeat(each(0..carnivals.all.size)) + enter + "g" + " ")
  duration = player.play().latest().parade.duration()
  expect player.screen().contains("start")
  for _ in 0..=duration by 30 {
    expect player.press(right.repeat(3) + down).contains("Score")
  }

  // A camera that's following the leader can't see the finish line.
  while player.play().playback.focus is not none { _ = player.press(down) }
  expect player.screen().contains("finish")
}

test "the whole of the help fits, and the parade waits for it" {
  var player = Player.new()
  _ = player.press(enter + "g")
  before = player.wait(5)
  screen = player.press("?")
  expect screen.contains("95 of 100 points wins carnival night.")
  expect screen.contains("In the lineup, r takes back your changes, and then spends as few as")
  expect screen.contains("it can to bring back the best rehearsal's order, if 3 are enough.")
  expect screen.contains("Going back costs 6 points for each chapter.")
  expect screen.contains("Being late costs 5 points, plus 1 for each 10 seconds or part of them.")
  expect screen.contains("The same order always gives the same parade.")
  _ = player.wait(20)
  expect player.press(escape) == before
}

test "the help's second page explains the bay, and the help opens at its first" {
  var player = Player.new()
  first = player.press("?")
  second = player.press(each(right, left, "l", "h"))
  expect second.contains("page 2 of 2") and second.contains("a bay beside it, 18 m long")
  expect second.contains("may mark two gaps ahead of one group.")
  expect player.press(right) == first

  // Sent together, Esc and ? would be one key, Alt-?.
  _ = player.press(right + escape)
  expect player.press("?") == first
}

test "holding Enter down spends no rehearsal" {
  var player = Player.new()
  _ = player.press(enter + "g" + enter.repeat(20))
  expect player.app.plays[0].season.outings.size == 1
}

test "a perfect scorecard has no mark to choose or to show" {
  var player = player_with(0, perfect_river)
  card = player.go_out()
  expect card.contains("The judges found nothing to mark.")
  expect player.press("{down} {up} ") == card
}

test "r replays the parade from its start, and spends no rehearsal" {
  var player = Player.new()
  start = player.press(enter + "g")
  card = player.press(right + enter)
  expect player.press("r") == start
  expect player.press(enter) == card
}

test "following a group shows its gap, its energy and how far it is from the drums" {
  var player = Player.new()
  screen = player.press(enter + "g" + down + down)
  expect line_with(screen, "Raindrops:").trim()
    == "Raindrops: keeping step, 4 m gap ahead, energy 100%, drums 56 m"
}

test "only f changes the speed, and each carnival has its own" {
  var player = Player.new()
  moment = player.press("{enter}gf{enter} ")
  expect moment.contains("paused") and moment.contains("f slower")
  expect player.press("{enter}r").contains("f slower")
  expect player.press("{enter}{enter}g").contains("f slower")
  expect player.wait(20).contains("1:20 of 11:00")

  expect player.press("m{down}{enter}g").contains("f faster")
  expect player.press("{enter} ").contains("f faster")
}

test "before the first parade, q quits at once" {
  var player = Player.new()
  _ = player.press(each("", "?", "{enter} j ", "{enter} j"))
  expect not player.press("q").contains(quit_question) and player.session.has_quit()
}

test "after a rehearsal q asks, any other key only closes the question, and y quits" {
  var player = Player.new()
  carrying = player.press("{enter}g{enter}{enter} j")
  expect carrying.contains("↕") and carrying.contains("3 changes left")
  asking = player.press("q")
  expect asking.contains(quit_question) and asking.contains("y quits, any other key stays")
  expect player.press("u") == carrying

  menu = player.press(" m")
  expect player.press("q").contains(quit_question)
  expect player.press("q") == menu and not player.session.has_quit()
  _ = player.press("qy")
  expect player.session.has_quit()
}

// From the end of carnival night, these keys lead to every kind of screen. The last goes to a
// carnival that has had no parade.
const ways_from_carnival_night: List<Text> = [
  "",
  " ",
  "r",
  "?",
  "m",
  enter,
  "{enter} j  j",
  "{enter}s",
  "{enter}bjj",
  "{enter}g{enter}{enter} j ",
  "mj{enter}",
]

test "q asks on every screen and in any window, and staying changes nothing" {
  var player = player_on_carnival_night()
  _ = player.press(each(ways_from_carnival_night))
  player.session.resize(each((80, 24), (79, 24), (80, 23), (30, 2)))
  (screen, app) = (player.screen(), copy player.app)

  ctrl_z = "\x1a"
  keys = "qnYugsbrfm?hjkl \t".char_list().map(key => "{key}")
  for key in keys + [enter, escape, up, down, left, right, ctrl_z] {
    asking = player.press("q")
    expect asking.contains(quit_question) and asking.contains("y quits, any other key stays")
    expect player.press(key) == screen and player.app == app

    // The same goes for keys that arrive together.
    expect player.press("q" + key) == screen and player.app == app
  }

  _ = player.press("y")
  expect not player.session.has_quit()
  _ = player.press("qy")
  expect player.session.has_quit()
}

test "a parade stands still for the question, and then plays on" {
  var player = Player.new()
  _ = player.press(enter + "g")
  before = player.wait(20)
  asking = player.press("q")
  expect player.wait(100) == asking
  expect player.press(" ") == before and not before.contains("paused")
  expect player.wait(20).contains("0:40 of 11:00")
}

test "the question outlasts a change in the window's size" {
  var player = Player.new()
  before = player.press(enter + "g")
  _ = player.press("q")
  for size in [(20, 5), (80, 24)] {
    player.session.resize(size)
    expect squeezed(player.wait(5)).contains(quit_question)
  }

  expect player.press("n") == before
}
