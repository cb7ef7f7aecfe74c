import /src/testing/player {
  Player, down, enter, escape, left, player_on_carnival_night, quit_question, right, squeezed, up,
}

// From the end of carnival night, these keys lead to every kind of screen. The last goes to a
// carnival that has had no parade.
const ways_from_carnival_night: List<Text> = [
  "",
  " ",
  "r",
  "?",
  "m",
  enter,
  "{enter} j  j",
  "{enter}s",
  "{enter}bjj",
  "{enter}g{enter}{enter} j ",
  "mj{enter}",
]

test "before the first parade, q quits at once" {
  var player = Player.new()
  _ = player.press(each("", "?", "{enter} j ", "{enter} j"))
  expect not player.press("q").contains(quit_question) and player.session.has_quit()
}

test "after a rehearsal q asks, any other key only closes the question, and y quits" {
  var player = Player.new()
  carrying = player.press("{enter}g{enter}{enter} j")
  expect carrying.contains("↕") and carrying.contains("3 changes left")
  asking = player.press("q")
  expect asking.contains(quit_question) and asking.contains("y quits, any other key stays")
  expect player.press("u") == carrying

  menu = player.press(" m")
  expect player.press("q").contains(quit_question)
  expect player.press("q") == menu and not player.session.has_quit()
  _ = player.press("qy")
  expect player.session.has_quit()
}

test "q asks on every screen and in any window, and staying changes nothing" {
  var player = player_on_carnival_night()
  _ = player.press(each(ways_from_carnival_night))
  player.session.resize(each((80, 24), (79, 24), (80, 23), (30, 2)))
  (screen, app) = (player.screen(), copy player.app)

  ctrl_z = "\x1a"
  keys = "qnYugsbrfm?hjkl \t".char_list().map(key => "{key}")
  for key in keys + [enter, escape, up, down, left, right, ctrl_z] {
    asking = player.press("q")
    expect asking.contains(quit_question) and asking.contains("y quits, any other key stays")
    expect player.press(key) == screen and player.app == app

    // The same goes for keys that arrive together.
    expect player.press("q" + key) == screen and player.app == app
  }

  _ = player.press("y")
  expect not player.session.has_quit()
  _ = player.press("qy")
  expect player.session.has_quit()
}

test "a parade stands still for the question, and then plays on" {
  var player = Player.new()
  _ = player.press(enter + "g")
  before = player.wait(20)
  asking = player.press("q")
  expect player.wait(100) == asking
  expect player.press(" ") == before and not before.contains("paused")
  expect player.wait(20).contains("0:40 of 11:00")
}

test "the question outlasts a change in the window's size" {
  var player = Player.new()
  before = player.press(enter + "g")
  _ = player.press("q")
  for size in [(20, 5), (80, 24)] {
    player.session.resize(size)
    expect squeezed(player.wait(5)).contains(quit_question)
  }

  expect player.press("n") == before
}
