import /src/testing/player { Player, enter, up }

test "the menu lists the carnivals, and Enter opens the chosen one" {
  var player = Player.new()
  expect player.screen().contains("▸ The River Who Ran Away to Sea")
  expect player.screen().count(" groups") == 5
  expect player.press(up).contains("▸ The Kite Who Borrowed the Wind")
  expect player.press(up).contains("▸ The Firefly Who Lit the City")
  expect player.press(enter).contains("Shadow Troupe")
}

test "a visit to the menu keeps the lineup" {
  var player = Player.new()
  before = player.press("{enter} j ")
  expect player.press("mj{enter}mk{enter}") == before
}
