import /src/testing/player { Player, enter, escape, line_with, player_after, squeezed, up }

test "the menu lists the carnivals, and Enter opens the chosen one" {
  var player = Player.new()
  expect player.screen().contains("▸ The River Who Ran Away to Sea")
  expect player.screen().count(" groups") == 5
  expect player.press(up).contains("▸ The Kite Who Borrowed the Wind")
  expect player.press(up).contains("▸ The Firefly Who Lit the City")
  expect player.press(enter).contains("Shadow Troupe")
}

test "a visit to the menu keeps the lineup" {
  var player = Player.new()
  before = player.press("{enter} j ")
  expect player.press("mj{enter}mk{enter}") == before
}

test "the menu has no best score until carnival night's scorecard has shown it" {
  order = "Drummers, Raindrops, Leaping Fish, Whirlpool, Paddle Steamer, Coral Queens"
  var player = player_after(0, order, List.filled(3, (3, 95)))
  paused = player.press("g ")
  expect paused.contains("Carnival night") and paused.contains("paused")
  expect not player.press("m").contains("best")
  expect player.press(enter) == paused

  card = squeezed(player.press(escape))
  expect card.contains("95 points in 10:58") and card.contains("Champions!")
  expect card.contains("1. Unidos do Vaga-Lume 95 2. Império da Ladeira 95")
  expect line_with(player.press("m"), "The River").trim().ends_with("best 95 ★")
}
