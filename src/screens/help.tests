import /src/testing/player { Player, enter, escape, left, right }

test "the whole of the help fits, and the parade waits for it" {
  var player = Player.new()
  _ = player.press(enter + "g")
  before = player.wait(5)
  screen = player.press("?")
  expect screen.contains("95 of 100 points wins carnival night.")
  expect screen.contains("In the lineup, r takes back your changes, and then spends as few as")
  expect screen.contains("it can to bring back the best rehearsal's order, if 3 are enough.")
  expect screen.contains("Going back costs 6 points for each chapter.")
  expect screen.contains("Being late costs 5 points, plus 1 for each 10 seconds or part of them.")
  expect screen.contains("The same order always gives the same parade.")
  _ = player.wait(20)
  expect player.press(escape) == before
}

test "the help's second page explains the bay, and the help opens at its first" {
  var player = Player.new()
  first = player.press("?")
  second = player.press(each(right, left, "l", "h"))
  expect second.contains("page 2 of 2") and second.contains("a bay beside it, 18 m long")
  expect second.contains("may mark two gaps ahead of one group.")
  expect player.press(right) == first

  // Sent together, Esc and ? would be one key, Alt-?.
  _ = player.press(right + escape)
  expect player.press("?") == first
}
