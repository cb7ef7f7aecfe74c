// Choosing how many groups the drummers let by, with b in the lineup.
import /src/testing/orders { drummers_second }
import /src/testing/player { Player, down, enter, escape, line_with, player_with, squeezed }

test "while a number is being chosen, the Drums column is for the order after rejoining" {
  var player = player_with(0, drummers_second)
  before = player.screen()
  expect line_with(before, "Raindrops").trim().ends_with("near")
  expect line_with(before, "Coral Queens").trim().ends_with("56 m")
  expect before.contains(
    "Bay at 10 m: the drummers let 0 by, so they skip it and keep their place."
  )

  choosing = player.choose(3)
  expect line_with(choosing, "Raindrops").trim().ends_with("56 m")
  expect line_with(choosing, "Coral Queens").trim().ends_with("near")
  expect squeezed(choosing.lines()[21]) == "Coral Drums Whirl Fish Steamer Rain →"
  expect player.press(escape) == before

  after = player.accept(3)
  expect line_with(after, "Raindrops").trim().ends_with("near")
  expect after.contains("Bay at 10 m: the drummers let 3 by, and rejoin behind Whirlpool.")
  expect after.lines()[3..9].map(line => line.char_list()[2]) == " ╭││╰ ".char_list()
}

test "the choice goes round from all the groups behind the drummers to none" {
  var player = player_with(0, drummers_second)
  expect player.press("bk").contains("let 4 by, and rejoin behind Coral Queens.")
  expect player.press("j").contains("let 0 by")
}

test "with nobody behind the drummers, b only says so, until the next key" {
  var player = Player.new()
  before = player.press(enter)
  notice = "Nobody is behind the drummers, so they can't let anyone by."
  refused = player.press("b")
  lines = refused.lines()
  expect lines[13].trim() == notice
  expect lines[..13] == before.lines()[..13] and lines[14..] == before.lines()[14..]
  expect player.press("b").contains(notice)

  moved = player.press(down)
  expect not moved.contains(notice) and line_with(moved, "▸").contains("Raindrops")
}

test "numbers and moves share the three changes, and undo restores both" {
  var player = player_with(0, drummers_second)
  _ = player.press("g{enter}{enter}")
  expect player.accept(3).contains("2 changes left")

  _ = player.choose(1)
  _ = player.press(escape)
  _ = player.accept(3)
  player.carry(1, 5)
  expect player.screen().contains("let 0 by")
  expect player.press(escape).contains("2 changes left") and player.let_by() == 3

  player.carry(1, 4)
  expect player.press(" ").contains("1 change left") and player.let_by() == 1
  expect player.press("u").contains("2 changes left") and player.let_by() == 3
  expect player.order()[1] == "Drummers"
  expect player.press("u").contains("3 changes left") and player.let_by() == 0

  for number in [1, 2, 4] { _ = player.accept(number) }
  spent = player.screen()
  expect spent.contains("No changes left") and player.let_by() == 4
  expect player.press("b") == spent
}
