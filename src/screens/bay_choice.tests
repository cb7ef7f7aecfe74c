// Choosing how many groups the drummers let by, with b in the lineup.
import /src/carnivals
import /src/testing/orders { drummers_second, perfect_kite }
import /src/testing/player { Player, down, enter, escape, line_with, player_with, squeezed }

const nobody_behind = "Nobody is behind the drummers, so they can't let anyone by."

test "while a number is being chosen, the Drums column is for the order after rejoining" {
  var player = player_with(0, drummers_second)
  before = player.screen()
  expect line_with(before, "Raindrops").trim().ends_with("near")
  expect line_with(before, "Coral Queens").trim().ends_with("56 m")
  expect before.contains(
    "Bay at 10 m: the drummers let 0 by, so they skip it and keep their place."
  )

  choosing = player.choose(3)
  expect line_with(choosing, "Raindrops").trim().ends_with("56 m")
  expect line_with(choosing, "Coral Queens").trim().ends_with("near")
  expect squeezed(choosing.lines()[21]) == "Coral Drums Whirl Fish Steamer Rain →"
  expect player.press(escape) == before

  after = player.accept(3)
  expect line_with(after, "Raindrops").trim().ends_with("near")
  expect after.contains("Bay at 10 m: the drummers let 3 by, and rejoin behind Whirlpool.")
  expect after.lines()[3..9].map(line => line.char_list()[2]) == " ╭││╰ ".char_list()
}

test "the choice goes round from all the groups behind the drummers to none" {
  var player = player_with(0, drummers_second)
  expect player.press("bk").contains("let 4 by, and rejoin behind Coral Queens.")
  expect player.press("j").contains("let 0 by")
}

test "with nobody behind the drummers, b only says so, until the next key" {
  var player = Player.new()
  before = player.press(enter)
  refused = player.press("b")
  lines = refused.lines()
  expect lines[13].trim() == nobody_behind
  expect lines[..13] == before.lines()[..13] and lines[14..] == before.lines()[14..]
  expect player.press("b").contains(nobody_behind)

  moved = player.press(down)
  expect not moved.contains(nobody_behind) and line_with(moved, "▸").contains("Raindrops")
}

test "numbers and moves share the three changes, and undo restores both" {
  var player = player_with(0, drummers_second)
  _ = player.press("g{enter}{enter}")
  expect player.accept(3).contains("2 changes left")

  _ = player.choose(1)
  _ = player.press(escape)
  _ = player.accept(3)
  player.carry(1, 5)
  expect player.screen().contains("let 0 by")
  expect player.press(escape).contains("2 changes left") and player.let_by() == 3

  player.carry(1, 4)
  expect player.press(" ").contains("1 change left") and player.let_by() == 1
  expect player.press("u").contains("2 changes left") and player.let_by() == 3
  expect player.order()[1] == "Drummers"
  expect player.press("u").contains("3 changes left") and player.let_by() == 0

  for number in [1, 2, 4] { _ = player.accept(number) }
  spent = player.screen()
  expect spent.contains("No changes left") and player.let_by() == 4
  expect player.press("b") == spent
}

test "b says that nobody is behind even with no changes left, and leaves the advice in view" {
  var player = Player.new()
  _ = player.press(enter)
  player.parade_for(54)
  for name in ["Raindrops", "Coral Queens", "Raindrops"] { player.move(name, 0) }
  refused = player.press("b")
  expect refused.contains("No changes left.")
  expect refused.lines()[13].trim() == nobody_behind
  expect refused.lines()[15].trim() == carnivals.all[0].advice

  undone = player.press("u")
  expect undone.lines()[13].trim().starts_with("Bay at 10 m:") and undone.contains("1 change left.")
}

test "the bay wins back what the fifth carnival's tail lost last time" {
  var player = player_with(4, perfect_kite)
  expect squeezed(player.go_out()).contains("90 points in 16:25")
  screen = player.press(enter)
  column = line_with(screen, "Lost last time").cut_text("Lost").0.char_count()
  losses = screen.lines()[3..12].map(line => {
    squeezed(line.pad_end(column).char_list()[column..].map(char => "{char}").join(""))
  })

  expect losses == ["", "", "", "", "", "", "tired -2", "", "gap -4 tired -4"]

  _ = player.accept(3)
  expect squeezed(player.go_out()).contains("100 points in 16:59")
}
