// Moving groups, and what the lineup shows. bay_choice.tests has b, and best_order.tests has r.
import /src/carnivals
import /src/testing/orders { two_gaps_order }
import /src/testing/player { Player, down, enter, escape, line_with, player_with, squeezed, up }

test "the lineup shows each group's chapter, costume and distance from the drums" {
  var player = Player.new()
  screen = player.press(enter)
  expect squeezed(line_with(screen, "Coral Queens")).ends_with("3 Sea heavy dancers 72 m")
  expect line_with(screen, "Raindrops").contains("1 Spring !")
  expect squeezed(line_with(screen, "Whirlpool")).ends_with("stops 26 s near")
}

test "the group at the cursor is pictured, even in a column that's wider than the screen" {
  var player = Player.new()
  _ = player.press("{up}{up}{enter}")
  for group in carnivals.all[3].groups {
    expect player.screen().lines()[21].contains(group.look.tag)
    _ = player.press(down)
  }
}

test "a group is picked up, carried and put down, and u takes that back" {
  var player = Player.new()
  expect line_with(player.press("{enter} {down}j"), "↕").contains("Coral Queens")
  expect player.order()[0] == "Coral Queens"
  _ = player.press(" ")
  expect player.order()[..3] == ["Raindrops", "Paddle Steamer", "Coral Queens"]
  _ = player.press("u")
  expect player.order()[0] == "Coral Queens"
}

test "Esc puts a carried group back" {
  var player = Player.new()
  before = player.press(enter)
  _ = player.press(" jj")
  expect player.press(escape) == before
}

test "a fourth change is refused, until one is taken back" {
  var player = Player.new()
  _ = player.press(enter)
  _ = player.go_out()
  expect player.press(enter).contains("3 changes left")
  expect player.press(" j  j  j ").contains("No changes left")

  order = player.order()
  expect not player.press(" j").contains("↕")
  _ = player.press(" ")
  expect player.order() == order
  expect player.press("u").contains("1 change left")
}

test "the lineup shows what each group lost last time, wherever it's moved to" {
  var player = Player.new()
  _ = player.press(enter)
  _ = player.go_out()
  screen = player.press("{enter} jjjj k")
  expect line_with(screen, "Coral Queens").trim().ends_with("tired -4")
  expect line_with(screen, "Whirlpool").trim().ends_with("gap -5")
  expect not line_with(screen, "Raindrops").contains("-")
}

test "the lineup adds up both gaps that a judge marked ahead of one group" {
  var player = player_with(1, two_gaps_order)
  _ = player.accept(1)
  expect player.go_out().contains("75 points")
  expect line_with(player.press(enter), "Alley Cats").trim().ends_with("gap -13")
}

test "once there's been a parade the lineup shows r too, and its keys close up if they must" {
  var player = Player.new()
  expect player.press(enter).lines()[23].trim()
    == "Space pick up  b bay  u undo  g rehearse  ? help  m menu  q quit"
  expect player.press("g{enter}{enter}").lines()[23].trim()
    == "Space pick up b bay u undo r best g rehearse s marks ? help m menu q quit"
  player.session.resize((83, 24))
  expect player.screen().lines()[23].trim()
    == "Space pick up  b bay  u undo  r best  g rehearse  s marks  ? help  m menu  q quit"
}
