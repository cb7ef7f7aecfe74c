// Bringing back the best order, with r in the lineup.
import /src/testing/orders { drummers_last, order_a, order_b }
import /src/testing/player {
  Player, enter, escape, expect_order, line_with, player_after, player_with, squeezed, up,
}

test "r brings back the best rehearsal, by changes that u takes back one at a time" {
  var player = player_after(0, order_a, [(1, 99)])
  player.move("Coral Queens", 0)
  _ = player.accept(0)
  player.parade_for(58)
  last = player.order().join(", ")

  screen = player.press("r")
  expect_order(screen, order_a, 1, "1 change left.")
  expect screen.contains("Back to rehearsal 1, which scored 99.")
  expect player.press("s").contains("58 points")
  expect player.press(enter + "u").contains("2 changes left.")
  expect last.starts_with("Coral Queens")
  expect_order(player.press("u"), last, 0, "3 changes left.")

  card = player.press("rg" + enter)
  expect card.contains("Rehearsal 3 of 3") and squeezed(card).contains("99 points in 10:34")
}

test "r works with no changes left, and again changes nothing more" {
  var player = player_after(0, order_a, [(1, 99)])
  for number in [2, 0] { _ = player.accept(number) }
  player.move("Coral Queens", 0)
  expect player.screen().contains("No changes left.")

  screen = player.press("r")
  expect_order(screen, order_a, 1, "3 changes left.")
  expect player.press("r") == screen
  undone = player.press("u")
  expect_order(undone, order_a, 1, "3 changes left.")
  expect not undone.contains("Back to")
}

test "r spends a change on a number that a move had lowered" {
  var player = player_after(0, order_a, [(1, 99)])
  player.move("Drummers", 5)
  expect player.let_by() == 0
  player.parade_for(94)
  expect_order(player.press("r"), order_a, 1, "1 change left.")
}

test "r spends no change on a number that its move lowers" {
  var player = player_with(0, drummers_last)
  player.parade_for(94)
  player.move("Drummers", 1)
  _ = player.accept(3)
  player.parade_for(92)
  expect_order(player.press("r"), drummers_last, 0, "2 changes left.")
}

test "of equal scores, r brings back the latest" {
  var player = player_after(1, order_b, [(0, 100), (1, 100), (5, 92)])
  screen = player.press("r")
  expect_order(screen, order_b, 1, "2 changes left.")
  expect screen.contains("Back to rehearsal 2, which scored 100.")
  card = player.go_out()
  expect card.contains("Carnival night") and squeezed(card).contains("100 points in 14:45")
}

test "r may spend all three changes" {
  var player = player_after(1, order_b, [(0, 100)])
  player.move("Full Moon", 7)
  player.move("Great Rooster", 0)
  player.move("Alley Cats", 4)
  expect player.order().join(", ")
    == "Great Rooster, Flag Couple, Drummers, Lamplighters, Alley Cats, Fruit Sellers, "
      + "Sleepwalkers, Full Moon"
  player.parade_for(42)
  _ = player.accept(2)
  expect_order(player.press("r"), order_b, 0, "No changes left.")
}

test "r chooses among last year's parades, until the new year's first rehearsal" {
  var player = player_after(0, order_a, [(0, 85), (1, 99), (2, 92), (0, 85)])
  player.move("Coral Queens", 0)
  screen = player.press("r")
  expect_order(screen, order_a, 1, "Move as many groups as you like.")
  expect screen.contains("Back to rehearsal 2, which scored 99.")
  expect player.press("s").contains("85 points")
  expect line_with(player.press(enter + "m"), "The River").trim().ends_with("best 85")

  _ = player.press(enter)
  _ = player.accept(2)
  player.parade_for(92)
  later = player.press("r")
  expect_order(later, order_a, 2, "3 changes left.")
  expect later.contains("Back to rehearsal 1, which scored 92.")
}

test "r may bring back carnival night" {
  var player = player_after(0, order_a, [(0, 85), (2, 92), (0, 85), (1, 99)])
  player.move("Coral Queens", 0)
  screen = player.press("r")
  expect_order(screen, order_a, 1, "Move as many groups as you like.")
  expect screen.contains("Back to carnival night, which scored 99.")
}

test "r does nothing before a parade, with a group in the air or with the bay's choice open" {
  var player = Player.new()
  moved = player.press("{up}{up}{enter} j ")
  expect player.press("r") == moved
  rehearsed = player.order().join(", ")

  _ = player.press("g{enter}{enter}jj j ")
  for opening in [" j", "bj"] {
    busy = player.press(opening)
    expect busy.contains("Esc")
    expect player.press("r") == busy
    expect player.press(escape).contains("2 changes left.")
  }

  screen = player.press("r")
  expect player.order().size == 10
  expect_order(screen, rehearsed, 0, "3 changes left.")
  score = player.app.plays[3].latest().card.score()
  expect screen.lines()[15].trim() == "Back to rehearsal 1, which scored {score}."
  player.expect_nothing_cut_off()
}

test "r leaves the cursor on its row, and the next key clears the notice and does its usual job" {
  var player = player_after(0, order_a, [(1, 99)])
  var twin = player_after(0, order_a, [(1, 99)])
  _ = twin.press("jj")
  expect player.press(" jj r").lines()[5].contains("▸ ██ Leaping Fish")

  for key in each("j", " ", "b", "x", "s{enter}", "??", "m{enter}", "qn").chars {
    expect player.press("{key}") == twin.press("{key}") and player.app == twin.app
  }
}

test "r says so if the best order is more than three changes away, and keeps my changes" {
  var player = player_after(0, order_a, [(1, 99)])
  for (first, second, to) in [("Coral Queens", "Whirlpool", 0), ("Drummers", "Leaping Fish", 2)] {
    player.move(first, to)
    player.move(second, to + 1)
    _ = player.press("g{enter}{enter}")
  }

  before = player.press(" j ")
  screen = player.press("r")
  expect screen.lines()[15].trim()
    == "Can't go back to rehearsal 1, which scored 99: it takes more than 3 changes."
  expect screen.lines()[..15] == before.lines()[..15] and screen.contains("2 changes left.")
  player.expect_nothing_cut_off()
  expect player.press("x") == before
}

test "an order that's out of reach for its number comes back once its lineup has paraded again" {
  var player = player_after(0, order_a, [(1, 99)])
  for (name, to) in [("Drummers", 5), ("Raindrops", 5), ("Paddle Steamer", 4)] {
    player.move(name, to)
  }

  player.parade_for(70)
  refused = player.press("r")
  expect refused.contains(
    "Can't go back to rehearsal 1, which scored 99: it takes more than 3 changes."
  )
  expect refused.contains("3 changes left.")

  for (name, to) in [("Raindrops", 0), ("Paddle Steamer", 1), ("Drummers", 3)] {
    player.move(name, to)
  }

  expect_order(player.screen(), order_a, 0, "No changes left.")
  player.parade_for(85)
  expect_order(player.press("r"), order_a, 1, "2 changes left.")
  card = player.go_out()
  expect card.contains("Carnival night") and card.contains("99 points")
}

test "in a new year r discards my changes for good, and the first rehearsal forgets last year" {
  var player = player_after(0, order_a, List.filled(4, (1, 99)))
  player.move("Coral Queens", 0)
  expect_order(player.press("ru"), order_a, 1, "Move as many groups as you like.")

  player.move("Drummers", 4)
  player.parade_for(88)
  expect player.press("r").contains("Back to rehearsal 1, which scored 88.")
  expect line_with(player.press("m"), "The River").trim().ends_with("best 99 ★")
}
