// Carnival night, and looking back at it from the new year.
import /src/carnivals
import /src/testing/orders { order_a, perfect_river }
import /src/testing/player {
  down, enter, line_with, player_after, player_on_carnival_night, player_with, right, squeezed, up,
}

test "carnival night ranks the school, and then another year begins" {
  var player = player_with(0, perfect_river)
  for _ in 0..3 {
    expect player.go_out().contains("100 points")
    _ = player.press(enter)
  }

  screen = player.go_out()
  expect screen.contains("Champions!") and screen.contains("1. Unidos do Vaga-Lume")
  expect player.press(enter).contains("Move as many groups as you like")
  expect line_with(player.press("m"), "The River").contains("best 100 ★")
}

test "carnival night is the last parade until the new year's first rehearsal" {
  var player = player_on_carnival_night()
  expect player.screen().contains("Enter try again")
  screen = player.press(enter)
  expect screen.contains("Next: Rehearsal 1 of 3") and screen.contains("s marks")
  expect screen.contains("Move as many groups as you like.")
  expect line_with(screen, "Alley Cats").trim().ends_with("gap -17 tired -4")

  lineup = player.press("{up} {down} ")
  expect lineup.lines()[3].contains("Alley Cats") and lineup.lines()[3].contains("gap -17 tired -4")
  card = player.press("s")
  expect card.lines()[0].contains("Carnival night") and card.contains("52 points")
  expect card.contains("52 → 52 → 52 → 52") and card.contains("Last place.")

  moment = player.press("{down}{down} ")
  expect moment.lines()[2].contains("Dona Célia")
  expect moment.contains("Dona Célia saw 16 m between Full Moon and Alley Cats")
  expect line_with(moment, "Alley Cats:").contains("16 m gap ahead")

  expect player.press(enter + enter) == lineup
  expect line_with(player.press("m"), "the Moon").trim().ends_with("best 52")

  next = player.press("{enter}g{enter}{enter}s")
  expect next.contains("Rehearsal 1 of 3") and next.contains("Enter make changes")
  expect not next.contains("→") and not next.contains("Unidos")
}

test "carnival night looks just as it did, whatever has been moved since" {
  // The scorecard, a mark's moment, and the replay from its start to its end.
  tour = ["", "{down} ", "{enter}{up}r", right.repeat(40) + down, right.repeat(90), enter]
  var player = player_on_carnival_night()
  that_night = tour.map(keys => player.press(keys))

  lineup = player.press(enter + " jjj k".repeat(5))
  _ = player.press("s")
  for step, keys in tour {
    expect player.press(keys).trim()
      == that_night[step].trim().replace("Enter try again", "Enter back to lineup")
  }

  // The moves made since can still be undone.
  expect player.press(enter) == lineup
  _ = player.press("uuuuu")
  expect player.order() == carnivals.all[1].groups.map(group => group.name)
}

test "the number is kept into a new year, and a replay uses the one that paraded" {
  var player = player_with(0, order_a)
  _ = player.accept(1)
  _ = player.press("g{enter}{enter}".repeat(3))
  expect player.go_out().contains("Champions!")
  expect player.press(enter).contains("let 1 by, and rejoin behind Whirlpool.")

  expect player.accept(0).contains("let 0 by")
  expect player.press("s").contains("99 points")
  replay = player.press("r " + right.repeat(18) + down.repeat(4))
  expect replay.contains("3:00 of 11:00") and replay.contains("┘  Drums  └ bay")
  expect line_with(replay, "Drummers:").trim() == "Drummers: playing in the bay"
  expect replay.lines()[15].contains("♫♫♫♫♫")

  expect player.press("m{down}{enter}").contains("Bay at 80 m: the drummers let 0 by")
}

test "carnival night may score below zero, with pages of marks, and still be the best" {
  order = "First Firefly, Drummers, Flag Couple, Shadow Troupe, Rising Sun, Spark Dancers, "
    + "Shining City, Old Guard, Neon Swarm, Candle Bearers"
  var player = player_after(3, order, List.filled(3, (0, -37)))
  card = squeezed(player.go_out())
  expect card.contains("-37 points in 16:22") and card.contains("Last place.")
  expect card.contains("(1 to 9 of 25 marks)")
  expect player.press(up).contains("(19 to 25 of 25 marks)")
  expect line_with(player.press("m"), "The Firefly").trim().ends_with("best -37")
}
