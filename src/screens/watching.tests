import /src/carnivals
import /src/testing/player { Player, down, enter, left, line_with, right }

test "the parade plays by itself, can be paused, wound and sped up, and ends at its scorecard" {
  var player = Player.new()
  expect player.press(enter + "g").contains("0:00 of 11:00")
  expect player.wait(20).contains("0:20 of 11:00")
  _ = player.press(" ")
  expect player.wait(20).contains("0:20 of 11:00")
  expect player.press(right).contains("0:30 of 11:00")
  expect player.press(left.repeat(4)).contains("0:00 of 11:00")
  _ = player.press(" f")
  expect player.wait(20).contains("1:20 of 11:00")
  expect player.wait(200).contains("54 points")
}

test "only f changes the speed, and each carnival has its own" {
  var player = Player.new()
  moment = player.press("{enter}gf{enter} ")
  expect moment.contains("paused") and moment.contains("f slower")
  expect player.press("{enter}r").contains("f slower")
  expect player.press("{enter}{enter}g").contains("f slower")
  expect player.wait(20).contains("1:20 of 11:00")

  expect player.press("m{down}{enter}g").contains("f faster")
  expect player.press("{enter} ").contains("f faster")
}

test "a mark appears when it's given, and not before" {
  var player = Player.new()
  expect player.press(enter + "g").contains("Score 100")
  expect not player.screen().contains("runs backward")
  screen = player.press(right.repeat(6))
  expect screen.contains("Score 88") and screen.contains("runs backward")
}

test "following a group shows its gap, its energy and how far it is from the drums" {
  var player = Player.new()
  screen = player.press(enter + "g" + down + down)
  expect line_with(screen, "Raindrops:").trim()
    == "Raindrops: keeping step, 4 m gap ahead, energy 100%, drums 56 m"
}

test "each carnival's parade can be drawn from start to finish, on a small screen or a large one" {
  var player = Player.new(each((80, 24), (213, 57)))
  _ = player.press(down.repeat(each(0..carnivals.all.size)) + enter + "g" + " ")
  duration = player.play().latest().parade.duration()
  expect player.screen().contains("start")
  for _ in 0..=duration by 30 {
    expect player.press(right.repeat(3) + down).contains("Score")
  }

  // A camera that's following the leader can't see the finish line.
  while player.play().playback.focus is not none { _ = player.press(down) }
  expect player.screen().contains("finish")
}
