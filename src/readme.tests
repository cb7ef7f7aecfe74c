// What README.md shows has to be what the game does.
import ./testing/player { Player, down, enter, right }

const readme: [u8] = embed "../README.md"

test "the README's first game runs as shown, and its picture is a real screen" {
  var player = Player.new()
  _ = player.press(enter)
  expect player.go_out().contains("54 points") and readme.contains("**54 points**")
  expect player.press("{enter} {down.repeat(5)} ").contains("2 changes left.")
  card = player.go_out()
  expect card.contains("88 points") and readme.contains("**88 points**")
  expect card.count("between Paddle Steamer and Whirlpool") == 2 and card.contains("Gaps -12")

  // The picture is of a third rehearsal with 1, which doesn't give away a win.
  _ = player.press(enter)
  _ = player.accept(1)
  expect player.go_out().contains("76 points")
  picture = player.press("r " + right.repeat(19))
  expect picture.contains("┘  Drums  └ bay")
  expect readme.contains(picture.lines().map(line => line.trim_end()).join("\n"))
}
