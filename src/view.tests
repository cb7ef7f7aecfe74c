// What holds on every screen. The tests of each screen are in screens/.
import ./testing/orders { order_a }
import ./testing/player { Player, down, enter, escape, player_after }

test "a window that's too small says so, and q still quits" {
  var player = Player.new(each((79, 24), (80, 23)))
  expect player.screen().contains("needs 80 columns and 24 rows")
  _ = player.press("q")
  expect player.session.has_quit()
}

// Each choice is a key that the screen is listening for, or else a moment's wait.
test "no keys crash the game, lose a group or get an extra parade" (choices: List<u8>) {
  var player = Player.new()
  _ = player.screen()
  for choice in choices.first_items(60) {
    events = player.session.active_events().filter(event => event is not :key(:char('q'), _))
    if events.get(choice % (events.size + 1)) is some(event) { player.session.send_event(event) }
    _ = player.wait(1)
    for play in player.app.plays {
      names = play.shown_order().lineup.map(group => group.name)
      expect names.sorted() == play.season.carnival.groups.map(group => group.name).sorted()
      expect play.season.outings.size <= 4
    }
  }
}

test "holding Enter down spends no rehearsal" {
  var player = Player.new()
  _ = player.press(enter + "g" + enter.repeat(20))
  expect player.app.plays[0].season.outings.size == 1
}

test "a carried group and the bay's choice outlast the help and the menu" {
  var player = player_after(0, order_a, [(0, 85)])
  before = player.screen()
  (opening, sign) = each((enter, "↕"), ("b", "let 1 by"))
  busy = player.press(opening + down)
  expect busy.contains(sign)
  for away in ["?", "m"] {
    expect player.press(away) != busy
    expect player.press(enter) == busy
  }

  expect player.press(escape) == before and before.contains("3 changes left.")
}
