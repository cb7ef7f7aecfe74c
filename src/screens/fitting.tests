// All of the game's text can be read in a window of 80 columns by 24 rows.
import /src/carnivals
import /src/testing/player { Player, down, enter, escape, player_with, right }

// Presses each of the keys in turn, and looks at the screen after each.
fn Player.press_and_check_fit(edit self, keys: [Str]) {
  for key in keys {
    _ = @press(key)
    @expect_nothing_cut_off()
  }
}

test "every screen has room for all of its keys" {
  var player = Player.new()
  for keys in ["", enter, "g", " ", enter, enter, "?"] {
    expect player.press(keys).trim().ends_with("q quit")
  }
}

test "no text is cut off at 80 by 24, on any screen of a whole season" {
  index = each(0..carnivals.all.size)
  groups = carnivals.all[index].groups.size
  var player = Player.new()
  player.press_and_check_fit([down.repeat(index), "?", right, escape, enter])
  for _ in 0..4 {
    // Describe every group, and use up the changes.
    player.press_and_check_fit(List.filled(groups, down))
    for _ in 0..3 { player.press_and_check_fit([" jj", " "]) }

    // Follow each group for a part of the parade.
    player.press_and_check_fit(["g", " f"])
    for _ in 0..groups { player.press_and_check_fit([down + right.repeat(9)]) }

    // Choose each mark, and see its moment.
    player.press_and_check_fit([enter])
    for _ in 0..player.app.plays[index].latest().card.marks.size {
      player.press_and_check_fit([" ", enter + down])
    }

    player.press_and_check_fit([enter])
  }

  // Look back at carnival night from the new year.
  player.press_and_check_fit(["s", " ", enter, enter, "m"])
}

// A wider window wouldn't help text that's written over by the next column, or by the next row.
test "all of a carnival's own text is shown whole at 80 by 24" {
  index = each(0..carnivals.all.size)
  carnival = carnivals.all[index]
  var player = Player.new()
  expect player.press(down.repeat(index)).contains("▸ {carnival.theme} ")
  _ = player.press(enter)
  for place, group in carnival.groups {
    lines = player.screen().lines()
    row = lines[3 + place]
    expect row.contains(" {group.name} ")
    if group.chapter is some(chapter) {
      expect row.contains("{chapter} {carnival.chapters[chapter - 1]} ")
    }

    expect lines[0].contains(carnival.theme)
    expect lines[14].trim() == group.about and lines[15].trim() == carnival.advice
    _ = player.press(down)
  }

  screen = player.press("g")
  for judge in carnival.avenue.judges { expect screen.contains("▾ {judge.name}") }
}

test "every number of every carnival fits in 80 by 24" {
  index = each(0..carnivals.all.size)
  var player = player_with(index, "Drummers")
  player.press_and_check_fit(["g", enter + enter, "b"])
  player.press_and_check_fit(List.filled(carnivals.all[index].groups.size, down))
}
