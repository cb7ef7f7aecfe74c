// The moment of a mark, which Space on the scorecard goes to.
import random
import /src/carnivals
import /src/judging { Mark }
import /src/play { Play }
import /src/school { Carnival, Group }
import /src/testing/orders { drummers_second, order_b }
import /src/testing/player { Player, down, enter, line_with, player_with }

// The narrowest windows are the hardest to fit it all in.
type Columns = Int where 80 <= it <= 90

// The street has to picture each group that the mark names. It has to show the name of the judge
// who gave it too, and for a gap, that judge's objection under their name.
fn expect_moment(screen: Str, lineup: [Group], mark: Mark) {
  lines = screen.lines()
  (judges, remarks, tags) = (lines[2], lines[3], lines[10])
  expect screen.contains(mark.reason())
  for group in lineup.filter(group => mark.reason().contains(group.name)) {
    expect tags.contains(group.look.tag)
  }

  if mark.fault is :tired(judge, _) { expect judges.contains(judge) }
  if mark.fault is :gap(gap) {
    expect judges.contains(gap.judge)
    from = judges.cut_text(gap.judge).0.char_count()
    under_name = remarks.char_list()[from..].first_items(gap.judge.char_count())
    expect under_name.map(char => "{char}").join("").trim() == "A gap!"
  }
}

// Rehearses the carnival as its groups are listed, and goes to the moment of each mark. The
// carnival may be a shuffled one, so it's put in place behind the screen.
fn check_moments(carnival: Carnival, columns: Int, let_by: Size = 0) {
  var player = Player.new((columns, 24))
  player.app.plays[0] = Play.new(carnival)
  player.app.plays[0].season.set_let_by(let_by)
  _ = player.press(enter)
  _ = player.go_out()
  for mark in copy player.app.plays[0].latest().card.marks {
    expect_moment(player.press(" "), carnival.groups, mark)
    _ = player.press(enter + down)
  }
}

test "a mark on the scorecard leads to its moment, and back" {
  var player = Player.new()
  _ = player.press(enter)
  _ = player.go_out()
  card = player.press("jj")
  screen = player.press(" ")
  expect screen.contains("paused") and screen.contains("Whirlpool: performing")
  expect screen.contains("Dona Célia saw 13 m between Paddle Steamer and Whirlpool")
  expect screen.contains("A gap!") and screen.contains("13m")
  expect player.press(enter) == card
}

test "in each starting order, the moment of a mark shows its groups and its judge" {
  check_moments(carnivals.all[each(0..carnivals.all.size)], 80)
}

test "in any order, the moment of a mark shows its groups and its judge" (
  index: u8,
  seed: u32,
  columns: Columns,
) {
  var carnival = copy carnivals.all[index % carnivals.all.size], rng = random.new(seed)
  rng.shuffle(edit carnival.groups)
  check_moments(carnival, columns)
  check_moments(carnival, columns, rng.below(school.groups_behind_drummers(carnival.groups) + 1))
}

test "the moment of a mark at the tail of a long column shows the judge who gave it" {
  var player = Player.new()
  _ = player.press(down + enter)
  _ = player.go_out()
  screen = player.press(down + down + " ")
  expect screen.contains("6:50 of 15:15  paused")
  expect screen.contains("Dona Célia saw 16 m between Full Moon and Alley Cats")
  expect screen.lines()[2].contains("Dona Célia")
}

test "the moment of the drummers' hole shows the judge, and the groups on either side of it" {
  var player = player_with(0, drummers_second)
  _ = player.accept(3)
  expect player.go_out().contains("92 points")
  moment = player.press(" ")
  expect moment.contains("2:05 of 11:00") and moment.contains("19m")
  expect moment.contains("Dona Célia saw 19 m between Raindrops and Paddle Steamer")
  expect line_with(moment, "Paddle Steamer:").contains("19 m gap ahead")
  play = copy player.app.plays[0]
  expect_moment(moment, play.season.order.lineup, play.latest().card.marks[0])
  expect line_with(player.press(enter + enter), "Paddle Steamer").trim().ends_with("gap -8")
}

test "the moment of being late shows the drummers, if they finish last" {
  var player = player_with(1, order_b)
  _ = player.accept(5)
  expect player.go_out().contains("92 points")
  moment = player.press(" ")
  expect moment.contains("15:45 of 15:15") and moment.contains("Drummers: ")
  expect moment.lines()[10].trim().starts_with("Drums")
}
