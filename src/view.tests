// A Session runs the view with no terminal.
import ./carnivals

const up = "\x1b[A"
const down = "\x1b[B"
const right = "\x1b[C"
const left = "\x1b[D"
const enter = "\r"
const escape = "\x1b"

type Player { app: App, session: ui.Session }

fn Player.new(size: (Int, Int) = (80, 24)) -> Player {
  Player { app: App.new(), session: ui.Session.new(size) }
}

fn Player.screen(edit self) -> Text {
  edit state = @app
  @session.render((edit provider) => with ui.View = edit provider { show(edit state) }).text()
}

// Types the keys, and returns what's on the screen afterward.
fn Player.press(edit self, keys: Str) -> Text {
  @session.send_keys(keys)
  @screen()
}

fn Player.order(self) -> List<Text> {
  @app.plays[@app.selected].season.lineup.map(group => group.name)
}

fn line_with(screen: Str, text: Str) -> Text {
  screen.lines().first_where(line => line.contains(text)) else panic("no {text} in {screen}")
}

test "the menu lists the carnivals, and Enter opens the chosen one" {
  var player = Player.new()
  expect player.screen().contains("▸ The River Who Ran Away to Sea")
  expect player.press(up).contains("▸ The Firefly Who Lit the City")
  expect player.press(enter).contains("Shadow Troupe")
}

test "the lineup shows each group's chapter, costume and distance from the drums" {
  var player = Player.new()
  screen = player.press(enter)
  expect line_with(screen, "Coral Queens")
    .words()
    .list()
    .join(" ")
    .ends_with("3 Sea heavy dancers 72 m")
  expect line_with(screen, "Raindrops").contains("1 Spring !")
  expect line_with(screen, "Whirlpool").words().list().join(" ").ends_with("stops 26 s near")
}

test "a group is picked up, carried and put down, and u takes that back" {
  var player = Player.new()
  expect line_with(player.press("{enter} {down}j"), "↕").contains("Coral Queens")
  expect player.order()[0] == "Coral Queens"
  _ = player.press(" ")
  expect player.order()[..3] == ["Raindrops", "Paddle Steamer", "Coral Queens"]
  _ = player.press("u")
  expect player.order()[0] == "Coral Queens"
}

test "Esc puts a carried group back" {
  var player = Player.new()
  before = player.press(enter)
  _ = player.press(" jj")
  expect player.press(escape) == before
}

test "a visit to the menu keeps the lineup" {
  var player = Player.new()
  before = player.press("{enter} j ")
  expect player.press("mj{enter}mk{enter}") == before
}

test "a window that's too small says so, and q still quits" {
  var player = Player.new(each((79, 24), (80, 23)))
  expect player.screen().contains("needs 80 columns and 24 rows")
  _ = player.press("q")
  expect player.session.has_quit()
}

test "the group at the cursor is pictured, even in a column that's wider than the screen" {
  var player = Player.new()
  _ = player.press("{up}{enter}")
  for group in carnivals.all[3].groups {
    expect player.screen().lines()[21].contains(group.look.tag)
    _ = player.press(down)
  }
}

// Holds the next rehearsal or carnival night, skips to its end, and returns its scorecard.
fn Player.go_out(edit self) -> Text { @press("g" + enter) }

// From the first carnival's starting order, these keys make its perfect one.
const solve_river = " jjjjj kkk j "

test "the scorecard gives the reason for every point that was lost" {
  var player = Player.new()
  _ = player.press(enter)
  screen = player.go_out()
  expect screen.contains("Rehearsal 1 of 3") and screen.contains("63 points")
  expect screen.contains("-8  The story runs backward: Coral Queens, then Raindrops")
  expect screen.contains("-2  Dona Célia saw 13 m between Paddle Steamer and Whirlpool")
  expect screen.contains("-3  Seu Otávio saw 13 m between Paddle Steamer and Whirlpool")
  expect screen.contains("-2  Dona Célia saw Coral Queens go by looking tired")
  expect screen.contains("-2  Seu Otávio saw Coral Queens go by looking tired")
  expect screen.contains("-20  The parade ran 3:15 over its time")
}

test "a fourth change is refused, until one is taken back" {
  var player = Player.new()
  _ = player.press(enter)
  _ = player.go_out()
  expect player.press(enter).contains("3 changes left")
  expect player.press(" j  j  j ").contains("No changes left")

  order = player.order()
  expect not player.press(" j").contains("↕")
  _ = player.press(" ")
  expect player.order() == order
  expect player.press("u").contains("1 change left")
}

test "carnival night ranks the school, and then another year begins" {
  var player = Player.new()
  _ = player.press(enter + solve_river)
  for _ in 0..3 {
    expect player.go_out().contains("100 points")
    _ = player.press(enter)
  }

  screen = player.go_out()
  expect screen.contains("Champions!") and screen.contains("1. Unidos do Vaga-Lume")
  expect player.press(enter).contains("Move as many groups as you like")
  expect line_with(player.press("m"), "The River").contains("best 100 ★")
}

test "a scorecard that's longer than the screen scrolls, and cuts off no reason" {
  var player = Player.new()
  _ = player.press("{up}{enter}{up}{up}{up} jjj ")
  for _ in 0..3 {
    _ = player.go_out()
    _ = player.press(enter)
  }

  _ = player.go_out()
  marks = copy player.app.plays[3].latest().card.marks
  expect marks.size > 15
  for mark in marks {
    expect player.screen().contains(mark.reason())
    _ = player.press(down)
  }
}

// Lets this many of the animation's frames go by.
fn Player.wait(edit self, frames: Int) -> Text {
  for _ in 0..frames {
    @session.advance(watching.frame_time)
    _ = @screen()
  }

  @screen()
}

test "the parade plays by itself, can be paused, wound and sped up, and ends at its scorecard" {
  var player = Player.new()
  expect player.press(enter + "g").contains("0:00 of 11:00")
  expect player.wait(20).contains("0:20 of 11:00")
  _ = player.press(" ")
  expect player.wait(20).contains("0:20 of 11:00")
  expect player.press(right).contains("0:30 of 11:00")
  expect player.press(left.repeat(4)).contains("0:00 of 11:00")
  _ = player.press(" f")
  expect player.wait(20).contains("1:20 of 11:00")
  expect player.wait(200).contains("63 points")
}

test "a mark appears when it's given, and not before" {
  var player = Player.new()
  expect player.press(enter + "g").contains("Score 100")
  expect not player.screen().contains("runs backward")
  screen = player.press(right.repeat(6))
  expect screen.contains("Score 92") and screen.contains("runs backward")
}

test "a mark on the scorecard leads to its moment, and back" {
  var player = Player.new()
  _ = player.press(enter)
  _ = player.go_out()
  card = player.press("jj")
  screen = player.press(" ")
  expect screen.contains("paused") and screen.contains("Whirlpool: performing")
  expect screen.contains("Dona Célia saw 13 m between Paddle Steamer and Whirlpool")
  expect screen.contains("A gap!") and screen.contains("13m")
  expect player.press(enter) == card
}

// Each choice is a key that the screen is listening for, or else a moment's wait.
test "no keys crash the game, lose a group or get an extra parade" (choices: List<u8>) {
  var player = Player.new()
  _ = player.screen()
  for choice in choices.first_items(60) {
    events = player.session.active_events().filter(event => event is not :key(:char('q'), _))
    if events.get(choice % (events.size + 1)) is some(event) { player.session.send_event(event) }
    _ = player.wait(1)
    for play in player.app.plays {
      names = play.shown_lineup().map(group => group.name)
      expect names.sorted() == play.season.carnival.groups.map(group => group.name).sorted()
      expect play.season.outings.size <= 4
    }
  }
}

test "each carnival's parade can be drawn from start to finish, on a small screen or a large one" {
  var player = Player.new(each((80, 24), (213, 57)))
  _ = player.press(down.repeat(each(0..carnivals.all.size)) + enter + "g" + " ")
  duration = player.app.plays[player.app.selected].latest().parade.duration()
  expect player.screen().contains("start")
  for _ in 0..=duration by 30 {
    expect player.press(right.repeat(3) + down).contains("Score")
  }

  // A camera that's following the leader can't see the finish line.
  while player.app.plays[player.app.selected].playback.focus is not none { _ = player.press(down) }
  expect player.screen().contains("finish")
}

test "the moment of a gap shows both of its groups, and the judge objecting" {
  var player = Player.new()
  _ = player.press(down.repeat(each(0..carnivals.all.size)) + enter)
  _ = player.go_out()
  outing = copy player.app.plays[player.app.selected].latest()
  for mark in outing.card.marks {
    screen = player.press(" ")
    if mark.fault is :gap(_) {
      tags = screen.lines()[10]
      expect tags.contains(outing.parade.lineup[mark.place - 1].look.tag)
      expect tags.contains(outing.parade.lineup[mark.place].look.tag) and screen.contains("A gap!")
    }

    _ = player.press(enter + down)
  }
}

test "the whole of the help fits, and the parade waits for it" {
  var player = Player.new()
  _ = player.press(enter + "g")
  before = player.wait(5)
  screen = player.press("?")
  expect screen.contains("95 of 100 points wins carnival night.")
  expect screen.contains("The same order always gives the same parade.")
  _ = player.wait(20)
  expect player.press(escape) == before
}

test "every screen has room for all of its keys" {
  var player = Player.new()
  for keys in ["", enter, "g", " ", enter, enter, "?"] {
    expect player.press(keys).trim().ends_with("q quit")
  }
}

test "the lineup shows what each group lost last time, wherever it's moved to" {
  var player = Player.new()
  _ = player.press(enter)
  _ = player.go_out()
  screen = player.press("{enter} jjjj k")
  expect line_with(screen, "Coral Queens").trim().ends_with("tired -4")
  expect line_with(screen, "Whirlpool").trim().ends_with("gap -5")
  expect not line_with(screen, "Raindrops").contains("-")
}

test "holding Enter down spends no rehearsal" {
  var player = Player.new()
  _ = player.press(enter + "g" + enter.repeat(20))
  expect player.app.plays[0].season.outings.size == 1
}

// The words that a window of this size would show. The rows of the street and the map are left out,
// since they're drawn to the window's width. They're the only ones with the night behind them.
fn Player.words_at(self, size: (Int, Int)) -> List<Text> {
  var state = copy @app, session = ui.Session.new(size), words = List<Text>()
  frame = session.render((edit provider) => with ui.View = edit provider { show(edit state) })
  for runs in frame.runs() {
    if runs.any(run => run.style.background is :numbered(233)) { continue }
    for word in runs.map(run => run.text).join("").words() { words.push(word) }
  }

  words
}

// A canvas cuts text off without a sign, so this compares the smallest window with a roomy one.
// Screens that list marks show more of them if they have more rows, so those are only widened.
fn Player.expect_nothing_cut_off(self) {
  lists_marks =
    not @app.is_in_help and not @app.is_in_menu and @app.plays[@app.selected].screen is not :lineup
  words = @words_at((80, 24))
  expect words.size > 10
  expect words == @words_at((160, if lists_marks { 24 } else { 48 }))
}

// Presses each of the keys in turn, and looks at the screen after each.
fn Player.press_and_check_fit(edit self, keys: [Str]) {
  for key in keys {
    _ = @press(key)
    @expect_nothing_cut_off()
  }
}

test "no text is cut off at 80 by 24, on any screen of a whole season" {
  index = each(0..carnivals.all.size)
  groups = carnivals.all[index].groups.size
  var player = Player.new()
  player.press_and_check_fit([down.repeat(index), "?", escape, enter])
  for _ in 0..4 {
    // Describe every group, and use up the changes.
    player.press_and_check_fit(List.filled(groups, down))
    for _ in 0..3 { player.press_and_check_fit([" jj", " "]) }

    // Follow each group for a part of the parade.
    player.press_and_check_fit(["g", " f"])
    for _ in 0..groups { player.press_and_check_fit([down + right.repeat(9)]) }

    // Choose each mark, and see its moment.
    player.press_and_check_fit([enter])
    for _ in 0..player.app.plays[index].latest().card.marks.size {
      player.press_and_check_fit([" ", enter + down])
    }

    player.press_and_check_fit([enter])
  }

  player.press_and_check_fit(["m"])
}

// A wider window wouldn't help text that's written over by the next column, or by the next row.
test "all of a carnival's own text is shown whole at 80 by 24" {
  index = each(0..carnivals.all.size)
  carnival = carnivals.all[index]
  var player = Player.new()
  expect player.press(down.repeat(index)).contains("▸ {carnival.theme} ")
  _ = player.press(enter)
  for place, group in carnival.groups {
    lines = player.screen().lines()
    row = lines[3 + place]
    expect row.contains(" {group.name} ")
    if group.chapter is some(chapter) {
      expect row.contains("{chapter} {carnival.chapters[chapter - 1]} ")
    }

    expect lines[0].contains(carnival.theme)
    expect lines[14].trim() == group.about and lines[15].trim() == carnival.advice
    _ = player.press(down)
  }

  screen = player.press("g")
  for judge in carnival.avenue.judges { expect screen.contains("▾ {judge.name}") }
}
