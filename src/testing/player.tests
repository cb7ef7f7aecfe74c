// Plays the game with no terminal, and reads its screens.
//
// A Player changes the game only by typing keys and letting time pass, as a person would. A test
// may look behind the screen, at `app`, `play`, `order` and `let_by`.
import extra/term_ui as ui
import /src/app { App }
import /src/play { Play }
import /src/screens/watching
import /src/view

pub const up = "\x1b[A"
pub const down = "\x1b[B"
pub const right = "\x1b[C"
pub const left = "\x1b[D"
pub const enter = "\r"
pub const escape = "\x1b"

pub const quit_question = "Quit? Nothing is saved."

pub data Player { app: App, session: ui.Session }

// Starts at the menu.
pub fn Player.new(size: (Int, Int) = (80, 24)) -> Player {
  Player { app: App.new(), session: ui.Session.new(size) }
}

// Opens a carnival, and moves its groups into this order, which is their names from first to last.
pub fn player_with(carnival: Size, order: Str) -> Player {
  var player = Player.new()
  _ = player.press(down.repeat(carnival) + enter)
  for to, name in order.split_text(", ").list() { player.move(name, to) }
  player
}

// Parades the order once with each number, for the score that's beside it.
pub fn player_after(carnival: Size, order: Str, parades: [(Size, Int)]) -> Player {
  var player = player_with(carnival, order)
  for (let_by, score) in parades {
    _ = player.accept(let_by)
    player.parade_for(score)
  }

  player
}

// Takes the second carnival, in the order that it opens with, as far as carnival night's scorecard.
pub fn player_on_carnival_night() -> Player {
  var player = Player.new()
  _ = player.press(down + enter + "g{enter}{enter}".repeat(3))
  _ = player.go_out()
  player
}

pub fn Player.screen(edit self) -> Text {
  edit state = @app
  @session.render((edit provider) => with ui.View = edit provider { view.show(edit state) }).text()
}

// Types the keys, and returns what's on the screen afterward.
pub fn Player.press(edit self, keys: Str) -> Text {
  @session.send_keys(keys)
  @screen()
}

// Lets this many of the animation's frames go by.
pub fn Player.wait(edit self, frames: Int) -> Text {
  for _ in 0..frames {
    @session.advance(watching.frame_time)
    _ = @screen()
  }

  @screen()
}

// Tries to pick up the group at `from`, and takes the cursor to `to`. It doesn't put it down.
pub fn Player.carry(edit self, from: Size, to: Size) {
  _ = @press(up.repeat(@play().cursor) + down.repeat(from) + " ")
  _ = @press(up.repeat(from) + down.repeat(to))
}

// Carries the group to `to`, puts it down, and takes the cursor back to the row that it was on.
pub fn Player.move(edit self, name: Str, to: Size) {
  cursor = @play().cursor
  @carry(@order().find(name) else panic("no {name}"), to)
  _ = @press(" " + up.repeat(to) + down.repeat(cursor))
  expect @order()[to] == name
}

// Opens the bay's choice, and goes to this number.
pub fn Player.choose(edit self, let_by: Size) -> Text {
  @press("b" + up.repeat(@let_by()) + down.repeat(let_by))
}

// Chooses this number, and accepts it.
pub fn Player.accept(edit self, let_by: Size) -> Text {
  _ = @choose(let_by)
  @press(" ")
}

// Holds the next rehearsal or carnival night, skips to its end, and returns its scorecard.
pub fn Player.go_out(edit self) -> Text { @press("g" + enter) }

// Holds the next parade, checks its score, and goes back to the lineup.
pub fn Player.parade_for(edit self, score: Int) {
  expect @go_out().lines()[2].starts_with(" {score} points")
  _ = @press(enter)
}

// The state of the carnival that's selected.
pub fn Player.play(self) -> read Play { @app.plays[@app.selected] }

pub fn Player.order(self) -> List<Text> { @play().season.order.lineup.map(group => group.name) }

pub fn Player.let_by(self) -> Size { @play().season.order.let_by }

pub fn line_with(screen: Str, text: Str) -> Text {
  screen.lines().first_where(line => line.contains(text)) else panic("no {text} in {screen}")
}

// Its words, with one space between each and the next.
pub fn squeezed(text: Str) -> Text { text.words().list().join(" ") }

// The lineup's screen has to show this order and number. `changes` is how its line about the
// changes left begins.
pub fn expect_order(screen: Str, order: Str, let_by: Size, changes: Str) {
  lines = screen.lines()
  for place, name in order.split_text(", ").list() { expect lines[3 + place].contains(" {name} ") }
  expect lines[13].contains("the drummers let {let_by} by")
  expect lines[1].trim().starts_with(changes)
}

// A canvas cuts text off without a sign, so this compares the smallest window with a roomy one.
// Screens that list marks show more of them if they have more rows, so those are only widened.
pub fn Player.expect_nothing_cut_off(self) {
  lists_marks = not @app.is_in_help and not @app.is_in_menu and @play().screen is not :lineup
  words = @words_at((80, 24))
  expect words.size > 10
  expect words == @words_at((160, if lists_marks { 24 } else { 48 }))
}

// The words that a window of this size would show. The rows of the street and the map are left out,
// since they're drawn to the window's width. They're the only ones with the night behind them.
fn Player.words_at(self, size: (Int, Int)) -> List<Text> {
  var state = copy @app, session = ui.Session.new(size), words = List<Text>()
  frame = session.render((edit provider) => with ui.View = edit provider { view.show(edit state) })
  for runs in frame.runs() {
    if runs.any(run => run.style.background is :numbered(233)) { continue }
    for word in runs.map(run => run.text).join("").words() { words.push(word) }
  }

  words
}
