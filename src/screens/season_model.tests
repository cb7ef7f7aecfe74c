// Takes the same actions in the game and in a plain model of a season, and compares the screens.
import /src/carnivals
import /src/judging { clock, score_parade }
import /src/parade { Parade, march }
import /src/school { Carnival, Group }
import /src/testing/player { Player, down, enter, escape, line_with, quit_question, squeezed, up }
import /src/testing/reports { mark_line }
import /src/testing/samples { fewest_by_hand }

// Every carnival has at least six groups.
type Place = Int where 0 <= it < 6

type Action =
  | move(from: Place, to: Place)
  | change_mind(from: Place, to: Place)
  | let_by(steps: Place, accepts: Bool)
  | undo
  | bring_back_best
  | go_out
  | look_at_marks
  | almost_quit

type Actions = List<Action> where it.size <= 30

// One after the other, these turn the first carnival's starting order into a perfect one.
const coral_last = Action.move(0, 5)
const whirlpool_fourth = Action.move(2, 3)

// A season as README.md, NOTES.md and the help describe it, with none of Season's or Play's code.
type Model {
  carnival: Carnival,
  lineup: List<Group>,
  let_by: Size = 0,
  before_changes: List<(List<Group>, Size)> = [],
  went_out: List<(List<Group>, Size)> = [],
  // The same, except that a new year doesn't empty it until the first rehearsal.
  on_record: List<(List<Group>, Size)> = [],
  night_scores: List<Int> = [],
}

fn Model.parade_of(self, order: (List<Group>, Size)) -> Parade {
  march(order.0, @carnival.avenue, order.1)
}

fn Model.score_of(self, order: (List<Group>, Size)) -> Int {
  100 - score_parade(@parade_of(order)).marks.sum(mark => mark.points)
}

fn Model.behind_drummers(self) -> List<Group> {
  at = @lineup.find_where(group => group.name == "Drummers") else panic("no drummers")
  copy @lineup[at + 1..]
}

// `chosen` is the mark that's selected, which decides the page that's shown.
fn Model.expect_scorecard(self, screen: Str, chosen: Size = 0) {
  parade = @parade_of(@on_record[@on_record.size - 1])
  marks = score_parade(parade).marks
  scores = @on_record.map(order => "{@score_of(order)}")
  score = scores[scores.size - 1]
  lines = screen.lines().map(line => squeezed(line))

  title = if scores.size == 4 { "Carnival night" } else { "Rehearsal {scores.size} of 3" }
  expect lines[0].ends_with(title)

  times = "in {clock(parade.seconds.size - 1)}, with {clock(@carnival.avenue.time_limit)} allowed"
  history = if scores.size > 1 { " " + scores.join(" → ") } else { "" }
  expect lines[2] == "{score} points {times}{history}"

  lost = [
    marks.filter(mark => mark.fault is :gap(_)),
    marks.filter(mark => mark.fault is :tired(_, _)),
    marks.filter(mark => mark.fault is :story(_, _)),
    marks.filter(mark => mark.fault is :late(_)),
  ].map(kind => if kind.is_empty() { "✓" } else { "-{kind.sum(mark => mark.points)}" })
  expect lines[3] == "Gaps {lost[0]} Energy {lost[1]} Story {lost[2]} Time {lost[3]}"
  expect lines.any(line => line.ends_with(". Unidos do Vaga-Lume {score}")) == (scores.size == 4)

  // The first page has room for nine marks, even on carnival night.
  for mark in if chosen == 0 { marks.first_items(9) } else { marks[chosen..chosen + 1] } {
    expect lines.has(mark_line(mark))
  }
}

fn Model.expect_lineup(self, screen: Str) {
  lines = screen.lines()
  for place, group in @lineup { expect lines[3 + place].contains(" {group.name} ") }

  expect lines[13].contains("the drummers let {@let_by} by")
  if @let_by > 0 {
    expect lines[13].trim().ends_with("rejoin behind {@behind_drummers()[@let_by - 1].name}.")
  }

  notice = match @before_changes.size {
    _ if @went_out.is_empty() => "Move as many groups as you like."
    0 => "3 changes left."
    1 => "2 changes left."
    2 => "1 change left."
    else => "No changes left."
  }

  expect lines[1].trim().starts_with(notice)

  next = if @went_out.size == 3 { "Carnival night" } else { "Rehearsal {@went_out.size + 1} of 3" }
  expect lines[0].trim().ends_with("Next: {next}")
  expect screen.contains("Lost last time") == not @on_record.is_empty()
  expect screen.contains("s marks") == not @on_record.is_empty()
  expect screen.contains("r best") == not @on_record.is_empty()
}

fn Model.expect_menu(self, screen: Str) {
  best = match @night_scores.max() {
    none => ""
    some(score) if score >= 95 => " best {score} ★"
    some(score) => " best {score}"
  }

  expect squeezed(line_with(screen, "▸")) == "▸ {@carnival.theme} {@lineup.size} groups{best}"
}

// Does the same thing in the game and in the model. Each action ends on the lineup screen.
fn act(edit player: Player, edit model: Model, action: Action) {
  can_change = model.went_out.is_empty() or model.before_changes.size < 3
  match action {
    :move(from, to) => {
      player.carry(from, to)
      _ = player.press(" ")
      if can_change and from != to {
        model.before_changes.push((model.lineup, model.let_by))
        group = model.lineup.remove(from)
        model.lineup.insert(to, group)
        model.let_by = min(model.let_by, model.behind_drummers().size)
      }
    }
    :change_mind(from, to) => {
      player.carry(from, to)
      if can_change { _ = player.press("urgsb") }  // These do nothing while a group is in the air.
      _ = player.press(escape)
    }
    :let_by(steps, accepts) => {
      behind = model.behind_drummers().size
      screen = player.press("b")
      expect screen.contains("Nobody is behind") == (behind == 0)
      expect screen.contains("Esc cancel") == (behind > 0 and can_change)
      if behind == 0 or not can_change { return }

      // These letters do nothing while the choice is open.
      _ = player.press(down.repeat(steps) + "urgsb" + if accepts { enter } else { escape })
      number = (model.let_by + steps) % (behind + 1)
      if accepts and number != model.let_by {
        model.before_changes.push((model.lineup, model.let_by))
        model.let_by = number
      }
    }
    :undo => {
      _ = player.press("u")
      if model.before_changes.pop() is some((lineup, let_by)) {
        (model.lineup, model.let_by) = (lineup, let_by)
      }
    }
    :bring_back_best => bring_back_best(edit player, edit model)
    :go_out => {
      model.went_out.push((model.lineup, model.let_by))
      model.on_record = model.went_out
      model.before_changes.clear()
      model.expect_scorecard(player.go_out())

      // Leave the last mark chosen, since the next scorecard may be shorter.
      _ = player.press(up + enter)
      if model.went_out.size == 4 {
        model.night_scores.push(model.score_of((model.lineup, model.let_by)))
        model.went_out.clear()
      }
    }
    :almost_quit => if not model.on_record.is_empty() {
      expect player.press("q").contains(quit_question)
      _ = player.press("u")  // This only closes the question.
    }
    :look_at_marks => {
      screen = player.press("s")
      if not model.on_record.is_empty() {
        model.expect_scorecard(screen, player.play().selected_mark)
        _ = player.press(enter)
      }
    }
  }
}

fn is_within(changes: Int, start: (List<Group>, Size), goal: (List<Group>, Size)) -> Bool {
  drummers = start.0.find_where(group => group.name == "Drummers") else panic("no drummers")
  places = goal.0.map(group => start.0.find(group) else panic("no {group.name}"))
  changes >= 0 and fewest_by_hand(places.size, drummers, start.1, changes).has((places, goal.1))
}

// Any shortest way will do, so the model learns the game's way by undoing it, and checks each step.
fn bring_back_best(edit player: Player, edit model: Model) {
  screen = player.press("r")
  last = model.on_record.last() else {
    expect not screen.contains("which scored")
    return
  }

  scores = model.on_record.map(order => model.score_of(order))
  best = scores.find_last_where(score => score == scores.max()) else panic("no best")
  goal = model.on_record[best]
  name = if best == 3 { "carnival night" } else { "rehearsal {best + 1}" }
  is_free = model.went_out.is_empty()
  if screen.contains("Can't go back to {name}, which scored {scores[best]}:") {
    expect not is_free and not is_within(3, last, goal)
    return
  }

  expect screen.contains("Back to {name}, which scored {scores[best]}.")
  (model.lineup, model.let_by) = goal
  model.before_changes.clear()
  var undone = copy player.play().season, after = copy goal
  loop {
    undone.undo()
    before = (undone.order.lineup, undone.order.let_by)
    if before == after { break }
    expect is_within(1, before, after)
    model.before_changes.insert(0, before)
    after = before
  }

  expect after == last
  expect is_free or not is_within(model.before_changes.size - 1, last, goal)
}

// Returns the score of each carnival night.
fn check_against_model(index: Size, actions: [Action]) -> List<Int> {
  carnival = carnivals.all[index]
  var player = Player.new(), model = Model { carnival, lineup: carnival.groups }
  _ = player.press(down.repeat(index) + enter)
  for action in actions {
    act(edit player, edit model, action)
    model.expect_menu(player.press("m"))
    model.expect_lineup(player.press(enter))
  }

  model.night_scores
}

test "the screens agree with a plain model of a season" (carnival: u8, actions: Actions) {
  _ = check_against_model(carnival % carnivals.all.size, actions)
}

// Generated actions seldom get as far as a second carnival night, or win one.
test "the screens agree with the model through a lost year, a won year and a worse one" {
  rehearsals = List.filled(3, Action.go_out)
  too_many = List.filled(4, Action.move(1, 3))
  lost: List<Action> = [:look_at_marks, :go_out]
    + too_many
    + [:change_mind(0, 2), :undo]
    + [:look_at_marks, :undo, :undo, :undo]
    + rehearsals
  won: List<Action> = rehearsals + [coral_last, :change_mind(4, 1), whirlpool_fourth, :go_out]
  worse: List<Action> = rehearsals + [:move(5, 0), :go_out]
  look_back: List<Action> = [:look_at_marks, :move(0, 3), :almost_quit, :look_at_marks, :undo]
  nights = check_against_model(0, lost + look_back + won + look_back + worse + look_back)
  expect nights.size == 3 and nights[0] == 54 and nights[1] == 100 and nights[2] < 95
}

test "the screens agree with the model as r is used near the best order, and far from it" {
  back: List<Action> = [:bring_back_best, :look_at_marks, :undo, :bring_back_best]
  perfect: List<Action> = [:bring_back_best, coral_last, whirlpool_fourth, :go_out]
  near: List<Action> = [:move(5, 0), :move(5, 1), :let_by(1, true), :go_out] + back
  far: List<Action> = [:undo, :undo, :undo, :move(5, 2), :move(5, 3), :go_out, :move(0, 1)] + back
  nights = check_against_model(0, perfect + near + far + [:go_out] + back + List.filled(4, :go_out))
  expect nights.size == 2 and nights[0] < 95 and nights[1] == 100
}
