// The screen where the player arranges the groups.
import extra/term_ui as ui
import extra/tui { Frame, Style }
import ./chrome { bad, bold, faint, good, plain, warning }
import ./scene
import /src/judging { clock }
import /src/league
import /src/parade { Column }
import /src/play { Play }
import /src/school { Avenue, Group, meter }
import /src/season { Occasion, Order, Outing, Season }

const story_column = 23
const kind_column = 36
const drums_column = 55
const record_column = 62

const highlighted = Style { ..warning, reverse: true }

pub fn show(edit play: Play) {
  handle_keys(edit play)
  display = display_of(play)
  chrome.title_bar(play.season.carnival.theme, "Next: {play.season.next_occasion().title()}")
  ui.canvas((edit frame) => draw(edit frame, play, display))
  ui.canvas(height: :fixed(scene.street_rows), (edit frame) => {
    scene.draw_waiting(edit frame, display.previewed, display.pictured_place)
  })

  chrome.key_bar(display.keys)
}

fn handle_keys(edit play: Play) {
  if play.notice is not none {
    // The next key clears the notice, and still does what it usually does.
    ui.intercept_keys(_ => {
      play.notice = none
      false
    })
  }

  if chrome.vertical_step() is some(step) { play.step_by(step) }
  is_confirmed = ui.is_pressed(:char(' ')) or ui.is_pressed(:enter)
  match play.mode {
    :browsing => {
      if is_confirmed { play.pick_up() }
      if ui.is_pressed(:char('b')) { play.open_bay_choice() }
      if ui.is_pressed(:char('u')) { play.season.undo() }
      if ui.is_pressed(:char('r')) { play.bring_back_best() }
      if ui.is_pressed(:char('s')) { play.open_scorecard() }

      // Enter leads here from the other screens, so one press too many mustn't spend a rehearsal.
      if ui.is_pressed(:char('g')) { play.go_out() }
    }
    :carrying(_) | :choosing(_) => {
      if is_confirmed { play.accept_change() }
      if ui.is_pressed(:escape) { play.cancel_change() }
    }
  }
}

// All that the mode decides about the screen, so that the drawing needn't ask for the mode.
data Display {
  order: Order,
  // The groups as the Drums column and the street have them, and the one that's kept in view.
  previewed: List<Group>,
  pictured_place: Size?,
  // For the cursor's row.
  marker: Str,
  name_style: Style,
  bay_style: Style = plain,
  keys: List<(Str, Str)>,
}

fn display_of(play: Play) -> Display {
  order = play.shown_order()
  match play.mode {
    :browsing => Display {
      previewed: order.lineup,
      order,
      pictured_place: play.cursor,
      marker: "▸",
      name_style: Style { reverse: true },
      keys: browsing_keys(play.season),
    }
    :carrying(_) => Display {
      previewed: order.lineup,
      order,
      pictured_place: play.cursor,
      marker: "↕",
      name_style: highlighted,
      keys: [("↑↓", "carry"), ("Space", "put down"), ("Esc", "put back")],
    }
    :choosing(_) => {
      previewed = order.after_rejoining()
      Display {
        order,
        pictured_place: school.drummers_place(previewed),
        previewed,
        marker: " ",
        name_style: plain,
        bay_style: highlighted,
        keys: [("↑↓", "choose"), ("Space", "accept"), ("Esc", "cancel")],
      }
    }
  }
}

fn browsing_keys(current: Season) -> List<(Str, Str)> {
  is_rehearsal = current.next_occasion() is :rehearsal(_)
  var keys: List<(Str, Str)> = [("Space", "pick up"), ("b", "bay"), ("u", "undo")]
  if current.has_paraded() { keys.push(("r", "best")) }
  keys.push(("g", if is_rehearsal { "rehearse" } else { "parade!" }))
  if current.has_paraded() { keys.push(("s", "marks")) }
  keys + [("?", "help"), ("m", "menu"), ("q", "quit")]
}

fn draw(edit frame: Frame, play: Play, display: Display) {
  carnival = play.season.carnival
  draw_changes_left(edit frame, play.season)
  target = "Finish in {clock(carnival.avenue.time_limit)}, score {league.score_to_win()} to win"
  chrome.put_right(edit frame, 0, target, plain)

  frame.put(1, 1, "First to last", faint)
  frame.put(story_column, 1, "Story", faint)
  frame.put(kind_column, 1, "Costume", faint)
  frame.put(drums_column, 1, "Drums", faint)
  has_paraded = play.season.has_paraded()
  if has_paraded { frame.put(record_column, 1, "Lost last time", faint) }

  (lineup, preview) = (display.order.lineup, display.previewed)
  column = parade.line_up(preview)
  for place, group in lineup {
    row = 2 + place
    if place == play.cursor {
      draw_name(edit frame, row, group, display.marker, display.name_style)
    } else {
      draw_name(edit frame, row, group, " ", plain)
    }

    draw_chapter(edit frame, row, carnival.chapters, lineup, place)
    frame.put(kind_column, row, costume(group), if group.pause > 0 { bold } else { plain })
    if preview.find_where(other => other.name == group.name) is some(rank) {
      draw_distance_to_drums(edit frame, row, column, preview, rank)
    }

    if has_paraded {
      frame.put(record_column, row, losses(play.latest(), group), bad)
    }
  }

  draw_bracket(edit frame, display.order)
  draw_last_lines(edit frame, play, display)
}

// The bay, the group at the cursor and the carnival's advice. Ten groups leave no row to spare, so
// a notice takes the place of one of them.
fn draw_last_lines(edit frame: Frame, play: Play, display: Display) {
  carnival = play.season.carnival
  var bay = (bay_line(carnival.avenue, display.order), display.bay_style)
  var advice = (copy carnival.advice, faint)
  match play.notice {
    none => {}
    some(:nobody_behind_drummers) =>
      bay = ("Nobody is behind the drummers, so they can't let anyone by.", warning)
    some(:best_is_back) => advice = ("Back to {best_outing(play.season)}.", good)
    some(:best_is_too_far) => advice = (too_far(play.season), warning)
  }

  frame.put(1, frame.rows - 3, bay.0, bay.1)
  frame.put(1, frame.rows - 2, display.order.lineup[play.cursor].about, Style { italic: true })
  frame.put(1, frame.rows - 1, advice.0, advice.1)
}

fn bay_line(avenue: Avenue, order: Order) -> Text {
  drummers = school.drummers_place(order.lineup) else return ""
  outcome = if order.let_by == 0 {
    "so they skip it and keep their place"
  } else {
    "and rejoin behind {order.lineup[drummers + order.let_by].name}"
  }

  "Bay at {avenue.bay_start / meter} m: the drummers let {order.let_by} by, {outcome}."
}

fn best_outing(current: Season) -> Text {
  index = current.best_index()
  name = match Occasion.at(index) {
    :rehearsal(number) => "rehearsal {number}"
    :carnival_night => "carnival night"
  }

  "{name}, which scored {current.recent_outings()[index].card.score()}"
}

fn too_far(current: Season) -> Text {
  "Can't go back to {best_outing(current)}: it takes more than {season.changes_allowed} changes."
}

fn draw_changes_left(edit frame: Frame, current: Season) {
  match current.changes_left() {
    none => frame.put(1, 0, "Move as many groups as you like.", good)
    some(0) => frame.put(1, 0, "No changes left. Press u to take one back.", warning)
    some(left) => frame.put(1, 0, "{left.with_noun("change", "changes")} left.", good)
  }
}

// It runs from the drummers to the last group that they let by.
fn draw_bracket(edit frame: Frame, order: Order) {
  if order.let_by == 0 { return }
  drummers = school.drummers_place(order.lineup) else return
  last_by = drummers + order.let_by
  for place in drummers..=last_by {
    piece = if place == drummers { "╭" } else if place == last_by { "╰" } else { "│" }
    frame.put(2, 2 + place, piece, warning)
  }
}

fn draw_name(edit frame: Frame, row: Int, group: Group, marker: Str, style: Style) {
  frame.put(1, row, marker, bold)
  frame.put(3, row, "██", Style { color: :numbered(group.look.color) })
  frame.put(5, row, " {group.name}".pad_end(17), style)
}

fn draw_chapter(edit frame: Frame, row: Int, chapters: [Text], lineup: [Group], place: Size) {
  chapter = lineup[place].chapter else return frame.put(story_column, row, "anywhere", faint)
  text = "{chapter} {chapters[chapter - 1]}"
  if judging.story_setback(lineup, place) is none {
    frame.put(story_column, row, text, plain)
  } else {
    frame.put(story_column, row, "{text} !", bad)
  }
}

fn costume(group: Group) -> Text {
  weight = group.weight.name.pad_end(6)
  match group.kind {
    :wing => "{weight} dancers"
    :performers => "{weight} stops {group.pause} s"
    :drummers => "{weight} drummers"
    :float => "{weight} float"
  }
}

fn draw_distance_to_drums(
  edit frame: Frame,
  row: Int,
  column: Column,
  lineup: [Group],
  place: Size,
) {
  if not lineup[place].kind.is_dancing { return }
  distance = column.distance_to_drums(lineup, place) else return
  if distance <= parade.earshot {
    frame.put(drums_column, row, "near", good)
  } else {
    frame.put(drums_column, row, "{distance / meter} m", warning)
  }
}

// What the judges took for the gap ahead of this group, and for its energy.
fn losses(outing: Outing, group: Group) -> Text {
  marks = outing.card.marks.filter(mark => outing.parade.lineup[mark.place].name == group.name)
  for_gaps = marks.filter(mark => mark.fault is :gap(_)).sum(mark => mark.points)
  for_energy = marks.filter(mark => mark.fault is :tired(_, _)).sum(mark => mark.points)

  var parts = List<Text>()
  if for_gaps > 0 { parts.push("gap -{for_gaps}") }
  if for_energy > 0 { parts.push("tired -{for_energy}") }
  parts.join(" ")
}
