// The screen where the player arranges the groups.
import extra/term_ui as ui
import extra/tui { Frame, Style }
import ./chrome { bad, bold, faint, good, plain, warning }
import ./scene
import /src/judging { clock }
import /src/parade { Column }
import /src/play { Play }
import /src/school { Group, meter }
import /src/season { Order, Outing, Season }

const story_column = 23
const kind_column = 36
const drums_column = 55
const record_column = 62

pub fn show(edit play: Play) {
  handle_keys(edit play)
  chrome.title_bar(
    play.season.carnival.theme,
    "Next: {season.outing_name(play.season.outings.size)}",
  )
  ui.canvas((edit frame) => draw(edit frame, play))
  ui.canvas(height: :fixed(scene.street_rows), (edit frame) => {
    scene.draw_waiting(edit frame, previewed(play), pictured_place(play))
  })

  if play.bay_choice is not none {
    chrome.key_bar([("↑↓", "choose"), ("Space", "accept"), ("Esc", "cancel")])
  } else if play.carried_from is not none {
    chrome.key_bar([("↑↓", "carry"), ("Space", "put down"), ("Esc", "put back")])
  } else {
    is_rehearsal = play.season.outings.size < season.rehearsals
    var keys: List<(Str, Str)> = [("Space", "pick up"), ("b", "bay"), ("u", "undo")]
    if play.season.has_paraded() { keys.push(("r", "best")) }
    keys.push(("g", if is_rehearsal { "rehearse" } else { "parade!" }))
    if play.season.has_paraded() { keys.push(("s", "marks")) }
    chrome.key_bar(keys + [("?", "help"), ("m", "menu"), ("q", "quit")])
  }
}

fn handle_keys(edit play: Play) {
  if play.notice is not none {
    // The next key clears the notice, and still does what it usually does.
    ui.intercept_keys(_ => {
      play.notice = none
      false
    })
  }

  if play.bay_choice is not none {
    if chrome.vertical_step() is some(step) { play.move_bay_choice(step) }
    if ui.is_pressed(:char(' ')) or ui.is_pressed(:enter) { play.accept_bay_choice() }
    if ui.is_pressed(:escape) { play.bay_choice = none }
    return
  }

  if chrome.vertical_step() is some(step) { play.move_cursor(step) }
  if play.carried_from is none {
    if ui.is_pressed(:char(' ')) or ui.is_pressed(:enter) { play.pick_up() }
    if ui.is_pressed(:char('b')) { play.open_bay_choice() }
    if ui.is_pressed(:char('u')) { play.season.undo() }
    if ui.is_pressed(:char('r')) { play.bring_back_best() }
    if ui.is_pressed(:char('s')) { play.review() }

    // Enter leads here from the other screens, so one press too many mustn't spend a rehearsal.
    if ui.is_pressed(:char('g')) { play.go_out() }
  } else {
    if ui.is_pressed(:char(' ')) or ui.is_pressed(:enter) { play.put_down() }
    if ui.is_pressed(:escape) { play.put_back() }
  }
}

// What the Drums column and the street are about. That's the order at the start, unless the player
// is choosing where the drummers rejoin.
fn previewed(play: Play) -> List<Group> {
  order = play.shown_order()
  if play.bay_choice is none { order.lineup } else { order.after_rejoining() }
}

// The group that the street keeps in view.
fn pictured_place(play: Play) -> Size? {
  if play.bay_choice is none { play.cursor } else { school.drummers_place(previewed(play)) }
}

fn draw(edit frame: Frame, play: Play) {
  carnival = play.season.carnival
  draw_changes_left(edit frame, play.season)
  target = "Finish in {clock(carnival.avenue.time_limit)}, score {season.score_to_win()} to win"
  chrome.put_right(edit frame, 0, target, plain)

  frame.put(1, 1, "First to last", faint)
  frame.put(story_column, 1, "Story", faint)
  frame.put(kind_column, 1, "Costume", faint)
  frame.put(drums_column, 1, "Drums", faint)
  has_paraded = play.season.has_paraded()
  if has_paraded { frame.put(record_column, 1, "Lost last time", faint) }

  order = play.shown_order()
  (lineup, preview) = (order.lineup, previewed(play))
  column = parade.line_up(preview)
  for place, group in lineup {
    row = 2 + place
    draw_name(edit frame, row, play, group, place)
    draw_chapter(edit frame, row, carnival.chapters, lineup, place)
    frame.put(kind_column, row, costume(group), if group.pause > 0 { bold } else { plain })
    if preview.find_where(other => other.name == group.name) is some(rank) {
      draw_earshot(edit frame, row, column, preview, rank)
    }

    if has_paraded {
      frame.put(record_column, row, losses(play.latest(), group), bad)
    }
  }

  draw_bay(edit frame, play, order)
  frame.put(1, frame.rows - 2, lineup[play.cursor].about, Style { italic: true })

  // Ten groups leave no row to spare, so what r did takes the place of the advice.
  (last_line, style) = match play.notice {
    some(:best_is_back) => ("Back to {best_outing(play.season)}.", good)
    some(:best_is_too_far) => (too_far(play.season), warning)
    some(:nobody_behind_drummers) | none => (carnival.advice, faint)
  }

  frame.put(1, frame.rows - 1, last_line, style)
}

fn best_outing(current: Season) -> Text {
  index = current.best_index()
  name = if index < season.rehearsals { "rehearsal {index + 1}" } else { "carnival night" }
  "{name}, which scored {current.recent_outings()[index].card.score()}"
}

fn too_far(current: Season) -> Text {
  "Can't go back to {best_outing(current)}: it takes more than {season.changes_allowed} changes."
}

fn draw_changes_left(edit frame: Frame, current: Season) {
  match current.changes_left() {
    none => frame.put(1, 0, "Move as many groups as you like.", good)
    some(0) => frame.put(1, 0, "No changes left. Press u to take one back.", warning)
    some(left) => frame.put(1, 0, "{left.with_noun("change", "changes")} left.", good)
  }
}

// A bracket from the drummers to the last group that they let by, and the same in words.
fn draw_bay(edit frame: Frame, play: Play, order: Order) {
  row = frame.rows - 3
  if play.notice == :nobody_behind_drummers {
    return frame.put(1, row, "Nobody is behind the drummers, so they can't let anyone by.", warning)
  }

  drummers = school.drummers_place(order.lineup) else return
  last_by = drummers + order.let_by
  var outcome = "so they skip it and keep their place"
  if order.let_by > 0 {
    outcome = "and rejoin behind {order.lineup[last_by].name}"
    for place in drummers..=last_by {
      piece = if place == drummers { "╭" } else if place == last_by { "╰" } else { "│" }
      frame.put(2, 2 + place, piece, warning)
    }
  }

  bay = "Bay at {play.season.carnival.avenue.bay_start / meter} m"
  line = "{bay}: the drummers let {order.let_by} by, {outcome}."
  frame.put(
    1,
    row,
    line,
    if play.bay_choice is none { plain } else { Style { ..warning, reverse: true } },
  )
}

fn draw_name(edit frame: Frame, row: Int, play: Play, group: Group, place: Size) {
  is_selected = place == play.cursor and play.bay_choice is none
  is_carried = is_selected and play.carried_from is not none
  marker = if is_carried { "↕" } else if is_selected { "▸" } else { " " }
  style = Style { ..if is_carried { warning } else { plain }, reverse: is_selected }
  frame.put(1, row, marker, bold)
  frame.put(3, row, "██", Style { color: :numbered(group.look.color) })
  frame.put(5, row, " {group.name}".pad_end(17), style)
}

fn draw_chapter(edit frame: Frame, row: Int, chapters: [Text], lineup: [Group], place: Size) {
  chapter = lineup[place].chapter else return frame.put(story_column, row, "anywhere", faint)
  text = "{chapter} {chapters[chapter - 1]}"
  if judging.story_setback(lineup, place) is none {
    frame.put(story_column, row, text, plain)
  } else {
    frame.put(story_column, row, "{text} !", bad)
  }
}

fn costume(group: Group) -> Text {
  weight = group.weight.name.pad_end(6)
  match group.kind {
    :wing => "{weight} dancers"
    :performers => "{weight} stops {group.pause} s"
    :drummers => "{weight} drummers"
    :float => "{weight} float"
  }
}

fn draw_earshot(edit frame: Frame, row: Int, column: Column, lineup: [Group], place: Size) {
  if not lineup[place].kind.is_dancing { return }
  distance = column.distance_to_drums(lineup, place) else return
  if distance <= parade.earshot {
    frame.put(drums_column, row, "near", good)
  } else {
    frame.put(drums_column, row, "{distance / meter} m", warning)
  }
}

// What the judges took for the gap ahead of this group, and for its energy.
fn losses(outing: Outing, group: Group) -> Text {
  marks = outing.card.marks.filter(mark => outing.parade.lineup[mark.place].name == group.name)
  for_gaps = marks.filter(mark => mark.fault is :gap(_)).sum(mark => mark.points)
  for_energy = marks.filter(mark => mark.fault is :flat(_, _)).sum(mark => mark.points)

  var parts = List<Text>()
  if for_gaps > 0 { parts.push("gap -{for_gaps}") }
  if for_energy > 0 { parts.push("tired -{for_energy}") }
  parts.join(" ")
}
