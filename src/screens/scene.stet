// The avenue seen from the side, at night. The parade goes from left to right.
import random
import extra/tui { Frame, Style }
import ./sprites { cell }
import /src/judging
import /src/parade { Column, Marcher, Parade }
import /src/school { Avenue, Group, Judge, meter }

// The street has five rows of pictures, one of tags and one for what's said about the groups.
pub const street_rows = 7
const tag_row = 5
const note_row = 6

// Above the street are two rows of seats and a rail, and below it is the curb.
const rail_row = 2
const stand_rows = 3
pub const parade_rows = stand_rows + street_rows + 1
pub const map_rows = 3

const night: u8 = 233
const gray: u8 = 239
const silver: u8 = 250
const gold: u8 = 220
const green: u8 = 77
const red: u8 = 203

const seconds_in_a_beat = 6

// A judge's box covers all that they can see, so it ends within this far of whatever they mark.
const box_length = 2 * judging.sight

fn lit(color: u8) -> Style {
  Style { color: :numbered(color), background: :numbered(night) }
}

// `left` is the position on the avenue of the screen's left edge.
data Camera { left: Int }

fn Camera.column_of(self, position: Int) -> Int { (position - @left).floor_div(cell) }

// Centers the parade if it fits. If not, this pans from its head to its tail as `progress` goes
// from 0 to 1000, which is the order in which they meet the judges. Either way `focus` is in view.
// If there's room, so are the group ahead of it, and `margin` on each side of the gap between them.
fn aim(columns: Int, column: Column, progress: Int, focus: Size?, margin: Int) -> Camera {
  width = (columns - 2) * cell
  head = column.marchers.map(marcher => marcher.front).max() else panic("nobody is parading")
  tail = column.marchers.map(marcher => marcher.back()).min() else panic("nobody is parading")
  overflow = head - tail - width
  var left = head - width - if overflow <= 0 { overflow / 2 } else { overflow * progress / 1000 }
  if focus is some(place) {
    (followed, ahead) = (column.marchers[place], column.marchers[column.ahead_of(place) else place])
    from = min(followed.back(), followed.front - margin)
    to = max(ahead.front, ahead.back() + margin)
    left = min(max(left, to - width), from)
  }

  Camera { left: left - cell }
}

// The groups as they wait to enter, with a line to show how far the drums carry.
pub fn draw_waiting(edit frame: Frame, lineup: [Group], focus: Size?) {
  column = parade.line_up(lineup)
  camera = aim(frame.columns, column, 0, focus, margin: 0)
  darken(edit frame)
  for place, group in lineup {
    draw_group(edit frame, 0, camera, group, column.marchers[place], true, focus == place)
    if group.kind is :drummers { draw_earshot(edit frame, camera, column.marchers[place]) }
  }

  frame.put(camera.column_of(0), tag_row, "→", lit(silver))
}

// One second of a parade: the stands, the street and the curb.
pub fn draw_parade(edit frame: Frame, shown: Parade, second: Size, focus: Size?) {
  column = shown.seconds[second]
  camera = aim(frame.columns, column, 1000 * second / shown.duration(), focus, margin: box_length)
  is_upbeat = second / seconds_in_a_beat % 2 == 0
  darken(edit frame)
  draw_crowd(edit frame, camera, is_upbeat)
  draw_road(edit frame, camera, shown.avenue)
  for judge in shown.avenue.judges { draw_judge(edit frame, camera, judge, column) }
  draw_bay(edit frame, camera, shown.avenue)

  for place, group in shown.lineup {
    if column.is_in_bay(place) {
      draw_in_bay(edit frame, camera, shown.avenue, group, is_upbeat, focus == place)
      continue
    }

    marcher = column.marchers[place]
    draw_group(edit frame, stand_rows, camera, group, marcher, is_upbeat, focus == place)
    if group.kind.is_dancing {
      draw_energy(edit frame, stand_rows + note_row, camera, marcher)
    }

    draw_gap(edit frame, camera, shown.avenue, column, place)
  }
}

const crowd_colors: List<u8> = [60, 95, 66, 101, 96, 240, 131]
const crowd_shapes: List<Text> = ["o", "o", "°", "o", " ", "ô", "o", "•", " "]

// Each spectator is seeded by their seat, so the crowd is always the same, and scrolls with the
// avenue.
fn draw_crowd(edit frame: Frame, camera: Camera, is_upbeat: Bool) {
  for at in 0..frame.columns {
    for row in 0..rail_row {
      var seat = random.stream(at - camera.column_of(0), row)
      color = crowd_colors[seat.below(crowd_colors.size)]
      shape = crowd_shapes[seat.below(crowd_shapes.size)]
      is_cheering = seat.below(8) == 0
      frame.put(at, row, if is_cheering and is_upbeat { "Y" } else { shape }, lit(color))
    }
  }

  frame.put(0, rail_row, "─".repeat(frame.columns), lit(gray))
}

fn draw_road(edit frame: Frame, camera: Camera, avenue: Avenue) {
  curb_row = stand_rows + street_rows
  frame.put(0, curb_row, "─".repeat(frame.columns), lit(gray))
  frame.put(camera.column_of(0) - 7, curb_row, " start ┴", lit(silver))
  for position in 40 * meter..avenue.length by 40 * meter {
    frame.put(camera.column_of(position), curb_row, "┴ {position / meter} m ", lit(silver))
  }

  frame.put(camera.column_of(avenue.length), curb_row, "┴ finish ", lit(silver))
  for row in stand_rows..curb_row {
    frame.put(camera.column_of(0), row, "┊", lit(gray))
    frame.put(camera.column_of(avenue.length), row, "▚", lit(silver))
  }
}

// A judge's box, above the stretch of rail that they can see. It's red while they see a gap.
fn draw_judge(edit frame: Frame, camera: Camera, judge: Judge, column: Column) {
  is_marking = any place in 0..column.marchers.size { judging.sees_fault(column, judge, place) }
  color = if is_marking { red } else { silver }
  left = camera.column_of(judge.position - judging.sight)
  width = box_length / cell
  remark = if is_marking { "A gap!" } else { "allows {judge.tolerance} m" }
  frame.put(left, 0, centered(judge.name, width, " "), Style { ..lit(color), reverse: true })
  frame.put(left, 1, centered(remark, width, " "), Style { ..lit(color), reverse: true })
  frame.put(left, rail_row, "▀".repeat(width), lit(color))
}

// The bay is a break in the stands, so that groups can be seen going by it.
fn draw_bay(edit frame: Frame, camera: Camera, avenue: Avenue) {
  left = camera.column_of(avenue.bay_start) - 1
  width = school.bay_length / cell
  for row in 0..rail_row { frame.put(left, row, "│{" ".repeat(width)}│", lit(silver)) }
  frame.put(left, rail_row, "┘{" ".repeat(width)}└ bay ", lit(silver))
}

fn draw_in_bay(
  edit frame: Frame,
  camera: Camera,
  avenue: Avenue,
  drummers: Group,
  is_upbeat: Bool,
  has_focus: Bool,
) {
  left = camera.column_of(avenue.bay_start)
  style = lit(drummers.look.color)
  for row, line in sprites.drummers_in_bay(is_upbeat) { frame.put(left, row, line, style) }
  tag = centered(drummers.look.tag, school.bay_length / cell, " ")
  frame.put(left, rail_row, tag, Style { ..style, reverse: has_focus })
}

// Measures a gap once there's room to write in it.
fn draw_gap(edit frame: Frame, camera: Camera, avenue: Avenue, column: Column, place: Size) {
  ahead = column.ahead_of(place) else return
  meters = column.gap_between(ahead, place) / meter
  if meters < 8 { return }

  left = camera.column_of(column.marchers[place].front)
  width = camera.column_of(column.marchers[ahead].back()) - left
  color = if avenue.judges.any(judge => judging.sees_fault(column, judge, place)) {
    red
  } else {
    gold
  }

  frame.put(left, stand_rows + tag_row - 2, centered("{meters}m", width, " "), lit(color))
  frame.put(left, stand_rows + tag_row - 1, "←{"─".repeat(width - 2)}→", lit(color))
}

// The whole avenue in three rows: the judges, the column and the bay.
pub fn draw_map(edit frame: Frame, shown: Parade, second: Size) {
  avenue = shown.avenue
  column = shown.seconds[second]
  width = frame.columns - 2
  darken(edit frame)
  for judge in avenue.judges {
    frame.put(1 + judge.position * width / avenue.length, 0, "▾ {judge.name}", lit(silver))
  }

  frame.put(0, 1, "├{"·".repeat(width)}┤", lit(gray))
  for at in 0..width {
    position = (2 * at + 1) * avenue.length / (2 * width)
    if avenue.bay_start <= position <= avenue.bay_end() { frame.put(1 + at, 2, "▁", lit(silver)) }
    for place, marcher in column.marchers {
      if not (marcher.back() <= position <= marcher.front) { continue }
      (row, shape) = if column.is_in_bay(place) { (2, "♫") } else { (1, "■") }
      frame.put(1 + at, row, shape, lit(shown.lineup[place].look.color))
    }
  }

  frame.put(3 + avenue.bay_end() * width / avenue.length, 2, "bay", lit(silver))
}

fn draw_energy(edit frame: Frame, row: Int, camera: Camera, marcher: Marcher) {
  width = marcher.length / cell
  filled = (marcher.energy * width).ceil_div(parade.full_energy)
  color = if marcher.energy < judging.lively_energy {
    red
  } else if marcher.energy < parade.full_energy * 3 / 4 {
    gold
  } else {
    green
  }

  frame.put(
    camera.column_of(marcher.back()),
    row,
    "━".repeat(filled) + "·".repeat(width - filled),
    lit(color),
  )
}

fn darken(edit frame: Frame) {
  for row in 0..frame.rows { frame.put(0, row, " ".repeat(frame.columns), lit(night)) }
}

fn draw_group(
  edit frame: Frame,
  top: Int,
  camera: Camera,
  group: Group,
  marcher: Marcher,
  is_upbeat: Bool,
  has_focus: Bool,
) {
  left = camera.column_of(marcher.back())
  style = lit(group.look.color)
  rows = sprites.sprite(group, marcher, is_upbeat)
  for index, row in rows {
    frame.put(left, top + tag_row - rows.size + index, row, style)
  }

  tag = centered(group.look.tag, marcher.length / cell, " ")
  frame.put(left, top + tag_row, tag, Style { ..style, reverse: has_focus })
}

fn draw_earshot(edit frame: Frame, camera: Camera, drummers: Marcher) {
  left = camera.column_of(drummers.back() - parade.earshot)
  width = camera.column_of(drummers.front + parade.earshot) - left
  frame.put(left, note_row, "╰{centered(" earshot ", width - 2, "─")}╯", lit(gold))
}

fn centered(text: Str, width: Int, fill: Str) -> Text {
  spare = width - text.char_count()
  fill.repeat(spare / 2) + text + fill.repeat(spare - spare / 2)
}
