// The avenue seen from the side, at night. The parade goes from left to right.
import extra/tui { Frame, Style }
import ./chrome
import ./sprites { cell }
import /src/judging
import /src/parade { Column, Marcher, Parade }
import /src/school { Group }

// The street has five rows of pictures, one of tags and one for what's said about the groups.
pub const street_rows = 7
const tag_row = 5
const note_row = 6

const night: u8 = 233
const gold: u8 = 220
const green: u8 = 77
const red: u8 = 203

const seconds_in_a_beat = 6

fn lit(color: u8) -> Style {
  Style { color: :numbered(color), background: :numbered(night) }
}

// `left` is the position on the avenue of the screen's left edge.
data Camera { left: Int }

fn Camera.column_of(self, position: Int) -> Int { (position - @left).floor_div(cell) }

// Centers the parade if it fits. If not, this pans from its head to its tail as `progress` goes
// from 0 to 1000, which is the order in which they meet the judges. Either way `focus` is in view.
fn aim(columns: Int, column: Column, progress: Int, focus: Size?) -> Camera {
  width = (columns - 2) * cell
  head = column.marchers[0].front
  overflow = head - column.marchers[column.marchers.size - 1].back() - width
  var left = head - width - if overflow <= 0 { overflow / 2 } else { overflow * progress / 1000 }
  if focus is some(place) {
    left = max(min(left, column.marchers[place].back()), column.marchers[place].front - width)
  }

  Camera { left: left - cell }
}

// The groups as they wait to enter, with a line to show how far the drums carry.
pub fn draw_waiting(edit frame: Frame, lineup: [Group], focus: Size?) {
  column = parade.line_up(lineup)
  camera = aim(frame.columns, column, 0, focus)
  darken(edit frame)
  for place, group in lineup {
    draw_group(edit frame, 0, camera, group, column.marchers[place], true, focus == place)
    if group.kind is :drummers { draw_earshot(edit frame, camera, column.marchers[place]) }
  }

  chrome.put_right(edit frame, note_row, "front →", lit(250))
}

// The street at one second of a parade.
pub fn draw_parade(edit frame: Frame, shown: Parade, second: Size, focus: Size?) {
  column = shown.seconds[second]
  camera = aim(frame.columns, column, 1000 * second / shown.duration(), focus)
  darken(edit frame)
  is_upbeat = second / seconds_in_a_beat % 2 == 0
  for place, group in shown.lineup {
    marcher = column.marchers[place]
    draw_group(edit frame, 0, camera, group, marcher, is_upbeat, focus == place)
    if group.kind.is_dancing { draw_energy(edit frame, note_row, camera, marcher) }
  }
}

fn draw_energy(edit frame: Frame, row: Int, camera: Camera, marcher: Marcher) {
  width = marcher.length / cell
  filled = (marcher.energy * width).ceil_div(parade.full_energy)
  color = if marcher.energy < judging.lively_energy {
    red
  } else if marcher.energy < parade.full_energy * 3 / 4 {
    gold
  } else {
    green
  }

  frame.put(
    camera.column_of(marcher.back()),
    row,
    "━".repeat(filled) + "·".repeat(width - filled),
    lit(color),
  )
}

fn darken(edit frame: Frame) {
  for row in 0..frame.rows { frame.put(0, row, " ".repeat(frame.columns), lit(night)) }
}

fn draw_group(
  edit frame: Frame,
  top: Int,
  camera: Camera,
  group: Group,
  marcher: Marcher,
  is_upbeat: Bool,
  has_focus: Bool,
) {
  left = camera.column_of(marcher.back())
  style = lit(group.look.color)
  rows = sprites.sprite(group, marcher, is_upbeat)
  for index, row in rows {
    frame.put(left, top + tag_row - rows.size + index, row, style)
  }

  tag = centered(group.look.tag, marcher.length / cell, " ")
  frame.put(left, top + tag_row, tag, Style { ..style, reverse: has_focus })
}

fn draw_earshot(edit frame: Frame, camera: Camera, drummers: Marcher) {
  left = camera.column_of(drummers.back() - parade.earshot)
  width = camera.column_of(drummers.front + parade.earshot) - left
  frame.put(left, note_row, "╰{centered(" earshot ", width - 2, "─")}╯", lit(gold))
}

fn centered(text: Str, width: Int, fill: Str) -> Text {
  spare = width - text.char_count()
  fill.repeat(spare / 2) + text + fill.repeat(spare - spare / 2)
}
