// The styles, bars and keys that every screen shares.
import extra/term_ui as ui
import extra/tui { Frame, Style }
import /src/judging { Mark, clock }

pub const plain = Style {}
pub const bold = Style { bold: true }
pub const faint = Style { dim: true }
pub const good = Style { color: :green }
pub const warning = Style { color: :yellow }
pub const bad = Style { color: :red, bold: true }

// Gold on green, which are the school's colors.
const banner = Style { color: :numbered(228), background: :numbered(22), bold: true }

pub fn title_bar(title: Str, corner: Str) {
  ui.canvas(height: :fixed(1), (edit frame) => {
    frame.put(0, 0, " {title}".pad_end(frame.columns), banner)
    put_right(edit frame, 0, corner, banner)
  })
}

// Each pair is a key and what it does. They're two spaces apart if there's room, and otherwise one.
pub fn key_bar(keys: [(Str, Str)]) {
  roomy_width = keys.sum(((key, action)) => " {key} {action} ".char_count())
  ui.canvas(height: :fixed(1), (edit frame) => {
    spacing = if roomy_width <= frame.columns { " " } else { "" }
    var column = 0
    for (key, action) in keys {
      frame.put(column, 0, " {key}", Style { color: :cyan, bold: true })
      frame.put(column + 1 + key.char_count(), 0, " {action}{spacing}", faint)
      column += " {key} {action}{spacing}".char_count()
    }
  })
}

pub fn put_right(edit frame: Frame, row: Int, text: Str, style: Style) {
  frame.put(frame.columns - text.char_count() - 1, row, text, style)
}

// Returns -1 for Up or k, and 1 for Down or j.
pub fn vertical_step() -> Int? {
  if ui.is_pressed(:up) or ui.is_pressed(:char('k')) { return -1 }
  if ui.is_pressed(:down) or ui.is_pressed(:char('j')) { return 1 }
  none
}

// Returns -1 for Left or h, and 1 for Right or l.
pub fn horizontal_step() -> Int? {
  if ui.is_pressed(:left) or ui.is_pressed(:char('h')) { return -1 }
  if ui.is_pressed(:right) or ui.is_pressed(:char('l')) { return 1 }
  none
}

// One line of a scorecard. It's the same during the parade and after it.
pub fn put_mark(edit frame: Frame, row: Int, mark: Mark, is_selected: Bool) {
  frame.put(1, row, clock(mark.second).pad_start(5), faint)
  frame.put(7, row, "-{mark.points}".pad_start(3), bad)
  frame.put(11, row, " {mark.reason()} ", Style { reverse: is_selected })
}
