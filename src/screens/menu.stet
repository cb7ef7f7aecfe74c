// The first screen, where the player picks a carnival.
import extra/term_ui as ui
import extra/tui { Frame, Style }
import ./chrome { faint, good, plain }
import ./scene
import /src/app { App }
import /src/league
import /src/school

const logo: List<Text> = [
  "█▀▄ █▀█ █ █ █ █▄ █   ▀█▀ █ █ █▀▀   ▄▀█ █ █ █▀▀ █▄ █ █ █ █▀▀",
  "█▄▀ █▄█ ▀▄▀▄▀ █ ▀█    █  █▀█ ██▄   █▀█ ▀▄▀ ██▄ █ ▀█ █▄█ ██▄",
]

pub fn show(edit app: App) {
  if chrome.vertical_step() is some(step) { app.select_by(step) }
  if ui.is_pressed(:enter) { app.is_in_menu = false }

  chrome.title_bar("Down the Avenue", school.name)
  ui.canvas((edit frame) => draw(edit frame, app))
  ui.canvas(height: :fixed(scene.street_rows), (edit frame) => {
    scene.draw_waiting(edit frame, app.plays[app.selected].season.order.lineup, none)
  })

  chrome.key_bar([("↑↓", "choose"), ("Enter", "play"), ("?", "how to play"), ("q", "quit")])
}

fn draw(edit frame: Frame, app: App) {
  left = (frame.columns - 60) / 2
  for row, line in logo { frame.put(left, 1 + row, line, Style { color: :magenta }) }
  frame.put(left, 4, "You direct a samba school. Put its dancers and floats in an", plain)
  frame.put(left, 5, "order that tells the story and keeps the parade in one piece.", plain)

  for index, play in app.plays {
    carnival = play.season.carnival
    is_selected = index == app.selected
    marker = if is_selected { "▸" } else { " " }
    row = 7 + index
    frame.put(left - 2, row, "{marker} {carnival.theme} ", Style { reverse: is_selected })
    frame.put(left + 38, row, "{carnival.groups.size} groups".pad_start(9), faint)
    if play.best_score is some(score) {
      (star, style) = if score >= league.score_to_win() { (" ★", good) } else { ("", plain) }
      frame.put(left + 50, row, "best {score}{star}", style)
    }
  }
}
