// Quitting, and the question that comes first once there's a result to lose.
import extra/term_ui as ui
import ./chrome { bold }
import /src/app { App }

const question = "Quit? Nothing is saved."

pub fn handle_keys(edit app: App) {
  if app.is_asking_to_quit {
    ui.intercept_keys(event => {
      match event {
        :key(:char('c'), :ctrl) => return false  // The event loop quits for this one.
        :key(:char('y'), :plain) => ui.quit()
        :key(_, _) => app.is_asking_to_quit = false
        else => return false
      }

      true
    })
  } else if ui.is_pressed(:char('q')) {
    if app.has_paraded() { app.is_asking_to_quit = true } else { ui.quit() }
  }
}

// Asks in a box, on top of the screen.
pub fn show_dialog() {
  ui.dialog("quit", "", width: :fixed(36), () => show_question())
}

// This wraps, so it also suits a window that's too small for the game.
pub fn show_question() {
  ui.text(question, style: bold, align: :center)
  ui.text("y quits, any other key stays", align: :center)
}
