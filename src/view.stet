// Chooses the screen, and handles the keys that work on all of them.
import extra/term_ui as ui
import ./app { App }
import ./screens/help
import ./screens/lineup
import ./screens/menu
import ./screens/quitting
import ./screens/scorecard
import ./screens/watching

const min_columns = 80
const min_rows = 24

// This runs again after every key or timer, so change the state only inside a handler, such as
// `if ui.is_pressed(…)` or `if ui.every(…)`.
pub fn show(edit app: App) {
  quitting.handle_keys(edit app)
  ui.with_size((columns, rows) => {
    if columns >= min_columns and rows >= min_rows {
      show_screen(edit app)
      if app.is_asking_to_quit { quitting.show_dialog() }
    } else if app.is_asking_to_quit {
      quitting.show_question()
    } else {
      ui.text(
        "The avenue needs {min_columns} columns and {min_rows} rows. Enlarge the window, or press q to quit."
      )
    }
  })
}

fn show_screen(edit app: App) {
  if ui.is_pressed(:char('?')) { (app.is_in_help, app.help_page) = (not app.is_in_help, 0) }
  if app.is_in_help {
    if ui.is_pressed(:escape) or ui.is_pressed(:enter) { app.is_in_help = false }
    return help.show(edit app.help_page)
  }

  if app.is_in_menu { return menu.show(edit app) }
  if ui.is_pressed(:char('m')) { app.is_in_menu = true }

  edit play = app.plays[app.selected]
  match play.screen {
    :lineup => lineup.show(edit play)
    :watching => watching.show(edit play, is_held: app.is_asking_to_quit)
    :scorecard => scorecard.show(edit play)
  }
}
