// The state of the whole interface. It knows nothing about keys or the terminal.
import ./carnivals
import ./play { Play }

pub data App {
  // One for each carnival, so a visit to the menu loses nothing.
  plays: List<Play>,
  selected: Size = 0,
  is_in_menu: Bool = true,
  is_in_help: Bool = false,
  help_page: Size = 0,
  is_asking_to_quit: Bool = false,
}

pub fn App.new() -> App {
  App { plays: carnivals.all.map(carnival => Play.new(carnival)) }
}

pub fn App.has_paraded(self) -> Bool { @plays.any(play => play.season.has_paraded()) }

pub fn App.select_by(edit self, step: Int) { @selected = (@selected + step).floor_mod(@plays.size) }
