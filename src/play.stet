// What the player is doing in one carnival, and what they can do next.
import ./school { Carnival, Group }
import ./season { Season }

pub data Play {
  season: Season,
  cursor: Size = 0,
  // Where the group at the cursor was picked up. The season only hears of it once it's put down.
  carried_from: Size? = none,
}

pub fn Play.new(carnival: Carnival) -> Play { Play { season: Season.new(carnival) } }

// The lineup as it would be if the group that's being carried were put down.
pub fn Play.shown_lineup(self) -> List<Group> {
  season.moved(@season.lineup, @carried_from else @cursor, @cursor)
}

pub fn Play.move_cursor(edit self, step: Int) {
  @cursor = (@cursor + step).floor_mod(@season.lineup.size)
}

pub fn Play.pick_up(edit self) {
  if @season.can_change() { @carried_from = @cursor }
}

pub fn Play.put_down(edit self) {
  if @carried_from.take() is some(from) { @season.move(from, @cursor) }
}

pub fn Play.put_back(edit self) {
  if @carried_from.take() is some(from) { @cursor = from }
}
