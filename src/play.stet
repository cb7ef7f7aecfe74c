// What the player is doing in one carnival, and what they can do next.
import ./school { Carnival, Group }
import ./season { Outing, Season }

pub type Screen = lineup | scorecard

pub data Play {
  season: Season,
  screen: Screen = :lineup,
  cursor: Size = 0,
  // Where the group at the cursor was picked up. The season only hears of it once it's put down.
  carried_from: Size? = none,
  selected_mark: Size = 0,
  // Only carnival nights count.
  best_score: Int? = none,
}

pub fn Play.new(carnival: Carnival) -> Play { Play { season: Season.new(carnival) } }

// The lineup as it would be if the group that's being carried were put down.
pub fn Play.shown_lineup(self) -> List<Group> {
  season.moved(@season.lineup, @carried_from else @cursor, @cursor)
}

pub fn Play.move_cursor(edit self, step: Int) {
  @cursor = (@cursor + step).floor_mod(@season.lineup.size)
}

pub fn Play.pick_up(edit self) {
  if @season.can_change() { @carried_from = @cursor }
}

pub fn Play.put_down(edit self) {
  if @carried_from.take() is some(from) { @season.move(from, @cursor) }
}

pub fn Play.put_back(edit self) {
  if @carried_from.take() is some(from) { @cursor = from }
}

pub fn Play.latest(self) -> read Outing { @season.outings[@season.outings.size - 1].value }

pub fn Play.latest_name(self) -> Text { season.outing_name(@season.outings.size - 1) }

pub fn Play.go_out(edit self) {
  @season.go_out()
  @selected_mark = 0
  @screen = :scorecard
  if @season.is_over() {
    score = @latest().card.score()
    @best_score = max(score, @best_score else score)
  }
}

pub fn Play.review(edit self) {
  if not @season.outings.is_empty() { @screen = :scorecard }
}

pub fn Play.select_mark_by(edit self, step: Int) {
  count = @latest().card.marks.size
  if count > 0 { @selected_mark = (@selected_mark + step).floor_mod(count) }
}

pub fn Play.back_to_lineup(edit self) {
  if @season.is_over() { @season.start_again() }
  @screen = :lineup
}
