// What the player is doing in one carnival, and what they can do next.
import ./playback { Playback }
import ./school { Carnival }
import ./season { Order, Outing, Season }

pub type Screen = lineup | watching | scorecard

// What the player is doing in the lineup. The season only hears of a change once it's accepted.
pub type Mode =
  | browsing
  | carrying(from: Size)    // The group at the cursor was picked up at `from`.
  | choosing(let_by: Size)  // The bay's choice is open, at this number.

// What the lineup says about the last key, until the next one.
pub type Notice = nobody_behind_drummers | best_is_back | best_is_too_far

pub data Play {
  season: Season,
  screen: Screen = :lineup,
  cursor: Size = 0,
  mode: Mode = :browsing,
  notice: Notice? = none,
  playback: Playback = Playback {},
  selected_mark: Size = 0,
  // Only carnival nights count.
  best_score: Int? = none,
}

pub fn Play.new(carnival: Carnival) -> Play { Play { season: Season.new(carnival) } }

// The order as it would be if the change that's under way were accepted.
pub fn Play.shown_order(self) -> Order {
  match @mode {
    :browsing => @season.order
    :carrying(from) => @season.order.with_move(from, @cursor)
    :choosing(let_by) => Order { ..@season.order, let_by }
  }
}

// Moves the cursor, with any group that's being carried, or else the number that's being chosen.
pub fn Play.step_by(edit self, step: Int) {
  lineup = @season.order.lineup
  match @mode {
    :browsing | :carrying(_) => @cursor = (@cursor + step).floor_mod(lineup.size)
    :choosing(let_by) => {
      choices = school.groups_behind_drummers(lineup) + 1
      @mode = :choosing((let_by + step).floor_mod(choices))
    }
  }
}

pub fn Play.pick_up(edit self) {
  if @season.can_change() { @mode = :carrying(@cursor) }
}

pub fn Play.open_bay_choice(edit self) {
  if school.groups_behind_drummers(@season.order.lineup) == 0 {
    @notice = :nobody_behind_drummers
  } else if @season.can_change() {
    @mode = :choosing(@season.order.let_by)
  }
}

// Puts the carried group down, or sets the chosen number.
pub fn Play.accept_change(edit self) {
  match replace(edit @mode, :browsing) {
    :browsing => {}
    :carrying(from) => @season.move(from, @cursor)
    // allow(slow-guard): it looks through one lineup, for one key.
    :choosing(let_by) => @season.set_let_by(let_by)
  }
}

// A carried group goes back to where it was, and the cursor with it.
pub fn Play.cancel_change(edit self) {
  if @mode is :carrying(from) { @cursor = from }
  @mode = :browsing
}

pub fn Play.bring_back_best(edit self) {
  claim @season.outings == old @season.outings and @season.last_year == old @season.last_year
  claim @best_score == old @best_score and @cursor == old @cursor

  if not @season.has_paraded() { return }
  @notice = if @season.bring_back_best() { :best_is_back } else { :best_is_too_far }
}

pub fn Play.latest(self) -> read Outing {
  outings = @season.recent_outings()
  outings[outings.size - 1].value
}

pub fn Play.latest_name(self) -> Text { @season.latest_occasion().title() }

pub fn Play.go_out(edit self) {
  @season.go_out()
  @selected_mark = 0
  @watch_from_start()
}

pub fn Play.watch_from_start(edit self) {
  claim @season == old @season and @best_score == old @best_score

  @playback = Playback { is_fast: @playback.is_fast }
  @screen = :watching
}

// Stops the parade at the moment when the selected mark was given.
pub fn Play.watch_mark(edit self) {
  claim @season == old @season and @best_score == old @best_score

  mark = @latest().card.marks.get(@selected_mark) else return
  @playback = Playback { ..@playback, second: mark.second, is_paused: true, focus: mark.place }
  @screen = :watching
}

pub fn Play.tick(edit self) {
  claim @season == old @season
  claim if @season.outings.size < 4 { @best_score == old @best_score }

  duration = @latest().parade.duration()
  if @playback.second == duration {
    @finish_and_record_score()
  } else {
    @playback.advance(duration)
  }
}

// Leaves the parade for its scorecard. Only then does carnival night count toward the best score,
// so that the menu can't give it away.
pub fn Play.finish_and_record_score(edit self) {
  claim @season == old @season
  claim if @season.outings.size < 4 { @best_score == old @best_score }

  @open_scorecard()
  if @season.is_over() {
    score = @latest().card.score()
    @best_score = max(score, @best_score else score)
  }
}

pub fn Play.open_scorecard(edit self) {
  claim @season == old @season and @best_score == old @best_score

  if @season.has_paraded() { @screen = :scorecard }
}

pub fn Play.select_mark_by(edit self, step: Int) {
  claim @season == old @season and @best_score == old @best_score

  count = @latest().card.marks.size
  if count > 0 { @selected_mark = (@selected_mark + step).floor_mod(count) }
}

// Leaving carnival night for the first time begins the new year.
pub fn Play.back_to_lineup(edit self) {
  claim @season.order == old @season.order and @best_score == old @best_score
  claim @season.recent_outings() == (old @season).recent_outings()
  claim if (old @season).outings.size < 4 { @season == old @season }

  if @season.is_over() { @season.start_again() }
  @screen = :lineup
}
