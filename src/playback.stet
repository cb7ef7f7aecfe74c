// Which moment of a parade is on the screen. The parade has already happened, so nothing here can
// change it or its score.
import ./parade { Column }

const fast_speed = 4

pub data Playback {
  second: Size = 0,
  is_paused: Bool = false,
  is_fast: Bool = false,
  // The place of the group that the camera keeps in view.
  focus: Size? = none,
}

pub fn Playback.advance(edit self, duration: Int) {
  @seek_by(if @is_fast { fast_speed } else { 1 }, duration)
}

// Stops at either end of the parade.
pub fn Playback.seek_by(edit self, seconds: Int, duration: Int) {
  @second = (@second + seconds).clamp(0, duration)
}

// Moves the focus along the column, in its order at this second. Past either end, it's on no group.
pub fn Playback.follow_by(edit self, step: Int, column: Column) {
  groups = column.marchers.size
  from = @focus.map(place => column.rank_of(place)) else groups
  rank = (from + step).floor_mod(groups + 1)
  @focus = if rank < groups { column.place_at(rank) } else { none }
}
