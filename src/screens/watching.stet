// The screen where the player watches a parade, and the marks come in.
import extra/term_ui as ui
import extra/tui { Frame }
import ./chrome { bad, bold, faint, plain }
import ./scene
import /src/judging { clock }
import /src/parade { Activity, Parade }
import /src/play { Play }
import /src/playback { Playback }
import /src/school { meter }

pub const frame_time = 50ms
const wind_seconds = 10

// A parade that's held stands still without being paused, so afterward it goes on as it was.
pub fn show(edit play: Play, is_held: Bool) {
  handle_events(edit play, is_held)
  shown = play.latest().parade
  playback = play.playback
  so_far = play.latest().card.as_of(playback.second)

  chrome.title_bar(play.season.carnival.theme, play.latest_name())
  ui.canvas(
    height: :fixed(1),
    (edit frame) => draw_clock(edit frame, shown, playback, so_far.score()),
  )
  ui.canvas(height: :fixed(scene.parade_rows), (edit frame) => {
    scene.draw_parade(edit frame, shown, playback.second, playback.focus)
  })

  ui.canvas(
    height: :fixed(scene.map_rows),
    (edit frame) => scene.draw_map(edit frame, shown, playback.second),
  )
  ui.canvas((edit frame) => {
    draw_focus(edit frame, shown, playback)
    for row, mark in so_far.marks.last_items(frame.rows - 1) {
      chrome.put_mark(
        edit frame,
        1 + row,
        mark,
        playback.is_paused and mark.second == playback.second,
      )
    }
  })

  chrome.key_bar([
    ("Space", if playback.is_paused { "play" } else { "pause" }),
    ("←→", "wind"),
    ("f", if playback.is_fast { "slower" } else { "faster" }),
    ("Enter", "scorecard"),
    ("?", "help"),
    ("m", "menu"),
    ("q", "quit"),
  ])
}

fn handle_events(edit play: Play, is_held: Bool) {
  duration = play.latest().parade.duration()
  if chrome.vertical_step() is some(step) {
    column = copy play.latest().parade.seconds[play.playback.second]
    play.playback.follow_by(step, column)
  }

  if chrome.horizontal_step() is some(step) { play.playback.seek_by(step * wind_seconds, duration) }
  if ui.is_pressed(:char(' ')) { play.playback.is_paused = not play.playback.is_paused }
  if ui.is_pressed(:char('f')) { play.playback.is_fast = not play.playback.is_fast }
  if ui.is_pressed(:enter) or ui.is_pressed(:escape) { play.finish_and_record_score() }
  if not is_held and not play.playback.is_paused and ui.every("frame", frame_time) { play.tick() }
}

fn draw_clock(edit frame: Frame, shown: Parade, playback: Playback, score: Int) {
  limit = shown.avenue.time_limit
  style = if playback.second > limit { bad } else { plain }
  frame.put(1, 0, "{clock(playback.second).pad_start(5)} of {clock(limit)}", style)
  if playback.is_paused { frame.put(17, 0, "paused", chrome.warning) }
  chrome.put_right(edit frame, 0, "Score {score}", bold)
}

table doing(activity: Activity) -> Str {
  :marching     => "keeping step"
  :hurrying     => "hurrying"
  :holding_back => "holding back"
  :held_up      => "held up"
  :performing   => "performing"
}

fn draw_focus(edit frame: Frame, shown: Parade, playback: Playback) {
  place = playback.focus else return frame.put(1, 0, "Press ↑ or ↓ to follow a group.", faint)
  group = shown.lineup[place]
  column = shown.seconds[playback.second]
  marcher = column.marchers[place]

  activity = if column.is_in_bay(place) { "playing in the bay" } else { doing(marcher.activity) }
  var line = "{group.name}: {activity}"
  if column.ahead_of(place) is some(ahead) {
    line.add(", {column.gap_between(ahead, place) / meter} m gap ahead")
  }

  if group.kind.is_dancing and column.distance_to_drums(shown.lineup, place) is some(distance) {
    line.add(", energy {100 * marcher.energy / parade.full_energy}%, drums {distance / meter} m")
  }

  frame.put(1, 0, line, bold)
}
