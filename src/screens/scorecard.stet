// The screen after a parade: its score, and the reason for every point that was lost.
import extra/term_ui as ui
import extra/tui { Frame, Style }
import ./chrome { bad, bold, faint, good, plain }
import /src/judging { Fault, Mark, clock }
import /src/league
import /src/play { Play }
import /src/season { Season }

pub fn show(edit play: Play) {
  if chrome.vertical_step() is some(step) { play.select_mark_by(step) }
  if ui.is_pressed(:char(' ')) { play.watch_mark() }
  if ui.is_pressed(:char('r')) { play.watch_from_start() }
  if ui.is_pressed(:enter) { play.back_to_lineup() }
  if play.screen is not :scorecard { return }

  chrome.title_bar(play.season.carnival.theme, play.latest_name())
  ui.canvas(height: :fixed(4), (edit frame) => draw_summary(edit frame, play))
  if play.season.is_latest_carnival_night() {
    ui.canvas(
      height: :fixed(7),
      (edit frame) => draw_standings(edit frame, play.latest().card.score()),
    )
  }

  ui.canvas((edit frame) => draw_marks(edit frame, play.latest().card.marks, play.selected_mark))
  chrome.key_bar([
    ("Space", "see the moment"),
    ("r", "replay"),
    ("Enter", enter_label(play.season)),
    ("?", "help"),
    ("m", "menu"),
    ("q", "quit"),
  ])
}

fn enter_label(current: Season) -> Str {
  if current.is_over() { return "try again" }
  if current.is_latest_carnival_night() { "back to lineup" } else { "make changes" }
}

fn draw_summary(edit frame: Frame, play: Play) {
  outing = play.latest()
  score = outing.card.score()
  frame.put(1, 1, "{score} points", if score >= league.score_to_win() { good } else { bold })
  frame.put(
    14,
    1,
    "in {clock(outing.parade.duration())}, with {clock(outing.parade.avenue.time_limit)} allowed",
    plain,
  )

  history = play.season.recent_outings().map(earlier => "{earlier.card.score()}")
  if history.size > 1 { chrome.put_right(edit frame, 1, history.join(" → "), plain) }

  for index, heading in Heading.all {
    lost =
      outing.card.marks.filter(mark => heading_of(mark.fault) == heading).sum(mark => mark.points)
    (verdict, style) = if lost == 0 { ("✓", good) } else { ("-{lost}", bad) }
    frame.put(1 + 13 * index, 2, "{heading.title} {verdict}", style)
  }
}

table Heading | title: Str | advice: Str {
  gaps        | "Gaps"     | "More dancers just ahead of a gap would share it. Heavy groups close it slowly."
  energy      | "Energy"   | "Bring these dancers nearer to the drums. Floats can take the far places."
  story       | "Story"    | "Chapters go from low to high. A group with no chapter can go anywhere."
  time        | "Time"     | "A heavy or tired leader slows everyone, and so does a leader who stops."
}

fn heading_of(fault: Fault) -> Heading {
  match fault {
    :gap(_) => :gaps
    :tired(_, _) => :energy
    :story(_, _) => :story
    :late(_) => :time
  }
}

fn draw_standings(edit frame: Frame, score: Int) {
  for rank, standing in league.standings(score) {
    line = " {rank + 1}. {standing.school.pad_end(28)}{"{standing.score}".pad_start(4)} "
    frame.put(1, rank + 1, line, Style { reverse: standing.is_ours })
    if standing.is_ours {
      frame.put(1, 0, verdict(rank), Style { color: :yellow, bold: true })
    }
  }
}

table verdict(rank: Int) -> Str {
  0    => "★ Champions! The whole hill will be dancing until Wednesday. ★"
  1    => "Runners-up, and so close that the drummers want a recount."
  2    => "Third place. The old guard says that it has seen worse."
  3    => "Fourth place. There's always next year."
  else => "Last place. The costumes were lovely, though."
}

// Shows the page of marks that has the selected one, and below it, what might help.
fn draw_marks(edit frame: Frame, marks: [Mark], selected: Size) {
  if marks.is_empty() {
    return frame.put(1, 0, "The judges found nothing to mark.", good)
  }

  page_size = max(frame.rows - 2, 1)
  first = selected - selected % page_size
  page = marks[first..].first_items(page_size)
  for row, mark in page {
    chrome.put_mark(edit frame, row, mark, first + row == selected)
  }

  if marks.size > page_size {
    frame.put(12, page.size, "({first + 1} to {first + page.size} of {marks.size} marks)", faint)
  }

  frame.put(1, frame.rows - 1, heading_of(marks[selected].fault).advice, Style { italic: true })
}
