// The rules, on two pages. Their numbers come from the code that applies them.
import extra/term_ui as ui
import extra/tui { Style }
import ./chrome { bold, plain }
import /src/judging
import /src/league
import /src/parade
import /src/school { meter }
import /src/season

pub fn show(edit page: Size) {
  pages = [scoring_sections(), bay_sections()]
  if chrome.horizontal_step() is some(step) { page = (page + step).floor_mod(pages.size) }

  chrome.title_bar("How to play, page {page + 1} of {pages.size}", school.name)
  ui.canvas((edit frame) => {
    var row = 1
    for (heading, paragraph) in pages[page] {
      frame.put(1, row, heading, Style { ..bold, color: :yellow })
      lines = paragraph.lines()
      for index, line in lines { frame.put(10, row + index, line, plain) }
      row += lines.size + 1
    }
  })

  chrome.key_bar([
    ("←→", if page == 0 { "the bay" } else { "scoring" }),
    ("Esc", "back"),
    ("q", "quit"),
  ])
}

fn scoring_sections() -> List<(Text, Text)> {
  (rehearsals, changes, to_win) = (season.rehearsals, season.changes_allowed, league.score_to_win())
  the_season = """
    Arrange the groups freely, and rehearse. You have {rehearsals} rehearsals, with
    {changes} changes after each. Then {to_win} of {judging.perfect_score} points wins carnival night.
    In the lineup, r takes back your changes, and then spends as few as
    it can to bring back the best rehearsal's order, if {changes} are enough.
    """
  gaps = """
    Performers stop for each judge, and the groups ahead walk on. Dancers
    ahead spread out to share the gap. Floats and drummers don't. Behind
    the stop, heavy groups are slow to catch up. Each judge takes 1 point
    for each meter over what they allow, up to {judging.most_points_for_a_gap} for one gap.
    """
  energy = """
    Dancers over {parade.earshot / meter} m from the drummers tire and slow down. The farther
    they are, and the heavier their costume, the faster they tire.
    Each judge takes {judging.points_for_looking_tired} points for a group with under half its energy.
    """
  story = """
    Tell the chapters in order. Groups in one chapter may swap places.
    Going back costs {judging.points_for_each_chapter_back} points for each chapter.
    """
  time = """
    The leader sets the pace, and the last group stops the clock.
    Being late costs {judging.points_for_being_late} points, plus 1 for each {judging.late_seconds_for_each_point} seconds or part of them.
    """
  luck = "There's none. The same order always gives the same parade."
  [
    ("Season", the_season),
    ("Gaps", gaps),
    ("Energy", energy),
    ("Story", story),
    ("Time", time),
    ("Luck", luck),
  ]
}

fn bay_sections() -> List<(Text, Text)> {
  the_bay = """
    Each avenue has a bay beside it, {school.bay_length / meter} m long. The drummers can pull
    in once, play while some groups go by, and rejoin behind them. That
    brings the drums nearer to the dancers at the back.
    """
  choosing = """
    Press b in the lineup, and choose how many groups they let by. With
    0 they skip the bay. A different number is one change. A move that
    leaves too few groups behind them lowers the number to fit.
    """
  the_hole = """
    Drummers in the bay are off the avenue, but can still be heard. The
    groups on either side are now neighbors, and have a hole to close
    or share. If the drummers were leading, the next group leads.
    """
  rejoining = """
    The last group to go by holds back for nobody, and the one after it
    waits 1 m short of the bay. The drummers are back once that last
    group is 1 m beyond the bay. The clock waits for them too.
    """
  judges = """
    Drummers in the bay fill no gap. A judge marks each pair of
    neighbors once, and so may mark two gaps ahead of one group.
    """
  [
    ("Bay", the_bay),
    ("Choose", choosing),
    ("Hole", the_hole),
    ("Rejoin", rejoining),
    ("Judges", judges),
  ]
}
