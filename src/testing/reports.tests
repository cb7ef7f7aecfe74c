// Parades and their marks in words, for tests to compare.
import /src/judging { Mark, clock, score_parade }
import /src/parade { Parade }
import /src/school

// When it was given, what it cost and why, as in a row of the scorecard.
pub fn mark_line(mark: Mark) -> Text { "{clock(mark.second)} -{mark.points} {mark.reason()}" }

pub fn marks_of(parade: Parade) -> List<Text> {
  score_parade(parade).marks.map(mark => mark_line(mark))
}

// The first line says when the drummers are in the bay, if they use it, when the parade ends and
// what it scores. Then there's a line for each mark.
pub fn report_of(parade: Parade) -> List<Text> {
  drummers = school.drummers_place(parade.lineup) else panic("no drummers")
  var bay = ""
  if parade.seconds.find_where(column => column.is_in_bay(drummers)) is some(pulls_in) {
    rejoins = pulls_in + parade.seconds.count(column => column.is_in_bay(drummers))
    bay = "bay {clock(pulls_in)} to {clock(rejoins)}, "
  }

  ["{bay}ends {clock(parade.duration())}, scores {score_parade(parade).score()}"] + marks_of(parade)
}
