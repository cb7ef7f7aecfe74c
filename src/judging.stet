// Turns a parade into a scorecard. The score is perfect until a mark takes points off it.
import ./parade { Column, Parade }
import ./school { Judge, meter }

pub const perfect_score = 100

// How far a judge can see along the avenue, each way.
pub const sight = 1500
pub const most_points_for_a_gap = 10

pub data Gap { judge: Text, ahead: Text, behind: Text, meters: Int }

pub type Fault = gap(Gap)

// `second` and `place` say when to look, and at which group. For a gap, it's the group behind.
pub data Mark { fault: Fault, points: Int, second: Size, place: Size }

pub fn Mark.reason(self) -> Text {
  match @fault {
    :gap(gap) => "{gap.judge} saw {gap.meters} m between {gap.ahead} and {gap.behind}"
  }
}

// The marks are in the order that they were given.
pub data Scorecard { marks: List<Mark> }

pub fn Scorecard.score(self) -> Int { perfect_score - @marks.sum(mark => mark.points) }

pub fn score_parade(parade: Parade) -> Scorecard uses nothing {
  Scorecard { marks: gap_marks(parade).sorted_by(mark => mark.second) }
}

// Each judge marks each gap once, at the widest that they saw it.
fn gap_marks(parade: Parade) -> List<Mark> {
  var marks = List<Mark>()
  for judge in parade.avenue.judges {
    for place in 1..parade.lineup.size {
      if gap_mark(parade, judge, place) is some(mark) { marks.push(mark) }
    }
  }

  marks
}

fn gap_mark(parade: Parade, judge: Judge, place: Size) -> Mark? {
  var meters = 0, widest_at: Size = 0
  for second, column in parade.seconds {
    seen = meters_seen(column, judge, place)
    if seen > meters { (meters, widest_at) = (seen, second) }
  }

  if meters <= judge.tolerance { return none }

  ahead = parade.lineup[place - 1].name
  behind = parade.lineup[place].name
  Mark {
    fault: :gap(Gap { judge: judge.name, ahead, behind, meters }),
    points: min(meters - judge.tolerance, most_points_for_a_gap),
    second: widest_at,
    place,
  }
}

// The width of the gap before `place` in whole meters, or 0 if no part of it is in sight.
pub fn meters_seen(column: Column, judge: Judge, place: Size) -> Int {
  is_in_sight = column.marchers[place].front <= judge.position + sight
    and column.marchers[place - 1].back() >= judge.position - sight
  if is_in_sight { column.gap_before(place) / meter } else { 0 }
}
