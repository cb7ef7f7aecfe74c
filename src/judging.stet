// Turns a parade into a scorecard. The score is perfect until a mark takes points off it.
import ./parade { Column, Pair, Parade, are_distinct, full_energy }
import ./school { Group, Judge, meter }

part rulebook

pub const perfect_score = 100

// How far a judge can see along the avenue, each way.
pub const sight = 1500
pub const most_points_for_a_gap = 10

// Dancers with less energy than this look tired.
pub const lively_energy = full_energy / 2
pub const points_for_looking_tired = 2
pub const points_for_each_chapter_back = 6
pub const points_for_being_late = 5
pub const late_seconds_for_each_point = 10

pub data Gap { judge: Text, ahead: Text, ahead_place: Size, behind: Text, meters: Int }

pub type Fault =
  | gap(Gap)
  | tired(judge: Text, group: Text)
  | story(earlier: Text, later: Text)
  | late(seconds: Int)

// `second` and `place` say when to look, and at which group. For a gap, it's the group behind.
pub data Mark { fault: Fault, points: Int, second: Size, place: Size }

pub fn Mark.reason(self) -> Text {
  claim if @fault is :gap(gap) {
    result.contains(gap.judge) and result.contains(gap.ahead) and result.contains(gap.behind)
  }

  match @fault {
    :gap(gap) => "{gap.judge} saw {gap.meters} m between {gap.ahead} and {gap.behind}"
    :tired(judge, group) => "{judge} saw {group} go by looking tired"
    :story(earlier, later) => "The story runs backward: {earlier}, then {later}"
    :late(seconds) => "The parade ran {clock(seconds)} over its time"
  }
}

pub fn clock(seconds: Int) -> Text { "{seconds / 60}:{(seconds % 60).zero_pad(2)}" }

// Only this module can write a mark on one.
pub type Scorecard { pub readonly marks: List<Mark> }
  // Every mark costs something, and they're in the order that they were given.
  claim every mark in @marks { mark.points > 0 }
  claim every later in 0..@marks.size {
    every earlier in 0..later { @marks[earlier].second <= @marks[later].second }
  }

pub fn Scorecard.score(self) -> Int {
  claim result == 100 - @marks.sum(mark => mark.points)

  // No fault earns points, and nothing but a mark loses them.
  claim result <= 100 and (result == 100) == @marks.is_empty()

  perfect_score - @marks.sum(mark => mark.points)
}

// The scorecard as it stood at this second of the parade.
pub fn Scorecard.as_of(self, second: Size) -> Scorecard {
  claim every mark in result.marks { mark.second <= second and @marks.has(mark) }
  claim every mark in @marks {
    if mark.second <= second { result.marks.has(mark) }
  }

  Scorecard { marks: @marks.filter(mark => mark.second <= second) }
}

pub fn score_parade(parade: Parade) -> Scorecard uses nothing {
  claim terminates

  // Every point lost for a gap names the two groups and a judge who saw it.
  claim every mark in result.marks {
    if mark.fault is :gap(_) {
      any judge in parade.avenue.judges { reports(mark, parade, judge) }
    }
  }

  // No gap that a judge sees goes unmarked.
  claim every judge in parade.avenue.judges { marks_all_seen(result.marks, parade, judge) }

  // A judge marks a group as tired exactly when it goes by them with under half of its energy.
  claim every mark in result.marks {
    if mark.fault is :tired(_, _) {
      any judge in parade.avenue.judges { reports_tired(mark, parade, judge) }
    }
  }

  claim every judge in parade.avenue.judges {
    marks_all_tired(result.marks, parade, judge, parade.lineup.size)
  }

  // Each step back in the story is marked, and so is overtime, at just what they cost.
  claim marks_all_setbacks(result.marks, parade, parade.lineup.size)
  claim every mark in result.marks {
    if mark.fault is :story(_, _) {
      any from in 0..mark.place { reports_setback(mark, parade, from) }
    }
  }

  claim every mark in result.marks {
    if mark.fault is :late(_) { reports_overtime(mark, parade) }
  }

  // Every mark has a moment that can be replayed, and a group to look at.
  claim every mark in result.marks {
    mark.second < parade.seconds.size and mark.place < parade.lineup.size
  }

  // Nothing is marked twice.
  claim has_no_repeats(result.marks)

  // The story and the time are marked exactly when they're at fault.
  claim result.marks.any(mark => mark.fault is :story(_, _))
    == not is_in_sequence(parade.lineup, parade.lineup.size)
  claim result.marks.any(mark => mark.fault is :late(_))
    == (parade.seconds.size - 1 > parade.avenue.time_limit)

  var marks = gap_marks(parade) + tired_marks(parade)
  spec first_of_story = marks.size
  marks += story_marks(parade)
  marks += late_marks(parade)
  prove if not is_in_sequence(parade.lineup, parade.lineup.size) {
    marks[first_of_story].fault is :story(_, _)
  }

  Scorecard { marks: marks.sorted_by(mark => mark.second) }
}

// Each judge marks each pair of neighbors once, at the widest that they saw the gap between them.
fn gap_marks(parade: Parade) -> List<Mark> {
  claim has_no_repeats(result)
  claim every mark in result {
    any judge in parade.avenue.judges { reports(mark, parade, judge) }
  }

  claim every judge in parade.avenue.judges { marks_all_seen(result, parade, judge) }

  pairs = parade.neighbors()
  var marks = List<Mark>()
  for done, judge in parade.avenue.judges {
    invariant every mark in marks {
      any earlier in parade.avenue.judges[..done] { reports(mark, parade, earlier) }
    }

    marks.append(gap_marks_of(parade, judge, pairs))
  }

  marks
}

fn gap_marks_of(parade: Parade, judge: Judge, pairs: [Pair]) -> List<Mark> {
  proved require parade.has_all_neighbors(pairs, parade.lineup.size) and are_distinct(pairs)
  claim every mark in result { reports(mark, parade, judge) }
  claim has_no_repeats(result)
  claim marks_all_seen(result, parade, judge)

  var marks = List<Mark>()
  for done, pair in pairs {
    invariant every mark in marks {
      any earlier in pairs[..done] { is_about(mark, earlier.ahead, earlier.behind) }
    }

    invariant every earlier in pairs[..done] {
      if is_ever_seen(parade, judge, earlier.ahead, earlier.behind) {
        any mark in marks { is_about(mark, earlier.ahead, earlier.behind) }
      }
    }

    if gap_mark(parade, judge, pair) is some(mark) { marks.push(mark) }
  }

  marks
}

fn gap_mark(parade: Parade, judge: Judge, pair: Pair) -> Mark? {
  claim if result is some(mark) {
    is_about(mark, pair.ahead, pair.behind) and reports(mark, parade, judge)
  } else {
    not is_ever_seen(parade, judge, pair.ahead, pair.behind)
  }

  var meters = 0, widest_at: Size = 0
  for second, column in parade.seconds {
    seen = meters_seen(column, judge, pair)
    if seen > meters { (meters, widest_at) = (seen, second) }
  }

  if meters <= judge.tolerance { return none }

  ahead = parade.lineup[pair.ahead].name
  behind = parade.lineup[pair.behind].name
  Mark {
    fault: :gap(Gap { judge: judge.name, ahead, ahead_place: pair.ahead, behind, meters }),
    points: min(meters - judge.tolerance, most_points_for_a_gap),
    second: widest_at,
    place: pair.behind,
  }
}

// Whether the judge objects to the gap just ahead of the group at `place`.
pub fn sees_fault(column: Column, judge: Judge, place: Size) -> Bool {
  require place < column.marchers.size

  // The judges on the screen object to just the gaps that they mark.
  claim result == any ahead in 0..column.marchers.size { objects(judge, column, ahead, place) }

  ahead = column.ahead_of(place) else return false
  meters_seen(column, judge, Pair { ahead, behind: place }) > judge.tolerance
}

// The width of the pair's gap in whole meters, or 0 if no part of it is in sight, or if they aren't
// neighbors at this second.
fn meters_seen(column: Column, judge: Judge, pair: Pair) -> Int {
  is_seen = column.marchers[pair.behind].front <= judge.position + sight
    and column.marchers[pair.ahead].back() >= judge.position - sight
    and column.ahead_of(pair.behind) == pair.ahead
  if is_seen { column.gap_between(pair.ahead, pair.behind) / meter } else { 0 }
}

// Each judge looks at each group's energy once, as it comes level with their box.
fn tired_marks(parade: Parade) -> List<Mark> {
  claim has_no_repeats(result)
  claim every mark in result {
    any judge in parade.avenue.judges { reports_tired(mark, parade, judge) }
  }

  claim every judge in parade.avenue.judges {
    marks_all_tired(result, parade, judge, parade.lineup.size)
  }

  var marks = List<Mark>()
  for done, judge in parade.avenue.judges {
    invariant every mark in marks {
      any earlier in parade.avenue.judges[..done] { reports_tired(mark, parade, earlier) }
    }

    marks.append(tired_marks_of(parade, judge))
  }

  marks
}

fn tired_marks_of(parade: Parade, judge: Judge) -> List<Mark> {
  proved require judge.position <= parade.avenue.length
  claim every mark in result { reports_tired(mark, parade, judge) }
  claim has_no_repeats(result)
  claim marks_all_tired(result, parade, judge, parade.lineup.size)

  var marks = List<Mark>()
  for place in 0..parade.lineup.size {
    invariant every mark in marks { mark.place < place }

    if tired_mark(parade, judge, place) is some(mark) { marks.push(mark) }
  }

  marks
}

fn tired_mark(parade: Parade, judge: Judge, place: Size) -> Mark? {
  proved require place < parade.lineup.size and judge.position <= parade.avenue.length
  claim if result is some(mark) {
    mark.place == place and reports_tired(mark, parade, judge)
  } else {
    every second in 0..parade.seconds.size { not goes_by_tired(parade, judge, place, second) }
  }

  second = parade.arrival(place, judge.position)
  if parade.seconds[second].marchers[place].energy >= lively_energy { return none }

  Mark {
    fault: :tired(judge.name, parade.lineup[place].name),
    points: points_for_looking_tired,
    second,
    place,
  }
}

// A group that takes the story backward is marked as it enters the avenue.
fn story_marks(parade: Parade) -> List<Mark> {
  claim every mark in result {
    any from in 0..mark.place { reports_setback(mark, parade, from) }
  }

  claim marks_all_setbacks(result, parade, parade.lineup.size)
  claim has_no_repeats(result)
  claim result.is_empty() == is_in_sequence(parade.lineup, parade.lineup.size)

  var marks = List<Mark>()
  for place, group in parade.lineup {
    invariant every mark in marks { mark.place < place }

    setback = story_setback(parade.lineup, place) else continue
    marks.push(Mark {
      fault: :story(parade.lineup[setback.from].name, group.name),
      points: setback.chapters * points_for_each_chapter_back,
      second: parade.arrival(place, 0),
      place,
    })
  }

  marks
}

// `from` is the place of the group that told the later chapter.
pub data Setback { from: Size, chapters: Int }

// How far the group at `place` takes the story back from the last group that told any of it.
pub fn story_setback(lineup: [Group], place: Size) -> Setback? {
  require place < lineup.size
  claim if result is not none { not is_in_sequence(lineup, place + 1) }
  claim if result is none and is_in_sequence(lineup, place) { is_in_sequence(lineup, place + 1) }
  claim if result is some(setback) {
    0 < setback.chapters == chapters_back(lineup, setback.from, place)
  }

  claim every from in 0..place {
    if chapters_back(lineup, from, place) > 0 { result is some(setback) and setback.from == from }
  }

  chapter = try lineup[place].chapter
  for from in reverse 0..place {
    previous = lineup[from].chapter else continue
    return if previous > chapter { Setback { from, chapters: previous - chapter } } else { none }
  }

  none
}

fn late_marks(parade: Parade) -> List<Mark> {
  claim every mark in result { reports_overtime(mark, parade) }
  claim result.size <= 1
  claim result.is_empty() == (parade.seconds.size - 1 <= parade.avenue.time_limit)

  overtime = parade.duration() - parade.avenue.time_limit
  if overtime <= 0 { return [] }

  points = points_for_being_late + overtime.ceil_div(late_seconds_for_each_point)
  [
    Mark {
      fault: :late(overtime),
      points,
      second: parade.duration(),
      place: parade.seconds[parade.duration()].tail(),
    },
  ]
}
