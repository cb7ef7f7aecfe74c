// The rules of judging, stated again for the claims. They use none of the code or the constants
// that apply them, so that one slip can't change both.
part of judging

spec fn empty_road(column: Column, ahead: Int, behind: Int) -> Int {
  column.marchers[ahead].front - column.marchers[ahead].length - column.marchers[behind].front
}

// They're neighbors, some of the gap between them is within 15 meters of the judge, and it's at
// least a meter too wide.
spec fn objects(judge: Judge, column: Column, ahead: Int, behind: Int) -> Bool {
  if not column.are_neighbors(ahead, behind) { return false }

  from = column.marchers[behind].front
  width = empty_road(column, ahead, behind)
  width >= 100 * (judge.tolerance + 1) and from - 1500 <= judge.position <= from + width + 1500
}

// The mark names this judge and two groups that were neighbors then, and gives the widest gap that
// the judge saw between them.
spec fn reports(mark: Mark, parade: Parade, judge: Judge) -> Bool {
  :gap(gap) = mark.fault else return false
  (ahead, behind) = (gap.ahead_place, mark.place)
  ahead < parade.lineup.size
    and behind < parade.lineup.size
    and mark.second < parade.seconds.size
    and gap.judge == judge.name
    and gap.ahead == parade.lineup[ahead].name
    and gap.behind == parade.lineup[behind].name
    and objects(judge, parade.seconds[mark.second], ahead, behind)
    and gap.meters == empty_road(parade.seconds[mark.second], ahead, behind) / 100
    and mark.points == min(gap.meters - judge.tolerance, 10)
    and every column in parade.seconds {
      if objects(judge, column, ahead, behind) {
        empty_road(column, ahead, behind) / 100 <= gap.meters
      }
    }
}

spec fn is_ever_seen(parade: Parade, judge: Judge, ahead: Int, behind: Int) -> Bool {
  any column in parade.seconds { objects(judge, column, ahead, behind) }
}

spec fn is_about(mark: Mark, ahead: Int, behind: Int) -> Bool {
  mark.fault is :gap(gap) and gap.ahead_place == ahead and mark.place == behind
}

// Each gap that the judge ever saw, between any two groups, has a mark from that judge.
spec fn marks_all_seen(marks: [Mark], parade: Parade, judge: Judge) -> Bool {
  every ahead in 0..parade.lineup.size {
    every behind in 0..parade.lineup.size {
      if is_ever_seen(parade, judge, ahead, behind) {
        any mark in marks {
          is_about(mark, ahead, behind) and reports(mark, parade, judge)
        }
      }
    }
  }
}

// This is the first second at which the middle of the group at `place` has got as far as
// `position`.
spec fn comes_level(parade: Parade, place: Int, position: Int, second: Int) -> Bool {
  0 <= place < parade.lineup.size
    and 0 <= second < parade.seconds.size
    and has_reached(parade.seconds[second], place, position)
    and every column in parade.seconds[..second] { not has_reached(column, place, position) }
}

spec fn has_reached(column: Column, place: Int, position: Int) -> Bool {
  column.marchers[place].front - column.marchers[place].length / 2 >= position
}

// The group comes level with the judge at this second, with under half of its energy.
spec fn goes_by_tired(parade: Parade, judge: Judge, place: Int, second: Int) -> Bool {
  comes_level(parade, place, judge.position, second)
    and parade.seconds[second].marchers[place].energy < 5000
}

// The mark names this judge and a group that went by them tired, and costs two points.
spec fn reports_tired(mark: Mark, parade: Parade, judge: Judge) -> Bool {
  mark.fault is :tired(judge_name, group_name)
    and goes_by_tired(parade, judge, mark.place, mark.second)
    and judge_name == judge.name
    and group_name == parade.lineup[mark.place].name
    and mark.points == 2
}

// Each of the first `groups` groups that went by the judge tired has a mark from that judge.
spec fn marks_all_tired(marks: [Mark], parade: Parade, judge: Judge, groups: Int) -> Bool {
  every place in 0..groups {
    if any second in 0..parade.seconds.size { goes_by_tired(parade, judge, place, second) } {
      any mark in marks { mark.place == place and reports_tired(mark, parade, judge) }
    }
  }
}

// Among the first `groups` groups, no chapter comes anywhere after a later one.
pub spec fn is_in_sequence(lineup: [Group], groups: Int) -> Bool {
  every later in 0..groups {
    every earlier in 0..later {
      if lineup[earlier].chapter is some(first) and lineup[later].chapter is some(second) {
        first <= second
      }
    }
  }
}

// How many chapters the group at `place` goes back from the one at `from`. It's 0 or less unless
// both tell a chapter, and no group between them does.
spec fn chapters_back(lineup: [Group], from: Int, place: Int) -> Int {
  if not (0 <= from < place < lineup.size) { return 0 }
  if any between in from + 1..place { lineup[between].chapter is not none } { return 0 }
  previous = lineup[from].chapter else return 0
  chapter = lineup[place].chapter else return 0
  previous - chapter
}

// The mark names two groups that take the story back, and costs six points for each chapter. It's
// given as the second of them enters the avenue.
spec fn reports_setback(mark: Mark, parade: Parade, from: Int) -> Bool {
  mark.fault is :story(earlier, later)
    and chapters_back(parade.lineup, from, mark.place) > 0
    and earlier == parade.lineup[from].name
    and later == parade.lineup[mark.place].name
    and mark.points == 6 * chapters_back(parade.lineup, from, mark.place)
    and comes_level(parade, mark.place, 0, mark.second)
}

// Each of the first `groups` groups that takes the story back has a mark for it.
spec fn marks_all_setbacks(marks: [Mark], parade: Parade, groups: Int) -> Bool {
  every place in 0..groups {
    every from in 0..place {
      if chapters_back(parade.lineup, from, place) > 0 {
        any mark in marks { mark.place == place and reports_setback(mark, parade, from) }
      }
    }
  }
}

// The mark gives the overtime, and costs five points, plus one for each ten seconds of it, or part
// of ten. It's given as the last group finishes.
spec fn reports_overtime(mark: Mark, parade: Parade) -> Bool {
  mark.fault is :late(overtime)
    and mark.second == parade.seconds.size - 1
    and parade.seconds[mark.second].is_hindmost(mark.place)
    and overtime == mark.second - parade.avenue.time_limit
    and overtime > 0
    and 10 * (mark.points - 6) < overtime <= 10 * (mark.points - 5)
}

// Both marks are for the same thing, whatever moment or cost they give.
spec fn is_repeat(mark: Mark, other: Mark) -> Bool {
  match mark.fault {
    :gap(gap) => other.fault is :gap(again)
      and again.judge == gap.judge
      and is_about(other, gap.ahead_place, mark.place)
    :tired(judge, _) =>
      other.fault is :tired(again, _) and again == judge and other.place == mark.place
    :story(_, _) => other.fault is :story(_, _) and other.place == mark.place
    :late(_) => other.fault is :late(_)
  }
}

spec fn has_no_repeats(marks: [Mark]) -> Bool {
  every later in 0..marks.size {
    every earlier in 0..later { not is_repeat(marks[earlier], marks[later]) }
  }
}
