// What the bay may do to a parade. The claims here are about where the groups are, and use none of
// the code that works out ranks and neighbors.
part of parade

// Only the drummers ever leave the avenue, only with groups to let by, and only at the bay.
pub proof fn only_drummers_leave_and_only_at_the_bay(parade: Parade, second: Size, place: Size) {
  require second < parade.seconds.size and parade.seconds[second].is_in_bay(place)
  claim parade.uses_bay(place)
  claim parade.seconds[second].marchers[place].front == parade.avenue.bay_start + 1800
  claim parade.seconds[second].marchers[place].length == 1800
}

// Between any two seconds in the bay, they never left it.
pub proof fn drummers_leave_once_at_most(parade: Parade, first: Size, last: Size, place: Size) {
  require first <= last < parade.seconds.size
  require parade.seconds[first].is_in_bay(place) and parade.seconds[last].is_in_bay(place)
  claim every second in first..last { parade.seconds[second].is_in_bay(place) }

  stages_come_in_turn(parade, last)
}

// With groups to let by, they do pull in, and they're back before the clock stops.
pub proof fn drummers_pull_in_and_come_back(parade: Parade, place: Size) {
  require parade.uses_bay(place)
  claim parade.has_been_in_bay(place, parade.seconds.size - 1)
  claim not parade.seconds[parade.seconds.size - 1].is_in_bay(place)

  stages_come_in_turn(parade, parade.seconds.size - 1)
}

// They stay until the first second when the last group to go by has cleared the bay, and the groups
// after that one keep a meter short of it.
pub proof fn drummers_stay_just_long_enough(parade: Parade, second: Size, place: Size) {
  require 0 < second < parade.seconds.size and parade.seconds[second - 1].is_in_bay(place)
  claim parade.seconds[second].is_in_bay(place)
    == not parade.seconds[second].has_cleared_bay(place + parade.let_by, parade.avenue)
  claim every later in place + parade.let_by + 1..parade.lineup.size {
    parade.seconds[second - 1].marchers[later].front <= parade.avenue.bay_start - 100
  }
}

// Any two groups on the avenue are a meter apart or more, and in the lineup's order. The one
// exception is that drummers who have been in the bay are behind just the groups that they let by.
pub proof fn nobody_else_changes_places(parade: Parade, second: Size, first: Size, later: Size) {
  require second < parade.seconds.size and first < later
  require parade.seconds[second].is_on_avenue(first) and parade.seconds[second].is_on_avenue(later)
  claim if parade.has_been_in_bay(first, second) and later <= first + parade.let_by {
    parade.seconds[second].is_a_meter_ahead(later, first)
  } else {
    parade.seconds[second].is_a_meter_ahead(first, later)
  }

  stages_come_in_turn(parade, second)
}

spec fn Column.is_a_meter_ahead(self, ahead: Int, behind: Int) -> Bool {
  @marchers[behind].front + 100 <= @marchers[ahead].front - @marchers[ahead].length
}

spec fn Parade.has_been_in_bay(self, place: Int, second: Int) -> Bool {
  any earlier in 0..second { @seconds[earlier].is_in_bay(place) }
}

// Up to this second no stage has been undone, and none has been skipped.
proof fn stages_come_in_turn(parade: Parade, second: Size) {
  require second < parade.seconds.size
  claim every later in 0..=second {
    every earlier in 0..later {
      parade.seconds[earlier].stages_done() <= parade.seconds[later].stages_done()
    }
  }

  claim if parade.seconds[second].stages_done() == 2 {
    any earlier in 0..second { parade.seconds[earlier].stages_done() == 1 }
  }

  decreases second

  if second > 0 { stages_come_in_turn(parade, second - 1) }
}

// The group at `place` is the lineup's first drummers, and has groups to let by.
spec fn Parade.uses_bay(self, place: Int) -> Bool {
  @let_by > 0
    and 0 <= place < @lineup.size
    and @lineup[place].kind is :drummers
    and every earlier in 0..place { @lineup[earlier].kind is not :drummers }
}

// The detour is the one that was ordered, and everyone is where its stage says that they should be.
spec fn Column.keeps_to_plan(self, lineup: [Group], let_by: Int, avenue: Avenue) -> Bool {
  detour = @detour else return let_by == 0
  (drummers, last_by) = (detour.drummers, detour.last_by)
  if not (drummers < last_by < @marchers.size == lineup.size) { return false }

  last_by == drummers + let_by
    and lineup[drummers].kind is :drummers
    and every earlier in 0..drummers { lineup[earlier].kind is not :drummers }
    and match detour.stage {
      :coming => @marchers[drummers].front < avenue.bay_start + 1800
      :playing => @marchers[drummers].front == avenue.bay_start + 1800
        and not @has_cleared_bay(last_by, avenue)
        and every later in last_by + 1..@marchers.size {
          @marchers[later].front <= avenue.bay_start - 100
        }
      :rejoined => @has_cleared_bay(last_by, avenue)
    }
}

// The group is wholly a meter or more beyond the bay.
spec fn Column.has_cleared_bay(self, place: Int, avenue: Avenue) -> Bool {
  0 <= place < @marchers.size
    and @marchers[place].front - @marchers[place].length >= avenue.bay_start + 1900
}

spec fn Column.stages_done(self) -> Int {
  detour = @detour else return 0
  match detour.stage {
    :coming => 0
    :playing => 1
    :rejoined => 2
  }
}

spec fn Column.let_by(self) -> Int {
  if @detour is some(detour) { detour.last_by - detour.drummers } else { 0 }
}

// The drummers don't overshoot the bay, and the group that waits for them stays a meter short of
// it.
spec fn Column.minds_the_bay(self, place: Int, front: Int, avenue: Avenue) -> Bool {
  detour = @detour else return true
  if place == detour.drummers and detour.stage is not :rejoined {
    front <= avenue.bay_start + 1800
  } else if place == detour.last_by + 1 and detour.stage is :playing {
    front <= avenue.bay_start - 100
  } else {
    true
  }
}
