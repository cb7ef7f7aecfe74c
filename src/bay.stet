// The drummers' way through the bay.
//
// A group keeps its place for the whole parade. Its rank is where it comes in the column at one
// second, which differs from its place only once the drummers have rejoined.
part of parade

pub type Stage = coming | playing | rejoined

// The drummers wait in the bay for the groups after them, up to the one at `last_by`.
pub data Detour { drummers: Size, last_by: Size, stage: Stage = :coming }

fn plan_detour(lineup: [Group], let_by: Size) -> Detour? {
  if let_by == 0 { return none }
  drummers = try school.drummers_place(lineup)
  Detour { drummers, last_by: drummers + let_by }
}

// The stage that it has reached, now that everyone has taken a step.
fn Detour.next_stage(self, marchers: [Marcher], avenue: Avenue) -> Stage {
  match @stage {
    :coming if marchers[@drummers].front == avenue.bay_end() => :playing
    :playing if marchers[@last_by].back() >= avenue.bay_end() + tightest_gap => :rejoined
    else => @stage
  }
}

pub fn Column.is_in_bay(self, place: Int) -> Bool {
  @detour is some(detour) and detour.stage is :playing and place == detour.drummers
}

// The drummers are in the bay, and will rejoin behind this group.
fn Column.is_last_to_go_by(self, place: Int) -> Bool {
  @detour is some(detour) and detour.stage is :playing and place == detour.last_by
}

pub fn Column.rank_of(self, place: Int) -> Int {
  some(Detour { drummers, last_by, stage: :rejoined }) = @detour else return place
  if place == drummers { last_by } else if drummers < place <= last_by { place - 1 } else { place }
}

pub fn Column.place_at(self, rank: Int) -> Int {
  some(Detour { drummers, last_by, stage: :rejoined }) = @detour else return rank
  if rank == last_by { drummers } else if drummers <= rank < last_by { rank + 1 } else { rank }
}

// How far along the avenue the bay lets this group go for now, or none if it's no obstacle.
fn Column.stop_line(self, place: Size, avenue: Avenue) -> Int? {
  detour = try @detour
  match detour.stage {
    :coming | :playing if place == detour.drummers => avenue.bay_end()
    :playing if place == detour.last_by + 1 => avenue.bay_start - tightest_gap
    else => none
  }
}
