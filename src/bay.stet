// The drummers' way through the bay, and who is next to whom on the avenue because of it.
//
// A group keeps its place for the whole parade. Its rank is where it comes in the column at one
// second, which differs from its place only once the drummers have rejoined.
part of parade

pub type Stage = coming | playing | rejoined

// The drummers wait in the bay for the groups after them, up to the one at `last_by`.
pub data Detour { drummers: Size, last_by: Size, stage: Stage = :coming }

fn plan_detour(lineup: [Group], let_by: Size) -> Detour? {
  if let_by == 0 { return none }
  drummers = try school.drummers_place(lineup)
  Detour { drummers, last_by: drummers + let_by }
}

// The stage that it has reached, now that everyone has taken a step.
fn Detour.next_stage(self, marchers: [Marcher], avenue: Avenue) -> Stage {
  match @stage {
    :coming if marchers[@drummers].front == avenue.bay_end() => :playing
    :playing if marchers[@last_by].back() >= avenue.bay_end() + tightest_gap => :rejoined
    else => @stage
  }
}

pub fn Column.is_in_bay(self, place: Int) -> Bool {
  @detour is some(detour) and detour.stage is :playing and place == detour.drummers
}

pub fn Column.rank_of(self, place: Int) -> Int {
  some(Detour { drummers, last_by, stage: :rejoined }) = @detour else return place
  if place == drummers { last_by } else if drummers < place <= last_by { place - 1 } else { place }
}

pub fn Column.place_at(self, rank: Int) -> Int {
  some(Detour { drummers, last_by, stage: :rejoined }) = @detour else return rank
  if rank == last_by { drummers } else if drummers <= rank < last_by { rank + 1 } else { rank }
}

// The place of the next group along the avenue. The leader has none, and nor do drummers in the
// bay.
pub fn Column.ahead_of(self, place: Size) -> Size? {
  claim if place < @marchers.size {
    every ahead: Int {
      @are_neighbors(ahead, place) == (result is some(found) and found == ahead)
    }
  }

  @neighbor(place, -1)
}

fn Column.behind(self, place: Size) -> Size? { @neighbor(place, 1) }

fn Column.neighbor(self, place: Size, direction: Int) -> Size? {
  if @is_in_bay(place) { return none }
  var rank = @rank_of(place) + direction
  if @is_in_bay(@place_at(rank)) { rank += direction }
  if 0 <= rank < @marchers.size { @place_at(rank) } else { none }
}

// The place of the group that brings up the rear.
pub fn Column.tail(self) -> Size { @place_at(@marchers.size - 1) }

pub data Pair { ahead: Size, behind: Size }

// Every two groups that were ever neighbors are listed, if the one behind is among the first
// `groups`.
pub spec fn Parade.has_all_neighbors(self, pairs: [Pair], groups: Int) -> Bool {
  every ahead in 0..@lineup.size {
    every behind in 0..groups {
      if any column in @seconds { column.are_neighbors(ahead, behind) } {
        any pair in pairs { pair.ahead == ahead and pair.behind == behind }
      }
    }
  }
}

pub spec fn are_distinct(pairs: [Pair]) -> Bool {
  every later in 0..pairs.size {
    every earlier in 0..later { pairs[earlier] != pairs[later] }
  }
}

// Every two groups that were ever neighbors on the avenue, once each.
pub fn Parade.neighbors(self) -> List<Pair> {
  claim @has_all_neighbors(result, @lineup.size) and are_distinct(result)

  var pairs = List<Pair>()
  for behind in 0..@lineup.size {
    invariant @has_all_neighbors(pairs, behind) and are_distinct(pairs)
    invariant every pair in pairs { pair.behind < behind }

    pairs.append(@pairs_ending_with(behind))
  }

  pairs
}

fn Parade.pairs_ending_with(self, behind: Size) -> List<Pair> {
  proved require behind < @lineup.size
  claim are_distinct(result) and every pair in result { pair.behind == behind }
  claim every column in @seconds {
    every ahead in 0..@lineup.size {
      if column.are_neighbors(ahead, behind) {
        any pair in result { pair.ahead == ahead }
      }
    }
  }

  var pairs = List<Pair>()
  for column in @seconds {
    if column.ahead_of(behind) is some(ahead) { pairs.push_unique(Pair { ahead, behind }) }
  }

  pairs
}

// The last group to go by can't hold back for the next one, which is waiting for it to clear the
// bay.
fn Column.gap_to_share(self, place: Size) -> Int {
  if @detour is some(detour) and detour.stage is :playing and place == detour.last_by { return 0 }
  behind = @behind(place) else return 0
  @gap_between(place, behind)
}

// How far along the avenue the bay lets this group go for now, or none if it's no obstacle.
fn Column.stop_line(self, place: Size, avenue: Avenue) -> Int? {
  detour = try @detour
  match detour.stage {
    :coming | :playing if place == detour.drummers => avenue.bay_end()
    :playing if place == detour.last_by + 1 => avenue.bay_start - tightest_gap
    else => none
  }
}
