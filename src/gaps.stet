// Who is next to whom on the avenue, and the gaps between them. All of this applies with or without
// the bay. bay.stet says who is off the avenue, and what rank each group has in the column.
part of parade

pub data Pair { ahead: Size, behind: Size }

// Both groups are on the avenue, one behind the other, with nobody on the avenue between them.
pub spec fn Column.are_neighbors(self, ahead: Int, behind: Int) -> Bool {
  @is_on_avenue(ahead)
    and @is_on_avenue(behind)
    and @marchers[behind].front < @marchers[ahead].front
    and every other in 0..@marchers.size {
      not (@is_on_avenue(other)
        and @marchers[behind].front < @marchers[other].front < @marchers[ahead].front)
    }
}

// The empty stretch between two neighbors.
pub fn Column.gap_between(self, ahead: Size, behind: Size) -> Int {
  @marchers[ahead].back() - @marchers[behind].front
}

// The place of the next group along the avenue. The leader has none, and nor do drummers in the
// bay.
pub fn Column.ahead_of(self, place: Size) -> Size? {
  claim if place < @marchers.size {
    every ahead: Int {
      @are_neighbors(ahead, place) == (result is some(found) and found == ahead)
    }
  }

  @neighbor(place, -1)
}

fn Column.behind(self, place: Size) -> Size? { @neighbor(place, 1) }

fn Column.neighbor(self, place: Size, direction: Int) -> Size? {
  if @is_in_bay(place) { return none }
  var rank = @rank_of(place) + direction
  if @is_in_bay(@place_at(rank)) { rank += direction }
  if 0 <= rank < @marchers.size { @place_at(rank) } else { none }
}

// The place of the group that brings up the rear.
pub fn Column.tail(self) -> Size { @place_at(@marchers.size - 1) }

// The gap behind this group, which dancers hold back to share. The last group to go by the bay
// can't hold back for the next one, which is waiting for it to clear the bay.
fn Column.gap_to_share(self, place: Size) -> Int {
  if @is_last_to_go_by(place) { return 0 }
  behind = @behind(place) else return 0
  @gap_between(place, behind)
}

// Every two groups that were ever neighbors are listed, if the one behind is among the first
// `groups`.
pub spec fn Parade.has_all_neighbors(self, pairs: [Pair], groups: Int) -> Bool {
  every ahead in 0..@lineup.size {
    every behind in 0..groups {
      if any column in @seconds { column.are_neighbors(ahead, behind) } {
        any pair in pairs { pair.ahead == ahead and pair.behind == behind }
      }
    }
  }
}

pub spec fn are_distinct(pairs: [Pair]) -> Bool {
  every later in 0..pairs.size {
    every earlier in 0..later { pairs[earlier] != pairs[later] }
  }
}

// Every two groups that were ever neighbors on the avenue, once each.
pub fn Parade.neighbors(self) -> List<Pair> {
  claim @has_all_neighbors(result, @lineup.size) and are_distinct(result)

  var pairs = List<Pair>()
  for behind in 0..@lineup.size {
    invariant @has_all_neighbors(pairs, behind) and are_distinct(pairs)
    invariant every pair in pairs { pair.behind < behind }

    pairs.append(@pairs_ending_with(behind))
  }

  pairs
}

fn Parade.pairs_ending_with(self, behind: Size) -> List<Pair> {
  proved require behind < @lineup.size
  claim are_distinct(result) and every pair in result { pair.behind == behind }
  claim every column in @seconds {
    every ahead in 0..@lineup.size {
      if column.are_neighbors(ahead, behind) {
        any pair in result { pair.ahead == ahead }
      }
    }
  }

  var pairs = List<Pair>()
  for column in @seconds {
    if column.ahead_of(behind) is some(ahead) { pairs.push_unique(Pair { ahead, behind }) }
  }

  pairs
}
