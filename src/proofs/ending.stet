// Why every parade ends. In any one second, most groups may be held up or holding back. But the
// head of the last unbroken stretch of the column has room ahead and nobody to wait for, so it
// either takes a step or gets through some of its performances. There's only so much of both to do.
//
// While the drummers are in the bay, the column counts as ending at the last group to go by, which
// waits for nobody.
part of parade

// No group is longer than this, with the usual gap behind it.
const longest_link = 1800 + usual_gap

// No unbroken stretch can reach this far while its tail is still on the avenue.
spec fn horizon(lineup: [Group], avenue: Avenue) -> Int {
  avenue.length + longest_link * lineup.size
}

// Centimeters to the horizon, and seconds of performing. A stop takes a second to begin.
spec fn Marcher.work_left(self, lineup: [Group], avenue: Avenue) -> Int {
  claim result >= 0

  stops_left = max(avenue.judges.size - @performances, 0)
  max(horizon(lineup, avenue) - @front, 0) + @pause_left + stops_left * (longest_pause + 1)
}

spec fn Column.work_left(self, lineup: [Group], avenue: Avenue) -> Int {
  claim result >= 0

  @marchers.sum(marcher => marcher.work_left(lineup, avenue))
}

// The group at `place` has more than the usual gap to every group that's ahead of it.
spec fn Column.has_room(self, place: Int) -> Bool {
  0 <= place < @marchers.size and every ahead in 0..@marchers.size {
    if goes_before(@detour, ahead, place) {
      @marchers[ahead].front - @marchers[ahead].length - @marchers[place].front > usual_gap
    }
  }
}

// The group at `place` is on the avenue, and neither waits for the bay nor has a gap to share.
spec fn Column.waits_for_nobody(self, place: Int) -> Bool {
  if not @is_on_avenue(place) { return false }
  if @detour is some(detour) and detour.stage is :playing and place >= detour.last_by {
    return place == detour.last_by
  }

  every behind in 0..@marchers.size { not goes_before(@detour, place, behind) }
    or any behind in 0..@marchers.size {
      goes_before(@detour, place, behind)
        and @marchers[place].front - @marchers[place].length - @marchers[behind].front <= usual_gap
    }
}

// The group at `place` has room ahead, nobody to wait for, and somewhere still to go.
spec fn Column.is_free(self, place: Int, lineup: [Group], avenue: Avenue) -> Bool {
  @has_room(place) and @waits_for_nobody(place) and @marchers[place].front < horizon(lineup, avenue)
}

// A second later, the group at `place` has no more to do than it had, and less if it was free.
spec fn Column.keeps_going(
  self,
  place: Int,
  later: Marcher,
  lineup: [Group],
  avenue: Avenue,
) -> Bool {
  0 <= place < @marchers.size
    and later.work_left(lineup, avenue) + Int(@is_free(place, lineup, avenue))
      <= @marchers[place].work_left(lineup, avenue)
}

// Walks forward from a group that waits for nobody, to the head of its stretch.
proof fn stretch_has_a_head(column: Column, place: Size, lineup: [Group], avenue: Avenue) {
  require column.is_of(lineup) and column.waits_for_nobody(place)
  require column.marchers[place].front
    < avenue.length + longest_link * (lineup.size - column.rank_of(place))
  claim any head in 0..lineup.size { column.is_free(head, lineup, avenue) }
  decreases column.rank_of(place)

  if not column.has_room(place) and column.ahead_of(place) is some(ahead) {
    stretch_has_a_head(column, ahead, lineup, avenue)
  }
}

// While anyone is short of the finish line, each second leaves less to do.
proof fn work_is_done(column: Column, next: Column, lineup: [Group], avenue: Avenue) {
  require column.is_of(lineup) and next.is_of(lineup)
  require column.keeps_to_plan(lineup, column.let_by(), avenue)
  require any marcher in column.marchers { marcher.front - marcher.length < avenue.length }
  require every place in 0..lineup.size {
    column.keeps_going(place, next.marchers[place], lineup, avenue)
  }

  claim next.work_left(lineup, avenue) < column.work_left(lineup, avenue)

  if column.detour is some(detour) and detour.stage is :playing {
    // The last group to go by hasn't cleared the bay yet.
    stretch_has_a_head(column, detour.last_by, lineup, avenue)
  } else {
    // The last group is still on the avenue, and has no gap behind it.
    stretch_has_a_head(column, column.tail(), lineup, avenue)
  }
}
