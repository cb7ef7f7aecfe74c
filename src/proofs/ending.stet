// Why every parade ends. In any one second, most groups may be held up or holding back. But the
// head of the last unbroken stretch of the column has room ahead and nobody to wait for, so it
// either takes a step or gets through some of its performances. There's only so much of both to do.
part of parade

// The length of these groups when they're the usual gap apart.
spec fn span(groups: [Group]) -> Int {
  claim result >= 0

  groups.sum(group => group.kind.length + usual_gap)
}

// No unbroken stretch can reach this far while its tail is still on the avenue.
spec fn horizon(lineup: [Group], avenue: Avenue) -> Int { avenue.length + span(lineup) }

// Centimeters to the horizon, and seconds of performing. A stop takes a second to begin.
spec fn Marcher.work_left(self, lineup: [Group], avenue: Avenue) -> Int {
  claim result >= 0

  stops_left = max(avenue.judges.size - @performances, 0)
  max(horizon(lineup, avenue) - @front, 0) + @pause_left + stops_left * (longest_pause + 1)
}

spec fn Column.work_left(self, lineup: [Group], avenue: Avenue) -> Int {
  claim result >= 0

  @marchers.sum(marcher => marcher.work_left(lineup, avenue))
}

// The group at `place` leads, or has more than the usual gap ahead of it.
spec fn Column.has_room(self, place: Int) -> Bool {
  place == 0
    or 0 < place < @marchers.size
      and @marchers[place - 1].front - @marchers[place - 1].length - @marchers[place].front
        > usual_gap
}

// The group at `place` has room ahead, no gap to share, and somewhere still to go.
spec fn Column.is_free(self, place: Int, lineup: [Group], avenue: Avenue) -> Bool {
  0 <= place < @marchers.size
    and @has_room(place)
    and not @has_room(place + 1)
    and @marchers[place].front < horizon(lineup, avenue)
}

// A second later, the group at `place` has no more to do than it had, and less if it was free.
spec fn Column.keeps_going(
  self,
  place: Int,
  later: Marcher,
  lineup: [Group],
  avenue: Avenue,
) -> Bool {
  0 <= place < @marchers.size
    and later.work_left(lineup, avenue) + Int(@is_free(place, lineup, avenue))
      <= @marchers[place].work_left(lineup, avenue)
}

// Walks forward from a group that has no gap behind it, to the head of its stretch.
proof fn stretch_has_a_head(column: Column, place: Int, lineup: [Group], avenue: Avenue) {
  require column.is_of(lineup) and 0 <= place < lineup.size
  require not column.has_room(place + 1)
  require column.marchers[place].front < avenue.length + span(lineup[place..])
  claim any head in 0..lineup.size { column.is_free(head, lineup, avenue) }
  decreases place

  if not column.has_room(place) { stretch_has_a_head(column, place - 1, lineup, avenue) }
}

// While anyone is short of the finish line, each second leaves less to do.
proof fn work_is_done(column: Column, next: Column, lineup: [Group], avenue: Avenue) {
  require column.is_of(lineup) and next.is_of(lineup)
  require any marcher in column.marchers { marcher.front - marcher.length < avenue.length }
  require every place in 0..lineup.size {
    column.keeps_going(place, next.marchers[place], lineup, avenue)
  }

  claim next.work_left(lineup, avenue) < column.work_left(lineup, avenue)

  // The last group is still on the avenue, and has no gap behind it.
  stretch_has_a_head(column, lineup.size - 1, lineup, avenue)
}
