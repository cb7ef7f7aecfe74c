import ./carnivals
import ./samples { avenue, wing }

fn season_of(names: [Str]) -> Season {
  groups = names.map(name => wing(name))
  Season.new(Carnival { theme: "", advice: "", chapters: [], groups, avenue: avenue() })
}

fn Season.names(self) -> Text { @order.lineup.map(group => group.name).join("") }

test "a change moves one group, and the others close up" {
  var season = season_of(["A", "B", "C", "D"])
  season.move(0, 2)
  expect season.names() == "BCAD"
  season.move(3, 0)
  expect season.names() == "DBCA"
}

test "changes are free until the first rehearsal, and then there are three" {
  var season = season_of(["A", "B"])
  for _ in 0..20 { season.move(0, 1) }
  expect season.changes_left() is none

  season.go_out()
  season.move(1, 1)
  for left in reverse 0..3 {
    season.move(0, 1)
    expect season.changes_left() == left
  }

  expect not season.can_change()
}

test "undo gives a change back, but can't reach behind a rehearsal" {
  var season = season_of(["A", "B", "C"])
  season.move(0, 1)
  season.go_out()
  season.move(2, 0)
  for _ in 0..2 {
    season.undo()
    expect season.names() == "BAC" and season.changes_left() == 3
  }
}

test "changes don't carry over, and the season ends with its fourth parade" {
  var season = season_of(["A", "B"])
  for _ in 0..3 {
    season.go_out()
    expect season.changes_left() == 3 and not season.is_over()
  }

  season.go_out()
  expect season.is_over() and not season.can_change() and season.earlier_orders.is_empty()
}

test "an order gives the same parade and score, whatever was rehearsed before it" {
  var season = Season.new(carnivals.all[each(0..carnivals.all.size)])
  season.go_out()
  season.move(0, 4)
  season.go_out()
  season.move(4, 0)
  season.go_out()
  expect season.outings[0].value == season.outings[2].value
  expect season.outings[0].value != season.outings[1].value
}

test "we're placed by our score, and win a tie" {
  places =
    [100, 95, 94, 80, 64, -20].map(score => standings(score).find_where(it => it.is_ours) else 9)
  expect places == [0, 0, 1, 2, 4, 4]
}

test "a new year keeps the lineup, and changes are free again" {
  var season = season_of(["A", "B"])
  season.move(0, 1)
  for _ in 0..4 { season.go_out() }
  season.start_again()
  expect season.names() == "BA" and season.changes_left() is none and not season.is_over()
}

test "carnival night is the latest parade until the new year's first rehearsal" {
  var season = season_of(["A", "B"])
  expect not season.has_paraded()
  for _ in 0..4 { season.go_out() }
  year = copy season.outings

  season.start_again()
  season.move(0, 1)
  expect season.recent_outings() == year and season.is_latest_carnival_night()

  season.go_out()
  expect season.recent_outings().size == 1 and not season.is_latest_carnival_night()
}

// The first carnival, rehearsed once with the drummers second of six.
fn season_with_room_to_let_by() -> Season {
  var season = Season.new(carnivals.all[0])
  season.move(5, 1)
  season.go_out()
  season
}

test "a different number is one change, and the same number is free" {
  var season = season_with_room_to_let_by()
  season.set_let_by(0)
  expect season.changes_left() == 3
  for _ in 0..2 {
    season.set_let_by(4)
    expect season.order.let_by == 4 and season.changes_left() == 2
  }

  season.undo()
  expect season.order.let_by == 0 and season.changes_left() == 3
}

test "a move lowers the number just enough to fit, and undo restores both" {
  // The drummers move back, or a group from behind them moves ahead.
  (from, to, let_by) = each((1, 2, 3), (1, 4, 1), (1, 5, 0), (1, 0, 4), (5, 0, 3), (5, 2, 4))
  var season = season_with_room_to_let_by()
  season.set_let_by(4)
  before = copy season.order
  season.move(from, to)
  expect season.order.let_by == let_by and season.changes_left() == 1
  season.undo()
  expect season.order == before and season.changes_left() == 2
}

test "the number parades, and is kept from parade to parade and into a new year" {
  var season = season_with_room_to_let_by()
  season.set_let_by(2)
  for _ in 0..3 { season.go_out() }
  season.start_again()
  expect season.order.let_by == 2
  expect season.last_year.map(outing => outing.parade.let_by) == [0, 2, 2, 2]
  expect season.last_year[1].value == season.last_year[3].value
}
