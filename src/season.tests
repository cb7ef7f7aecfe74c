import ./carnivals
import ./samples { avenue, wing }

fn season_of(names: [Str]) -> Season {
  groups = names.map(name => wing(name))
  Season.new(Carnival { theme: "", advice: "", chapters: [], groups, avenue: avenue() })
}

fn Season.order(self) -> Text { @lineup.map(group => group.name).join("") }

test "a change moves one group, and the others close up" {
  var season = season_of(["A", "B", "C", "D"])
  season.move(0, 2)
  expect season.order() == "BCAD"
  season.move(3, 0)
  expect season.order() == "DBCA"
}

test "changes are free until the first rehearsal, and then there are three" {
  var season = season_of(["A", "B"])
  for _ in 0..20 { season.move(0, 1) }
  expect season.changes_left() is none

  season.go_out()
  season.move(1, 1)
  for left in reverse 0..3 {
    season.move(0, 1)
    expect season.changes_left() == left
  }

  expect not season.can_change()
}

test "undo gives a change back, but can't reach behind a rehearsal" {
  var season = season_of(["A", "B", "C"])
  season.move(0, 1)
  season.go_out()
  season.move(2, 0)
  for _ in 0..2 {
    season.undo()
    expect season.order() == "BAC" and season.changes_left() == 3
  }
}

test "changes don't carry over, and the season ends with its fourth parade" {
  var season = season_of(["A", "B"])
  for _ in 0..3 {
    season.go_out()
    expect season.changes_left() == 3 and not season.is_over()
  }

  season.go_out()
  expect season.is_over() and not season.can_change() and season.earlier_lineups.is_empty()
}

test "an order gives the same parade and score, whatever was rehearsed before it" {
  var season = Season.new(carnivals.all[each(0..carnivals.all.size)])
  season.go_out()
  season.move(0, 4)
  season.go_out()
  season.move(4, 0)
  season.go_out()
  expect season.outings[0].value == season.outings[2].value
  expect season.outings[0].value != season.outings[1].value
}

test "we're placed by our score, and win a tie" {
  places =
    [100, 95, 94, 80, 64, -20].map(score => standings(score).find_where(it => it.is_ours) else 9)
  expect places == [0, 0, 1, 2, 4, 4]
}

test "a new year keeps the lineup, and changes are free again" {
  var season = season_of(["A", "B"])
  season.move(0, 1)
  for _ in 0..4 { season.go_out() }
  season.start_again()
  expect season.order() == "BA" and season.changes_left() is none and not season.is_over()
}

test "carnival night is the latest parade until the new year's first rehearsal" {
  var season = season_of(["A", "B"])
  expect not season.has_paraded()
  for _ in 0..4 { season.go_out() }
  year = copy season.outings

  season.start_again()
  season.move(0, 1)
  expect season.recent_outings() == year and season.is_latest_carnival_night()

  season.go_out()
  expect season.recent_outings().size == 1 and not season.is_latest_carnival_night()
}
