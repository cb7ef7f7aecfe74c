import random
import ./carnivals
import ./testing/orders { all_orders, lineup_named, order_a, perfect_river }
import ./testing/samples { PlainOrder, avenue, fewest_by_hand, plain_behind, wing }

fn season_of(names: [Str]) -> Season {
  groups = names.map(name => wing(name))
  Season.new(Carnival { theme: "", advice: "", chapters: [], groups, avenue: avenue() })
}

fn Season.names(self) -> Text { @order.lineup.map(group => group.name).join("") }

test "a change moves one group, and the others close up" {
  var season = season_of(["A", "B", "C", "D"])
  season.move(0, 2)
  expect season.names() == "BCAD"
  season.move(3, 0)
  expect season.names() == "DBCA"
}

test "changes are free until the first rehearsal, and then there are three" {
  var season = season_of(["A", "B"])
  for _ in 0..20 { season.move(0, 1) }
  expect season.changes_left() is none

  season.go_out()
  season.move(1, 1)
  for left in reverse 0..3 {
    season.move(0, 1)
    expect season.changes_left() == left
  }

  expect not season.can_change()
}

test "undo gives a change back, but can't reach behind a rehearsal" {
  var season = season_of(["A", "B", "C"])
  season.move(0, 1)
  season.go_out()
  season.move(2, 0)
  for _ in 0..2 {
    season.undo()
    expect season.names() == "BAC" and season.changes_left() == 3
  }
}

test "changes don't carry over, and the season ends with its fourth parade" {
  var season = season_of(["A", "B"])
  for _ in 0..3 {
    season.go_out()
    expect season.changes_left() == 3 and not season.is_over()
  }

  season.go_out()
  expect season.is_over() and not season.can_change() and season.earlier_orders.is_empty()
}

test "an order gives the same parade and score, whatever was rehearsed before it" {
  var season = Season.new(carnivals.all[each(0..carnivals.all.size)])
  season.go_out()
  season.move(0, 4)
  season.go_out()
  season.move(4, 0)
  season.go_out()
  expect season.outings[0].value == season.outings[2].value
  expect season.outings[0].value != season.outings[1].value
}

test "a new year keeps the lineup, and changes are free again" {
  var season = season_of(["A", "B"])
  season.move(0, 1)
  for _ in 0..4 { season.go_out() }
  season.start_again()
  expect season.names() == "BA" and season.changes_left() is none and not season.is_over()
}

test "carnival night is the latest parade until the new year's first rehearsal" {
  var season = season_of(["A", "B"])
  expect not season.has_paraded()
  for _ in 0..4 { season.go_out() }
  year = copy season.outings

  season.start_again()
  season.move(0, 1)
  expect season.recent_outings() == year and season.is_latest_carnival_night()

  season.go_out()
  expect season.recent_outings().size == 1 and not season.is_latest_carnival_night()
}

// The first carnival, rehearsed once with the drummers second of six.
fn season_with_room_to_let_by() -> Season {
  var season = Season.new(carnivals.all[0])
  season.move(5, 1)
  season.go_out()
  season
}

test "a different number is one change, and the same number is free" {
  var season = season_with_room_to_let_by()
  season.set_let_by(0)
  expect season.changes_left() == 3
  for _ in 0..2 {
    season.set_let_by(4)
    expect season.order.let_by == 4 and season.changes_left() == 2
  }

  season.undo()
  expect season.order.let_by == 0 and season.changes_left() == 3
}

test "a move lowers the number just enough to fit, and undo restores both" {
  // The drummers move back, or a group from behind them moves ahead.
  (from, to, let_by) = each((1, 2, 3), (1, 4, 1), (1, 5, 0), (1, 0, 4), (5, 0, 3), (5, 2, 4))
  var season = season_with_room_to_let_by()
  season.set_let_by(4)
  before = copy season.order
  season.move(from, to)
  expect season.order.let_by == let_by and season.changes_left() == 1
  season.undo()
  expect season.order == before and season.changes_left() == 2
}

test "the number parades, and is kept from parade to parade and into a new year" {
  var season = season_with_room_to_let_by()
  season.set_let_by(2)
  for _ in 0..3 { season.go_out() }
  season.start_again()
  expect season.order.let_by == 2
  expect season.last_year.map(outing => outing.parade.let_by) == [0, 2, 2, 2]
  expect season.last_year[1].value == season.last_year[3].value
}

// An order of the first carnival.
fn river(order: Str, let_by: Size = 0) -> Order {
  Order { lineup: lineup_named(carnivals.all[0], order), let_by }
}

// Makes the changes by hand, so they have to be free or few enough.
fn Season.arrange(edit self, order: Order) {
  for to, group in order.lineup {
    from = @order.lineup.find(group) else panic("no {group.name}")
    if from != to { @move(from, to) }
  }

  if @order != order { @set_let_by(order.let_by) }
}

test "the best outing has the highest score, and is the latest of equals" {
  // These numbers score 85, 99 and 92.
  (numbers, best) = each(([1, 0, 2], 0), ([0, 1, 2], 1), ([0, 2, 1], 2), ([2, 2, 0], 1))
  var season = Season.new(carnivals.all[0])
  for number in numbers {
    season.arrange(river(order_a, number))
    season.go_out()
  }

  expect season.best_index() == best
}

// The first carnival, after one rehearsal in its perfect order.
fn season_rehearsed_perfectly() -> Season {
  var season = Season.new(carnivals.all[0])
  season.arrange(river(perfect_river))
  season.go_out()
  season
}

test "the way back may be shorter than the way there, and replaces the changes made since" {
  var season = season_rehearsed_perfectly()
  for count in [3, 2] {
    for _ in 0..count { season.move(0, 5) }
    season.go_out()
  }

  last = copy season.order
  for _ in 0..each(0..=3) { season.move(1, 3) }
  expect season.bring_back_best()
  expect season.order == river(perfect_river) and season.changes_left() == 2
  season.undo()
  expect season.order == last and season.changes_left() == 3
}

test "a best order that's more than three changes away changes nothing" {
  var season = season_rehearsed_perfectly()

  // Turning it back to front takes five moves.
  for (first, end) in [(0, 3), (3, 5)] {
    for to in first..end { season.move(5, to) }
    season.go_out()
  }

  for _ in 0..each(0..=3) { season.move(1, 3) }
  before = copy season
  expect not season.bring_back_best() and season == before
}

test "a new year brings back last year's best from any distance, and undo leads to carnival night" {
  var season = season_rehearsed_perfectly()
  for (first, end) in [(0, 2), (2, 4), (4, 5)] {
    for to in first..end { season.move(5, to) }
    season.go_out()
  }

  season.start_again()
  night = copy season
  for _ in 0..each(0, 20) { season.move(1, 3) }
  expect season.bring_back_best()
  expect season.order == river(perfect_river) and season.changes_left() is none

  for _ in 0..5 { season.undo() }
  expect season == night
}

test "while changes are free, any order and number can be reached" (index: u8, seed: u32) {
  var season = Season.new(carnivals.all[index % carnivals.all.size]), rng = random.new(seed)
  for _ in 0..2 {
    var lineup = copy season.order.lineup
    rng.shuffle(edit lineup)
    goal = Order { lineup, let_by: rng.below(school.groups_behind_drummers(lineup) + 1) }
    season.reach_freely(goal)
    expect season.order == goal
  }
}

// A season whose one rehearsal had the drummers at this place.
fn rehearsed(carnival: Size, drummers: Size, let_by: Size) -> Season {
  var season = Season.new(carnivals.all[carnival])
  season.move(school.drummers_place(season.order.lineup) else panic("no drummers"), drummers)
  season.set_let_by(let_by)
  season.go_out()
  season
}

// `fewest` is none if the goal is out of reach.
fn Season.expect_way(self, goal: PlainOrder, fewest: Int?) {
  order = Order { lineup: goal.0.map(place => @order.lineup[place]), let_by: goal.1 }
  var season = copy self
  expect season.reach_in_fewest(order) == (fewest is not none)
  expect season.order == if fewest is none { @order } else { order }
  expect season.changes_left() == 3 - (fewest else 0)
}

// Only the drummers' place and the number tell one start from another.
test "between any two orders of six groups, the way is as short as any by hand" {
  set_time_limit(120s)
  drummers = each(0..6)
  let_by = each(0..6 - drummers)
  season = rehearsed(0, drummers, let_by)
  fewest = fewest_by_hand(6, drummers, let_by)
  for places in all_orders([0, 1, 2, 3, 4, 5]) {
    for number in 0..=plain_behind(places, drummers) {
      season.expect_way((places, number), fewest.get((places, number)))
    }
  }
}

test "with ten groups, the way is as short as any by hand" {
  set_time_limit(120s)
  (drummers, let_by) = each((0, 9), (2, 3), (4, 5), (7, 1), (9, 0))
  season = rehearsed(3, drummers, let_by)
  fewest = fewest_by_hand(10, drummers, let_by)
  var rng = random.new(17)
  for _ in 0..200 {
    var places = List.filled_by(10, place => Int(place))
    for _ in 0..rng.below(6) { places.insert(rng.below(10), places.remove(rng.below(10))) }
    for number in 0..=plain_behind(places, drummers) {
      season.expect_way((places, number), fewest.get((places, number)))
    }
  }
}
