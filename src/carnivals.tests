import random
import ./judging { score_parade }
import ./league
import ./parade { march }
import ./school { Carnival, Group }
import ./testing/orders { all_orders, order_b, orders_from, parade_of, perfect_kite, perfect_river }

// A perfect order and number for each carnival, found by trying every order that keeps the story in
// sequence.
const solutions: List<(Text, Size)> = [
  (perfect_river, 0),
  (order_b, 0),
  (
    "Leaf Cutters, Pumpkin Porters, Pepper Jugglers, Bean Pot, Drummers, "
      + "Little Cooks, Sugar Aunts, Flag Couple, Royal Anthill",
    0,
  ),
  (
    "Flag Couple, Old Guard, Shadow Troupe, Drummers, First Firefly, "
      + "Candle Bearers, Neon Swarm, Spark Dancers, Rising Sun, Shining City",
    0,
  ),
  (perfect_kite, 3),
]

// Returns the score. Returning at all shows that the parade ended.
fn check_order(carnival: Carnival, lineup: [Group], let_by: Size = 0) -> Int {
  parade = march(lineup, carnival.avenue, let_by)
  expect parade.duration() < 30 * 60
  card = score_parade(parade)
  for mark in card.marks {
    expect mark.points > 0
    expect mark.reason().char_count() <= 68  // It has to fit on an 80-column scorecard.
  }

  card.score()
}

test "a carnival has one set of drummers, and no two groups with the same name" {
  groups = all[each(0..all.size)].groups
  expect groups.count(group => group.kind is :drummers) == 1
  expect Set.of(groups.map(group => group.name)).size == groups.size
}

test "each chapter is told by some group, and no group tells any other" {
  carnival = all[each(0..all.size)]
  var told = carnival.groups.filter_map(group => group.chapter).sorted()
  told.dedup()
  expect told.size == carnival.chapters.size and told.last() == carnival.chapters.size
}

test "each bay is where it should be, and the fifth is out of every judge's sight" {
  expect all[..4].map(carnival => (carnival.avenue.bay_start, carnival.avenue.bay_end()))
    == [(1000, 2800), (8000, 9800), (1000, 2800), (8000, 9800)]

  avenue = all[4].avenue
  for judge in avenue.judges {
    expect judge.position + 1500 < avenue.bay_start or avenue.bay_end() < judge.position - 1500
  }
}

test "every carnival has a perfect order, and starts far from it" {
  index = each(0..all.size)
  carnival = all[index]
  (order, let_by) = solutions[index]
  expect score_parade(parade_of(carnival, order, let_by)).score() == 100
  expect score_parade(march(carnival.groups, carnival.avenue)).score() < 70
}

test "sorting by chapter isn't enough to win" {
  carnival = all[each(0..all.size)]
  by_chapter = carnival.groups.sorted_by(group => Int(group.chapter else 9))
  expect score_parade(march(by_chapter, carnival.avenue)).score() < 95
}

test "all 720 orders of the first carnival get to the end, and just four of them win" {
  orders = all_orders(all[0].groups)
  expect orders.size == 720

  var winning_scores = List<Int>()
  for lineup in orders {
    score = check_order(all[0], lineup)
    if league.standings(score)[0].is_ours { winning_scores.push(score) }
  }

  expect winning_scores.size == 4 and winning_scores.count(score => score == 100) == 2
}

test "a shuffled order of any carnival gets to the end" (seed: u32) {
  for carnival in all {
    var lineup = copy carnival.groups, rng = random.new(seed)
    rng.shuffle(edit lineup)
    _ = check_order(carnival, lineup)
    _ = check_order(carnival, lineup, rng.below(school.groups_behind_drummers(lineup) + 1))
  }
}

// This tries the orders that tell the story in sequence. It's proved that no other can win.
test "the fifth carnival has at least ten ways to win, and every one uses the bay" {
  orders = orders_from([], all[4].groups, front => front.filter_map(it => it.chapter).is_sorted())
  expect all[4].groups.size == 9 and orders.size == 2 * 6 * 2 * 9

  var wins = 0
  for lineup in orders {
    expect check_order(all[4], lineup) < 95
    for let_by in 1..=school.groups_behind_drummers(lineup) {
      if check_order(all[4], lineup, let_by) >= 95 { wins += 1 }
    }
  }

  expect wins >= 10
}
