import random
import ./judging { score_parade }
import ./parade { Parade, march }
import ./school { Carnival, Group }
import ./season
import ./testing/orders {
  drummers_last, drummers_second, order_a, order_b, parade_of, perfect_kite, perfect_river,
  two_gaps_order,
}
import ./testing/reports { report_of }

test "a carnival has one set of drummers, and no two groups with the same name" {
  groups = all[each(0..all.size)].groups
  expect groups.count(group => group.kind is :drummers) == 1
  expect Set.of(groups.map(group => group.name)).size == groups.size
}

test "each chapter is told by some group, and no group tells any other" {
  carnival = all[each(0..all.size)]
  var told = carnival.groups.filter_map(group => group.chapter).sorted()
  told.dedup()
  expect told.size == carnival.chapters.size and told.last() == carnival.chapters.size
}

test "the judges sit along the avenue, in order" {
  avenue = all[each(0..all.size)].avenue
  positions = avenue.judges.map(judge => judge.position)
  expect positions.is_sorted() and positions.all(position => 0 < position < avenue.length)
}

test "each bay is where it should be, and the fifth is out of every judge's sight" {
  expect all[..4].map(carnival => (carnival.avenue.bay_start, carnival.avenue.bay_end()))
    == [(1000, 2800), (8000, 9800), (1000, 2800), (8000, 9800)]

  avenue = all[4].avenue
  for judge in avenue.judges {
    expect judge.position + 1500 < avenue.bay_start or avenue.bay_end() < judge.position - 1500
  }
}

// A perfect order and number for each carnival, found by trying every order that keeps the story in
// sequence.
const solutions: List<(Text, Size)> = [
  (perfect_river, 0),
  (order_b, 0),
  (
    "Leaf Cutters, Pumpkin Porters, Pepper Jugglers, Bean Pot, Drummers, "
      + "Little Cooks, Sugar Aunts, Flag Couple, Royal Anthill",
    0,
  ),
  (
    "Flag Couple, Old Guard, Shadow Troupe, Drummers, First Firefly, "
      + "Candle Bearers, Neon Swarm, Spark Dancers, Rising Sun, Shining City",
    0,
  ),
  (perfect_kite, 3),
]

test "every carnival has a perfect order, and starts far from it" {
  index = each(0..all.size)
  carnival = all[index]
  (order, let_by) = solutions[index]
  expect score_parade(parade_of(carnival, order, let_by)).score() == 100
  expect score_parade(march(carnival.groups, carnival.avenue)).score() < 70
}

test "sorting by chapter isn't enough to win" {
  carnival = all[each(0..all.size)]
  by_chapter = carnival.groups.sorted_by(group => Int(group.chapter else 9))
  expect score_parade(march(by_chapter, carnival.avenue)).score() < 95
}

// Returns the score. Returning at all shows that the parade ended.
fn check_order(carnival: Carnival, lineup: [Group], let_by: Size = 0) -> Int {
  parade = march(lineup, carnival.avenue, let_by)
  expect parade.duration() < 30 * 60
  card = score_parade(parade)
  for mark in card.marks {
    expect mark.points > 0
    expect mark.reason().char_count() <= 68  // It has to fit on an 80-column scorecard.
  }

  card.score()
}

test "all 720 orders of the first carnival get to the end, and just four of them win" {
  var winning_scores = List<Int>()
  for number in 0..720 {
    var waiting = copy all[0].groups, lineup = List<Group>(), digits = number
    for left in reverse 1..=waiting.size {
      lineup.push(waiting.remove(digits % left))
      digits /= left
    }

    score = check_order(all[0], lineup)
    if season.standings(score)[0].is_ours { winning_scores.push(score) }
  }

  expect winning_scores.size == 4 and winning_scores.count(score => score == 100) == 2
}

test "a shuffled order of any carnival gets to the end" (seed: u32) {
  for carnival in all {
    var lineup = copy carnival.groups, rng = random.new(seed)
    rng.shuffle(edit lineup)
    _ = check_order(carnival, lineup)
    _ = check_order(carnival, lineup, rng.below(school.groups_behind_drummers(lineup) + 1))
  }
}

// Each order that begins with `placed`, and tells the story in sequence.
fn orders_in_sequence(placed: [Group], waiting: [Group]) -> List<List<Group>> {
  if not placed.filter_map(group => group.chapter).is_sorted() { return [] }
  if waiting.is_empty() { return [copy placed] }

  var orders = List<List<Group>>()
  for next, group in waiting {
    orders += orders_in_sequence(placed + [group], waiting[..next] + waiting[next + 1..])
  }

  orders
}

// It's proved that no other order can win.
test "the fifth carnival has at least ten ways to win, and every one uses the bay" {
  orders = orders_in_sequence([], all[4].groups)
  expect all[4].groups.size == 9 and orders.size == 2 * 6 * 2 * 9

  var wins = 0
  for lineup in orders {
    expect check_order(all[4], lineup) < 95
    for let_by in 1..=school.groups_behind_drummers(lineup) {
      if check_order(all[4], lineup, let_by) >= 95 { wins += 1 }
    }
  }

  expect wins >= 10
}

test "one chapter back is enough to lose" {
  order = "Raindrops, Coral Queens, Whirlpool, Paddle Steamer, Drummers, Leaping Fish"
  expect report_of(parade_of(all[0], order))
    == ["ends 10:47, scores 94", "1:10 -6 The story runs backward: Coral Queens, then Whirlpool"]
  expect season.standings(94)[1].is_ours
}

test "the second carnival opens with two steps back, of two chapters each" {
  card = score_parade(march(all[1].groups, all[1].avenue))
  expect card.marks.filter(mark => mark.fault is :story(_, _)).map(mark => mark.points) == [12, 12]
  expect card.score() == 52
}

test "ten seconds late is enough to lose, and the eleventh costs another point" {
  expect report_of(parade_of(all[0], drummers_last))
    == ["ends 11:10, scores 94", "11:10 -6 The parade ran 0:10 over its time"]

  eleven = "Raindrops, Leaping Fish, Whirlpool, Paddle Steamer, Coral Queens, Drummers"
  expect report_of(parade_of(all[0], eleven)) == [
    "ends 11:11, scores 91",
    "6:00 -2 Seu Otávio saw Leaping Fish go by looking tired",
    "11:11 -7 The parade ran 0:11 over its time",
  ]
}

test "finishing exactly on the limit isn't late, and a second more is" {
  on_time = "Paddle Steamer, Drummers, Raindrops, Leaping Fish, Coral Queens, Whirlpool"
  expect report_of(parade_of(all[0], on_time)) == [
    "ends 11:00, scores 88",
    "1:40 -6 The story runs backward: Paddle Steamer, then Raindrops",
    "3:14 -6 The story runs backward: Coral Queens, then Whirlpool",
  ]

  late = "Paddle Steamer, Raindrops, Drummers, Leaping Fish, Whirlpool, Coral Queens"
  expect report_of(parade_of(all[0], late)) == [
    "ends 11:01, scores 87",
    "0:56 -6 The story runs backward: Paddle Steamer, then Raindrops",
    "8:30 -1 Seu Otávio saw 11 m between Leaping Fish and Whirlpool",
    "11:01 -6 The parade ran 0:01 over its time",
  ]
}

test "a flawless parade that's 49 seconds late is only second, on a tie" {
  order = "Flag Couple, Leaf Cutters, Pumpkin Porters, Pepper Jugglers, Drummers, Bean Pot, "
    + "Little Cooks, Sugar Aunts, Royal Anthill"
  expect report_of(parade_of(all[2], order))
    == ["ends 16:19, scores 90", "16:19 -10 The parade ran 0:49 over its time"]

  league = season.standings(90)
  expect league[1].is_ours and league[2].school == "Mocidade do Cais Velho"
}

fn finishing_order(parade: Parade) -> Text {
  end = parade.seconds[parade.duration()]
  List
    .filled_by(parade.lineup.size, place => (-end.marchers[place].front, parade.lineup[place].name))
    .sorted()
    .map(((_, name)) => name)
    .join(", ")
}

test "letting one group by turns 85 into a win" {
  expect score_parade(parade_of(all[0], order_a)).score() == 85

  parade = parade_of(all[0], order_a, 1)
  expect report_of(parade) == [
    "bay 2:35 to 3:14, ends 10:34, scores 99",
    "2:51 -1 Dona Célia saw 12 m between Paddle Steamer and Leaping Fish",
  ]
  expect finishing_order(parade).ends_with("Whirlpool, Drummers, Coral Queens")
}

test "the hole that the drummers leave is a gap between the groups on either side" {
  expect report_of(parade_of(all[0], drummers_second, 3)) == [
    "bay 1:22 to 3:04, ends 10:26, scores 92",
    "2:05 -8 Dona Célia saw 19 m between Raindrops and Paddle Steamer",
  ]
}

test "leading drummers hand over the lead, and then nobody is tired" {
  order = "Drummers, Lamplighters, Full Moon, Fruit Sellers, Alley Cats, Sleepwalkers, "
    + "Flag Couple, Great Rooster"
  without = score_parade(parade_of(all[1], order))
  expect without.score() == 85 and without.marks.count(mark => mark.fault is :flat(_, _)) == 6

  parade = parade_of(all[1], order, 2)
  expect report_of(parade) == [
    "bay 3:16 to 5:10, ends 14:40, scores 99",
    "11:14 -1 Dona Iara saw 11 m between Fruit Sellers and Alley Cats",
  ]
  for second, column in parade.seconds {
    expect (column.ahead_of(1) is none) == (second >= 3 * 60 + 16)
  }
}

test "one judge may mark two gaps ahead of one group" {
  expect report_of(parade_of(all[1], two_gaps_order, 1)) == [
    "bay 5:14 to 6:07, ends 15:34, scores 75",
    "5:12 -3 Dona Célia saw 14 m between Drummers and Alley Cats",
    "5:14 -10 Dona Célia saw 37 m between Fruit Sellers and Alley Cats",
    "5:40 -5 Seu Otávio saw 16 m between Full Moon and Fruit Sellers",
    "15:34 -7 The parade ran 0:19 over its time",
  ]
}

test "drummers who let everyone by finish last, and can make the parade late" {
  expect report_of(parade_of(all[1], order_b)) == ["ends 14:37, scores 100"]
  expect report_of(parade_of(all[1], order_b, 1)) == ["bay 4:39 to 5:29, ends 14:45, scores 100"]

  parade = parade_of(all[1], order_b, 5)
  expect report_of(parade)
    == ["bay 4:39 to 8:03, ends 15:45, scores 92", "15:45 -8 The parade ran 0:30 over its time"]
  expect finishing_order(parade).ends_with("Drummers")
  expect parade.lineup[score_parade(parade).marks[0].place].name == "Drummers"
}
