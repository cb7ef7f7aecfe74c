import random
import ./judging { clock, score_parade }
import ./parade { Parade, march }
import ./school { Carnival, Group }
import ./season
import ./testing/orders {
  drummers_last, drummers_second, lineup_named, order_a, order_b, perfect_kite, perfect_river,
  two_gaps_order,
}

test "a carnival has one set of drummers, and no two groups with the same name" {
  groups = all[each(0..all.size)].groups
  expect groups.count(group => group.kind is :drummers) == 1
  expect Set.of(groups.map(group => group.name)).size == groups.size
}

test "each chapter is told by some group, and no group tells any other" {
  carnival = all[each(0..all.size)]
  var told = carnival.groups.filter_map(group => group.chapter).sorted()
  told.dedup()
  expect told.size == carnival.chapters.size and told.last() == carnival.chapters.size
}

test "the judges sit along the avenue, in order" {
  avenue = all[each(0..all.size)].avenue
  positions = avenue.judges.map(judge => judge.position)
  expect positions.is_sorted() and positions.all(position => 0 < position < avenue.length)
}

test "each bay is where it should be, and the fifth is out of every judge's sight" {
  expect all[..4].map(carnival => (carnival.avenue.bay_start, carnival.avenue.bay_end()))
    == [(1000, 2800), (8000, 9800), (1000, 2800), (8000, 9800)]

  avenue = all[4].avenue
  for judge in avenue.judges {
    expect judge.position + 1500 < avenue.bay_start or avenue.bay_end() < judge.position - 1500
  }
}

// A perfect order and number for each carnival, found by trying every order that keeps the story in
// sequence.
const solutions: List<(Text, Size)> = [
  (perfect_river, 0),
  (order_b, 0),
  (
    "Leaf Cutters, Pumpkin Porters, Pepper Jugglers, Bean Pot, Drummers, "
      + "Little Cooks, Sugar Aunts, Flag Couple, Royal Anthill",
    0,
  ),
  (
    "Flag Couple, Old Guard, Shadow Troupe, Drummers, First Firefly, "
      + "Candle Bearers, Neon Swarm, Spark Dancers, Rising Sun, Shining City",
    0,
  ),
  (perfect_kite, 3),
]

test "every carnival has a perfect order, and starts far from it" {
  index = each(0..all.size)
  carnival = all[index]
  (order, let_by) = solutions[index]
  expect score_parade(parade_of(carnival, order, let_by)).score() == 100
  expect score_parade(march(carnival.groups, carnival.avenue)).score() < 70
}

test "sorting by chapter isn't enough to win" {
  carnival = all[each(0..all.size)]
  by_chapter = carnival.groups.sorted_by(group => Int(group.chapter else 9))
  expect score_parade(march(by_chapter, carnival.avenue)).score() < 95
}

// Returns the score. Returning at all shows that the parade ended.
fn check_order(carnival: Carnival, lineup: [Group], let_by: Size = 0) -> Int {
  parade = march(lineup, carnival.avenue, let_by)
  expect parade.duration() < 30 * 60
  card = score_parade(parade)
  for mark in card.marks {
    expect mark.points > 0
    expect mark.reason().char_count() <= 68  // It has to fit on an 80-column scorecard.
  }

  card.score()
}

test "all 720 orders of the first carnival get to the end, and just four of them win" {
  var winning_scores = List<Int>()
  for number in 0..720 {
    var waiting = copy all[0].groups, lineup = List<Group>(), digits = number
    for left in reverse 1..=waiting.size {
      lineup.push(waiting.remove(digits % left))
      digits /= left
    }

    score = check_order(all[0], lineup)
    if season.standings(score)[0].is_ours { winning_scores.push(score) }
  }

  expect winning_scores.size == 4 and winning_scores.count(score => score == 100) == 2
}

test "a shuffled order of any carnival gets to the end" (seed: u32) {
  for carnival in all {
    var lineup = copy carnival.groups, rng = random.new(seed)
    rng.shuffle(edit lineup)
    _ = check_order(carnival, lineup)
    _ = check_order(carnival, lineup, rng.below(school.groups_behind_drummers(lineup) + 1))
  }
}

// Each order that begins with `placed`, and tells the story in sequence.
fn orders_in_sequence(placed: [Group], waiting: [Group]) -> List<List<Group>> {
  if not placed.filter_map(group => group.chapter).is_sorted() { return [] }
  if waiting.is_empty() { return [copy placed] }

  var orders = List<List<Group>>()
  for next, group in waiting {
    orders += orders_in_sequence(placed + [group], waiting[..next] + waiting[next + 1..])
  }

  orders
}

// It's proved that no other order can win.
test "the fifth carnival has at least ten ways to win, and every one uses the bay" {
  orders = orders_in_sequence([], all[4].groups)
  expect all[4].groups.size == 9 and orders.size == 2 * 6 * 2 * 9

  var wins = 0
  for lineup in orders {
    expect check_order(all[4], lineup) < 95
    for let_by in 1..=school.groups_behind_drummers(lineup) {
      if check_order(all[4], lineup, let_by) >= 95 { wins += 1 }
    }
  }

  expect wins >= 10
}

fn parade_of(carnival: Carnival, order: Str, let_by: Size = 0) -> Parade {
  march(lineup_named(carnival, order), carnival.avenue, let_by)
}

test "one chapter back is enough to lose" {
  order = "Raindrops, Coral Queens, Whirlpool, Paddle Steamer, Drummers, Leaping Fish"
  card = score_parade(parade_of(all[0], order))
  expect card.marks.map(mark => "{clock(mark.second)} -{mark.points} {mark.reason()}")
    == ["1:10 -6 The story runs backward: Coral Queens, then Whirlpool"]
  expect card.score() == 94 and season.standings(card.score())[1].is_ours
}

test "the second carnival opens with two steps back, of two chapters each" {
  card = score_parade(march(all[1].groups, all[1].avenue))
  expect card.marks.filter(mark => mark.fault is :story(_, _)).map(mark => mark.points) == [12, 12]
  expect card.score() == 52
}

// When the parade ends, what each mark is for and costs, and the score.
fn summary_of(carnival: Carnival, order: Str) -> Text {
  parade = parade_of(carnival, order)
  card = score_parade(parade)
  losses = card.marks.map(mark => match mark.fault {
    :gap(_) => "gap -{mark.points}"
    :flat(_, group) => "{group} tired -{mark.points}"
    :story(_, _) => "story -{mark.points}"
    :late(_) => "{mark.reason()} -{mark.points}"
  })

  "{clock(parade.duration())}, {losses.sorted().join(", ")}, scores {card.score()}"
}

test "ten seconds late is enough to lose, and the eleventh costs another point" {
  expect summary_of(all[0], drummers_last)
    == "11:10, The parade ran 0:10 over its time -6, scores 94"

  eleven = "Raindrops, Leaping Fish, Whirlpool, Paddle Steamer, Coral Queens, Drummers"
  expect summary_of(all[0], eleven)
    == "11:11, Leaping Fish tired -2, The parade ran 0:11 over its time -7, scores 91"
}

test "finishing exactly on the limit isn't late, and a second more is" {
  on_time = "Paddle Steamer, Drummers, Raindrops, Leaping Fish, Coral Queens, Whirlpool"
  expect summary_of(all[0], on_time) == "11:00, story -6, story -6, scores 88"

  late = "Paddle Steamer, Raindrops, Drummers, Leaping Fish, Whirlpool, Coral Queens"
  expect summary_of(all[0], late)
    == "11:01, The parade ran 0:01 over its time -6, gap -1, story -6, scores 87"
}

test "a flawless parade that's 49 seconds late is only second, on a tie" {
  order = "Flag Couple, Leaf Cutters, Pumpkin Porters, Pepper Jugglers, Drummers, Bean Pot, "
    + "Little Cooks, Sugar Aunts, Royal Anthill"
  expect summary_of(all[2], order) == "16:19, The parade ran 0:49 over its time -10, scores 90"

  league = season.standings(90)
  expect league[1].is_ours and league[2].school == "Mocidade do Cais Velho"
}

// When the drummers are in the bay and when the parade ends, each mark, and the score.
fn report_of(carnival: Carnival, order: Str, let_by: Size) -> List<Text> {
  parade = parade_of(carnival, order, let_by)
  drummers = school.drummers_place(parade.lineup) else panic("no drummers")
  card = score_parade(parade)
  pulls_in = parade.seconds.find_where(column => column.is_in_bay(drummers)) else panic("no stay")
  rejoins = pulls_in + parade.seconds.count(column => column.is_in_bay(drummers))
  times = "bay {clock(pulls_in)} to {clock(rejoins)}, ends {clock(parade.duration())}"
  ["{times}, scores {card.score()}"]
    + card.marks.map(mark => "{clock(mark.second)} -{mark.points} {mark.reason()}")
}

fn finishing_order(parade: Parade) -> Text {
  end = parade.seconds[parade.duration()]
  List
    .filled_by(parade.lineup.size, place => (-end.marchers[place].front, parade.lineup[place].name))
    .sorted()
    .map(((_, name)) => name)
    .join(", ")
}

test "letting one group by turns 85 into a win" {
  expect score_parade(parade_of(all[0], order_a)).score() == 85
  expect report_of(all[0], order_a, 1) == [
    "bay 2:35 to 3:14, ends 10:34, scores 99",
    "2:51 -1 Dona Célia saw 12 m between Paddle Steamer and Leaping Fish",
  ]
  expect finishing_order(parade_of(all[0], order_a, 1))
    .ends_with("Whirlpool, Drummers, Coral Queens")
}

test "the hole that the drummers leave is a gap between the groups on either side" {
  report = report_of(all[0], drummers_second, 3)
  expect report[0].ends_with("ends 10:26, scores 92")
  expect report[1..] == ["2:05 -8 Dona Célia saw 19 m between Raindrops and Paddle Steamer"]
}

test "leading drummers hand over the lead, and then nobody is tired" {
  order = "Drummers, Lamplighters, Full Moon, Fruit Sellers, Alley Cats, Sleepwalkers, "
    + "Flag Couple, Great Rooster"
  without = score_parade(parade_of(all[1], order))
  expect without.score() == 85 and without.marks.count(mark => mark.fault is :flat(_, _)) == 6

  report = report_of(all[1], order, 2)
  expect report.size == 2 and report[0] == "bay 3:16 to 5:10, ends 14:40, scores 99"
  expect report[1].ends_with("-1 Dona Iara saw 11 m between Fruit Sellers and Alley Cats")
  for second, column in parade_of(all[1], order, 2).seconds {
    expect (column.ahead_of(1) is none) == (second >= 3 * 60 + 16)
  }
}

test "one judge may mark two gaps ahead of one group" {
  card = score_parade(parade_of(all[1], two_gaps_order, 1))
  expect card.score() == 75
  expect card.marks.map(mark => "-{mark.points} {mark.reason()}") == [
    "-3 Dona Célia saw 14 m between Drummers and Alley Cats",
    "-10 Dona Célia saw 37 m between Fruit Sellers and Alley Cats",
    "-5 Seu Otávio saw 16 m between Full Moon and Fruit Sellers",
    "-7 The parade ran 0:19 over its time",
  ]
}

test "drummers who let everyone by finish last, and can make the parade late" {
  expect summary_of(all[1], order_b) == "14:37, , scores 100"
  expect report_of(all[1], order_b, 1)[0].ends_with("ends 14:45, scores 100")

  report = report_of(all[1], order_b, 5)
  expect report[0].ends_with("ends 15:45, scores 92")
  expect report[1..] == ["15:45 -8 The parade ran 0:30 over its time"]
  parade = parade_of(all[1], order_b, 5)
  expect finishing_order(parade).ends_with("Drummers")
  expect parade.lineup[score_parade(parade).marks[0].place].name == "Drummers"
}
