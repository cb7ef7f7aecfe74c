import ./carnivals
import ./league
import ./parade { march }
import ./school { Avenue, Group }
import ./testing/orders { drummers_last, parade_of }
import ./testing/reports { marks_of, report_of }
import ./testing/samples {
  Plan, Sketches, avenue, avenue_of_two_judges, drummers, float, lineup_of, performers, wing,
}

fn marks_for(lineup: [Group], on: Avenue) -> List<Text> { marks_of(march(lineup, on)) }

test "an unbroken parade is perfect" {
  card = score_parade(march([wing("A"), float("B")], avenue()))
  expect card.marks.is_empty() and card.score() == 100
}

test "each judge who sees a gap names its groups, and takes a point for each meter too many" {
  lineup = [float("Boat"), performers("Couple", 15)]
  expect marks_for(lineup, avenue_of_two_judges()) == [
    "2:38 -2 Ana saw 12 m between Boat and Couple",
    "4:29 -4 Beto saw 12 m between Boat and Couple",
  ]
  expect score_parade(march(lineup, avenue_of_two_judges())).score() == 94
}

test "a gap at a judge's limit is free, and no gap costs more than ten points" {
  expect marks_for([float("A"), performers("B", 12)], avenue()).is_empty()
  expect marks_for([float("A"), performers("B", 13)], avenue())
    == ["2:36 -1 Ana saw 11 m between A and B"]
  expect marks_for([float("A"), performers("B", 60)], avenue())
    == ["3:22 -10 Ana saw 36 m between A and B"]
}

test "a gap that opens where no judge can see it is free" {
  // The gap opens at 55 meters, and has closed long before 120.
  parade = march([float("A"), performers("B", 30)], avenue())
  pair = Pair { ahead: 0, behind: 1 }
  expect gap_mark(parade, Judge { name: "Near", position: 4000, tolerance: 10 }, pair) is not none
  expect gap_mark(parade, Judge { name: "Early", position: 3900, tolerance: 10 }, pair) is none
  expect gap_mark(parade, Judge { name: "Late", position: 12_000, tolerance: 10 }, pair) is none
}

// Walks each judge's 30 meters of avenue a meter at a time, looking for empty road.
fn gaps_by_looking(parade: Parade) -> Map<(Text, Text, Text), Int> {
  var widest = Map<(Text, Text, Text), Int>()
  for column in parade.seconds {
    file = List
      .filled_by(parade.lineup.size, place => Size(place))
      .filter(place => not column.is_in_bay(place))
      .sorted_by(place => -column.marchers[place].front)
    for at in 1..file.size {
      (ahead, behind) = (file[at - 1], file[at])
      from = column.marchers[behind].front
      to = column.marchers[ahead].front - parade.lineup[ahead].kind.length
      for judge in parade.avenue.judges {
        if to - from < (judge.tolerance + 1) * 100 { continue }
        for step in -15..=15 {
          if not (from <= judge.position + step * 100 <= to) { continue }
          key = (judge.name, parade.lineup[ahead].name, parade.lineup[behind].name)
          widest[key] = max(widest.get(key) else 0, (to - from) / 100)
        }
      }
    }
  }

  widest
}

fn check_gap_marks(parade: Parade) {
  var marked = Map<(Text, Text, Text), Int>()
  for mark in score_parade(parade).marks {
    :gap(gap) = mark.fault else continue
    expect not marked.has((gap.judge, gap.ahead, gap.behind))
    expect parade.seconds[mark.second].gap_between(gap.ahead_place, mark.place) / 100 == gap.meters
    marked[(gap.judge, gap.ahead, gap.behind)] = gap.meters
  }

  expect marked == gaps_by_looking(parade)
}

test "the gaps that are marked are just those that a judge could see" (sketches: Sketches) {
  check_gap_marks(march(lineup_of(sketches), avenue_of_two_judges()))
}

test "with the bay, gaps are between those who are neighbors on the avenue then" (plan: Plan) {
  check_gap_marks(plan.march())
}

test "drummers in the bay don't fill the gap beside them, and aren't named in it" {
  lineup = [float("A"), drummers(), float("B")]
  parade = march(lineup, Avenue { ..avenue(), bay_start: 4000 }, let_by: 1)
  expect marks_of(parade) == ["2:29 -10 Ana saw 26 m between A and B"]
}

test "each judge marks dancers who have run out of energy by then" {
  lineup = [drummers(), float("A"), float("B"), float("C"), float("D"), wing("Tail", :heavy)]
  expect marks_for(lineup, avenue_of_two_judges()).filter(mark => mark.contains("tired"))
    == ["7:11 -2 Beto saw Tail go by looking tired"]
}

test "the story may repeat a chapter, and have other groups between its chapters" {
  lineup = [wing("A", chapter: 1), float("B"), wing("C", chapter: 1), wing("D", chapter: 3)]
  expect marks_for(lineup, avenue()).is_empty()
}

test "the story loses six points for each chapter that it goes back" {
  lineup = [wing("C", chapter: 3), float("X"), wing("A", chapter: 1), wing("B", chapter: 2)]
  expect marks_for(lineup, avenue()) == ["1:22 -12 The story runs backward: C, then A"]
}

test "the story is unmarked only if its chapters are in sequence" (sketches: Sketches) {
  lineup = lineup_of(sketches)
  is_marked = score_parade(march(lineup, avenue())).marks.any(mark => mark.fault is :story(_, _))
  expect is_marked == not lineup.filter_map(group => group.chapter).is_sorted()
}

test "one chapter back is enough to lose" {
  order = "Raindrops, Coral Queens, Whirlpool, Paddle Steamer, Drummers, Leaping Fish"
  expect report_of(parade_of(carnivals.all[0], order))
    == ["ends 10:47, scores 94", "1:10 -6 The story runs backward: Coral Queens, then Whirlpool"]
  expect league.standings(94)[1].is_ours
}

test "the second carnival opens with two steps back, of two chapters each" {
  card = score_parade(march(carnivals.all[1].groups, carnivals.all[1].avenue))
  expect card.marks.filter(mark => mark.fault is :story(_, _)).map(mark => mark.points) == [12, 12]
  expect card.score() == 52
}

// This parade takes 300 seconds.
fn marks_with_limit(time_limit: Size) -> List<Text> {
  marks_for([wing("A")], Avenue { ..avenue(), time_limit })
}

test "a late parade loses five points, plus one for each ten seconds or part of them" {
  expect marks_with_limit(300).is_empty()
  expect marks_with_limit(299) == ["5:00 -6 The parade ran 0:01 over its time"]
  expect marks_with_limit(290) == ["5:00 -6 The parade ran 0:10 over its time"]
  expect marks_with_limit(289) == ["5:00 -7 The parade ran 0:11 over its time"]
  expect marks_with_limit(280) == ["5:00 -7 The parade ran 0:20 over its time"]
  expect marks_with_limit(239) == ["5:00 -12 The parade ran 1:01 over its time"]
}

test "ten seconds late is enough to lose, and the eleventh costs another point" {
  expect report_of(parade_of(carnivals.all[0], drummers_last))
    == ["ends 11:10, scores 94", "11:10 -6 The parade ran 0:10 over its time"]

  eleven = "Raindrops, Leaping Fish, Whirlpool, Paddle Steamer, Coral Queens, Drummers"
  expect report_of(parade_of(carnivals.all[0], eleven)) == [
    "ends 11:11, scores 91",
    "6:00 -2 Seu Otávio saw Leaping Fish go by looking tired",
    "11:11 -7 The parade ran 0:11 over its time",
  ]
}

test "finishing exactly on the limit isn't late, and a second more is" {
  on_time = "Paddle Steamer, Drummers, Raindrops, Leaping Fish, Coral Queens, Whirlpool"
  expect report_of(parade_of(carnivals.all[0], on_time)) == [
    "ends 11:00, scores 88",
    "1:40 -6 The story runs backward: Paddle Steamer, then Raindrops",
    "3:14 -6 The story runs backward: Coral Queens, then Whirlpool",
  ]

  late = "Paddle Steamer, Raindrops, Drummers, Leaping Fish, Whirlpool, Coral Queens"
  expect report_of(parade_of(carnivals.all[0], late)) == [
    "ends 11:01, scores 87",
    "0:56 -6 The story runs backward: Paddle Steamer, then Raindrops",
    "8:30 -1 Seu Otávio saw 11 m between Leaping Fish and Whirlpool",
    "11:01 -6 The parade ran 0:01 over its time",
  ]
}

test "a flawless parade that's 49 seconds late is only second, on a tie" {
  order = "Flag Couple, Leaf Cutters, Pumpkin Porters, Pepper Jugglers, Drummers, Bean Pot, "
    + "Little Cooks, Sugar Aunts, Royal Anthill"
  expect report_of(parade_of(carnivals.all[2], order))
    == ["ends 16:19, scores 90", "16:19 -10 The parade ran 0:49 over its time"]

  standings = league.standings(90)
  expect standings[1].is_ours and standings[2].school == "Mocidade do Cais Velho"
}

test "every mark costs something, at a moment that can be replayed" (sketches: Sketches) {
  parade = march(lineup_of(sketches), Avenue { ..avenue_of_two_judges(), time_limit: 400 })
  marks = score_parade(parade).marks
  expect marks.map(mark => mark.second).is_sorted()
  for mark in marks {
    expect mark.points > 0 and mark.second <= parade.duration() and mark.place < sketches.size
  }
}
