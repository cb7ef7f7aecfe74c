import ./parade { march }
import ./samples { Sketches, avenue, avenue_of_two_judges, float, lineup_of, performers, wing }
import ./school { Avenue, Group }

// Each mark as its points and its reason.
fn marks_for(lineup: [Group], on: Avenue) -> List<Text> {
  score_parade(march(lineup, on)).marks.map(mark => "{mark.points} {mark.reason()}")
}

test "an unbroken parade is perfect" {
  card = score_parade(march([wing("A"), float("B")], avenue()))
  expect card.marks.is_empty() and card.score() == 100
}

test "each judge who sees a gap names its groups, and takes a point for each meter too many" {
  lineup = [float("Boat"), performers("Couple", 15)]
  expect marks_for(lineup, avenue_of_two_judges())
    == ["2 Ana saw 12 m between Boat and Couple", "4 Beto saw 12 m between Boat and Couple"]
  expect score_parade(march(lineup, avenue_of_two_judges())).score() == 94
}

test "a gap at a judge's limit is free, and no gap costs more than ten points" {
  expect marks_for([float("A"), performers("B", 12)], avenue()).is_empty()
  expect marks_for([float("A"), performers("B", 13)], avenue())
    == ["1 Ana saw 11 m between A and B"]
  expect marks_for([float("A"), performers("B", 60)], avenue())
    == ["10 Ana saw 36 m between A and B"]
}

test "a gap that opens where no judge can see it is free" {
  // The gap opens at 55 meters, and has closed long before 120.
  parade = march([float("A"), performers("B", 30)], avenue())
  expect gap_mark(parade, Judge { name: "Near", position: 4000, tolerance: 10 }, 1) is not none
  expect gap_mark(parade, Judge { name: "Early", position: 3900, tolerance: 10 }, 1) is none
  expect gap_mark(parade, Judge { name: "Late", position: 12_000, tolerance: 10 }, 1) is none
}

// Walks each judge's 30 meters of avenue a meter at a time, looking for empty road.
fn gaps_by_looking(parade: Parade) -> Map<(Text, Text, Text), Int> {
  var widest = Map<(Text, Text, Text), Int>()
  for column in parade.seconds {
    for place in 1..parade.lineup.size {
      from = column.marchers[place].front
      to = column.marchers[place - 1].front - parade.lineup[place - 1].kind.length
      for judge in parade.avenue.judges {
        if to - from < (judge.tolerance + 1) * 100 { continue }
        for step in -15..=15 {
          if not (from <= judge.position + step * 100 <= to) { continue }
          key = (judge.name, parade.lineup[place - 1].name, parade.lineup[place].name)
          widest[key] = max(widest.get(key) else 0, (to - from) / 100)
        }
      }
    }
  }

  widest
}

test "the gaps that are marked are just those that a judge could see" (sketches: Sketches) {
  parade = march(lineup_of(sketches), avenue_of_two_judges())
  var marked = Map<(Text, Text, Text), Int>()
  for mark in score_parade(parade).marks {
    :gap(gap) = mark.fault else continue
    expect not marked.has((gap.judge, gap.ahead, gap.behind))
    expect parade.seconds[mark.second].gap_before(mark.place) / 100 == gap.meters
    marked[(gap.judge, gap.ahead, gap.behind)] = gap.meters
  }

  expect marked == gaps_by_looking(parade)
}
