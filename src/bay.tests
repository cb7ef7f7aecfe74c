import ./carnivals
import ./judging { score_parade }
import ./testing/orders { drummers_second, order_a, order_b, parade_of, two_gaps_order }
import ./testing/reports { report_of }
import ./testing/samples { Plan, avenue, drummers, float, wing }

fn Parade.seconds_in_bay(self, place: Size) -> List<Int> {
  List
    .filled_by(@seconds.size, second => Int(second))
    .filter(second => @seconds[second].is_in_bay(place))
}

fn finishing_order(parade: Parade) -> Text {
  end = parade.seconds[parade.duration()]
  List
    .filled_by(parade.lineup.size, place => (-end.marchers[place].front, parade.lineup[place].name))
    .sorted()
    .map(((_, name)) => name)
    .join(", ")
}

test "leading drummers stop exactly level with the bay, and the next group sets the pace" {
  parade = march([drummers(), wing("A", :heavy)], avenue(), let_by: 1)

  // 162 steps of 54 cm leave them 52 cm short.
  stay = parade.seconds_in_bay(0)
  expect stay[0] == 163
  expect stay.all(second => parade.seconds[second].marchers[0].front == 8800)
  for second in 164..parade.seconds.size {
    expect parade.seconds[second].marchers[1].front
      == parade.seconds[second - 1].marchers[1].front + 45
  }
}

test "the next group waits a meter short of the bay, and the last to go by leaves it there" {
  parade = march([float("A"), drummers(), wing("B"), wing("C")], avenue(), let_by: 1)
  stay = parade.seconds_in_bay(1).map(second => parade.seconds[second])
  expect stay.all(column => column.marchers[2].activity is not :holding_back)

  [.., last] = stay else panic("they never pulled in")
  expect last.marchers[3].front == 6900 and last.marchers[3].activity is :held_up
  expect last.ahead_of(2) == 0 and last.ahead_of(3) == 2 and last.ahead_of(1) is none
}

test "the clock waits for drummers who let everyone by" {
  parade = march([drummers(), wing("A")], Avenue { ..avenue(), bay_start: 13_200 }, let_by: 1)
  end = parade.seconds[parade.duration()]
  expect end.ahead_of(0) == 1 and 15_000 <= end.marchers[0].back() < 15_085
}

test "letting one group by turns 85 into a win" {
  expect score_parade(parade_of(carnivals.all[0], order_a)).score() == 85

  parade = parade_of(carnivals.all[0], order_a, 1)
  expect report_of(parade) == [
    "bay 2:35 to 3:14, ends 10:34, scores 99",
    "2:51 -1 Dona Célia saw 12 m between Paddle Steamer and Leaping Fish",
  ]
  expect finishing_order(parade).ends_with("Whirlpool, Drummers, Coral Queens")
}

test "the hole that the drummers leave is a gap between the groups on either side" {
  expect report_of(parade_of(carnivals.all[0], drummers_second, 3)) == [
    "bay 1:22 to 3:04, ends 10:26, scores 92",
    "2:05 -8 Dona Célia saw 19 m between Raindrops and Paddle Steamer",
  ]
}

test "leading drummers hand over the lead, and then nobody is tired" {
  order = "Drummers, Lamplighters, Full Moon, Fruit Sellers, Alley Cats, Sleepwalkers, "
    + "Flag Couple, Great Rooster"
  without = score_parade(parade_of(carnivals.all[1], order))
  expect without.score() == 85 and without.marks.count(mark => mark.fault is :tired(_, _)) == 6

  parade = parade_of(carnivals.all[1], order, 2)
  expect report_of(parade) == [
    "bay 3:16 to 5:10, ends 14:40, scores 99",
    "11:14 -1 Dona Iara saw 11 m between Fruit Sellers and Alley Cats",
  ]
  for second, column in parade.seconds {
    expect (column.ahead_of(1) is none) == (second >= 3 * 60 + 16)
  }
}

test "one judge may mark two gaps ahead of one group" {
  expect report_of(parade_of(carnivals.all[1], two_gaps_order, 1)) == [
    "bay 5:14 to 6:07, ends 15:34, scores 75",
    "5:12 -3 Dona Célia saw 14 m between Drummers and Alley Cats",
    "5:14 -10 Dona Célia saw 37 m between Fruit Sellers and Alley Cats",
    "5:40 -5 Seu Otávio saw 16 m between Full Moon and Fruit Sellers",
    "15:34 -7 The parade ran 0:19 over its time",
  ]
}

test "drummers who let everyone by finish last, and can make the parade late" {
  expect report_of(parade_of(carnivals.all[1], order_b)) == ["ends 14:37, scores 100"]
  expect report_of(parade_of(carnivals.all[1], order_b, 1))
    == ["bay 4:39 to 5:29, ends 14:45, scores 100"]

  parade = parade_of(carnivals.all[1], order_b, 5)
  expect report_of(parade)
    == ["bay 4:39 to 8:03, ends 15:45, scores 92", "15:45 -8 The parade ran 0:30 over its time"]
  expect finishing_order(parade).ends_with("Drummers")
  expect parade.lineup[score_parade(parade).marks[0].place].name == "Drummers"
}

// The bay as its rules describe it, with none of the code in bay.stet or gaps.stet. `file` has the
// places of those on the avenue from first to last, and the drummers are taken out of it and put
// back. Returns everyone's front, and the file, for each second.
fn march_by_the_book(lineup: [Group], on: Avenue, let_by: Size) -> List<(List<Int>, List<Size>)> {
  drums = lineup.find_where(group => group.kind is :drummers) else panic("no drummers")
  last_by = drums + let_by
  var now = copy line_up(lineup).marchers, file = List.filled_by(lineup.size, place => Size(place))
  var wants_bay = let_by > 0, seconds = List<(List<Int>, List<Size>)>()
  seconds.push((now.map(it => it.front), file))
  while now.any(marcher => marcher.back() < on.length) {
    before = copy now
    is_in_bay = not file.has(drums)
    for at, place in file {
      (group, me) = (lineup[place], before[place])
      room = if at == 0 { none } else { some(now[file[at - 1]].back() - me.front) }
      looks_back = at + 1 < file.size and not (is_in_bay and place == last_by)
      gap_behind = if looks_back { me.back() - before[file[at + 1]].front } else { 0 }
      var step = choose_step(group, me.energy, room, gap_behind)
      if wants_bay and place == drums { step.stride = min(step.stride, on.bay_start - me.back()) }
      if is_in_bay and place == last_by + 1 {
        step.stride = min(step.stride, on.bay_start - 100 - me.front)
      }

      distances = List
        .filled_by(lineup.size, source => Size(source))
        .filter(source => lineup[source].kind is :drummers)
        .map(source => max(before[source].back() - me.front, me.back() - before[source].front))
      now[place] = me.stepped(group, step, on)
      now[place].energy = me.next_energy(group, distances.min())
    }

    if wants_bay and now[drums].back() == on.bay_start {
      _ = file.remove(drums)
      wants_bay = false
    } else if is_in_bay and now[last_by].back() >= on.bay_start + 1900 {
      file.insert(last_by, drums)
    }

    seconds.push((now.map(it => it.front), file))
  }

  seconds
}

test "any lineup goes through any bay as the rules say, and keeps a meter apart" (plan: Plan) {
  parade = plan.march()
  expected = march_by_the_book(parade.lineup, parade.avenue, parade.let_by)
  expect parade.seconds.size == expected.size
  for second, column in parade.seconds {
    (fronts, file) = expected[second]
    expect column.marchers.map(marcher => marcher.front) == fronts
    for place in 0..fronts.size { expect column.is_in_bay(place) == not file.has(place) }
    expect column.ahead_of(file[0]) is none
    for at in 1..file.size {
      expect column.ahead_of(file[at]) == file[at - 1]
      expect column.gap_between(file[at - 1], file[at]) >= 100
    }
  }
}
