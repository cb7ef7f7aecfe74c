import ./school { Judge }
import ./testing/samples {
  Plan, Sketches, avenue, avenue_of_two_judges, drummers, float, lineup_of, performers, wing,
}

fn Parade.widest_gap_before(self, place: Int) -> Int {
  @seconds.map(column => column.gap_between(place - 1, place)).max()
    else panic("a parade has a first second")
}

test "a parade lasts until its last group is over the line, and heavy costumes take longer" {
  // The avenue and the wing come to 162 meters.
  expect march([wing("A", :light)], avenue()).duration() == 300
  expect march([wing("A", :medium)], avenue()).duration() == 324
  expect march([wing("A", :heavy)], avenue()).duration() == 360
}

test "a column with nothing to stop for keeps its spacing" {
  parade = march([wing("A"), float("B"), wing("C")], avenue())
  expect parade.seconds.all(
    column => column.gap_between(0, 1) == 400 and column.gap_between(1, 2) == 400
  )
}

test "performers stop level with each judge for their whole pause" {
  parade = march([performers("A", 20)], avenue_of_two_judges())
  stops = parade.seconds.map(column => column.marchers[0]).filter(it => it.activity is :performing)
  expect stops.map(it => it.middle()) == List.filled(20, 5000) + List.filled(20, 11_000)
}

test "the groups behind a performance bunch up" {
  parade = march([performers("A", 60), wing("B")], avenue())
  expect parade.seconds.map(column => column.gap_between(0, 1)).min() == 100
}

test "a float rolls away from a performance, but dancers share the gap" {
  behind_float = march([wing("A"), float("B"), performers("C", 30)], avenue())
  expect behind_float.widest_gap_before(1) == 400
  expect behind_float.widest_gap_before(2) / 100 == 20  // 4 meters, and 30 seconds at 54 cm

  behind_wing = march([wing("A"), wing("B"), performers("C", 30)], avenue())
  expect behind_wing.widest_gap_before(1) / 100 == 12
  expect behind_wing.widest_gap_before(2) / 100 == 12
}

test "performers share a gap as other dancers do, and drummers don't" {
  expect choose_step(performers("A", 10), full_energy, 1000, 990).stride == 10
  expect choose_step(drummers(), full_energy, 1000, 990).stride == 85
}

// The next step of a fresh wing in light costumes, which strolls at 54 and hurries at 85.
fn step_with(room: Int?, gap_behind: Int) -> (Int, Activity) {
  step = choose_step(wing("A"), full_energy, room, gap_behind)
  (step.stride, step.activity)
}

test step_with {
  none, 5000 => (54, :marching)  // The leader never waits.
  454, 400   => (54, :marching)
  1000, 400  => (85, :hurrying)
  400, 400   => (15, :held_up)
  105, 400   => (5, :held_up)
  100, 400   => (0, :held_up)
  1000, 1000 => (0, :holding_back)
  1039, 1000 => (39, :holding_back)
  1040, 1000 => (40, :marching)
}

test "dancers with no energy left make four fifths of their pace" {
  expect choose_step(wing("A", :medium), 0, none, 0).stride == 40
  expect choose_step(wing("A", :medium), 0, 1000, 0).stride == 56
}

test "performers whose step ends just level with a judge lose no more time than others" {
  // Their middle starts 5 meters behind the line, so a hundred steps bring it to 49 meters.
  judges = [Judge { name: "Ana", position: each(4899, 4900), tolerance: 10 }]
  parade = march([performers("A", 20)], Avenue { ..avenue(), judges })
  expect parade.seconds.find_where(column => column.marchers[0].activity is :performing) == 101
}

test "a heavy group is slower than a light one to catch up after a performance" {
  light = march([wing("A"), performers("B", 30), float("C", :light)], avenue())
  heavy = march([wing("A"), performers("B", 30), float("C", :heavy)], avenue())
  expect light.widest_gap_before(2) == 400 and heavy.widest_gap_before(2) > 700
}

fn final_energies(lineup: [Group]) -> List<Int> {
  parade = march(lineup, avenue())
  parade.seconds[parade.duration()].marchers.map(marcher => Int(marcher.energy))
}

test "dancers tire beyond earshot of the drums, and the farther the faster" {
  energies = final_energies([drummers(), wing("A"), wing("B"), wing("C"), wing("D")])
  expect energies[..3] == [full_energy; 3]
  expect full_energy > energies[3] > energies[4]
}

test "the drums carry forward too, and floats never tire" {
  energies = final_energies([wing("A"), float("B"), float("C"), float("D"), wing("E"), drummers()])
  expect energies[0] < full_energy and energies[1..] == [full_energy; 5]
}

test "a heavy costume tires faster, and dancers recover when they hear the drums again" {
  marcher = Marcher { front: 1, length: 1200, energy: 5000 }
  expect marcher.next_energy(wing("A", :light), earshot + 1) == 4998
  expect marcher.next_energy(wing("A", :heavy), earshot + 1) == 4996
  expect marcher.next_energy(wing("A", :heavy), earshot) == 5010
}

test "a tired leader slows the whole parade" {
  near = march([wing("A"), drummers(), float("B"), float("C")], avenue())
  far = march([wing("A"), float("B"), float("C"), drummers()], avenue())
  expect near.duration() < far.duration()
}

test "any lineup gets to the end with no overlap, backward step or jump" (sketches: Sketches) {
  parade = march(lineup_of(sketches), avenue_of_two_judges())
  for second, column in parade.seconds {
    for place, marcher in column.marchers {
      expect column.marchers[..place].all(ahead => marcher.front < ahead.back())
      if second > 0 {
        stride = marcher.front - parade.seconds[second - 1].marchers[place].front
        expect 0 <= stride <= parade.lineup[place].weight.hurry
      }
    }
  }

  for place, marcher in parade.seconds[parade.duration()].marchers {
    expect marcher.back() >= 15_000
    expect marcher.performances == if parade.lineup[place].kind is :performers { 2 } else { 0 }
  }
}

test "the same order gives the same parade" (sketches: Sketches) {
  expect march(lineup_of(sketches), avenue()) == march(lineup_of(sketches), avenue())
}

fn Parade.seconds_in_bay(self, place: Size) -> List<Int> {
  List
    .filled_by(@seconds.size, second => Int(second))
    .filter(second => @seconds[second].is_in_bay(place))
}

test "leading drummers stop exactly level with the bay, and the next group sets the pace" {
  parade = march([drummers(), wing("A", :heavy)], avenue(), let_by: 1)

  // 162 steps of 54 cm leave them 52 cm short.
  stay = parade.seconds_in_bay(0)
  expect stay[0] == 163
  expect stay.all(second => parade.seconds[second].marchers[0].front == 8800)
  for second in 164..parade.seconds.size {
    expect parade.seconds[second].marchers[1].front
      == parade.seconds[second - 1].marchers[1].front + 45
  }
}

test "the next group waits a meter short of the bay, and the last to go by leaves it there" {
  parade = march([float("A"), drummers(), wing("B"), wing("C")], avenue(), let_by: 1)
  stay = parade.seconds_in_bay(1).map(second => parade.seconds[second])
  expect stay.all(column => column.marchers[2].activity is not :holding_back)

  [.., last] = stay else panic("they never pulled in")
  expect last.marchers[3].front == 6900 and last.marchers[3].activity is :held_up
  expect last.ahead_of(2) == 0 and last.ahead_of(3) == 2 and last.ahead_of(1) is none
}

test "the clock waits for drummers who let everyone by" {
  parade = march([drummers(), wing("A")], Avenue { ..avenue(), bay_start: 13_200 }, let_by: 1)
  end = parade.seconds[parade.duration()]
  expect end.ahead_of(0) == 1 and 15_000 <= end.marchers[0].back() < 15_085
}

test "the drums carry from the bay" {
  lineup = [drummers(), float("A"), float("B"), wing("C", :heavy)]
  parade = march(lineup, avenue(), let_by: 3)
  expect parade.seconds.any(column => column.marchers[3].energy < full_energy)
  expect parade.seconds[parade.duration()].marchers[3].energy == full_energy
  expect final_energies(lineup)[3] < full_energy
}

// The bay as its rules describe it, with none of the code in bay.stet. `file` has the places of
// those on the avenue from first to last, and the drummers are taken out of it and put back.
// Returns everyone's front, and the file, for each second.
fn march_by_the_book(lineup: [Group], on: Avenue, let_by: Size) -> List<(List<Int>, List<Size>)> {
  drums = lineup.find_where(group => group.kind is :drummers) else panic("no drummers")
  last_by = drums + let_by
  var now = copy line_up(lineup).marchers, file = List.filled_by(lineup.size, place => Size(place))
  var wants_bay = let_by > 0, seconds = List<(List<Int>, List<Size>)>()
  seconds.push((now.map(it => it.front), file))
  while now.any(marcher => marcher.back() < on.length) {
    before = copy now
    is_in_bay = not file.has(drums)
    for at, place in file {
      (group, me) = (lineup[place], before[place])
      room = if at == 0 { none } else { some(now[file[at - 1]].back() - me.front) }
      looks_back = at + 1 < file.size and not (is_in_bay and place == last_by)
      gap_behind = if looks_back { me.back() - before[file[at + 1]].front } else { 0 }
      var step = choose_step(group, me.energy, room, gap_behind)
      if wants_bay and place == drums { step.stride = min(step.stride, on.bay_start - me.back()) }
      if is_in_bay and place == last_by + 1 {
        step.stride = min(step.stride, on.bay_start - 100 - me.front)
      }

      distances = List
        .filled_by(lineup.size, source => Size(source))
        .filter(source => lineup[source].kind is :drummers)
        .map(source => max(before[source].back() - me.front, me.back() - before[source].front))
      now[place] = me.stepped(group, step, on)
      now[place].energy = me.next_energy(group, distances.min())
    }

    if wants_bay and now[drums].back() == on.bay_start {
      _ = file.remove(drums)
      wants_bay = false
    } else if is_in_bay and now[last_by].back() >= on.bay_start + 1900 {
      file.insert(last_by, drums)
    }

    seconds.push((now.map(it => it.front), file))
  }

  seconds
}

test "any lineup goes through any bay as the rules say, and keeps a meter apart" (plan: Plan) {
  parade = plan.march()
  expected = march_by_the_book(parade.lineup, parade.avenue, parade.let_by)
  expect parade.seconds.size == expected.size
  for second, column in parade.seconds {
    (fronts, file) = expected[second]
    expect column.marchers.map(marcher => marcher.front) == fronts
    for place in 0..fronts.size { expect column.is_in_bay(place) == not file.has(place) }
    expect column.ahead_of(file[0]) is none
    for at in 1..file.size {
      expect column.ahead_of(file[at]) == file[at - 1]
      expect column.gap_between(file[at - 1], file[at]) >= 100
    }
  }
}
