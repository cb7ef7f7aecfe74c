import ./school { Judge }
import ./testing/samples {
  Sketches, avenue, avenue_of_two_judges, drummers, float, lineup_of, performers, wing,
}

fn Parade.widest_gap_before(self, place: Int) -> Int {
  @seconds.map(column => column.gap_between(place - 1, place)).max()
    else panic("a parade has a first second")
}

test "a parade lasts until its last group is over the line, and heavy costumes take longer" {
  // The avenue and the wing come to 162 meters.
  expect march([wing("A", :light)], avenue()).duration() == 300
  expect march([wing("A", :medium)], avenue()).duration() == 324
  expect march([wing("A", :heavy)], avenue()).duration() == 360
}

test "a column with nothing to stop for keeps its spacing" {
  parade = march([wing("A"), float("B"), wing("C")], avenue())
  expect parade.seconds.all(
    column => column.gap_between(0, 1) == 400 and column.gap_between(1, 2) == 400
  )
}

test "performers stop level with each judge for their whole pause" {
  parade = march([performers("A", 20)], avenue_of_two_judges())
  stops = parade.seconds.map(column => column.marchers[0]).filter(it => it.activity is :performing)
  expect stops.map(it => it.middle()) == List.filled(20, 5000) + List.filled(20, 11_000)
}

test "the groups behind a performance bunch up" {
  parade = march([performers("A", 60), wing("B")], avenue())
  expect parade.seconds.map(column => column.gap_between(0, 1)).min() == 100
}

test "a float rolls away from a performance, but dancers share the gap" {
  behind_float = march([wing("A"), float("B"), performers("C", 30)], avenue())
  expect behind_float.widest_gap_before(1) == 400
  expect behind_float.widest_gap_before(2) / 100 == 20  // 4 meters, and 30 seconds at 54 cm

  behind_wing = march([wing("A"), wing("B"), performers("C", 30)], avenue())
  expect behind_wing.widest_gap_before(1) / 100 == 12
  expect behind_wing.widest_gap_before(2) / 100 == 12
}

test "performers share a gap as other dancers do, and drummers don't" {
  expect choose_step(performers("A", 10), full_energy, 1000, 990).stride == 10
  expect choose_step(drummers(), full_energy, 1000, 990).stride == 85
}

// The next step of a fresh wing in light costumes, which strolls at 54 and hurries at 85.
fn step_with(room: Int?, gap_behind: Int) -> (Int, Activity) {
  step = choose_step(wing("A"), full_energy, room, gap_behind)
  (step.stride, step.activity)
}

test step_with {
  none, 5000 => (54, :marching)  // The leader never waits.
  454, 400   => (54, :marching)
  1000, 400  => (85, :hurrying)
  400, 400   => (15, :held_up)
  105, 400   => (5, :held_up)
  100, 400   => (0, :held_up)
  1000, 1000 => (0, :holding_back)
  1039, 1000 => (39, :holding_back)
  1040, 1000 => (40, :marching)
}

test "dancers with no energy left make four fifths of their pace" {
  expect choose_step(wing("A", :medium), 0, none, 0).stride == 40
  expect choose_step(wing("A", :medium), 0, 1000, 0).stride == 56
}

test "performers whose step ends just level with a judge lose no more time than others" {
  // Their middle starts 5 meters behind the line, so a hundred steps bring it to 49 meters.
  judges = [Judge { name: "Ana", position: each(4899, 4900), tolerance: 10 }]
  parade = march([performers("A", 20)], Avenue { ..avenue(), judges })
  expect parade.seconds.find_where(column => column.marchers[0].activity is :performing) == 101
}

test "a heavy group is slower than a light one to catch up after a performance" {
  light = march([wing("A"), performers("B", 30), float("C", :light)], avenue())
  heavy = march([wing("A"), performers("B", 30), float("C", :heavy)], avenue())
  expect light.widest_gap_before(2) == 400 and heavy.widest_gap_before(2) > 700
}

fn final_energies(lineup: [Group]) -> List<Int> {
  parade = march(lineup, avenue())
  parade.seconds[parade.duration()].marchers.map(marcher => Int(marcher.energy))
}

test "dancers tire beyond earshot of the drums, and the farther the faster" {
  energies = final_energies([drummers(), wing("A"), wing("B"), wing("C"), wing("D")])
  expect energies[..3] == [full_energy; 3]
  expect full_energy > energies[3] > energies[4]
}

test "the drums carry forward too, and floats never tire" {
  energies = final_energies([wing("A"), float("B"), float("C"), float("D"), wing("E"), drummers()])
  expect energies[0] < full_energy and energies[1..] == [full_energy; 5]
}

test "the drums carry from the bay" {
  lineup = [drummers(), float("A"), float("B"), wing("C", :heavy)]
  parade = march(lineup, avenue(), let_by: 3)
  expect parade.seconds.any(column => column.marchers[3].energy < full_energy)
  expect parade.seconds[parade.duration()].marchers[3].energy == full_energy
  expect final_energies(lineup)[3] < full_energy
}

test "a heavy costume tires faster, and dancers recover when they hear the drums again" {
  marcher = Marcher { front: 1, length: 1200, energy: 5000 }
  expect marcher.next_energy(wing("A", :light), earshot + 1) == 4998
  expect marcher.next_energy(wing("A", :heavy), earshot + 1) == 4996
  expect marcher.next_energy(wing("A", :heavy), earshot) == 5010
}

test "a tired leader slows the whole parade" {
  near = march([wing("A"), drummers(), float("B"), float("C")], avenue())
  far = march([wing("A"), float("B"), float("C"), drummers()], avenue())
  expect near.duration() < far.duration()
}

test "any lineup gets to the end with no overlap, backward step or jump" (sketches: Sketches) {
  parade = march(lineup_of(sketches), avenue_of_two_judges())
  for second, column in parade.seconds {
    for place, marcher in column.marchers {
      expect column.marchers[..place].all(ahead => marcher.front < ahead.back())
      if second > 0 {
        stride = marcher.front - parade.seconds[second - 1].marchers[place].front
        expect 0 <= stride <= parade.lineup[place].weight.hurry
      }
    }
  }

  for place, marcher in parade.seconds[parade.duration()].marchers {
    expect marcher.back() >= 15_000
    expect marcher.performances == if parade.lineup[place].kind is :performers { 2 } else { 0 }
  }
}

test "the same order gives the same parade" (sketches: Sketches) {
  expect march(lineup_of(sketches), avenue()) == march(lineup_of(sketches), avenue())
}
