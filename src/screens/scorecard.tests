import /src/carnivals
import /src/judging { Gap }
import /src/testing/player { squeezed }

// What the smallest window shows of a scorecard that has just this fault.
fn lines_for(fault: Fault) -> List<Text> {
  var frame = Frame.new((80, 3))
  draw_marks(edit frame, [Mark { fault, points: 10, second: 0, place: 0 }], 0)
  frame.text().lines().map(line => copy line)
}

test "any mark that a carnival could give fits in 80 columns, and so does its advice" {
  carnival = carnivals.all[each(0..carnivals.all.size)]
  var faults: List<Fault> = [:late(59 * 60)]
  for judge in carnival.avenue.judges {
    for ahead in carnival.groups {
      faults.push(:flat(judge.name, ahead.name))
      for behind in carnival.groups.filter(group => group.name != ahead.name) {
        faults.push(:story(ahead.name, behind.name))
        faults.push(:gap(Gap {
          judge: judge.name,
          ahead: ahead.name,
          ahead_place: 0,
          behind: behind.name,
          meters: 999,
        }))
      }
    }
  }

  for fault in faults {
    lines = lines_for(fault)
    expect lines[0].trim().ends_with(Mark { fault, points: 10, second: 0, place: 0 }.reason())
    expect lines[2].trim() == heading_of(fault).advice
  }
}

test "each place in the standings has its own verdict, which fits in 80 columns" {
  for rank, score in [95, 90, 80, 65, -100] {
    var frame = Frame.new((80, 7))
    draw_standings(edit frame, score)
    lines = frame.text().lines()
    expect lines[0].trim() == verdict(rank)
    expect lines[0].contains(["Champions", "Runners-up", "Third", "Fourth", "Last"][rank])
    expect squeezed(lines[rank + 1]) == "{rank + 1}. Unidos do Vaga-Lume {score}"
  }
}
