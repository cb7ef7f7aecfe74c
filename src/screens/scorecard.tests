import /src/carnivals
import /src/judging { Gap }
import /src/testing/orders { perfect_river }
import /src/testing/player { Player, down, enter, player_with, right, squeezed, up }

// What the smallest window shows of a scorecard that has just this fault.
fn lines_for(fault: Fault) -> List<Text> {
  var frame = Frame.new((80, 3))
  draw_marks(edit frame, [Mark { fault, points: 10, second: 0, place: 0 }], 0)
  frame.text().lines().map(line => copy line)
}

test "the scorecard gives the reason for every point that was lost" {
  var player = Player.new()
  _ = player.press(enter)
  screen = player.go_out()
  expect screen.contains("Rehearsal 1 of 3") and screen.contains("54 points")
  expect screen.contains("-12  The story runs backward: Coral Queens, then Raindrops")
  expect screen.contains("-2  Dona Célia saw 13 m between Paddle Steamer and Whirlpool")
  expect screen.contains("-3  Seu Otávio saw 13 m between Paddle Steamer and Whirlpool")
  expect screen.contains("-2  Dona Célia saw Coral Queens go by looking tired")
  expect screen.contains("-2  Seu Otávio saw Coral Queens go by looking tired")
  expect screen.contains("-25  The parade ran 3:15 over its time")
}

test "a scorecard that's longer than the screen scrolls, and cuts off no reason" {
  var player = Player.new()
  _ = player.press("{up}{up}{enter}{up}{up}{up} jjj ")
  for _ in 0..3 {
    _ = player.go_out()
    _ = player.press(enter)
  }

  _ = player.go_out()
  marks = copy player.app.plays[3].latest().card.marks
  expect marks.size > 15
  for mark in marks {
    expect player.screen().contains(mark.reason())
    _ = player.press(down)
  }
}

test "a perfect scorecard has no mark to choose or to show" {
  var player = player_with(0, perfect_river)
  card = player.go_out()
  expect card.contains("The judges found nothing to mark.")
  expect player.press("{down} {up} ") == card
}

test "r replays the parade from its start, and spends no rehearsal" {
  var player = Player.new()
  start = player.press(enter + "g")
  card = player.press(right + enter)
  expect player.press("r") == start
  expect player.press(enter) == card
}

test "any mark that a carnival could give fits in 80 columns, and so does its advice" {
  carnival = carnivals.all[each(0..carnivals.all.size)]
  var faults: List<Fault> = [:late(59 * 60)]
  for judge in carnival.avenue.judges {
    for ahead in carnival.groups {
      faults.push(:tired(judge.name, ahead.name))
      for behind in carnival.groups.filter(group => group.name != ahead.name) {
        faults.push(:story(ahead.name, behind.name))
        faults.push(:gap(Gap {
          judge: judge.name,
          ahead: ahead.name,
          ahead_place: 0,
          behind: behind.name,
          meters: 999,
        }))
      }
    }
  }

  for fault in faults {
    lines = lines_for(fault)
    expect lines[0].trim().ends_with(Mark { fault, points: 10, second: 0, place: 0 }.reason())
    expect lines[2].trim() == heading_of(fault).advice
  }
}

test "each place in the standings has its own verdict, which fits in 80 columns" {
  for rank, score in [95, 90, 80, 65, -100] {
    var frame = Frame.new((80, 7))
    draw_standings(edit frame, score)
    lines = frame.text().lines()
    expect lines[0].trim() == verdict(rank)
    expect lines[0].contains(["Champions", "Runners-up", "Third", "Fourth", "Last"][rank])
    expect squeezed(lines[rank + 1]) == "{rank + 1}. Unidos do Vaga-Lume {score}"
  }
}
