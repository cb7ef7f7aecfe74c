import ./testing/samples { avenue, drummers, wing }

test "the focus goes through every group, and then to none" {
  var playback = Playback {}
  for expected in [some(0), some(1), none, some(0)] {
    playback.follow_by(1, parade.line_up([wing("A"), wing("B")]))
    expect playback.focus == expected
  }
}

test "once the drummers have rejoined, the focus finds them where they are" {
  shown = parade.march([drummers(), wing("A"), wing("B")], avenue(), let_by: 1)
  var playback = Playback {}
  for expected in [some(1), some(0), some(2), none] {
    playback.follow_by(1, shown.seconds[shown.duration()])
    expect playback.focus == expected
  }
}
