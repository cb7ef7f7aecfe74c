import /src/carnivals

// Every tenth second of a carnival's starting order, with the parade that it's from.
fn each_moment(check: fn(Parade, Size)) {
  carnival = carnivals.all[each(0..carnivals.all.size)]
  shown = parade.march(carnival.groups, carnival.avenue)
  for second in 0..shown.seconds.size by 10 { check(shown, second) }
}

// The window is wide enough for the whole avenue, wherever the camera is.
fn street_at(shown: Parade, second: Size) -> Text {
  var frame = Frame.new((500, parade_rows))
  draw_parade(edit frame, shown, second, none)
  frame.text()
}

test "each judge objects while they see too wide a gap, and otherwise says what they allow" {
  each_moment((shown, second) => {
    column = shown.seconds[second]
    var remarks = copy street_at(shown, second).lines()[1]
    for judge in shown.avenue.judges {
      objects = any place in 1..shown.lineup.size { judging.sees_fault(column, judge, place) }
      remark = if objects { " A gap! " } else { " allows {judge.tolerance} m " }
      expect remarks.contains(remark)
      remarks = copy (remarks.cut_text(remark).1 else "")
    }
  })
}

test "dancers droop under half of their energy, and their bars show what's left" {
  each_moment((shown, second) => {
    street = street_at(shown, second)
    var bars = List<Text>(), drooping = 0
    for place, marcher in reverse shown.seconds[second].marchers {
      if shown.lineup[place].kind is not :wing | :performers { continue }
      cells = marcher.length / 200
      filled = (cells * marcher.energy).ceil_div(10_000)
      bars.push("━".repeat(filled) + "·".repeat(cells - filled))
      if marcher.energy < 5000 and marcher.activity is not :performing { drooping += 1 }
    }

    expect street.lines()[9].chars.filter(char => char is '━' | '·') == bars.join("").char_list()
    expect street.count(".o..o.") + street.count(".o.o.") == drooping
  })
}

test "the map shows each group where it is" {
  each_moment((shown, second) => {
    // A cell to each meter, inside the two ends.
    meters = shown.avenue.length / 100
    var frame = Frame.new((meters + 2, map_rows))
    draw_map(edit frame, shown, second)
    cells = frame.text().lines()[1].char_list()
    for at in 0..meters {
      is_taken = shown.seconds[second].marchers.any(it => it.back() <= 100 * at + 50 <= it.front)
      expect (cells[1 + at] == '■') == is_taken
    }
  })
}
