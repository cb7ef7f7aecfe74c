import /src/carnivals
import /src/season

// Every tenth second of a carnival's starting order, with the parade that it's from. Then the same
// with the drummers moved to second place, and letting three groups by.
fn each_moment(check: fn(Parade, Size)) {
  carnival = carnivals.all[each(0..carnivals.all.size)]
  drummers = school.drummers_place(carnival.groups) else panic("no drummers")
  (place, let_by) = each((drummers, 0), (1, 3))
  shown = parade.march(season.moved(carnival.groups, drummers, place), carnival.avenue, let_by)
  for second in 0..shown.seconds.size by 10 { check(shown, second) }
}

// The window is wide enough for the whole avenue, wherever the camera is.
fn street_at(shown: Parade, second: Size) -> Text {
  var frame = Frame.new((500, parade_rows))
  draw_parade(edit frame, shown, second, none)
  frame.text()
}

test "each judge objects while they see too wide a gap, and otherwise says what they allow" {
  each_moment((shown, second) => {
    column = shown.seconds[second]
    var remarks = copy street_at(shown, second).lines()[1]
    for judge in shown.avenue.judges {
      objects = any place in 0..shown.lineup.size { judging.sees_fault(column, judge, place) }
      remark = if objects { " A gap! " } else { " allows {judge.tolerance} m " }
      expect remarks.contains(remark)
      remarks = copy (remarks.cut_text(remark).1 else "")
    }
  })
}

test "dancers droop under half of their energy, and their bars show what's left" {
  each_moment((shown, second) => {
    street = street_at(shown, second)
    var bars = List<Text>(), drooping = 0
    for place, marcher in reverse shown.seconds[second].marchers {
      if shown.lineup[place].kind is not :wing | :performers { continue }
      cells = marcher.length / 200
      filled = (cells * marcher.energy).ceil_div(10_000)
      bars.push("━".repeat(filled) + "·".repeat(cells - filled))
      if marcher.energy < 5000 and marcher.activity is not :performing { drooping += 1 }
    }

    expect street.lines()[9].chars.filter(char => char is '━' | '·') == bars.join("").char_list()
    expect street.count(".o..o.") + street.count(".o.o.") == drooping
  })
}

test "the map shows each group where it is" {
  each_moment((shown, second) => {
    // A cell to each meter, inside the two ends.
    meters = shown.avenue.length / 100
    var frame = Frame.new((meters + 2, map_rows))
    draw_map(edit frame, shown, second)
    lines = frame.text().lines().map(line => line.pad_end(meters + 2).char_list())
    column = shown.seconds[second]
    is_playing = any place in 0..shown.lineup.size { column.is_in_bay(place) }
    bay = shown.avenue.bay_start / 100
    for at in 0..meters {
      is_taken = any place, it in column.marchers {
        not column.is_in_bay(place) and it.back() <= 100 * at + 50 <= it.front
      }

      expect (lines[1][1 + at] == '■') == is_taken
      expect (lines[2][1 + at] == if is_playing { '♫' } else { '▁' }) == (bay <= at < bay + 18)
    }
  })
}

test "the street shows the bay, and the drummers either in it or on the avenue" {
  each_moment((shown, second) => {
    street = street_at(shown, second)
    lines = street.lines()
    is_playing = any place in 0..shown.lineup.size { shown.seconds[second].is_in_bay(place) }
    expect lines[rail_row].contains(if is_playing { "┘  Drums  └ bay" } else { "┘         └ bay" })
    expect lines[0].contains("♪") == is_playing
    expect lines[stand_rows + tag_row].contains("Drums") == not is_playing

    // A cell is two meters.
    start = lines[stand_rows + street_rows].cut_text("┴").0.char_count()
    expect lines[rail_row].cut_text("┘").0.char_count() + 1 == start + shown.avenue.bay_start / 200
  })
}
