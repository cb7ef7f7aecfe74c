import /src/carnivals
import /src/parade { Activity }

test "every picture is as wide as its group is long, and fits on the street with its tag" {
  activity = each(Activity.all)
  energy = each(0, 10_000)
  is_upbeat = each(false, true)
  for group in carnivals.all.flat_map(carnival => carnival.groups) {
    length = group.kind.length
    rows = sprite(group, Marcher { front: 0, length, activity, energy }, is_upbeat)
    expect 4 <= rows.size <= 5 and rows.all(row => row.char_count() * cell == length)
    expect 0 < group.look.tag.char_count() * cell <= length
  }
}
