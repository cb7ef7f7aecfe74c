test "a carnival has one set of drummers, and no two groups with the same name" {
  groups = all[each(0..all.size)].groups
  expect groups.count(group => group.kind is :drummers) == 1
  expect Set.of(groups.map(group => group.name)).size == groups.size
}

test "each chapter is told by some group, and no group tells any other" {
  carnival = all[each(0..all.size)]
  var told = carnival.groups.filter_map(group => group.chapter).sorted()
  told.dedup()
  expect told.size == carnival.chapters.size and told.last() == carnival.chapters.size
}

test "the judges sit along the avenue, in order" {
  avenue = all[each(0..all.size)].avenue
  positions = avenue.judges.map(judge => judge.position)
  expect positions.is_sorted() and positions.all(position => 0 < position < avenue.length)
}
