test "we're placed by our score, and win a tie" {
  places =
    [100, 95, 94, 80, 64, -20].map(score => standings(score).find_where(it => it.is_ours) else 9)
  expect places == [0, 0, 1, 2, 4, 4]
}
