// The same order always parades and scores the same, however the player came to it.
part of season

// The same order and number give the same parade and the same marks, whatever came before it.
pub proof fn same_order_same_outing(a: Season, b: Season, first: Size, second: Size) {
  require a.carnival == b.carnival and first < a.outings.size and second < b.outings.size
  require a.outings[first].parade.lineup == b.outings[second].parade.lineup
  require a.outings[first].parade.let_by == b.outings[second].parade.let_by
  claim a.outings[first].parade == b.outings[second].parade
  claim a.outings[first].card == b.outings[second].card
}

// An order that's brought back parades just as it did before, and so scores the same.
//
// The game never calls this. It exists to be proved: it acts out pressing r and then g, and its
// claim is that the comparison at the end always holds. A `proof fn` can't change a season, so it
// isn't one.
pub fn best_parades_the_same_again(take current: Season) -> Bool {
  require current.has_paraded() and not current.is_over()
  claim result

  best = current.recent_outings()[current.best_index()]
  if not current.bring_back_best() { return true }
  current.go_out()
  again = current.outings[current.outings.size - 1]
  again.parade == best.parade and again.card == best.card
}
