// Bringing back the best order. The way back goes by the player's own moves and numbers, so the
// season counts them, and undoes them, like any others.
part of season

fn Outing.order(self) -> Order { Order { lineup: @parade.lineup, let_by: @parade.let_by } }

spec fn is_best(outings: [Frozen<Outing>], best: Int) -> Bool {
  0 <= best < outings.size and every index, other in outings {
    other.card.score() < outings[best].card.score()
      or (other.card.score() == outings[best].card.score() and index <= best)
  }
}

// Which of the recent outings has the highest score. Of equal scores, it's the latest.
pub fn Season.best_index(self) -> Size {
  require @has_paraded()
  claim is_best(@recent_outings(), result)

  outings = @recent_outings()
  var best: Size = 0
  for index, outing in outings {
    if outing.card.score() >= outings[best].card.score() { best = index }
  }

  best
}

// Takes back the changes since the last parade, and makes those that lead to the best order.
// Returns false, and changes nothing, if that would take more changes than a rehearsal allows.
pub fn Season.bring_back_best(edit self) -> Bool {
  require @has_paraded() and not @is_over()
  claim @outings == old @outings and @last_year == old @last_year
  claim if result { @recent_outings()[@best_index()].is_of(@order) } else { self == old self }

  // It always works while changes are free, and when undoing is all that it takes.
  claim if @outings.is_empty() { result }
  claim if @best_index() == @outings.size - 1 { result and @earlier_orders.is_empty() }

  goal = @recent_outings()[@best_index()].order()
  var draft = copy self
  while not draft.earlier_orders.is_empty() { draft.undo() }

  if draft.changes_left() is none {
    draft.reach_freely(goal)
  } else if not draft.reach_in_fewest(goal) {
    return false
  }

  self = draft
  true
}

// Fills the places from the front, for when changes are free.
fn Season.reach_freely(edit self, goal: Order) {
  proved require @outings.is_empty() and goal.lineup.size == @order.lineup.size
  claim @order == goal and @outings == old @outings and @last_year == old @last_year

  for place, group in goal.lineup {
    invariant @order.lineup[..place] == goal.lineup[..place]

    behind = @order.lineup[place..].find(group) else panic("every order has the same groups")
    @move(place + behind, place)
  }

  // allow(slow-guard): it looks through one lineup, for one key.
  @set_let_by(goal.let_by)
}

// Returns false, and changes nothing, if it would take more changes than a rehearsal allows.
fn Season.reach_in_fewest(edit self, goal: Order) -> Bool {
  claim @outings == old @outings and @last_year == old @last_year
  claim if result { @order == goal } else { self == old self }
  claim if old @order == goal { result and self == old self }

  for changes in 0..=changes_allowed {
    invariant self == old self and (changes == 0 or @order != goal)

    if @reach_within(goal, changes) { return true }
  }

  false
}

// A move may lower the number, which can save a change or cost one. So equally short ways to the
// same lineup aren't equally good, and this tries them all. Setting the number last is never worse.
fn Season.reach_within(edit self, goal: Order, changes: Size) -> Bool {
  claim @outings == old @outings and @last_year == old @last_year
  claim if result { @order == goal } else { self == old self }
  claim if old @order == goal { result and self == old self }

  if @order == goal { return true }
  if changes == 0 or moves_apart(@order.lineup, goal.lineup) > changes { return false }
  if @order.lineup == goal.lineup {
    @set_let_by(goal.let_by)
    return true
  }

  groups = @order.lineup.size
  for from in 0..groups {
    invariant self == old self

    for to in 0..groups {
      if from == to { continue }
      @move(from, to)
      if @reach_within(goal, changes - 1) { return true }
      @undo()
    }
  }

  false
}

// The fewest moves from one lineup to the other. The groups that stay put are the longest
// subsequence that the two have in common, and each of the others moves once.
fn moves_apart(lineup: [Group], goal: [Group]) -> Int {
  // For each length of the goal's front, how many of the groups so far can stay put in it.
  var staying = List.filled(goal.size + 1, 0)
  for group in lineup {
    before = copy staying
    for place, wanted in goal {
      staying[place + 1] = if group == wanted {
        before[place] + 1
      } else {
        max(before[place + 1], staying[place])
      }
    }
  }

  lineup.size - staying[goal.size]
}
