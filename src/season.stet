// One attempt at a carnival: arrange the groups, rehearse, make a few changes, and so on until
// carnival night.
import ./judging { Scorecard, score_parade }
import ./parade { Parade, march }
import ./school { Avenue, Carnival, Group }

part way_back, proofs/same_again

pub const rehearsals = 3
pub const changes_allowed = 3

// All that the player decides: the lineup, and how many groups the drummers let by in the bay.
pub data Order { lineup: List<Group>, let_by: Size = 0 }
  where let_by <= school.groups_behind_drummers(lineup), "they can only let by those behind them"

// If the move leaves too few groups behind the drummers, the number is lowered to fit.
pub fn Order.with_move(self, from: Size, to: Size) -> Order {
  require from < @lineup.size and to < @lineup.size
  claim result.lineup == moved(@lineup, from, to)
  claim result.let_by == min(@let_by, school.groups_behind_drummers(result.lineup))

  lineup = moved(@lineup, from, to)
  Order { lineup, let_by: min(@let_by, school.groups_behind_drummers(lineup)) }
}

// The groups from first to last, once the drummers have rejoined.
pub fn Order.after_rejoining(self) -> List<Group> {
  drummers = school.drummers_place(@lineup) else return @lineup
  moved(@lineup, drummers, drummers + @let_by)
}

pub type Outing { pub readonly parade: Parade, pub readonly card: Scorecard }
  // The parade is the one that its order gives, and the scorecard is that parade's own.
  claim @parade == march(@parade.lineup, @parade.avenue, @parade.let_by)
  claim @card == score_parade(@parade)

  // One that's late or out of sequence loses more than a champion can spare.
  claim if is_late_or_out_of_sequence(@parade) { @card.marks.sum(mark => mark.points) > 5 }

pub spec fn is_late_or_out_of_sequence(parade: Parade) -> Bool {
  parade.seconds.size - 1 > parade.avenue.time_limit
    or not judging.is_in_sequence(parade.lineup, parade.lineup.size)
}

spec fn Outing.is_of(self, order: Order) -> Bool {
  @parade.lineup == order.lineup and @parade.let_by == order.let_by
}

fn Outing.new(order: Order, avenue: Avenue) -> Outing {
  claim result.is_of(order) and result.parade.avenue == avenue

  parade = march(order.lineup, avenue, order.let_by)
  Outing { card: score_parade(parade), parade }
}

pub type Occasion = rehearsal(number: Int) | carnival_night

// What a year's outing is, by how many came before it.
pub fn Occasion.at(index: Int) -> Occasion {
  if index < rehearsals { :rehearsal(index + 1) } else { :carnival_night }
}

pub fn Occasion.title(self) -> Text {
  match self {
    :rehearsal(number) => "Rehearsal {number} of {rehearsals}"
    :carnival_night => "Carnival night"
  }
}

pub type Season {
  pub readonly carnival: Carnival,
  pub readonly order: Order,
  // The order before each change that has been made since the last outing.
  earlier_orders: List<Order> = [],
  // The rehearsals so far, and then carnival night. They're large, and the screen's state is copied
  // for every event, so they're shared.
  pub readonly outings: List<Frozen<Outing>> = [],
  // The outings of the year before, which are kept until this year's first rehearsal.
  pub readonly last_year: List<Frozen<Outing>> = [],
}
  // Every group parades exactly once, however they're moved and whatever is undone.
  claim is_permutation(@order.lineup, @carnival.groups)
  claim every order in @earlier_orders { is_permutation(order.lineup, @carnival.groups) }

  // Every outing took all of this carnival's groups down this carnival's avenue.
  claim every outing in @outings {
    is_permutation(outing.parade.lineup, @carnival.groups)
      and outing.parade.avenue == @carnival.avenue
  }
  claim every outing in @last_year {
    is_permutation(outing.parade.lineup, @carnival.groups)
      and outing.parade.avenue == @carnival.avenue
  }

  // Last year is kept whole, and only until this year's first rehearsal.
  claim @last_year.is_empty() or (@last_year.size == 4 and @outings.is_empty())

  // After a rehearsal there are three changes at most, and none after the fourth parade.
  claim @outings.size <= 4
  claim if @outings.size > 0 { @earlier_orders.size <= 3 }
  claim if @outings.size == 4 { @earlier_orders.size == 0 }

  // No change goes uncounted: undoing them all gives the order that last went out.
  claim if @outings.size > 0 {
    @outings[@outings.size - 1].is_of(@earlier_orders.first() else @order)
  }

  // Each change that's counted moved just one group, or set just the number.
  claim every change, before in @earlier_orders {
    is_one_change_apart(before, @earlier_orders.get(change + 1) else @order)
  }

  // The groups, the judges and the time limit never change.
  claim every method { @carnival == old @carnival }

spec fn is_one_change_apart(before: Order, after: Order) -> Bool {
  after.lineup == before.lineup and after.let_by != before.let_by
    or is_one_move_apart(before.lineup, after.lineup)
      and after.let_by == min(before.let_by, school.groups_behind_drummers(after.lineup))
}

// But for one group, they're in the same order.
spec fn is_one_move_apart(before: [Group], after: [Group]) -> Bool {
  any from in 0..before.size {
    any to in 0..after.size {
      before[..from] + before[from + 1..] == after[..to] + after[to + 1..]
    }
  }
}

pub fn Season.new(carnival: Carnival) -> Season {
  Season { carnival, order: Order { lineup: carnival.groups } }
}

// The outings of the latest year that has had any. The last of them is the latest parade.
pub fn Season.recent_outings(self) -> [Frozen<Outing>] {
  claim result == @last_year + @outings

  if @outings.is_empty() { @last_year } else { @outings }
}

pub fn Season.has_paraded(self) -> Bool { not @recent_outings().is_empty() }

pub fn Season.next_occasion(self) -> Occasion { Occasion.at(@outings.size) }

pub fn Season.latest_occasion(self) -> Occasion {
  require @has_paraded()

  Occasion.at(@recent_outings().size - 1)
}

// This stays true into the new year, until its first rehearsal.
pub fn Season.is_latest_carnival_night(self) -> Bool {
  @has_paraded() and @latest_occasion() is :carnival_night
}

pub fn Season.is_over(self) -> Bool {
  claim result == (@outings.size == 4)

  @outings.size > rehearsals
}

// It's none before the first rehearsal, when changes are free.
pub fn Season.changes_left(self) -> Int? {
  claim (result is none) == (@outings.size == 0)
  claim if result is some(left) {
    left == if @outings.size == 4 { 0 } else { 3 - @earlier_orders.size }
  }

  if @outings.is_empty() { return none }
  if @is_over() { 0 } else { changes_allowed - @earlier_orders.size }
}

pub fn Season.can_change(self) -> Bool {
  claim result == (@outings.size == 0 or (@outings.size < 4 and @earlier_orders.size < 3))

  @changes_left() != 0
}

// Moves one group any distance, which is one change. Putting it back where it was costs nothing.
pub fn Season.move(edit self, from: Size, to: Size) {
  require from < @order.lineup.size and to < @order.lineup.size
  require @can_change()
  claim @order == (old @order).with_move(from, to) and @outings == old @outings
  claim @last_year == old @last_year
  claim @earlier_orders
    == if from == to { old @earlier_orders } else { old @earlier_orders + [old @order] }

  if from == to { return }
  @earlier_orders.push(@order)
  @order = @order.with_move(from, to)
}

// A different number is one change, and the same number costs nothing.
pub fn Season.set_let_by(edit self, let_by: Size) {
  require let_by <= school.groups_behind_drummers(@order.lineup)
  require @can_change()
  claim @order.let_by == let_by and @order.lineup == old @order.lineup
  claim @outings == old @outings and @last_year == old @last_year
  claim @earlier_orders
    == if let_by == old @order.let_by {
      old @earlier_orders
    } else {
      old @earlier_orders + [old @order]
    }

  if let_by == @order.let_by { return }
  @earlier_orders.push(@order)
  @order.let_by = let_by
}

pub fn moved(lineup: [Group], from: Size, to: Size) -> List<Group> {
  require from < lineup.size and to < lineup.size
  claim is_permutation(result, lineup)

  // One group moves, and the others keep their order.
  claim result[to] == lineup[from]
  claim result[..to] + result[to + 1..] == lineup[..from] + lineup[from + 1..]

  var groups = copy lineup
  group = groups.remove(from)
  groups.insert(to, group)
  groups
}

// Takes back the latest change since the last outing, if there is one.
pub fn Season.undo(edit self) {
  claim @outings == old @outings and @last_year == old @last_year
  claim if (old @earlier_orders).is_empty() {
    @earlier_orders.is_empty() and @order == old @order
  } else {
    @earlier_orders + [@order] == old @earlier_orders
  }

  if @earlier_orders.pop() is some(order) { @order = order }
}

// Holds the next rehearsal, or after the last of them, carnival night.
pub fn Season.go_out(edit self) {
  require not @is_over()
  claim @outings.size == (old @outings).size + 1 and @earlier_orders.size == 0

  // The order goes out as it stands, and the earlier outings stay as they were.
  claim @outings[@outings.size - 1].is_of(old @order) and @order == old @order
  claim @outings[..@outings.size - 1] == old @outings

  @outings.push(Frozen.of(Outing(@order, @carnival.avenue)))
  @earlier_orders.clear()
  @last_year.clear()
}

// Begins another year from the same order, with all of its rehearsals to come.
pub fn Season.start_again(edit self) {
  require @is_over()
  claim @outings.is_empty() and @order == old @order

  // No result is lost.
  claim @last_year == old @outings

  @last_year = replace(edit @outings, [])
}
