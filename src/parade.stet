// Marches a lineup down the avenue, a second at a time, and keeps every second for the judges and
// the screen. A group's place is its index in the lineup, so place 0 starts in the lead.
import ./school { Avenue, Group, longest_pause }

part bay, gaps, proofs/ending, proofs/bay_rules

// The gap that groups like to keep, and the smallest that they can be squeezed into.
const usual_gap = 400
const tightest_gap = 100

// The pace at which a group shuffles up behind one that has stopped.
const shuffle = 15

// How far the drums carry, from the nearest drummer to the nearest dancer.
pub const earshot = 3000
pub const full_energy = 10_000
const recovery_each_second = 10

// Beyond earshot, each stretch of this length costs a dancer their costume's strain every second.
const fading_distance = 600

pub type Energy = Int where 0 <= it <= full_energy

pub type Activity = marching | hurrying | holding_back | held_up | performing

pub data Marcher {
  // Measured from the starting line, so it's negative until the group has entered.
  front: Int,
  length: Size,
  energy: Energy = full_energy,
  activity: Activity = :marching,
  performances: Size = 0,
  pause_left: Size = 0,
}

pub fn Marcher.back(self) -> Int { @front - @length }
pub fn Marcher.middle(self) -> Int { @front - @length / 2 }

// Where everyone is at one second. There's no detour if the drummers skip the bay.
pub type Column { pub readonly marchers: List<Marcher>, detour: Detour? }
  claim if @detour is some(detour) { detour.drummers < detour.last_by < @marchers.size }
  claim is_spaced(@marchers, @detour)

// Each group on the avenue is wholly behind all of those before it, by a meter at least.
spec fn is_spaced(marchers: [Marcher], detour: Detour?) -> Bool {
  every ahead in 0..marchers.size {
    every behind in 0..marchers.size {
      if goes_before(detour, ahead, behind) {
        marchers[behind].front + 100 <= marchers[ahead].front - marchers[ahead].length
      }
    }
  }
}

// Both are on the avenue, and the first comes somewhere before the second.
spec fn goes_before(detour: Detour?, ahead: Int, behind: Int) -> Bool {
  some(Detour { drummers, last_by, stage }) = detour else return ahead < behind
  match stage {
    :coming => ahead < behind
    :playing => ahead < behind and ahead != drummers and behind != drummers
    :rejoined if ahead == drummers => last_by < behind
    :rejoined if behind == drummers => ahead <= last_by
    :rejoined => ahead < behind
  }
}

// The column has the lineup's groups, in its order and at their full lengths.
pub spec fn Column.is_of(self, lineup: [Group]) -> Bool {
  @marchers.size == lineup.size
    and every place in 0..lineup.size { @marchers[place].length == lineup[place].kind.length }
}

pub spec fn Column.is_hindmost(self, place: Int) -> Bool {
  @is_on_avenue(place) and every marcher in @marchers { @marchers[place].front <= marcher.front }
}

spec fn Column.is_on_avenue(self, place: Int) -> Bool {
  0 <= place < @marchers.size and not @is_in_bay(place)
}

spec fn Column.is_no_farther_than(self, later: Column) -> Bool {
  @marchers.size == later.marchers.size
    and every place in 0..@marchers.size { @marchers[place].front <= later.marchers[place].front }
}

// The group at `source` is drummers, and some of it is within 30 meters of the group at `place`.
spec fn Column.hears(self, lineup: [Group], place: Int, source: Int) -> Bool {
  (listener, drummers) = (@marchers[place], @marchers[source])
  lineup[source].kind is :drummers
    and drummers.front - drummers.length - 3000 <= listener.front
    and listener.front - listener.length - 3000 <= drummers.front
}

// Dancers who have entered the avenue lose energy in a second when they can't hear the drums, and
// get some back in a second when they can. Nobody else's energy changes.
spec fn Column.tires_fairly(self, lineup: [Group], place: Int, later: Energy) -> Bool {
  if not (0 <= place < lineup.size == @marchers.size) { return false }

  energy = @marchers[place].energy
  can_tire = lineup[place].kind is :wing | :performers
    and @marchers[place].front > 0
    and any group in lineup { group.kind is :drummers }
  if not can_tire {
    later == energy
  } else if any source in 0..lineup.size { @hears(lineup, place, source) } {
    later > energy or later == 10_000
  } else {
    later < energy or later == 0
  }
}

// No two groups on the avenue are ever within a meter, even if they aren't neighbors.
pub proof fn nobody_overlaps(column: Column, lineup: [Group], a: Size, b: Size) {
  require column.is_of(lineup) and a != b and column.is_on_avenue(a) and column.is_on_avenue(b)
  claim column.marchers[b].front + 100 <= column.marchers[a].front - lineup[a].kind.length
    or column.marchers[a].front + 100 <= column.marchers[b].front - lineup[b].kind.length
}

// How far the group at `place` is from the nearest drummers, or none if the lineup has none.
pub fn Column.distance_to_drums(self, lineup: [Group], place: Int) -> Int? {
  claim if @is_of(lineup) and 0 <= place < lineup.size {
    (result is not none) == lineup.any(group => group.kind is :drummers)
      and (result is some(distance) and distance <= 3000)
        == any source in 0..lineup.size { @hears(lineup, place, source) }
  }

  listener = @marchers[place]
  var nearest: Int? = none
  for source, marcher in @marchers {
    if lineup[source].kind is not :drummers { continue }
    distance = max(max(marcher.back() - listener.front, listener.back() - marcher.front), 0)
    nearest = min(distance, nearest else distance)
  }

  nearest
}

// Only `march` makes one, so the judges and the screen can rely on these claims.
pub type Parade {
  pub readonly lineup: List<Group>,
  // How many groups the drummers let by.
  pub readonly let_by: Size,
  pub readonly avenue: Avenue,
  pub readonly seconds: List<Column>,
}
  claim every column in @seconds { column.is_of(@lineup) }
  claim @let_by <= school.groups_behind_drummers(@lineup)

  // The drummers go through the stages of their detour in turn, and skip none.
  claim every column in @seconds { column.keeps_to_plan(@lineup, @let_by, @avenue) }
  claim @seconds.size > 0 and @seconds[0].stages_done() == 0
  claim every second in 1..@seconds.size {
    0 <= @seconds[second].stages_done() - @seconds[second - 1].stages_done() <= 1
  }

  // The clock stops at the first second when everyone is over the finish line.
  claim every second, column in @seconds {
    (second == @seconds.size - 1)
      == every marcher in column.marchers { marcher.front - marcher.length >= @avenue.length }
  }

pub fn Parade.duration(self) -> Int { @seconds.size - 1 }

// The second at which the middle of the group at `place` reaches a position on the avenue.
pub fn Parade.arrival(self, place: Size, position: Int) -> Size {
  proved require place < @lineup.size and position <= @avenue.length

  // Every group does get there. Only the arithmetic is left to its guards.
  claim never panics except [Marcher.middle]

  @seconds.find_where(column => column.marchers[place].middle() >= position)
    else panic("every group goes the whole length of the avenue")
}

// With no ports, this can't read a clock or roll a die: its arguments alone decide the parade.
pub fn march(lineup: [Group], avenue: Avenue, let_by: Size = 0) -> Parade uses nothing {
  require let_by <= school.groups_behind_drummers(lineup)
  claim result.lineup == lineup and result.let_by == let_by and result.avenue == avenue

  // Every parade ends. proofs/ending.stet says why.
  claim terminates

  // Nobody walks backward.
  claim every second in 1..result.seconds.size {
    result.seconds[second - 1].is_no_farther_than(result.seconds[second])
  }

  // Everyone starts fresh, and only dancers who are far from the drums tire.
  claim every marcher in result.seconds[0].marchers { marcher.energy == 10_000 }
  claim every second in 1..result.seconds.size {
    every place, marcher in result.seconds[second].marchers {
      result.seconds[second - 1].tires_fairly(lineup, place, marcher.energy)
    }
  }

  var seconds = List<Column>(), column = line_up(lineup, let_by)
  while column.marchers.any(marcher => marcher.back() < avenue.length) {
    // Everyone is where the detour's stage says, which the drummers need in order to rejoin safely.
    invariant column.keeps_to_plan(lineup, let_by, avenue)
    decreases column.work_left(lineup, avenue)

    next = column.after_a_second(lineup, avenue)
    proof work_is_done(column, next, lineup, avenue)
    seconds.push(column)
    column = next
  }

  seconds.push(column)
  Parade { lineup, let_by, avenue, seconds }
}

// The column as it waits behind the starting line.
pub fn line_up(lineup: [Group], let_by: Size = 0) -> Column {
  require let_by <= school.groups_behind_drummers(lineup)
  claim result.is_of(lineup) and result.stages_done() == 0
  claim every avenue: Avenue { result.keeps_to_plan(lineup, let_by, avenue) }
  claim every marcher in result.marchers { marcher.energy == 10_000 }

  var marchers = List<Marcher>()
  for group in lineup {
    invariant every marcher in marchers { marcher.front <= 0 }

    front = if marchers.last() is some(ahead) { ahead.back() - usual_gap } else { 0 }
    marchers.push(Marcher { front, length: group.kind.length })
  }

  Column { marchers, detour: plan_detour(lineup, let_by) }
}

// Groups move from the front to the back, so each one sees the room that has just been made for it.
fn Column.after_a_second(self, lineup: [Group], avenue: Avenue) -> Column {
  proved require @is_of(lineup) and @keeps_to_plan(lineup, @let_by(), avenue)
  claim result.keeps_to_plan(lineup, @let_by(), avenue)
  claim 0 <= result.stages_done() - @stages_done() <= 1
  claim result.is_of(lineup) and @is_no_farther_than(result)
  claim every place, marcher in result.marchers { @tires_fairly(lineup, place, marcher.energy) }
  claim every place in 0..@marchers.size {
    @keeps_going(place, result.marchers[place], lineup, avenue)
  }

  var marchers = copy @marchers
  for rank in 0..@marchers.size {
    invariant marchers.size == @marchers.size and is_spaced(marchers, @detour)
    invariant every place in 0..marchers.size {
      if @rank_of(place) < rank {
        @has_stepped(place, marchers[place], lineup, avenue)
      } else {
        marchers[place] == @marchers[place]
      }
    }

    place = @place_at(rank)
    room = @ahead_of(place).map(ahead => marchers[ahead].back() - @marchers[place].front)
    marchers[place] = @next_marcher(place, room, lineup, avenue)
  }

  detour = @detour.map(detour => Detour { ..detour, stage: detour.next_stage(marchers, avenue) })
  Column { marchers, detour }
}

// The group at `place`, a second later. `room` is the distance to the group ahead, which has moved.
fn Column.next_marcher(self, place: Size, room: Int?, lineup: [Group], avenue: Avenue) -> Marcher {
  proved require place < lineup.size
  proved require @is_of(lineup) and @keeps_to_plan(lineup, @let_by(), avenue)
  proved require if room is some(gap) {
    gap >= 100 and if @has_room(place) { gap > usual_gap }
  }

  claim @has_stepped(place, result, lineup, avenue)
  claim if room is some(gap) { result.front <= @marchers[place].front + gap - 100 }

  (group, marcher) = (lineup[place], @marchers[place])
  var step = choose_step(group, marcher.energy, room, @gap_to_share(place))
  if @stop_line(place, avenue) is some(line) { step = step.at_most(line - marcher.front) }
  energy = marcher.next_energy(group, @distance_to_drums(lineup, place))
  Marcher { ..marcher.stepped(group, step, avenue), energy }
}

spec fn Column.has_stepped(
  self,
  place: Int,
  later: Marcher,
  lineup: [Group],
  avenue: Avenue,
) -> Bool {
  0 <= place < @marchers.size
    and later.length == @marchers[place].length
    and later.front >= @marchers[place].front
    and @minds_the_bay(place, later.front, avenue)
    and @tires_fairly(lineup, place, later.energy)
    and @keeps_going(place, later, lineup, avenue)
}

// Only dancers tire, and only once they've entered the avenue.
fn Marcher.next_energy(self, group: Group, distance_to_drums: Int?) -> Energy {
  if not group.kind.is_dancing or @front <= 0 { return @energy }
  distance = distance_to_drums else return @energy
  if distance <= earshot { return min(@energy + recovery_each_second, full_energy) }
  max(@energy - (distance - earshot).ceil_div(fading_distance) * group.weight.strain, 0)
}

// A group with no energy left still makes four fifths of its pace, so no parade grinds to a halt.
fn tired_pace(fresh_pace: Int, energy: Energy) -> Int {
  fresh_pace * (4 * full_energy + energy) / (5 * full_energy)
}

data Step { stride: Size, activity: Activity }

fn Step.at_most(self, stride: Size) -> Step {
  if @stride <= stride { return self }
  Step { stride, activity: if stride <= shuffle { :held_up } else { :marching } }
}

// `room` is the distance to the group ahead, or none for the leader, who sets the pace.
fn choose_step(group: Group, energy: Energy, room: Int?, gap_behind: Int) -> Step {
  claim if room is some(gap) and gap >= tightest_gap { result.stride <= gap - tightest_gap }

  // Only a group that's close behind another, or is sharing a gap, ever stands still.
  claim if (room is none or room is some(gap) and gap > usual_gap) and gap_behind <= usual_gap {
    result.stride > 0
  }

  stroll = tired_pace(group.weight.stroll, energy)
  hurry = tired_pace(group.weight.hurry, energy)
  gap = room else return Step { stride: stroll, activity: :marching }

  // Dancers keep midway between their neighbors, which shares one wide gap among several small
  // ones. Floats and drummers don't look back.
  is_sharing = group.kind.is_dancing and gap_behind > usual_gap
  wanted = if is_sharing { gap - gap_behind } else { max(gap - usual_gap, shuffle) }
  stride = max(min(min(wanted, hurry), gap - tightest_gap), 0)
  activity: Activity = match stride {
    _ if stride == hurry => :hurrying
    _ if is_sharing and gap > usual_gap and stride < stroll * 3 / 4 => :holding_back
    _ if stride <= shuffle => :held_up
    else => :marching
  }

  Step { stride, activity }
}

// Takes the step, unless the group is performing, or comes level with a judge partway through it.
fn Marcher.stepped(self, group: Group, step: Step, avenue: Avenue) -> Marcher {
  claim result.length == @length and @front <= result.front <= @front + step.stride

  if @pause_left > 0 {
    return Marcher { ..self, pause_left: @pause_left - 1, activity: :performing }
  }

  moved = Marcher { ..self, front: @front + step.stride, activity: step.activity }
  judge = avenue.judges.get(@performances) else return moved
  if group.pause == 0 or moved.middle() < judge.position { return moved }

  Marcher {
    ..moved,
    front: @front + max(judge.position - @middle(), 0),
    performances: @performances + 1,
    pause_left: group.pause,
  }
}
