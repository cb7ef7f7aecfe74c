// One attempt at a carnival: arrange the groups, rehearse, make a few changes, and so on until
// carnival night.
import ./judging { Scorecard, score_parade }
import ./parade { Parade, march }
import ./school { Avenue, Carnival, Group }

pub const rehearsals = 3
pub const changes_allowed = 3

pub type Outing { pub readonly parade: Parade, pub readonly card: Scorecard }
  // The parade is the one that its order gives, and the scorecard is that parade's own.
  claim @parade == march(@parade.lineup, @parade.avenue)
  claim @card == score_parade(@parade)

  // One that's late or out of sequence loses more than a champion can spare.
  claim if is_late_or_out_of_sequence(@parade) { @card.marks.sum(mark => mark.points) > 5 }

spec fn is_late_or_out_of_sequence(parade: Parade) -> Bool {
  parade.seconds.size - 1 > parade.avenue.time_limit
    or not judging.is_in_sequence(parade.lineup, parade.lineup.size)
}

fn Outing.new(lineup: [Group], avenue: Avenue) -> Outing {
  claim result.parade.lineup == lineup and result.parade.avenue == avenue

  parade = march(lineup, avenue)
  Outing { card: score_parade(parade), parade }
}

pub type Season {
  pub readonly carnival: Carnival,
  pub readonly lineup: List<Group>,
  // The lineup before each change that has been made since the last outing.
  earlier_lineups: List<List<Group>> = [],
  // The rehearsals so far, and then carnival night. They're large, and the screen's state is copied
  // for every event, so they're shared.
  pub readonly outings: List<Frozen<Outing>> = [],
  // The outings of the year before, which are kept until this year's first rehearsal.
  pub readonly last_year: List<Frozen<Outing>> = [],
}
  // Every group parades exactly once, however they're moved and whatever is undone.
  claim is_permutation(@lineup, @carnival.groups)
  claim every lineup in @earlier_lineups { is_permutation(lineup, @carnival.groups) }

  // Every outing took all of this carnival's groups down this carnival's avenue.
  claim every outing in @outings {
    is_permutation(outing.parade.lineup, @carnival.groups)
      and outing.parade.avenue == @carnival.avenue
  }

  // Last year is kept whole, and only until this year's first rehearsal.
  claim @last_year.is_empty() or (@last_year.size == 4 and @outings.is_empty())

  // After a rehearsal there are three changes at most, and none after the fourth parade.
  claim @outings.size <= 4
  claim if @outings.size > 0 { @earlier_lineups.size <= 3 }
  claim if @outings.size == 4 { @earlier_lineups.size == 0 }

  // No change goes uncounted: undoing them all gives the order that last went out.
  claim if @outings.size > 0 {
    (@earlier_lineups.first() else @lineup) == @outings[@outings.size - 1].parade.lineup
  }

  // Each change that's counted moved just one group.
  claim every change, before in @earlier_lineups {
    is_one_move_apart(before, @earlier_lineups.get(change + 1) else @lineup)
  }

  // The groups, the judges and the time limit never change.
  claim every method { @carnival == old @carnival }

// But for one group, they're in the same order.
spec fn is_one_move_apart(before: [Group], after: [Group]) -> Bool {
  any from in 0..before.size {
    any to in 0..after.size {
      before[..from] + before[from + 1..] == after[..to] + after[to + 1..]
    }
  }
}

// The same order gives the same parade and the same marks, whatever came before it.
pub proof fn same_order_same_outing(a: Season, b: Season, first: Size, second: Size) {
  require a.carnival == b.carnival and first < a.outings.size and second < b.outings.size
  require a.outings[first].parade.lineup == b.outings[second].parade.lineup
  claim a.outings[first].parade == b.outings[second].parade
  claim a.outings[first].card == b.outings[second].card
}

pub fn Season.new(carnival: Carnival) -> Season { Season { carnival, lineup: carnival.groups } }

// The outings of the latest year that has had any. The last of them is the latest parade.
pub fn Season.recent_outings(self) -> [Frozen<Outing>] {
  claim result == @last_year + @outings

  if @outings.is_empty() { @last_year } else { @outings }
}

pub fn Season.has_paraded(self) -> Bool { not @recent_outings().is_empty() }

// This stays true into the new year, until its first rehearsal.
pub fn Season.is_latest_carnival_night(self) -> Bool { @recent_outings().size > rehearsals }

pub fn Season.is_over(self) -> Bool {
  claim result == (@outings.size == 4)

  @outings.size > rehearsals
}

// It's none before the first rehearsal, when changes are free.
pub fn Season.changes_left(self) -> Int? {
  claim (result is none) == (@outings.size == 0)
  claim if result is some(left) {
    left == if @outings.size == 4 { 0 } else { 3 - @earlier_lineups.size }
  }

  if @outings.is_empty() { return none }
  if @is_over() { 0 } else { changes_allowed - @earlier_lineups.size }
}

pub fn Season.can_change(self) -> Bool {
  claim result == (@outings.size == 0 or (@outings.size < 4 and @earlier_lineups.size < 3))

  @changes_left() != 0
}

// Moves one group any distance, which is one change. Putting it back where it was costs nothing.
pub fn Season.move(edit self, from: Size, to: Size) {
  require from < @lineup.size and to < @lineup.size
  require @can_change()
  claim @lineup == moved(old @lineup, from, to) and @outings == old @outings
  claim @last_year == old @last_year
  claim @earlier_lineups
    == if from == to { old @earlier_lineups } else { old @earlier_lineups + [old @lineup] }

  if from == to { return }
  @earlier_lineups.push(@lineup)
  @lineup = moved(@lineup, from, to)
}

pub fn moved(lineup: [Group], from: Size, to: Size) -> List<Group> {
  require from < lineup.size and to < lineup.size
  claim is_permutation(result, lineup)

  // One group moves, and the others keep their order.
  claim result[to] == lineup[from]
  claim result[..to] + result[to + 1..] == lineup[..from] + lineup[from + 1..]

  var groups = copy lineup
  group = groups.remove(from)
  groups.insert(to, group)
  groups
}

// Takes back the latest change since the last outing, if there is one.
pub fn Season.undo(edit self) {
  claim @outings == old @outings and @last_year == old @last_year
  claim if (old @earlier_lineups).is_empty() {
    @earlier_lineups.is_empty() and @lineup == old @lineup
  } else {
    @earlier_lineups + [@lineup] == old @earlier_lineups
  }

  if @earlier_lineups.pop() is some(lineup) { @lineup = lineup }
}

// Holds the next rehearsal, or after the last of them, carnival night.
pub fn Season.go_out(edit self) {
  require not @is_over()
  claim @outings.size == (old @outings).size + 1 and @earlier_lineups.size == 0

  // The lineup goes out as it stands, and the earlier outings stay as they were.
  claim @outings[@outings.size - 1].parade.lineup == old @lineup and @lineup == old @lineup
  claim @outings[..@outings.size - 1] == old @outings

  @outings.push(Frozen.of(Outing(@lineup, @carnival.avenue)))
  @earlier_lineups.clear()
  @last_year.clear()
}

// Begins another year from the same lineup, with all of its rehearsals to come.
pub fn Season.start_again(edit self) {
  require @is_over()
  claim @outings.is_empty() and @lineup == old @lineup

  // No result is lost.
  claim @last_year == old @outings

  @last_year = replace(edit @outings, [])
}

pub fn outing_name(index: Int) -> Text {
  if index < rehearsals { "Rehearsal {index + 1} of {rehearsals}" } else { "Carnival night" }
}

pub data Standing { school: Text, score: Int, is_ours: Bool = false }

// The best of them comes first.
const rivals: List<Standing> = [
  Standing { school: "Império da Ladeira", score: 95 },
  Standing { school: "Mocidade do Cais Velho", score: 90 },
  Standing { school: "Acadêmicos do Guarda-Chuva", score: 80 },
  Standing { school: "Estrela do Fim da Linha", score: 65 },
]

pub fn score_to_win() -> Int { rivals[0].score }

// The league table for our score on carnival night, best first. We win a tie.
pub fn standings(score: Int) -> List<Standing> {
  claim result.size == 5 and result[0].is_ours == (score >= 95)

  var league = copy rivals
  league.insert(0, Standing { school: school.name, score, is_ours: true })
  league.sorted_by(standing => -standing.score)
}

// A parade that's late, or that tells its story out of sequence, never wins.
pub proof fn only_on_time_and_in_sequence_wins(outing: Outing) {
  require is_late_or_out_of_sequence(outing.parade)
  claim outing.card.score() < score_to_win()
  claim not standings(outing.card.score())[0].is_ours
}
