// One attempt at a carnival: arrange the groups, rehearse, make a few changes, and so on until
// carnival night.
import ./judging { Scorecard, score_parade }
import ./parade { Parade, march }
import ./school { Carnival, Group }

pub const rehearsals = 3
pub const changes_allowed = 3

pub data Outing { parade: Parade, card: Scorecard }

pub type Season {
  pub readonly carnival: Carnival,
  pub readonly lineup: List<Group>,
  // The lineup before each change that has been made since the last outing.
  earlier_lineups: List<List<Group>> = [],
  // The rehearsals so far, and then carnival night. They're large, and the screen's state is copied
  // for every event, so they're shared.
  pub readonly outings: List<Frozen<Outing>> = [],
}
  // Every group parades exactly once, however they're moved and whatever is undone.
  claim is_permutation(@lineup, @carnival.groups)
  claim every lineup in @earlier_lineups { is_permutation(lineup, @carnival.groups) }

  // After a rehearsal there are three changes at most, and none after the fourth parade.
  claim @outings.size <= 4
  claim if @outings.size > 0 { @earlier_lineups.size <= 3 }
  claim if @outings.size == 4 { @earlier_lineups.size == 0 }

  // No change goes uncounted: undoing them all gives the order that last went out.
  claim if @outings.size > 0 {
    (@earlier_lineups.first() else @lineup) == @outings[@outings.size - 1].parade.lineup
  }

pub fn Season.new(carnival: Carnival) -> Season { Season { carnival, lineup: carnival.groups } }

pub fn Season.is_over(self) -> Bool { @outings.size > rehearsals }

// It's none before the first rehearsal, when changes are free.
pub fn Season.changes_left(self) -> Int? {
  if @outings.is_empty() { return none }
  if @is_over() { 0 } else { changes_allowed - @earlier_lineups.size }
}

pub fn Season.can_change(self) -> Bool {
  claim result == (@outings.size == 0 or (@outings.size < 4 and @earlier_lineups.size < 3))

  @changes_left() != 0
}

// Moves one group any distance, which is one change. Putting it back where it was costs nothing.
pub fn Season.move(edit self, from: Size, to: Size) {
  require from < @lineup.size and to < @lineup.size
  require @can_change()
  claim @lineup == moved(old @lineup, from, to)
  claim @earlier_lineups.size == (old @earlier_lineups).size + if from == to { 0 } else { 1 }

  if from == to { return }
  @earlier_lineups.push(@lineup)
  @lineup = moved(@lineup, from, to)
}

pub fn moved(lineup: [Group], from: Size, to: Size) -> List<Group> {
  require from < lineup.size and to < lineup.size
  claim is_permutation(result, lineup)

  // One group moves, and the others keep their order.
  claim result[to] == lineup[from]
  claim result[..to] + result[to + 1..] == lineup[..from] + lineup[from + 1..]

  var groups = copy lineup
  group = groups.remove(from)
  groups.insert(to, group)
  groups
}

// Takes back the latest change since the last outing, if there is one.
pub fn Season.undo(edit self) {
  if @earlier_lineups.pop() is some(lineup) { @lineup = lineup }
}

// Holds the next rehearsal, or after the last of them, carnival night.
pub fn Season.go_out(edit self) {
  require not @is_over()
  claim @outings.size == (old @outings).size + 1 and @earlier_lineups.size == 0

  parade = march(@lineup, @carnival.avenue)
  @outings.push(Frozen.of(Outing { card: score_parade(parade), parade }))
  @earlier_lineups.clear()
}

// Begins another year from the same lineup, with all of its rehearsals to come.
pub fn Season.start_again(edit self) {
  require @is_over()

  @outings.clear()
}

pub fn outing_name(index: Int) -> Text {
  if index < rehearsals { "Rehearsal {index + 1} of {rehearsals}" } else { "Carnival night" }
}

pub data Standing { school: Text, score: Int, is_ours: Bool = false }

// The best of them comes first.
const rivals: List<Standing> = [
  Standing { school: "Império da Ladeira", score: 95 },
  Standing { school: "Mocidade do Cais Velho", score: 90 },
  Standing { school: "Acadêmicos do Guarda-Chuva", score: 80 },
  Standing { school: "Estrela do Fim da Linha", score: 65 },
]

pub fn score_to_win() -> Int { rivals[0].score }

// The league table for our score on carnival night, best first. We win a tie.
pub fn standings(score: Int) -> List<Standing> {
  var league = copy rivals
  league.insert(0, Standing { school: school.name, score, is_ours: true })
  league.sorted_by(standing => -standing.score)
}
