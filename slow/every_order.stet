// Marches and scores every order that a player can choose, with every number for the bay. That's 24
// million parades, and takes most of an hour on four cores, so the gate leaves it out:
//
//     stet build slow/every_order.stet -o tmp/every_order && tmp/every_order
import cores
import /src/carnivals
import /src/judging { score_parade }
import /src/league
import /src/parade { march }
import /src/school { Avenue, Group }

data Win { score: Int, let_by: Size }

// Tries each order that begins with `placed`, and returns those that win.
fn wins_from(placed: [Group], waiting: [Group], avenue: Avenue) -> List<Win> {
  var wins = List<Win>()
  if waiting.is_empty() {
    for let_by in 0..=school.groups_behind_drummers(placed) {
      parade = march(placed, avenue, let_by)
      if parade.duration() >= 30 * 60 { panic("too slow: {placed.map(it => it.name)}, {let_by}") }
      score = score_parade(parade).score()
      if score >= league.score_to_win() { wins.push(Win { score, let_by }) }
    }
  }

  for next, group in waiting {
    wins += wins_from(placed + [group], waiting[..next] + waiting[next + 1..], avenue)
  }

  wins
}

fn summary(wins: [Win]) -> Text {
  "{wins.size} win, {wins.count(it => it.score == 100)} perfectly"
}

fn main() {
  for carnival in carnivals.all {
    wins = cores
      .map(carnival.groups, leader => {
        wins_from([leader], carnival.groups.filter(group => group != leader), carnival.avenue)
      })
      .flat_map(some_wins => some_wins)
    if not wins.any(win => win.score == 100) { panic("{carnival.theme} has no perfect order") }
    Console.print(carnival.theme)
    Console.print("  without the bay: {summary(wins.filter(win => win.let_by == 0))}")
    Console.print("  with the bay: {summary(wins.filter(win => win.let_by > 0))}")
  }
}
