// Marches and scores all four million orders that a player can choose. It takes about seven minutes
// on four cores, so the gate leaves it out:
//
//     stet build slow/every_order.stet -o tmp/every_order && tmp/every_order
import cores
import /src/carnivals
import /src/judging { score_parade }
import /src/parade { march }
import /src/school { Avenue, Group }

// Tries each order that begins with `placed`, and returns how many of them are perfect.
fn perfect_orders(placed: [Group], waiting: [Group], avenue: Avenue) -> Int {
  if waiting.is_empty() {
    parade = march(placed, avenue)
    if parade.duration() >= 30 * 60 { panic("too slow: {placed.map(group => group.name)}") }
    return Int(score_parade(parade).score() == 100)
  }

  var perfect = 0
  for next, group in waiting {
    perfect += perfect_orders(placed + [group], waiting[..next] + waiting[next + 1..], avenue)
  }

  perfect
}

fn main() {
  for carnival in carnivals.all {
    perfect = cores
      .map(carnival.groups, leader => {
        perfect_orders([leader], carnival.groups.filter(group => group != leader), carnival.avenue)
      })
      .sum()
    if perfect == 0 { panic("{carnival.theme} has no perfect order") }
    Console.print("{carnival.theme}: {perfect.with_noun("perfect order", "perfect orders")}")
  }
}
