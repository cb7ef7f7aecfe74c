// The orders that several tests use, and a way to list orders. One that's written out is its
// groups' names, from first to last.
import /src/parade { Parade, march }
import /src/school { Carnival, Group }

// One of the first carnival's perfect orders, with 0.
pub const perfect_river =
  "Raindrops, Paddle Steamer, Leaping Fish, Whirlpool, Drummers, Coral Queens"

// In the first carnival. It scores 85 with 0, 99 with 1 and 92 with 2.
pub const order_a = "Raindrops, Paddle Steamer, Leaping Fish, Drummers, Whirlpool, Coral Queens"

// In the first carnival. With 3, the drummers leave a hole that a judge sees.
pub const drummers_second =
  "Raindrops, Drummers, Paddle Steamer, Leaping Fish, Whirlpool, Coral Queens"

// In the first carnival. It's flawless, but ten seconds late.
pub const drummers_last =
  "Raindrops, Paddle Steamer, Leaping Fish, Whirlpool, Coral Queens, Drummers"

// In the second carnival. It's perfect with 0 or 1. With 5, the drummers finish last, and late.
pub const order_b = "Flag Couple, Full Moon, Drummers, Lamplighters, Fruit Sellers, Alley Cats, "
  + "Sleepwalkers, Great Rooster"

// In the second carnival. With 1, a judge marks two gaps ahead of the Alley Cats.
pub const two_gaps_order = "Lamplighters, Full Moon, Fruit Sellers, Drummers, Alley Cats, "
  + "Great Rooster, Sleepwalkers, Flag Couple"

// In the fifth carnival. It's perfect with 3.
pub const perfect_kite = "Kite Makers, Washerwomen, Weathervanes, Drummers, Dandelions, Windmill, "
  + "Storm Clouds, Runaway Kite, Lost Umbrellas"

// The order has to name each of the carnival's groups once.
pub fn lineup_named(carnival: Carnival, order: Str) -> List<Group> {
  names = order.split_text(", ").map(name => copy name)
  expect names.sorted() == carnival.groups.map(group => group.name).sorted()
  names.flat_map(name => carnival.groups.filter(group => group.name == name))
}

pub fn parade_of(carnival: Carnival, order: Str, let_by: Size = 0) -> Parade {
  march(lineup_named(carnival, order), carnival.avenue, let_by)
}

pub fn all_orders<T: Copy>(items: [T]) -> List<List<T>> { orders_from([], items, _ => true) }

// Each order that begins with `placed`, and goes on with all of `waiting`. One is given up as soon
// as its beginning isn't allowed.
pub fn orders_from<T: Copy>(
  placed: [T],
  waiting: [T],
  is_allowed: fn([T]) -> Bool,
) -> List<List<T>> {
  if not is_allowed(placed) { return [] }
  if waiting.is_empty() { return [copy placed] }

  var orders = List<List<T>>()
  for next, item in waiting {
    orders += orders_from(placed + [item], waiting[..next] + waiting[next + 1..], is_allowed)
  }

  orders
}
