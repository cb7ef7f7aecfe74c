// Small groups and avenues for tests, and a plain search of the changes that a player could make.
import ../parade { Parade }
import ../school { Avenue, Chapter, Group, Judge, Kind, Pause, Weight }

pub fn wing(name: Str, weight: Weight = :light, chapter: Chapter? = none) -> Group {
  Group { name, kind: :wing, weight, chapter }
}

pub fn float(name: Str, weight: Weight = :light) -> Group { Group { name, kind: :float, weight } }

pub fn performers(name: Str, pause: Pause) -> Group {
  Group { name, kind: :performers, weight: :light, pause }
}

pub fn drummers() -> Group { Group { name: "Drums", kind: :drummers, weight: :light } }

// It's 150 meters long, with one judge, Ana, at 50 meters. Its bay runs from 70 meters to 88.
pub fn avenue() -> Avenue {
  Avenue {
    length: 15_000,
    time_limit: 3600,
    bay_start: 7000,
    judges: [Judge { name: "Ana", position: 5000, tolerance: 10 }],
  }
}

// The same, with a second judge, Beto, at 110 meters.
pub fn avenue_of_two_judges() -> Avenue {
  var longer = avenue()
  longer.judges.push(Judge { name: "Beto", position: 11_000, tolerance: 8 })
  longer
}

type Stop = Int where 1 <= it <= 60

// What a test generates to stand for a group.
pub data Sketch { kind: Kind, weight: Weight, chapter: Chapter?, stop: Stop }
pub type Sketches = List<Sketch> where it.size <= 10

pub fn lineup_of(sketches: Sketches) -> List<Group> {
  List.filled_by(sketches.size, place => {
    Sketch { kind, weight, chapter, stop } = sketches[place]
    Group {
      name: "Group {place}",
      kind,
      weight,
      chapter,
      pause: if kind is :performers { stop } else { 0 },
    }
  })
}

// The bay can be anywhere beside the sample avenues, even right at the start or the finish.
type BayStart = Int where 0 <= it <= 13_200

// What a test generates to stand for a parade in which the drummers may use the bay.
pub data Plan { before: Sketches, after: Sketches, let_by: u8, bay_start: BayStart }

// Marches the groups before the drummers, the drummers and the groups after them, past two judges.
pub fn Plan.march(self) -> Parade {
  drums = Sketch { kind: :drummers, weight: :medium, chapter: none, stop: 1 }
  lineup = lineup_of(@before.first_items(4) + [drums] + @after.first_items(5))
  on = Avenue { ..avenue_of_two_judges(), bay_start: @bay_start }
  parade.march(lineup, on, @let_by % (school.groups_behind_drummers(lineup) + 1))
}

// An order as plain numbers: each group's place in the lineup that paraded, and the bay's number.
pub type PlainOrder = (List<Int>, Int)

// Every order that up to `most` changes by hand can make, with the fewest that do. It tries them
// all, with none of the season's code.
pub fn fewest_by_hand(
  groups: Size,
  drummers: Int,
  let_by: Int,
  most: Int = 3,
) -> Map<PlainOrder, Int> {
  start: PlainOrder = (List.filled_by(groups, place => Int(place)), let_by)
  var fewest = Map.of_pairs([(start, 0)])
  for changes in 1..=most {
    for (places, number) in fewest.keys() {
      for other in 0..=plain_behind(places, drummers) {
        _ = fewest.get_or_insert((places, other), changes)
      }

      for from in 0..groups {
        for to in 0..groups {
          var next = copy places
          next.insert(to, next.remove(from))
          _ = fewest.get_or_insert((next, min(number, plain_behind(next, drummers))), changes)
        }
      }
    }
  }

  fewest
}

pub fn plain_behind(places: [Int], drummers: Int) -> Int {
  places.size - 1 - (places.find(drummers) else panic("no drummers"))
}
