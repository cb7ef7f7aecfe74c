// Small groups and avenues for tests.
import ./school { Avenue, Chapter, Group, Judge, Kind, Pause, Weight }

pub fn wing(name: Str, weight: Weight = :light, chapter: Chapter? = none) -> Group {
  Group { name, kind: :wing, weight, chapter }
}

pub fn float(name: Str, weight: Weight = :light) -> Group { Group { name, kind: :float, weight } }

pub fn performers(name: Str, pause: Pause) -> Group {
  Group { name, kind: :performers, weight: :light, pause }
}

pub fn drummers() -> Group { Group { name: "Drums", kind: :drummers, weight: :light } }

// It's 150 meters long, with one judge, Ana, at 50 meters.
pub fn avenue() -> Avenue {
  Avenue {
    length: 15_000,
    time_limit: 3600,
    judges: [Judge { name: "Ana", position: 5000, tolerance: 10 }],
  }
}

// The same, with a second judge, Beto, at 110 meters.
pub fn avenue_of_two_judges() -> Avenue {
  var longer = avenue()
  longer.judges.push(Judge { name: "Beto", position: 11_000, tolerance: 8 })
  longer
}

type Stop = Int where 1 <= it <= 60

// What a test generates to stand for a group.
pub data Sketch { kind: Kind, weight: Weight, chapter: Chapter?, stop: Stop }
pub type Sketches = List<Sketch> where it.size <= 10

pub fn lineup_of(sketches: Sketches) -> List<Group> {
  List.filled_by(sketches.size, place => {
    Sketch { kind, weight, chapter, stop } = sketches[place]
    Group {
      name: "Group {place}",
      kind,
      weight,
      chapter,
      pause: if kind is :performers { stop } else { 0 },
    }
  })
}
