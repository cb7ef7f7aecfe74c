// What a carnival is made of: the groups that parade, and the avenue that they go down.
//
// Distances are whole centimeters and times are whole seconds, so that a parade comes out exactly
// the same on every machine.
import ./looks { Look }

pub const name = "Unidos do Vaga-Lume"
pub const meter = 100

// A wing is a block of dancers in one costume. Performers are dancers who stop for each judge.
pub table Kind | length: Int | is_dancing: Bool {
  wing         | 1200        | true
  performers   | 1000        | true
  drummers     | 1800        | false
  float        | 1800        | false
}

// Paces are in centimeters a second. A group strolls when it leads, and hurries to close a gap.
// `strain` is how quickly the costume tires a dancer who can't hear the drums.
pub table Weight | stroll: Int | hurry: Int | strain: Int {
  light          | 54          | 85         | 2
  medium         | 50          | 70         | 3
  heavy          | 45          | 58         | 4
}

pub type Chapter = Int where 1 <= it <= 9
pub const longest_pause = 60
pub type Pause = Int where 0 <= it <= longest_pause

pub data Group {
  name: Text,
  kind: Kind,
  weight: Weight,
  // A group with no chapter is no part of the story, and may go anywhere.
  chapter: Chapter? = none,
  // How long it performs for each judge.
  pause: Pause = 0,
  about: Text = "",
  look: Look = Look {},
} where (pause > 0) == (kind is :performers), "performers stop, and nobody else does"

// Each carnival has one set of drummers. If a lineup had more, the first would be the ones who may
// use the bay.
pub fn drummers_place(lineup: [Group]) -> Size? {
  lineup.find_where(group => group.kind is :drummers)
}

// The most groups that the drummers can let by.
pub fn groups_behind_drummers(lineup: [Group]) -> Size {
  claim result == 0 or any group in lineup { group.kind is :drummers }
  claim every at, group in lineup {
    if group.kind is :drummers and lineup[..at].all(earlier => earlier.kind is not :drummers) {
      result == lineup[at + 1..].size
    }
  }

  place = drummers_place(lineup) else return 0
  lineup.size - 1 - place
}

pub data Judge {
  name: Text,
  // How far the judge's box is from the starting line.
  position: Int,
  // The widest gap that this judge lets pass, in meters.
  tolerance: Size,
}

// The drummers fill it exactly.
pub const bay_length = 18 * meter

// Performers take the judges in turn, and a mark knows its judge by name.
pub data Avenue { length: Size, time_limit: Size, bay_start: Size, judges: List<Judge> }
  where judges.all(judge => 0 < judge.position < length), "every group has to pass every judge",
    every later, judge in judges {
      judges[..later].all(
        earlier => earlier.position < judge.position and earlier.name != judge.name
      )
    }, "the judges are listed in order, and no two have the same name",
    bay_start + bay_length <= length, "the bay is between the start and the finish"

pub fn Avenue.bay_end(self) -> Int { @bay_start + bay_length }

pub data Carnival {
  theme: Text,
  advice: Text,
  chapters: List<Text>,
  // In the order that they turned up, which is where the player starts from.
  groups: List<Group>,
  avenue: Avenue,
}
