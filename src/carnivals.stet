// The carnivals that the player can choose from, easiest first.
import ./school { Avenue, Carnival, Group, Judge, meter }

pub const all: List<Carnival> = [river()]

fn river() -> Carnival {
  Carnival {
    theme: "The River Who Ran Away to Sea",
    advice: "When performers stop, the dancers ahead spread out to hide the gap. Floats don't.",
    chapters: ["Spring", "Rapids", "Sea"],
    groups: [
      Group {
        name: "Coral Queens",
        kind: :wing,
        weight: :heavy,
        chapter: 3,
        about: "Each skirt is a reef, and weighs about as much.",
      },
      Group {
        name: "Raindrops",
        kind: :wing,
        weight: :light,
        chapter: 1,
        about: "The neighborhood's children, in blue cellophane.",
      },
      Group {
        name: "Paddle Steamer",
        kind: :float,
        weight: :medium,
        chapter: 2,
        about: "Last year's dragon, with a funnel on it.",
      },
      Group {
        name: "Flag Couple",
        kind: :performers,
        weight: :light,
        pause: 30,
        about: "Dalva and Tião show the school's flag to every judge.",
      },
      Group {
        name: "Leaping Fish",
        kind: :wing,
        weight: :medium,
        chapter: 2,
        about: "Nine thousand bottle tops, sewn on as scales.",
      },
      drummers(),
    ],
    avenue: Avenue {
      length: 220 * meter,
      time_limit: 660,
      judges: [
        Judge { name: "Dona Célia", position: 70 * meter, tolerance: 10 },
        Judge { name: "Seu Otávio", position: 160 * meter, tolerance: 9 },
      ],
    },
  }
}

fn drummers() -> Group {
  Group {
    name: "Drummers",
    kind: :drummers,
    weight: :medium,
    about: "The school's heartbeat. Dancers who can hear them never tire.",
  }
}
