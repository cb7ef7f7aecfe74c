// The carnivals that the player can choose from, easiest first.
import ./looks
import ./school { Avenue, Carnival, Group, Judge, meter }

pub const all: List<Carnival> = [river(), moon(), ants(), firefly(), kite()]

fn river() -> Carnival {
  Carnival {
    theme: "The River Who Ran Away to Sea",
    advice: "When performers stop, dancers ahead spread out to hide the gap. Floats don't.",
    chapters: ["Spring", "Rapids", "Sea"],
    groups: [
      Group {
        name: "Coral Queens",
        look: looks.coral,
        kind: :wing,
        weight: :heavy,
        chapter: 3,
        about: "Each skirt is a reef, and weighs about as much.",
      },
      Group {
        name: "Raindrops",
        look: looks.rain,
        kind: :wing,
        weight: :light,
        chapter: 1,
        about: "The neighborhood's children, in blue cellophane.",
      },
      Group {
        name: "Paddle Steamer",
        look: looks.steamer,
        kind: :float,
        weight: :medium,
        chapter: 2,
        about: "Last year's dragon, with a funnel on it.",
      },
      Group {
        name: "Whirlpool",
        look: looks.whirlpool,
        kind: :performers,
        weight: :light,
        chapter: 2,
        pause: 26,
        about: "They spin for every judge, and nobody behind them can get by.",
      },
      Group {
        name: "Leaping Fish",
        look: looks.fish,
        kind: :wing,
        weight: :medium,
        chapter: 2,
        about: "Nine thousand bottle tops, sewn on as scales.",
      },
      drummers(),
    ],
    avenue: Avenue {
      length: 220 * meter,
      time_limit: 660,
      bay_start: 10 * meter,
      judges: [
        Judge { name: "Dona Célia", position: 70 * meter, tolerance: 11 },
        Judge { name: "Seu Otávio", position: 160 * meter, tolerance: 10 },
      ],
    },
  }
}

fn moon() -> Carnival {
  Carnival {
    theme: "The Night the Moon Came to Market",
    advice: "Dancers fade far from the drums, heavy ones first. Floats never tire.",
    chapters: ["Dusk", "Midnight", "Dawn"],
    groups: [
      drummers(),
      Group {
        name: "Fruit Sellers",
        look: looks.fruit,
        kind: :wing,
        weight: :heavy,
        chapter: 2,
        about: "A whole stall on every head, and the pineapples are real.",
      },
      Group {
        name: "Great Rooster",
        look: looks.rooster,
        kind: :float,
        weight: :medium,
        chapter: 3,
        about: "He crows, if the man inside remembers to pull the rope.",
      },
      Group {
        name: "Lamplighters",
        look: looks.lamps,
        kind: :wing,
        weight: :medium,
        chapter: 1,
        about: "They open the market with lanterns on long poles.",
      },
      flag_couple(),
      Group {
        name: "Sleepwalkers",
        look: looks.sleepers,
        kind: :wing,
        weight: :light,
        chapter: 3,
        about: "Pajamas and sequins. Some of them are not acting.",
      },
      Group {
        name: "Full Moon",
        look: looks.moon,
        kind: :float,
        weight: :light,
        chapter: 1,
        about: "Tissue paper and bamboo, out shopping for a new face.",
      },
      Group {
        name: "Alley Cats",
        look: looks.cats,
        kind: :performers,
        weight: :light,
        chapter: 2,
        pause: 24,
        about: "The fastest feet in the school, and they want it noticed.",
      },
    ],
    avenue: Avenue {
      length: 280 * meter,
      time_limit: 915,
      bay_start: 80 * meter,
      judges: [
        Judge { name: "Dona Célia", position: 60 * meter, tolerance: 11 },
        Judge { name: "Seu Otávio", position: 140 * meter, tolerance: 11 },
        Judge { name: "Dona Iara", position: 220 * meter, tolerance: 10 },
      ],
    },
  }
}

fn ants() -> Carnival {
  Carnival {
    theme: "A Banquet for the Queen of the Ants",
    advice: "The leader sets the pace. A slow one makes small gaps, and a late finish.",
    chapters: ["Harvest", "Kitchen", "Feast"],
    groups: [
      Group {
        name: "Royal Anthill",
        look: looks.anthill,
        kind: :float,
        weight: :heavy,
        chapter: 3,
        about: "Three floors of papier-mâché, with the queen on top.",
      },
      Group {
        name: "Pepper Jugglers",
        look: looks.peppers,
        kind: :performers,
        weight: :medium,
        chapter: 2,
        pause: 26,
        about: "Five peppers each, and nobody may rub their eyes.",
      },
      Group {
        name: "Leaf Cutters",
        look: looks.leaves,
        kind: :wing,
        weight: :light,
        chapter: 1,
        about: "Everyone carries a leaf, and no two are the same green.",
      },
      Group {
        name: "Sugar Aunts",
        look: looks.sugar,
        kind: :wing,
        weight: :heavy,
        chapter: 3,
        about: "The eldest dancers, whirling in skirts like wedding cakes.",
      },
      drummers(),
      Group {
        name: "Bean Pot",
        look: looks.bean_pot,
        kind: :float,
        weight: :medium,
        chapter: 2,
        about: "It steams. After the parade, it feeds the drummers.",
      },
      Group {
        name: "Pumpkin Porters",
        look: looks.pumpkins,
        kind: :wing,
        weight: :heavy,
        chapter: 1,
        about: "One pumpkin to every six legs.",
      },
      flag_couple(),
      Group {
        name: "Little Cooks",
        look: looks.cooks,
        kind: :wing,
        weight: :light,
        chapter: 2,
        about: "Tall hats, wooden spoons and no recipe.",
      },
    ],
    avenue: Avenue {
      length: 280 * meter,
      time_limit: 930,
      bay_start: 10 * meter,
      judges: [
        Judge { name: "Seu Otávio", position: 60 * meter, tolerance: 12 },
        Judge { name: "Dona Iara", position: 135 * meter, tolerance: 11 },
        Judge { name: "Seu Bento", position: 210 * meter, tolerance: 11 },
      ],
    },
  }
}

fn firefly() -> Carnival {
  Carnival {
    theme: "The Firefly Who Lit the City",
    advice: "When the leaders stop to perform, everyone behind has time to catch up.",
    chapters: ["Blackout", "Spark", "Swarm", "Daybreak"],
    groups: [
      Group {
        name: "Neon Swarm",
        look: looks.neon,
        kind: :wing,
        weight: :light,
        chapter: 3,
        about: "Two hundred bicycle lamps, all borrowed.",
      },
      Group {
        name: "Shining City",
        look: looks.city,
        kind: :float,
        weight: :heavy,
        chapter: 4,
        about: "Every window on the hill, and one is yours.",
      },
      flag_couple(),
      Group {
        name: "Shadow Troupe",
        look: looks.shadows,
        kind: :performers,
        weight: :medium,
        chapter: 1,
        pause: 18,
        about: "They mime the night that the power failed.",
      },
      Group {
        name: "Old Guard",
        look: looks.old_guard,
        kind: :wing,
        weight: :heavy,
        about: "The founders, in white suits and medals. They will not be rushed.",
      },
      Group {
        name: "First Firefly",
        look: looks.firefly,
        kind: :float,
        weight: :light,
        chapter: 2,
        about: "The school's own emblem, with a lamp from a lighthouse.",
      },
      Group {
        name: "Spark Dancers",
        look: looks.sparks,
        kind: :performers,
        weight: :light,
        chapter: 3,
        pause: 24,
        about: "They pass one flame from heel to heel.",
      },
      drummers(),
      Group {
        name: "Candle Bearers",
        look: looks.candles,
        kind: :wing,
        weight: :medium,
        chapter: 2,
        about: "One hand for the candle, and one for the wind.",
      },
      Group {
        name: "Rising Sun",
        look: looks.sun,
        kind: :float,
        weight: :medium,
        chapter: 4,
        about: "Gold all over, and shedding glitter until June.",
      },
    ],
    avenue: Avenue {
      length: 280 * meter,
      time_limit: 1020,
      bay_start: 80 * meter,
      judges: [
        Judge { name: "Dona Célia", position: 60 * meter, tolerance: 11 },
        Judge { name: "Seu Bento", position: 130 * meter, tolerance: 12 },
        Judge { name: "Dona Iara", position: 200 * meter, tolerance: 11 },
      ],
    },
  }
}

fn kite() -> Carnival {
  Carnival {
    theme: "The Kite Who Borrowed the Wind",
    advice: "The drums can't reach everyone at once. From the bay, they reach each in turn.",
    chapters: ["Calm", "Breeze", "Gale", "Landing"],
    groups: [
      Group {
        name: "Storm Clouds",
        look: looks.clouds,
        kind: :wing,
        weight: :heavy,
        chapter: 3,
        about: "Gray cotton by the bale, and it's heavier when it rains.",
      },
      Group {
        name: "Windmill",
        look: looks.windmill,
        kind: :float,
        weight: :medium,
        chapter: 2,
        about: "The sails turn, as long as two uncles keep pedaling.",
      },
      Group {
        name: "Washerwomen",
        look: looks.laundry,
        kind: :wing,
        weight: :heavy,
        chapter: 1,
        about: "They carry the hill's wet sheets, and pray for a breeze.",
      },
      Group {
        name: "Lost Umbrellas",
        look: looks.umbrellas,
        kind: :wing,
        weight: :heavy,
        chapter: 4,
        about: "Six apiece, all inside out, from the lost and found.",
      },
      Group {
        name: "Weathervanes",
        look: looks.vanes,
        kind: :performers,
        weight: :light,
        chapter: 2,
        pause: 26,
        about: "They show every judge which way the wind blows. They never agree.",
      },
      Group {
        name: "Runaway Kite",
        look: looks.kite,
        kind: :float,
        weight: :light,
        chapter: 3,
        about: "Its tail is every necktie that the old guard could spare.",
      },
      Group {
        name: "Kite Makers",
        look: looks.spools,
        kind: :wing,
        weight: :medium,
        chapter: 1,
        about: "Bamboo, string and glue, much of it in their hair.",
      },
      Group {
        name: "Dandelions",
        look: looks.dandelions,
        kind: :wing,
        weight: :light,
        chapter: 2,
        about: "The smallest dancers, who lose a little fluff at every step.",
      },
      drummers(),
    ],
    avenue: Avenue {
      length: 300 * meter,
      time_limit: 1035,
      bay_start: 130 * meter,
      judges: [
        Judge { name: "Dona Iara", position: 60 * meter, tolerance: 12 },
        Judge { name: "Seu Otávio", position: 190 * meter, tolerance: 11 },
        Judge { name: "Seu Bento", position: 255 * meter, tolerance: 11 },
      ],
    },
  }
}

fn flag_couple() -> Group {
  Group {
    name: "Flag Couple",
    look: looks.flag_couple,
    kind: :performers,
    weight: :light,
    pause: 30,
    about: "Dalva and Tião show the school's flag to every judge.",
  }
}

fn drummers() -> Group {
  Group {
    name: "Drummers",
    look: looks.drummers,
    kind: :drummers,
    weight: :medium,
    about: "The school's heartbeat. Dancers who can hear them never tire.",
  }
}
