// How each group is drawn. None of this changes how it parades.

// `color` is one of the terminal's 256. `picture` stands on top of the group: it's a row of
// headdresses for dancers, and the whole sculpture for a float.
pub data Look { tag: Text = "", color: u8 = 255, picture: List<Text> = [] }

pub const drummers = Look { tag: "Drums", color: 220 }
pub const flag_couple = Look { tag: "Flag", color: 120, picture: ["  │▀▀"] }

pub const coral = Look { tag: "Coral", color: 210, picture: [" Ψ  Ψ "] }
pub const rain = Look { tag: "Rain", color: 117, picture: [" °  ° "] }
pub const whirlpool = Look { tag: "Whirl", color: 51, picture: [" @ @ "] }
pub const fish = Look { tag: "Fish", color: 147, picture: ["><>><>"] }

pub const fruit = Look { tag: "Fruit", color: 208, picture: ["%&%%&%"] }
pub const lamps = Look { tag: "Lamps", color: 223, picture: ["¤  ¤  "] }
pub const sleepers = Look { tag: "Sleep", color: 183, picture: [" ◢  ◢ "] }
pub const cats = Look { tag: "Cats", color: 213, picture: ["^^ ^^"] }

pub const peppers = Look { tag: "Chili", color: 203, picture: ["' ' '"] }
pub const leaves = Look { tag: "Leaves", color: 76, picture: ["◢◤ ◢◤ "] }
pub const sugar = Look { tag: "Sugar", color: 218, picture: [" ▲  ▲ "] }
pub const pumpkins = Look { tag: "Gourds", color: 208, picture: ["(Φ)(Φ)"] }
pub const cooks = Look { tag: "Cooks", color: 255, picture: [" ▆  ▆ "] }

pub const neon = Look { tag: "Neon", color: 201, picture: ["* ** *"] }
pub const shadows = Look { tag: "Shade", color: 104, picture: [" ▼ ▼ "] }
pub const old_guard = Look { tag: "Guard", color: 255, picture: ["▁▄▁▁▄▁"] }
pub const sparks = Look { tag: "Spark", color: 203, picture: [" § § "] }
pub const candles = Look { tag: "Candle", color: 223, picture: ["¡  ¡  "] }

pub const laundry = Look { tag: "Wash", color: 195, picture: ["▀█─▀█─"] }
pub const spools = Look { tag: "Makers", color: 180, picture: [" ◊  ◊ "] }
pub const vanes = Look { tag: "Vanes", color: 214, picture: ["«┬ ┬»"] }
pub const dandelions = Look { tag: "Fluff", color: 229, picture: [":*::*:"] }
pub const clouds = Look { tag: "Storm", color: 103, picture: ["░▒▓▓▒░"] }
pub const umbrellas = Look { tag: "Brolly", color: 141, picture: ["╰┬╯╰┬╯"] }

pub const steamer = Look {
  tag: "Steamer",
  color: 230,
  picture: [`° o      `, `  ▐▌ ▄▄  `, ` ▗██▄██▖ `, `▜█(*)███▛`],
}

pub const rooster = Look {
  tag: "Rooster",
  color: 203,
  picture: [`     ▄▲▖ `, `▚▚▖  █▀▶ `, ` ▜█████  `, `   / \   `],
}

pub const moon = Look {
  tag: "Moon",
  color: 153,
  picture: [`  ▄███▄ *`, ` ██▀█▀██ `, ` ██▄▄▄██ `, `* ▀███▀  `],
}

pub const anthill = Look {
  tag: "Anthill",
  color: 173,
  picture: [`    Ж    `, `   ▟█▙   `, `  ▟█∩█▙  `, ` ▟∩███∩▙ `],
}

pub const bean_pot = Look {
  tag: "Bean Pot",
  color: 110,
  picture: [`  ( ) (  `, ` ▄▄▄▄▄▄▄ `, `(███████)`, ` ▝█████▘ `],
}

pub const city = Look {
  tag: "City",
  color: 81,
  picture: [`    ▄    `, ` ▄▄ ▓▌ ▄ `, ` ▓▓▄▓▓▄▓ `, `▄▓▓▓▓▓▓▓▄`],
}

pub const firefly = Look {
  tag: "Firefly",
  color: 154,
  picture: [`  (\ /)  `, `*  \V/ \/`, `(▒▒████● `, `*  /│\   `],
}

pub const sun = Look {
  tag: "Sun",
  color: 214,
  picture: [` \  │  / `, `─ ▄███▄ ─`, ` ▐█████▌ `, `~~~~~~~~~`],
}

pub const windmill = Look {
  tag: "Windmill",
  color: 150,
  picture: [`  ▚   ▞  `, `   ▚●▞   `, `   ▞█▚   `, `  ▞▟█▙▚  `],
}

pub const kite = Look {
  tag: "Kite",
  color: 204,
  picture: [`     ◢█◣ `, `    ◀█┼█▶`, `  ~§~◥█◤ `, `§~    │  `],
}
