// The picture of a group at one moment. It's exactly as wide as the group is long, so pictures
// can't overlap unless groups do.
import /src/judging { lively_energy }
import /src/parade { Marcher }
import /src/school { Group, Weight }

// How much of the avenue one column of the screen stands for.
pub const cell = 200

// Returns the picture's rows from the top down. `is_upbeat` alternates, to make the group dance.
pub fn sprite(group: Group, marcher: Marcher, is_upbeat: Bool) -> List<Text> {
  is_tired = marcher.energy < lively_energy
  match group.kind {
    :wing => group.look.picture + wing(group.weight, is_tired, is_upbeat)
    :performers if marcher.activity is :performing => performance(group.look.picture, is_upbeat)
    :performers => group.look.picture + couple(is_tired, is_upbeat)
    :drummers => drummers(is_upbeat)
    :float => group.look.picture + [if is_upbeat { "▀⊕▀▀▀▀▀⊕▀" } else { "▀⊗▀▀▀▀▀⊗▀" }]
  }
}

table body(weight: Weight) -> Str {
  :light  => " │ "
  :medium => " █ "
  :heavy  => "▟█▙"
}

fn wing(weight: Weight, is_tired: Bool, is_upbeat: Bool) -> List<Text> {
  arms = if is_tired { ".o." } else if is_upbeat { `\o/` } else { "~o~" }
  legs = if is_upbeat { `/ \` } else { ` |\` }
  [arms.repeat(2), body(weight).repeat(2), legs.repeat(2)]
}

fn couple(is_tired: Bool, is_upbeat: Bool) -> List<Text> {
  arms = if is_tired { ".o.o." } else if is_upbeat { `\o_o/` } else { "~o_o~" }
  [arms, " █ ▲ ", if is_upbeat { `/| |\` } else { ` |\|\` }]
}

// On the upbeat, the performers leap.
fn performance(take headdresses: List<Text>, is_upbeat: Bool) -> List<Text> {
  if is_upbeat {
    headdresses + [`\o*o/`, " █ ▲ ", "< ^ >", "* . *"]
  } else {
    ["* + *"] + headdresses + ["(o o)", " █ ▲ ", `/ ^ \`]
  }
}

fn drummers(is_upbeat: Bool) -> List<Text> {
  if is_upbeat {
    ["♪   ♫   ♪", "  ♪   ♪  ", ` o/ o/ o/`, "[▒][▒][▒]", `/ \/ \/ \`]
  } else {
    ["  ♫   ♫  ", "♪   ♪   ♪", " o_ o_ o_", "[▓][▓][▓]", ` |\ |\ |\`]
  }
}

// The bay is set back among the seats, where there's only room for heads and drums.
pub fn drummers_in_bay(is_upbeat: Bool) -> List<Text> {
  if is_upbeat { ["♪o/♫o/♪o/", "[▒][▒][▒]"] } else { ["♫o_♪o_♫o_", "[▓][▓][▓]"] }
}
