// The packet of felt-tips.
import ../rules/cast { Who }
import ./motion { blend }

pub const ink = "#33263a"
pub const white = "#fffdf6"
pub const cream = "#ffefc6"
pub const stone = "#dcd0c2"
pub const slate = "#8f88a3"
pub const tile = "#e9765b"
pub const wood = "#c98f55"
pub const dark_wood = "#8d5b3a"
pub const straw = "#f6cf62"
pub const flame = "#ffb62e"
pub const leaf = "#56b456"
pub const dark_leaf = "#2b7d49"
pub const water = "#62bdf0"
pub const ice = "#b5d3ee"
pub const berry = "#e5372f"
pub const blossom = "#ffc2d8"

// Nothing but the hiccup itself is this color.
pub const fizz = "#d4f52c"

pub table color_of(who: Who) -> Literal {
  :anselm   => "#2f9e44"
  :bruno    => "#e8403a"
  :cuthbert => "#fcc419"
  :dunstan  => "#9557d8"
  :edmund   => "#fb8420"
  :felix    => "#3574e6"
  :godric   => "#17b8b8"
  :hugo     => "#f672b4"
  :goose    => "#fffdf6"
}

// Both colors are written as "#rrggbb", and so is the result.
pub fn mix(from: Str, to: Str, part: F64) -> Text {
  var mixed = "#"
  for at in [1, 3, 5] {
    level = blend(channel(from, at), channel(to, at), part)
    mixed.add(level.round().to_int_clamped(0, 255).hex(2))
  }

  mixed
}

fn channel(color: Str, at: Int) -> F64 {
  F64(color[at..at + 2].parse_digits(16) else panic("a color has six hex digits"))
}

expect mix("#000000", "#ff8010", 0.5) == "#804008"
