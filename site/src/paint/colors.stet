// The colors that the pictures share. Each is written once, as "#rrggbb".

pub const paper = "#f3ecd9"
pub const ink = "#232a45"
pub const brass = "#d9b46a"
pub const starlight = "#fff3c9"
pub const mist = "#a9bbd8"
pub const ground = "#1b2f49"
pub const space = "#050814"

pub table night_color(night: Int) -> Literal {
  0    => "#dc5a3c"
  1    => "#14968f"
  2    => "#cc8c0a"
  3    => "#8c64dc"
  else => "#3282dc"
}

// `alpha` goes from 0, which can't be seen, to 1.
pub fn translucent(color: Str, alpha: F64) -> Text {
  rgb = color.strip_prefix("#")?.parse_digits(16) else panic("a color is written as #rrggbb")
  "rgb({rgb >> 16} {(rgb >> 8) & 255} {rgb & 255} / {alpha})"
}

expect translucent("#04b4ff", 0.25) == "rgb(4 180 255 / 0.25)"
