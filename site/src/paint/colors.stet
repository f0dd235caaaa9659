// The pictures' colors. Those that the page's text refers to are in style.css too.
import ../rules/stripe { Ash }

pub const snow = "#f2f9ff"
pub const night = "#07111f"
pub const old_ice = "#1b4a70"
pub const faint_text = "#8fa9c4"
pub const bridge = "#5eeab4"
pub const link = "#4da6ff"
pub const clash = "#ff6b7d"
pub const crust = "#ffc857"
pub const sled = "#e5383b"

pub table of_ash(ash: Ash) -> Str {
  :rust   => "#d9622b"
  :violet => "#9d5cf0"
  :rose   => "#ee6fb8"
  :soot   => "#17151a"
  :olive  => "#5c9a35"
}
