// What the page calls things.
import ./rules/bridge { Comparison }
import ./rules/core { Spot, meters }
import ./rules/expedition { sled_core, surface_core }

pub fn core_name(core: Int) -> Text {
  if core == surface_core { return "Surface core" }
  if core == sled_core { "Sled core" } else { "Core {core - sled_core}" }
}

pub fn place(spot: Spot) -> Text {
  "{spot.side.title} {meters(spot.top)}–{meters(spot.bottom())} m"
}

pub fn score(comparisons: [Comparison]) -> Text {
  if comparisons.is_empty() { return "no overlap" }
  "{comparisons.count(it => it.is_match)} of {comparisons.size} match"
}
