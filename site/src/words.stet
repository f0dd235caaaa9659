// What the page calls things.
import ./rules/bridge { Comparison }
import ./rules/core { Spot, meters }
import ./rules/expedition { Refusal, sled_core, surface_core }
import ./rules/survey { Survey }

pub fn core_name(core: Int) -> Text {
  if core == surface_core { return "Surface core" }
  if core == sled_core { "Sled core" } else { "Core {core - sled_core}" }
}

pub fn place(spot: Spot) -> Text {
  "{spot.side.title} {meters(spot.top)}–{meters(spot.bottom())} m"
}

pub fn score(comparisons: [Comparison]) -> Text {
  if comparisons.is_empty() { return "no overlap" }
  "{comparisons.count(it => it.is_match)} of {comparisons.size} match"
}

pub fn drill_button(aim: Spot, refusal: Refusal?) -> Text {
  match refusal {
    some(:no_cores_left) => "No cores left"
    some(:already_drilled) => "{place(aim)} is drilled"
    else => "Drill {place(aim)}"
  }
}

// The picture of the valley, for someone who can't see it.
pub fn radar(surveys: [Survey]) -> Text { surveys.map(survey => glacier(survey)).join(" ") }

fn glacier(survey: Survey) -> Text {
  var text = "{survey.side.title} Glacier is {meters(survey.depth)} m deep"
  for i, depth in survey.ash_depths {
    text.add("{if i == 0 { ", with ash at" } else { "," }} {meters(depth)} m")
  }

  if survey.sled is some(sled) { text.add(", and the sled at {meters(sled.top)} m") }
  text + "."
}
