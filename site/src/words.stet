// What the page calls things.
import ./rules/advice { Advice }
import ./rules/bench { Bench }
import ./rules/bridge { Bridge, Comparison }
import ./rules/core { Spot, meters }
import ./rules/expedition { Refusal, sled_core, surface_core }
import ./rules/flag { Flag }
import ./rules/survey { Survey }

pub const raft_switch = "Move linked cores together"

pub fn core_name(core: Int) -> Text {
  if core == surface_core { return "Surface core" }
  if core == sled_core { "Sled core" } else { "Core {core - sled_core}" }
}

pub fn place(spot: Spot) -> Text {
  "{spot.side.title} {meters(spot.top)}–{meters(spot.bottom())} m"
}

// The years that a core lies under.
pub fn years(bench: Bench, core: Int, this_year: Int) -> Text {
  span = "{this_year - bench.start_of(core)} to {this_year - bench.end_of(core) + 1}"
  if bench.sled_in(core) is some(column) {
    "{span}, with the sled at {this_year - column}"
  } else {
    span
  }
}

pub fn flag(shown: Flag, this_year: Int) -> Text {
  "{this_year - shown.column}{if shown.is_sure { "" } else { "?" }}"
}

// The years that are missing between two neighboring layers, if there are any.
pub fn lost_between(older: Int, newer: Int) -> Text? {
  match newer - older {
    1 => none
    2 => "{older + 1} lost"
    else => "{older + 1}–{((newer - 1) % 100).zero_pad(2)} lost"
  }
}

expect lost_between(2004, 2005) is none
expect lost_between(2004, 2006) == "2005 lost"
expect lost_between(1998, 2002) == "1999–01 lost"

pub fn score(comparisons: [Comparison]) -> Text {
  if comparisons.is_empty() { return "off the bridge" }
  "{comparisons.count(it => it.is_match)} of {comparisons.size} match"
}

pub fn loose_score(comparisons: [Comparison], selected: Int) -> Text {
  "{score(comparisons)} {core_name(selected)}"
}

pub fn drill_button(aim: Spot, refusal: Refusal?) -> Text {
  match refusal {
    some(:no_cores_left) => "No cores left"
    some(:already_drilled) => "Press on the ice to aim again"
    else => "Drill {place(aim)}"
  }
}

// The picture of the valley, for someone who can't see it.
pub fn radar(surveys: [Survey]) -> Text { surveys.map(survey => glacier(survey)).join(" ") }

fn glacier(survey: Survey) -> Text {
  var text = "{survey.side.title} Glacier is {meters(survey.depth)} m deep"
  for i, depth in survey.ash_depths {
    text.add("{if i == 0 { ", with ash at" } else { "," }} {meters(depth)} m")
  }

  if survey.sled is some(sled) { text.add(", and the sled at {meters(sled.top)} m") }
  text + "."
}

pub fn progress(bridge: Bridge, this_year: Int) -> Text {
  if bridge.sled_column is not none { return "The bridge reaches the sled." }
  "The bridge reaches back to {this_year - bridge.length + 1}."
}

fn start(spot: Spot) -> Text {
  if spot.top == 0 { "the surface" } else { "about {meters(spot.top)} m" }
}

// A hint says which core to try, and leaves the player to find where it goes.
pub fn hint(advice: Advice, bench: Bench, has_cores_left: Bool) -> Text {
  match advice {
    :name_the_year => "Read its year off the ruler, and name it."
    :slide(piece, _) => "{core_name(bench.pieces[piece].core)} fits somewhere. Drag it until four stripes in a row match, or a band of ash does."
    :change_gap(piece, _) => "{core_name(bench.pieces[piece].core)} may be missing years at a yellow melt crust. Use − and + until its stripes match on both sides."
    :close_gaps(piece) => "{core_name(bench.pieces[piece].core)} fits somewhere, but its gaps are too wide for it to get there. Use − to close them."
    :switch_off(piece) => "{core_name(bench.pieces[piece].core)} could fit, but the cores that it carries leave it no room. Turn off “{raft_switch}”."
    :make_raft(core, other, _) => "{core_name(core)} and {core_name(other)} share some years. Drag {core_name(core)} until their stripes match, to make a raft."
    :switch_on(core, other) => "{core_name(core)} and {core_name(other)} share some years. Turn on “{raft_switch}” to join their rafts."
    :drill(..) if not has_cores_left => "The cores have run out, so you'll have to guess the rest."
    :drill(from, spot) if from != spot.side => "It stops at a melt crust in {from.title} Glacier, where years may be missing. Drill {spot.side.title} from {start(spot)} to get across."
    :drill(_, spot) =>
      "Drill {spot.side.title} from {start(spot)}, so that the new core overlaps the bridge's end."
  }
}
