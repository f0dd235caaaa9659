// The proof that play depends only on the ice that the player has seen, and never on its dates.
import ./advice { advise }
import ./core { Spot }
import ./expedition { Expedition }
import ./gaps { with_gap_changed }
import ./links { are_linked, compare_loose }
import ./rafts { raftmates }
import ./summers { Side }
import ./verdict { Verdict }

// Two expeditions under way, with the same bench, radar and par. Their valleys can differ in every
// other way: in the ice that hasn't been drilled, the years of each layer and the age of the sled.
pub spec fn look_alike(a: Expedition, b: Expedition) -> Bool {
  a.answer is none
    and b.answer is none
    and (a.level, a.this_year, a.par) == (b.level, b.this_year, b.par)
    and identical(a.bench, b.bench)
    and every side: Side { identical(a.survey(side), b.survey(side)) }
}

pub proof fn the_same_ice_is_told_the_same(
  a: Expedition,
  b: Expedition,
  core: Int,
  column: Int,
  spot: Spot,
  moves_together: Bool,
) {
  require look_alike(a, b)
  claim a.bridge() == b.bridge()
  claim a.bridge().compare(a.bench, core) == b.bridge().compare(b.bench, core)
  claim advise(a.bench, a.bridge(), a.surveys(), moves_together)
    == advise(b.bench, b.bridge(), b.surveys(), moves_together)
  claim a.year_of(column) == b.year_of(column)
  claim if a.refusal_at(spot) returns one and b.refusal_at(spot) returns other { one == other }
  claim (a.cores_drilled(), a.cores_left(), a.core_limit())
    == (b.cores_drilled(), b.cores_left(), b.core_limit())
  claim a.truth() is none and Verdict.of(a) is none
}

// `one` and `other` are two pieces for a link, and two cores for a score.
pub proof fn the_same_ice_links_the_same(
  a: Expedition,
  b: Expedition,
  one: Int,
  other: Int,
  years: Int,
  moves_together: Bool,
) {
  require look_alike(a, b)
  claim are_linked(a.bench, a.bridge(), one, other) == are_linked(b.bench, b.bridge(), one, other)
  claim compare_loose(a.bench, a.bridge(), one, other)
    == compare_loose(b.bench, b.bridge(), one, other)
  claim raftmates(a.bench, a.bridge(), one) == raftmates(b.bench, b.bridge(), one)
  claim with_gap_changed(a.bench, a.bridge(), one, years, moves_together)
    == with_gap_changed(b.bench, b.bridge(), one, years, moves_together)
}

pub proof fn the_same_layout_is_taken_alike(a: Expedition, b: Expedition, starts: [Int]) {
  require look_alike(a, b)
  claim look_alike(after_arranging(a, starts), after_arranging(b, starts))
}

pub proof fn the_same_core_arrives_alike(a: Expedition, b: Expedition, spot: Spot) {
  require look_alike(a, b) and identical(a.core_at(spot), b.core_at(spot))
  claim if after_drilling(a, spot) returns one and after_drilling(b, spot) returns other {
    look_alike(one, other)
  }
}

// These two let the claims above play on in a copy. They stay private, since any code that could
// drill in a copy could work out the dates.
fn after_arranging(take expedition: Expedition, starts: [Int]) -> Expedition {
  _ = expedition.arrange(starts)
  expedition
}

fn after_drilling(take expedition: Expedition, spot: Spot) -> Expedition {
  _ = expedition.drill(spot)
  expedition
}
