fn first_season() -> Expedition { Expedition(:novice, 1, 2026) }

test "an expedition opens with the surface at one end of the bench, and the sled at the other" (
  level: Level,
  number: ValleyNumber,
) {
  expedition = Expedition(level, number, 2026)
  bench = expedition.bench
  expect bench.is_from_surface(surface_core) and not bench.is_from_surface(sled_core)
  expect bench.end_of(sled_core) == level.years
  expect bench.sled_in(sled_core) != expedition.valley.sled_age
  expect bench.pieces.any(
    it => it.core == sled_core and it.piece.stripes.any(stripe => stripe.has_sled)
  )
  expect expedition.bridge().sled_column is none
  expect expedition.cores_drilled() == 0 and expedition.truth() is none
}

test "par's cores can be drilled, and at their true places they date the sled" (
  level: Level,
  number: ValleyNumber,
) {
  var expedition = Expedition(level, number, 2026)
  for spot in par.plan(expedition.valley) { expect expedition.drill(spot) }
  expect expedition.arrange(copy expedition.true_starts)
  expect expedition.bridge().sled_column == expedition.valley.sled_age
  expect expedition.cores_left() == level.spare_cores
}

test "any spot in reach gives a core that fits the bench" (
  level: Level,
  number: ValleyNumber,
  side: Side,
  top: u16,
) {
  var expedition = Expedition(level, number, 2026)
  spot = expedition.survey(side).spot_near(top % 600)
  expect expedition.drill(spot) == not expedition.valley.opening_spots().has(spot)
  expect expedition.bench.end_of(expedition.bench.spots.size - 1) <= level.years
  expedition.name_year(2000)
  expect expedition.truth()?.bench.starts() == expedition.true_starts
}

test "the drill refuses a used hole, rock, and one core too many" {
  var expedition = first_season()
  expect expedition.refusal_at(expedition.bench.spots[0]) == :already_drilled
  expect expedition.refusal_at(Spot { side: :west, top: 900 }) == :out_of_reach
  for n in 1..=expedition.core_limit() { expect expedition.drill(Spot { side: :west, top: n * 5 }) }
  expect expedition.refusal_at(Spot { side: :east, top: 5 }) == :no_cores_left
}

test "the first answer ends the expedition, and shows the truth" {
  var expedition = first_season()
  expedition.name_year(1990)
  expedition.name_year(1991)
  expect expedition.answer == 1990
  expect expedition.truth()?.sled_year == 2026 - expedition.valley.sled_age
  expect expedition.refusal_at(Spot { side: :east, top: 5 }) == :is_over
  expect not expedition.arrange(expedition.bench.with_core_at(sled_core, 3))
}

// The first season, opened with the same two cores in a valley whose sled is a year older.
pub fn with_older_sled() -> Expedition {
  Expedition { ..first_season(), valley: valley.older_twin(), true_starts: [0, 7, 19] }
}

// Gives back the cores that have been drilled so far, and leaves them on the bench.
pub fn refunded(expedition: Expedition) -> Expedition {
  Expedition { ..expedition, par: expedition.par + expedition.cores_drilled() }
}
