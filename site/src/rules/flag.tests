import ./samples { bench_of }

// The sled core lies loose at the far end, and another core through the sled ties at column 5.
fn flag_with_second_sled_at(column: Int) -> Flag {
  bench = bench_of([("14 11 5 14 2 8r", 0, 0), ("5 2*", 48, 18), ("8r 5 2*", 40, column)])
  Flag.of(bench, Bridge.of(bench.pieces))
}

test "the flag stays with the sled core until the bridge reaches the sled in any core" {
  expect flag_with_second_sled_at(6) == Flag { core: sled_core, column: 19, is_sure: false }
  expect flag_with_second_sled_at(5) == Flag { core: 2, column: 7, is_sure: true }
}

test "the answer takes the doubt from the flag, even without a bridge" {
  var game = Expedition(:novice, 1, 2027)
  expect Flag.shown(game) == Flag { core: sled_core, column: 32, is_sure: false }
  game.name_year(2002)
  expect Flag.shown(game) == Flag { core: sled_core, column: 28, is_sure: true }
}
