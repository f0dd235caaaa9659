import ./samples { bench_of }

const surface = "5 14 2 8 11 2r"

fn bridge_with(text: Str, column: Int) -> Bridge {
  Bridge.of(bench_of([(surface, 0, 0), (text, 30, column)]).pieces)
}

test "four matching stripes tie, allowing for drift, but three don't" {
  expect bridge_with("3 9 12 3r 14", 2)
    == Bridge { is_tied: [true, true], length: 7, sled_column: none }
  expect bridge_with("6 15 3 9", 0).is_tied == [true, true]
  expect bridge_with("6 15 3", 0).is_tied == [true, false]
}

test "one shared band of ash ties, if it's the same ash in the same snowfall" {
  expect bridge_with("2r 14 5", 5).length == 8
  expect bridge_with("2v 14 5", 5).length == 6
  expect bridge_with("2 14 5", 5).length == 6
  expect bridge_with("5r 14 5", 5).length == 6
}

test "one clash spoils a tie, however many stripes match" {
  expect bridge_with("8 14 2 8 11 2r 5", 0).is_tied == [true, false]
  expect bridge_with("4 14 2 8 11 2r 5", 0).is_tied == [true, true]
  expect bridge_with("3 14 2 8 11 2r 5", 0).is_tied == [true, false]
}

test "cores that only touch don't tie" {
  expect bridge_with("2r 14 5 8", 6).is_tied == [true, false]
}

test "the bridge stops at a crust, even where no year is missing" {
  bridge = bridge_with("2r 14 |5 8*", 5)
  expect bridge == Bridge { is_tied: [true, true, false], length: 7, sled_column: none }
}

test "the bridge runs through cores in any order, and only from the surface" {
  deep = ("8 2 11 14 5*", 90, 8)
  middle = ("2r 14 5 8 2 11 14", 40, 5)
  expect Bridge.of(bench_of([deep, (surface, 0, 0), middle]).pieces).sled_column == 12
  expect Bridge.of(bench_of([deep, middle]).pieces)
    == Bridge { is_tied: [false, false], length: 0, sled_column: none }
}

test "a core is scored against the bridge, and not against itself or a loose core" {
  bench = bench_of([(surface, 0, 0), ("8 5 |2r 14", 30, 3), ("14 14 14", 60, 7)])
  bridge = Bridge.of(bench.pieces)
  expect bridge.is_tied == [true, false, true, false]
  expect bridge.compare(bench, 1).map(it => (it.column, it.is_match))
    == [(3, true), (4, false), (5, true)]
  expect bridge.compare(bench, 0).map(it => (it.column, it.is_match)) == [(5, true)]
  expect bridge.compare(bench, 2).is_empty()
}
