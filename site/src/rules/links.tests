import ./samples { bench_of }

const surface = ("5 14 2 8 11 2r", 0, 0)

// Whether each piece is linked, on a bench with the surface and these cores.
fn linked(cores: [(Str, Int, Int)]) -> List<Bool> {
  bench = bench_of([surface] + cores)
  bridge = Bridge.of(bench.pieces)
  List.filled_by(bench.pieces.size, piece => is_linked(bench, bridge, piece))[1..]
}

test "four matching stripes link, or a band of ash, but not three, and not with a clash" {
  deep = ("14 8 5 11 2 8v", 50, 10)
  expect linked([deep, ("15 9 6 12", 60, 10)]) == [true, true]
  expect linked([deep, ("15 9 6", 60, 10)]) == [false, false]
  expect linked([deep, ("8v 14", 60, 15)]) == [true, true]
  expect linked([deep, ("8v 14", 60, 16)]) == [false, false]
  expect linked([deep, ("2 8 5 11 2 8v", 60, 10)]) == [false, false]
}

test "only the pieces that match are linked, and not their whole cores" {
  expect linked([("5 |2 8v", 50, 10), ("8v |14", 60, 12)]) == [false, true, true, false]
}

test "green pieces don't link, though a green core's loose pieces do" {
  expect linked([("2r 14 |5 8v", 30, 5), ("2r 14", 35, 5), ("8v 11", 60, 8)])
    == [false, true, false, true]
}

test "a link dates nothing" {
  bench = bench_of([surface, ("14 8v", 50, 6), ("8v 5*", 60, 7)])
  expect Bridge.of(bench.pieces)
    == Bridge { is_tied: [true, false, false], length: 6, sled_column: none }
}

test "two cores are scored where both are loose, leaving out gaps and green pieces" {
  var bench = bench_of([surface, ("2r 14 |5 8 |11 2", 30, 5), ("8 14 5 11 2 11 5", 60, 5)])
  expect bench.arrange([0, 5, 7, 10, 5])
  bridge = Bridge.of(bench.pieces)
  expect compare_loose(bench, bridge, 2, 1).map(it => (it.column, it.is_match))
    == [(7, true), (8, false), (10, true), (11, false)]
  expect compare_loose(bench, bridge, 1, 2) == compare_loose(bench, bridge, 2, 1)
  expect compare_loose(bench, bridge, 2, 0).is_empty()
  expect compare_loose(bench, bridge, 2, 2).is_empty()
}
